// Which reviews a search finds. A match gives words away, so each user searches just those that
// they may read.
import unicode
import server/backend { User }
import ./access
import ./reviews
import ./state { State }

// Gives the words to look for, in the form that `is_match` takes. A blank search has none.
pub fn words_of(typed: Str) -> List<Text> {
  unicode.words(typed).map(word => unicode.fold_full(word))
}

pub fn is_match(db: State, user: User, id: Str, words: [Text]) -> Bool {
  texts = readable_texts(db, user, id).map(text => unicode.fold_full(text))
  words.all(word => texts.any(text => text.contains(word)))
}

// Those on the card that this user is sent, and those that they can read on another screen.
fn readable_texts(db: State, user: User, id: Str) -> List<Text> {
  shown = reviews.of_sale(db, user, id) else return []
  var texts: List<Text> = [shown.item, shown.comment]
  texts.append(shown.replies.map(it => copy it.reply.text))
  texts.append(shown.disputes.map(it => copy it.reason))
  if shown.ruling is some(latest) { texts.push(latest.note) }
  if shown.is_item_hidden and access.own_item(db, user, id) is some(item) { texts.push(item) }
  texts.append(access.earlier_notes(db, user, id))
  texts
}
