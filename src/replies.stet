// A party's public answer to a review that counted for it. A reply never changes the stars.
import calls { Seen }
import server/backend { Tx, User }
import ../share/party_kinds { PartyKind }
import ./access
import ./state { State }

pub type ReplyText = state.ReplyText

pub data Reply { review_id: Text, kind: PartyKind, text: Text, written_at: Moment }
pub data ListedReply { reply: Reply, may_remove: Bool }

fn find(db: State, review_id: Str, kind: PartyKind) -> Reply? {
  review = try db.reviews.get(review_id)
  saved = try db.replies.get((review_id, review.parties.of(kind)))
  Reply { review_id, kind, text: saved.text, written_at: saved.written_at }
}

pub fn to_review(db: State, user: User, id: Str, review: state.Review) -> List<ListedReply> {
  PartyKind.all.filter_map(kind => {
    reply = try find(db, id, kind)
    ListedReply { reply, may_remove: access.may_remove_reply(db, user, review.parties.of(kind)) }
  })
}

// `named_id` is the party that the form named.
export mutation add(
  user: User,
  edit db: State,
  edit tx: Tx,
  id: Text,
  named_id: Text,
  text: ReplyText,
) {
  // A party that received the stars can always answer, unless its reply is already there.
  claim succeeds
    == (db.workplaces.row(user.id) == named_id
      and db.reviews.row(id) is some(review)
      and review.is_owed_to(named_id)
      and (old db).replies.row((id, named_id)) is none)
  claim if succeeds { db.replies.row((id, named_id))?.text == text }

  // No other party has words put in its mouth.
  claim db.replies.differs_only_at((old db).replies, (id, named_id))

  access.check_may_answer(db, user, :reply, id, named_id)
  db.replies.insert((id, named_id), state.Reply { text, written_at: tx.now })
}

export mutation remove(user: User, edit db: State, seen: Seen<Reply>) {
  Reply { review_id, kind, .. } = seen.value
  party_id = access.review(db, review_id).parties.of(kind)
  if not access.may_remove_reply(db, user, party_id) {
    fail calls.forbidden("That isn't your reply.")
  }

  seen.check_unchanged(find(db, review_id, kind) else return)
  db.replies.remove((review_id, party_id))
}
