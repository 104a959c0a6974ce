// Whether a word that someone searches for is in a text, however either was typed.
import unicode

// The form in which a search compares texts. It ignores capitals, invisible characters, whether an
// apostrophe is curly, and how an accent is encoded. A search reads every text of its list, so
// Latin letters and most emoji are dealt with in one pass, and only the rest go through `folded`.
pub fn searched(text: Str) -> Text {
  if text.is_ascii() { return text.lower_ascii() }

  var visible = "", needs_folding = false
  for c in text.chars {
    if c is '\u{0}'..='\u{7f}' | '\u{1f000}'..='\u{1ffff}' {
      visible.push_char(c)
    } else if c is '\u{2018}' | '\u{2019}' {
      visible.push('\'')
    } else if unicode.is_default_ignorable(c) {
      continue
    } else if folded_latin.get(Int(c)) is some(letter) {
      visible.add(letter)
    } else if with_accent(visible, c) is some(letter) {
      visible.truncate(visible.size - 1)
      visible.push_char(letter)
    } else {
      visible.push_char(c)
      needs_folding = true
    }
  }

  if needs_folding { folded(visible) } else { visible.lower_ascii() }
}

// Folding turns Greek's iota subscript from an accent into a letter, so that's put in its place
// first. It's U+0345, or part of a letter from U+1F80 to U+1FFF.
fn folded(text: Str) -> Text {
  has_iota = text.contains("\u{345}")
    or text.bytes.contains([0xe1, 0xbe])
    or text.bytes.contains([0xe1, 0xbf])
  unicode.nfc(if has_iota { unicode.fold_full(unicode.nfd(text)) } else { unicode.fold_full(text) })
}

// By code, for each character that comes before the accents.
const folded_latin: List<Text> = List.filled_by(0x300, code => folded("{Char(code)}"))

// Returns the small letter that an accent makes of the ASCII letter at the text's end, if it does.
fn with_accent(text: Str, accent: Char) -> Char? {
  if accent is not '\u{300}'..='\u{36f}' { return none }
  last = try text.bytes.last()
  if last > 0x7f { return none }
  unicode.compose_chars(Char(last.lower_ascii()), accent)
}

// Takes searched forms. Some accented letters have no single character, and a word that ends in the
// bare letter isn't part of those.
pub fn has_part(text: Str, word: Str) -> Bool {
  claim result == any at in 0..=text.size { is_part_at(text, word, at) }

  var from = 0
  while from <= text.size {
    invariant 0 <= from and every at in 0..from { not is_part_at(text, word, at) }

    rest = text.bytes[from..]
    prove every at in from..=text.size {
      appears_at(text, word, at) == appears_at(rest, word, at - from)
    }

    at = from + (rest.find_bytes(word) else return false)
    if not starts_with_accent(text.bytes[at + word.size..]) { return true }
    from = at + 1
  }

  false
}

spec fn is_part_at(text: [u8], word: [u8], at: Int) -> Bool {
  appears_at(text, word, at) and not starts_with_accent(text[at + word.size..])
}

// The combining accents are U+0300 to U+036F.
fn starts_with_accent(utf8: [u8]) -> Bool { utf8 is [0xcc, ..] | [0xcd, 0x80..=0xaf, ..] }
