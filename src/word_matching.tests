// ## The form that's searched

// What `searched` has to give, with none of its shortcuts.
fn searched_slowly(text: Str) -> Text {
  var visible = ""
  for c in text.chars {
    if not unicode.is_default_ignorable(c) { visible.push_char(c) }
  }

  straight = visible.replace("\u{2018}", "'").replace("\u{2019}", "'")
  unicode.nfc(unicode.fold_full(unicode.nfd(straight)))
}

test "each character is searched as the plain rule says, alone or beside a letter or an accent" {
  set_time_limit(2m)
  for code in 0..0x20000 {
    c = Char.of(code) else continue
    for text in [Text("{c}"), "E{c}", "I\u{ad}{c}\u{301}", "{c}\u{323}"] {
      expect searched(text) == searched_slowly(text)
    }
  }
}

const awkward: [Char] = [
  'A', 'j', 'I', '<', ' ', '\u{ad}', '\u{df}', '\u{c9}', '\u{130}', '\u{149}', '\u{1f0}', '\u{301}',
  '\u{307}', '\u{30c}', '\u{323}', '\u{338}', '\u{344}', '\u{345}', '\u{34f}', '\u{3aa}',
  '\u{1fb3}', '\u{2019}', '\u{212b}', '\u{1f60b}',
]

test "so is any run of three awkward characters" {
  for a in awkward {
    for b in awkward {
      for c in awkward { expect searched("{a}{b}{c}") == searched_slowly("{a}{b}{c}") }
    }
  }
}
