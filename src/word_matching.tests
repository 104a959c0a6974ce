// A word is found however it, or the text that has it, was typed.
import test_tabs { css }
import server/scenarios
import ./account { joined }
import ./main { play }
import ./market { open_market }
import ./reviews { Search }
import ./screens { no_matches, one_match, search_for, search_results }

// ## The form that's searched

// What `searched` has to give, with none of its shortcuts.
fn searched_slowly(text: Str) -> Text {
  var visible = ""
  for c in text.chars {
    if not unicode.is_default_ignorable(c) { visible.push_char(c) }
  }

  straight = visible.replace("\u{2018}", "'").replace("\u{2019}", "'")
  unicode.nfc(unicode.fold_full(unicode.nfd(straight)))
}

test "each character is searched as the plain rule says, alone or beside a letter or an accent" {
  set_time_limit(2m)
  for code in 0..0x20000 {
    c = Char.of(code) else continue
    for text in [Text("{c}"), "E{c}", "I\u{ad}{c}\u{301}", "{c}\u{323}"] {
      expect searched(text) == searched_slowly(text)
    }
  }
}

const awkward: [Char] = [
  'A', 'j', 'I', '<', ' ', '\u{ad}', '\u{df}', '\u{c9}', '\u{130}', '\u{149}', '\u{1f0}', '\u{301}',
  '\u{307}', '\u{30c}', '\u{323}', '\u{338}', '\u{344}', '\u{345}', '\u{34f}', '\u{3aa}',
  '\u{1fb3}', '\u{2019}', '\u{212b}', '\u{1f60b}',
]

test "so is any run of three awkward characters" {
  for a in awkward {
    for b in awkward {
      for c in awkward { expect searched("{a}{b}{c}") == searched_slowly("{a}{b}{c}") }
    }
  }
}

// ## Through the server

test "capitals make no difference in any alphabet, and any white space splits the words"
    with scenarios {
  play(() => {
    (market, dewi) = (open_market(), joined("dewi"))
    id = market.reviewed(dewi, 5, comment: "ΟΔΟΣ Straße, 100% (a+b)*\nenak 😋", item: "CAFÉ Susu")
    for typed in ["café", "οδος", "STRASSE", "0%", "(a+b)*", "😋", "enak\tsusu\u{a0}é\u{3000}\n"] {
      expect market.found(dewi, Search.of(typed) else panic("it's short")) == [id]
    }

    // Nor does a word run on from the item into the comment.
    for typed in ["cafe", "susuοδος", "\"enak\"", "-enak", "en*", "e_ak", "\\", "enak|susu"] {
      expect market.found(dewi, Search.of(typed) else panic("it's short")) == []
    }
  })
}

// Each row reads differently from the rest, and has the ways to write it. There's no single
// character for `q_acute` or `e_dot_acute`.
table Letter  | spellings: [Str] {
  e           | ["e", "E"]
  e_acute     | ["\u{e9}", "e\u{301}", "\u{c9}", "E\u{200d}\u{301}"]
  e_grave     | ["\u{e8}", "E\u{300}"]
  e_two_marks | ["\u{1ec7}", "e\u{323}\u{302}", "E\u{302}\u{323}", "\u{ea}\u{323}"]
  alpha_iota  | ["\u{1fb4}", "\u{3b1}\u{345}\u{301}", "\u{1fb3}\u{301}", "\u{386}\u{345}"]
  hangul      | ["\u{ac00}", "\u{1100}\u{1161}"]
  apostrophe  | ["'", "\u{2018}", "\u{2019}"]
  backtick    | ["`"]
  heart       | ["\u{2764}", "\u{2764}\u{fe0f}"]
  q           | ["q", "Q"]
  q_acute     | ["q\u{301}", "Q\u{341}"]
  e_dot       | ["\u{1eb9}", "e\u{323}"]
  e_dot_acute | ["\u{1eb9}\u{301}", "\u{e9}\u{323}"]
}

const invisibles: [Str] = ["", "", "\u{ad}", "\u{200b}", "\u{200e}", "\u{feff}"]

data Stroke { letter: Letter, spelling: u8, invisible: u8 }

fn Stroke.written(self) -> Text {
  spellings = @letter.spellings
  "{spellings[@spelling % spellings.size]}{invisibles[@invisible % invisibles.size]}"
}

type Strokes = List<Stroke> where it.size <= 4

test "a letter finds just itself, however either was typed" with scenarios {
  set_time_limit(2m)
  play(() => {
    (market, dewi) = (open_market(), joined("dewi"))
    strokes = Letter.all.flat_map(letter => List.filled_by(letter.spellings.size, i => Stroke {
      letter,
      spelling: u8(i),
      invisible: 0,
    }))

    ids = strokes.map(it => market.reviewed(dewi, 5, comment: it.written(), item: "Kopi"))
    for typed in strokes {
      found = market.found(dewi, Search.of(typed.written()) else panic("it's short"))
      for i, written in strokes { expect found.has(ids[i]) == (written.letter == typed.letter) }
    }
  })
}

test "any part of a word is found, however either was typed" (
  before: Strokes,
  part: Strokes,
  after: Strokes,
  shift: u8,
) with scenarios {
  set_time_limit(2m)
  play(() => {
    (market, dewi) = (open_market(), joined("dewi"))
    id = market.reviewed(dewi, 5, comment: (before + part + after).map(it => it.written()).join(""))
    retyped = part.map(it => Stroke { ..it, spelling: it.spelling +% shift, invisible: shift })
    typed = Search.of("sambal {retyped.map(it => it.written()).join("")}") else panic("it's short")
    expect market.found(dewi, typed) == [id]
  })
}

// ## Through the page

test "a word is found however its accent or apostrophe was typed, and through a soft hyphen"
    with scenarios, test_tabs {
  play(() => {
    (market, dewi) = (open_market(), joined("dewi"))
    _ = market.reviewed(dewi, 5, comment: "Enak cafe\u{301}", item: "Kopi")
    friday = market.reviewed(dewi, 5, comment: "Hari Jum\u{2019}at", item: "Tempe")
    _ = market.reviewed(dewi, 5, comment: "ter\u{ad}lambat", item: "Sambal")
    path = "/partners/{market.ids.maker}"
    tab = market.sari.open_tab(path)
    for (typed, item) in [
      ("caf\u{e9}", "Kopi"),
      ("CAF\u{c9}", "Kopi"),
      ("jum'at", "Tempe"),
      ("jum\u{2019}at", "Tempe"),
      ("terlambat", "Sambal"),
    ] {
      search_for(tab, typed)
      expect search_results(tab) == [one_match, item]
    }

    for typed in ["cafe", "jumat"] {
      search_for(tab, typed)
      expect search_results(tab) == [no_matches]
    }

    search_for(tab, "\u{ad}")
    expect search_results(tab) == ["Sambal", "Tempe", "Kopi"]
    expect tab.texts(css(".review > .words"))
      == ["ter\u{ad}lambat", "Hari Jum\u{2019}at", "Enak cafe\u{301}"]

    market.admin.send(Server.reviews.set_hidden(friday, true))
    for (member, is_staff) in [(market.admin, true), (market.sari, false), (dewi, false)] {
      theirs = member.open_tab(path)
      search_for(theirs, "jum'at")
      expect search_results(theirs)[0] == if is_staff { one_match } else { no_matches }
    }
  })
}
