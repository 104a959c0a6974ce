// Whether two parties' names, or two problems' words, look the same on the page.
import unicode

// Returns the same key for texts that differ only in capitals, in invisible characters, or in the
// spaces between words, any run of which a browser draws as one.
pub fn key(typed: Str) -> Text {
  var visible = ""
  for c in typed.chars {
    if not unicode.is_default_ignorable(c) { visible.push_char(c) }
  }

  unicode.name_key(unicode.words(visible).join(" "))
}
