// The page is in English or Indonesian.
import locale
import ../../share/wording { Wording }

fn is_indonesian() -> Bool { locale.language().starts_with("id") }

// Staff write a problem's words in both languages, so no catalog has them.
pub fn words(wording: Wording) -> Text {
  if is_indonesian() { wording.indonesian } else { wording.english }
}
