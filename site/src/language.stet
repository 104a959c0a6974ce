// The page is in English or Indonesian.
import icons { Icon }
import locale
import ../../share/wording { Wording }

fn is_indonesian() -> Bool { locale.language().starts_with("id") }

// Staff write a problem's words in both languages, so no catalog has them.
pub fn words(wording: Wording) -> Text {
  if is_indonesian() { wording.indonesian } else { wording.english }
}

// Offers the other language, in that language.
pub view LanguageLink() {
  if is_indonesian() {
    <a class="button ghost" href="?lang=en" lang="en"><Icon name={icons.languages}/>"English"</a>
  } else {
    <a class="button ghost" href="?lang=id" lang="id">
      <Icon name={icons.languages}/>"Bahasa Indonesia"
    </a>
  }
}
