// What a problem is called, in both of the app's languages.
pub type Label = Text
  where not it.is_blank() and it.char_count() <= 60, "Describe it in up to 60 characters."

pub data Wording { english: Label, indonesian: Label }
