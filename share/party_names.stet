// Two parties of a kind may share a name, so this is what tells them apart.
pub fn in_full(name: Str, town: Str) -> Text {
  if town.is_blank() { name } else { "{name}, {town}" }
}
