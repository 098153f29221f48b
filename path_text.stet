// Paths that are held as one text, with a separator between their keys.

pub type Separator = Text where it.size > 0

pub fn of_keys(path: [Text], separator: Separator) -> Text {
  // `join` would reserve room for a separator in each root's text too, however long that is.
  if path is [root] { root } else { path.join(separator) }
}

pub fn keys(text: Str, separator: Separator) -> List<Text> {
  text.split_text(separator).filter(part => not part.is_empty()).map(key => key)
}

// Whether the key would be read back from a text, where a separator either follows it or doesn't.
// One that's followed can run into that separator, as `a:` does in `a:::b` if it's `::`.
pub fn can_hold(key: Str, separator: Separator, is_followed: Bool) -> Bool {
  written: Text = if is_followed { key + separator } else { key }
  not key.is_empty() and written.cut_text(separator).0.size == key.size
}
