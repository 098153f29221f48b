// Paths that are held as one text, with a separator between their keys.

part proofs/path_text

pub type Separator = Text where it.size > 0

pub fn of_keys(path: [Text], separator: Separator) -> Text {
  claim result == path.join(separator)

  // `join` would reserve room for a separator in each root's text too, however long that is.
  if path is [root] { root } else { path.join(separator) }
}

pub fn keys(text: Str, separator: Separator) -> List<Text> {
  claim result == keys_in(text, separator)

  text.split_text(separator).filter(part => not part.is_empty()).map(key => key)
}

// Whether the key would be read back from a text, where a separator either follows it or doesn't.
// One that's followed can run into that separator, as `a:` does in `a:::b` if it's `::`.
pub fn can_hold(key: Str, separator: Separator, is_followed: Bool) -> Bool {
  claim result == is_writable(key, separator, is_followed)

  written: Text = if is_followed { key + separator } else { key }
  not key.is_empty() and written.cut_text(separator).0.size == key.size
}

// The claims are written in these terms.

// The parts between the separators, apart from the empty ones.
pub spec fn keys_in(text: [u8], separator: [u8]) -> List<List<u8>> {
  text.text_parts(separator).filter(part => part.size > 0)
}

// Whether the key isn't empty, and no separator starts inside it.
pub spec fn is_writable(key: [u8], separator: [u8], is_followed: Bool) -> Bool {
  key.size > 0 and every at in 0..key.size {
    not appears_at(if is_followed { key + separator } else { key }, separator, at)
  }
}
