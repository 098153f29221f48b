// Paths that are held as one text, with a separator between their keys.

pub type Separator = Text where it.size > 0

pub fn keys(text: Str, separator: Separator) -> List<Text> {
  text.split_text(separator).filter(part => not part.is_empty()).map(key => key)
}
