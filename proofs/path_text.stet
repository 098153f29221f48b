// Lemmas for reading back a path's text.

part of path_text

// Every key but the last is followed by a separator.
pub spec fn are_writable(path: [Text], separator: [u8]) -> Bool {
  every at, key in path { is_writable(key, separator, at + 1 < path.size) }
}

pub proof fn reads_back(path: [Text], separator: Separator) {
  require path.size > 0, are_writable(path, separator)
  claim keys_in(path.join(separator), separator) == path

  last = path[path.size - 1]
  if path.size > 1 { splits_parents(path[..path.size - 1], separator, last) }
  prove path.join(separator).text_parts(separator) == path
}

// A text is joined from its end but split from its start, so this is stated for any `rest`.
proof fn splits_parents(parents: [Text], separator: Separator, rest: [u8]) {
  require parents.size > 0, is_utf8(rest)
  require every key in parents { is_writable(key, separator, true) }
  decreases parents.size
  claim (parents.join(separator) + separator + rest).text_parts(separator)
    == parents + rest.text_parts(separator)

  last = parents[parents.size - 1]
  splits_after(last, separator, rest)
  if parents.size > 1 {
    splits_parents(parents[..parents.size - 1], separator, last + (separator + rest))
  }
}

proof fn splits_after(key: Text, separator: Separator, rest: [u8]) {
  require is_utf8(rest), is_writable(key, separator, true)
  claim (key + (separator + rest)).text_parts(separator) == [key] + rest.text_parts(separator)

  utf8_join(separator, rest)

  // No separator starts inside the key, so the first is the one that was written after it.
  prove first_split_index(key + (separator + rest), separator, 0) == key.size
}

// Only keys that can be written are ever read, so any other would be misread.
pub proof fn finds_writable_keys(text: [u8], separator: Separator) {
  require is_utf8(text)
  decreases text.size

  spec found = keys_in(text, separator)
  claim every at, key in found { is_writable(key, separator, at + 1 < found.size) }

  end = first_split_index(text, separator, 0)
  prove every at in 0..text.size {
    appears_at(text, separator, at) == can_split_at(text, separator, at)
  } by {
    utf8_match(text, separator, at)
  }

  if end >= 0 {
    rest = text[end + separator.size..]
    finds_writable_keys(rest, separator)
    prove text[..end] + separator == text[..end + separator.size]
  }
}

pub proof fn can_be_last(key: Text, separator: Separator) {
  claim if is_writable(key, separator, true) { is_writable(key, separator, false) }
}
