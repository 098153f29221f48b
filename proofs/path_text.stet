// Lemmas for reading back a path's text.

part of path_text

pub spec fn are_writable(path: [Text], separator: [u8]) -> Bool {
  every at, key in path { is_writable(key, separator, at + 1 < path.size) }
}

pub proof fn reads_back(path: [Text], separator: Separator) {
  require path.size > 0, are_writable(path, separator)
  claim keys_in(path.join(separator), separator) == path

  last = path[path.size - 1]
  prove last.bytes.text_parts(separator) == [last]
  if path.size > 1 { splits_parents(path[..path.size - 1], separator, last) }
  prove path.join(separator).text_parts(separator) == path
}

proof fn splits_parents(parents: [Text], separator: Separator, rest: [u8]) {
  require parents.size > 0, is_utf8(rest)
  require every key in parents { is_writable(key, separator, true) }
  decreases parents.size
  claim (parents.join(separator) + separator + rest).text_parts(separator)
    == parents + rest.text_parts(separator)

  last = parents[parents.size - 1]
  splits_after(last, separator, rest)
  if parents.size > 1 {
    utf8_join(separator, rest)
    utf8_join(last, separator + rest)
    splits_parents(parents[..parents.size - 1], separator, last + (separator + rest))
  }
}

proof fn splits_after(key: Text, separator: Separator, rest: [u8]) {
  require is_utf8(rest), is_writable(key, separator, true)
  claim (key + (separator + rest)).text_parts(separator) == [key] + rest.text_parts(separator)

  text = key + (separator + rest)
  utf8_join(separator, rest)
  utf8_join(key, separator + rest)
  utf8_match(text, separator, key.size)
  prove every at in 0..key.size { not appears_at(text, separator, at) } by {
    prove not appears_at(key + separator, separator, at)
  }

  prove first_split_index(text, separator, 0) == key.size
  prove text[..key.size] == key and text[key.size + separator.size..] == rest
}

// Only keys that can be written are ever read, so any other would be misread.
pub proof fn finds_writable_keys(text: [u8], separator: Separator) {
  require is_utf8(text)
  decreases text.size

  spec found = keys_in(text, separator)
  claim every at, key in found { is_writable(key, separator, at + 1 < found.size) }

  end = first_split_index(text, separator, 0)
  prove every at in 0..text.size {
    appears_at(text, separator, at) == can_split_at(text, separator, at)
  } by {
    utf8_match(text, separator, at)
  }

  if end >= 0 {
    rest = text[end + separator.size..]
    utf8_chars_cut(text, end + separator.size)
    finds_writable_keys(rest, separator)
    prove text[..end] + separator == text[..end + separator.size]
    prove every at in 0..end {
      not appears_at(text[..end] + separator, separator, at)
        and not appears_at(text[..end], separator, at)
    } by {
      prove not appears_at(text, separator, at)
    }

    prove found
      == if end > 0 { [text[..end]] + keys_in(rest, separator) } else { keys_in(rest, separator) }
  }
}

pub proof fn can_be_last(key: Text, separator: Separator) {
  claim if is_writable(key, separator, true) { is_writable(key, separator, false) }
}

pub proof fn joins_to_text(path: [Text], separator: Separator) {
  decreases path.size
  claim is_utf8(path.join(separator))

  if path.size > 1 {
    start = path[..path.size - 1]
    joins_to_text(start, separator)
    utf8_join(start.join(separator), separator)
    utf8_join(start.join(separator) + separator, path[path.size - 1])
  }
}
