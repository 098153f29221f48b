// Lemmas about writing paths as texts.

part of outline

proof fn first_child_is_next<Item>(outline: Outline<Item>, at: Int) {
  spec entries = outline.entries

  require 0 <= at < entries.size

  claim outline.is_parent(at)
    == (at + 1 < entries.size and entries[at + 1].depth > entries[at].depth)
}

pub proof fn writable_keys_read_back<Item>(
  outline: Outline<Item>,
  keys: [Text],
  separator: Separator,
) {
  require keys.size == outline.entries.size

  spec are_writable = every at in 0..keys.size { outline.is_writable(keys, at, separator) }
  claim outline.reads_back(keys, separator) == are_writable

  if are_writable {
    prove every at in 0..keys.size {
      path_text.keys_in(outline.text_to(keys, at, separator), separator)
        == outline.path_to(keys, at)
    } by {
      has_writable_path(outline, keys, at, separator)
      path_text.reads_back(outline.path_to(keys, at), separator)
    }
  }

  if outline.reads_back(keys, separator) {
    prove every at in 0..keys.size {
      path_text.is_writable(keys[at], separator, false)
        and if outline.parent_of(at) is some(parent) {
          path_text.is_writable(keys[parent], separator, true)
        }
    } by {
      has_writable_end(outline, keys, at, separator)
    }
  }
}

proof fn has_writable_path<Item>(
  outline: Outline<Item>,
  keys: [Text],
  at: Int,
  separator: Separator,
) {
  require keys.size == outline.entries.size, 0 <= at < keys.size
  require every each in 0..keys.size { outline.is_writable(keys, each, separator) }
  decreases at

  spec path = outline.path_to(keys, at)
  claim every level, key in path {
    path_text.is_writable(key, separator, level + 1 < path.size or outline.is_parent(at))
  }

  claim path_text.are_writable(path, separator)

  if outline.parent_of(at) is some(parent) { has_writable_path(outline, keys, parent, separator) }
}

proof fn has_writable_end<Item>(
  outline: Outline<Item>,
  keys: [Text],
  at: Int,
  separator: Separator,
) {
  require keys.size == outline.entries.size, 0 <= at < keys.size
  require path_text.keys_in(outline.text_to(keys, at, separator), separator)
    == outline.path_to(keys, at)
  claim path_text.is_writable(keys[at], separator, false)
  claim if outline.parent_of(at) is some(parent) {
    path_text.is_writable(keys[parent], separator, true)
  }

  path_text.finds_writable_keys(outline.text_to(keys, at, separator), separator)
}
