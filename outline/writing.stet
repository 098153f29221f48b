// Writes an Outline as rows with depths, parent keys or paths.

part of outline

// Makes a row from each item and its depth, which is 0 for a root.
pub fn Outline.to_depth_rows<Item, Row, E>(
  self,
  make_row: fn(Item, Size) -> Row fails E,
) -> List<Row> fails E {
  claim terminates
  claim if succeeds {
    result.size == @entries.size and every at, entry in @entries {
      make_row(entry.item, entry.depth) returns row and identical(result[at], row)
    }
  }

  @entries.map(entry => make_row(entry.item, entry.depth))
}

// Makes a row from each item and its parent's key, which is none for a root. Rows that shared a key
// couldn't be read back, so it first fails with any duplicates, named by their positions in
// `entries`.
pub fn Outline.to_parent_rows<Item, K: Key + Copy, Row, E>(
  self,
  key_of: fn(Item) -> K,
  make_row: fn(Item, take K?) -> Row fails E,
) -> List<Row> fails E | Faulty {
  spec all_keys = @keys(key_of)
  claim terminates
  claim (fails Faulty) == not rules.are_unique(all_keys)
  claim if fails Faulty { faults } { rules.is_report_of_duplicates(faults, all_keys) }
  claim if succeeds {
    result.size == @entries.size and every at, entry in @entries {
      make_row(entry.item, @parent_key(all_keys, at)) returns row and identical(result[at], row)
    }
  }

  keys = @entries.map(entry => key_of(entry.item))
  key_index.refuse_duplicates(keys)
  parents = @parents()
  List.filled_by(
    keys.size,
    at => make_row(@entries[at].item, parents[at].map(parent => keys[parent])),
  )
}

// Makes a row from each item and its path, which is the keys from its root down to itself. Siblings
// that shared a key couldn't be read back, so it first fails with any such duplicates, named by
// their positions in `entries`.
pub fn Outline.to_path_rows<Item, K: Key + Copy, Row, E>(
  self,
  key_of: fn(Item) -> K,
  make_row: fn(Item, take List<K>) -> Row fails E,
) -> List<Row> fails E | Faulty {
  spec all_keys = @keys(key_of)
  claim terminates
  claim (fails Faulty) == not rules.are_unique(@with_parents(all_keys))
  claim if fails Faulty { faults } {
    rules.is_report_of_duplicates(faults, @with_parents(all_keys))
  }

  claim if succeeds {
    result.size == @entries.size and every at, entry in @entries {
      make_row(entry.item, @path_to(all_keys, at)) returns row and identical(result[at], row)
    }
  }

  keys = @entries.map(entry => key_of(entry.item))
  @refuse_duplicate_siblings(keys)

  var path = List<K>()
  List.filled_by(keys.size, at => {
    invariant path == @path_before(keys, at)

    @step_path(edit path, keys, at)
    make_row(@entries[at].item, path)
  })
}

// Like to_path_rows, but each path is one text, with the separator between its keys. If no siblings
// share a key, it next fails with any keys that couldn't be read back from such a text.
pub fn Outline.to_text_path_rows<Item, Row, E>(
  self,
  separator: Separator,
  key_of: fn(Item) -> Text,
  make_row: fn(Item, take Text) -> Row fails E,
) -> List<Row> fails E | Faulty | Unwritable {
  spec all_keys = @keys(key_of)
  spec are_unique = rules.are_unique(@with_parents(all_keys))
  claim terminates
  claim (fails Faulty) == not are_unique
  claim if fails Faulty { faults } {
    rules.is_report_of_duplicates(faults, @with_parents(all_keys))
  }

  // No text is written that would be misread, and keys are refused for no other reason.
  claim (fails Unwritable) == (are_unique and not @reads_back(all_keys, separator)) by {
    writable_keys_read_back(self, all_keys, separator)
  }

  claim if fails Unwritable { entries } { @are_unwritable(entries, all_keys, separator) }
  claim if succeeds {
    result.size == @entries.size and every at, entry in @entries {
      make_row(entry.item, @text_to(all_keys, at, separator)) returns row
        and identical(result[at], row)
    }
  }

  keys = @entries.map(entry => key_of(entry.item))
  @refuse_duplicate_siblings(keys)
  @refuse_unwritable(keys, separator)

  var rows = List<Row>(), path = List<Text>()
  for at, entry in @entries {
    invariant path == @path_before(keys, at)
    invariant rows.size == at and every earlier in 0..at {
      make_row(@entries[earlier].item, @text_to(keys, earlier, separator)) returns row
        and identical(rows[earlier], row)
    }

    @step_path(edit path, keys, at)
    rows.push(make_row(entry.item, path_text.of_keys(path, separator)))
  }

  rows
}

// Turns the path of the entry before `at` into that entry's own. Its callers loop for themselves,
// since a helper that lent each path to their closure couldn't return rows that hold borrows.
fn Outline.step_path<Item, K: Key + Copy>(self, edit path: List<K>, keys: [K], at: Size) {
  from keys
  require keys.size == @entries.size and at < keys.size
  claim if old path == @path_before(keys, at) { path == @path_to(keys, at) } by {
    if at > 0 { path_is_shared(self, keys, at, at - 1) }
  }

  path.truncate(@entries[at].depth)
  path.push(keys[at])
}

fn Outline.refuse_duplicate_siblings<Item, K: Key + Copy>(self, keys: [K]) fails Faulty {
  require keys.size == @entries.size

  parents = @parents()
  key_index.refuse_duplicates(List.filled_by(keys.size, at => (parents[at], keys[at])))
}

fn Outline.refuse_unwritable<Item>(self, keys: [Text], separator: Separator) fails Unwritable {
  require keys.size == @entries.size
  claim succeeds == every at in 0..keys.size { @is_writable(keys, at, separator) }
  claim if fails Unwritable { entries: found } { @are_unwritable(found, keys, separator) }

  var entries = List<Size>()
  for at, key in keys {
    invariant arrange.is_ascending(entries) and every each in entries { each < at }
    invariant every earlier in 0..at {
      entries.has(earlier) != @is_writable(keys, earlier, separator)
    }

    has_children = at + 1 < @entries.size and @entries[at + 1].depth > @entries[at].depth
    proof first_child_is_next(self, at)
    if not path_text.can_hold(key, separator, is_followed: has_children) { entries.push(at) }
  }

  if not entries.is_empty() { fail Unwritable { entries } }
}

// Returns the position of each entry's parent.
fn Outline.parents(self) -> List<Size?> {
  claim result.size == @entries.size
  claim every at, parent in result {
    if parent is some(found) { found < at }
  }

  claim every at, parent in result { parent == @parent_of(at) }

  var parents = List<Size?>(), ancestors = List<Size>()
  for at, entry in @entries {
    invariant parents.size == at and every ancestor in ancestors { ancestor < at }

    // The entries so far have the right parents.
    invariant every earlier, parent in parents { parent == @parent_of(earlier) }

    // `ancestors` is the last entry's path, from its root down to itself.
    invariant ancestors.size == deepest_next(@entries[..at])
    invariant every depth, ancestor in ancestors {
      @entries[ancestor].depth == depth
        and every later in ancestor + 1..at { @entries[later].depth > depth }
    }

    ancestors.truncate(entry.depth)
    parents.push(ancestors.last())
    ancestors.push(at)
  }

  parents
}

// The claims above are written in these terms.

pub spec fn Outline.parent_key<Item, K: Exact>(self, keys: [K], at: Int) -> K? {
  require 0 <= at < @entries.size and keys.size == @entries.size

  if @parent_of(at) is some(parent) { keys[parent] } else { none }
}

spec fn Outline.path_before<Item, K: Exact>(self, keys: [K], at: Int) -> [K] {
  require 0 <= at <= @entries.size and keys.size == @entries.size

  if at == 0 { [] } else { @path_to(keys, at - 1) }
}

// An entry's path, with the separator between its keys.
pub spec fn Outline.text_to<Item>(self, keys: [Text], at: Int, separator: Separator) -> [u8] {
  require 0 <= at < @entries.size and keys.size == @entries.size

  @path_to(keys, at).join(separator)
}

// Whether the keys that are read from each entry's text are those of its path.
pub spec fn Outline.reads_back<Item>(self, keys: [Text], separator: Separator) -> Bool {
  require keys.size == @entries.size

  every at in 0..keys.size {
    path_text.keys_in(@text_to(keys, at, separator), separator) == @path_to(keys, at)
  }
}

// Whether these are all the entries whose keys can't be written, in order.
pub spec fn Outline.are_unwritable<Item>(
  self,
  entries: [Size],
  keys: [Text],
  separator: Separator,
) -> Bool {
  arrange.is_ascending(entries)
    and (every at in entries { at < keys.size })
    and every at in 0..keys.size { entries.has(at) != @is_writable(keys, at, separator) }
}

pub spec fn Outline.is_writable<Item>(self, keys: [Text], at: Int, separator: Separator) -> Bool {
  require 0 <= at < keys.size

  path_text.is_writable(keys[at], separator, @is_parent(at))
}

spec fn Outline.is_parent<Item>(self, at: Int) -> Bool {
  any child in 0..@entries.size { @parent_of(child) == at }
}
