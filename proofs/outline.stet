// Lemmas about outlines.

part of outline

// Only a root has no parent, and any other entry is one level below its own.
pub proof fn is_below_parent<Item>(outline: Outline<Item>, at: Int) {
  require 0 <= at < outline.entries.size

  spec depth = outline.entries[at].depth
  claim if outline.parent_of(at) is some(parent) {
    outline.entries[parent].depth + 1 == depth
  } else {
    depth == 0
  }

  prove outline.entries[0].depth == 0
  if outline.parent_of(at) is some(parent) { prove outline.entries[parent + 1].depth >= depth }
}

pub proof fn path_size<Item, K: Exact>(outline: Outline<Item>, keys: [K], at: Int) {
  require 0 <= at < outline.entries.size, keys.size == outline.entries.size
  decreases at
  claim outline.path_to(keys, at).size == outline.entries[at].depth + 1

  is_below_parent(outline, at)
  if outline.parent_of(at) is some(parent) { path_size(outline, keys, parent) }
}

// An entry's path starts as does that of each entry from its parent up to itself.
proof fn path_is_shared<Item, K: Exact>(outline: Outline<Item>, keys: [K], at: Int, earlier: Int) {
  require 0 <= earlier < at < outline.entries.size, keys.size == outline.entries.size
  require (outline.parent_of(at) else 0) <= earlier
  decreases earlier

  spec depth = outline.entries[at].depth
  claim depth <= outline.path_to(keys, earlier).size
    and outline.path_to(keys, at) == outline.path_to(keys, earlier)[..depth] + [keys[at]]

  is_below_parent(outline, at)
  path_size(outline, keys, earlier)
  if outline.parent_of(at) is some(parent) and parent < earlier {
    is_below_parent(outline, earlier)
    if outline.parent_of(earlier) is some(above) { path_is_shared(outline, keys, at, above) }
  }
}
