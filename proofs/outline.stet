// Lemmas about outlines.

part of outline

// Only a root has no parent, and any other entry is one level below its own.
pub proof fn is_below_parent<Item>(outline: Outline<Item>, at: Int) {
  require 0 <= at < outline.entries.size

  spec depth = outline.entries[at].depth
  claim if outline.parent_of(at) is some(parent) {
    outline.entries[parent].depth + 1 == depth
  } else {
    depth == 0
  }

  prove outline.entries[0].depth == 0
  if outline.parent_of(at) is some(parent) { prove outline.entries[parent + 1].depth >= depth }
}

pub proof fn path_size<Item, K: Exact>(outline: Outline<Item>, keys: [K], at: Int) {
  require 0 <= at < outline.entries.size, keys.size == outline.entries.size
  decreases at
  claim outline.path_to(keys, at).size == outline.entries[at].depth + 1

  is_below_parent(outline, at)
  if outline.parent_of(at) is some(parent) { path_size(outline, keys, parent) }
}

// An entry's path starts as does that of each entry from its parent up to itself.
proof fn path_is_shared<Item, K: Exact>(outline: Outline<Item>, keys: [K], at: Int, earlier: Int) {
  require 0 <= earlier < at < outline.entries.size, keys.size == outline.entries.size
  require (outline.parent_of(at) else 0) <= earlier
  decreases earlier

  spec depth = outline.entries[at].depth
  claim depth <= outline.path_to(keys, earlier).size
    and outline.path_to(keys, at) == outline.path_to(keys, earlier)[..depth] + [keys[at]]

  is_below_parent(outline, at)
  path_size(outline, keys, earlier)
  if outline.parent_of(at) is some(parent) and parent < earlier {
    is_below_parent(outline, earlier)
    if outline.parent_of(earlier) is some(above) { path_is_shared(outline, keys, at, above) }
  }
}

spec fn with_parent<T: Exact>(parent: Int?, values: [T]) -> [(Int?, T)] {
  values.map(value => (parent, value))
}

proof fn one_family<T: Exact>(parent: Int?, values: [T]) {
  claim identical(family(parent, with_parent(parent, values)), values)
}

pub proof fn no_family<T: Exact>(parent: Int?, pairs: [(Int?, T)]) {
  claim if every pair in pairs { pair.0 != parent } { family(parent, pairs).is_empty() }
}

pub proof fn families_join<T: Exact>(parent: Int?, front: [(Int?, T)], back: [(Int?, T)]) {
  claim identical(family(parent, front + back), family(parent, front) + family(parent, back))
}

// Putting in the children of the newest entry leaves the other families as they were.
proof fn adds_family<T: Exact>(front: [(Int?, T)], back: [(Int?, T)], newest: Int, children: [T]) {
  require newest >= 0,
    every pair in front { pair.0 != newest },
    every pair in back { pair.0 != newest }

  spec all = front + (with_parent(newest, children) + back)
  claim identical(family(newest, all), children) by {
    splices(newest, front, back, newest, children)
  }

  claim identical(family(none, all), family(none, front + back)) by {
    splices(none, front, back, newest, children)
  }

  claim every at in 0..newest { identical(family(at, all), family(at, front + back)) } by {
    splices(at, front, back, newest, children)
  }
}

proof fn splices<T: Exact>(
  parent: Int?,
  front: [(Int?, T)],
  back: [(Int?, T)],
  newest: Int,
  children: [T],
) {
  require every pair in front { pair.0 != newest }, every pair in back { pair.0 != newest }

  spec added = with_parent(newest, children)
  claim identical(
    family(parent, front + (added + back)),
    if parent == newest { children } else { family(parent, front + back) },
  )

  families_join(parent, front, added + back)
  families_join(parent, added, back)
  families_join(parent, front, back)
  one_family(newest, children)
  no_family(parent, added)
  no_family(parent, front)
  no_family(parent, back)
}

// Whether this would be the parent of an entry at `depth` that came at position `at`.
spec fn is_parent_at<Item>(parent: Int?, entries: [Entry<Item>], at: Int, depth: Int) -> Bool {
  at <= entries.size
    and if parent is some(above) {
      0 <= above < at
        and entries[above].depth + 1 == depth
        and every between in above + 1..at { entries[between].depth >= depth }
    } else {
      depth == 0
    }
}

spec fn are_walked<Node>(walked: [(Int?, Node)], entries: [Entry<Node>]) -> Bool {
  walked.size == entries.size and every at, entry in entries {
    identical(walked[at].1, entry.item) and is_parent_at(walked[at].0, entries, at, entry.depth)
  }
}

// `waiting` is in reading order, and `pending` is in the opposite one, with the deepest last.
spec fn are_waiting<Node>(
  waiting: [(Int?, Node)],
  pending: [Entry<Node>],
  entries: [Entry<Node>],
) -> Bool {
  waiting.size == pending.size
    and (every at, pair in waiting {
      entry = pending[pending.size - 1 - at]
      identical(pair.1, entry.item) and is_parent_at(pair.0, entries, entries.size, entry.depth)
    })
    and every at, entry in pending {
      entry.depth <= deepest_next(entries)
        and every below in 0..at { pending[below].depth <= entry.depth }
    }
}
