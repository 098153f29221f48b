// Lemmas about outlines.

part of outline

// Only a root has no parent, and any other entry is one level below its own.
pub proof fn is_below_parent<Item>(outline: Outline<Item>, at: Int) {
  require 0 <= at < outline.entries.size

  spec depth = outline.entries[at].depth
  claim if outline.parent_of(at) is some(parent) {
    outline.entries[parent].depth + 1 == depth
  } else {
    depth == 0
  }
}

pub proof fn path_size<Item, K: Exact>(outline: Outline<Item>, keys: [K], at: Int) {
  require 0 <= at < outline.entries.size, keys.size == outline.entries.size
  decreases at
  claim outline.path_to(keys, at).size == outline.entries[at].depth + 1

  if outline.parent_of(at) is some(parent) { path_size(outline, keys, parent) }
}

// An entry's path starts as does that of each entry from its parent up to itself.
proof fn path_is_shared<Item, K: Exact>(outline: Outline<Item>, keys: [K], at: Int, earlier: Int) {
  require 0 <= earlier < at < outline.entries.size, keys.size == outline.entries.size
  require (outline.parent_of(at) else 0) <= earlier
  decreases earlier

  spec depth = outline.entries[at].depth
  claim depth <= outline.path_to(keys, earlier).size
    and outline.path_to(keys, at) == outline.path_to(keys, earlier)[..depth] + [keys[at]]

  path_size(outline, keys, earlier)
  if outline.parent_of(at) is some(parent) and parent < earlier {
    if outline.parent_of(earlier) is some(above) { path_is_shared(outline, keys, at, above) }
  }
}

// The values that are paired with this parent, in order.
pub spec fn family<T: Exact>(parent: Int?, pairs: [(Int?, T)]) -> [T] {
  pairs.filter(pair => pair.0 == parent).map(pair => pair.1)
}

proof fn under_is_family<Item, T>(outline: Outline<Item>, parent: Int?, values: [T], end: Int) {
  require 0 <= end <= values.size, values.size == outline.entries.size
  decreases end

  spec pairs = outline.with_parents(values)
  claim identical(
    range_list(0, end).filter(at => outline.parent_of(at) == parent).map(at => values[at]),
    family(parent, pairs[..end]),
  )

  if end > 0 {
    under_is_family(outline, parent, values, end - 1)
    prove range_list(0, end) == range_list(0, end - 1) + [end - 1]
    prove identical(pairs[..end], pairs[..end - 1] + [pairs[end - 1]])
    families_join(parent, pairs[..end - 1], [pairs[end - 1]])
  }
}

spec fn with_parent<T: Exact>(parent: Int?, values: [T]) -> [(Int?, T)] {
  values.map(value => (parent, value))
}

pub proof fn no_family<T: Exact>(parent: Int?, pairs: [(Int?, T)]) {
  claim if every pair in pairs { pair.0 != parent } { family(parent, pairs).is_empty() }
}

pub proof fn families_join<T: Exact>(parent: Int?, front: [(Int?, T)], back: [(Int?, T)]) {
  claim identical(family(parent, front + back), family(parent, front) + family(parent, back))
}

// Putting in the children of the newest entry leaves the other families as they were.
proof fn adds_family<T: Exact>(front: [(Int?, T)], back: [(Int?, T)], newest: Int, children: [T]) {
  require newest >= 0,
    every pair in front { pair.0 != newest },
    every pair in back { pair.0 != newest }

  spec all = front + (with_parent(newest, children) + back)
  claim identical(family(newest, all), children)

  claim identical(family(none, all), family(none, front + back))

  claim every at in 0..newest { identical(family(at, all), family(at, front + back)) }
}

// Reading rows whose links are those of sound depths leaves them in order, at those depths.
pub proof fn keeps_rows<Row>(outline: Outline<Row>, rows: [Row], links: [Link], depths: [Int]) {
  require rules.are_sound_by_depth(depths),
    depths.size == rows.size,
    outline.entries.size == rows.size
  require outline.follows(rows, links), links == rules.links_by_depth(depths)
  claim identical(outline.items(), rows) and outline.depths() == depths

  prove every places: List<Place> {
    if outline.lists(rows, places)
        and arrange.is_reading_order(places, rules.links_by_depth(depths)) {
      identical(outline.items(), rows) and outline.depths() == depths
    }
  } by {
    rules.stay_in_order(depths, places, depths.size)
  }
}
