// Lemmas about walking trees. A walk has listed its `entries`, and `ahead` has the nodes that it
// has only found, each after its depth, in reading order.

part of outline

// Whether each node that has been walked has all of its children, either walked or ahead.
spec fn is_walking<Node>(
  entries: [Entry<Node>],
  ahead: [(Int, Node)],
  roots: [Node],
  children_of: fn(Node) -> Siblings<Node>,
) -> Bool {
  found = walked(nodes_of(entries), depths_of(entries)) + waiting(ahead, depths_of(entries))
  skips_no_depth(entries, entry => entry.depth)
    and can_follow(ahead, entries)
    and identical(family(none, found), roots)
    and every at, entry in entries {
      identical(family(at, found), children_of(entry.item).nodes())
    }
}

// Whether the deepest nodes are first, and none of them would skip a depth.
spec fn can_follow<Node>(ahead: [(Int, Node)], entries: [Entry<Node>]) -> Bool {
  every at, each in ahead {
    0 <= each.0 <= deepest_next(entries) and every earlier in 0..at { ahead[earlier].0 >= each.0 }
  }
}

spec fn depths_of<Node>(entries: [Entry<Node>]) -> [Int] { entries.map(entry => Int(entry.depth)) }

spec fn nodes_of<Node>(entries: [Entry<Node>]) -> [Node] { entries.map(entry => entry.item) }

// Pairs each node that has been walked with its parent's position.
spec fn walked<Node: Exact>(nodes: [Node], depths: [Int]) -> [(Int?, Node)] {
  require nodes.size == depths.size

  range_list(0, nodes.size).map(at => (row_above(depths, at), nodes[at]))
}

// The same, for the nodes that are ahead.
spec fn waiting<Node: Exact>(ahead: [(Int, Node)], depths: [Int]) -> [(Int?, Node)] {
  ahead.map(each => (next_parent(depths, each.0), each.1))
}

// The parent that a node at `depth` would have, if it came next.
spec fn next_parent(depths: [Int], depth: Int) -> Int? {
  claim if result is some(found) { 0 <= found < depths.size and depths[found] < depth }
  claim every later in (result else -1) + 1..depths.size { depths[later] >= depth }

  depths.find_last_where(each => each < depth)
}

// Whether the last entry is the first of the nodes that were ahead.
spec fn has_taken_first<Node>(entries: [Entry<Node>], before: [(Int, Node)]) -> Bool {
  entries.size > 0
    and before.size > 0
    and entries[entries.size - 1].depth == before[0].0
    and identical(entries[entries.size - 1].item, before[0].1)
}

proof fn starts_at_roots<Node>(
  entries: [Entry<Node>],
  ahead: [(Int, Node)],
  roots: [Node],
  children_of: fn(Node) -> Siblings<Node>,
) {
  require entries.is_empty(), identical(ahead, at_depth(0, roots))
  claim is_walking(entries, ahead, roots, children_of)

  prove identical(
    walked(nodes_of(entries), depths_of(entries)) + waiting(ahead, depths_of(entries)),
    with_parent(none, roots),
  )
}

proof fn walks_on<Node>(
  entries: [Entry<Node>],
  before: [(Int, Node)],
  ahead: [(Int, Node)],
  roots: [Node],
  children_of: fn(Node) -> Siblings<Node>,
) {
  spec earlier = entries[..entries.size - 1]
  spec children = children_of(before[0].1).nodes()

  require has_taken_first(entries, before), is_walking(earlier, before, roots, children_of)
  require identical(ahead, at_depth(before[0].0 + 1, children) + before[1..])

  claim is_walking(entries, ahead, roots, children_of)

  others = waiting(before, depths_of(earlier))[1..]
  prove skips_no_depth(entries, entry => entry.depth)
  prove can_follow(ahead, entries)
  prove identical(
    walked(nodes_of(earlier), depths_of(earlier)) + waiting(before, depths_of(earlier)),
    walked(nodes_of(entries), depths_of(entries)) + others,
  )
  prove identical(waiting(ahead, depths_of(entries)), with_parent(earlier.size, children) + others)
  adds_family(walked(nodes_of(entries), depths_of(entries)), others, earlier.size, children)
}

proof fn ends_as_walk<Node>(
  outline: Outline<Node>,
  roots: [Node],
  children_of: fn(Node) -> Siblings<Node>,
) {
  require is_walking(outline.entries, [], roots, children_of)
  claim outline.is_walk_of(roots, node => children_of(node).nodes())

  prove identical(
    walked(nodes_of(outline.entries), depths_of(outline.entries))
      + waiting([], depths_of(outline.entries)),
    outline.with_parents(outline.items()),
  )
}

// Walks with keys.

// The nodes from a root down to the last entry's.
spec fn last_way<Node>(entries: [Entry<Node>]) -> [Node] {
  decreases entries.size
  claim result.size <= entries.size

  last = entries.last() else return []
  before = last_way(entries[..entries.size - 1])
  before[..min(last.depth, before.size)] + [last.item]
}

// Whether the way is really there, and each node that's ahead hangs from it at its own depth.
spec fn hang_from<Node>(
  way: [Node],
  ahead: [(Int, Node)],
  roots: [Node],
  children_of: fn(Node) -> Siblings<Node>,
) -> Bool {
  is_way_down(way, roots, node => children_of(node).nodes()) and every each in ahead {
    0 <= each.0 <= way.size
      and is_next_down(way, each.0, each.1, roots, node => children_of(node).nodes())
  }
}

// Whether `path` has the keys of the last way down, and no way so far has repeated one.
spec fn is_on_way<Node, K: Equal>(
  path: [K],
  entries: [Entry<Node>],
  ahead: [(Int, Node)],
  roots: [Node],
  key_of: fn(Node) -> K,
  children_of: fn(Node) -> Siblings<Node>,
) -> Bool {
  hang_from(last_way(entries), ahead, roots, children_of)
    and path == last_way(entries).map(key_of)
    and no_way_repeats(entries, key_of)
}

spec fn no_way_repeats<Node, K: Equal>(entries: [Entry<Node>], key_of: fn(Node) -> K) -> Bool {
  decreases entries.size

  entries.is_empty()
    or (rules.are_unique(last_way(entries).map(key_of))
      and no_way_repeats(entries[..entries.size - 1], key_of))
}

proof fn steps_down<Node>(
  entries: [Entry<Node>],
  before: [(Int, Node)],
  roots: [Node],
  children_of: fn(Node) -> Siblings<Node>,
) {
  spec way = last_way(entries[..entries.size - 1])

  require has_taken_first(entries, before), hang_from(way, before, roots, children_of)

  claim 0 <= before[0].0 <= way.size
    and identical(last_way(entries), way[..before[0].0] + [before[0].1])
  claim is_way_down(last_way(entries), roots, node => children_of(node).nodes())
}

proof fn still_hang<Node>(
  entries: [Entry<Node>],
  before: [(Int, Node)],
  ahead: [(Int, Node)],
  roots: [Node],
  children_of: fn(Node) -> Siblings<Node>,
) {
  spec earlier = entries[..entries.size - 1]
  spec children = children_of(before[0].1).nodes()

  require has_taken_first(entries, before), can_follow(before, earlier)
  require hang_from(last_way(earlier), before, roots, children_of)
  require identical(ahead, at_depth(before[0].0 + 1, children) + before[1..])

  claim hang_from(last_way(entries), ahead, roots, children_of)

  // The new children hang from the way's end. No other node is deeper than the last entry, so the
  // part of the way that it hangs from hasn't changed.
  steps_down(entries, before, roots, children_of)
}

// The newest entry's way is a real one, so any loop that ends it is really in the trees.
proof fn shows_loop<Node, K: Equal>(
  earlier: [Entry<Node>],
  entries: [Entry<Node>],
  before: [(Int, Node)],
  roots: [Node],
  key_of: fn(Node) -> K,
  children_of: fn(Node) -> Siblings<Node>,
) {
  require has_taken_first(entries, before), identical(entries[..entries.size - 1], earlier)
  require hang_from(last_way(earlier), before, roots, children_of)

  // has_loop asks for the way as a List, which holds up to 2^48 items, while a proof's own lists
  // have no limit. This rules out no walk, since its entries are in a List too.
  require entries.size <= 1 << 48

  spec path = last_way(entries).map(key_of)
  claim path == last_way(earlier).map(key_of)[..before[0].0] + [key_of(before[0].1)]
  claim every keys: List<K> {
    if ends_with_loop(path, keys) {
      has_loop(roots, key_of, node => children_of(node).nodes(), keys)
    }
  }

  // The new way is the old one down to the entry's parent, and then the entry.
  steps_down(entries, before, roots, children_of)
}

proof fn ends_with_no_loop<Node, K: Equal>(outline: Outline<Node>, key_of: fn(Node) -> K) {
  require no_way_repeats(outline.entries, key_of)
  claim outline.has_no_loop(key_of)

  prove every at in 0..outline.entries.size {
    rules.are_unique(outline.path_to(outline.keys(key_of), at))
  } by {
    earlier_way_is_unique(outline.entries, key_of, at)
    way_is_path(outline, key_of, at)
  }
}

proof fn earlier_way_is_unique<Node, K: Equal>(
  entries: [Entry<Node>],
  key_of: fn(Node) -> K,
  at: Int,
) {
  require no_way_repeats(entries, key_of), 0 <= at < entries.size
  decreases entries.size
  claim rules.are_unique(last_way(entries[..at + 1]).map(key_of))

  if at + 1 < entries.size {
    earlier_way_is_unique(entries[..entries.size - 1], key_of, at)
  }
}

proof fn way_is_path<Node, K: Equal>(outline: Outline<Node>, key_of: fn(Node) -> K, at: Int) {
  require 0 <= at < outline.entries.size
  decreases at
  claim last_way(outline.entries[..at + 1]).map(key_of) == outline.path_to(outline.keys(key_of), at)

  if at > 0 {
    way_is_path(outline, key_of, at - 1)
    path_is_shared(outline, outline.keys(key_of), at, at - 1)
  }
}
