// Lemmas about outlines.

part of outline

// Only a root has no parent, and any other entry is one level below its own.
pub proof fn is_below_parent<Item>(outline: Outline<Item>, at: Int) {
  require 0 <= at < outline.entries.size

  spec depth = outline.entries[at].depth
  claim if outline.parent_of(at) is some(parent) {
    outline.entries[parent].depth + 1 == depth
  } else {
    depth == 0
  }
}

pub proof fn path_size<Item, K: Exact>(outline: Outline<Item>, keys: [K], at: Int) {
  require 0 <= at < outline.entries.size, keys.size == outline.entries.size
  decreases at
  claim outline.path_to(keys, at).size == outline.entries[at].depth + 1

  if outline.parent_of(at) is some(parent) { path_size(outline, keys, parent) }
}

// An entry's path starts as does that of each entry from its parent up to itself.
proof fn path_is_shared<Item, K: Exact>(outline: Outline<Item>, keys: [K], at: Int, earlier: Int) {
  require 0 <= earlier < at < outline.entries.size, keys.size == outline.entries.size
  require (outline.parent_of(at) else 0) <= earlier
  decreases earlier

  spec depth = outline.entries[at].depth
  claim depth <= outline.path_to(keys, earlier).size
    and outline.path_to(keys, at) == outline.path_to(keys, earlier)[..depth] + [keys[at]]

  path_size(outline, keys, earlier)
  if outline.parent_of(at) is some(parent) and parent < earlier {
    if outline.parent_of(earlier) is some(above) { path_is_shared(outline, keys, at, above) }
  }
}

proof fn first_child_is_next<Item>(outline: Outline<Item>, at: Int) {
  spec entries = outline.entries

  require 0 <= at < entries.size

  claim outline.is_parent(at)
    == (at + 1 < entries.size and entries[at + 1].depth > entries[at].depth)
}

pub proof fn writable_keys_read_back<Item>(
  outline: Outline<Item>,
  keys: [Text],
  separator: Separator,
) {
  require keys.size == outline.entries.size

  spec are_writable = every at in 0..keys.size { outline.is_writable(keys, at, separator) }
  claim outline.reads_back(keys, separator) == are_writable

  if are_writable {
    prove every at in 0..keys.size {
      path_text.keys_in(outline.text_to(keys, at, separator), separator)
        == outline.path_to(keys, at)
    } by {
      has_writable_path(outline, keys, at, separator)
      path_text.reads_back(outline.path_to(keys, at), separator)
    }
  }

  if outline.reads_back(keys, separator) {
    prove every at in 0..keys.size {
      path_text.is_writable(keys[at], separator, false)
        and if outline.parent_of(at) is some(parent) {
          path_text.is_writable(keys[parent], separator, true)
        }
    } by {
      has_writable_end(outline, keys, at, separator)
    }
  }
}

proof fn has_writable_path<Item>(
  outline: Outline<Item>,
  keys: [Text],
  at: Int,
  separator: Separator,
) {
  require keys.size == outline.entries.size, 0 <= at < keys.size
  require every each in 0..keys.size { outline.is_writable(keys, each, separator) }
  decreases at

  spec path = outline.path_to(keys, at)
  claim every level, key in path {
    path_text.is_writable(key, separator, level + 1 < path.size or outline.is_parent(at))
  }

  claim path_text.are_writable(path, separator)

  if outline.parent_of(at) is some(parent) { has_writable_path(outline, keys, parent, separator) }
}

proof fn has_writable_end<Item>(
  outline: Outline<Item>,
  keys: [Text],
  at: Int,
  separator: Separator,
) {
  require keys.size == outline.entries.size, 0 <= at < keys.size
  require path_text.keys_in(outline.text_to(keys, at, separator), separator)
    == outline.path_to(keys, at)
  claim path_text.is_writable(keys[at], separator, false)
  claim if outline.parent_of(at) is some(parent) {
    path_text.is_writable(keys[parent], separator, true)
  }

  path_text.finds_writable_keys(outline.text_to(keys, at, separator), separator)
}

// The values that are paired with this parent, in order.
pub spec fn family<T: Exact>(parent: Int?, pairs: [(Int?, T)]) -> [T] {
  pairs.filter(pair => pair.0 == parent).map(pair => pair.1)
}

proof fn under_is_family<Item, T>(outline: Outline<Item>, parent: Int?, values: [T], end: Int) {
  require 0 <= end <= values.size, values.size == outline.entries.size
  decreases end

  spec pairs = outline.with_parents(values)
  claim identical(
    range_list(0, end).filter(at => outline.parent_of(at) == parent).map(at => values[at]),
    family(parent, pairs[..end]),
  )

  if end > 0 {
    under_is_family(outline, parent, values, end - 1)
    prove range_list(0, end) == range_list(0, end - 1) + [end - 1]
    prove identical(pairs[..end], pairs[..end - 1] + [pairs[end - 1]])
    families_join(parent, pairs[..end - 1], [pairs[end - 1]])
  }
}

spec fn with_parent<T: Exact>(parent: Int?, values: [T]) -> [(Int?, T)] {
  values.map(value => (parent, value))
}

pub proof fn no_family<T: Exact>(parent: Int?, pairs: [(Int?, T)]) {
  claim if every pair in pairs { pair.0 != parent } { family(parent, pairs).is_empty() }
}

pub proof fn families_join<T: Exact>(parent: Int?, front: [(Int?, T)], back: [(Int?, T)]) {
  claim identical(family(parent, front + back), family(parent, front) + family(parent, back))
}

// Putting in the children of the newest entry leaves the other families as they were.
proof fn adds_family<T: Exact>(front: [(Int?, T)], back: [(Int?, T)], newest: Int, children: [T]) {
  require newest >= 0,
    every pair in front { pair.0 != newest },
    every pair in back { pair.0 != newest }

  spec all = front + (with_parent(newest, children) + back)
  claim identical(family(newest, all), children)

  claim identical(family(none, all), family(none, front + back))

  claim every at in 0..newest { identical(family(at, all), family(at, front + back)) }
}

// How far `to_trees` has got. `nodes` has a place for each entry that it has reached, which is none
// until that's built. `open` has the positions of those that aren't, from a root down.
spec data Progress<Node> { nodes: List<Node?>, open: List<Int> }

spec fn Progress.with_next_open<Node>(self) -> Progress<Node> {
  Progress { nodes: @nodes + [none], open: @open + [@nodes.size] }
}

spec fn Progress.with_last_built<Node>(self, node: Node) -> Progress<Node> {
  at = @open.last() else return self
  if not 0 <= at < @nodes.size { return self }
  Progress { nodes: @nodes.with_item_at(at, node), open: @open[..@open.size - 1] }
}

// The nodes that have been built for the children of `parent`.
spec fn Outline.built_under<Item, Node>(self, parent: Int?, nodes: [Node?]) -> [Node] {
  decreases nodes.size
  claim result.size <= nodes.size

  if nodes.is_empty() { return [] }
  at = nodes.size - 1
  before = @built_under(parent, nodes[..at])
  if at < @entries.size and @parent_of(at) == parent and nodes[at] is some(node) {
    before + [node]
  } else {
    before
  }
}

// Whether the entries that aren't built are just the open ones, and each is the parent of the next.
spec fn Outline.has_open_path<Item, Node>(self, progress: Progress<Node>) -> Bool {
  progress.nodes.size <= @entries.size
    and (every depth, at in progress.open {
      0 <= at < progress.nodes.size
        and progress.nodes[at] is none
        and @entries[at].depth == depth
        and @parent_of(at) == progress.open.get(depth - 1)
        and every later in at + 1..progress.nodes.size { @entries[later].depth > depth }
    })
    and every at, node in progress.nodes { node is not none or progress.open.has(at) }
}

spec fn Outline.has_reached<Item, Node>(
  self,
  progress: Progress<Node>,
  unfinished: [Unfinished<Item, Node>],
  roots: [Node],
) -> Bool {
  @has_open_path(progress)
    and identical(roots, @built_under(none, progress.nodes))
    and @has_unfinished(progress, unfinished)
}

spec fn Outline.has_unfinished<Item, Node>(
  self,
  progress: Progress<Node>,
  unfinished: [Unfinished<Item, Node>],
) -> Bool {
  unfinished.size == progress.open.size and every depth, at in progress.open {
    0 <= at < @entries.size
      and identical(unfinished[depth].item, @entries[at].item)
      and identical(unfinished[depth].children, @built_under(at, progress.nodes))
  }
}

spec fn Outline.has_built<Item, Node, E>(
  self,
  progress: Progress<Node>,
  build: fn(Item, take List<Node>) -> Node fails E,
) -> Bool {
  progress.nodes.size <= @entries.size and every at, made in progress.nodes {
    if made is some(node) {
      build(@entries[at].item, @built_under(at, progress.nodes)) returns again
        and identical(again, node)
    }
  }
}

proof fn opens_next<Item, Node>(outline: Outline<Item>, progress: Progress<Node>) {
  spec at = progress.nodes.size

  require outline.has_open_path(progress), at < outline.entries.size
  require progress.open.size == outline.entries[at].depth

  spec next = progress.with_next_open()
  claim outline.has_open_path(next)
  claim outline.built_under(at, next.nodes).is_empty()
  claim identical(outline.built_under(none, next.nodes), outline.built_under(none, progress.nodes))
  claim every parent in 0..at {
    identical(outline.built_under(parent, next.nodes), outline.built_under(parent, progress.nodes))
  }
}

// The deepest open entry's node comes after its siblings', and is no other entry's child.
proof fn closes_last<Item, Node>(outline: Outline<Item>, progress: Progress<Node>, node: Node) {
  require outline.has_open_path(progress), not progress.open.is_empty()

  spec at = progress.open[progress.open.size - 1]
  spec next = progress.with_last_built(node)
  claim outline.has_open_path(next)
  claim gains_if_parent(outline, none, progress.nodes, at, node)
  claim every parent in 0..progress.nodes.size {
    gains_if_parent(outline, parent, progress.nodes, at, node)
  } by {
    builds_last_child(outline, parent, progress.nodes, at, node)
  }
}

// Giving the deepest item's node to its parent keeps the unfinished items right.
proof fn hands_up<Item, Node>(
  outline: Outline<Item>,
  progress: Progress<Node>,
  node: Node,
  before: [Unfinished<Item, Node>],
  after: [Unfinished<Item, Node>],
) {
  require outline.has_open_path(progress), outline.has_unfinished(progress, before)
  require after.size + 1 == before.size
  require every depth, each in after {
    identical(each.item, before[depth].item)
      and identical(
        each.children,
        before[depth].children + if depth == after.size - 1 { [node] } else { [] },
      )
  }

  spec next = progress.with_last_built(node)
  claim outline.has_unfinished(next, after)

  closes_last(outline, progress, node)
  last = progress.open[after.size]
  prove every depth, at in next.open {
    identical(after[depth].children, outline.built_under(at, next.nodes))
  } by {
    prove gains_if_parent(outline, at, progress.nodes, last, node)
  }
}

spec fn gains_if_parent<Item, Node>(
  outline: Outline<Item>,
  parent: Int?,
  nodes: [Node?],
  at: Int,
  node: Node,
) -> Bool {
  require 0 <= at < nodes.size <= outline.entries.size

  before = outline.built_under(parent, nodes)
  identical(
    outline.built_under(parent, nodes.with_item_at(at, node)),
    if outline.parent_of(at) == parent { before + [node] } else { before },
  )
}

proof fn builds_last_child<Item, Node>(
  outline: Outline<Item>,
  parent: Int?,
  nodes: [Node?],
  at: Int,
  node: Node,
) {
  require 0 <= at < nodes.size <= outline.entries.size, nodes[at] is none
  require every later in at + 1..nodes.size { outline.parent_of(later) != outline.parent_of(at) }
  decreases nodes.size
  claim gains_if_parent(outline, parent, nodes, at, node)

  last = nodes.size - 1
  if at < last { builds_last_child(outline, parent, nodes[..last], at, node) }
}

proof fn all_are_built<Item, Node>(outline: Outline<Item>, made: [Node?], nodes: [Node]) {
  require made.size == outline.entries.size, every node in made { node is not none }
  require identical(nodes, made.filter_map(node => node))
  claim nodes.size == made.size and every at, node in nodes { identical(made[at], node) }
  claim identical(outline.built_under(none, made), outline.under(none, nodes)) by {
    built_are_family(outline, none, made, nodes, made.size)
  }

  claim every parent in 0..made.size {
    identical(outline.built_under(parent, made), outline.under(parent, nodes))
  } by {
    built_are_family(outline, parent, made, nodes, made.size)
  }
}

proof fn built_are_family<Item, Node>(
  outline: Outline<Item>,
  parent: Int?,
  made: [Node?],
  nodes: [Node],
  end: Int,
) {
  require 0 <= end <= made.size, made.size == outline.entries.size, nodes.size == made.size
  require every at, node in nodes { identical(made[at], node) }
  decreases end

  spec pairs = outline.with_parents(nodes)
  claim identical(outline.built_under(parent, made[..end]), family(parent, pairs[..end]))

  if end > 0 { built_are_family(outline, parent, made, nodes, end - 1) }
}

// Reading rows whose links are those of sound depths leaves them in order, at those depths.
pub proof fn keeps_rows<Row>(outline: Outline<Row>, rows: [Row], links: [Link], depths: [Int]) {
  require rules.are_sound_by_depth(depths),
    depths.size == rows.size,
    outline.entries.size == rows.size
  require outline.follows(rows, links), links == rules.links_by_depth(depths)
  claim identical(outline.items(), rows) and outline.depths() == depths

  prove every places: List<Place> {
    if outline.lists(rows, places)
        and arrange.is_reading_order(places, rules.links_by_depth(depths)) {
      identical(outline.items(), rows) and outline.depths() == depths
    }
  } by {
    rules.stay_in_order(depths, places, depths.size)
  }
}
