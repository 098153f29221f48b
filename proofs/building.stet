// Lemmas about building trees.

part of outline

// How far `to_trees` has got. `nodes` has a place for each entry that it has reached, which is none
// until that's built. `open` has the positions of those that aren't, from a root down.
spec data Progress<Node> { nodes: List<Node?>, open: List<Int> }

spec fn Progress.with_next_open<Node>(self) -> Progress<Node> {
  Progress { nodes: @nodes + [none], open: @open + [@nodes.size] }
}

spec fn Progress.with_last_built<Node>(self, node: Node) -> Progress<Node> {
  at = @open.last() else return self
  if not 0 <= at < @nodes.size { return self }
  Progress { nodes: @nodes.with_item_at(at, node), open: @open[..@open.size - 1] }
}

// The nodes that have been built for the children of `parent`.
spec fn Outline.built_under<Item, Node>(self, parent: Int?, nodes: [Node?]) -> [Node] {
  decreases nodes.size
  claim result.size <= nodes.size

  if nodes.is_empty() { return [] }
  at = nodes.size - 1
  before = @built_under(parent, nodes[..at])
  if at < @entries.size and @parent_of(at) == parent and nodes[at] is some(node) {
    before + [node]
  } else {
    before
  }
}

// Whether the entries that aren't built are just the open ones, and each is the parent of the next.
spec fn Outline.has_open_path<Item, Node>(self, progress: Progress<Node>) -> Bool {
  progress.nodes.size <= @entries.size
    and (every depth, at in progress.open {
      0 <= at < progress.nodes.size
        and progress.nodes[at] is none
        and @entries[at].depth == depth
        and @parent_of(at) == progress.open.get(depth - 1)
        and every later in at + 1..progress.nodes.size { @entries[later].depth > depth }
    })
    and every at, node in progress.nodes { node is not none or progress.open.has(at) }
}

spec fn Outline.has_reached<Item, Node>(
  self,
  progress: Progress<Node>,
  unfinished: [Unfinished<Item, Node>],
  roots: [Node],
) -> Bool {
  @has_open_path(progress)
    and identical(roots, @built_under(none, progress.nodes))
    and @has_unfinished(progress, unfinished)
}

spec fn Outline.has_unfinished<Item, Node>(
  self,
  progress: Progress<Node>,
  unfinished: [Unfinished<Item, Node>],
) -> Bool {
  unfinished.size == progress.open.size and every depth, at in progress.open {
    0 <= at < @entries.size
      and identical(unfinished[depth].item, @entries[at].item)
      and identical(unfinished[depth].children, @built_under(at, progress.nodes))
  }
}

spec fn Outline.has_built<Item, Node, E>(
  self,
  progress: Progress<Node>,
  build: fn(Item, take List<Node>) -> Node fails E,
) -> Bool {
  progress.nodes.size <= @entries.size and every at, made in progress.nodes {
    if made is some(node) {
      build(@entries[at].item, @built_under(at, progress.nodes)) returns again
        and identical(again, node)
    }
  }
}

proof fn opens_next<Item, Node>(outline: Outline<Item>, progress: Progress<Node>) {
  spec at = progress.nodes.size

  require outline.has_open_path(progress), at < outline.entries.size
  require progress.open.size == outline.entries[at].depth

  spec next = progress.with_next_open()
  claim outline.has_open_path(next)
  claim outline.built_under(at, next.nodes).is_empty()
  claim identical(outline.built_under(none, next.nodes), outline.built_under(none, progress.nodes))
  claim every parent in 0..at {
    identical(outline.built_under(parent, next.nodes), outline.built_under(parent, progress.nodes))
  }
}

// The deepest open entry's node comes after its siblings', and is no other entry's child.
proof fn closes_last<Item, Node>(outline: Outline<Item>, progress: Progress<Node>, node: Node) {
  require outline.has_open_path(progress), not progress.open.is_empty()

  spec at = progress.open[progress.open.size - 1]
  spec next = progress.with_last_built(node)
  claim outline.has_open_path(next)
  claim gains_if_parent(outline, none, progress.nodes, at, node)
  claim every parent in 0..progress.nodes.size {
    gains_if_parent(outline, parent, progress.nodes, at, node)
  } by {
    builds_last_child(outline, parent, progress.nodes, at, node)
  }
}

// Giving the deepest item's node to its parent keeps the unfinished items right.
proof fn hands_up<Item, Node>(
  outline: Outline<Item>,
  progress: Progress<Node>,
  node: Node,
  before: [Unfinished<Item, Node>],
  after: [Unfinished<Item, Node>],
) {
  require outline.has_open_path(progress), outline.has_unfinished(progress, before)
  require after.size + 1 == before.size
  require every depth, each in after {
    identical(each.item, before[depth].item)
      and identical(
        each.children,
        before[depth].children + if depth == after.size - 1 { [node] } else { [] },
      )
  }

  spec next = progress.with_last_built(node)
  claim outline.has_unfinished(next, after)

  closes_last(outline, progress, node)
  last = progress.open[after.size]
  prove every depth, at in next.open {
    identical(after[depth].children, outline.built_under(at, next.nodes))
  } by {
    prove gains_if_parent(outline, at, progress.nodes, last, node)
  }
}

spec fn gains_if_parent<Item, Node>(
  outline: Outline<Item>,
  parent: Int?,
  nodes: [Node?],
  at: Int,
  node: Node,
) -> Bool {
  require 0 <= at < nodes.size <= outline.entries.size

  before = outline.built_under(parent, nodes)
  identical(
    outline.built_under(parent, nodes.with_item_at(at, node)),
    if outline.parent_of(at) == parent { before + [node] } else { before },
  )
}

proof fn builds_last_child<Item, Node>(
  outline: Outline<Item>,
  parent: Int?,
  nodes: [Node?],
  at: Int,
  node: Node,
) {
  require 0 <= at < nodes.size <= outline.entries.size, nodes[at] is none
  require every later in at + 1..nodes.size { outline.parent_of(later) != outline.parent_of(at) }
  decreases nodes.size
  claim gains_if_parent(outline, parent, nodes, at, node)

  last = nodes.size - 1
  if at < last { builds_last_child(outline, parent, nodes[..last], at, node) }
}

proof fn all_are_built<Item, Node>(outline: Outline<Item>, made: [Node?], nodes: [Node]) {
  require made.size == outline.entries.size, every node in made { node is not none }
  require identical(nodes, made.filter_map(node => node))
  claim nodes.size == made.size and every at, node in nodes { identical(made[at], node) }
  claim identical(outline.built_under(none, made), outline.under(none, nodes)) by {
    built_are_family(outline, none, made, nodes, made.size)
  }

  claim every parent in 0..made.size {
    identical(outline.built_under(parent, made), outline.under(parent, nodes))
  } by {
    built_are_family(outline, parent, made, nodes, made.size)
  }
}

proof fn built_are_family<Item, Node>(
  outline: Outline<Item>,
  parent: Int?,
  made: [Node?],
  nodes: [Node],
  end: Int,
) {
  require 0 <= end <= made.size, made.size == outline.entries.size, nodes.size == made.size
  require every at, node in nodes { identical(made[at], node) }
  decreases end

  spec pairs = outline.with_parents(nodes)
  claim identical(outline.built_under(parent, made[..end]), family(parent, pairs[..end]))

  if end > 0 { built_are_family(outline, parent, made, nodes, end - 1) }
}
