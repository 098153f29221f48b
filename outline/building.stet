// Builds trees from an Outline.

part of outline

// An item whose node can't be built yet, and those of its children that have been.
type Unfinished<Item, Node> { item: read Item, children: List<Node> }

// Builds a node from each item and its finished children, and returns the roots. `build` is called
// once for each item, children first, and its first failure ends the call.
pub fn Outline.to_trees<Item, Node, E>(
  self,
  build: fn(Item, take List<Node>) -> Node fails E,
) -> List<Node> fails E {
  claim terminates

  // There's a node for each entry, built from its item and its children's nodes, in order.
  claim if succeeds {
    any nodes: List<Node> {
      nodes.size == @entries.size
        and identical(result, @under(none, nodes))
        and every at, entry in @entries {
          build(entry.item, @under(at, nodes)) returns node and identical(node, nodes[at])
        }
    }
  }

  var unfinished = List<Unfinished<Item, Node>>(), roots = List<Node>()
  var progress: ProofOnly<Progress<Node>> = proof_only(Progress { nodes: [], open: [] })
  for at, entry in @entries {
    invariant progress.nodes.size == at and unfinished.size == deepest_next(@entries[..at])
    invariant @has_reached(progress, unfinished, roots) and @has_built(progress, build)

    @finish_down_to(entry.depth, edit unfinished, edit roots, edit progress, build)
    proof opens_next(self, progress)
    unfinished.push(Unfinished { item: entry.item, children: [] })
    progress = proof_only(progress.with_next_open())
  }

  @finish_down_to(0, edit unfinished, edit roots, edit progress, build)
  spec nodes = progress.nodes.filter_map(node => node)
  proof all_are_built(self, progress.nodes, nodes)
  prove every at, entry in @entries {
    build(entry.item, @under(at, nodes)) returns node and identical(node, nodes[at])
  }

  roots
}

// Builds the unfinished items at `depth` and below, deepest first.
fn Outline.finish_down_to<Item, Node, E>(
  self,
  depth: Size,
  edit unfinished: List<Unfinished<Item, Node>>,
  edit roots: List<Node>,
  edit progress: ProofOnly<Progress<Node>>,
  build: fn(Item, take List<Node>) -> Node fails E,
) fails E {
  spec was_right =
    @has_reached(old progress, old unfinished, old roots) and @has_built(old progress, build)
  claim if succeeds and was_right {
    @has_reached(progress, unfinished, roots)
      and @has_built(progress, build)
      and progress.nodes.size == old progress.nodes.size
      and unfinished.size == min(depth, old unfinished.size)
  }

  while unfinished.size > depth {
    invariant if was_right {
      @has_reached(progress, unfinished, roots)
        and @has_built(progress, build)
        and progress.nodes.size == old progress.nodes.size
    }

    spec before = unfinished
    spec earlier = progress
    Unfinished { item, children } = unfinished.remove(unfinished.size - 1)
    node = build(item, children)
    spec made = node
    proof if was_right { closes_last(self, progress, node) }
    progress = proof_only(progress.with_last_built(node))
    if edit unfinished.last() is some(parent) {
      parent.children.push(node)
    } else {
      roots.push(node)
    }

    proof if was_right { hands_up(self, earlier, made, before, unfinished) }
  }
}
