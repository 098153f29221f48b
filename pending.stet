// The nodes that a walk has found, and has yet to reach.

// Some siblings in order, as either way of getting children gives them.
pub type Siblings<Node> = listed([Node]) | gathered(List<read Node>)

// A list of siblings is kept whole, and not as an item for each. A walk may stop at a loop, and the
// siblings that it never reaches can be far more than the nodes that it does.
pub type Pending<Node> { pub readonly runs: List<Run<Node>> }
  claim every run in @runs { run.next < run.siblings.nodes().size }

// The siblings from `next` on.
pub type Run<Node> { siblings: Siblings<Node>, next: Size, pub readonly depth: Size }

pub fn Pending.new(roots: [Node]) -> Pending<Node> {
  claim identical(result.in_order(), at_depth(0, roots))
  claim every run in result.runs { run.depth == 0 }

  var pending = Pending<Node> { runs: [] }
  pending.push(:listed(roots), 0)
  pending
}

// Puts the siblings ahead of the other nodes.
pub fn Pending.push(edit self, take siblings: Siblings<Node>, depth: Size) {
  claim identical(@in_order(), at_depth(depth, (old siblings).nodes()) + (old self).in_order())
  claim every at, run in @runs {
    run.depth == if at < old @runs.size { (old @runs)[at].depth } else { depth }
  }

  if siblings.count() > 0 { @runs.push(Run { siblings, next: 0, depth }) }
}

// Removes the next node in reading order, and returns it with its depth.
pub fn Pending.pop(edit self) -> (read Node, Size)? {
  claim if result is some((node, depth)) {
    identical((old self).in_order(), at_depth(depth, [node]) + @in_order())
  } else {
    (old self).in_order().is_empty()
  }

  // The walks' guards need these, since a guard can't use a recursive spec such as in_order.
  claim @runs.size <= old @runs.size
  claim every at, each in @runs { each.depth == (old @runs)[at].depth }
  claim if result is some((_, depth)) {
    old @runs.size > 0 and depth == (old @runs)[old @runs.size - 1].depth
  }

  edit run = try @runs.last()
  found: (read Node, Size) = match run.siblings {
    :listed(nodes) => (nodes[run.next], run.depth)
    :gathered(nodes) => (nodes[run.next], run.depth)
  }

  run.next += 1
  if run.next == run.siblings.count() { _ = @runs.pop() }
  found
}

fn Siblings.count(self) -> Size {
  match self {
    :listed(nodes) => nodes.size
    :gathered(nodes) => nodes.size
  }
}

// The claims are written in these terms.

pub spec fn Siblings.nodes<Node>(self) -> [Node] {
  match self {
    :listed(nodes) => nodes
    :gathered(nodes) => nodes
  }
}

// Each node's depth and the node, in reading order.
pub spec fn Pending.in_order<Node>(self) -> [(Int, Node)] { unstacked(@runs) }

spec fn unstacked<Node>(runs: [Run<Node>]) -> [(Int, Node)] {
  decreases runs.size

  run = runs.last() else return []
  nodes = run.siblings.nodes()
  at_depth(run.depth, nodes[min(run.next, nodes.size)..]) + unstacked(runs[..runs.size - 1])
}

pub spec fn at_depth<Node: Exact>(depth: Int, nodes: [Node]) -> [(Int, Node)] {
  nodes.map(node => (depth, node))
}
