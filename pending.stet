// The nodes that a walk has found, and has yet to reach.

// Some siblings in order, as either way of getting children gives them.
pub type Siblings<Node> = listed([Node]) | gathered(List<read Node>)

// A list of siblings is kept whole, and not as an item for each. A walk may stop at a loop, and the
// siblings that it never reaches can be far more than the nodes that it does.
pub type Pending<Node> { runs: List<Run<Node>> }

// A node, and the siblings that follow it in its list.
type Run<Node> { first: read Node, rest: [Node], depth: Size }

pub fn Pending.new(roots: [Node]) -> Pending<Node> {
  var pending = Pending<Node> { runs: [] }
  pending.push_list(roots, 0)
  pending
}

// Puts the siblings ahead of the other nodes.
pub fn Pending.push(edit self, take siblings: Siblings<Node>, depth: Size) {
  match siblings {
    :listed(nodes) => @push_list(nodes, depth)
    :gathered(nodes) => for first in reverse nodes { @runs.push(Run { first, rest: [], depth }) }
  }
}

// Removes the next node in reading order, and returns it with its depth.
pub fn Pending.pop(edit self) -> (read Node, Size)? {
  run = try @runs.pop()
  @push_list(run.rest, run.depth)
  (run.first, run.depth)
}

fn Pending.push_list(edit self, nodes: [Node], depth: Size) {
  from nodes

  if not nodes.is_empty() { @runs.push(Run { first: nodes[0], rest: nodes[1..], depth }) }
}

// The claims are written in these terms.

pub spec fn Siblings.nodes<Node>(self) -> [Node] {
  match self {
    :listed(nodes) => nodes
    :gathered(nodes) => nodes
  }
}
