// The nodes that a walk has found, and has yet to reach.

// Some siblings in order, as either way of getting children gives them.
pub type Siblings<Node> = listed([Node]) | gathered(List<read Node>)

// A list of siblings is kept whole, and not as an item for each. A walk may stop at a loop, and the
// siblings that it never reaches can be far more than the nodes that it does.
pub type Pending<Node> { runs: List<Run<Node>> }
  claim every run in @runs { run.next < run.siblings.nodes().size }

// The siblings from `next` on.
type Run<Node> { siblings: Siblings<Node>, next: Size, depth: Size }

pub fn Pending.new(roots: [Node]) -> Pending<Node> {
  var pending = Pending<Node> { runs: [] }
  pending.push(:listed(roots), 0)
  pending
}

// Puts the siblings ahead of the other nodes.
pub fn Pending.push(edit self, take siblings: Siblings<Node>, depth: Size) {
  if siblings.count() > 0 { @runs.push(Run { siblings, next: 0, depth }) }
}

// Removes the next node in reading order, and returns it with its depth.
pub fn Pending.pop(edit self) -> (read Node, Size)? {
  edit run = try @runs.last()
  found: (read Node, Size) = match run.siblings {
    :listed(nodes) => (nodes[run.next], run.depth)
    :gathered(nodes) => (nodes[run.next], run.depth)
  }

  run.next += 1
  if run.next == run.siblings.count() { _ = @runs.pop() }
  found
}

fn Siblings.count(self) -> Size {
  match self {
    :listed(nodes) => nodes.size
    :gathered(nodes) => nodes.size
  }
}

// The claims are written in these terms.

pub spec fn Siblings.nodes<Node>(self) -> [Node] {
  match self {
    :listed(nodes) => nodes
    :gathered(nodes) => nodes
  }
}
