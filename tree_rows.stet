// Converts nested trees of any type to and from flat rows with parent keys, depths or paths.
//
// A conversion is two calls. A `from_` function reads your trees or rows into an Outline, and one
// of the Outline's `to_` methods makes trees or rows from that.

pub module

import ./outline

pub type Outline<Item> = outline.Outline<Item>
pub type Entry<Item> = outline.Entry<Item>

// Reads trees whose nodes keep their children in a list.
pub fn from_trees<Node>(roots: [Node], children_of: fn(Node) -> [Node]) -> Outline<Node> {
  outline.of_trees(roots, node => borrow_each(children_of(node)))
}

// Reads trees of any other shape, such as those with a left and a right child, or a Map of them.
// `children_of` gathers a node's children in order, and borrows them so that no subtree is copied.
pub fn from_trees_by<Node>(
  roots: [Node],
  children_of: fn(Node) -> List<read Node>,
) -> Outline<Node> {
  outline.of_trees(roots, children_of)
}

fn borrow_each<Node>(nodes: [Node]) -> List<read Node> {
  var borrowed = List<read Node>()
  for node in nodes { borrowed.push(node) }
  borrowed
}
