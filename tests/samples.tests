// Trees, keys and drawings that several test files use.
import tree_rows { Outline, Repair }

pub data Tree { key: Int, children: List<Tree> = [] }

pub fn tree(key: Int, take children: List<Tree> = []) -> Tree { Tree { key, children } }

// 1 has the children 5 and 2, and 5 has the child 4. 3 is a second root.
pub fn two_trees() -> List<Tree> { [tree(1, [tree(5, [tree(4)]), tree(2)]), tree(3)] }

// Makes a forest of any shape, with unique keys that are in no particular order. Each pick adds a
// node, which adopts some of the latest roots.
pub fn forest(picks: [u8]) -> List<Tree> {
  var roots = List<Tree>()
  for at, pick in picks {
    children = roots.split_off(max(roots.size - Int(pick % 4), 0))
    roots.push(tree(Int(pick) * picks.size + at, children))
  }

  roots
}

// A tree with one node at each depth, whose key is that depth.
pub fn chain(size: Size) -> List<Tree> {
  var roots = List<Tree>()
  for key in reverse 0..size { roots = [tree(key, roots)] }
  roots
}

// Checks a chain with a loop, since == would run out of stack on a deep one.
pub fn is_chain(roots: [Tree], size: Size) -> Bool {
  var level = roots
  for key in 0..size {
    [only] = level else return false
    if only.key != key { return false }
    level = only.children
  }

  level.is_empty()
}

pub data Folder { name: Text, folders: List<Folder> = [] }

pub fn folder(name: Str, take folders: List<Folder> = []) -> Folder { Folder { name, folders } }

// Borrows each node, as from_trees_by wants them.
pub fn gathered<Node>(nodes: [Node]) -> List<read Node> {
  var borrowed = List<read Node>()
  for node in nodes { borrowed.push(node) }
  borrowed
}

// Returns a different text for each number. The first few are easily taken for one another, or for
// no key at all, and the rest only differ after a long start.
pub fn text_key(number: Int) -> Text {
  alike: List<Text> = ["", "a", "A", "a ", "\u{e9}", "e\u{301}", "1", "01", "a\0", "a/a"]
  alike.get(number) else "{"long ".repeat(8)}{number}"
}

// Draws trees as `a[b, c], d`, with children in brackets.
pub fn drawn<Item>(outline: Outline<Item>, name_of: fn(Item) -> Text) -> Text {
  trees: List<Text> = outline.to_trees((item, children) => with_children(name_of(item), children))
  trees.join(", ")
}

// The same, for a repair. `x*1` is a stand-in with the key x, which row 1 is the first to need.
pub fn drawn_repair<Row, K: Shown>(repair: Repair<Row, K>, name_of: fn(Row) -> Text) -> Text {
  drawn(repair.outline(), member => match member {
    :row(row) => name_of(row)
    :stand_in(key, first_row) => "{key}*{first_row}"
  })
}

pub fn with_children(name: Str, children: [Text]) -> Text {
  if children.is_empty() { name } else { "{name}[{children.join(", ")}]" }
}
