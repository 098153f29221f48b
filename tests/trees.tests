import tree_rows
import ./samples { Tree, chain, forest, is_chain, tree, two_trees }

fn rebuild(node: Tree, take children: List<Tree>) -> Tree { tree(node.key, children) }

test "trees are flattened in reading order, with their depths" {
  roots = two_trees()
  outline = tree_rows.from_trees(roots, node => node.children)
  rows = outline.to_depth_rows((node, depth) => (node.key, Int(depth)))
  expect rows == [(1, 0), (5, 1), (4, 2), (2, 1), (3, 0)]
}

test "an outline rebuilds the trees that it was made from" (picks: List<u8>) {
  roots = forest(picks)
  outline = tree_rows.from_trees(roots, node => node.children)
  expect outline.to_trees(rebuild) == roots
}

type Formula = number(Int) | negate(Formula) | subtract(Formula, Formula)

fn operands(formula: Formula) -> List<read Formula> {
  match formula {
    :number(_) => []
    :negate(inner) => [inner]
    :subtract(left, right) => [left, right]
  }
}

test "a tree needn't keep its children in a list" {
  roots = [Formula.subtract(:number(7), :negate(:number(2)))]
  texts: List<Text> = tree_rows.from_trees_by(roots, operands).to_trees((formula, parts) => {
    match formula {
      :number(n) => "{n}"
      :negate(_) => "-{parts[0]}"
      :subtract(_, _) => "({parts[0]} - {parts[1]})"
    }
  })

  expect texts == ["(7 - -2)"]
}

data Rejected { key: Int }

test "children are built first, and a builder's failure ends the call" {
  roots = two_trees()
  var built = List<Int>()
  outline = tree_rows.from_trees(roots, node => node.children)
  expect outline.to_trees((node: Tree, take children: List<Tree>) => {
    if node.key == 1 { fail Rejected { key: 1 } }
    built.push(node.key)
    tree(node.key, children)
  }) fails Rejected { key: 1 }

  expect built == [4, 5, 2]
}

fn children_first(nodes: [Tree]) -> List<Int> {
  nodes.flat_map(node => children_first(node.children) + [node.key])
}

test "each node is built once, after its children and its earlier siblings" (picks: List<u8>) {
  roots = forest(picks)
  var built = List<Int>()
  _: List<Tree> = tree_rows.from_trees(roots, node => node.children).to_trees((node, children) => {
    built.push(node.key)
    tree(node.key, children)
  })

  expect built == children_first(roots)
}

test "a very deep tree doesn't exhaust the stack" {
  roots = chain(200_000)
  outline = tree_rows.from_trees(roots, node => node.children)
  expect is_chain(outline.to_trees(rebuild), 200_000)
}
