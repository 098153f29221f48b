// When the `to_…_rows` methods call `make_row`, and what happens if it fails.
import tree_rows { Faulty }
import ./samples { Tree, tree, two_trees }

type Form = parents | depths | paths
data Rejected { key: Int }

// Flattens the trees with a `make_row` that notes each key in `made`, and fails at `rejected`.
fn flatten(form: Form, roots: [Tree], rejected: Int?, edit made: List<Int>) -> List<Int> {
  outline = tree_rows.from_trees(roots, node => node.children)
  match form {
    :parents =>
      outline.to_parent_rows(node => node.key, (node, _) => make_row(node, rejected, edit made))
    :depths => outline.to_depth_rows((node, _) => make_row(node, rejected, edit made))
    :paths =>
      outline.to_path_rows(node => node.key, (node, _) => make_row(node, rejected, edit made))
  }
}

fn make_row(node: Tree, rejected: Int?, edit made: List<Int>) -> Int {
  made.push(node.key)
  if node.key == rejected { fail Rejected { key: node.key } }
  node.key
}

test "make_row is called once for each node, in reading order" {
  var made = List<Int>()
  expect flatten(each(Form.all), two_trees(), none, edit made) == [1, 5, 4, 2, 3]
  expect made == [1, 5, 4, 2, 3]
}

test "a failure of make_row ends the call, and no later row is made" {
  keys = [1, 5, 4, 2, 3]
  at = each(0..keys.size)
  key = keys[at]
  var made = List<Int>()
  expect flatten(each(Form.all), two_trees(), key, edit made) fails Rejected { key }
  expect made == keys[..=at]
}

test "duplicates are refused before make_row is first called, even one that would fail" {
  // The duplicates come last, so that making the rows before them would be noticed too.
  roots = [tree(1, [tree(2)]), tree(3, [tree(4), tree(4)])]
  rejected: Int? = each(none, 1)
  var made = List<Int>()
  expect flatten(each(Form.parents, :paths), roots, rejected, edit made) fails Faulty {
    faults: [:duplicate([3, 4])],
  }

  expect made.is_empty()
}

test "no trees make no rows" {
  var made = List<Int>()
  expect flatten(each(Form.all), [], none, edit made) == []
}
