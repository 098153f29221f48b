// When the `to_…_rows` methods call `make_row`, and what happens if it fails.
import tree_rows { Faulty, Outline, Unwritable }
import ./samples { Tree, tree, two_trees }

type Form = parents | depths | paths | text_paths
data Rejected { key: Int }

// Flattens the trees with a `make_row` that notes each key in `made`, and fails at `rejected`.
fn flatten(form: Form, roots: [Tree], rejected: Int?, edit made: List<Int>) -> List<Int> {
  outline = tree_rows.from_trees(roots, node => node.children)
  match form {
    :parents =>
      outline.to_parent_rows(node => node.key, (node, _) => make_row(node, rejected, edit made))
    :depths => outline.to_depth_rows((node, _) => make_row(node, rejected, edit made))
    :paths =>
      outline.to_path_rows(node => node.key, (node, _) => make_row(node, rejected, edit made))
    :text_paths => outline.to_text_path_rows(
      "-",
      node => "{node.key}",
      (node, _) => make_row(node, rejected, edit made),
    )
  }
}

fn make_row(node: Tree, rejected: Int?, edit made: List<Int>) -> Int {
  made.push(node.key)
  if node.key == rejected { fail Rejected { key: node.key } }
  node.key
}

test "make_row is called once for each node, in reading order" {
  var made = List<Int>()
  expect flatten(each(Form.all), two_trees(), none, edit made) == [1, 5, 4, 2, 3]
  expect made == [1, 5, 4, 2, 3]
}

test "a failure of make_row ends the call, and no later row is made" {
  keys = [1, 5, 4, 2, 3]
  at = each(0..keys.size)
  key = keys[at]
  var made = List<Int>()
  expect flatten(each(Form.all), two_trees(), key, edit made) fails Rejected { key }
  expect made == keys[..=at]
}

test "duplicates are refused before make_row is first called, even one that would fail" {
  // The duplicates come last, so that making the rows before them would be noticed too.
  roots = [tree(1, [tree(2)]), tree(3, [tree(4), tree(4)])]
  rejected: Int? = each(none, 1)
  var made = List<Int>()
  expect flatten(each(Form.parents, :paths, :text_paths), roots, rejected, edit made) fails Faulty {
    faults: [:duplicate([3, 4])],
  }

  expect made.is_empty()
}

test "so is a key that holds the separator" {
  rejected: Int? = each(none, 1)
  var made = List<Int>()
  expect flatten(:text_paths, [tree(1, [tree(-2)])], rejected, edit made) fails Unwritable {
    entries: [1],
  }

  expect made.is_empty()
}

test "a Faulty from make_row is passed on, though no keys repeat" {
  roots = two_trees()
  outline = tree_rows.from_trees(roots, node => node.children)
  expect count_rows(each(Form.parents, :paths), outline, [0, 2]) fails Faulty {
    faults: [:skipped_depth(1, 0)],
  }
}

// Makes rows with a `make_row` that reads other rows, which have these depths.
fn count_rows(form: Form, outline: Outline<Tree>, depths: [Int]) -> Int {
  rows = if form is :parents {
    outline.to_parent_rows(node => node.key, (_, _) => size_of(depths))
  } else {
    outline.to_path_rows(node => node.key, (_, _) => size_of(depths))
  }

  rows.size
}

fn size_of(depths: [Int]) -> Int {
  tree_rows.from_unkeyed_depth_rows(depths, depth => depth).entries.size
}

test "no trees make no rows" {
  var made = List<Int>()
  expect flatten(each(Form.all), [], none, edit made) == []
}
