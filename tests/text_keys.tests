// Round trips of trees whose keys are text.
import tree_rows { Faulty, Outline }
import ./samples { Folder, Tree, forest, text_key }

fn as_folder(node: Tree) -> Folder {
  Folder { name: text_key(node.key), folders: node.children.map(as_folder) }
}

fn walk(roots: [Folder]) -> Outline<Folder> { tree_rows.from_trees(roots, each => each.folders) }

// Each row is a name, and whatever says where it belongs.
fn build<T>(row: (Text, T), take folders: List<Folder>) -> Folder {
  Folder { name: row.0, folders }
}

fn by_parents(roots: [Folder]) -> List<Folder> {
  rows = walk(roots).to_parent_rows(each => each.name, (each, parent) => (each.name, parent))
  tree_rows.from_parent_rows(rows, row => row.0, row => row.1).to_trees(build)
}

fn by_depths(roots: [Folder]) -> List<Folder> {
  rows = walk(roots).to_depth_rows((each, depth) => (each.name, depth))
  tree_rows.from_depth_rows(rows, row => row.0, row => row.1).to_trees(build)
}

fn by_paths(roots: [Folder]) -> List<Folder> {
  rows = walk(roots).to_path_rows(each => each.name, (each, path) => (each.name, path))
  tree_rows.from_path_rows(rows, row => row.1).to_trees(build)
}

fn expect_round_trips(roots: [Folder]) {
  expect by_parents(roots) == roots
  expect by_depths(roots) == roots
  expect by_paths(roots) == roots
}

test "trees with text keys come back the same" (picks: List<u8>) {
  expect_round_trips(forest(picks).map(as_folder))
}

test "keys that are empty or look alike are kept apart, as siblings and as ancestors" {
  siblings = List.filled_by(12, key => Folder { name: text_key(key) })
  expect_round_trips(siblings)

  var nested = List<Folder>()
  for key in reverse 0..12 { nested = [Folder { name: text_key(key), folders: nested }] }
  expect_round_trips(nested)
}

test "a repeated text key is refused" {
  roots = [Folder { name: "", folders: [Folder { name: "" }] }, Folder { name: "" }]
  expect by_parents(roots) fails Faulty { faults: [:duplicate([0, 1, 2])] }
  expect by_depths(roots) fails Faulty { faults: [:duplicate([0, 1, 2])] }
  expect by_paths(roots) fails Faulty { faults: [:duplicate([0, 2])] }
}
