// When the package calls the functions that read a node or a row. The claims can't tell, since they
// only cover functions that give the same answer every time.
import tree_rows
import ./samples { Tree, folder, forest, gathered }

fn parents_first(nodes: [Tree]) -> List<Int> {
  nodes.flat_map(node => [node.key] + parents_first(node.children))
}

test "each node is asked for its children once, in reading order" (picks: List<u8>) {
  roots = forest(picks)
  var asked = List<Int>()
  _ = tree_rows.from_trees(roots, node => {
    asked.push(node.key)
    node.children
  })

  expect asked == parents_first(roots)
}

test "so is each node whose children are gathered" {
  roots = [folder("a", [folder("b", [folder("c")]), folder("d")]), folder("e")]
  var asked = List<Text>()
  outline = tree_rows.from_trees_by(roots, node => {
    asked.push(node.name)
    gathered(node.folders)
  })

  expect outline.to_depth_rows((_, depth) => depth) == [0, 1, 2, 1, 0]
  expect asked == ["a", "b", "c", "d", "e"]
}

// Notes that `item` was read, and returns how many were read before it.
fn note(edit asked: List<Int>, item: Int) -> Int {
  asked.push(item)
  asked.size - 1
}

test "nodes can be numbered as they're flattened to parent rows" (picks: List<u8>) {
  roots = forest(picks)
  var asked = List<Int>()
  rows = tree_rows
    .from_trees(roots, node => node.children)
    .to_parent_rows(node => note(edit asked, node.key), (_, parent) => parent)
  expect asked == parents_first(roots)

  // A row's number is its position.
  positions = List.filled_by(rows.size, at => at)
  back: List<Tree> = tree_rows
    .from_parent_rows(positions, at => at, at => rows[at])
    .to_trees((at, children) => Tree { key: asked[at], children })
  expect back == roots
}

test "nodes can be numbered as they're flattened to path rows" (picks: List<u8>) {
  roots = forest(picks)
  var asked = List<Int>()
  paths = tree_rows
    .from_trees(roots, node => node.children)
    .to_path_rows(node => note(edit asked, node.key), (_, path) => path)
  expect asked == parents_first(roots)

  back: List<Tree> = tree_rows
    .from_path_rows(paths, path => path)
    .to_trees((path, children) => Tree { key: asked[path[path.size - 1]], children })
  expect back == roots
}

test "nodes can be numbered as they're flattened to text paths" (picks: List<u8>) {
  roots = forest(picks)
  var asked = List<Int>()
  texts = tree_rows
    .from_trees(roots, node => node.children)
    .to_text_path_rows("/", node => "{note(edit asked, node.key)}", (_, text) => text)
  expect asked == parents_first(roots)
  for at, text in texts { expect tree_rows.path_keys(text, "/").last() == "{at}" }
}

type Form = parents | depths | unkeyed_depths | paths | text_paths

test "each row is read once by each function, in row order, even if it's faulty" {
  rows = [7, 0, 7, -1, 1]
  var keys = List<Int>(), places = List<Int>()
  form = each(Form.all)
  found = match form {
    :parents => tree_rows.salvage_parent_rows(
      rows,
      row => note(edit keys, row),
      row => note(edit places, row),
    )
    :depths => tree_rows.salvage_depth_rows(
      rows,
      row => note(edit keys, row),
      row => 2 * note(edit places, row),
    )
    :unkeyed_depths => tree_rows.salvage_unkeyed_depth_rows(rows, row => 2 * note(edit places, row))
    :paths => tree_rows.salvage_path_rows(rows, row => List.filled(note(edit places, row), row))
    :text_paths =>
      tree_rows.salvage_text_path_rows(rows, "/", row => "{row}/".repeat(note(edit places, row)))
  }

  expect not found.faults.is_empty()
  expect places == rows
  expect keys == if form is :parents | :depths { rows.list() } else { [] }
}

test "a repair reads each row once with each function too, in row order" {
  rows = [7, 0, 7, -1, 1]
  var keys = List<Int>(), places = List<Int>()
  form = each(Form.all)
  faults = match form {
    :parents => tree_rows.repair_parent_rows(
      rows,
      row => note(edit keys, row),
      row => 2 * note(edit places, row),
    ).faults
    :depths => tree_rows.repair_depth_rows(
      rows,
      row => note(edit keys, row),
      row => 2 * note(edit places, row),
    ).faults
    :unkeyed_depths =>
      tree_rows.repair_unkeyed_depth_rows(rows, row => 2 * note(edit places, row)).faults
    :paths =>
      tree_rows.repair_path_rows(rows, row => List.filled(note(edit places, row), row)).faults
    :text_paths => tree_rows.repair_text_path_rows(
      rows,
      "/",
      row => "{row}/".repeat(note(edit places, row)),
    ).faults
  }

  expect not faults.is_empty()
  expect places == rows
  expect keys == if form is :parents | :depths { rows.list() } else { [] }
}
