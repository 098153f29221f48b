import tree_rows { Faulty }
import ./samples { Tree, chain, forest, is_chain, tree, two_trees }

type Row = List<Int>

fn build(row: Row, take children: List<Tree>) -> Tree { tree(row[row.size - 1], children) }

fn flatten(roots: [Tree]) -> List<Row> {
  outline = tree_rows.from_trees(roots, node => node.children)
  outline.to_path_rows(node => node.key, (_, path) => path)
}

fn rebuild(rows: [Row]) -> List<Tree> { tree_rows.from_path_rows(rows, row => row).to_trees(build) }

test "each row is given the keys from its root to itself" {
  expect flatten(two_trees()) == [[1], [1, 5], [1, 5, 4], [1, 2], [3]]
}

test "trees come back the same" (picks: List<u8>) {
  roots = forest(picks)
  expect rebuild(flatten(roots)) == roots
}

test "siblings follow row order, wherever their parent is" {
  expect rebuild([[1, 5, 4], [1, 5], [1], [3], [1, 2]]) == two_trees()
}

test "a key may repeat, but not among siblings" {
  roots = [tree(1, [tree(7), tree(1, [tree(7)])]), tree(7)]
  expect rebuild(flatten(roots)) == roots
  expect flatten([tree(1, [tree(7), tree(7)]), tree(1)]) fails Faulty {
    faults: [:duplicate([0, 3]), :duplicate([1, 2])],
  }
}

test "every fault is reported at once, and the sound rows can be salvaged" {
  rows: List<Row> = [[1], [1, 2, 3], [1, 2, 3, 4], [], [1, 5], [1, 5], [1, 5, 6], [8, 9]]
  found = tree_rows.salvage_path_rows(rows, row => row)
  expect found.faults == [:orphan(1), :empty_path(3), :duplicate([4, 5]), :orphan(7)]
  expect found.left_out == [1, 2, 3, 5, 7]
  expect found.sound.to_trees(build) == [tree(1, [tree(5, [tree(6)])])]
  expect rebuild(rows) fails Faulty { faults: found.faults }
  expect "{found.faults[1]}" == "row 3 has an empty path"
}

test "paths can be split from text, and converted straight to another form" {
  files: List<Text> = ["src/main", "docs", "src"]
  outline = tree_rows.from_path_rows(files, file => file.split('/').list())
  rows = outline.to_depth_rows((file, depth) => "{depth} {file}")
  expect rows == ["0 docs", "0 src", "1 src/main"]
}

// A chain's paths grow with the square of its depth, so this is less deep than the other forms'
// tests.
test "a deep tree comes back" { expect is_chain(rebuild(flatten(chain(1000))), 1000) }
