import tree_rows { Faulty, Salvage }
import ./samples { Tree, chain, forest, is_chain, tree }

// A key and a depth.
type Row = (Int, Int)

fn build(row: Row, take children: List<Tree>) -> Tree { tree(row.0, children) }

fn flatten(roots: [Tree]) -> List<Row> {
  outline = tree_rows.from_trees(roots, node => node.children)
  outline.to_depth_rows((node, depth) => (node.key, Int(depth)))
}

fn rebuild(rows: [Row]) -> List<Tree> {
  tree_rows.from_depth_rows(rows, row => row.0, row => row.1).to_trees(build)
}

fn salvage(rows: [Row]) -> Salvage<Row> {
  tree_rows.salvage_depth_rows(rows, row => row.0, row => row.1)
}

test "trees come back the same" (picks: List<u8>) {
  roots = forest(picks)
  expect rebuild(flatten(roots)) == roots
}

test "every fault is reported at once, and the sound rows can be salvaged" {
  rows: List<Row> = [
    (1, 1),
    (2, 0),
    (3, 2),
    (4, 3),  // This is under a faulty row.
    (5, 2),  // This is level with an earlier row, but has no parent either.
    (6, 1),
    (2, 1),
    (7, 2),  // This is under a duplicate.
    (8, -1),
    (9, 0),
  ]

  found = salvage(rows)
  expect found.faults == [
    :skipped_depth(0, none),
    :duplicate([1, 6]),
    :skipped_depth(2, 1),
    :skipped_depth(4, 1),
    :negative_depth(8),
  ]

  expect found.left_out == [0, 2, 3, 4, 6, 7, 8]
  expect found.sound.to_trees(build) == [tree(2, [tree(6)]), tree(9)]
  expect rebuild(rows) fails Faulty { faults: found.faults }
  expect found.faults.map(fault => fault.rows()) == [[0], [1, 6], [2, 1], [4, 1], [8]]
  expect "{found.faults[0]}" == "row 0 skips a depth, with no root above it"
  expect "{found.faults[2]}" == "row 2 skips a depth below row 1"
  expect "{found.faults[4]}" == "row 8 has a negative depth"
}

test "the most extreme depths are only faults" {
  rows: List<Row> = [(1, 0), (2, Int.min_value()), (3, Int.max_value()), (4, 1)]
  expect salvage(rows).faults == [:negative_depth(1), :skipped_depth(2, 1), :skipped_depth(3, 1)]
}

test "unkeyed rows may repeat, but may not skip a depth" {
  roots = [tree(1, [tree(7), tree(7), tree(2, [tree(7)])])]
  rows = flatten(roots)
  expect tree_rows.from_unkeyed_depth_rows(rows, row => row.1).to_trees(build) == roots
  expect tree_rows.from_unkeyed_depth_rows([0, 2], depth => depth) fails Faulty {
    faults: [:skipped_depth(1, 0)],
  }
}

test "a very deep tree comes back" { expect is_chain(rebuild(flatten(chain(200_000))), 200_000) }
