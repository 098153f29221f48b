import tree_rows { Faulty, Salvage }
import ./samples { Folder, Tree, chain, forest, is_chain, tree, two_trees }

// A key, and its parent's.
type Row = (Int, Int?)

fn build(row: Row, take children: List<Tree>) -> Tree { tree(row.0, children) }

fn rebuild(rows: [Row]) -> List<Tree> {
  tree_rows.from_parent_rows(rows, row => row.0, row => row.1).to_trees(build)
}

fn salvage(rows: [Row]) -> Salvage<Row> {
  tree_rows.salvage_parent_rows(rows, row => row.0, row => row.1)
}

fn flatten(roots: [Tree]) -> List<Row> {
  outline = tree_rows.from_trees(roots, node => node.children)
  outline.to_parent_rows(node => node.key, (node, parent) => (node.key, parent))
}

test "each row is given its parent's key" {
  expect flatten(two_trees()) == [(1, none), (5, 1), (4, 5), (2, 1), (3, none)]
}

test "trees come back the same" (picks: List<u8>) {
  roots = forest(picks)
  expect rebuild(flatten(roots)) == roots
}

test "trees that repeat a key aren't flattened" {
  roots = [tree(1, [tree(2), tree(2)]), tree(3, [tree(1)])]
  expect flatten(roots) fails Faulty { faults: [:duplicate([0, 4]), :duplicate([1, 2])] }
}

test "siblings follow row order, wherever their parent is" {
  expect rebuild([(4, 5), (5, 1), (1, none), (3, none), (2, 1)]) == two_trees()
  expect rebuild([]) == []
}

test "every fault is reported at once, and the sound rows can be salvaged" {
  rows: List<Row> = [
    (1, none),
    (2, 99),
    (3, 2),  // This is under an orphan.
    (4, 6),  // This leads into a loop, and isn't part of it.
    (5, 7),
    (6, 5),
    (7, 6),
    (8, 8),
    (1, none),
    (9, 1),
    (1, 98),
  ]

  found = salvage(rows)
  expect found.faults
    == [:duplicate([0, 8, 10]), :orphan(1), :parent_loop([4, 6, 5]), :parent_loop([7]), :orphan(10)]

  expect found.left_out == [1, 2, 3, 4, 5, 6, 7, 8, 10]
  expect found.sound.to_trees(build) == [tree(1, [tree(9)])]
  expect rebuild(rows) fails Faulty { faults: found.faults }
  expect found.faults.map(fault => fault.rows()) == [[0, 8, 10], [1], [4, 6, 5], [7], [10]]
  expect "{Faulty { faults: found.faults[..4].list() }}"
    == "rows 0, 8, 10 are duplicates; the parent of row 1 is missing; rows 4, 6, 5 form a loop; "
      + "row 7 is its own parent"
}

test "a loop through a later duplicate is reported only as duplicates" {
  rows: List<(Text, Text?)> = [
    ("bike", none),
    ("wheel", "bike"),
    ("hub", "wheel"),
    ("wheel", "hub"),
  ]
  expect tree_rows.from_parent_rows(rows, row => row.0, row => row.1) fails Faulty {
    faults: [:duplicate([1, 3])],
  }
}

test "a very deep tree comes back, and a very long loop is reported" {
  size = 200_000
  var rows = flatten(chain(size))
  expect is_chain(rebuild(rows), size)

  rows[0].1 = size - 1
  expect salvage(rows).faults is [:parent_loop(found)] and found.size == size
}

test "keys and rows may borrow text from the trees" {
  roots = [Folder { name: "home", folders: [Folder { name: "ann" }] }]
  outline = tree_rows.from_trees(roots, folder => folder.folders)
  rows =
    outline.to_parent_rows(folder => folder.name[..], (folder, parent) => (folder.name[..], parent))
  expect rows == [("home", none), ("ann", "home")]
}
