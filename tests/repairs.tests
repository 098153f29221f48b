// Repairs of faulty rows. samples.tests says how their trees are drawn.
import tree_rows { Faulty, Member }
import ./samples { drawn, drawn_repair }

// Rows with parent keys are written as `b:a`, or as `a:-` for a root.
fn key_of(row: Str) -> Str { row.cut(':').0 }

fn parent_of(row: Str) -> Str? {
  parent = try row.cut(':').1
  if parent == "-" { none } else { parent }
}

fn path_of(row: Str) -> List<Str> {
  if row.is_empty() { [] } else { row.split('/').list() }
}

fn row_name(row: Str) -> Str { row.cut_last('/').1 else key_of(row) }

fn name_of(member: Member<Str, Str>) -> Str {
  match member {
    :row(row) => row_name(row)
    :stand_in(key, _) => key
  }
}

test "each missing parent gets one stand-in, ordered by the first row that needs it" {
  rows = "a:- e:x b:- f:e g:x h:y".words().list()
  repair = tree_rows.repair_parent_rows(rows, key_of, parent_of)
  expect drawn_repair(repair, row => row_name(row)) == "a, x*1[e[f], g], b, y*5[h]"
  expect repair.faults == [:orphan(1), :orphan(4), :orphan(5)]
  expect repair.left_out == []

  written = repair.outline()
    .to_parent_rows(name_of, (member, parent) => "{name_of(member)}:{parent else "-"}")
  expect written.join(" ") == "a:- x:- e:x f:e g:x b:- y:- h:y"
}

test "a loop is cut at its earliest row" {
  rows = "d:b r:- b:c c:b s:s".words().list()
  repair = tree_rows.repair_parent_rows(rows, key_of, parent_of)
  expect drawn_repair(repair, row => row_name(row)) == "r, b[d, c], s"
  expect repair.faults == [:parent_loop([2, 3]), :parent_loop([4])]
  expect repair.left_out == []
}

test "a row that's left out causes no stand-in" {
  rows = "a:- b:a b:x c:b".words().list()
  repair = tree_rows.repair_parent_rows(rows, key_of, parent_of)
  expect drawn_repair(repair, row => row_name(row)) == "a[b[c]]"
  expect repair.faults == [:duplicate([1, 2]), :orphan(2)]
  expect repair.left_out == [2]
}

test "a row that's left out doesn't give a stand-in its position" {
  rows = "a:- a:x b:- c:x".words().list()
  repair = tree_rows.repair_parent_rows(rows, key_of, parent_of)
  expect drawn_repair(repair, row => row_name(row)) == "a, b, x*3[c]"
}

test "each missing folder gets a stand-in, unless it has a row anywhere" {
  rows = ["src/ui/menu", "docs/intro", "src/main", "docs", "", "src/ui/bar", "src/main"]
  repair = tree_rows.repair_path_rows(rows, path_of)
  expect drawn_repair(repair, row => row_name(row)) == "src*0[ui*0[menu, bar], main], docs[intro]"
  expect repair.faults
    == [:orphan(0), :orphan(2), :duplicate([2, 6]), :empty_path(4), :orphan(5), :orphan(6)]
  expect repair.left_out == [4, 6]
}

test "stand-ins with different paths may share a key" {
  rows = ["a/x/f", "a/y/x/f"]
  repair = tree_rows.repair_path_rows(rows, path_of)
  expect drawn_repair(repair, row => row_name(row)) == "a*0[x*0[f], y*1[x*1[f]]]"
  expect repair.outline().to_path_rows(name_of, (_, path) => path.join("/"))
    == ["a", "a/x", "a/x/f", "a/y", "a/y/x", "a/y/x/f"]
  expect repair.outline().to_parent_rows(name_of, (_, parent) => parent) fails Faulty {
    faults: [:duplicate([1, 4]), :duplicate([2, 5])],
  }
}

test "a row that's no orphan needs the stand-ins above its parent, which keeps its own position" {
  rows = ["a/b/c", "z", "a/d", "a/b"]
  repair = tree_rows.repair_path_rows(rows, path_of)
  expect drawn_repair(repair, row => row_name(row)) == "a*0[d, b[c]], z"
}

test "every depth gets a place, and the depths are then those of the trees" {
  depths = [1, 2, 4, 3, 1, -1, 0, 9000000000000000000]
  repair = tree_rows.repair_unkeyed_depth_rows(depths, depth => depth)
  expect repair.outline().entries.map(entry => Int(entry.item)) == depths
  expect repair.outline().to_depth_rows((_, depth) => depth) == [0, 1, 2, 2, 0, 0, 0, 1]
  expect repair.faults == [
    :skipped_depth(0, none),
    :skipped_depth(2, 1),
    :skipped_depth(4, none),
    :negative_depth(5),
    :skipped_depth(7, 6),
  ]

  expect repair.left_out == []
}

test "the lowest depth is a root, which the highest can go under" {
  depths = [Int.min_value(), Int.max_value(), -1, 1]
  repair = tree_rows.repair_unkeyed_depth_rows(depths, depth => depth)
  expect repair.outline().to_depth_rows((_, depth) => depth) == [0, 1, 0, 1]
}

test "with depths, a later duplicate's children go to the first" {
  rows = [("a", 0), ("b", 1), ("c", 0), ("b", 1), ("d", 2), ("e", 1)]
  repair = tree_rows.repair_depth_rows(rows, row => row.0, row => row.1)
  expect drawn(repair.outline(), row => row.0) == "a[b[d]], c[e]"
  expect repair.faults == [:duplicate([1, 3])]
  expect repair.left_out == [3]
}

unique type Ticket { id: Int?, parent: Int?? }

test "rows needn't be copyable, and a stand-in's key may be none" {
  rows = [Ticket { id: 1, parent: some(none) }]
  repair = tree_rows.repair_parent_rows(rows, row => row.id, row => row.parent)
  expect repair.outline().entries is [first, second]
    and first.item is :stand_in(none, 0)
    and second.item is :row(ticket)
    and ticket.id == 1
}
