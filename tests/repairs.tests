// Repairs of faulty rows. Trees are written as `a[b, c], d`, with children in brackets.
import tree_rows

fn with_children(name: Str, children: [Text]) -> Text {
  if children.is_empty() { name } else { "{name}[{children.join(", ")}]" }
}

test "every depth gets a place, and the depths are then those of the trees" {
  depths = [1, 2, 4, 3, 1, -1, 0, 9000000000000000000]
  repair = tree_rows.repair_unkeyed_depth_rows(depths, depth => depth)
  expect repair.outline().entries.map(entry => Int(entry.item)) == depths
  expect repair.outline().to_depth_rows((_, depth) => depth) == [0, 1, 2, 2, 0, 0, 0, 1]
  expect repair.faults == [
    :skipped_depth(0, none),
    :skipped_depth(2, 1),
    :skipped_depth(4, none),
    :negative_depth(5),
    :skipped_depth(7, 6),
  ]

  expect repair.left_out == []
}

test "the lowest depth is a root, which the highest can go under" {
  depths = [Int.min_value(), Int.max_value(), -1, 1]
  repair = tree_rows.repair_unkeyed_depth_rows(depths, depth => depth)
  expect repair.outline().to_depth_rows((_, depth) => depth) == [0, 1, 0, 1]
}

test "with depths, a later duplicate's children go to the first" {
  rows = [("a", 0), ("b", 1), ("c", 0), ("b", 1), ("d", 2), ("e", 1)]
  repair = tree_rows.repair_depth_rows(rows, row => row.0, row => row.1)
  trees: List<Text> = repair.outline().to_trees((row, children) => with_children(row.0, children))
  expect trees.join(", ") == "a[b[d]], c[e]"
  expect repair.faults == [:duplicate([1, 3])]
  expect repair.left_out == [3]
}
