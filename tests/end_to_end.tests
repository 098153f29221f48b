// Cases that follow one input through several calls. samples.tests says how trees are drawn.
import tree_rows { Faulty, Member, Unwritable }
import ./samples { drawn, drawn_repair }

test "a shared screw can be written with paths, but not with parent keys" {
  var parts = Map<Text, List<Text>>()
  parts["bike"] = ["screw", "hub"]
  parts["hub"] = ["screw"]
  roots: List<Text> = ["bike"]
  outline = tree_rows.from_keyed_trees(roots, id => id, id => parts.get(id) else [])
  expect outline.to_text_path_rows("/", id => id, (_, text) => text)
    == ["bike", "bike/screw", "bike/hub", "bike/hub/screw"]
  expect outline.to_parent_rows(id => id, (_, parent) => parent) fails Faulty {
    faults: [:duplicate([1, 3])],
  }
}

test "a stand-in's key may need another separator" {
  rows = ["Music > AC/DC > Live"]
  repair = tree_rows.repair_text_path_rows(rows, " > ", row => row)
  outline = repair.outline()
  expect outline.entries[1].item is :stand_in("AC/DC", 0)
  expect outline.to_text_path_rows("/", last_key, (_, text) => text) fails Unwritable {
    entries: [1],
  }

  expect outline.to_text_path_rows("|", last_key, (_, text) => text)
    == ["Music", "Music|AC/DC", "Music|AC/DC|Live"]
}

fn last_key(member: Member<Str, Text>) -> Text {
  match member {
    :row(row) => tree_rows.path_keys(row, " > ").last() else panic("a kept row has a key")
    :stand_in(key, _) => key
  }
}

test "a repair keeps rows with a loop, a duplicate and orphans, of which a salvage keeps none" {
  rows: List<(Text, Text?)> = [("a", "b"), ("b", "a"), ("a", "x"), ("c", "x"), ("d", "a")]
  repair = tree_rows.repair_parent_rows(rows, row => row.0, row => row.1)
  expect drawn_repair(repair, row => row.0) == "a[b, d], x*3[c]"
  expect repair.left_out == [2]
  expect repair.faults == [:duplicate([0, 2]), :parent_loop([0, 1]), :orphan(2), :orphan(3)]

  found = tree_rows.salvage_parent_rows(rows, row => row.0, row => row.1)
  expect found.faults == repair.faults
  expect found.sound.entries.is_empty() and found.left_out == [0, 1, 2, 3, 4]
}

test "with depths, a salvage drops the rows under a later duplicate, and a repair moves them" {
  rows: List<(Text, Int)> = [("a", 0), ("a", 1), ("b", 2), ("c", 4), ("d", 1)]
  found = tree_rows.salvage_depth_rows(rows, row => row.0, row => row.1)
  expect found.faults == [:duplicate([0, 1]), :skipped_depth(3, 2)]
  expect drawn(found.sound, row => row.0) == "a[d]"
  expect found.left_out == [1, 2, 3]

  repair = tree_rows.repair_depth_rows(rows, row => row.0, row => row.1)
  expect repair.faults == found.faults
  expect drawn(repair.outline(), row => row.0) == "a[b[c], d]"
  expect repair.left_out == [1]
}
