// Compares the package's answers with those of model.tests, and checks that repairs read back.
import tree_rows { DepthRepair, Faulty, Member, Outline, Repair, Salvage, Separator, Unwritable }
import ./model { Reading, Repaired, RepairedDepths, positions }

// The rows under test are the numbers from 0, so each item of an outline is its own position.
fn listed(outline: Outline<Int>) -> List<(Int, Int)> {
  outline.entries.map(entry => (Int(entry.item), Int(entry.depth)))
}

pub fn compare_parents<K: Key + Copy>(keys: [K], parent_keys: [K?]) {
  rows = positions(keys.size)
  found = tree_rows.salvage_parent_rows(rows, at => keys[at], at => parent_keys[at])
  expect_salvage(found, model.read_parents(keys, parent_keys))
  expect_strict(
    found,
    () => listed(tree_rows.from_parent_rows(rows, at => keys[at], at => parent_keys[at])),
  )

  repair = tree_rows.repair_parent_rows(rows, at => keys[at], at => parent_keys[at])
  expect_repair(repair, found, model.repair_parents(keys, parent_keys))

  written = repair.outline().to_parent_rows(
    member => key_of(member, at => keys[at]),
    (member, parent) => (key_of(member, at => keys[at]), parent),
  )
  back = tree_rows.from_parent_rows(written, row => row.0, row => row.1)
  expect back.to_depth_rows((row, depth) => (row.0, depth))
    == repair.outline().to_depth_rows((member, depth) => (key_of(member, at => keys[at]), depth))
}

pub fn compare_depths<K: Key + Copy>(keys: [K], depths: [Int]) {
  rows = positions(keys.size)
  unkeyed = tree_rows.salvage_unkeyed_depth_rows(rows, at => depths[at])
  expect_salvage(unkeyed, model.read_unkeyed_depths(depths))
  expect_strict(unkeyed, () => listed(tree_rows.from_unkeyed_depth_rows(rows, at => depths[at])))

  keyed = tree_rows.salvage_depth_rows(rows, at => keys[at], at => depths[at])
  expect_salvage(keyed, model.read_depths(keys, depths))
  expect_strict(
    keyed,
    () => listed(tree_rows.from_depth_rows(rows, at => keys[at], at => depths[at])),
  )

  // Rows with no keys are repaired as if each had its own.
  all_rows = tree_rows.repair_unkeyed_depth_rows(rows, at => depths[at])
  expect_depth_repair(all_rows, unkeyed, rows, model.repair_depths(rows, depths))
  first_rows = tree_rows.repair_depth_rows(rows, at => keys[at], at => depths[at])
  expect_depth_repair(first_rows, keyed, keys, model.repair_depths(keys, depths))
}

pub fn compare_paths<K: Key + Copy>(paths: [List<K>]) {
  rows = positions(paths.size)
  found = tree_rows.salvage_path_rows(rows, at => paths[at])
  expect_salvage(found, model.read_paths(paths))
  expect_strict(found, () => listed(tree_rows.from_path_rows(rows, at => paths[at])))

  repair = tree_rows.repair_path_rows(rows, at => paths[at])
  expect_repair(repair, found, model.repair_paths(paths))

  outline = repair.outline()
  keys = outline.entries.map(entry => key_of(entry.item, at => paths[at][paths[at].size - 1]))
  written = outline.to_path_rows(
    member => key_of(member, at => paths[at][paths[at].size - 1]),
    (_, path) => path,
  )
  back = tree_rows.from_path_rows(written, path => path)
  expect back.entries.map(entry => entry.item[entry.item.size - 1]) == keys
  expect back.to_depth_rows((_, depth) => depth) == outline.to_depth_rows((_, depth) => depth)
  for at, entry in outline.entries {
    if entry.item is :row(row) { expect written[at] == paths[row] }
  }
}

// Texts have to be read just as their keys are, which compare_paths checks against the model.
pub fn compare_texts(texts: [Text], separator: Separator) {
  paths = texts.map(text => model.path_keys(text, separator))
  expect texts.map(text => tree_rows.path_keys(text, separator)) == paths
  compare_paths(paths)

  rows = positions(texts.size)
  by_lists = tree_rows.salvage_path_rows(rows, at => paths[at])
  found = tree_rows.salvage_text_path_rows(rows, separator, at => texts[at])
  expect listed(found.sound) == listed(by_lists.sound)
  expect found.faults == by_lists.faults and found.left_out == by_lists.left_out
  expect_strict(
    by_lists,
    () => listed(tree_rows.from_text_path_rows(rows, separator, at => texts[at])),
  )

  repair = tree_rows.repair_text_path_rows(rows, separator, at => texts[at])
  expect_repair(repair, by_lists, model.repair_paths(paths))

  // Whatever was read can be written with the same separator.
  outline = repair.outline()
  keys = outline.entries.map(entry => key_of(entry.item, at => paths[at][paths[at].size - 1]))
  expect comes_back(keys, outline.entries.map(entry => Int(entry.depth)), separator)
}

// Writes the hierarchy that has these keys and depths, whose siblings have different keys. It has
// to be refused just if its joined paths would be misread, and otherwise come back the same.
pub fn comes_back(keys: [Text], depths: [Int], separator: Separator) -> Bool {
  rows = positions(keys.size)
  outline = tree_rows.from_unkeyed_depth_rows(rows, at => depths[at])
  paths = outline.to_path_rows(at => keys[at], (_, path) => path)
  if paths.any(path => model.is_misread(path, separator)) {
    entries = model.unwritable(keys, depths, separator)
    expect outline.to_text_path_rows(
      separator,
      at => keys[at],
      (_, text) => text,
    ) fails Unwritable { entries }
    return false
  }

  texts = outline.to_text_path_rows(separator, at => keys[at], (_, text) => text)
  expect texts == paths.map(path => path.join(separator))
  expect listed(tree_rows.from_text_path_rows(rows, separator, at => texts[at])) == listed(outline)
  true
}

fn expect_salvage(found: Salvage<Int>, expected: Reading) {
  expect listed(found.sound) == expected.sound
  expect found.left_out.map(row => Int(row)) == expected.left_out
  expect Set.of(found.faults) == expected.faults and found.faults.size == expected.faults.size
  expect found.faults.is_sorted_by(fault => fault.rows()[0])
  expect found.faults.is_empty() == found.left_out.is_empty()
}

// `read_all` has to fail just when the salvage has faults, and otherwise give the same outline.
fn expect_strict(found: Salvage<Int>, read_all: fn() -> List<(Int, Int)> fails Faulty) {
  if found.faults.is_empty() {
    expect read_all() == listed(found.sound)
  } else {
    expect read_all() fails Faulty { faults: found.faults }
  }
}

fn expect_repair<K: Key + Copy>(
  repair: Repair<Int, K>,
  salvage: Salvage<Int>,
  expected: Repaired<K>,
) {
  repaired: List<(Int, K?, Int)> = repair.outline().to_depth_rows((member, depth) => match member {
    :row(row) => (Int(row), none, Int(depth))
    :stand_in(key, row) => (Int(row), some(key), Int(depth))
  })

  expect repaired == expected.places and repaired.size == expected.size
  expect repair.faults == salvage.faults

  // Each row is either kept or left out, and no stand-in is a leaf.
  kept = repaired.filter(place => place.1 is none).map(place => place.0)
  rows = positions(salvage.sound.entries.size + salvage.left_out.size)
  expect repair.left_out.map(row => Int(row)) == rows.filter(row => not kept.has(row))
  for at, place in repaired {
    if place.1 is not none { expect repaired[at + 1].2 > place.2 }
  }

  expect_undisturbed(
    repaired.map(place => (if place.1 is none { some(place.0) } else { none }, place.2)),
    salvage,
  )
}

fn expect_depth_repair<K: Key + Copy>(
  repair: DepthRepair<Int>,
  salvage: Salvage<Int>,
  keys: [K],
  expected: RepairedDepths,
) {
  repaired = listed(repair.outline())
  expect repaired == expected.places
  expect repair.left_out.map(row => Int(row)) == expected.left_out
  expect repair.faults == salvage.faults
  expect_undisturbed(repaired.map(place => (place.0, place.1)), salvage)

  written = repair.outline().to_depth_rows((row, depth) => (row, depth))
  back = tree_rows.from_depth_rows(written, row => keys[row.0], row => row.1)
  expect back.to_depth_rows((row, depth) => (row.0, Int(depth))) == repaired
}

// Each row that the salvage keeps has to have the same parent in `repaired`, and the same order
// among those rows. A stand-in has no row.
fn expect_undisturbed(repaired: [(Int?, Int)], salvage: Salvage<Int>) {
  sound: List<(Int?, Int)> = listed(salvage.sound).map(place => (place.0, place.1))
  kept = with_parents(repaired).filter(pair => sound.any(place => place.0 == pair.0))
  expect kept == with_parents(sound)
  if salvage.faults.is_empty() { expect repaired == sound }
}

// Pairs each row with its parent's row and depth, if it has a parent.
fn with_parents(places: [(Int?, Int)]) -> List<(Int?, (Int?, Int)?)> {
  List.filled_by(places.size, at => {
    (
      places[at].0,
      places[..at].find_last_where(above => above.1 < places[at].1).map(i => places[i]),
    )
  })
}

fn key_of<K: Copy>(member: Member<Int, K>, row_key: fn(Int) -> K) -> K {
  match member {
    :row(row) => row_key(row)
    :stand_in(key, _) => key
  }
}
