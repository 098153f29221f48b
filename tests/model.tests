// Compares the package with a slow, plain model of the rules, on rows that are mostly faulty. The
// model calls none of the package's code.
import tree_rows {
  DepthRepair, Fault, Faulty, Member, Outline, Repair, Salvage, Separator, Unwritable,
}
import ./samples { text_key }

// What a reading of some rows comes to. `sound` has each sound row's position and depth, in order.
data Reading { sound: List<(Int, Int)>, faults: Set<Fault>, left_out: List<Int> }

// The rows under test are the numbers from 0, so each item of an outline is its own position.
fn positions(size: Size) -> List<Int> { List.filled_by(size, at => at) }

fn listed(outline: Outline<Int>) -> List<(Int, Int)> {
  outline.entries.map(entry => (Int(entry.item), Int(entry.depth)))
}

fn expect_salvage(found: Salvage<Int>, model: Reading) {
  expect listed(found.sound) == model.sound
  expect found.left_out.map(row => Int(row)) == model.left_out
  expect Set.of(found.faults) == model.faults and found.faults.size == model.faults.size
  expect found.faults.is_sorted_by(fault => fault.rows()[0])
  expect found.faults.is_empty() == found.left_out.is_empty()
}

// `read_all` has to fail just when the salvage has faults, and otherwise give the same outline.
fn expect_strict(found: Salvage<Int>, read_all: fn() -> List<(Int, Int)> fails Faulty) {
  if found.faults.is_empty() {
    expect read_all() == listed(found.sound)
  } else {
    expect read_all() fails Faulty { faults: found.faults }
  }
}

fn model_reading(parents: [Int?], faults: [Fault]) -> Reading {
  var is_faulty = List.filled(parents.size, false)
  for fault in faults {
    match fault {
      :duplicate(rows) => for row in rows[1..] { is_faulty[row] = true }
      :parent_loop(rows) => for row in rows { is_faulty[row] = true }
      :orphan(row) | :skipped_depth(row, _) | :negative_depth(row) | :empty_path(row) =>
        is_faulty[row] = true
    }
  }

  sound = descendants(none, 0, parents, is_faulty)
  left_out = positions(parents.size).filter(row => not sound.any(place => place.0 == row))
  Reading { sound, faults: Set.of(faults), left_out }
}

fn descendants(parent: Int?, depth: Int, parents: [Int?], is_faulty: [Bool]) -> List<(Int, Int)> {
  var found = List<(Int, Int)>()
  for row in 0..parents.size {
    if parents[row] == parent and not is_faulty[row] {
      found.push((row, depth))
      found.append(descendants(row, depth + 1, parents, is_faulty))
    }
  }

  found
}

fn model_duplicates<K: Equal>(keys: [K]) -> List<Fault> {
  var faults = List<Fault>()
  for row, key in keys {
    same = positions(keys.size).filter(other => keys[other] == key)
    if same.size > 1 and same[0] == row { faults.push(:duplicate(same.map(at => Size(at)))) }
  }

  faults
}

// Each `check_` function tries its rows with Int keys, and again with text keys.
fn check_parents(keys: [Int], parent_keys: [Int?]) {
  compare_parents(keys, parent_keys)
  compare_parents(keys.map(text_key), parent_keys.map(parent => parent.map(text_key)))
}

fn check_depths(keys: [Int], depths: [Int]) {
  compare_depths(keys, depths)
  compare_depths(keys.map(text_key), depths)
}

fn check_paths(paths: [List<Int>]) {
  compare_paths(paths)
  compare_paths(paths.map(path => path.map(text_key)))
}

fn compare_parents<K: Key + Copy>(keys: [K], parent_keys: [K?]) {
  parents = parent_keys.map(parent => keys.find(try parent))
  var faults = model_duplicates(keys)
  for row in 0..keys.size {
    if parent_keys[row] is not none and parents[row] is none { faults.push(:orphan(row)) }

    var climbed: List<Size> = [row], at = row
    while parents[at] is some(parent) and not climbed.has(parent) {
      climbed.push(parent)
      at = parent
    }

    if parents[at] == row and climbed.min() == row { faults.push(:parent_loop(climbed)) }
  }

  rows = positions(keys.size)
  found = tree_rows.salvage_parent_rows(rows, at => keys[at], at => parent_keys[at])
  expect_salvage(found, model_reading(parents, faults))
  expect_strict(
    found,
    () => listed(tree_rows.from_parent_rows(rows, at => keys[at], at => parent_keys[at])),
  )

  repair = tree_rows.repair_parent_rows(rows, at => keys[at], at => parent_keys[at])
  expect_repair(repair, found, model_parent_repair(keys, parent_keys, faults))

  written = repair.outline().to_parent_rows(
    member => key_of(member, at => keys[at]),
    (member, parent) => (key_of(member, at => keys[at]), parent),
  )
  back = tree_rows.from_parent_rows(written, row => row.0, row => row.1)
  expect back.to_depth_rows((row, depth) => (row.0, depth))
    == repair.outline().to_depth_rows((member, depth) => (key_of(member, at => keys[at]), depth))
}

// A kept row or a stand-in. Its name is its key or its path, and only a stand-in has `missing`.
data Node<K, Name> { name: Name, parent: Name?, position: Int, missing: K? = none }

fn model_parent_repair<K: Key + Copy>(
  keys: [K],
  parent_keys: [K?],
  faults: [Fault],
) -> List<Node<K, K>> {
  var nodes = List<Node<K, K>>()
  for row, key in keys {
    if keys[..row].has(key) { continue }
    is_cut = faults.any(fault => fault is :parent_loop(rows) and rows.min() == row)
    parent: K? = if is_cut { none } else { parent_keys[row] }
    nodes.push(Node { name: key, parent, position: row })
    if parent is some(name) and not keys.has(name) and not nodes.any(node => node.name == name) {
      nodes.push(Node { name, parent: none, position: row, missing: name })
    }
  }

  nodes
}

// Returns the position, the stand-in's key and the depth of each node under `parent`.
fn nodes_under<K: Key + Copy, Name: Key + Copy>(
  parent: Name?,
  depth: Int,
  nodes: [Node<K, Name>],
) -> List<(Int, K?, Int)> {
  var found = List<(Int, K?, Int)>()
  for node in nodes.filter(each => each.parent == parent).sorted_by(each => each.position) {
    found.push((node.position, node.missing, depth))
    found.append(nodes_under(some(node.name), depth + 1, nodes))
  }

  found
}

fn key_of<K: Copy>(member: Member<Int, K>, row_key: fn(Int) -> K) -> K {
  match member {
    :row(row) => row_key(row)
    :stand_in(key, _) => key
  }
}

fn expect_repair<K: Key + Copy, Name: Key + Copy>(
  repair: Repair<Int, K>,
  salvage: Salvage<Int>,
  model: [Node<K, Name>],
) {
  repaired: List<(Int, K?, Int)> = repair.outline().to_depth_rows((member, depth) => match member {
    :row(row) => (Int(row), none, Int(depth))
    :stand_in(key, row) => (Int(row), some(key), Int(depth))
  })

  expect repaired == nodes_under(none, 0, model) and repaired.size == model.size
  expect repair.faults == salvage.faults

  // Each row is either kept or left out, and no stand-in is a leaf.
  kept = repaired.filter(place => place.1 is none).map(place => place.0)
  rows = positions(salvage.sound.entries.size + salvage.left_out.size)
  expect repair.left_out.map(row => Int(row)) == rows.filter(row => not kept.has(row))
  for at, place in repaired {
    if place.1 is not none { expect repaired[at + 1].2 > place.2 }
  }

  expect_undisturbed(
    repaired.map(place => (if place.1 is none { some(place.0) } else { none }, place.2)),
    salvage,
  )
}

fn compare_depths<K: Key + Copy>(keys: [K], depths: [Int]) {
  var parents = List<Int?>(), faults = List<Fault>()
  for row, depth in depths {
    above = depths[..row].find_last_where(earlier => earlier < depth)
    parents.push(if depth > 0 { above } else { none })
    if depth < 0 { faults.push(:negative_depth(row)) }
    if depth > 0 and above.map(at => depths[at]) != depth - 1 {
      faults.push(:skipped_depth(row, above.map(at => Size(at))))
    }
  }

  rows = positions(keys.size)
  unkeyed = tree_rows.salvage_unkeyed_depth_rows(rows, at => depths[at])
  expect_salvage(unkeyed, model_reading(parents, faults))
  expect_strict(unkeyed, () => listed(tree_rows.from_unkeyed_depth_rows(rows, at => depths[at])))

  keyed = tree_rows.salvage_depth_rows(rows, at => keys[at], at => depths[at])
  expect_salvage(keyed, model_reading(parents, faults + model_duplicates(keys)))
  expect_strict(
    keyed,
    () => listed(tree_rows.from_depth_rows(rows, at => keys[at], at => depths[at])),
  )

  // Rows with no keys are repaired as if each had its own.
  all_rows = tree_rows.repair_unkeyed_depth_rows(rows, at => depths[at])
  expect_depth_repair(all_rows, unkeyed, rows, parents)
  first_rows = tree_rows.repair_depth_rows(rows, at => keys[at], at => depths[at])
  expect_depth_repair(first_rows, keyed, keys, parents)
}

// `above` has the nearest earlier row that's shallower, for each row that's deeper than 0.
fn expect_depth_repair<K: Key + Copy>(
  repair: DepthRepair<Int>,
  salvage: Salvage<Int>,
  keys: [K],
  above: [Int?],
) {
  is_left_out = List.filled_by(keys.size, row => keys[..row].has(keys[row]))
  parents: List<Int?> = above.map(row => keys.find(keys[try row]))
  repaired = listed(repair.outline())
  expect repaired == descendants(none, 0, parents, is_left_out)
  expect repair.left_out.map(row => Int(row)) == positions(keys.size).filter(at => is_left_out[at])
  expect repair.faults == salvage.faults
  expect_undisturbed(repaired.map(place => (place.0, place.1)), salvage)

  written = repair.outline().to_depth_rows((row, depth) => (row, depth))
  back = tree_rows.from_depth_rows(written, row => keys[row.0], row => row.1)
  expect back.to_depth_rows((row, depth) => (row.0, Int(depth))) == repaired
}

// Each row that the salvage keeps has to have the same parent in `repaired`, and the same order
// among those rows. A stand-in has no row.
fn expect_undisturbed(repaired: [(Int?, Int)], salvage: Salvage<Int>) {
  sound: List<(Int?, Int)> = listed(salvage.sound).map(place => (place.0, place.1))
  kept = with_parents(repaired).filter(pair => sound.any(place => place.0 == pair.0))
  expect kept == with_parents(sound)
  if salvage.faults.is_empty() { expect repaired == sound }
}

// Pairs each row with its parent's row and depth, if it has a parent.
fn with_parents(places: [(Int?, Int)]) -> List<(Int?, (Int?, Int)?)> {
  List.filled_by(places.size, at => {
    (
      places[at].0,
      places[..at].find_last_where(above => above.1 < places[at].1).map(i => places[i]),
    )
  })
}

fn compare_paths<K: Key + Copy>(paths: [List<K>]) {
  var parents = List<Int?>(), faults = model_duplicates(paths)
  for row, path in paths {
    parent = paths.find_where(
      other => other.size > 0 and other.size + 1 == path.size and path.starts_with(other)
    )
    parents.push(parent)
    if path.is_empty() { faults.push(:empty_path(row)) }
    if path.size > 1 and parent is none { faults.push(:orphan(row)) }
  }

  rows = positions(paths.size)
  found = tree_rows.salvage_path_rows(rows, at => paths[at])
  expect_salvage(found, model_reading(parents, faults))
  expect_strict(found, () => listed(tree_rows.from_path_rows(rows, at => paths[at])))

  repair = tree_rows.repair_path_rows(rows, at => paths[at])
  expect_repair(repair, found, model_path_repair(paths))

  outline = repair.outline()
  keys = outline.entries.map(entry => key_of(entry.item, at => paths[at][paths[at].size - 1]))
  written = outline.to_path_rows(
    member => key_of(member, at => paths[at][paths[at].size - 1]),
    (_, path) => path,
  )
  back = tree_rows.from_path_rows(written, path => path)
  expect back.entries.map(entry => entry.item[entry.item.size - 1]) == keys
  expect back.to_depth_rows((_, depth) => depth) == outline.to_depth_rows((_, depth) => depth)
  for at, entry in outline.entries {
    if entry.item is :row(row) { expect written[at] == paths[row] }
  }
}

fn model_path_repair<K: Key + Copy>(paths: [List<K>]) -> List<Node<K, List<K>>> {
  var nodes = List<Node<K, List<K>>>()
  for row, path in paths {
    if paths[..row].has(path) { continue }
    for size in 1..=path.size {
      name = path[..size].list()
      parent: List<K>? = if size > 1 { path[..size - 1].list() } else { none }
      if size == path.size {
        nodes.push(Node { name, parent, position: row })
      } else if not paths.has(name) and not nodes.any(node => node.name == name) {
        nodes.push(Node { name, parent, position: row, missing: path[size - 1] })
      }
    }
  }

  nodes
}

// Reads a character at a time, and ends a key as soon as a whole separator has been read.
fn model_keys(text: Str, separator: Str) -> List<Text> {
  var keys = List<Text>(), unfinished = ""
  for char in text.chars {
    unfinished.push_char(char)
    if unfinished.strip_suffix(separator) is some(key) {
      keys.push(key)
      unfinished = ""
    }
  }

  keys.push(unfinished)
  keys.filter(key => key != "")
}

// Texts have to be read just as their keys are, which compare_paths checks against the model.
fn compare_texts(texts: [Text], separator: Separator) {
  paths = texts.map(text => model_keys(text, separator))
  expect texts.map(text => tree_rows.path_keys(text, separator)) == paths
  compare_paths(paths)

  rows = positions(texts.size)
  by_lists = tree_rows.salvage_path_rows(rows, at => paths[at])
  found = tree_rows.salvage_text_path_rows(rows, separator, at => texts[at])
  expect listed(found.sound) == listed(by_lists.sound)
  expect found.faults == by_lists.faults and found.left_out == by_lists.left_out
  expect_strict(
    by_lists,
    () => listed(tree_rows.from_text_path_rows(rows, separator, at => texts[at])),
  )

  repair = tree_rows.repair_text_path_rows(rows, separator, at => texts[at])
  expect_repair(repair, by_lists, model_path_repair(paths))

  // Whatever was read can be written with the same separator.
  outline = repair.outline()
  keys = outline.entries.map(entry => key_of(entry.item, at => paths[at][paths[at].size - 1]))
  expect comes_back(keys, outline.entries.map(entry => Int(entry.depth)), separator)
}

// Writes the hierarchy that has these keys and depths, whose siblings have different keys. It has
// to be refused just if its joined paths would be misread, and otherwise come back the same.
fn comes_back(keys: [Text], depths: [Int], separator: Separator) -> Bool {
  rows = positions(keys.size)
  outline = tree_rows.from_unkeyed_depth_rows(rows, at => depths[at])
  paths = outline.to_path_rows(at => keys[at], (_, path) => path)
  if paths.any(path => model_keys(path.join(separator), separator) != path) {
    entries = rows.map(at => Size(at)).filter(at => {
      path: List<Text> = if depths.get(at + 1) == depths[at] + 1 {
        [keys[at], "z"]
      } else {
        [keys[at]]
      }

      model_keys(path.join(separator), separator) != path
    })

    expect outline.to_text_path_rows(
      separator,
      at => keys[at],
      (_, text) => text,
    ) fails Unwritable { entries }
    return false
  }

  texts = outline.to_text_path_rows(separator, at => keys[at], (_, text) => text)
  expect texts == paths.map(path => path.join(separator))
  expect listed(tree_rows.from_text_path_rows(rows, separator, at => texts[at])) == listed(outline)
  true
}

// Some of these can overlap themselves, and the last starts with the same byte as a letter below.
const separators: List<Separator> = [":", "::", ":a:", "a:", "\u{e8}"]

fn spelled(picks: [Int]) -> Text {
  letters = [":", "a", "\u{e9}", "\u{e8}"]
  picks.map(pick => letters[pick % letters.size]).join("")
}

// Calls `visit` with every list of `size` numbers that are below `limit`.
fn each_list(size: Size, limit: Int, visit: fn([Int])) {
  for code in 0..limit.pow(size) {
    visit(List.filled_by(size, at => code / limit.pow(at) % limit))
  }
}

test "parent keys: every way to link five rows, with a missing key among the choices" {
  each_list(
    5,
    7,
    picks => check_parents(positions(5), picks.map(pick => if pick < 6 { pick } else { none })),
  )
}

test "parent keys: every way to link four rows whose keys may repeat" {
  each_list(4, 3, keys => {
    each_list(4, 4, picks => check_parents(keys, picks.map(pick => if pick < 3 {
      pick
    } else {
      none
    })))
  })
}

test "parent keys: generated rows, of which a few repeat a key" (picks: List<(u8, u8?)>) {
  keys = List.filled_by(picks.size, at => if picks[at].0 % 8 == 7 {
    Int(picks[at].0) % picks.size
  } else {
    at
  })

  check_parents(keys, picks.map(pick => pick.1.map(parent => Int(parent) % (picks.size + 1))))
}

test "depths: every five rows from -1 to 3, with one repeated key" {
  each_list(5, 5, picks => check_depths([0, 1, 2, 1, 3], picks.map(pick => pick - 1)))
}

test "depths: generated rows" (picks: List<(u8, u8)>) {
  check_depths(picks.map(pick => Int(pick.0)), picks.map(pick => Int(pick.1 % 6) - 1))
}

test "paths: every four rows from a few paths" {
  choices: List<List<Int>> = [[], [1], [2], [1, 1], [1, 2], [2, 1], [1, 2, 1], [1, 2, 1, 2]]
  each_list(4, choices.size, picks => check_paths(picks.map(pick => choices[pick])))
}

test "paths: generated rows" (picks: List<List<Bool>>) {
  check_paths(picks.map(steps => steps.first_items(3).map(step => Int(step))))
}

test "paths: every three rows whose keys would run together if they were joined" {
  choices: List<List<Text>> = [
    [],
    [""],
    ["", ""],
    ["a"],
    ["a", ""],
    ["", "a"],
    ["a", "b"],
    ["ab"],
    ["a/b"],
    ["a", "b", "c"],
    ["a/b", "c"],
    ["a", "b/c"],
  ]

  each_list(3, choices.size, picks => compare_paths(picks.map(pick => choices[pick])))
}

test "keys that borrow their text are compared by what it says" (picks: List<(u8, u8?)>) {
  names = picks.map(pick => text_key(pick.0 % 12))
  parents = picks.map(pick => pick.1.map(parent => text_key(parent % 12)))
  compare_parents(names.map(name => name[..]), parents.map(parent => parent.map(name => name[..])))
}

test "text paths: every two rows of four characters, of which some are the separator's" {
  separator = separators[each(0..separators.size)]
  each_list(8, 2, picks => compare_texts([spelled(picks[..4]), spelled(picks[4..])], separator))
}

test "text paths: generated rows" (picks: List<List<u8>>) {
  texts = picks.map(letters => spelled(letters.first_items(7).map(letter => Int(letter))))
  for separator in separators { compare_texts(texts, separator) }
}

test "text paths: any text has the model's keys" (parts: List<Text>, separator: Separator) {
  text = parts.join(separator)
  expect tree_rows.path_keys(text, separator) == model_keys(text, separator)
}

test "text paths: every three short keys are written, unless they'd be misread" {
  separator = separators[each(0..separators.size)]
  choices: List<Text> = ["", "a", ":", "::", "a:", ":a", ":a:", "\u{e9}", "\u{e9}:a", "\u{e8}"]
  each_list(3, choices.size, picks => {
    keys = picks.map(pick => choices[pick])
    _ = comes_back(keys, [0, 1, 2], separator)
    if keys[0] != keys[2] { _ = comes_back(keys, [0, 1, 0], separator) }
  })
}
