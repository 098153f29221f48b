// A slow, plain model of what reading, repairing and writing rows should give. It calls none of the
// package's code. comparisons.tests compares the package with it, on the rows of model_cases.tests.
import tree_rows { Fault }

// The model names each row by its position.
pub fn positions(size: Size) -> List<Int> { List.filled_by(size, at => at) }

// Salvages.

// What a reading of some rows comes to. `sound` has each sound row's position and depth, in order.
pub data Reading { sound: List<(Int, Int)>, faults: Set<Fault>, left_out: List<Int> }

pub fn read_parents<K: Key + Copy>(keys: [K], parent_keys: [K?]) -> Reading {
  parents = parent_keys.map(parent => keys.find(try parent))
  var faults = duplicates(keys)
  for row in 0..keys.size {
    if parent_keys[row] is not none and parents[row] is none { faults.push(:orphan(row)) }

    var climbed: List<Size> = [row], at = row
    while parents[at] is some(parent) and not climbed.has(parent) {
      climbed.push(parent)
      at = parent
    }

    if parents[at] == row and climbed.min() == row { faults.push(:parent_loop(climbed)) }
  }

  reading(parents, faults)
}

pub fn read_unkeyed_depths(depths: [Int]) -> Reading {
  reading(depth_parents(depths), depth_faults(depths))
}

pub fn read_depths<K: Key + Copy>(keys: [K], depths: [Int]) -> Reading {
  reading(depth_parents(depths), depth_faults(depths) + duplicates(keys))
}

// Returns the nearest earlier row that's shallower, for each row that's deeper than 0.
fn depth_parents(depths: [Int]) -> List<Int?> {
  List.filled_by(depths.size, row => if depths[row] > 0 {
    depths[..row].find_last_where(earlier => earlier < depths[row])
  } else {
    none
  })
}

fn depth_faults(depths: [Int]) -> List<Fault> {
  var faults = List<Fault>()
  for row, above in depth_parents(depths) {
    if depths[row] < 0 { faults.push(:negative_depth(row)) }
    if depths[row] > 0 and above.map(at => depths[at]) != depths[row] - 1 {
      faults.push(:skipped_depth(row, above.map(at => Size(at))))
    }
  }

  faults
}

pub fn read_paths<K: Key + Copy>(paths: [List<K>]) -> Reading {
  var parents = List<Int?>(), faults = duplicates(paths)
  for row, path in paths {
    parent = paths.find_where(
      other => other.size > 0 and other.size + 1 == path.size and path.starts_with(other)
    )
    parents.push(parent)
    if path.is_empty() { faults.push(:empty_path(row)) }
    if path.size > 1 and parent is none { faults.push(:orphan(row)) }
  }

  reading(parents, faults)
}

fn reading(parents: [Int?], faults: [Fault]) -> Reading {
  var is_faulty = List.filled(parents.size, false)
  for fault in faults {
    match fault {
      :duplicate(rows) => for row in rows[1..] { is_faulty[row] = true }
      :parent_loop(rows) => for row in rows { is_faulty[row] = true }
      :orphan(row) | :skipped_depth(row, _) | :negative_depth(row) | :empty_path(row) =>
        is_faulty[row] = true
    }
  }

  sound = descendants(none, 0, parents, is_faulty)
  left_out = positions(parents.size).filter(row => not sound.any(place => place.0 == row))
  Reading { sound, faults: Set.of(faults), left_out }
}

fn descendants(parent: Int?, depth: Int, parents: [Int?], is_faulty: [Bool]) -> List<(Int, Int)> {
  var found = List<(Int, Int)>()
  for row in 0..parents.size {
    if parents[row] == parent and not is_faulty[row] {
      found.push((row, depth))
      found.append(descendants(row, depth + 1, parents, is_faulty))
    }
  }

  found
}

fn duplicates<K: Equal>(keys: [K]) -> List<Fault> {
  var faults = List<Fault>()
  for row, key in keys {
    same = positions(keys.size).filter(other => keys[other] == key)
    if same.size > 1 and same[0] == row { faults.push(:duplicate(same.map(at => Size(at)))) }
  }

  faults
}

// Repairs.

// `places` has each item's position, its key if it's a stand-in, and its depth, in reading order.
// `size` counts the items that should have a place.
pub data Repaired<K> { places: List<(Int, K?, Int)>, size: Int }

// A kept row or a stand-in. Its name is its key or its path, and only a stand-in has `missing`.
data Node<K, Name> { name: Name, parent: Name?, position: Int, missing: K? = none }

pub fn repair_parents<K: Key + Copy>(keys: [K], parent_keys: [K?]) -> Repaired<K> {
  faults = read_parents(keys, parent_keys).faults
  var nodes = List<Node<K, K>>()
  for row, key in keys {
    if keys[..row].has(key) { continue }
    is_cut = faults.any(fault => fault is :parent_loop(rows) and rows.min() == row)
    parent: K? = if is_cut { none } else { parent_keys[row] }
    nodes.push(Node { name: key, parent, position: row })
    if parent is some(name) and not keys.has(name) and not nodes.any(node => node.name == name) {
      nodes.push(Node { name, parent: none, position: row, missing: name })
    }
  }

  Repaired { places: nodes_under(none, 0, nodes), size: nodes.size }
}

pub fn repair_paths<K: Key + Copy>(paths: [List<K>]) -> Repaired<K> {
  var nodes = List<Node<K, List<K>>>()
  for row, path in paths {
    if paths[..row].has(path) { continue }
    for size in 1..=path.size {
      name = path[..size].list()
      parent: List<K>? = if size > 1 { path[..size - 1].list() } else { none }
      if size == path.size {
        nodes.push(Node { name, parent, position: row })
      } else if not paths.has(name) and not nodes.any(node => node.name == name) {
        nodes.push(Node { name, parent, position: row, missing: path[size - 1] })
      }
    }
  }

  Repaired { places: nodes_under(none, 0, nodes), size: nodes.size }
}

// Returns the position, the stand-in's key and the depth of each node under `parent`.
fn nodes_under<K: Key + Copy, Name: Key + Copy>(
  parent: Name?,
  depth: Int,
  nodes: [Node<K, Name>],
) -> List<(Int, K?, Int)> {
  var found = List<(Int, K?, Int)>()
  for node in nodes.filter(each => each.parent == parent).sorted_by(each => each.position) {
    found.push((node.position, node.missing, depth))
    found.append(nodes_under(some(node.name), depth + 1, nodes))
  }

  found
}

// `places` has each kept row's position and depth, in order.
pub data RepairedDepths { places: List<(Int, Int)>, left_out: List<Int> }

pub fn repair_depths<K: Key + Copy>(keys: [K], depths: [Int]) -> RepairedDepths {
  is_left_out = List.filled_by(keys.size, row => keys[..row].has(keys[row]))
  parents: List<Int?> = depth_parents(depths).map(row => keys.find(keys[try row]))
  RepairedDepths {
    places: descendants(none, 0, parents, is_left_out),
    left_out: positions(keys.size).filter(row => is_left_out[row]),
  }
}

// Paths as one text.

// Reads a character at a time, and ends a key as soon as a whole separator has been read.
pub fn path_keys(text: Str, separator: Str) -> List<Text> {
  var keys = List<Text>(), unfinished = ""
  for char in text.chars {
    unfinished.push_char(char)
    if unfinished.strip_suffix(separator) is some(key) {
      keys.push(key)
      unfinished = ""
    }
  }

  keys.push(unfinished)
  keys.filter(key => key != "")
}

pub fn is_misread(path: [Text], separator: Str) -> Bool {
  path_keys(path.join(separator), separator) != path
}

// Returns the entries whose keys would be misread, alone or, if they have children, before another.
pub fn unwritable(keys: [Text], depths: [Int], separator: Str) -> List<Size> {
  positions(keys.size).map(at => Size(at)).filter(at => {
    has_children = depths.get(at + 1) == depths[at] + 1
    path: List<Text> = if has_children { [keys[at], "z"] } else { [keys[at]] }
    is_misread(path, separator)
  })
}
