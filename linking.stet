// Works out each row's parent, and the faults that keep rows from having one.

import ./arrange { Link, parents_exist }
import ./faults { Fault }
import ./key_index

// There's one link for each row, and a fault for each row that's detached.
pub type Linked { pub readonly links: List<Link>, pub readonly faults: List<Fault> }
  claim parents_exist(@links)

fn Linked.all_roots(row_count: Size) -> Linked {
  Linked { links: List.filled(row_count, Link.root), faults: [] }
}

fn Linked.detach(edit self, row: Size, take fault: Fault) {
  @links[row] = :detached
  @faults.push(fault)
}

// Reports each group of duplicates, and detaches all of its rows but the first.
fn Linked.add_duplicates(edit self, duplicates: Map<Size, List<Size>>) {
  for _, rows in duplicates {
    for row in rows[1..] { @links[row] = :detached }
    @faults.push(:duplicate(rows))
  }
}

pub fn by_parent_key<K: Key + Copy>(keys: [K], parent_keys: [K?]) -> Linked {
  require parent_keys.size == keys.size

  index = key_index.of(keys)
  var linked = Linked.all_roots(keys.size)
  for row in 0..keys.size {
    parent_key = parent_keys[row] else continue
    if index.first_rows.get(parent_key) is some(parent) {
      linked.links[row] = :child_of(parent)
    } else {
      linked.detach(row, :orphan(row))
    }
  }

  linked.add_duplicates(index.duplicates)
  linked
}

// A row belongs under the nearest earlier row that's shallower, whether or not that one is sound.
// So the rows below a faulty one are never given to some other parent.
pub fn by_depth(depths: [Int]) -> Linked {
  var linked = Linked.all_roots(depths.size), ancestors = List<Size>()
  for row, depth in depths {
    while ancestors.last() is some(last) and depths[last] >= depth { ancestors.pop() }
    above = ancestors.last()
    if depth < 0 {
      linked.detach(row, :negative_depth(row))
    } else if depth == 0 {
      linked.links[row] = :root
    } else if above is some(parent) and depths[parent] == depth - 1 {
      linked.links[row] = :child_of(parent)
    } else {
      linked.detach(row, :skipped_depth(row, above))
    }

    ancestors.push(row)
  }

  linked
}

pub fn by_depth_with_keys<K: Key + Copy>(depths: [Int], keys: [K]) -> Linked {
  require keys.size == depths.size

  var linked = by_depth(depths)
  linked.add_duplicates(key_index.of(keys).duplicates)
  linked
}

// A whole path is its row's key, and the same path without its last step is its parent's.
pub fn by_path<K: Key + Copy>(paths: [List<K>]) -> Linked {
  var linked = by_parent_key(paths.map(path => path[..]), paths.map(path => parent_path(path)))
  for row, path in paths {
    if path.is_empty() { linked.detach(row, :empty_path(row)) }
  }

  linked
}

fn parent_path<K>(path: [K]) -> [K]? {
  if path.size > 1 { path[..path.size - 1] } else { none }
}
