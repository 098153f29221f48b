// Works out each row's parent, and the faults that keep rows from having one.

import ./arrange { Link, parents_exist }
import ./faults { Fault, Faulty }

// There's one link for each row, and a fault for each row that's detached.
pub type Linked { pub readonly links: List<Link>, pub readonly faults: List<Fault> }
  claim parents_exist(@links)

fn Linked.all_roots(row_count: Size) -> Linked {
  Linked { links: List.filled(row_count, Link.root), faults: [] }
}

fn Linked.detach(edit self, row: Size, take fault: Fault) {
  @links[row] = :detached
  @faults.push(fault)
}

// The first row with each key, and the rows of each key that has several, by their first.
type KeyIndex<K: Key> { first_rows: Map<K, Size>, duplicates: Map<Size, List<Size>> }

fn index_keys<K: Key + Copy>(row_count: Size, key_at: fn(Size) -> K) -> KeyIndex<K> {
  claim every _, first in result.first_rows { first < row_count }

  var first_rows = Map<K, Size>(), duplicates = Map<Size, List<Size>>()
  first_rows.reserve(row_count)
  for row in 0..row_count {
    first = first_rows.get_or_insert(key_at(row), row)
    if first != row { duplicates.get_or_insert_by(first, () => [first]).push(row) }
  }

  KeyIndex { first_rows, duplicates }
}

pub fn refuse_duplicates<K: Key + Copy>(row_count: Size, key_at: fn(Size) -> K) fails Faulty {
  duplicates = index_keys(row_count, key_at).duplicates
  if not duplicates.is_empty() {
    fail Faulty { faults: faults.in_order(duplicates.map((_, rows) => Fault.duplicate(rows))) }
  }
}

// Reports each group of duplicates, and detaches all of its rows but the first.
fn Linked.add_duplicates(edit self, duplicates: Map<Size, List<Size>>) {
  for _, rows in duplicates {
    for row in rows[1..] { @links[row] = :detached }
    @faults.push(:duplicate(rows))
  }
}

pub fn by_parent_key<K: Key + Copy>(
  row_count: Size,
  key_at: fn(Size) -> K,
  parent_at: fn(Size) -> K?,
) -> Linked {
  index = index_keys(row_count, key_at)
  var linked = Linked.all_roots(row_count)
  for row in 0..row_count {
    parent_key = parent_at(row) else continue
    if index.first_rows.get(parent_key) is some(parent) {
      linked.links[row] = :child_of(parent)
    } else {
      linked.detach(row, :orphan(row))
    }
  }

  linked.add_duplicates(index.duplicates)
  linked
}

// A row belongs under the nearest earlier row that's shallower, whether or not that one is sound.
// So the rows below a faulty one are never given to some other parent.
pub fn by_depth(depths: [Int]) -> Linked {
  var linked = Linked.all_roots(depths.size), ancestors = List<Size>()
  for row, depth in depths {
    while ancestors.last() is some(last) and depths[last] >= depth { ancestors.pop() }
    above = ancestors.last()
    if depth < 0 {
      linked.detach(row, :negative_depth(row))
    } else if depth == 0 {
      linked.links[row] = :root
    } else if above is some(parent) and depths[parent] == depth - 1 {
      linked.links[row] = :child_of(parent)
    } else {
      linked.detach(row, :skipped_depth(row, above))
    }

    ancestors.push(row)
  }

  linked
}

pub fn by_depth_with_keys<K: Key + Copy>(depths: [Int], key_at: fn(Size) -> K) -> Linked {
  var linked = by_depth(depths)
  linked.add_duplicates(index_keys(depths.size, key_at).duplicates)
  linked
}

// A whole path is its row's key, and the same path without its last step is its parent's.
pub fn by_path<K: Key + Copy>(paths: [List<K>]) -> Linked {
  var linked = by_parent_key(paths.size, at => paths[at][..], at => parent_path(paths[at]))
  for row, path in paths {
    if path.is_empty() { linked.detach(row, :empty_path(row)) }
  }

  linked
}

fn parent_path<K>(path: [K]) -> [K]? {
  if path.size > 1 { path[..path.size - 1] } else { none }
}
