// Works out each row's parent, and the faults that keep rows from having one.

import ./arrange { Link, has_no_loop, parents_exist }
import ./faults { Fault, Rows, are_distinct }
import ./key_index { is_first_row, share_a_key }
import ./rules { is_above, is_depth_fault, is_duplicate_fault, is_missing, reports_duplicates }

// There's one link for each row, and a fault for each row that's detached.
pub type Linked { pub readonly links: List<Link>, pub readonly faults: List<Fault> }
  claim parents_exist(@links)
  claim if @faults.is_empty() {
    every link in @links { link is not :detached }
  }

  // Loops are found later, from the links, so those can't repeat any of these.
  claim are_distinct(@faults) and every fault in @faults { fault is not :parent_loop(_) }

fn Linked.all_roots(row_count: Size) -> Linked {
  Linked { links: List.filled(row_count, Link.root), faults: [] }
}

fn Linked.detach(edit self, row: Size, take fault: Fault) {
  require row < @links.size
  proved require not @faults.has(fault) and fault is not :parent_loop(_)

  @links[row] = :detached
  @faults.push(fault)
}

// Reports each group of duplicates, and detaches all of its rows but the first.
fn Linked.add_duplicates(edit self, duplicates: [Rows]) {
  proved require every rows in duplicates {
    rows.size >= 2 and every row in rows { row < @links.size }
  }

  proved require duplicates.all_distinct(rows => rows[0])
  proved require every fault in @faults { fault is not :duplicate(_) }
  claim @links.size == old @links.size
  claim @faults == old @faults + duplicates.map(rows => Fault.duplicate(rows))
  claim every row, link in @links {
    link == if is_later_row(duplicates, row) { :detached } else { (old @links)[row] }
  }

  for rows in duplicates {
    @faults.push(:duplicate(rows))
    spec before = @links
    for at in 1..rows.size {
      invariant every row, link in @links {
        link
          == if (any earlier in 1..at { rows[earlier] == row }) { :detached } else { before[row] }
      }

      @links[rows[at]] = :detached
    }
  }
}

pub fn by_parent_key<K: Key + Copy>(keys: [K], parent_keys: [K?]) -> Linked {
  require parent_keys.size == keys.size
  claim result.links.size == keys.size
  claim result.links == rules.links_by_key(keys, parent_keys)
  claim every row, link in result.links {
    if is_first_row(keys, row) {
      fits_parent_key(link, keys, parent_keys[row])
    } else {
      link is :detached
    }
  }

  claim every row, parent_key in parent_keys {
    if is_missing(keys, parent_key) { result.faults.has(:orphan(row)) }
  }

  claim reports_duplicates(result.faults, keys)
  claim every fault in result.faults {
    match fault {
      :orphan(row) => row < keys.size and is_missing(keys, parent_keys[row])
      :duplicate(rows) => share_a_key(keys, rows)
      else => false
    }
  }

  index = key_index.of(keys)
  var linked = Linked.all_roots(keys.size)
  for row in 0..keys.size {
    invariant every at, link in linked.links {
      if at < row { fits_parent_key(link, keys, parent_keys[at]) } else { link is :root }
    }

    invariant every at in 0..row {
      if is_missing(keys, parent_keys[at]) { linked.faults.has(:orphan(at)) }
    }

    invariant every fault in linked.faults {
      fault is :orphan(at) and at < row and is_missing(keys, parent_keys[at])
    }

    parent_key = parent_keys[row] else continue
    if index.first_rows.get(parent_key) is some(parent) {
      linked.links[row] = :child_of(parent)
    } else {
      linked.detach(row, :orphan(row))
    }
  }

  linked.add_duplicates(index.duplicates.values())
  linked
}

// A row belongs under the nearest earlier row that's shallower, whether or not that one is sound.
// So the rows below a faulty one are never given to some other parent.
pub fn by_depth(depths: [Int]) -> Linked {
  claim result.links.size == depths.size
  claim result.links == rules.links_by_depth(depths)
  claim has_no_loop(result.links)
  claim every row, link in result.links { fits_depth(link, depths, row) }
  claim every row, link in result.links {
    if link is :detached {
      any fault in result.faults { is_depth_fault(fault, depths, row) }
    }
  }

  claim every fault in result.faults {
    any row in 0..depths.size { is_depth_fault(fault, depths, row) }
  }

  var linked = Linked.all_roots(depths.size), ancestors = List<Size>()
  for row, depth in depths {
    invariant if row == 0 { ancestors.is_empty() } else { ancestors.last() == row - 1 }
    invariant every at, ancestor in ancestors {
      ancestor < row and is_above(ancestors.get(at - 1), depths, ancestor)
    }

    while ancestors.last() is some(last) and depths[last] >= depth {
      invariant every at, ancestor in ancestors {
        ancestor < row and is_above(ancestors.get(at - 1), depths, ancestor)
      }

      invariant every between in (ancestors.last() else -1) + 1..row { depths[between] >= depth }

      ancestors.pop()
    }

    above = ancestors.last()
    if depth < 0 {
      linked.detach(row, :negative_depth(row))
    } else if depth == 0 {
      linked.links[row] = :root
    } else if above is some(parent) and depths[parent] == depth - 1 {
      linked.links[row] = :child_of(parent)
    } else {
      linked.detach(row, :skipped_depth(row, above))
    }

    ancestors.push(row)
  }

  proof arrange.ranks_rule_out_loops(linked.links, depths)
  linked
}

pub fn by_depth_with_keys<K: Key + Copy>(depths: [Int], keys: [K]) -> Linked {
  require keys.size == depths.size
  claim result.links.size == depths.size
  claim result.links == rules.links_by_depth_and_key(depths, keys)
  claim has_no_loop(result.links)
  claim reports_duplicates(result.faults, keys)
  claim every fault in by_depth(depths).faults { result.faults.has(fault) }
  claim every fault in result.faults {
    is_duplicate_fault(fault, keys)
      or any row in 0..depths.size { is_depth_fault(fault, depths, row) }
  }

  var linked = by_depth(depths)
  linked.add_duplicates(key_index.of(keys).duplicates.values())
  proof arrange.ranks_rule_out_loops(linked.links, depths)
  linked
}

// A whole path is its row's key, and the same path without its last step is its parent's.
pub fn by_path<K: Key + Copy>(paths: [List<K>]) -> Linked {
  claim result.links.size == paths.size
  claim result.links == rules.links_by_path(paths)
  claim has_no_loop(result.links)
  claim reports_duplicates(result.faults, paths)
  claim every row, path in paths {
    if path.is_empty() { result.faults.has(:empty_path(row)) }
  }

  claim every row, path in paths {
    if rules.is_orphan_path(paths, path) { result.faults.has(:orphan(row)) }
  }

  claim every fault in result.faults { rules.is_path_fault(fault, paths) }

  var linked = by_parent_key(paths.map(path => path[..]), paths.map(path => parent_path(path)))
  spec by_key = linked
  for row, path in paths {
    invariant every fault in linked.faults {
      by_key.faults.has(fault) or (fault is :empty_path(at) and at < row and paths[at].is_empty())
    }

    if path.is_empty() { linked.detach(row, :empty_path(row)) }
  }

  proof arrange.ranks_rule_out_loops(linked.links, paths.map(path => path.size))
  linked
}

fn parent_path<K>(path: [K]) -> [K]? {
  if path.size > 1 { path[..path.size - 1] } else { none }
}

// The claims above are written in these terms.

// Whether the row is in one of the groups, and isn't its first.
spec fn is_later_row(groups: [List<Size>], row: Int) -> Bool {
  any rows in groups {
    any at in 1..rows.size { rows[at] == row }
  }
}

spec fn fits_parent_key<K: Equal + Exact>(link: Link, keys: [K], parent_key: K?) -> Bool {
  match link {
    :root => parent_key is none
    :child_of(parent) => is_first_row(keys, parent) and parent_key == keys[parent]
    :detached => is_missing(keys, parent_key)
  }
}

spec fn fits_depth(link: Link, depths: [Int], row: Int) -> Bool {
  0 <= row < depths.size and match link {
    :root => depths[row] == 0
    :child_of(parent) =>
      depths[row] > 0 and is_above(parent, depths, row) and depths[parent] == depths[row] - 1
    :detached => true
  }
}
