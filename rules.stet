// What each form of rows means: where each row belongs, and which faults the rows have. The claims
// on reading rows are written in these terms. None of this runs, and it calls none of the code that
// it judges.

part proofs/rules

import ./arrange { Link, Place, is_from_earliest, is_loop, is_on_loop }
import ./faults { Fault, are_distinct, are_in_order }
import ./key_index { is_first_row, share_a_key }

// Rows with parent keys.

// A row belongs under the first row that has its parent's key, unless it's a later duplicate.
pub spec fn links_by_key<K: Equal + Exact>(keys: [K], parent_keys: [K?]) -> [Link] {
  require parent_keys.size == keys.size

  range_list(0, keys.size).map(row => {
    if not is_first_row(keys, row) { return Link.detached }
    if parent_keys[row] is some(key) { link_to(keys.find(key)) } else { Link.root }
  })
}

// Whether there's no duplicate, no orphan and no loop.
pub spec fn are_sound_by_key<K: Equal + Exact>(keys: [K], parent_keys: [K?]) -> Bool {
  parent_keys.size == keys.size and every row in 0..keys.size {
    is_first_row(keys, row)
      and not is_missing(keys, parent_keys[row])
      and not is_on_loop(links_by_key(keys, parent_keys), row)
  }
}

// Whether the report is in order, each fault in it is real, and it has every fault once.
pub spec fn is_report_by_key<K: Equal + Exact>(
  faults: [Fault],
  keys: [K],
  parent_keys: [K?],
) -> Bool {
  require parent_keys.size == keys.size
  claim if result { faults.is_empty() == are_sound_by_key(keys, parent_keys) } by {
    if faults.first() is some(fault) { fault_is_unsound(fault, keys, parent_keys) }
  }

  are_in_order(faults)
    and are_distinct(faults)
    and (every fault in faults { is_key_fault(fault, keys, parent_keys) })
    and reports_duplicates(faults, keys)
    and reports_loops(faults, links_by_key(keys, parent_keys))
    and every row in 0..keys.size {
      if is_missing(keys, parent_keys[row]) { reports_orphan(faults, row) }
    }
}

spec fn is_key_fault<K: Equal + Exact>(fault: Fault, keys: [K], parent_keys: [K?]) -> Bool {
  require parent_keys.size == keys.size

  match fault {
    :orphan(row) => row < keys.size and is_missing(keys, parent_keys[row])
    :parent_loop(_) => is_loop_fault(fault, links_by_key(keys, parent_keys))
    else => is_duplicate_fault(fault, keys)
  }
}

pub spec fn is_loop_fault(fault: Fault, links: [Link]) -> Bool {
  fault is :parent_loop(rows) and is_loop(links, rows) and is_from_earliest(rows)
}

pub spec fn reports_loops(faults: [Fault], links: [Link]) -> Bool {
  every row in 0..links.size {
    if is_on_loop(links, row) {
      any fault in faults { fault is :parent_loop(rows) and rows.has(row) }
    }
  }
}

pub spec fn is_missing<K: Equal + Exact>(keys: [K], parent_key: K?) -> Bool {
  parent_key is some(wanted) and every key in keys { key != wanted }
}

// Rows with depths.

pub spec fn links_by_depth(depths: [Int]) -> [Link] {
  range_list(0, depths.size).map(row => {
    if depths[row] == 0 { return Link.root }
    if has_bad_depth(depths, row) { Link.detached } else { link_to(row_above(depths, row)) }
  })
}

pub spec fn links_by_depth_and_key<K: Equal + Exact>(depths: [Int], keys: [K]) -> [Link] {
  range_list(0, depths.size).map(row => {
    if is_first_row(keys, row) { links_by_depth(depths)[row] } else { Link.detached }
  })
}

pub spec fn are_sound_by_depth(depths: [Int]) -> Bool {
  every row in 0..depths.size { not has_bad_depth(depths, row) }
}

pub spec fn is_report_by_depth(faults: [Fault], depths: [Int]) -> Bool {
  are_in_order(faults)
    and are_distinct(faults)
    and reports_bad_depths(faults, depths)
    and every fault in faults {
      any row in 0..depths.size { is_depth_fault(fault, depths, row) }
    }
}

pub spec fn is_report_by_depth_and_key<K: Equal + Exact>(
  faults: [Fault],
  depths: [Int],
  keys: [K],
) -> Bool {
  claim if result {
    faults.is_empty() == (are_sound_by_depth(depths) and are_unique(keys))
  } by {
    if faults.first() is some(fault) { duplicate_is_unsound(fault, keys) }
  }

  are_in_order(faults)
    and are_distinct(faults)
    and reports_bad_depths(faults, depths)
    and reports_duplicates(faults, keys)
    and every fault in faults {
      is_duplicate_fault(fault, keys)
        or any row in 0..depths.size { is_depth_fault(fault, depths, row) }
    }
}

spec fn reports_bad_depths(faults: [Fault], depths: [Int]) -> Bool {
  every row in 0..depths.size {
    if has_bad_depth(depths, row) {
      any fault in faults { is_depth_fault(fault, depths, row) }
    }
  }
}

// The nearest earlier row that's shallower than this one.
pub spec fn row_above(depths: [Int], row: Int) -> Int? {
  require 0 <= row < depths.size
  claim if result is some(found) { 0 <= found < row and depths[found] < depths[row] }
  claim every between in (result else -1) + 1..row { depths[between] >= depths[row] }

  depths[..row].find_last_where(depth => depth < depths[row])
}

// Whether the row's depth is negative, or skips a level.
pub spec fn has_bad_depth(depths: [Int], row: Int) -> Bool {
  require 0 <= row < depths.size

  depths[row] < 0
    or (depths[row] > 0
      and not (row_above(depths, row) is some(above) and depths[above] == depths[row] - 1))
}

// Whether the fault is about this row's depth, and is true.
pub spec fn is_depth_fault(fault: Fault, depths: [Int], row: Int) -> Bool {
  0 <= row < depths.size and match fault {
    :negative_depth(at) => at == row and depths[row] < 0
    :skipped_depth(at, above) => at == row
      and depths[row] > 0
      and is_above(above, depths, row)
      and if above is some(found) { depths[row] - depths[found] > 1 }
    else => false
  }
}

// Whether `above` is the nearest earlier row that's shallower than this one, or none if there isn't
// one.
pub spec fn is_above(above: Size?, depths: [Int], row: Int) -> Bool {
  0 <= row < depths.size
    and (if above is some(found) { found < row and depths[found] < depths[row] })
    and every between in 0..row {
      depths[between] >= depths[row] or (above is some(found) and between <= found)
    }
}

// Rows with paths.

// A row belongs under the first row that has its path without the last key, unless it's a later
// duplicate.
pub spec fn links_by_path<K: Equal + Exact>(paths: [List<K>]) -> [Link] {
  range_list(0, paths.size).map(row => {
    path = paths[row]
    if path.is_empty() or not is_first_row(paths, row) { return Link.detached }
    if path.size == 1 { Link.root } else { link_to(paths.find(path[..path.size - 1])) }
  })
}

pub spec fn are_sound_by_path<K: Equal + Exact>(paths: [List<K>]) -> Bool {
  every row, path in paths {
    is_first_row(paths, row) and not path.is_empty() and not is_orphan_path(paths, path)
  }
}

pub spec fn is_report_by_path<K: Equal + Exact>(faults: [Fault], paths: [List<K>]) -> Bool {
  claim if result { faults.is_empty() == are_sound_by_path(paths) } by {
    if faults.first() is some(fault) { duplicate_is_unsound(fault, paths) }
  }

  are_in_order(faults)
    and are_distinct(faults)
    and (every fault in faults { is_path_fault(fault, paths) })
    and reports_duplicates(faults, paths)
    and every row, path in paths {
      (if is_orphan_path(paths, path) { reports_orphan(faults, row) })
        and if path.is_empty() {
          any fault in faults { fault is :empty_path(at) and at == row }
        }
    }
}

pub spec fn is_orphan_path<K: Equal + Exact>(paths: [List<K>], path: [K]) -> Bool {
  path.size > 1 and every other in paths { other != path[..path.size - 1] }
}

pub spec fn is_path_fault<K: Equal + Exact>(fault: Fault, paths: [List<K>]) -> Bool {
  match fault {
    :empty_path(row) => row < paths.size and paths[row].is_empty()
    :orphan(row) => row < paths.size and is_orphan_path(paths, paths[row])
    else => is_duplicate_fault(fault, paths)
  }
}

// Every form.

pub spec fn link_to(parent: Int?) -> Link {
  if parent is some(row) and Size.of(row) is some(found) { :child_of(found) } else { :detached }
}

pub spec fn are_unique<K: Equal + Exact>(keys: [K]) -> Bool {
  every row in 0..keys.size { is_first_row(keys, row) }
}

pub spec fn is_report_of_duplicates<K: Equal + Exact>(faults: [Fault], keys: [K]) -> Bool {
  are_in_order(faults)
    and are_distinct(faults)
    and reports_duplicates(faults, keys)
    and every fault in faults { is_duplicate_fault(fault, keys) }
}

spec fn reports_orphan(faults: [Fault], row: Int) -> Bool {
  any fault in faults { fault is :orphan(at) and at == row }
}

pub spec fn reports_duplicates<K: Equal + Exact>(faults: [Fault], keys: [K]) -> Bool {
  every row in 0..keys.size {
    is_first_row(keys, row) or any fault in faults { fault is :duplicate(rows) and rows.has(row) }
  }
}

// Whether the fault lists all the rows that have some key, in order, and there are several.
pub spec fn is_duplicate_fault<K: Equal + Exact>(fault: Fault, keys: [K]) -> Bool {
  fault is :duplicate(rows) and share_a_key(keys, rows)
}
