// Finds rows by their keys, and the keys that several rows share.

import ./faults { Fault, Faulty, Rows }
import ./rules

// The first row with each key, and the rows of each key that has several, by their first.
pub data KeyIndex<K: Key> { first_rows: Map<K, Size>, duplicates: Map<Size, Rows> }

pub fn of<K: Key + Copy>(keys: [K]) -> KeyIndex<K> {
  claim every key, first in result.first_rows { is_first_row(keys, first) and keys[first] == key }
  claim every key in keys { result.first_rows.has(key) }
  claim every first, rows in result.duplicates { share_a_key(keys, rows) and rows[0] == first }
  claim every row, key in keys {
    is_first_row(keys, row)
      or (result.duplicates.get(result.first_rows[key]) is some(rows) and rows.has(row))
  }

  var duplicates = Map<Size, Rows>()
  first_rows = find_first_rows(keys, (row, first) => {
    invariant every at, rows in duplicates {
      are_with_one_key(keys, rows) and rows[0] == at and rows.all(each => each < row)
    }

    invariant every earlier in 0..row {
      is_first_row(keys, earlier)
        or (keys.find(keys[earlier]) is some(at)
          and duplicates.get(at) is some(rows)
          and rows.has(earlier))
    }

    if first != row { duplicates.get_or_insert_by(first, () => [first]).push(row) }
  })

  KeyIndex { first_rows, duplicates }
}

// Returns, for each row, the first row that has its key.
pub fn first_row_of_each<K: Key + Copy>(keys: [K]) -> List<Size> {
  claim result.size == keys.size
  claim every row, first in result {
    first <= row and is_first_row(keys, first) and keys[first] == keys[row]
  }

  var firsts = List<Size>()
  _ = find_first_rows(keys, (_, first) => firsts.push(first))
  firsts
}

// Calls `visit` with each row in order and the first row that has its key, and returns those first
// rows by their keys. It's inline so that guards can tell that it visits every row.
inline fn find_first_rows<K: Key + Copy>(keys: [K], visit: fn(Int, Size)) -> Map<K, Size> {
  var first_rows = Map<K, Size>()
  first_rows.reserve(keys.size)
  for row, key in keys {
    invariant every known, first in first_rows {
      first < row and is_first_row(keys, first) and keys[first] == known
    }

    invariant every earlier in 0..row { first_rows.has(keys[earlier]) }

    visit(row, first_rows.get_or_insert(key, row))
  }

  first_rows
}

pub fn refuse_duplicates<K: Key + Copy>(keys: [K]) fails Faulty {
  claim succeeds == every row in 0..keys.size { is_first_row(keys, row) }
  claim if fails Faulty { faults: report } { rules.is_report_of_duplicates(report, keys) }

  duplicates = of(keys).duplicates
  if not duplicates.is_empty() {
    prove every _, rows in duplicates {
      rows.size > 1 and rows[1] < keys.size and not is_first_row(keys, rows[1])
    }

    var found = List<Fault>()
    for _, rows in duplicates { found.push(:duplicate(rows)) }

    // Each group became a fault, so every later row is reported.
    prove every _, rows in duplicates { found.has(:duplicate(rows)) }
    prove rules.reports_duplicates(found, keys)
    prove every fault in found { rules.is_duplicate_fault(fault, keys) }
    prove faults.are_distinct(found)
    fail Faulty { faults: faults.in_order(found) }
  }
}

// Whether no earlier row has this row's key.
pub spec fn is_first_row<K: Equal + Exact>(keys: [K], row: Int) -> Bool {
  0 <= row < keys.size and every earlier in 0..row { keys[earlier] != keys[row] }
}

// Whether these are all the rows that have some key, in order, and there are two or more.
pub spec fn share_a_key<K: Equal + Exact>(keys: [K], rows: [Size]) -> Bool {
  are_with_one_key(keys, rows) and every row, key in keys {
    if key == keys[rows[0]] { rows.has(row) }
  }
}

// Whether these are two or more rows with one key, in order from the first row that has it.
spec fn are_with_one_key<K: Equal + Exact>(keys: [K], rows: [Size]) -> Bool {
  rows.size >= 2 and is_first_row(keys, rows[0]) and every at in 1..rows.size {
    rows[0] <= rows[at - 1] < rows[at] < keys.size and keys[rows[at]] == keys[rows[0]]
  }
}
