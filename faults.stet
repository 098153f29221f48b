// What can be wrong with rows. A row is named by its position in the input, counting from 0.

// The positions of one or more rows.
pub type Rows = List<Size> where it.size > 0

pub type Fault =
  // No row is this one's parent.
  | orphan(Size)
  // These rows have the same key or path. They're in order, and the first is the one that it refers
  // to.
  | duplicate(Rows)
  // Each of these rows has the next as its parent, and the last has the first, which is the
  // earliest.
  | parent_loop(Rows)
  // The row is more than one level below the nearest earlier row that's shallower, which is the
  // second number. If there's no such row, it's deeper than 0.
  | skipped_depth(Size, Size?)
  | negative_depth(Size)
  | empty_path(Size)

// Returns the rows that the fault involves.
pub fn Fault.rows(self) -> List<Size> {
  match self {
    :orphan(row) | :skipped_depth(row, none) | :negative_depth(row) | :empty_path(row) => [row]
    :skipped_depth(row, some(above)) => [row, above]
    :duplicate(rows) | :parent_loop(rows) => rows
  }
}

pub fn in_order(take faults: List<Fault>) -> List<Fault> {
  claim is_permutation(result, old faults) and are_in_order(result)
  claim are_distinct(result) == are_distinct(old faults) by {
    permutation_distinct(result, old faults, fault => fault)
  }

  faults.sort_by_int(fault => fault.first_row())
  faults
}

fn Fault.first_row(self) -> Size {
  match self {
    :orphan(row) | :skipped_depth(row, _) | :negative_depth(row) | :empty_path(row) => row
    :duplicate(rows) | :parent_loop(rows) => rows[0]
  }
}

// Whether the faults are ordered by the first row that each names.
pub spec fn are_in_order(faults: [Fault]) -> Bool {
  every at in 1..faults.size { first_named(faults[at - 1]) <= first_named(faults[at]) }
}

pub spec fn are_distinct(faults: [Fault]) -> Bool { faults.all_distinct(fault => fault) }

spec fn first_named(fault: Fault) -> Int {
  match fault {
    :orphan(row) | :skipped_depth(row, _) | :negative_depth(row) | :empty_path(row) => row
    :duplicate(rows) | :parent_loop(rows) => rows[0]
  }
}

Fault is Shown {
  fn text(self) -> Text {
    match self {
      :orphan(row) => "the parent of row {row} is missing"
      :duplicate(rows) => "rows {listed(rows)} are duplicates"
      :parent_loop([row]) => "row {row} is its own parent"
      :parent_loop(rows) => "rows {listed(rows)} form a loop"
      :skipped_depth(row, some(above)) => "row {row} skips a depth below row {above}"
      :skipped_depth(row, none) => "row {row} skips a depth, with no root above it"
      :negative_depth(row) => "row {row} has a negative depth"
      :empty_path(row) => "row {row} has an empty path"
    }
  }
}

fn listed(rows: [Size]) -> Text { rows.map(row => "{row}").join(", ") }

// The failure for rows that aren't sound. It has every fault, ordered by their first rows.
pub data Faulty { faults: List<Fault> }

Faulty is Shown {
  fn text(self) -> Text { @faults.map(fault => "{fault}").join("; ") }
}

// The failure for keys that couldn't be read back from a path's text. It has their positions in an
// Outline's `entries`, in order. Reading never finds this, so it isn't a Fault.
pub data Unwritable { entries: Rows }

Unwritable is Shown {
  fn text(self) -> Text {
    "keys that are empty or clash with the separator are at entries {listed(@entries)}"
  }
}
