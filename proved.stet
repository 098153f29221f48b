// This file is only here for its proofs, and the package's users can't import it.
//
// A generic function is only proved for the types and closures that the package gives it. These
// calls pass on whatever functions they're given, so each public call is proved for all of those,
// and for text keys.

import ./tree_rows { Faulty, Outline }

pub data Record { id: Int, text: Text }
pub data Rejected { id: Int }

pub fn any_trees(roots: [Record], children_of: fn(Record) -> [Record]) -> Outline<Record> {
  tree_rows.from_trees(roots, children_of)
}

pub fn any_trees_by(
  roots: [Record],
  children_of: fn(Record) -> List<read Record>,
) -> Outline<Record> {
  tree_rows.from_trees_by(roots, children_of)
}

pub fn any_parent_rows(
  rows: [Record],
  key_of: fn(Record) -> Text,
  parent_of: fn(Record) -> Text?,
) -> Outline<Record> fails Faulty {
  from rows

  tree_rows.from_parent_rows(rows, key_of, parent_of)
}

pub fn any_depth_rows(
  rows: [Record],
  key_of: fn(Record) -> Text,
  depth_of: fn(Record) -> Int,
) -> Outline<Record> fails Faulty {
  from rows

  tree_rows.from_depth_rows(rows, key_of, depth_of)
}

pub fn any_unkeyed_depth_rows(rows: [Record], depth_of: fn(Record) -> Int) -> Outline<Record>
    fails Faulty {
  from rows

  tree_rows.from_unkeyed_depth_rows(rows, depth_of)
}

pub fn any_path_rows(rows: [Record], path_of: fn(Record) -> List<Text>) -> Outline<Record>
    fails Faulty {
  from rows

  tree_rows.from_path_rows(rows, path_of)
}

pub fn make_any_trees(
  outline: Outline<Record>,
  build: fn(Record, take List<Record>) -> Record fails Rejected,
) -> List<Record> fails Rejected {
  outline.to_trees(build)
}

pub fn make_any_depth_rows(
  outline: Outline<Record>,
  make_row: fn(Record, Size) -> Record fails Rejected,
) -> List<Record> fails Rejected {
  outline.to_depth_rows(make_row)
}

pub fn make_any_parent_rows(
  outline: Outline<Record>,
  key_of: fn(Record) -> Text,
  make_row: fn(Record, take Text?) -> Record fails Rejected,
) -> List<Record> fails Rejected | Faulty {
  outline.to_parent_rows(key_of, make_row)
}

pub fn make_any_path_rows(
  outline: Outline<Record>,
  key_of: fn(Record) -> Text,
  make_row: fn(Record, take List<Text>) -> Record fails Rejected,
) -> List<Record> fails Rejected | Faulty {
  outline.to_path_rows(key_of, make_row)
}
