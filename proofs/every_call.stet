// A generic function is only proved for the types and closures that the package gives it. So each
// generic public call has a function of its name here, which passes on whatever functions it's
// given. A call that takes keys has two, for text keys and for Int keys. They're in the order of
// tree_rows.stet, and the methods come last.

part of proved

pub data Rejected { id: Int }

// Walking trees.

pub fn from_trees(roots: [Record], children_of: fn(Record) -> [Record]) -> Outline<Record> {
  tree_rows.from_trees(roots, children_of)
}

pub fn from_trees_by(
  roots: [Record],
  children_of: fn(Record) -> List<read Record>,
) -> Outline<Record> {
  tree_rows.from_trees_by(roots, children_of)
}

pub fn from_keyed_trees_text_keys(
  roots: [Record],
  key_of: fn(Record) -> Text,
  children_of: fn(Record) -> [Record],
) -> Outline<Record> fails Looped<Text> {
  tree_rows.from_keyed_trees(roots, key_of, children_of)
}

pub fn from_keyed_trees_int_keys(
  roots: [Record],
  key_of: fn(Record) -> Int,
  children_of: fn(Record) -> [Record],
) -> Outline<Record> fails Looped<Int> {
  tree_rows.from_keyed_trees(roots, key_of, children_of)
}

pub fn from_keyed_trees_by_text_keys(
  roots: [Record],
  key_of: fn(Record) -> Text,
  children_of: fn(Record) -> List<read Record>,
) -> Outline<Record> fails Looped<Text> {
  tree_rows.from_keyed_trees_by(roots, key_of, children_of)
}

pub fn from_keyed_trees_by_int_keys(
  roots: [Record],
  key_of: fn(Record) -> Int,
  children_of: fn(Record) -> List<read Record>,
) -> Outline<Record> fails Looped<Int> {
  tree_rows.from_keyed_trees_by(roots, key_of, children_of)
}

// Rows with parent keys.

pub fn from_parent_rows_text_keys(
  rows: [Record],
  key_of: fn(Record) -> Text,
  parent_of: fn(Record) -> Text?,
) -> Outline<Record> fails Faulty {
  from rows

  tree_rows.from_parent_rows(rows, key_of, parent_of)
}

pub fn from_parent_rows_int_keys(
  rows: [Record],
  key_of: fn(Record) -> Int,
  parent_of: fn(Record) -> Int?,
) -> Outline<Record> fails Faulty {
  from rows

  tree_rows.from_parent_rows(rows, key_of, parent_of)
}

pub fn salvage_parent_rows_text_keys(
  rows: [Record],
  key_of: fn(Record) -> Text,
  parent_of: fn(Record) -> Text?,
) -> Salvage<Record> {
  from rows

  tree_rows.salvage_parent_rows(rows, key_of, parent_of)
}

pub fn salvage_parent_rows_int_keys(
  rows: [Record],
  key_of: fn(Record) -> Int,
  parent_of: fn(Record) -> Int?,
) -> Salvage<Record> {
  from rows

  tree_rows.salvage_parent_rows(rows, key_of, parent_of)
}

pub fn repair_parent_rows_text_keys(
  rows: [Record],
  key_of: fn(Record) -> Text,
  parent_of: fn(Record) -> Text?,
) -> Repair<Record, Text> {
  tree_rows.repair_parent_rows(rows, key_of, parent_of)
}

pub fn repair_parent_rows_int_keys(
  rows: [Record],
  key_of: fn(Record) -> Int,
  parent_of: fn(Record) -> Int?,
) -> Repair<Record, Int> {
  tree_rows.repair_parent_rows(rows, key_of, parent_of)
}

// Rows with depths and keys.

pub fn from_depth_rows_text_keys(
  rows: [Record],
  key_of: fn(Record) -> Text,
  depth_of: fn(Record) -> Int,
) -> Outline<Record> fails Faulty {
  from rows

  tree_rows.from_depth_rows(rows, key_of, depth_of)
}

pub fn from_depth_rows_int_keys(
  rows: [Record],
  key_of: fn(Record) -> Int,
  depth_of: fn(Record) -> Int,
) -> Outline<Record> fails Faulty {
  from rows

  tree_rows.from_depth_rows(rows, key_of, depth_of)
}

pub fn salvage_depth_rows_text_keys(
  rows: [Record],
  key_of: fn(Record) -> Text,
  depth_of: fn(Record) -> Int,
) -> Salvage<Record> {
  from rows

  tree_rows.salvage_depth_rows(rows, key_of, depth_of)
}

pub fn salvage_depth_rows_int_keys(
  rows: [Record],
  key_of: fn(Record) -> Int,
  depth_of: fn(Record) -> Int,
) -> Salvage<Record> {
  from rows

  tree_rows.salvage_depth_rows(rows, key_of, depth_of)
}

pub fn repair_depth_rows_text_keys(
  rows: [Record],
  key_of: fn(Record) -> Text,
  depth_of: fn(Record) -> Int,
) -> DepthRepair<Record> {
  from rows

  tree_rows.repair_depth_rows(rows, key_of, depth_of)
}

pub fn repair_depth_rows_int_keys(
  rows: [Record],
  key_of: fn(Record) -> Int,
  depth_of: fn(Record) -> Int,
) -> DepthRepair<Record> {
  from rows

  tree_rows.repair_depth_rows(rows, key_of, depth_of)
}

// Rows with only depths.

pub fn from_unkeyed_depth_rows(rows: [Record], depth_of: fn(Record) -> Int) -> Outline<Record>
    fails Faulty {
  from rows

  tree_rows.from_unkeyed_depth_rows(rows, depth_of)
}

pub fn salvage_unkeyed_depth_rows(rows: [Record], depth_of: fn(Record) -> Int) -> Salvage<Record> {
  from rows

  tree_rows.salvage_unkeyed_depth_rows(rows, depth_of)
}

pub fn repair_unkeyed_depth_rows(
  rows: [Record],
  depth_of: fn(Record) -> Int,
) -> DepthRepair<Record> {
  from rows

  tree_rows.repair_unkeyed_depth_rows(rows, depth_of)
}

// Rows with paths.

pub fn from_path_rows_text_keys(
  rows: [Record],
  path_of: fn(Record) -> List<Text>,
) -> Outline<Record> fails Faulty {
  from rows

  tree_rows.from_path_rows(rows, path_of)
}

pub fn from_path_rows_int_keys(rows: [Record], path_of: fn(Record) -> List<Int>) -> Outline<Record>
    fails Faulty {
  from rows

  tree_rows.from_path_rows(rows, path_of)
}

pub fn salvage_path_rows_text_keys(
  rows: [Record],
  path_of: fn(Record) -> List<Text>,
) -> Salvage<Record> {
  from rows

  tree_rows.salvage_path_rows(rows, path_of)
}

pub fn salvage_path_rows_int_keys(
  rows: [Record],
  path_of: fn(Record) -> List<Int>,
) -> Salvage<Record> {
  from rows

  tree_rows.salvage_path_rows(rows, path_of)
}

pub fn repair_path_rows_text_keys(
  rows: [Record],
  path_of: fn(Record) -> List<Text>,
) -> Repair<Record, Text> {
  tree_rows.repair_path_rows(rows, path_of)
}

pub fn repair_path_rows_int_keys(
  rows: [Record],
  path_of: fn(Record) -> List<Int>,
) -> Repair<Record, Int> {
  tree_rows.repair_path_rows(rows, path_of)
}

// Rows with paths as one text.

pub fn from_text_path_rows(
  rows: [Record],
  separator: Separator,
  text_of: fn(Record) -> Text,
) -> Outline<Record> fails Faulty {
  from rows

  tree_rows.from_text_path_rows(rows, separator, text_of)
}

pub fn salvage_text_path_rows(
  rows: [Record],
  separator: Separator,
  text_of: fn(Record) -> Text,
) -> Salvage<Record> {
  from rows

  tree_rows.salvage_text_path_rows(rows, separator, text_of)
}

pub fn repair_text_path_rows(
  rows: [Record],
  separator: Separator,
  text_of: fn(Record) -> Text,
) -> Repair<Record, Text> {
  from rows

  tree_rows.repair_text_path_rows(rows, separator, text_of)
}

// A repair's outline.

pub fn repair_outline_text_keys(repair: Repair<Record, Text>) -> Outline<Member<Record, Text>> {
  repair.outline()
}

pub fn repair_outline_int_keys(repair: Repair<Record, Int>) -> Outline<Member<Record, Int>> {
  repair.outline()
}

pub fn depth_repair_outline(repair: DepthRepair<Record>) -> read Outline<Record> {
  repair.outline()
}

// An Outline's methods.

pub fn to_trees(
  outline: Outline<Record>,
  build: fn(Record, take List<Record>) -> Record fails Rejected,
) -> List<Record> fails Rejected {
  outline.to_trees(build)
}

pub fn to_depth_rows(
  outline: Outline<Record>,
  make_row: fn(Record, Size) -> Record fails Rejected,
) -> List<Record> fails Rejected {
  outline.to_depth_rows(make_row)
}

pub fn to_parent_rows_text_keys(
  outline: Outline<Record>,
  key_of: fn(Record) -> Text,
  make_row: fn(Record, take Text?) -> Record fails Rejected,
) -> List<Record> fails Rejected | Faulty {
  outline.to_parent_rows(key_of, make_row)
}

pub fn to_parent_rows_int_keys(
  outline: Outline<Record>,
  key_of: fn(Record) -> Int,
  make_row: fn(Record, take Int?) -> Record fails Rejected,
) -> List<Record> fails Rejected | Faulty {
  outline.to_parent_rows(key_of, make_row)
}

pub fn to_path_rows_text_keys(
  outline: Outline<Record>,
  key_of: fn(Record) -> Text,
  make_row: fn(Record, take List<Text>) -> Record fails Rejected,
) -> List<Record> fails Rejected | Faulty {
  outline.to_path_rows(key_of, make_row)
}

pub fn to_path_rows_int_keys(
  outline: Outline<Record>,
  key_of: fn(Record) -> Int,
  make_row: fn(Record, take List<Int>) -> Record fails Rejected,
) -> List<Record> fails Rejected | Faulty {
  outline.to_path_rows(key_of, make_row)
}

pub fn to_text_path_rows(
  outline: Outline<Record>,
  separator: Separator,
  key_of: fn(Record) -> Text,
  make_row: fn(Record, take Text) -> Record fails Rejected,
) -> List<Record> fails Rejected | Faulty | Unwritable {
  outline.to_text_path_rows(separator, key_of, make_row)
}
