// Converts nested trees of any type to and from flat rows with parent keys, depths or paths.
//
// A conversion is two calls. A `from_` function reads your trees or rows into an Outline, and one
// of the Outline's `to_` methods makes trees or rows from that.

pub module

// This also rules out recursion, which a deep tree would take past the end of the stack.
must not panic

import ./arrange
import ./faults
import ./linking
import ./repair_plan
import ./outline
import ./path_text
import ./repair
import ./repair_rules
import ./rules
import ./salvage

pub type Outline<Item> = outline.Outline<Item>
pub type Entry<Item> = outline.Entry<Item>
pub type Salvage<Row> = salvage.Salvage<Row>
pub type Repair<Row, K> = repair.Repair<Row, K>
pub type Member<Row, K> = repair.Member<Row, K>
pub type DepthRepair<Row> = repair.DepthRepair<Row>
pub type Fault = faults.Fault
pub type Faulty = faults.Faulty
pub type Unwritable = faults.Unwritable
pub type Rows = faults.Rows
pub type Separator = path_text.Separator

// Only the claims use these.
pub type Link = arrange.Link
pub type Place = arrange.Place
pub type Plan<K> = repair_plan.Plan<K>
pub type Slot<K> = repair_plan.Slot<K>

// The failure for a node that has the key of one of its own ancestors. It has the keys from that
// ancestor down to the node's parent. It's declared here since a `catch` can't name a generic type
// through an alias.
pub data Looped<K: Owned> { keys: List<K> }

Looped<K: Owned + Shown> is Shown {
  fn text(self) -> Text {
    "the trees loop through {@keys.map(key => "{key}").join(", ")}"
  }
}

// Reads trees whose nodes keep their children in a list.
pub fn from_trees<Node>(roots: [Node], children_of: fn(Node) -> [Node]) -> Outline<Node> {
  claim result.is_walk_of(roots, node => children_of(node))

  outline.of_trees(roots, node => :listed(children_of(node)))
}

// Reads trees of any other shape, such as those with a left and a right child, or a Map of them.
// `children_of` gathers a node's children in order, and borrows them so that no subtree is copied.
pub fn from_trees_by<Node>(
  roots: [Node],
  children_of: fn(Node) -> List<read Node>,
) -> Outline<Node> {
  claim result.is_walk_of(roots, node => children_of(node))

  outline.of_trees(roots, node => :gathered(children_of(node)))
}

// Like from_trees, for nodes that might contain themselves, such as ids whose children are looked
// up. It fails at the first node in reading order that has the key of one of its own ancestors,
// without asking for that node's children. A key may repeat anywhere else.
pub fn from_keyed_trees<Node, K: Key + Copy + Owned>(
  roots: [Node],
  key_of: fn(Node) -> K,
  children_of: fn(Node) -> [Node],
) -> Outline<Node> fails Looped<K> {
  claim if succeeds { result.is_walk_of(roots, node => children_of(node)) }
  claim if succeeds { result.has_no_loop(key_of) }
  claim if fails Looped { keys } {
    outline.has_loop(roots, key_of, node => children_of(node), keys)
  }

  outline.of_keyed_trees(roots, key_of, node => :listed(children_of(node)))
}

// Like from_keyed_trees, with children that are gathered as for from_trees_by.
pub fn from_keyed_trees_by<Node, K: Key + Copy + Owned>(
  roots: [Node],
  key_of: fn(Node) -> K,
  children_of: fn(Node) -> List<read Node>,
) -> Outline<Node> fails Looped<K> {
  claim if succeeds { result.is_walk_of(roots, node => children_of(node)) }
  claim if succeeds { result.has_no_loop(key_of) }
  claim if fails Looped { keys } {
    outline.has_loop(roots, key_of, node => children_of(node), keys)
  }

  outline.of_keyed_trees(roots, key_of, node => :gathered(children_of(node)))
}

// Reads rows that each have a key and their parent's key, which is none for a root. A parent may
// come before or after its children. It fails with every orphan, duplicate and loop, if there are
// any.
pub fn from_parent_rows<Row, K: Key + Copy>(
  rows: [Row],
  key_of: fn(Row) -> K,
  parent_of: fn(Row) -> K?,
) -> Outline<Row> fails Faulty {
  from rows
  spec keys = rows.map(key_of)
  spec parent_keys = rows.map(parent_of)
  claim terminates
  claim succeeds == rules.are_sound_by_key(keys, parent_keys)
  claim if succeeds { result.entries.size == rows.size }
  claim if succeeds { result.follows(rows, rules.links_by_key(keys, parent_keys)) }
  claim if fails Faulty { faults: found } { rules.is_report_by_key(found, keys, parent_keys) }

  salvage.whole(salvage_parent_rows(rows, key_of, parent_of))
}

// Like from_parent_rows, but returns the faults beside the rows that are sound.
pub fn salvage_parent_rows<Row, K: Key + Copy>(
  rows: [Row],
  key_of: fn(Row) -> K,
  parent_of: fn(Row) -> K?,
) -> Salvage<Row> {
  from rows
  spec keys = rows.map(key_of)
  spec parent_keys = rows.map(parent_of)
  claim terminates
  claim result.is_accounted_for(rows.size)
  claim result.follows(rows, rules.links_by_key(keys, parent_keys))
  claim rules.is_report_by_key(result.faults, keys, parent_keys)
  claim result.faults.is_empty() == rules.are_sound_by_key(keys, parent_keys)

  salvage.of_rows(rows, linking.by_parent_key(rows.map(key_of), rows.map(parent_of)))
}

// Like salvage_parent_rows, but only leaves out the duplicates other than the first. Each missing
// parent gets a stand-in, which is a root, and each loop's earliest row becomes a root.
pub fn repair_parent_rows<Row, K: Key + Copy>(
  rows: [Row],
  key_of: fn(Row) -> K,
  parent_of: fn(Row) -> K?,
) -> Repair<Row, K> {
  spec all_keys = rows.map(key_of)
  spec all_parent_keys = rows.map(parent_of)
  claim terminates
  claim any plan: Plan<K> {
    result.follows(rows, plan)
      and repair_rules.is_plan_by_key(plan, all_keys, all_parent_keys)
      and repair_rules.has_each_row_once(plan, rows.size)
      and repair_rules.keeps_sound_parents(plan, rules.links_by_key(all_keys, all_parent_keys))
  }

  claim result.faults == salvage_parent_rows(rows, key_of, parent_of).faults

  keys = rows.map(key_of)
  parent_keys = rows.map(parent_of)
  found = salvage.faults_of(rows, linking.by_parent_key(keys, parent_keys))
  repair.of_plan(rows, repair_plan.by_parent_key(keys, parent_keys), found)
}

// Reads rows in outline order, where a root has depth 0 and each row comes after its parent, one
// level deeper. It fails with every duplicate key and every skipped or negative depth, if there are
// any.
pub fn from_depth_rows<Row, K: Key + Copy>(
  rows: [Row],
  key_of: fn(Row) -> K,
  depth_of: fn(Row) -> Int,
) -> Outline<Row> fails Faulty {
  from rows
  spec keys = rows.map(key_of)
  spec depths = rows.map(depth_of)
  claim terminates
  claim succeeds == (rules.are_sound_by_depth(depths) and rules.are_unique(keys))
  claim if succeeds { result.entries.size == rows.size }
  claim if succeeds {
    result.follows(rows, rules.links_by_depth_and_key(depths, keys))
  }

  claim if succeeds {
    identical(result.items(), rows) and result.depths() == depths
  } by {
    outline.keeps_rows(result, rows, rules.links_by_depth_and_key(depths, keys), depths)
  }

  claim if fails Faulty { faults: found } { rules.is_report_by_depth_and_key(found, depths, keys) }

  salvage.whole(salvage_depth_rows(rows, key_of, depth_of))
}

// Like from_depth_rows, but returns the faults beside the rows that are sound.
pub fn salvage_depth_rows<Row, K: Key + Copy>(
  rows: [Row],
  key_of: fn(Row) -> K,
  depth_of: fn(Row) -> Int,
) -> Salvage<Row> {
  from rows
  spec keys = rows.map(key_of)
  spec depths = rows.map(depth_of)
  claim terminates
  claim result.is_accounted_for(rows.size)
  claim result.follows(rows, rules.links_by_depth_and_key(depths, keys))
  claim rules.is_report_by_depth_and_key(result.faults, depths, keys)
  claim result.faults.is_empty() == (rules.are_sound_by_depth(depths) and rules.are_unique(keys))

  salvage.of_rows(rows, linking.by_depth_with_keys(rows.map(depth_of), rows.map(key_of)))
}

// Like repair_unkeyed_depth_rows, but leaves out each duplicate other than the first, and gives its
// children to the first.
pub fn repair_depth_rows<Row, K: Key + Copy>(
  rows: [Row],
  key_of: fn(Row) -> K,
  depth_of: fn(Row) -> Int,
) -> DepthRepair<Row> {
  from rows
  spec all_keys = rows.map(key_of)
  spec all_depths = rows.map(depth_of)
  spec links = repair_rules.links_by_depth_and_key(all_depths, all_keys)
  claim terminates
  claim result.follows(rows, links)
  claim repair_rules.are_later_duplicates(result.left_out, all_keys)
  claim result.faults == salvage_depth_rows(rows, key_of, depth_of).faults
  claim if result.faults.is_empty() {
    identical(result.outline().items(), rows) and result.outline().depths() == all_depths
  } by {
    outline.keeps_rows(result.outline(), rows, links, all_depths)
  }

  depths = rows.map(depth_of)
  keys = rows.map(key_of)
  found = salvage.faults_of(rows, linking.by_depth_with_keys(depths, keys))
  repair.of_links(rows, repair_plan.by_depth_with_keys(depths, keys), found)
}

// Like from_depth_rows, for rows that have no key or may repeat, as a screw does in a parts list.
pub fn from_unkeyed_depth_rows<Row>(rows: [Row], depth_of: fn(Row) -> Int) -> Outline<Row>
    fails Faulty {
  from rows
  spec depths = rows.map(depth_of)
  claim terminates
  claim succeeds == rules.are_sound_by_depth(depths)
  claim if succeeds { result.entries.size == rows.size }
  claim if succeeds { result.follows(rows, rules.links_by_depth(depths)) }
  claim if succeeds {
    identical(result.items(), rows) and result.depths() == depths
  } by {
    outline.keeps_rows(result, rows, rules.links_by_depth(depths), depths)
  }

  claim if fails Faulty { faults: found } { rules.is_report_by_depth(found, depths) }

  salvage.whole(salvage_unkeyed_depth_rows(rows, depth_of))
}

// Like from_unkeyed_depth_rows, but returns the faults beside the rows that are sound.
pub fn salvage_unkeyed_depth_rows<Row>(rows: [Row], depth_of: fn(Row) -> Int) -> Salvage<Row> {
  from rows
  spec depths = rows.map(depth_of)
  claim terminates
  claim result.is_accounted_for(rows.size)
  claim result.follows(rows, rules.links_by_depth(depths))
  claim rules.is_report_by_depth(result.faults, depths)
  claim result.faults.is_empty() == rules.are_sound_by_depth(depths)

  salvage.of_rows(rows, linking.by_depth(rows.map(depth_of)))
}

// Like salvage_unkeyed_depth_rows, but keeps every row. A row of depth 0 or less is a root. Any
// other goes under the nearest earlier row that's shallower, or is a root if there's none.
pub fn repair_unkeyed_depth_rows<Row>(rows: [Row], depth_of: fn(Row) -> Int) -> DepthRepair<Row> {
  from rows
  spec all_depths = rows.map(depth_of)
  spec links = repair_rules.links_by_depth(all_depths)
  claim terminates
  claim result.follows(rows, links) and result.left_out.is_empty()
  claim result.faults == salvage_unkeyed_depth_rows(rows, depth_of).faults
  claim if result.faults.is_empty() {
    identical(result.outline().items(), rows) and result.outline().depths() == all_depths
  } by {
    outline.keeps_rows(result.outline(), rows, links, all_depths)
  }

  depths = rows.map(depth_of)
  found = salvage.faults_of(rows, linking.by_depth(depths))
  repair.of_links(rows, repair_plan.by_depth(depths), found)
}

// Reads rows that each have a path, which is the keys from a root down to the row itself. A parent
// may come before or after its children, and only siblings need different keys. It fails with every
// orphan, duplicate path and empty path, if there are any.
pub fn from_path_rows<Row, K: Key + Copy>(rows: [Row], path_of: fn(Row) -> List<K>) -> Outline<Row>
    fails Faulty {
  from rows
  spec paths = rows.map(path_of)
  claim terminates
  claim succeeds == rules.are_sound_by_path(paths)
  claim if succeeds { result.entries.size == rows.size }
  claim if succeeds { result.follows(rows, rules.links_by_path(paths)) }
  claim if fails Faulty { faults: found } { rules.is_report_by_path(found, paths) }

  salvage.whole(salvage_path_rows(rows, path_of))
}

// Like from_path_rows, but returns the faults beside the rows that are sound.
pub fn salvage_path_rows<Row, K: Key + Copy>(
  rows: [Row],
  path_of: fn(Row) -> List<K>,
) -> Salvage<Row> {
  from rows
  spec paths = rows.map(path_of)
  claim terminates
  claim result.is_accounted_for(rows.size)
  claim result.follows(rows, rules.links_by_path(paths))
  claim rules.is_report_by_path(result.faults, paths)
  claim result.faults.is_empty() == rules.are_sound_by_path(paths)

  salvage.of_rows(rows, linking.by_path(rows.map(path_of)))
}

// Like salvage_path_rows, but only leaves out empty paths and the duplicates other than the first.
// Each missing ancestor, at every level, gets a stand-in, whose key is the last one of its path.
pub fn repair_path_rows<Row, K: Key + Copy>(
  rows: [Row],
  path_of: fn(Row) -> List<K>,
) -> Repair<Row, K> {
  spec all_paths = rows.map(path_of)
  claim terminates
  claim any plan: Plan<K> {
    result.follows(rows, plan)
      and (any names: List<List<K>> { repair_rules.is_plan_by_path(plan, names, all_paths) })
      and repair_rules.has_each_row_once(plan, rows.size)
      and repair_rules.keeps_sound_parents(plan, rules.links_by_path(all_paths))
  }

  claim result.faults == salvage_path_rows(rows, path_of).faults

  paths = rows.map(path_of)
  found = salvage.faults_of(rows, linking.by_path(paths))
  repair.of_plan(rows, repair_plan.by_path(paths), found)
}

// Like from_path_rows, for rows whose path is one text, such as `src/ui/menu`. Its keys are those
// that path_keys finds.
pub fn from_text_path_rows<Row>(
  rows: [Row],
  separator: Separator,
  text_of: fn(Row) -> Text,
) -> Outline<Row> fails Faulty {
  from rows
  spec paths = rows.map(row => path_keys(text_of(row), separator))
  claim terminates
  claim succeeds == rules.are_sound_by_path(paths)
  claim if succeeds { result.entries.size == rows.size }
  claim if succeeds { result.follows(rows, rules.links_by_path(paths)) }
  claim if fails Faulty { faults: found } { rules.is_report_by_path(found, paths) }

  from_path_rows(rows, row => path_keys(text_of(row), separator))
}

// Like salvage_path_rows, for rows whose path is one text.
pub fn salvage_text_path_rows<Row>(
  rows: [Row],
  separator: Separator,
  text_of: fn(Row) -> Text,
) -> Salvage<Row> {
  from rows
  spec paths = rows.map(row => path_keys(text_of(row), separator))
  claim terminates
  claim result.is_accounted_for(rows.size)
  claim result.follows(rows, rules.links_by_path(paths))
  claim rules.is_report_by_path(result.faults, paths)
  claim result.faults.is_empty() == rules.are_sound_by_path(paths)

  salvage_path_rows(rows, row => path_keys(text_of(row), separator))
}

// Like repair_path_rows, for rows whose path is one text. A stand-in has its own key alone.
pub fn repair_text_path_rows<Row>(
  rows: [Row],
  separator: Separator,
  text_of: fn(Row) -> Text,
) -> Repair<Row, Text> {
  from rows
  spec paths = rows.map(row => path_keys(text_of(row), separator))
  claim terminates
  claim any plan: Plan<Text> {
    result.follows(rows, plan)
      and (any names: List<List<Text>> { repair_rules.is_plan_by_path(plan, names, paths) })
      and repair_rules.has_each_row_once(plan, rows.size)
      and repair_rules.keeps_sound_parents(plan, rules.links_by_path(paths))
  }

  claim result.faults == salvage_text_path_rows(rows, separator, text_of).faults

  repair_path_rows(rows, row => path_keys(text_of(row), separator))
}

// Returns the keys of a path that's held as one text. Separators at either end are ignored, and
// several in a row count as one. They're found from left to right, and don't overlap.
pub fn path_keys(text: Str, separator: Separator) -> List<Text> {
  claim terminates
  claim result == path_text.keys_in(text, separator)

  path_text.keys(text, separator)
}
