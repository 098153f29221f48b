// Proves what takes several calls: that trees come back the same, and that repairs read back. Its
// part proofs/every_call.stet has each public call proved by itself. Both are only here for their
// proofs, and the package's users can't import them.

part proofs/every_call, proofs/round_trips

import ./arrange
import ./key_index { is_first_row }
import ./outline as outlines { families_join, family, is_below_parent, keeps_rows, no_family }
import ./path_text
import ./repair_rules { is_plan_by_key, is_plan_by_path }
import ./rules { are_unique }
import ./tree_rows {
  DepthRepair, Faulty, Looped, Member, Outline, Plan, Repair, Salvage, Separator, Unwritable,
}

// The package's first promise is that trees with unique keys come back the same, in all three
// forms. Each `by_` function makes the calls that a user would.

pub data Tree { key: Text, value: Int, children: List<Tree> }

// `location` is a parent's key, a depth or a path.
data Row<Location> { key: Text, value: Int, location: Location }

fn row_of<Location>(tree: Tree, take location: Location) -> Row<Location> {
  Row { key: tree.key, value: tree.value, location }
}

fn tree_of<Location>(row: Row<Location>, take children: List<Tree>) -> Tree {
  Tree { key: row.key, value: row.value, children }
}

pub fn by_depths(roots: [Tree]) -> List<Tree> fails Faulty {
  claim succeeds == are_unique(all_keys(roots))
  claim if succeeds { result == roots }

  outline = tree_rows.from_trees(roots, tree => tree.children)
  proof has_all_keys(outline, roots)
  rows = outline.to_depth_rows((tree, depth) => row_of(tree, Int(depth)))
  prove rows.map(row => row.key) == all_keys(roots)
  prove rows.map(row => row.location) == outline.depths()
  proof has_sound_depths(outline)
  back = tree_rows.from_depth_rows(rows, row => row.key, row => row.location)
  trees: List<Tree> = back.to_trees(tree_of)
  proof builds_the_same(outline, roots, back, trees)
  trees
}

pub fn by_parent_keys(roots: [Tree]) -> List<Tree> fails Faulty {
  claim succeeds == are_unique(all_keys(roots))
  claim if succeeds { result == roots }

  outline = tree_rows.from_trees(roots, tree => tree.children)
  proof has_all_keys(outline, roots)
  rows = outline.to_parent_rows(tree => tree.key, (tree, parent) => row_of(tree, parent))
  spec keys = rows.map(row => row.key)
  spec parent_keys = rows.map(row => row.location)
  proof has_key_links(outline, keys, parent_keys)
  back = tree_rows.from_parent_rows(rows, row => row.key, row => row.location)
  proof keeps_rows(back, rows, rules.links_by_key(keys, parent_keys), outline.depths())
  trees: List<Tree> = back.to_trees(tree_of)
  proof builds_the_same(outline, roots, back, trees)
  trees
}

// Here only siblings need different keys, so it may succeed with repeated ones too.
pub fn by_paths(roots: [Tree]) -> List<Tree> fails Faulty {
  claim if are_unique(all_keys(roots)) { succeeds }
  claim if succeeds { result == roots }

  outline = tree_rows.from_trees(roots, tree => tree.children)
  proof has_all_keys(outline, roots)
  spec keys = outline.keys(tree => tree.key)
  rows = outline.to_path_rows(tree => tree.key, (tree, path) => row_of(tree, path))
  spec paths = rows.map(row => row.location)
  proof has_path_links(outline, keys, paths)
  back = tree_rows.from_path_rows(rows, row => row.location)
  proof keeps_rows(back, rows, rules.links_by_path(paths), outline.depths())
  trees: List<Tree> = back.to_trees(tree_of)
  proof builds_the_same(outline, roots, back, trees)
  trees
}

// A row's key is read from its text, as the last one. A key that's safe in a parent is safe
// anywhere.
pub fn by_text_paths(roots: [Tree], separator: Separator) -> List<Tree> fails Faulty | Unwritable {
  claim if are_unique(all_keys(roots))
      and every key in all_keys(roots) { path_text.is_writable(key, separator, true) } {
    succeeds
  }

  claim if succeeds { result == roots }

  outline = tree_rows.from_trees(roots, tree => tree.children)
  proof has_all_keys(outline, roots)
  spec keys = outline.keys(tree => tree.key)
  proof outlines.writable_keys_read_back(outline, keys, separator)
  prove every key in keys {
    if path_text.is_writable(key, separator, true) { path_text.is_writable(key, separator, false) }
  } by {
    path_text.can_be_last(key, separator)
  }

  rows = outline.to_text_path_rows(
    separator,
    tree => tree.key,
    (tree, text) => {
      Row {
        key: tree_rows.path_keys(text, separator).last() else "",
        value: tree.value,
        location: text,
      }
    },
  )
  spec paths = rows.map(row => tree_rows.path_keys(row.location, separator))
  proof has_path_links(outline, keys, paths)
  back = tree_rows.from_text_path_rows(rows, separator, row => row.location)
  proof keeps_rows(back, rows, rules.links_by_path(paths), outline.depths())
  trees: List<Tree> = back.to_trees(tree_of)
  proof builds_the_same(outline, roots, back, trees)
  trees
}

pub spec fn all_keys(trees: [Tree]) -> [Text] { trees.flat_map(tree => keys_of(tree)) }

spec fn keys_of(tree: Tree) -> [Text] {
  [tree.key] + tree.children.flat_map(child => keys_of(child))
}

// A repair that's written in the form it was read in is read back with no fault. Each of these
// returns whether every written row came back in its order and at its depth, which is to say in the
// same trees.

// A row in any form. Each read uses the fields that it needs, and `text` is a path as one text.
pub data Record { key: Text, parent: Text?, depth: Int, path: List<Text>, text: Text }

fn key_of(member: Member<Record, Text>) -> Text {
  match member {
    :row(row) => row.key
    :stand_in(key, _) => key
  }
}

pub fn repaired_by_parent_keys(rows: [Record]) -> ProofOnly<Bool> fails Faulty {
  claim succeeds and result

  repair = tree_rows.repair_parent_rows(rows, row => row.key, row => row.parent)
  outline = repair.outline()
  proof repair_has_unique_keys(repair, outline, rows)
  written =
    outline.to_parent_rows(member => key_of(member), (member, parent) => (key_of(member), parent))
  spec keys = written.map(row => row.0)
  spec parent_keys = written.map(row => row.1)
  proof has_key_links(outline, keys, parent_keys)
  back = tree_rows.from_parent_rows(written, row => row.0, row => row.1)
  proof keeps_rows(back, written, rules.links_by_key(keys, parent_keys), outline.depths())
  proof_only(back.items() == written and back.depths() == outline.depths())
}

pub fn repaired_by_depths(rows: [Record]) -> ProofOnly<Bool> fails Faulty {
  claim succeeds and result

  repair = tree_rows.repair_depth_rows(rows, row => row.key, row => row.depth)
  outline = repair.outline()
  written = outline.to_depth_rows((row, depth) => (row.key, Int(depth)))
  prove are_unique(written.map(row => row.0))
  prove written.map(row => row.1) == outline.depths()
  proof has_sound_depths(outline)
  back = tree_rows.from_depth_rows(written, row => row.0, row => row.1)
  proof_only(back.items() == written and back.depths() == outline.depths())
}

pub fn repaired_by_unkeyed_depths(depths: [Int]) -> ProofOnly<Bool> fails Faulty {
  claim succeeds and result

  repair = tree_rows.repair_unkeyed_depth_rows(depths, depth => depth)
  outline = repair.outline()
  written = outline.to_depth_rows((_, depth) => Int(depth))
  proof has_sound_depths(outline)
  back = tree_rows.from_unkeyed_depth_rows(written, depth => depth)
  proof_only(back.items() == written and back.depths() == outline.depths())
}

// A row's key is the last one of its path, and a repair keeps no row whose path is empty.
fn last_key_of(member: Member<Record, Text>) -> Text {
  match member {
    :row(row) => row.path.last() else ""
    :stand_in(key, _) => key
  }
}

pub fn repaired_by_paths(rows: [Record]) -> ProofOnly<Bool> fails Faulty {
  claim succeeds and result

  repair = tree_rows.repair_path_rows(rows, row => row.path)
  outline = repair.outline()
  spec keys = outline.keys(member => last_key_of(member))
  proof repair_has_unique_siblings(repair, outline, rows, keys)
  written = outline.to_path_rows(member => last_key_of(member), (_, path) => path)
  proof has_path_links(outline, keys, written.map(path => path))
  back = tree_rows.from_path_rows(written, path => path)
  proof keeps_rows(back, written, rules.links_by_path(written.map(path => path)), outline.depths())
  proof_only(back.items() == written and back.depths() == outline.depths())
}

// Here each row's `path` has the keys of its text, only so that last_key_of can name it.
pub fn repaired_by_text_paths(rows: [Record], separator: Separator) -> ProofOnly<Bool>
    fails Faulty | Unwritable {
  proved require every row in rows { row.path == path_text.keys_in(row.text, separator) }
  claim succeeds and result

  repair = tree_rows.repair_text_path_rows(rows, separator, row => row.text)
  prove rows.map(row => tree_rows.path_keys(row.text, separator)) == rows.map(row => row.path)
  outline = repair.outline()
  spec keys = outline.keys(member => last_key_of(member))
  proof repair_has_unique_siblings(repair, outline, rows, keys)
  proof repair_has_writable_keys(repair, outline, rows, keys, separator)
  proof outlines.writable_keys_read_back(outline, keys, separator)
  written = outline.to_text_path_rows(
    separator,
    member => last_key_of(member),
    (_, text) => (text, tree_rows.path_keys(text, separator)),
  )
  spec paths = written.map(row => tree_rows.path_keys(row.0, separator))
  proof has_path_links(outline, keys, paths)
  back = tree_rows.from_text_path_rows(written, separator, row => row.0)
  proof keeps_rows(back, written, rules.links_by_path(paths), outline.depths())
  proof_only(back.items() == written and back.depths() == outline.depths())
}
