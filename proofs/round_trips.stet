// Lemmas for the round trips.

part of proved

spec fn keys_in(outline: Outline<Tree>) -> [Text] { outline.entries.map(entry => entry.item.key) }

proof fn has_all_keys(outline: Outline<Tree>, roots: [Tree]) {
  require outline.is_walk_of(roots, tree => tree.children)
  claim keys_in(outline) == all_keys(roots)

  prove every at, entry in outline.entries {
    (outline.parent_of(at) is none) == (entry.depth == 0)
  } by {
    is_below_parent(outline, at)
  }

  has_keys_between(outline, roots, none, 0, 0, outline.entries.size)
}

// The entries from `first` to `end` are whole trees, whose roots have this parent and this depth.
proof fn has_keys_between(
  outline: Outline<Tree>,
  roots: [Tree],
  parent: Int?,
  depth: Int,
  first: Int,
  end: Int,
) {
  spec entries = outline.entries
  spec pairs = outline.with_parents(outline.items())

  require outline.is_walk_of(roots, tree => tree.children), 0 <= first <= end <= entries.size
  require first == end or entries[first].depth == depth
  require end == entries.size or entries[end].depth <= depth
  require every at in first..end {
    entries[at].depth >= depth and (outline.parent_of(at) == parent) == (entries[at].depth == depth)
  }

  decreases end - first

  claim keys_in(outline)[first..end] == all_keys(family(parent, pairs[first..end]))

  if first < end {
    next = subtree_end(outline, first, first + 1)
    prove next <= end
    has_children_before(outline, outline.items(), first, next)
    has_keys_between(outline, roots, first, depth + 1, first + 1, next)
    has_keys_between(outline, roots, parent, depth, next, end)

    tree = entries[first].item
    prove pairs[first..end] == [pairs[first]] + (pairs[first + 1..next] + pairs[next..end])
    families_join(parent, [pairs[first]], pairs[first + 1..next] + pairs[next..end])
    families_join(parent, pairs[first + 1..next], pairs[next..end])
    no_family(parent, pairs[first + 1..next])
    prove family(parent, pairs[first..end]) == [tree] + family(parent, pairs[next..end])
    prove keys_in(outline)[first..next] == keys_of(tree)
    prove keys_in(outline)[first..end]
      == keys_in(outline)[first..next] + keys_in(outline)[next..end]
  }
}

// The first position from `start` on that isn't deeper than the entry `top`.
spec fn subtree_end(outline: Outline<Tree>, top: Int, start: Int) -> Int {
  require 0 <= top < start <= outline.entries.size
  decreases outline.entries.size - start

  spec depth = outline.entries[top].depth
  claim start <= result <= outline.entries.size
  claim result == outline.entries.size or outline.entries[result].depth <= depth
  claim every at in start..result { outline.entries[at].depth > depth }

  if start == outline.entries.size or outline.entries[start].depth <= outline.entries[top].depth {
    return start
  }

  subtree_end(outline, top, start + 1)
}

proof fn has_children_before(outline: Outline<Tree>, values: [Tree], top: Int, end: Int) {
  spec entries = outline.entries
  spec pairs = outline.with_parents(values)

  require 0 <= top < end <= entries.size, values.size == entries.size
  require end == entries.size or entries[end].depth <= entries[top].depth
  require every at in top + 1..end { entries[at].depth > entries[top].depth }

  claim every at in top + 1..end {
    (outline.parent_of(at) == top) == (entries[at].depth == entries[top].depth + 1)
  }

  claim outline.under(top, values) == family(top, pairs[top + 1..end])

  families_join(top, pairs[top + 1..end], pairs[end..])
  prove every pair in pairs[..top + 1] { pair.0 != top }
  no_family(top, pairs[..top + 1])
  no_family(top, pairs[end..])
}

proof fn has_sound_depths<Item>(outline: Outline<Item>) {
  claim every at in 0..outline.entries.size { not rules.has_bad_depth(outline.depths(), at) }
}

// Whether `back` has a row for each node of `outline`, in the same order and at the same depth.
spec fn has_rows_of<Location>(back: Outline<Row<Location>>, outline: Outline<Tree>) -> Bool {
  back.entries.size == outline.entries.size
    and back.depths() == outline.depths()
    and every at, entry in outline.entries {
      back.entries[at].item.key == entry.item.key
        and back.entries[at].item.value == entry.item.value
    }
}

spec fn are_built<Location>(back: Outline<Row<Location>>, nodes: [Tree]) -> Bool {
  nodes.size == back.entries.size and every at, entry in back.entries {
    nodes[at].key == entry.item.key
      and nodes[at].value == entry.item.value
      and nodes[at].children == back.under(at, nodes)
  }
}

proof fn builds_the_same<Location>(
  outline: Outline<Tree>,
  roots: [Tree],
  back: Outline<Row<Location>>,
  trees: [Tree],
) {
  require outline.is_walk_of(roots, tree => tree.children), has_rows_of(back, outline)
  require any nodes: List<Tree> { are_built(back, nodes) and trees == back.under(none, nodes) }
  claim trees == roots

  prove every nodes: List<Tree> {
    if are_built(back, nodes) and trees == back.under(none, nodes) { trees == roots }
  } by {
    are_the_same_from(outline, roots, back, nodes, 0)
    has_same_family(outline, back, nodes, none)
  }
}

// An entry's children come after it, so this works back from the last one.
proof fn are_the_same_from<Location>(
  outline: Outline<Tree>,
  roots: [Tree],
  back: Outline<Row<Location>>,
  nodes: [Tree],
  first: Int,
) {
  require outline.is_walk_of(roots, tree => tree.children),
    has_rows_of(back, outline),
    are_built(back, nodes)
  require 0 <= first <= nodes.size
  decreases nodes.size - first
  claim every at in first..nodes.size { nodes[at] == outline.entries[at].item }

  if first < nodes.size {
    are_the_same_from(outline, roots, back, nodes, first + 1)
    has_same_family(outline, back, nodes, first)
  }
}

proof fn has_same_family<Location>(
  outline: Outline<Tree>,
  back: Outline<Row<Location>>,
  nodes: [Tree],
  parent: Int?,
) {
  spec first = (parent else -1) + 1

  require has_rows_of(back, outline), nodes.size == outline.entries.size, 0 <= first <= nodes.size
  require every at in first..nodes.size { nodes[at] == outline.entries[at].item }

  claim back.under(parent, nodes) == outline.under(parent, outline.items())

  ours = outline.with_parents(outline.items())
  theirs = back.with_parents(nodes)
  prove ours[first..] == theirs[first..]
  families_join(parent, ours[..first], ours[first..])
  families_join(parent, theirs[..first], theirs[first..])
  prove every at in 0..first { ours[at].0 != parent and theirs[at].0 != parent }
  no_family(parent, ours[..first])
  no_family(parent, theirs[..first])
}

// Rows with these keys are sound, and are linked just as the outline's entries are.
proof fn has_key_links<Item>(outline: Outline<Item>, keys: [Text], parent_keys: [Text?]) {
  require keys.size == outline.entries.size, parent_keys.size == keys.size, are_unique(keys)
  require every at in 0..keys.size { parent_keys[at] == outline.parent_key(keys, at) }

  spec depths = outline.depths()
  spec links = rules.links_by_key(keys, parent_keys)
  claim rules.are_sound_by_depth(depths) and links == rules.links_by_depth(depths)
  claim rules.are_sound_by_key(keys, parent_keys)

  has_sound_depths(outline)

  // A parent's key leads to the same row as the depths do, and those can't form a loop.
  prove every at in 0..keys.size {
    links[at] == rules.links_by_depth(depths)[at] and not rules.is_missing(keys, parent_keys[at])
  }

  arrange.ranks_rule_out_loops(links, depths)
}

proof fn has_path_links<Item>(outline: Outline<Item>, keys: [Text], paths: [List<Text>]) {
  require keys.size == outline.entries.size, paths.size == keys.size
  require are_unique(outline.with_parents(keys))
  require every at in 0..keys.size { paths[at] == outline.path_to(keys, at) }

  spec depths = outline.depths()
  spec links = rules.links_by_path(paths)
  claim rules.are_sound_by_depth(depths) and links == rules.links_by_depth(depths)
  claim rules.are_sound_by_path(paths)

  has_sound_depths(outline)

  // Siblings have different keys, so no two entries have the same path.
  prove every at in 0..paths.size {
    every earlier in 0..at { paths[earlier] != paths[at] }
  } by {
    paths_differ(outline, keys, earlier, at)
  }

  // So a parent's path leads to the same row as the depths do.
  prove every at in 0..keys.size {
    links[at] == rules.links_by_depth(depths)[at] and not rules.is_orphan_path(paths, paths[at])
  } by {
    rules.has_depth_link(depths, at)
  }
}

// Two entries with one path would have one key, and parents with one path.
proof fn paths_differ<Item>(outline: Outline<Item>, keys: [Text], one: Int, other: Int) {
  require keys.size == outline.entries.size, are_unique(outline.with_parents(keys))
  require 0 <= one < keys.size, 0 <= other < keys.size
  require outline.path_to(keys, one) == outline.path_to(keys, other)
  decreases one
  claim one == other

  if outline.parent_of(one) is some(above) and outline.parent_of(other) is some(other_above) {
    paths_differ(outline, keys, above, other_above)
  }

  pairs = outline.with_parents(keys)
  prove pairs[one] == pairs[other]
}

// No two kept rows share a key, and each stand-in has one that nothing else has.
proof fn repair_has_unique_keys(
  repair: Repair<Record, Text>,
  outline: Outline<Member<Record, Text>>,
  rows: [Record],
) {
  spec keys = rows.map(row => row.key)
  spec parent_keys = rows.map(row => row.parent)

  require outline.lists(repair.members, repair.places)
  require any plan: Plan<Text> {
    repair.follows(rows, plan) and is_plan_by_key(plan, keys, parent_keys)
  }

  claim are_unique(outline.keys(member => key_of(member)))

  prove every plan: Plan<Text> {
    if repair.follows(rows, plan) and is_plan_by_key(plan, keys, parent_keys) {
      are_unique(outline.keys(member => key_of(member)))
    }
  } by {
    prove every at in 0..repair.places.size {
      every earlier in 0..at {
        key_of(outline.entries[earlier].item) != key_of(outline.entries[at].item)
      }
    } by {
      slots_differ(repair, rows, plan, repair.places[earlier].slot(), repair.places[at].slot())
    }
  }
}

proof fn slots_differ(
  repair: Repair<Record, Text>,
  rows: [Record],
  plan: Plan<Text>,
  one: Int,
  other: Int,
) {
  spec keys = rows.map(row => row.key)

  require repair.follows(rows, plan), is_plan_by_key(plan, keys, rows.map(row => row.parent))
  require 0 <= one < plan.slots.size, 0 <= other < plan.slots.size, one != other
  require plan.links[one] is not :detached, plan.links[other] is not :detached

  claim key_of(repair.members[one]) != key_of(repair.members[other])

  prove if one < rows.size {
    is_first_row(keys, one) and key_of(repair.members[one]) == keys[one]
  }
}

// Siblings that shared a key would have one path, and so one slot.
proof fn repair_has_unique_siblings(
  repair: Repair<Record, Text>,
  outline: Outline<Member<Record, Text>>,
  rows: [Record],
  keys: [Text],
) {
  require outline.lists(repair.members, repair.places),
    keys == outline.keys(member => last_key_of(member))
  require any plan: Plan<Text> {
    repair.follows(rows, plan)
      and any names: List<List<Text>> { is_plan_by_path(plan, names, rows.map(row => row.path)) }
  }

  claim are_unique(outline.with_parents(keys))

  prove every plan: Plan<Text> {
    every names: List<List<Text>> {
      if repair.follows(rows, plan) and is_plan_by_path(plan, names, rows.map(row => row.path)) {
        are_unique(outline.with_parents(keys))
      }
    }
  } by {
    prove every at in 0..keys.size {
      every earlier in 0..at {
        outline.parent_of(earlier) != outline.parent_of(at) or keys[earlier] != keys[at]
      }
    } by {
      extends_parent_path(repair, outline, rows, plan, names, earlier)
      extends_parent_path(repair, outline, rows, plan, names, at)
    }
  }
}

proof fn extends_parent_path(
  repair: Repair<Record, Text>,
  outline: Outline<Member<Record, Text>>,
  rows: [Record],
  plan: Plan<Text>,
  names: [List<Text>],
  at: Int,
) {
  require outline.lists(repair.members, repair.places), 0 <= at < outline.entries.size
  require repair.follows(rows, plan), is_plan_by_path(plan, names, rows.map(row => row.path))

  spec key = last_key_of(outline.entries[at].item)
  claim names[repair.places[at].slot()]
    == if outline.parent_of(at) is some(parent) {
      names[repair.places[parent].slot()] + [key]
    } else {
      [key]
    }
}

// Each key was read from some text, and a parent's was followed by another there.
proof fn repair_has_writable_keys(
  repair: Repair<Record, Text>,
  outline: Outline<Member<Record, Text>>,
  rows: [Record],
  keys: [Text],
  separator: Separator,
) {
  require outline.lists(repair.members, repair.places),
    keys == outline.keys(member => last_key_of(member))
  require every row in rows { row.path == path_text.keys_in(row.text, separator) }
  require any plan: Plan<Text> {
    repair.follows(rows, plan)
      and any names: List<List<Text>> { is_plan_by_path(plan, names, rows.map(row => row.path)) }
  }

  spec are_writable = every at in 0..keys.size { outline.is_writable(keys, at, separator) }
  claim are_writable

  prove every plan: Plan<Text> {
    every names: List<List<Text>> {
      if repair.follows(rows, plan) and is_plan_by_path(plan, names, rows.map(row => row.path)) {
        are_writable
      }
    }
  } by {
    prove every at in 0..keys.size {
      path_text.is_writable(keys[at], separator, false)
        and if outline.parent_of(at) is some(parent) {
          path_text.is_writable(keys[parent], separator, true)
        }
    } by {
      extends_parent_path(repair, outline, rows, plan, names, at)
      if outline.parent_of(at) is some(parent) {
        extends_parent_path(repair, outline, rows, plan, names, parent)
      }

      has_writable_name(rows, plan, names, repair.places[at].slot(), separator)
    }
  }
}

proof fn has_writable_name(
  rows: [Record],
  plan: Plan<Text>,
  names: [List<Text>],
  slot: Int,
  separator: Separator,
) {
  require is_plan_by_path(plan, names, rows.map(row => row.path)), 0 <= slot < names.size
  require every row in rows { row.path == path_text.keys_in(row.text, separator) }

  spec name = names[slot]
  claim name.size > 0 and path_text.is_writable(name[name.size - 1], separator, false)
  claim if name.size > 1 { path_text.is_writable(name[name.size - 2], separator, true) }

  row = rows[plan.slots[slot].position()]
  path_text.finds_writable_keys(row.text, separator)
  path_text.can_be_last(name[name.size - 1], separator)
}
