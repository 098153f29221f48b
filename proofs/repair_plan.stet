// Lemmas about planning a repair.

part of repair_plan

spec fn starts_a_loop(loops: [List<Size>], row: Int) -> Bool {
  any rows in loops { rows.size > 0 and rows[0] == row }
}

spec fn are_the_loops(loops: [List<Size>], links: [Link]) -> Bool {
  (every rows in loops {
    is_loop(links, rows) and arrange.is_from_earliest(rows) and rows.size <= 1 << 48
  })
    and every row in 0..links.size {
      if arrange.is_on_loop(links, row) { arrange.is_in_any(loops, row) }
    }
}

// Every loop is found, perhaps from another of its rows.
proof fn finds_loop(links: [Link], loops: [List<Size>], rows: [Size]) {
  require are_the_loops(loops, links), is_loop(links, rows), rows.size <= 1 << 48
  claim any first in rows {
    starts_a_loop(loops, first) and every row in rows { first <= row }
  }

  prove rows.has(rows[0]) and arrange.is_on_loop(links, rows[0])

  if loops.first_where(each => each.has(rows[0])) is some(found) {
    arrange.loops_that_meet(links, rows, found, rows[0])
    arrange.loops_that_meet(links, found, rows, rows[0])
    prove rows.has(found[0]) and starts_a_loop(loops, found[0])
  }
}

proof fn finds_earliest(links: [Link], loops: [List<Size>], row: Int) {
  require are_the_loops(loops, links)
  claim starts_a_loop(loops, row) == repair_rules.is_earliest_on_loop(links, row)

  // Each loop that was found starts at its earliest row. An importer's shorter search needs this.
  if loops.first_where(each => each.size > 0 and each[0] == row) is some(found) {
    begins_with_earliest(links, found)
  }

  prove every rows: List<Size> {
    if is_loop(links, rows) and rows[0] == row and (every other in rows { row <= other }) {
      starts_a_loop(loops, row)
    }
  } by {
    finds_loop(links, loops, rows)
  }
}

proof fn begins_with_earliest(links: [Link], rows: List<Size>) {
  require is_loop(links, rows), arrange.is_from_earliest(rows), rows.size <= 1 << 48
  claim repair_rules.is_earliest_on_loop(links, rows[0])
}

proof fn cuts_every_loop(links: [Link], loops: [List<Size>], cut: [Link]) {
  require are_the_loops(loops, links), cut.size == links.size
  require every row, link in cut {
    link == if starts_a_loop(loops, row) { :root } else { links[row] }
  }

  claim arrange.has_no_loop(cut)

  prove every rows: List<Size> {
    if is_loop(cut, rows) { false }
  } by {
    finds_loop(links, loops, rows)
  }
}

// Putting rows under new roots makes no loop.
proof fn adds_no_loop(before: [Link], after: [Link]) {
  require arrange.has_no_loop(before), before.size <= after.size
  require every at, link in after {
    if at < before.size {
      link == before[at] or (link is :child_of(parent) and parent >= before.size)
    } else {
      link is :root
    }
  }

  claim arrange.has_no_loop(after)
}

proof fn key_plan_is_harmless<K: Equal>(plan: Plan<K>, keys: [K], parent_keys: [K?]) {
  require parent_keys.size == keys.size, repair_rules.is_plan_by_key(plan, keys, parent_keys)

  spec before = rules.links_by_key(keys, parent_keys)
  claim repair_rules.has_each_row_once(plan, keys.size)
  claim repair_rules.keeps_sound_parents(plan, before)

  prove every row in 0..keys.size {
    (plan.links[row] is :detached) == not is_first_row(keys, row)
  }
}

// Whether `known` has just each slot, by its link and its last key.
spec fn finds_slots<K: Key + Copy>(
  known: Map<(Link, K), Size>,
  links: [Link],
  names: [List<K>],
) -> Bool {
  links.size == names.size
    and (every slot, name in names {
      name.size > 0 and known.get((links[slot], name[name.size - 1])) == slot
    })
    and every step, slot in known {
      slot < names.size and links[slot] == step.0 and names[slot].last() == some(step.1)
    }
}

// A path has a slot just if its parent's slot and its last key lead to one.
proof fn finds_slot<K: Key + Copy>(
  known: Map<(Link, K), Size>,
  links: [Link],
  names: [List<K>],
  link: Link,
  name: [K],
) {
  require repair_rules.are_linked_by_name(links, names), finds_slots(known, links, names)
  require name.size > 0, repair_rules.is_link_to(link, names, name[..name.size - 1])
  claim if known.get((link, name[name.size - 1])) is some(slot) {
    slot < names.size and names[slot] == name
  } else {
    every other in names { other != name }
  }
}

// If a path has a slot, so do its ancestors.
proof fn has_prefix<K: Equal>(links: [Link], names: [List<K>], path: [K], prefix: [K]) {
  require repair_rules.are_linked_by_name(links, names)
  decreases path.size
  claim if prefix.size > 0
      and repair_rules.passes_through(path, prefix)
      and (any name in names { name == path }) {
    any name in names { name == prefix }
  }

  if path.size > prefix.size and prefix.size > 0 {
    has_prefix(links, names, path[..path.size - 1], prefix)
  }
}

proof fn path_plan_is_harmless<K: Equal>(plan: Plan<K>, names: [List<K>], paths: [List<K>]) {
  require repair_rules.is_plan_by_path(plan, names, paths)
  claim plan.makes_trees()
  claim repair_rules.has_each_row_once(plan, paths.size)
  claim repair_rules.keeps_sound_parents(plan, rules.links_by_path(paths))

  arrange.ranks_rule_out_loops(plan.links, names.map(name => name.size))

  // A stand-in's child is the next step on the path of the row that first needs it.
  prove every at, slot in plan.slots {
    if slot is :stand_in(_, _) {
      any link in plan.links { link is :child_of(parent) and parent == at }
    }
  } by {
    if slot is :stand_in(_, row) {
      size = names[at].size
      prove paths[row].size > size
      next = paths[row][..size + 1]
      has_prefix(plan.links, names, paths[row], next)
      prove next[..size] == names[at]
    }
  }
}
