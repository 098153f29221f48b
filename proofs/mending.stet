// Lemmas about mending links.

part of mending

spec fn starts_a_loop(faults: [Fault], row: Int) -> Bool {
  any fault in faults { fault is :parent_loop(rows) and rows[0] == row }
}

spec fn has_just_the_loops(faults: [Fault], links: [Link]) -> Bool {
  rules.reports_loops(faults, links) and every fault in faults {
    if fault is :parent_loop(_) { rules.is_loop_fault(fault, links) }
  }
}

// Every loop is reported, perhaps from another of its rows.
proof fn reports_loop(links: [Link], faults: [Fault], rows: [Size]) {
  require has_just_the_loops(faults, links), is_loop(links, rows), rows.size <= 1 << 48
  claim any first in rows {
    starts_a_loop(faults, first) and every row in rows { first <= row }
  }

  prove rows.has(rows[0]) and arrange.is_on_loop(links, rows[0])

  if faults.first_where(fault => fault is :parent_loop(found) and found.has(rows[0]))
      is some(:parent_loop(found)) {
    arrange.loops_that_meet(links, rows, found, rows[0])
    arrange.loops_that_meet(links, found, rows, rows[0])
    prove rows.has(found[0]) and starts_a_loop(faults, found[0])
  }
}

proof fn reports_earliest(links: [Link], faults: [Fault], row: Int) {
  require has_just_the_loops(faults, links)
  claim starts_a_loop(faults, row) == repair_rules.is_earliest_on_loop(links, row)

  prove every rows: List<Size> {
    if is_loop(links, rows) and rows[0] == row and (every other in rows { row <= other }) {
      starts_a_loop(faults, row)
    }
  } by {
    reports_loop(links, faults, rows)
  }
}

proof fn cuts_every_loop(links: [Link], faults: [Fault], cut: [Link]) {
  require has_just_the_loops(faults, links), cut.size == links.size
  require every row, link in cut {
    link == if starts_a_loop(faults, row) { :root } else { links[row] }
  }

  claim arrange.has_no_loop(cut)

  prove every rows: List<Size> {
    if is_loop(cut, rows) { false }
  } by {
    prove is_loop(links, rows)
    reports_loop(links, faults, rows)
  }
}

// Putting rows under new roots makes no loop.
proof fn adds_no_loop(before: [Link], after: [Link]) {
  require arrange.has_no_loop(before), before.size <= after.size
  require every at, link in after {
    if at < before.size {
      link == before[at] or (link is :child_of(parent) and parent >= before.size)
    } else {
      link is :root
    }
  }

  claim arrange.has_no_loop(after)

  prove every rows: List<Size> {
    if is_loop(after, rows) { false }
  } by {
    prove every row in rows { row < before.size }
    prove is_loop(before, rows)
  }
}

// Whether `known` has just each slot, by its link and its last key.
spec fn finds_slots<K: Key + Copy>(
  known: Map<(Link, K), Size>,
  links: [Link],
  names: [List<K>],
) -> Bool {
  links.size == names.size
    and (every slot, name in names {
      name.size > 0 and known.get((links[slot], name[name.size - 1])) == slot
    })
    and every step, slot in known {
      slot < names.size and links[slot] == step.0 and names[slot].last() == some(step.1)
    }
}

// A path has a slot just if its parent's slot and its last key lead to one.
proof fn finds_slot<K: Key + Copy>(
  known: Map<(Link, K), Size>,
  links: [Link],
  names: [List<K>],
  link: Link,
  name: [K],
) {
  require repair_rules.are_linked_by_name(links, names), finds_slots(known, links, names)
  require name.size > 0, repair_rules.is_link_to(link, names, name[..name.size - 1])
  claim if known.get((link, name[name.size - 1])) is some(slot) {
    slot < names.size and names[slot] == name
  } else {
    every other in names { other != name }
  }
}

// If a path has a slot, so do its ancestors.
proof fn has_prefix<K: Equal>(links: [Link], names: [List<K>], path: [K], prefix: [K]) {
  require repair_rules.are_linked_by_name(links, names)
  decreases path.size
  claim if prefix.size > 0
      and repair_rules.passes_through(path, prefix)
      and (any name in names { name == path }) {
    any name in names { name == prefix }
  }

  if path.size > prefix.size and prefix.size > 0 {
    has_prefix(links, names, path[..path.size - 1], prefix)
  }
}

proof fn path_plan_is_harmless<K: Equal>(plan: Plan<K>, names: [List<K>], paths: [List<K>]) {
  require repair_rules.is_plan_by_path(plan, names, paths)
  claim plan.is_for(paths.size)
  claim repair_rules.has_each_row_once(plan, paths.size)
  claim repair_rules.keeps_sound_parents(plan, rules.links_by_path(paths))

  arrange.ranks_rule_out_loops(plan.links, names.map(name => name.size))

  // A stand-in's child is the next step on the path of the row that first needs it.
  prove every at, slot in plan.slots {
    if slot is :stand_in(_, _) {
      any link in plan.links { link is :child_of(parent) and parent == at }
    }
  } by {
    if slot is :stand_in(_, row) {
      size = names[at].size
      prove paths[row].size > size
      next = paths[row][..size + 1]
      has_prefix(plan.links, names, paths[row], next)
      prove next[..size] == names[at]
    }
  }
}
