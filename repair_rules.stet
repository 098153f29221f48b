// What a repair makes of each form of rows. As with rules.stet, the claims are written in these
// terms, none of this runs, and it calls none of the code that it judges.

import ./arrange { Link }
import ./key_index { is_first_row }
import ./repair_plan { Plan, Slot }
import ./rules { is_missing, link_to, row_above }

// Rows with parent keys.

// Whether the rows have the first slots, and each missing parent has one of the others, as a root.
pub spec fn is_plan_by_key<K: Equal>(plan: Plan<K>, keys: [K], parent_keys: [K?]) -> Bool {
  require parent_keys.size == keys.size

  keys.size <= plan.slots.size
    and plan.links.size == plan.slots.size
    and are_later_duplicates(plan.left_out, keys)
    and (every row in 0..keys.size {
      plan.slots[row] is :row(own)
        and own == row
        and if is_first_row(keys, row) and is_missing(keys, parent_keys[row]) {
          plan.links[row] is :child_of(slot)
            and plan.slots.get(slot) is some(:stand_in(key, _))
            and parent_keys[row] == some(key)
        } else {
          plan.links[row] == without_loops(rules.links_by_key(keys, parent_keys))[row]
        }
    })
    and every slot in keys.size..plan.slots.size {
      plan.slots[slot] is :stand_in(key, first)
        and plan.links[slot] is :root
        and is_first_to_need(keys, parent_keys, key, first)
        and every other in keys.size..slot {
          plan.slots[other] is :stand_in(other_key, _) and other_key != key
        }
    }
}

// Whether no row has this key, and `row` is the earliest kept row that names it as its parent.
pub spec fn is_first_to_need<K: Equal + Exact>(
  keys: [K],
  parent_keys: [K?],
  key: K,
  row: Int,
) -> Bool {
  parent_keys.size == keys.size
    and is_missing(keys, some(key))
    and is_first_row(keys, row)
    and parent_keys[row] == some(key)
    and every earlier in 0..row {
      not is_first_row(keys, earlier) or parent_keys[earlier] != some(key)
    }
}

pub spec fn without_loops(links: [Link]) -> [Link] {
  range_list(0, links.size)
    .map(row => if is_earliest_on_loop(links, row) { Link.root } else { links[row] })
}

pub spec fn is_earliest_on_loop(links: [Link], row: Int) -> Bool {
  opaque
  any rows: List<Size> {
    arrange.is_loop(links, rows) and rows[0] == row and every other in rows { row <= other }
  }
}

// Rows with paths.

// Whether each kept row has a slot, and so does each missing ancestor of one. `names` has each
// slot's whole path.
pub spec fn is_plan_by_path<K: Equal>(plan: Plan<K>, names: [List<K>], paths: [List<K>]) -> Bool {
  are_linked_by_name(plan.links, names)
    and fit_names(plan.slots, names, paths, paths.size)
    and have_slots(names, paths, paths.size)
    and are_left_out_by_path(plan.left_out, paths, paths.size)
}

// Whether each slot has a path of its own, and is under the one that has it without the last key.
pub spec fn are_linked_by_name<K: Equal>(links: [Link], names: [List<K>]) -> Bool {
  links.size == names.size and every slot, name in names {
    name.size > 0
      and is_first_row(names, slot)
      and is_link_to(links[slot], names, name[..name.size - 1])
  }
}

pub spec fn is_link_to<K: Equal>(link: Link, names: [List<K>], parent: [K]) -> Bool {
  match link {
    :root => parent.is_empty()
    :child_of(slot) => slot < names.size and names[slot] == parent
    :detached => false
  }
}

// Whether each slot is the first row with its path, or if no row before `end` has that path, a
// stand-in for the first row that passes through it.
pub spec fn fit_names<K: Equal>(
  slots: [Slot<K>],
  names: [List<K>],
  paths: [List<K>],
  end: Int,
) -> Bool {
  slots.size == names.size and end <= paths.size and every at, slot in slots {
    match slot {
      :row(row) => row < end and is_first_row(paths, row) and paths[row] == names[at]
      :stand_in(key, row) => names[at].last() == some(key)
        and (every other in 0..end { paths[other] != names[at] })
        and is_first_row(paths, row)
        and passes_through(paths[row], names[at])
        and every earlier in 0..row { not passes_through(paths[earlier], names[at]) }
    }
  }
}

pub spec fn passes_through<K: Equal>(path: [K], prefix: [K]) -> Bool {
  prefix.size <= path.size and path[..prefix.size] == prefix
}

// Whether each row before `end` has a slot with its path, unless that's empty.
pub spec fn have_slots<K: Equal>(names: [List<K>], paths: [List<K>], end: Int) -> Bool {
  end <= paths.size and every row in 0..end {
    paths[row].is_empty() or any name in names { name == paths[row] }
  }
}

// Whether these are the rows before `end` that are empty or later duplicates, in order.
pub spec fn are_left_out_by_path<K: Equal>(rows: [Size], paths: [List<K>], end: Int) -> Bool {
  end <= paths.size
    and arrange.is_ascending(rows)
    and (every row in rows { row < end })
    and every row in 0..end {
      rows.has(row) == (paths[row].is_empty() or not is_first_row(paths, row))
    }
}

// Rows with depths.

pub spec fn links_by_depth(depths: [Int]) -> [Link] {
  claim keeps_sound_links(rules.links_by_depth(depths), result)

  range_list(0, depths.size).map(row => {
    if depths[row] > 0 and row_above(depths, row) is some(above) {
      link_to(above)
    } else {
      Link.root
    }
  })
}

pub spec fn links_by_depth_and_key<K: Equal + Exact>(depths: [Int], keys: [K]) -> [Link] {
  require keys.size == depths.size
  claim keeps_sound_links(rules.links_by_depth_and_key(depths, keys), result)

  range_list(0, depths.size).map(row => {
    if not is_first_row(keys, row) { return Link.detached }
    if depths[row] > 0 and row_above(depths, row) is some(above) {
      link_to(keys.find(keys[above]))
    } else {
      Link.root
    }
  })
}

// Whether every root is still a root, and every row still has its parent unless that was detached.
spec fn keeps_sound_links(before: [Link], after: [Link]) -> Bool {
  after.size == before.size and every row, link in before {
    if link is :root or (link is :child_of(parent) and before.get(parent) != :detached) {
      after[row] == link
    }
  }
}

// The harm that a plan must never do, in any form.

// Whether each row is either left out, or has just one slot that isn't detached.
pub spec fn has_each_row_once<K>(plan: Plan<K>, row_count: Int) -> Bool {
  plan.links.size == plan.slots.size
    and (every row in 0..row_count {
      plan.left_out.has(row) != any at, slot in plan.slots {
        slot is :row(own) and own == row and plan.links[at] is not :detached
      }
    })
    and every at, slot in plan.slots {
      if slot is :row(row) {
        every earlier in 0..at { not (plan.slots[earlier] is :row(other) and other == row) }
      }
    }
}

// Whether each row that `before` neither detaches nor puts on a loop is kept, with the same parent.
pub spec fn keeps_sound_parents<K>(plan: Plan<K>, before: [Link]) -> Bool {
  plan.links.size == plan.slots.size
    and (every row in plan.left_out { before.get(row) == :detached })
    and every at, slot in plan.slots {
      if slot is :row(row) and row < before.size and not arrange.is_on_loop(before, row) {
        match before[row] {
          :root => plan.links[at] is :root
          :child_of(parent) => plan.links[at] is :child_of(above)
            and plan.slots.get(above) is some(:row(own))
            and own == parent
          :detached => true
        }
      }
    }
}

// Every form.

pub spec fn are_later_duplicates<K: Equal + Exact>(rows: [Size], keys: [K]) -> Bool {
  arrange.is_ascending(rows)
    and (every row in rows { row < keys.size })
    and every row in 0..keys.size { rows.has(row) != is_first_row(keys, row) }
}
