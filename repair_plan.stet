// Plans a repair, by working out where each row and stand-in goes. Like linking.stet, this only
// deals in rows' positions, and repair.stet then puts the rows themselves in place.

part proofs/repair_plan

import ./arrange { Link, are_trees, is_loop }
import ./key_index { is_first_row }
import ./linking
import ./repair_rules
import ./rules

// A row's position, or a stand-in's key and the position of the earliest kept row that needs it.
pub type Slot<K> = row(Size) | stand_in(K, Size)

// There's a link for each slot, and `:child_of` names another slot.
pub data Plan<K> { row_count: Size, slots: List<Slot<K>>, links: List<Link>, left_out: List<Size> }
  where every slot in slots {
    if slot is :row(row) { row < row_count }
  }

pub fn Slot.position<K>(self) -> Size {
  match self {
    :row(row) | :stand_in(_, row) => row
  }
}

// Each row has the slot at its own position, and the stand-ins come after them all.
pub fn by_parent_key<K: Key + Copy>(keys: [K], parent_keys: [K?]) -> Plan<K> {
  require parent_keys.size == keys.size
  claim result.row_count == keys.size
  claim result.makes_trees()
  claim repair_rules.is_plan_by_key(result, keys, parent_keys)
  claim repair_rules.has_each_row_once(result, keys.size)
  claim repair_rules.keeps_sound_parents(result, rules.links_by_key(keys, parent_keys))

  var links = cut_loops(linking.by_parent_key(keys, parent_keys).links)
  spec before = links
  firsts = key_index.first_row_of_each(keys)
  var slots = List.filled_by(keys.size, row => Slot<K>.row(row))
  var stand_ins = Map<K, Size>(), left_out = List<Size>()
  for row in 0..keys.size {
    invariant keys.size <= slots.size <= keys.size + row and links.size == slots.size
    invariant every at in 0..keys.size { slots[at] == :row(at) }
    invariant every at in keys.size..slots.size {
      slots[at] is :stand_in(key, first)
        and first < row
        and links[at] is :root
        and links[first] == :child_of(at)
        and stand_ins.get(key) == at
        and repair_rules.is_first_to_need(keys, parent_keys, key, first)
    }

    invariant every key, at in stand_ins {
      keys.size <= at < slots.size and slots[at] is :stand_in(own, _) and own == key
    }

    invariant every at in 0..keys.size {
      if at < row
          and is_first_row(keys, at)
          and parent_keys[at] is some(key)
          and rules.is_missing(keys, some(key)) {
        stand_ins.get(key) is some(slot) and links[at] == :child_of(slot)
      } else {
        links[at] == before[at]
      }
    }

    if firsts[row] != row {
      left_out.push(row)
    } else if links[row] is :detached and parent_keys[row] is some(missing) {
      slot = stand_ins.get_or_insert(missing, slots.size)
      if slot == slots.size {
        slots.push(:stand_in(missing, row))
        links.push(:root)
      }

      links[row] = :child_of(slot)
    }
  }

  proof adds_no_loop(before, links)
  plan = Plan { row_count: keys.size, slots, links, left_out }
  proof key_plan_is_harmless(plan, keys, parent_keys)
  plan
}

// Makes a root of the earliest row of each loop.
fn cut_loops(links: [Link]) -> List<Link> {
  proved require arrange.parents_exist(links)
  claim result.size == links.size
  claim result == repair_rules.without_loops(links)
  claim arrange.has_no_loop(result)

  loops = arrange.loops(links, List.filled_by(links.size, row => Size(row)))
  var cut = copy links
  for done, rows in loops {
    invariant cut.size == links.size and every row, link in cut {
      link == if starts_a_loop(loops[..done], row) { :root } else { links[row] }
    }

    cut[rows[0]] = :root
  }

  prove every row in 0..links.size {
    starts_a_loop(loops, row) == repair_rules.is_earliest_on_loop(links, row)
  } by {
    finds_earliest(links, loops, row)
  }

  proof cuts_every_loop(links, loops, cut)
  cut
}

// Gives a slot to each path that a row has or passes through. It's a stand-in until a row turns up
// for it.
pub fn by_path<K: Key + Copy>(paths: [List<K>]) -> Plan<K> {
  claim result.row_count == paths.size
  claim result.makes_trees()
  claim any names: List<List<K>> { repair_rules.is_plan_by_path(result, names, paths) }
  claim repair_rules.has_each_row_once(result, paths.size)
  claim repair_rules.keeps_sound_parents(result, rules.links_by_path(paths))

  var slots = List<Slot<K>>(), links = List<Link>(), left_out = List<Size>()

  // A slot is found by its parent and its last key. Looking up each ancestor by its whole path
  // would take work that grows with the square of a path's size.
  var known = Map<(Link, K), Size>()
  spec var names = paths[..0]
  for row, path in paths {
    invariant repair_rules.are_linked_by_name(links, names) and finds_slots(known, links, names)
    invariant repair_rules.fit_names(slots, names, paths, row)
    invariant repair_rules.have_slots(names, paths, row)
    invariant repair_rules.are_left_out_by_path(left_out, paths, row)

    var link = Link.root
    for level, key in path {
      invariant repair_rules.are_linked_by_name(links, names) and finds_slots(known, links, names)
      invariant repair_rules.fit_names(slots, names, paths, row)
      invariant repair_rules.have_slots(names, paths, row)
      invariant repair_rules.is_link_to(link, names, path[..level])

      spec name = path[..level + 1]
      prove name[..level] == path[..level]
      proof finds_slot(known, links, names, link, name)
      slot = known.get_or_insert((link, key), slots.size)
      if slot == slots.size {
        prove every earlier in 0..row { not repair_rules.passes_through(paths[earlier], name) } by {
          has_prefix(links, names, paths[earlier], name)
        }

        spec names = names + [name]
        slots.push(:stand_in(key, row))
        links.push(link)
      }

      link = :child_of(slot)
    }

    if link is :child_of(own) and slots[own] is :stand_in(_, _) {
      slots[own] = :row(row)
    } else {
      left_out.push(row)
    }
  }

  plan = Plan { row_count: paths.size, slots, links, left_out }
  proof path_plan_is_harmless(plan, names, paths)
  plan
}

// Links the rows whose depths are faulty too, so that none is detached.
pub fn by_depth(depths: [Int]) -> List<Link> {
  claim result.size == depths.size
  claim result == repair_rules.links_by_depth(depths)
  claim every row, link in result {
    link is :root or (link is :child_of(parent) and parent < row)
  }

  claim are_trees(result)

  linked = linking.by_depth(depths)
  var links = copy linked.links
  for done, fault in linked.faults {
    invariant every row, link in links {
      link == repair_rules.links_by_depth(depths)[row] or any at in done..linked.faults.size {
        rules.is_depth_fault(linked.faults[at], depths, row)
      }
    }

    if fault is :skipped_depth(row, some(above)) {
      links[row] = :child_of(above)
    } else if fault is :skipped_depth(row, none) | :negative_depth(row) {
      links[row] = :root
    }
  }

  proof arrange.ranks_rule_out_loops(links, range_list(0, links.size))
  links
}

// Detaches each later duplicate, and gives its children to the first row with its key.
pub fn by_depth_with_keys<K: Key + Copy>(depths: [Int], keys: [K]) -> List<Link> {
  require keys.size == depths.size
  claim result.size == depths.size
  claim result == repair_rules.links_by_depth_and_key(depths, keys)
  claim every row, link in result { (link is :detached) != is_first_row(keys, row) }
  claim are_trees(result) by {
    arrange.ranks_rule_out_loops(result, range_list(0, result.size))
  }

  var links = by_depth(depths)
  firsts = key_index.first_row_of_each(keys)
  for row in 0..links.size {
    if firsts[row] != row {
      links[row] = :detached
    } else if links[row] is :child_of(above) {
      links[row] = :child_of(firsts[above])
    }
  }

  links
}

// Whether its links form trees, in which each stand-in has a child.
internal spec fn Plan.makes_trees<K>(self) -> Bool {
  @links.size == @slots.size and are_trees(@links) and every at, slot in @slots {
    if slot is :stand_in(_, _) {
      any link in @links { link is :child_of(parent) and parent == at }
    }
  }
}

// An older name for makes_trees, which importers' claims may use. Nothing in the package does.
pub spec fn Plan.is_sound<K>(self) -> Bool { @makes_trees() }
