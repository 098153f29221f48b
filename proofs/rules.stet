// Lemmas about the rules.

part of rules

proof fn duplicate_is_unsound<K: Equal + Exact>(fault: Fault, keys: [K]) {
  claim if is_duplicate_fault(fault, keys) { not are_unique(keys) }

  if is_duplicate_fault(fault, keys) and fault is :duplicate(rows) {
    prove rows[1] < keys.size and not is_first_row(keys, rows[1])
  }
}

proof fn fault_is_unsound<K: Equal + Exact>(fault: Fault, keys: [K], parent_keys: [K?]) {
  require parent_keys.size == keys.size
  claim if is_key_fault(fault, keys, parent_keys) { not are_sound_by_key(keys, parent_keys) }

  duplicate_is_unsound(fault, keys)
  links = links_by_key(keys, parent_keys)
  if fault is :parent_loop(rows) and is_loop(links, rows) {
    prove rows.has(rows[0]) and rows[0] < keys.size
    prove is_on_loop(links, rows[0]) by { unfold is_on_loop(links, rows[0]) }
  }
}

// Rows with sound depths are in reading order already.
pub proof fn stay_in_order(depths: [Int], places: [Place], end: Int) {
  require are_sound_by_depth(depths), arrange.is_reading_order(places, links_by_depth(depths))
  require 0 <= end <= depths.size <= 1 << 48
  decreases end
  claim end <= places.size
    and every at in 0..end { places[at].row == at and places[at].depth == depths[at] }

  if end > 0 {
    stay_in_order(depths, places, end - 1)
    has_depth_link(depths, end - 1)
    prove arrange.is_placed(places, end - 1)
    if places.find_where(place => place.row == end - 1) is some(at) {
      prove at >= end - 1
      keeps_depth(depths, places, end - 1, at)
      if at > end - 1 { is_never_overtaken(depths, places, end - 1, at) }
    }
  }
}

pub proof fn has_depth_link(depths: [Int], row: Int) {
  require are_sound_by_depth(depths), 0 <= row < depths.size <= 1 << 48

  spec link = links_by_depth(depths)[row]
  claim if row_above(depths, row) is some(above) {
    link is :child_of(parent) and parent == above and depths[above] + 1 == depths[row]
  } else {
    link is :root and depths[row] == 0
  }

  prove not has_bad_depth(depths, row)
  if row_above(depths, row) is some(above) { prove not has_bad_depth(depths, above) }
}

// A row whose parent is among the first `done`, which are where they were, has its own depth.
proof fn keeps_depth(depths: [Int], places: [Place], done: Int, at: Int) {
  require are_sound_by_depth(depths), arrange.is_reading_order(places, links_by_depth(depths))
  require 0 <= done <= at < places.size, done <= depths.size <= 1 << 48
  require every each in 0..done {
    places[each].row == each and places[each].depth == depths[each]
  }

  spec row = places[at].row

  require row < depths.size, (row_above(depths, row) else -1) < done

  claim places[at].depth == depths[row]
  claim if row_above(depths, row) is some(above) { arrange.is_parent_place(places, above, at) }

  has_depth_link(depths, row)
}

// A row that came before the next one would be neither deeper nor shallower, so it would be a later
// sibling.
proof fn is_never_overtaken(depths: [Int], places: [Place], next: Int, at: Int) {
  require are_sound_by_depth(depths), arrange.is_reading_order(places, links_by_depth(depths))
  require 0 <= next <= at < places.size, next < depths.size <= 1 << 48, places[at].row == next
  require every each in 0..next {
    places[each].row == each and places[each].depth == depths[each]
  }

  claim at == next

  if at > next {
    other = places[next].row
    prove next < other < depths.size
    has_depth_link(depths, next)
    has_depth_link(depths, other)
    prove (row_above(depths, other) else -1) < next
    keeps_depth(depths, places, next, next)
    keeps_depth(depths, places, next, at)
    prove depths[other] >= depths[next]
    prove depths[next] >= depths[other]
    prove row_above(depths, other) == row_above(depths, next)
    prove links_by_depth(depths)[other] == links_by_depth(depths)[next]
  }
}
