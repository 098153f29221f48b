// Lemmas about the rules.

part of rules

proof fn duplicate_is_unsound<K: Equal + Exact>(fault: Fault, keys: [K]) {
  claim if is_duplicate_fault(fault, keys) { not are_unique(keys) }
}

proof fn fault_is_unsound<K: Equal + Exact>(fault: Fault, keys: [K], parent_keys: [K?]) {
  require parent_keys.size == keys.size
  claim if is_key_fault(fault, keys, parent_keys) { not are_sound_by_key(keys, parent_keys) }

  links = links_by_key(keys, parent_keys)
  if fault is :parent_loop(rows) and is_loop(links, rows) {
    prove rows.has(rows[0]) and rows[0] < keys.size
  }
}

// Rows with sound depths are in reading order already. If the first few are in place, any row that
// came before the next one could be neither deeper nor shallower, so it would be a later sibling.
pub proof fn stay_in_order(depths: [Int], places: [Place], end: Int) {
  require are_sound_by_depth(depths), arrange.is_reading_order(places, links_by_depth(depths))
  require 0 <= end <= depths.size <= 1 << 48
  decreases end
  claim end <= places.size
    and every at in 0..end { places[at].row == at and places[at].depth == depths[at] }

  if end > 0 {
    stay_in_order(depths, places, end - 1)
    has_depth_link(depths, end - 1)
  }
}

pub proof fn has_depth_link(depths: [Int], row: Int) {
  require are_sound_by_depth(depths), 0 <= row < depths.size <= 1 << 48

  spec link = links_by_depth(depths)[row]
  claim if row_above(depths, row) is some(above) {
    link is :child_of(parent) and parent == above and depths[above] + 1 == depths[row]
  } else {
    link is :root and depths[row] == 0
  }
}
