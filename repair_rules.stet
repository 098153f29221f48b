// What a repair makes of each form of rows. As with rules.stet, the claims are written in these
// terms, none of this runs, and it calls none of the code that it judges.

import ./arrange { Link }
import ./key_index { is_first_row }
import ./rules { link_to, row_above }

// Rows with depths.

pub spec fn links_by_depth(depths: [Int]) -> [Link] {
  claim keeps_sound_links(rules.links_by_depth(depths), result)

  range_list(0, depths.size).map(row => {
    if depths[row] > 0 and row_above(depths, row) is some(above) {
      link_to(above)
    } else {
      Link.root
    }
  })
}

pub spec fn links_by_depth_and_key<K: Equal + Exact>(depths: [Int], keys: [K]) -> [Link] {
  require keys.size == depths.size
  claim keeps_sound_links(rules.links_by_depth_and_key(depths, keys), result)

  range_list(0, depths.size).map(row => {
    if not is_first_row(keys, row) { return Link.detached }
    if depths[row] > 0 and row_above(depths, row) is some(above) {
      link_to(keys.find(keys[above]))
    } else {
      Link.root
    }
  })
}

// Whether every root is still a root, and every row still has its parent unless that was detached.
spec fn keeps_sound_links(before: [Link], after: [Link]) -> Bool {
  after.size == before.size and every row, link in before {
    if link is :root or (link is :child_of(parent) and before.get(parent) != :detached) {
      after[row] == link
    }
  }
}

// Every form.

pub spec fn are_later_duplicates<K: Equal + Exact>(rows: [Size], keys: [K]) -> Bool {
  arrange.is_ascending(rows)
    and (every row in rows { row < keys.size })
    and every row in 0..keys.size { rows.has(row) != is_first_row(keys, row) }
}
