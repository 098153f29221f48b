// Works out where a repair puts each row. Like linking.stet, this only deals in rows' positions.

import ./arrange { Link }
import ./key_index
import ./linking

// Links the rows whose depths are faulty too, so that none is detached.
pub fn by_depth(depths: [Int]) -> List<Link> {
  linked = linking.by_depth(depths)
  var links = copy linked.links
  for fault in linked.faults {
    if fault is :skipped_depth(row, some(above)) {
      links[row] = :child_of(above)
    } else if fault is :skipped_depth(row, none) | :negative_depth(row) {
      links[row] = :root
    }
  }

  links
}

// Detaches each later duplicate, and gives its children to the first row with its key.
pub fn by_depth_with_keys<K: Key + Copy>(depths: [Int], keys: [K]) -> List<Link> {
  require keys.size == depths.size

  links = by_depth(depths)
  firsts = key_index.first_row_of_each(keys)
  List.filled_by(links.size, row => {
    if firsts[row] != row { return Link.detached }
    if links[row] is :child_of(above) { Link.child_of(firsts[above]) } else { Link.root }
  })
}
