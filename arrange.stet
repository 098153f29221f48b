// Puts rows in reading order, given each one's parent. This only deals in rows' positions, so it's
// the same for every form of row.

// Where a row belongs. A detached row has a fault, so it has no place in the trees.
pub type Link = root | child_of(Size) | detached

pub data Place { row: Size, depth: Size }

// Each row's children, and the roots, as linked lists in row order.
type Families { first_root: Size?, first_child: List<Size?>, next_sibling: List<Size?> }

fn families_of(links: [Link]) -> Families {
  var first_root: Size? = none
  var first_child = List<Size?>.filled(links.size, none)
  var next_sibling = List<Size?>.filled(links.size, none)
  for row, link in reverse links {
    match link {
      :root => next_sibling[row] = replace(edit first_root, row)
      :child_of(parent) => next_sibling[row] = replace(edit first_child[parent], row)
      :detached => {}
    }
  }

  Families { first_root, first_child, next_sibling }
}

// Returns the roots and their descendants, depth first.
pub fn reading_order(links: [Link]) -> List<Place> {
  families = families_of(links)
  var places = List<Place>(), ancestors = List<Size>(), next = families.first_root
  loop {
    if next is some(row) {
      places.push(Place { row, depth: ancestors.size })
      ancestors.push(row)
      next = families.first_child[row]
    } else {
      finished = ancestors.pop() else return places
      next = families.next_sibling[finished]
    }
  }
}

// Returns the rows that have no place, in order.
pub fn left_out(row_count: Size, places: [Place]) -> List<Size> {
  var is_placed = List.filled(row_count, false), rows = List<Size>()
  for place in places { is_placed[place.row] = true }
  for row in 0..row_count {
    if not is_placed[row] { rows.push(row) }
  }

  rows
}

// Returns each loop that the rows in `starts` lead to. A loop begins with its earliest row, and
// each of its rows is followed by its parent.
pub fn loops(links: [Link], starts: [Size]) -> List<List<Size>> {
  // A climb stops at any row that has been reached before, so no row is climbed through twice.
  var is_reached = List.filled(links.size, false), found = List<List<Size>>()
  for start in starts {
    var row = start, trail = List<Size>()
    while not is_reached[row] and links[row] is :child_of(parent) {
      is_reached[row] = true
      trail.push(row)
      row = parent
    }

    if trail.find(row) is some(at) { found.push(earliest_first(trail.split_off(at))) }
  }

  found
}

fn earliest_first(take rows: List<Size>) -> List<Size> {
  if rows.find_min_by(row => row) is some(at) { rows.rotate_left(at) }
  rows
}
