// Puts rows in reading order, given each one's parent. This only deals in rows' positions, so it's
// the same for every form of row.

part proofs/arrange

// Where a row belongs. A detached row has a fault, so it has no place in the trees.
pub type Link = root | child_of(Size) | detached

// `row` is the position of a link. That's a row's own position, unless the links are a Plan's.
pub data Place { row: Size, depth: Size }

// A Plan has a link for each slot, so its places name slots, and the claims about them say so. The
// field keeps its name since importers can use it.
internal spec fn Place.slot(self) -> Size { @row }

// Each row's children, and the roots, as linked lists in row order.
type Families { first_root: Size?, first_child: List<Size?>, next_sibling: List<Size?> }

fn families_of(links: [Link]) -> Families {
  proved require parents_exist(links)
  claim result.first_child.size == links.size and result.next_sibling.size == links.size
  claim is_first(result.first_root, links, :root, 0)
  claim every row in 0..links.size { is_first(result.first_child[row], links, :child_of(row), 0) }
  claim every row, link in links {
    link is :detached or is_first(result.next_sibling[row], links, link, row + 1)
  }

  var first_root: Size? = none
  var first_child = List<Size?>.filled(links.size, none)
  var next_sibling = List<Size?>.filled(links.size, none)
  for row, link in reverse links {
    invariant every parent in 0..links.size {
      is_first(first_child[parent], links, :child_of(parent), row)
    }

    match link {
      :root => next_sibling[row] = replace(edit first_root, row)
      :child_of(parent) => next_sibling[row] = replace(edit first_child[parent], row)
      :detached => {}
    }
  }

  Families { first_root, first_child, next_sibling }
}

// Returns the roots and their descendants, depth first.
pub fn reading_order(links: [Link]) -> List<Place> {
  proved require parents_exist(links)
  claim terminates
  claim every place in result { place.row < links.size }
  claim has_no_repeats(result)
  claim is_under_parents(result, links)
  claim has_siblings_in_order(result, links)
  claim is_complete(result, links)

  families = families_of(links)
  var places = List<Place>(), ancestors = List<Size>(), next = families.first_root
  spec var visits = List.filled(links.size, Visit.waiting)
  spec var position = List.filled(links.size, 0)
  loop {
    // The rows that have been visited are just those in `places`, and `position` says where.
    invariant visits.size == links.size and position.size == links.size
    invariant every at, place in places {
      place.row < links.size and visits[place.row] != :waiting and position[place.row] == at
    }

    invariant every row in 0..links.size {
      visits[row] == :waiting
        or (0 <= position[row] < places.size and places[position[row]].row == row)
    }

    // The open rows are just the ancestors, each of which is the parent of the next.
    invariant every depth, row in ancestors {
      row < links.size
        and visits[row] == :open
        and places[position[row]].depth == depth
        and links[row] == link_at(ancestors, depth)
    }

    invariant every row in 0..links.size {
      if visits[row] == :open {
        places[position[row]].depth < ancestors.size
          and ancestors[places[position[row]].depth] == row
      }
    }

    invariant every depth, row in ancestors {
      every at in position[row] + 1..places.size { places[at].depth > depth }
    }

    invariant follows_parents(visits, links)
    invariant follows_siblings(visits, links)
    invariant is_next(next, visits, links, link_at(ancestors, ancestors.size))

    // A row is placed right under the last ancestor, which is its parent.
    invariant is_under_parents(places, links)
    decreases 2 * visits.count(visit => visit == :waiting) + ancestors.size

    if next is some(row) {
      spec visits[row] = :open
      spec position[row] = places.size
      places.push(Place { row, depth: ancestors.size })
      ancestors.push(row)
      next = families.first_child[row]
    } else {
      finished = ancestors.pop() else return places
      spec visits[finished] = :closed
      next = families.next_sibling[finished]
    }
  }
}

// Like reading_order, but siblings are ordered by their ranks.
pub fn ranked_reading_order(links: [Link], ranks: [Size]) -> List<Place> {
  proved require parents_exist(links) and ranks.size == links.size
  claim terminates
  claim has_no_repeats(result)
  claim is_under_parents(result, links)
  claim has_siblings_by_rank(result, links, ranks)
  claim is_complete(result, links)

  // The rows are numbered again in order of rank, and get their own numbers back at the end.
  var pairs = List.filled_by(links.size, row => (ranks[row], Size(row)))
  pairs.sort_by_int(pair => pair.0)
  by_rank = pairs.map(pair => pair.1)
  var numbers = List<Size>.filled(links.size, 0)
  prove by_rank.size == links.size and every row in by_rank { row < links.size }
  prove by_rank.all_distinct(row => row)
  for number, row in by_rank {
    invariant numbers.size == links.size
      and every earlier in 0..number { numbers[by_rank[earlier]] == earlier }

    numbers[row] = number
  }

  // Each numbering undoes the other.
  prove every row, number in numbers { number < links.size and by_rank[number] == row }
  sorted_links = by_rank.map(row => renumbered(links[row], numbers))
  places = reading_order(sorted_links)
  ranked = places.map(place => Place { row: by_rank[place.row], depth: place.depth })
  prove every at in 0..by_rank.size {
    every earlier in 0..at { ranks[by_rank[earlier]] <= ranks[by_rank[at]] }
  }

  ranked
}

fn renumbered(link: Link, numbers: [Size]) -> Link {
  require if link is :child_of(parent) { parent < numbers.size }

  if link is :child_of(parent) { :child_of(numbers[parent]) } else { link }
}

// Returns the rows that have no place, in order.
pub fn left_out(row_count: Size, places: [Place]) -> List<Size> {
  proved require has_no_repeats(places) and every place in places { place.row < row_count }
  claim every row in result { row < row_count and not is_placed(places, row) }
  claim every row in 0..row_count { is_placed(places, row) or result.has(row) }
  claim result.size + places.size == row_count
  claim is_ascending(result)

  var has_place = List.filled(row_count, false), rows = List<Size>()
  for done, place in places {
    // No row has two places, so each place marks a new one.
    invariant has_place.size == row_count and has_place.count(has => not has) == row_count - done
    invariant every row, has in has_place { has == is_placed(places[..done], row) }

    has_place[place.row] = true
  }

  for row, has in has_place {
    invariant rows.size == has_place[..row].count(each => not each)

    if not has { rows.push(row) }
  }

  rows
}

// Returns each loop that the rows in `starts` lead to. A loop begins with its earliest row, and
// each of its rows is followed by its parent.
pub fn loops(links: [Link], starts: [Size]) -> List<List<Size>> {
  proved require parents_exist(links) and every start in starts { start < links.size }
  claim terminates
  claim every rows in result { is_loop(links, rows) }
  claim every rows in result { is_from_earliest(rows) }
  claim result.all_distinct(rows => rows)
  claim every start in starts {
    if is_on_loop(links, start) { is_in_any(result, start) }
  }

  claim if not starts.is_empty() and never_reach_a_top(links, starts) { not result.is_empty() }

  // A climb stops at any row that has been reached before, so no row is climbed through twice.
  var is_reached = List.filled(links.size, false), found = List<List<Size>>()
  for done, start in starts {
    // If no row leads to a root or a detached row, the very first climb has to meet its own trail.
    invariant if done == 0 {
      every has in is_reached { not has }
    } else {
      not found.is_empty() or not never_reach_a_top(links, starts)
    }

    // Of the rows that are on loops, those that have been reached are just those that were found.
    invariant is_reached.size == links.size
    invariant every rows in found { is_loop(links, rows) and is_from_earliest(rows) }
    invariant every rows in found {
      every row in rows { is_reached[row] }
    }

    invariant every row, has in is_reached {
      if has and is_on_loop(links, row) { is_in_any(found, row) }
    }

    invariant every row in starts[..done] { is_reached[row] or links[row] is not :child_of(_) }

    spec was_reached = is_reached
    var row = start, trail = List<Size>()
    while not is_reached[row] and links[row] is :child_of(parent) {
      invariant climbs(links, trail, row)
      invariant is_reached.size == links.size and trail.all_distinct(each => each)
      invariant every at, has in is_reached { has == (was_reached[at] or trail.has(at)) }
      invariant every each in trail { not was_reached[each] }
      invariant row == start or is_reached[start]
      invariant if never_reach_a_top(links, starts) { starts.has(row) }
      decreases is_reached.count(has => not has)

      is_reached[row] = true
      trail.push(row)
      row = parent
    }

    // A row of the trail can only be on a loop if the climb has met its own trail above that row.
    prove every at, each in trail {
      if is_on_loop(links, each) { trail.find(row) is some(met) and trail[met..].has(each) }
    } by {
      ends_on_loop(links, trail, row, at)
      if trail.find(row) is some(met) {
        shares_loop(links, trail, row, at, trail[met..])
      } else {
        prove is_in_any(found, row)
        if found.first_where(rows => rows.has(row)) is some(rows) {
          shares_loop(links, trail, row, at, rows)
        }
      }
    }

    if trail.find(row) is some(at) { found.push(earliest_first(trail.split_off(at))) }
  }

  found
}

fn earliest_first(take rows: List<Size>) -> List<Size> {
  if rows.find_min_by(row => row) is some(at) { rows.rotate_left(at) }
  rows
}

// The claims above are written in these terms.

pub spec fn parents_exist(links: [Link]) -> Bool {
  every link in links {
    if link is :child_of(parent) { parent < links.size }
  }
}

// Whether `found` is the first row from `start` on that has this link, or none if there isn't one.
spec fn is_first(found: Size?, links: [Link], link: Link, start: Int) -> Bool {
  (if found is some(row) { start <= row < links.size and links[row] == link })
    and every row, other in links {
      if start <= row and other == link { found is some(first) and first <= row }
    }
}

pub spec fn is_ascending(rows: [Size]) -> Bool {
  every at in 1..rows.size { rows[at - 1] < rows[at] }
}

// Whether these are the places of the roots and all their descendants, each under its parent and
// after its earlier siblings.
pub spec fn is_reading_order(places: [Place], links: [Link]) -> Bool {
  has_no_repeats(places)
    and is_under_parents(places, links)
    and has_siblings_in_order(places, links)
    and is_complete(places, links)
}

pub spec fn is_placed(places: [Place], row: Int) -> Bool {
  any place in places { place.row == row }
}

pub spec fn has_no_repeats(places: [Place]) -> Bool {
  every at in 0..places.size {
    every earlier in 0..at { places[earlier].row != places[at].row }
  }
}

// In an outline, an item's parent is the nearest earlier one that's shallower.
pub spec fn is_parent_place(places: [Place], above: Int, at: Int) -> Bool {
  0 <= above < at < places.size
    and places[above].depth + 1 == places[at].depth
    and every between in above + 1..at { places[between].depth > places[above].depth }
}

pub spec fn is_under_parents(places: [Place], links: [Link]) -> Bool {
  every at, place in places {
    place.row < links.size and match links[place.row] {
      :root => place.depth == 0
      :child_of(parent) => any above in 0..at {
        places[above].row == parent and is_parent_place(places, above, at)
      }
      :detached => false
    }
  }
}

pub spec fn has_siblings_in_order(places: [Place], links: [Link]) -> Bool {
  every at in 0..places.size {
    every earlier in 0..at {
      if links.get(places[earlier].row) == links.get(places[at].row) {
        places[earlier].row < places[at].row
      }
    }
  }
}

pub spec fn has_siblings_by_rank(places: [Place], links: [Link], ranks: [Size]) -> Bool {
  (every place in places { place.row < ranks.size }) and every at in 0..places.size {
    every earlier in 0..at {
      if links.get(places[earlier].row) == links.get(places[at].row) {
        ranks[places[earlier].row] <= ranks[places[at].row]
      }
    }
  }
}

// Every root has a place, and so does every child of a row that has one.
pub spec fn is_complete(places: [Place], links: [Link]) -> Bool {
  every row, link in links {
    if link is :root or (link is :child_of(parent) and is_placed(places, parent)) {
      is_placed(places, row)
    }
  }
}

// Whether each of these rows has the next as its parent, and the last has `end`.
spec fn climbs(links: [Link], rows: [Size], end: Size) -> Bool {
  every at, row in rows {
    row < links.size and links[row] == :child_of(rows.get(at + 1) else end)
  }
}

pub spec fn is_loop(links: [Link], rows: [Size]) -> Bool {
  rows.size > 0 and climbs(links, rows, rows[0])
}

pub spec fn is_on_loop(links: [Link], row: Int) -> Bool {
  opaque
  any rows: List<Size> { is_loop(links, rows) and rows.has(row) }
}

pub spec fn has_no_loop(links: [Link]) -> Bool {
  every rows: List<Size> { not is_loop(links, rows) }
}

// Whether each row that isn't detached has a root above it, or is one.
pub spec fn are_trees(links: [Link]) -> Bool {
  has_no_loop(links) and every link in links {
    if link is :child_of(parent) { parent < links.size and links[parent] is not :detached }
  }
}

// Whether the first of these rows is the earliest, and none is listed twice.
pub spec fn is_from_earliest(rows: [Size]) -> Bool {
  rows.all_distinct(row => row) and every row in rows { rows[0] <= row }
}

pub spec fn is_in_any(groups: [List<Size>], row: Int) -> Bool {
  any rows in groups { rows.has(row) }
}

// Whether each of these rows has another of them as its parent.
pub spec fn never_reach_a_top(links: [Link], rows: [Size]) -> Bool {
  every row in rows {
    row < links.size and links[row] is :child_of(parent) and rows.has(parent)
  }
}

// A row is open while its descendants are being placed.
type Visit = waiting | open | closed

// The link of the rows that belong at this depth, below these ancestors.
spec fn link_at(ancestors: [Size], depth: Int) -> Link {
  if 0 < depth <= ancestors.size { :child_of(ancestors[depth - 1]) } else { :root }
}

// A row is visited while its parent is open.
spec fn follows_parents(visits: [Visit], links: [Link]) -> Bool {
  visits.size == links.size and every row, link in links {
    if link is :child_of(parent) and parent < links.size and visits[parent] != :open {
      visits[row] == visits[parent]
    }
  }
}

// A row waits until its earlier siblings are closed.
spec fn follows_siblings(visits: [Visit], links: [Link]) -> Bool {
  visits.size == links.size and every row in 0..links.size {
    every earlier in 0..row {
      if links[earlier] == links[row] and visits[row] != :waiting { visits[earlier] == :closed }
    }
  }
}

// Whether `next` is the first row with this link that isn't closed, and is still waiting.
spec fn is_next(next: Size?, visits: [Visit], links: [Link], link: Link) -> Bool {
  visits.size == links.size
    and (if next is some(row) {
      row < links.size and links[row] == link and visits[row] == :waiting
    })
    and every row, other in links {
      if other == link and visits[row] != :closed { next is some(first) and first <= row }
    }
}
