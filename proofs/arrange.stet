// Lemmas about links and places.

part of arrange

// Rows that include each one's parent have either all of a loop or none of it.
proof fn has_whole_loop(links: [Link], closed: [Size], rows: [Size], row: Int) {
  require never_reach_a_top(links, closed), is_loop(links, rows), rows.has(row), closed.has(row)
  claim every other in rows { closed.has(other) }

  if rows.find(row) is some(at) {
    follows_loop(links, closed, rows, at, rows.size - 1)
    prove closed.has(rows[0])
  }
}

// Two loops that share a row share them all.
pub proof fn loops_that_meet(links: [Link], one: [Size], other: [Size], row: Int) {
  require is_loop(links, one), is_loop(links, other), one.has(row), other.has(row)
  claim every each in other { one.has(each) }

  has_whole_loop(links, one, other, row)
}

proof fn follows_loop(links: [Link], closed: [Size], rows: [Size], first: Int, last: Int) {
  require never_reach_a_top(links, closed), is_loop(links, rows)
  require 0 <= first <= last < rows.size, closed.has(rows[first])
  decreases last
  claim every at in first..=last { closed.has(rows[at]) }

  if first < last { follows_loop(links, closed, rows, first, last - 1) }
}

// A climb that passes through a loop stays on it.
proof fn stays_on_loop(links: [Link], trail: [Size], end: Size, rows: [Size], at: Int) {
  require climbs(links, trail, end), is_loop(links, rows)
  require 0 <= at < trail.size, rows.has(trail[at])
  decreases trail.size - at
  claim rows.has(end)

  if at + 1 < trail.size { stays_on_loop(links, trail, end, rows, at + 1) }
}

// If a climb passes through a row that's on a loop, it ends on a loop, and any loop through its end
// has that row too.
proof fn ends_on_loop(links: [Link], trail: [Size], end: Size, at: Int) {
  require climbs(links, trail, end), 0 <= at < trail.size, is_on_loop(links, trail[at])
  claim is_on_loop(links, end) and end < links.size and links[end] is :child_of(_)

  prove every rows: List<Size> {
    if is_loop(links, rows) and rows.has(trail[at]) {
      is_on_loop(links, end) and end < links.size and links[end] is :child_of(_)
    }
  } by {
    stays_on_loop(links, trail, end, rows, at)
  }
}

proof fn shares_loop(links: [Link], trail: [Size], end: Size, at: Int, found: [Size]) {
  require climbs(links, trail, end), 0 <= at < trail.size, is_on_loop(links, trail[at])
  require is_loop(links, found), found.has(end)
  claim found.has(trail[at])

  prove every rows: List<Size> {
    if is_loop(links, rows) and rows.has(trail[at]) { found.has(trail[at]) }
  } by {
    stays_on_loop(links, trail, end, rows, at)
    has_whole_loop(links, found, rows, end)
  }
}

// Each row's parent is placed before it, so a row on a loop never is.
pub proof fn loop_has_no_place(links: [Link], places: [Place], row: Int) {
  require is_under_parents(places, links), is_on_loop(links, row)
  claim not is_placed(places, row)

  prove every rows: List<Size> {
    if is_loop(links, rows) and rows.has(row) { not is_placed(places, row) }
  } by {
    none_placed_before(links, places, rows, places.size)
  }
}

proof fn none_placed_before(links: [Link], places: [Place], rows: [Size], end: Int) {
  require is_under_parents(places, links), is_loop(links, rows), 0 <= end <= places.size
  decreases end
  claim every at in 0..end { not rows.has(places[at].row) }

  if end > 0 { none_placed_before(links, places, rows, end - 1) }
}

// There's no loop if each row ranks above its parent.
pub proof fn ranks_rule_out_loops(links: [Link], ranks: [Int]) {
  require ranks.size == links.size
  require every row, link in links {
    if link is :child_of(parent) { parent < links.size and ranks[parent] < ranks[row] }
  }

  claim has_no_loop(links)
}

pub proof fn trees_are_placed(links: [Link], places: [Place]) {
  require are_trees(links), links.size <= 1 << 48
  require is_complete(places, links), is_under_parents(places, links)
  claim every row, link in links { is_placed(places, row) == (link is not :detached) } by {
    if link is not :detached { climb_is_placed(links, places, [], Size(row)) }
  }
}

// With no loop, a climb never meets its own trail, so it has to end at a root.
proof fn climb_is_placed(links: [Link], places: [Place], trail: [Size], row: Size) {
  require are_trees(links), links.size <= 1 << 48, is_complete(places, links)
  require row < links.size, links[row] is not :detached
  require climbs(links, trail, row), trail.all_distinct(each => each)
  decreases links.size - trail.size
  claim is_placed(places, row)

  pigeonhole_in_range(trail, each => each, 0, links.size)
  if trail.find(row) is some(at) {
    prove is_loop(links, trail[at..])
  } else if links[row] is :child_of(parent) {
    climb_is_placed(links, places, trail + [row], parent)
  }
}

// A place whose row has a child that's placed is followed by a deeper one.
pub proof fn parent_is_no_leaf(links: [Link], places: [Place], at: Int, child: Int) {
  require has_no_repeats(places), is_under_parents(places, links), is_complete(places, links)
  require 0 <= at < places.size, 0 <= child < links.size, links[child] == :child_of(places[at].row)
  claim at + 1 < places.size and places[at + 1].depth > places[at].depth
}
