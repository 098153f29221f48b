// Lemmas about links and places.

part of arrange

// A row on a loop has a parent, which is on that loop too.
proof fn parent_is_on_loop(links: [Link], rows: [Size], row: Int) {
  require is_loop(links, rows), rows.has(row)
  claim 0 <= row < links.size and links[row] is :child_of(parent) and rows.has(parent)

  if rows.find(row) is some(at) { prove rows.has(rows.get(at + 1) else rows[0]) }
}

// Rows that include each one's parent have either all of a loop or none of it.
proof fn has_whole_loop(links: [Link], closed: [Size], rows: [Size], row: Int) {
  require never_reach_a_top(links, closed), is_loop(links, rows), rows.has(row), closed.has(row)
  claim every other in rows { closed.has(other) }

  if rows.find(row) is some(at) {
    follows_loop(links, closed, rows, at, rows.size - 1)
    prove closed.has(rows[0])
    follows_loop(links, closed, rows, 0, rows.size - 1)
  }
}

proof fn follows_loop(links: [Link], closed: [Size], rows: [Size], first: Int, last: Int) {
  require never_reach_a_top(links, closed), is_loop(links, rows)
  require 0 <= first <= last < rows.size, closed.has(rows[first])
  decreases last
  claim every at in first..=last { closed.has(rows[at]) }

  if first < last { follows_loop(links, closed, rows, first, last - 1) }
}

// A climb that passes through a loop stays on it.
proof fn stays_on_loop(links: [Link], trail: [Size], end: Size, rows: [Size], at: Int) {
  require climbs(links, trail, end), is_loop(links, rows)
  require 0 <= at < trail.size, rows.has(trail[at])
  decreases trail.size - at
  claim rows.has(end)

  parent_is_on_loop(links, rows, trail[at])
  if at + 1 < trail.size { stays_on_loop(links, trail, end, rows, at + 1) }
}

// If a climb passes through a row that's on a loop, it ends on a loop, and any loop through its end
// has that row too.
proof fn ends_on_loop(links: [Link], trail: [Size], end: Size, at: Int) {
  require climbs(links, trail, end), 0 <= at < trail.size, is_on_loop(links, trail[at])
  claim is_on_loop(links, end) and end < links.size and links[end] is :child_of(_)

  prove every rows: List<Size> {
    if is_loop(links, rows) and rows.has(trail[at]) {
      is_on_loop(links, end) and end < links.size and links[end] is :child_of(_)
    }
  } by {
    stays_on_loop(links, trail, end, rows, at)
    parent_is_on_loop(links, rows, end)
  }
}

proof fn shares_loop(links: [Link], trail: [Size], end: Size, at: Int, found: [Size]) {
  require climbs(links, trail, end), 0 <= at < trail.size, is_on_loop(links, trail[at])
  require is_loop(links, found), found.has(end)
  claim found.has(trail[at])

  prove every row in found {
    row < links.size and links[row] is :child_of(parent) and found.has(parent)
  } by {
    parent_is_on_loop(links, found, row)
  }

  prove every rows: List<Size> {
    if is_loop(links, rows) and rows.has(trail[at]) { found.has(trail[at]) }
  } by {
    stays_on_loop(links, trail, end, rows, at)
    has_whole_loop(links, found, rows, end)
  }
}
