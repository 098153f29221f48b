// Lemmas about mending links.

part of mending

spec fn starts_a_loop(faults: [Fault], row: Int) -> Bool {
  any fault in faults { fault is :parent_loop(rows) and rows[0] == row }
}

spec fn has_just_the_loops(faults: [Fault], links: [Link]) -> Bool {
  rules.reports_loops(faults, links) and every fault in faults {
    if fault is :parent_loop(_) { rules.is_loop_fault(fault, links) }
  }
}

// Every loop is reported, perhaps from another of its rows.
proof fn reports_loop(links: [Link], faults: [Fault], rows: [Size]) {
  require has_just_the_loops(faults, links), is_loop(links, rows), rows.size <= 1 << 48
  claim any first in rows {
    starts_a_loop(faults, first) and every row in rows { first <= row }
  }

  prove rows.has(rows[0]) and arrange.is_on_loop(links, rows[0])

  if faults.first_where(fault => fault is :parent_loop(found) and found.has(rows[0]))
      is some(:parent_loop(found)) {
    arrange.loops_that_meet(links, rows, found, rows[0])
    arrange.loops_that_meet(links, found, rows, rows[0])
    prove rows.has(found[0]) and starts_a_loop(faults, found[0])
  }
}

proof fn reports_earliest(links: [Link], faults: [Fault], row: Int) {
  require has_just_the_loops(faults, links)
  claim starts_a_loop(faults, row) == repair_rules.is_earliest_on_loop(links, row)

  prove every rows: List<Size> {
    if is_loop(links, rows) and rows[0] == row and (every other in rows { row <= other }) {
      starts_a_loop(faults, row)
    }
  } by {
    reports_loop(links, faults, rows)
  }
}

proof fn cuts_every_loop(links: [Link], faults: [Fault], cut: [Link]) {
  require has_just_the_loops(faults, links), cut.size == links.size
  require every row, link in cut {
    link == if starts_a_loop(faults, row) { :root } else { links[row] }
  }

  claim arrange.has_no_loop(cut)

  prove every rows: List<Size> {
    if is_loop(cut, rows) { false }
  } by {
    prove is_loop(links, rows)
    reports_loop(links, faults, rows)
  }
}

// Putting rows under new roots makes no loop.
proof fn adds_no_loop(before: [Link], after: [Link]) {
  require arrange.has_no_loop(before), before.size <= after.size
  require every at, link in after {
    if at < before.size {
      link == before[at] or (link is :child_of(parent) and parent >= before.size)
    } else {
      link is :root
    }
  }

  claim arrange.has_no_loop(after)

  prove every rows: List<Size> {
    if is_loop(after, rows) { false }
  } by {
    prove every row in rows { row < before.size }
    prove is_loop(before, rows)
  }
}
