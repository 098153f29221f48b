// Sorts linked rows into those that make trees and those that don't.

import ./arrange { Link }
import ./faults { Fault, Faulty }
import ./linking { Linked }
import ./outline { Outline }
import ./rules

// Each row is either in `sound` or in `left_out`.
pub data Salvage<Row> {
  // The roots and their descendants, apart from faulty rows and everything under them.
  sound: Outline<Row>,
  // Every fault, ordered by their first rows.
  faults: List<Fault>,
  // The positions of the other rows, in order.
  left_out: List<Size>,
}

pub fn of_rows<Row>(rows: [Row], linked: Linked) -> Salvage<Row> {
  from rows
  proved require linked.links.size == rows.size
  claim result.is_accounted_for(rows.size)
  claim result.follows(rows, linked.links)
  claim if result.left_out.is_empty() { result.sound.follows(rows, linked.links) }
  claim every fault in linked.faults { result.faults.has(fault) }
  claim every fault in result.faults {
    linked.faults.has(fault) or rules.is_loop_fault(fault, linked.links)
  }

  claim rules.reports_loops(result.faults, linked.links)
  claim faults.are_in_order(result.faults) and faults.are_distinct(result.faults)

  places = arrange.reading_order(linked.links)
  left_out = arrange.left_out(rows.size, places)
  prove every row in 0..rows.size {
    if arrange.is_on_loop(linked.links, row) { left_out.has(row) }
  } by {
    arrange.loop_has_no_place(linked.links, places, row)
  }

  var found = copy linked.faults
  loops = arrange.loops(linked.links, left_out)
  for each in loops { found.push(:parent_loop(each)) }
  prove every each in loops { found.has(:parent_loop(each)) }
  prove rules.reports_loops(found, linked.links)
  Salvage { sound: outline.of_places(rows, places), faults: faults.in_order(found), left_out }
}

// Returns the faults for a repair to report, which have to be the very same as a salvage's. Loops
// are found among the rows that a salvage leaves out, so that's most of its work anyway. A shortcut
// would need a proof that it agrees, which an importer's shorter search may not find.
pub fn faults_of<Row>(rows: [Row], linked: Linked) -> List<Fault> {
  proved require linked.links.size == rows.size

  of_rows(rows, linked).faults
}

// Returns the outline of all the rows, or fails if there was any fault.
pub fn whole<Row>(take salvage: Salvage<Row>) -> Outline<Row> fails Faulty {
  claim succeeds == (old salvage).faults.is_empty()
  claim if fails Faulty { faults: found } { found == (old salvage).faults }

  if not salvage.faults.is_empty() { fail Faulty { faults: salvage.faults } }
  salvage.sound
}

// Whether the sound rows and those left out add up to all the rows, and none is left out without a
// fault.
pub spec fn Salvage.is_accounted_for(self, row_count: Int) -> Bool {
  @sound.entries.size + @left_out.size == row_count
    and (@left_out.is_empty() or not @faults.is_empty())
}

// Whether `sound` follows the links, and `left_out` has just the rows that it lacks.
pub spec fn Salvage.follows<Row>(self, rows: [Row], links: [Link]) -> Bool {
  @sound.follows_apart_from(@left_out, rows, links)
}
