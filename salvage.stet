// Sorts linked rows into those that make trees and those that don't.

import ./arrange
import ./faults { Fault, Faulty }
import ./linking { Linked }
import ./outline { Outline }

// Each row is either in `sound` or in `left_out`.
pub data Salvage<Row> {
  // The roots and their descendants, apart from faulty rows and everything under them.
  sound: Outline<Row>,
  // Every fault, ordered by their first rows.
  faults: List<Fault>,
  // The positions of the other rows, in order.
  left_out: List<Size>,
}

pub fn of_rows<Row>(rows: [Row], linked: Linked) -> Salvage<Row> {
  from rows
  proved require linked.links.size == rows.size
  claim result.is_accounted_for(rows.size)
  claim every fault in linked.faults { result.faults.has(fault) }

  places = arrange.reading_order(linked.links)
  left_out = arrange.left_out(rows.size, places)
  var found = copy linked.faults
  for each in arrange.loops(linked.links, left_out) { found.push(:parent_loop(each)) }
  Salvage { sound: outline.of_places(rows, places), faults: faults.in_order(found), left_out }
}

// Returns the outline of all the rows, or fails if there was any fault.
pub fn whole<Row>(take salvage: Salvage<Row>) -> Outline<Row> fails Faulty {
  claim succeeds == (old salvage).faults.is_empty()

  if not salvage.faults.is_empty() { fail Faulty { faults: salvage.faults } }
  salvage.sound
}

// Whether the sound rows and those left out add up to all the rows, and none is left out without a
// fault.
pub spec fn Salvage.is_accounted_for(self, row_count: Int) -> Bool {
  @sound.entries.size + @left_out.size == row_count
    and (@left_out.is_empty() or not @faults.is_empty())
}
