// Sorts linked rows into those that make trees and those that don't.

import ./arrange { Link, Place }
import ./faults { Fault, Faulty }
import ./linking { Linked }
import ./outline { Outline }

// Each row is either in `sound` or in `left_out`.
pub data Salvage<Row> {
  // The roots and their descendants, apart from faulty rows and everything under them.
  sound: Outline<Row>,
  // Every fault, ordered by their first rows.
  faults: List<Fault>,
  // The positions of the other rows, in order.
  left_out: List<Size>,
}

pub fn of_rows<Row>(rows: [Row], linked: Linked) -> Salvage<Row> {
  from rows
  proved require linked.links.size == rows.size
  claim result.is_accounted_for(rows.size)
  claim result.follows(rows, linked.links)
  claim if result.left_out.is_empty() { result.sound.follows(rows, linked.links) }
  claim every fault in linked.faults { result.faults.has(fault) }

  places = arrange.reading_order(linked.links)
  left_out = arrange.left_out(rows.size, places)
  var found = copy linked.faults
  for each in arrange.loops(linked.links, left_out) { found.push(:parent_loop(each)) }
  Salvage { sound: outline.of_places(rows, places), faults: faults.in_order(found), left_out }
}

// Returns the outline of all the rows, or fails if there was any fault.
pub fn whole<Row>(take salvage: Salvage<Row>) -> Outline<Row> fails Faulty {
  claim succeeds == (old salvage).faults.is_empty()

  if not salvage.faults.is_empty() { fail Faulty { faults: salvage.faults } }
  salvage.sound
}

// Whether the sound rows and those left out add up to all the rows, and none is left out without a
// fault.
pub spec fn Salvage.is_accounted_for(self, row_count: Int) -> Bool {
  @sound.entries.size + @left_out.size == row_count
    and (@left_out.is_empty() or not @faults.is_empty())
}

// Whether `sound` has the roots and all their descendants, each once, under the parent that `links`
// gives it and with siblings in row order, and `left_out` has just the other rows, in order.
pub spec fn Salvage.follows<Row>(self, rows: [Row], links: [Link]) -> Bool {
  arrange.is_ascending(@left_out)
    and (every row in @left_out { row < rows.size })
    and any places: List<Place> {
      @sound.lists(rows, places)
        and arrange.is_reading_order(places, links)
        and every row in 0..rows.size { @left_out.has(row) != arrange.is_placed(places, row) }
    }
}
