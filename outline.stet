// The form that every conversion passes through: a forest's items in reading order, each with its
// depth. The parts in outline/ walk trees into it, and build trees and write rows from it. None of
// that recurses, so the depth of a tree costs memory and not stack.

part outline/walking, outline/building, outline/writing
part proofs/outline, proofs/walking, proofs/building, proofs/writing

import ./arrange { Link, Place }
import ./faults { Faulty, Unwritable }
import ./key_index
import ./path_text { Separator }
import ./pending { Pending, Siblings, at_depth }
import ./rules { row_above }
import ./tree_rows { Looped }

// An item is a node of a tree, or a row. A root has depth 0.
pub data Entry<Item> { item: read Item, depth: Size }

// Each entry is followed by its descendants, and then by its next sibling. An Outline borrows its
// items from the trees or rows that it was made from.
pub type Outline<Item> { pub readonly entries: List<Entry<Item>> }
  claim skips_no_depth(@entries, entry => entry.depth)

pub fn of_places<Row>(rows: [Row], places: [Place]) -> Outline<Row> {
  from rows
  proved require every place in places { place.row < rows.size }
  proved require skips_no_depth(places, place => place.depth)
  claim result.lists(rows, places)

  var entries = List<Entry<Row>>()
  for place in places {
    entries.push(Entry { item: rows[place.row], depth: place.depth })
  }

  Outline { entries }
}

// The claims are written in these terms. Each part adds those that are only about its own job.

// Whether the items start at a root, and go down by at most one level at a time.
pub spec fn skips_no_depth<T>(items: [T], depth_of: fn(T) -> Size) -> Bool {
  every at, item in items {
    depth_of(item) <= if at == 0 { 0 } else { depth_of(items[at - 1]) + 1 }
  }
}

// The depth of a child of the last entry.
spec fn deepest_next<Item>(entries: [Entry<Item>]) -> Int {
  if entries.is_empty() { 0 } else { entries[entries.size - 1].depth + 1 }
}

pub spec fn Outline.depths<Item>(self) -> [Int] { @entries.map(entry => Int(entry.depth)) }

// An entry's parent is the nearest earlier one that's shallower.
pub spec fn Outline.parent_of<Item>(self, at: Int) -> Int? {
  require 0 <= at < @entries.size

  row_above(@depths(), at)
}

// Whether each entry has the row and the depth of its place.
pub spec fn Outline.lists<Row>(self, rows: [Row], places: [Place]) -> Bool {
  @entries.size == places.size and every at, place in places {
    place.row < rows.size
      and identical(@entries[at].item, rows[place.row])
      and @entries[at].depth == place.depth
  }
}

// Whether it has every row once, under the parent that `links` gives it, and with siblings in row
// order.
pub spec fn Outline.follows<Row>(self, rows: [Row], links: [Link]) -> Bool {
  any places: List<Place> {
    @lists(rows, places)
      and arrange.is_reading_order(places, links)
      and every row in 0..rows.size { arrange.is_placed(places, row) }
  }
}

// Whether it has the roots and all their descendants, each once, under the parent that `links`
// gives it and with siblings in row order, and `left_out` has just the other rows, in order.
internal spec fn Outline.follows_apart_from<Row>(
  self,
  left_out: [Size],
  rows: [Row],
  links: [Link],
) -> Bool {
  arrange.is_ascending(left_out)
    and (every row in left_out { row < rows.size })
    and any places: List<Place> {
      @lists(rows, places)
        and arrange.is_reading_order(places, links)
        and every row in 0..rows.size { left_out.has(row) != arrange.is_placed(places, row) }
    }
}

pub spec fn Outline.keys<Item, K>(self, key_of: fn(Item) -> K) -> [K] {
  @entries.map(entry => key_of(entry.item))
}

// An entry's path is its parent's, and then its own key.
pub spec fn Outline.path_to<Item, K: Exact>(self, keys: [K], at: Int) -> [K] {
  require 0 <= at < @entries.size and keys.size == @entries.size
  decreases at
  claim 1 <= result.size <= at + 1

  if @parent_of(at) is some(parent) { @path_to(keys, parent) + [keys[at]] } else { [keys[at]] }
}

// Pairs each key with its entry's parent, so two of these are equal if siblings share a key.
pub spec fn Outline.with_parents<Item, K: Exact>(self, keys: [K]) -> [(Int?, K)] {
  require keys.size == @entries.size

  range_list(0, keys.size).map(at => (@parent_of(at), keys[at]))
}

pub spec fn Outline.items<Item>(self) -> [Item] { @entries.map(entry => entry.item) }

// Given a value for each entry, returns those of the entries that have this parent, in order.
pub spec fn Outline.under<Item, T>(self, parent: Int?, values: [T]) -> [T] {
  require values.size == @entries.size
  claim result.size <= values.size
  claim identical(result, family(parent, @with_parents(values))) by {
    under_is_family(self, parent, values, values.size)
  }

  range_list(0, values.size).filter(at => @parent_of(at) == parent).map(at => values[at])
}
