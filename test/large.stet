// Runs a million rows through each conversion, in the shapes that would be slowest or deepest, and
// prints the times. Work that grew with the square of the rows would take hours.
import random
import tree_rows { Outline }

const size = 1_000_000

data Node { key: Int, children: List<Node> }
data Row { key: Int, parent: Int? }

fn check(holds: Bool, what: Str) {
  if not holds { panic("wrong: {what}") }
}

fn timed<E>(name: Str, work: fn() fails E) fails E {
  start = Clock.monotonic()
  work()
  elapsed = Clock.monotonic() - start
  Console.print("{name}: {elapsed.ms()} ms")

  // This is far above the usual time, so that a slow machine passes.
  check(elapsed < 30s, "{name} isn't close to linear")
}

fn rows_by(parent_of: fn(Int) -> Int?) -> List<Row> {
  List.filled_by(size, key => Row { key, parent: parent_of(key) })
}

fn read_rows(rows: [Row]) -> Outline<Row> {
  tree_rows.from_parent_rows(rows, row => row.key, row => row.parent)
}

// Keys and depths in reading order describe trees exactly, and can be compared without recursion.
fn shape(roots: [Node]) -> List<(Int, Size)> {
  tree_rows
    .from_trees(roots, node => node.children)
    .to_depth_rows((node, depth) => (node.key, depth))
}

fn round_trips(name: Str, rows: [Row], with_paths: Bool) {
  roots: List<Node> = read_rows(rows).to_trees((row, children) => Node { key: row.key, children })
  expected = shape(roots)
  check(expected.size == size, "{name} lost rows")

  timed("{name}, by parent keys", () => {
    outline = tree_rows.from_trees(roots, node => node.children)
    flat = outline.to_parent_rows(node => node.key, (node, parent) => Row { key: node.key, parent })
    back: List<Node> = read_rows(flat).to_trees((row, children) => Node { key: row.key, children })
    check(shape(back) == expected, name)
  })

  timed("{name}, by depths", () => {
    flat = shape(roots)
    outline = tree_rows.from_depth_rows(flat, row => row.0, row => row.1)
    back: List<Node> = outline.to_trees((row, children) => Node { key: row.0, children })
    check(shape(back) == expected, name)
  })

  if not with_paths { return }
  timed("{name}, by paths", () => {
    outline = tree_rows.from_trees(roots, node => node.children)
    flat = outline.to_path_rows(node => node.key, (node, path) => (node.key, path))
    paths = tree_rows.from_path_rows(flat, row => row.1)
    back: List<Node> = paths.to_trees((row, children) => Node { key: row.0, children })
    check(shape(back) == expected, name)
  })
}

fn faulty(name: Str, rows: [Row], fault_count: Int, left_out_count: Int) {
  timed(name, () => {
    found = tree_rows.salvage_parent_rows(rows, row => row.key, row => row.parent)
    check(found.faults.size == fault_count and found.left_out.size == left_out_count, name)
  })
}

fn main() {
  var rng = random.new(1)
  var shuffled = rows_by(key => if key > 0 { rng.below(key) } else { none })
  rng.shuffle(edit shuffled)
  round_trips("a random tree", shuffled, with_paths: true)
  round_trips("one parent", rows_by(key => if key > 0 { 0 } else { none }), with_paths: true)
  round_trips("only roots", rows_by(_ => none), with_paths: true)

  // This chain's paths would hold 500 billion keys.
  round_trips("a chain", rows_by(key => if key > 0 { key - 1 } else { none }), with_paths: false)

  faulty("one loop", rows_by(key => (key + 1) % size), 1, size)
  faulty("a chain under a loop", rows_by(key => max(key - 1, 0)), 1, size)
  faulty("a chain under an orphan", rows_by(key => key + 1), 1, size)
  faulty("only loops", rows_by(key => key), size, size)
  faulty("only orphans", rows_by(_ => -1), size, size)
  faulty("one key", List.filled(size, Row { key: 0, parent: none }), 1, size - 1)

  timed("only skipped depths", () => {
    depths = List.filled_by(size, at => 2 * min(at, size - at) + 2)
    found = tree_rows.salvage_unkeyed_depth_rows(depths, depth => depth)
    check(found.faults.size == size, "skipped depths")
  })
}
