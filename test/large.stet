// Runs a million rows through each conversion, in the shapes that would be slowest or deepest, and
// prints the times. Work that grew with the square of the rows would take hours.
import random
import tree_rows { Fault, Faulty, Looped, Outline, Repair, Salvage, Separator, Unwritable }

const size = 1_000_000

data Node { key: Int, children: List<Node> }
data Row { key: Int, parent: Int? }

fn check(holds: Bool, what: Str) {
  if not holds { panic("wrong: {what}") }
}

fn timed<E>(name: Str, work: fn() fails E) fails E {
  start = Clock.monotonic()
  work()
  elapsed = Clock.monotonic() - start
  Console.print("{name}: {elapsed.ms()} ms")

  // This is far above the usual time, so that a slow machine passes.
  check(elapsed < 30s, "{name} isn't close to linear")
}

fn rows_by(parent_of: fn(Int) -> Int?) -> List<Row> {
  List.filled_by(size, key => Row { key, parent: parent_of(key) })
}

// Each row is the parent of the next.
fn chain(row_count: Size) -> List<Row> {
  List.filled_by(row_count, key => Row { key, parent: if key > 0 { key - 1 } else { none } })
}

fn read_rows(rows: [Row]) -> Outline<Row> {
  tree_rows.from_parent_rows(rows, row => row.key, row => row.parent)
}

// Keys and depths in reading order describe trees exactly, and can be compared without recursion.
fn shape(roots: [Node]) -> List<(Int, Size)> {
  tree_rows
    .from_trees(roots, node => node.children)
    .to_depth_rows((node, depth) => (node.key, depth))
}

fn round_trips(name: Str, rows: [Row], with_paths: Bool) {
  roots: List<Node> = read_rows(rows).to_trees((row, children) => Node { key: row.key, children })
  expected = shape(roots)
  check(expected.size == rows.size, "{name} lost rows")

  timed("{name}, by parent keys", () => {
    outline = tree_rows.from_trees(roots, node => node.children)
    flat = outline.to_parent_rows(node => node.key, (node, parent) => Row { key: node.key, parent })
    back: List<Node> = read_rows(flat).to_trees((row, children) => Node { key: row.key, children })
    check(shape(back) == expected, name)
  })

  timed("{name}, by depths", () => {
    flat = shape(roots)
    outline = tree_rows.from_depth_rows(flat, row => row.0, row => row.1)
    back: List<Node> = outline.to_trees((row, children) => Node { key: row.0, children })
    check(shape(back) == expected, name)
  })

  if not with_paths { return }
  timed("{name}, by paths", () => {
    outline = tree_rows.from_trees(roots, node => node.children)
    flat = outline.to_path_rows(node => node.key, (node, path) => (node.key, path))
    paths = tree_rows.from_path_rows(flat, row => row.1)
    back: List<Node> = paths.to_trees((row, children) => Node { key: row.0, children })
    check(shape(back) == expected, name)
  })
}

fn check_counts<Item>(name: Str, found: Salvage<Item>, fault_count: Int, left_out_count: Int) {
  check(found.faults.size == fault_count and found.left_out.size == left_out_count, name)
}

fn faulty(name: Str, rows: [Row], fault_count: Int, left_out_count: Int) {
  timed(name, () => {
    found = tree_rows.salvage_parent_rows(rows, row => row.key, row => row.parent)
    check_counts(name, found, fault_count, left_out_count)
  })
}

// Each row is a key and a depth.
fn faulty_depths(name: Str, row_at: fn(Int) -> (Int, Int), fault_count: Int, left_out_count: Int) {
  rows = List.filled_by(size, row_at)
  timed(name, () => {
    found = tree_rows.salvage_depth_rows(rows, row => row.0, row => row.1)
    check_counts(name, found, fault_count, left_out_count)
  })
}

fn faulty_paths(name: Str, paths: [List<Int>], fault_count: Int, left_out_count: Int) {
  timed(name, () => {
    check_counts(
      name,
      tree_rows.salvage_path_rows(paths, path => path),
      fault_count,
      left_out_count,
    )
  })
}

fn repeated_depth_keys() {
  half = size / 2
  faulty_depths("roots with one key", _ => (0, 0), 1, size - 1)
  faulty_depths("a chain with one key", at => (0, at), 1, size - 1)
  faulty_depths("roots with each key twice", at => (at % half, 0), half, half)
  faulty_depths("a chain that repeats its keys", at => (at % half, at), half, half)
  faulty_depths("repeated keys at negative depths", at => (at / 2, -1 - at), size + half, size)
}

fn long_paths() {
  // These have 8 and 10 million keys in their paths.
  round_trips("a chain of long paths", chain(4000), with_paths: true)
  broom = List.filled_by(100_000, key => Row {
    key,
    parent: if key > 0 { min(key - 1, 99) } else { none },
  })

  round_trips("many long paths with one start", broom, with_paths: true)

  // Work that grew with the square of one path would take hours on these.
  faulty_paths("very long orphans", List.filled_by(8, at => List.filled(size, at)), 8, 8)
  faulty_paths("one very long path, repeated", List.filled(8, List.filled(size, 0)), 9, 8)

  // So would an index that only looked at some of a path's keys.
  count = 200_000
  for place in [0, 20, 39] {
    paths =
      List.filled_by(count, at => List.filled_by(40, step => if step == place { at } else { 0 }))
    faulty_paths("orphans that only differ at step {place}", paths, count, count)
  }
}

fn many_faulty_paths() {
  half = size / 2
  faulty_paths("only orphaned paths", List.filled_by(size, at => [at, at]), size, size)
  faulty_paths("only empty paths", List.filled(size, List<Int>()), size + 1, size)
  faulty_paths("one path", List.filled_by(size, _ => [0]), 1, size - 1)
  faulty_paths("each path twice", List.filled_by(size, at => [at % half]), half, half)
  under_orphan: List<List<Int>> =
    List.filled_by(size, at => if at == 0 { [0, 0] } else { [0, 0, at] })
  faulty_paths("paths under an orphan", under_orphan, 1, size)
}

// What a repair comes to, once it's written with depths.
data Repaired { items: Int, deepest: Int, faults: Int, left_out: Int = 0 }

fn summary<Item>(outline: Outline<Item>, faults: [Fault], left_out: [Size]) -> Repaired {
  depths = outline.to_depth_rows((_, depth) => Int(depth))
  Repaired {
    items: depths.size,
    deepest: depths.max() else 0,
    faults: faults.size,
    left_out: left_out.size,
  }
}

fn repaired(name: Str, rows: [Row], expected: Repaired) {
  timed("repairing {name}", () => {
    repair = tree_rows.repair_parent_rows(rows, row => row.key, row => row.parent)
    check(summary(repair.outline(), repair.faults, repair.left_out) == expected, name)
  })
}

fn repaired_paths(name: Str, paths: [List<Int>], expected: Repaired) {
  timed("repairing {name}", () => {
    repair = tree_rows.repair_path_rows(paths, path => path)
    check(summary(repair.outline(), repair.faults, repair.left_out) == expected, name)
  })
}

// Each row is a key and a depth.
fn repaired_depths(name: Str, row_at: fn(Int) -> (Int, Int), expected: Repaired) {
  rows = List.filled_by(size, row_at)
  timed("repairing {name}", () => {
    repair = tree_rows.repair_depth_rows(rows, row => row.0, row => row.1)
    check(summary(repair.outline(), repair.faults, repair.left_out) == expected, name)
  })
}

// Checks the repair of one row, whose path has `key_at` of each depth.
fn check_long_path<Item, K: Equal>(repair: Repair<Item, K>, key_at: fn(Int) -> K) {
  are_right = repair.outline().to_depth_rows((member, depth) => match member {
    :stand_in(key, row) => key == key_at(depth) and row == 0 and depth < size - 1
    :row(_) => depth == size - 1
  })

  check(are_right == List.filled(size, true), "a chain of stand-ins")
  check(repair.faults == [:orphan(0)] and repair.left_out.is_empty(), "one orphan")
}

fn one_long_path() {
  paths = [List.filled_by(size, at => at)]
  timed("repairing a path of a million keys", () => {
    check_long_path(tree_rows.repair_path_rows(paths, path => path), depth => depth)
  })

  texts = [List.filled_by(size, at => "{at}").join("/")]
  timed("repairing a text of a million keys", () => {
    check_long_path(tree_rows.repair_text_path_rows(texts, "/", text => text), depth => "{depth}")
  })
}

fn repairs() {
  half = size / 2
  repaired("one loop", rows_by(key => (key + 1) % size), Repaired {
    items: size,
    deepest: size - 1,
    faults: 1,
  })

  repaired("only loops", rows_by(key => key), Repaired { items: size, deepest: 0, faults: size })
  repaired("a chain under an orphan", rows_by(key => key + 1), Repaired {
    items: size + 1,
    deepest: size,
    faults: 1,
  })

  repaired("two orphans for each missing parent", rows_by(key => -1 - key % half), Repaired {
    items: size + half,
    deepest: 1,
    faults: size,
  })

  repaired("one key", List.filled(size, Row { key: 0, parent: -1 }), Repaired {
    items: 2,
    deepest: 1,
    faults: size + 1,
    left_out: size - 1,
  })

  repaired_depths("rising depths", at => (at, 2 * at + 1), Repaired {
    items: size,
    deepest: size - 1,
    faults: size,
  })

  repaired_depths("falling depths", at => (at, size - at), Repaired {
    items: size,
    deepest: 0,
    faults: size,
  })

  repaired_depths("a chain with each key twice", at => (at / 2, at), Repaired {
    items: half,
    deepest: half - 1,
    faults: half,
    left_out: half,
  })

  one_long_path()
  repaired_paths("one very long path, repeated", List.filled(8, List.filled(size, 0)), Repaired {
    items: size,
    deepest: size - 1,
    faults: 9,
    left_out: 7,
  })

  repaired_paths("only orphaned paths", List.filled_by(size, at => [at, 0]), Repaired {
    items: 2 * size,
    deepest: 1,
    faults: size,
  })

  repaired_paths(
    "folders after their files",
    List.filled_by(size, at => if at < half { [0, at, 0] } else { [0, size - 1 - at] }),
    Repaired { items: size + 1, deepest: 2, faults: half },
  )
}

// Returns the faults that `write` is refused with.
fn refusal(write: fn() -> List<Int> fails Faulty) -> List<Fault> {
  _ = write() catch Faulty { faults } { return faults }
  []
}

// Flattens siblings that share `key_count` keys between them.
fn refused(name: Str, key_count: Int) {
  keys = List.filled_by(size, at => at % key_count)
  outline = tree_rows.from_unkeyed_depth_rows(keys, _ => 0)
  expected = List.filled_by(key_count, key => {
    Fault.duplicate(List.filled_by(size / key_count, at => Size(key + at * key_count)))
  })

  timed("refusing {name}", () => {
    by_parents = refusal(() => outline.to_parent_rows(key => key, (key, _) => key))
    check(by_parents == expected, "{name}, by parent keys")
    by_paths = refusal(() => outline.to_path_rows(key => key, (key, _) => key))
    check(by_paths == expected, "{name}, by paths")
  })
}

// A report has to name every row, however many there are.
fn reported(name: Str, rows: [Row]) {
  faults = tree_rows.salvage_parent_rows(rows, row => row.key, row => row.parent).faults
  expected = List.filled_by(size, at => Size(at))
  timed("reporting {name}", () => {
    check(faults.flat_map(fault => fault.rows()) == expected, "the rows of {name}")
    text = "{Faulty { faults }}"
    numbers = text.words().filter_map(word => word.trim_suffix(",").to_int())
    check(numbers == expected.map(row => Int(row)), "the text of {name}")
  })
}

fn large_reports() {
  refused("one key", 1)
  refused("each key twice", size / 2)
  reported("only orphans", rows_by(_ => -1))
  reported("one loop", rows_by(key => (key + 1) % size))
  reported("one key", List.filled(size, Row { key: 0, parent: none }))
}

// The keys only differ in the middle, as URLs often do.
fn text_key(key: Int) -> Text {
  "https://example.com/forum/threads/{key}/comments/index.html"
}

fn text_keys(rows: [Row]) {
  outline = read_rows(rows)
  expected = outline.to_depth_rows((row, depth) => (row.key, depth))

  timed("text keys, by parent keys", () => {
    flat = outline.to_parent_rows(row => text_key(row.key), (row, parent) => (row.key, parent))
    back = tree_rows.from_parent_rows(flat, row => text_key(row.0), row => row.1)
    check(back.to_depth_rows((row, depth) => (row.0, depth)) == expected, "text parent keys")
  })

  timed("text keys, by depths", () => {
    back = tree_rows.from_depth_rows(expected, row => text_key(row.0), row => row.1)
    check(back.to_depth_rows((row, depth) => (row.0, depth)) == expected, "text keys with depths")
  })

  timed("text keys, by paths", () => {
    flat = outline.to_path_rows(row => text_key(row.key), (row, path) => (row.key, path))
    back = tree_rows.from_path_rows(flat, row => row.1)
    check(back.to_depth_rows((row, depth) => (row.0, depth)) == expected, "text paths")
  })
}

fn text_round_trip(name: Str, rows: [Row], separator: Separator) {
  outline = read_rows(rows)
  expected = outline.to_depth_rows((row, depth) => (row.key, depth))
  timed("{name}, by paths as texts", () => {
    flat = outline.to_text_path_rows(separator, row => "{row.key}", (row, text) => (row.key, text))
    back = tree_rows.from_text_path_rows(flat, separator, row => row.1)
    check(back.to_depth_rows((row, depth) => (row.0, depth)) == expected, name)
  })
}

// Returns the entries that are refused, when these keys are written as one chain.
fn unwritable(keys: [Text], separator: Separator) -> List<Size> {
  depths = List.filled_by(keys.size, at => at)
  outline = tree_rows.from_unkeyed_depth_rows(depths, depth => depth)
  _ = outline.to_text_path_rows(
    separator,
    at => keys[at],
    (_, text) => text,
  ) catch Unwritable { entries } {
    return entries
  }

  []
}

fn text_paths(shuffled: [Row]) {
  text_round_trip("a random tree", shuffled, " > ")
  text_round_trip("a chain of long paths", chain(4000), "/")

  // A search that compared the whole separator at each place would take hours on these.
  long: Separator = "{"a".repeat(size)}b"
  text_round_trip("only roots, with a long separator", rows_by(_ => none), long)
  timed("a key that's nearly a long separator", () => {
    key = "a".repeat(10 * size)
    check(tree_rows.path_keys("{key}{long}{key}", long) == [key, key], "long keys are read")
    check(unwritable([key, key], long).is_empty(), "long keys are written")
  })

  timed("only separators", () => {
    check(tree_rows.path_keys("/".repeat(10 * size), "/").is_empty(), "only separators")
  })

  // This chain's texts would be too large to make.
  timed("refusing keys that run into the separator", () => {
    all_but_the_leaf = List.filled_by(size - 1, at => Size(at))
    check(unwritable(List.filled(size, "a:"), "::") == all_but_the_leaf, "unwritable keys")
  })
}

// What a walk with keys comes to: each id with its depth, or a loop.
type Walked = listed(List<(Int, Int)>) | looped(List<Int>)

fn listed(outline: Outline<Int>) -> Walked {
  :listed(outline.to_depth_rows((id, depth) => (id, Int(depth))))
}

// Walks from the root 0. Each id is its own key.
fn walk_lists(name: Str, children_of: fn(Int) -> [Int], expected: Walked) {
  timed("walking {name}", () => {
    found = listed(tree_rows.from_keyed_trees([0], id => id, children_of)) catch Looped { keys } {
      :looped(keys)
    }

    check(found == expected, name)
  })
}

fn walk_both_ways(name: Str, children_of: fn(Int) -> [Int], expected: Walked) {
  walk_lists(name, children_of, expected)
  timed("walking {name}, with gathered children", () => {
    found = {
      outline = tree_rows.from_keyed_trees_by([0], id => id, id => gathered(children_of(id)))
      listed(outline)
    } catch Looped { keys } {
      :looped(keys)
    }

    check(found == expected, name)
  })
}

fn gathered(ids: [Int]) -> List<read Int> {
  var children = List<read Int>()
  for id in ids { children.push(id) }
  children
}

fn walks_with_keys() {
  last = size - 1
  ids = List.filled_by(size, id => id)
  var next = Map<Int, List<Int>>()
  for id in 0..last { next[id] = [id + 1] }
  walk_both_ways("a chain", id => next.get(id) else [], :listed(ids.map(id => (id, id))))
  next[last] = [1]
  walk_both_ways("one loop", id => next.get(id) else [], :looped(ids[1..].list()))

  // A walk that searched or copied the path for each node would take hours on this.
  half = size / 2
  screw = last
  next[screw] = []
  next[half - 1] = List.filled(half, screw)
  screws = ids.map(id => if id < half { (id, id) } else { (screw, half) })
  walk_both_ways("many screws at the end of a chain", id => next.get(id) else [], :listed(screws))

  // So would one that went through all the children of each node. It only reaches the first.
  walk_lists(
    "a loop in which each id has all the later ones as children",
    id => if 0 <= id < ids.size - 1 { ids[id + 1..] } else { ids[..] },
    :looped(ids),
  )
}

fn main() {
  var rng = random.new(1)
  var shuffled = rows_by(key => if key > 0 { rng.below(key) } else { none })
  rng.shuffle(edit shuffled)
  round_trips("a random tree", shuffled, with_paths: true)
  round_trips("one parent", rows_by(key => if key > 0 { 0 } else { none }), with_paths: true)
  round_trips("only roots", rows_by(_ => none), with_paths: true)

  // This chain's paths would hold 500 billion keys.
  round_trips("a chain", chain(size), with_paths: false)

  faulty("one loop", rows_by(key => (key + 1) % size), 1, size)
  faulty("a chain under a loop", rows_by(key => max(key - 1, 0)), 1, size)
  faulty("a chain under an orphan", rows_by(key => key + 1), 1, size)
  faulty("only loops", rows_by(key => key), size, size)
  faulty("only orphans", rows_by(_ => -1), size, size)
  faulty("one key", List.filled(size, Row { key: 0, parent: none }), 1, size - 1)

  timed("only skipped depths", () => {
    depths = List.filled_by(size, at => 2 * min(at, size - at) + 2)
    found = tree_rows.salvage_unkeyed_depth_rows(depths, depth => depth)
    check(found.faults.size == size, "skipped depths")
  })

  repeated_depth_keys()
  long_paths()
  many_faulty_paths()
  repairs()
  walks_with_keys()
  large_reports()
  text_paths(shuffled)
  text_keys(rows_by(key => if key >= 1000 { key % 1000 } else { none }))
}
