// The form that every conversion passes through: a forest's items in reading order, each with its
// depth. Nothing here recurses, so the depth of a tree costs memory and not stack.

part proofs/outline, proofs/walk

import ./arrange { Link, Place }
import ./faults { Faulty, Unwritable }
import ./key_index
import ./path_text { Separator }
import ./pending { Pending, Siblings, at_depth }
import ./rules { row_above }
import ./tree_rows { Looped }

// An item is a node of a tree, or a row. A root has depth 0.
pub data Entry<Item> { item: read Item, depth: Size }

// Each entry is followed by its descendants, and then by its next sibling. An Outline borrows its
// items from the trees or rows that it was made from.
pub type Outline<Item> { pub readonly entries: List<Entry<Item>> }
  claim skips_no_depth(@entries)

pub fn of_trees<Node>(roots: [Node], children_of: fn(Node) -> Siblings<Node>) -> Outline<Node> {
  claim result.is_walk_of(roots, node => children_of(node).nodes())

  var entries = List<Entry<Node>>(), ahead = Pending.new(roots)
  proof starts_at_roots(entries, ahead.in_order(), roots, node => children_of(node).nodes())
  while ahead.pop() is some((item, depth)) {
    invariant every run in ahead.runs { run.depth <= entries.size }  // So `depth + 1` fits.
    invariant is_walking(entries, ahead.in_order(), roots, node => children_of(node).nodes())

    spec before = at_depth(depth, [item]) + ahead.in_order()
    entries.push(Entry { item, depth })
    ahead.push(children_of(item), depth + 1)
    proof walks_on(entries, before, ahead.in_order(), roots, node => children_of(node).nodes())
  }

  outline = Outline { entries }
  proof ends_as_walk(outline, roots, node => children_of(node).nodes())
  outline
}

pub fn of_keyed_trees<Node, K: Key + Copy + Owned>(
  roots: [Node],
  key_of: fn(Node) -> K,
  children_of: fn(Node) -> Siblings<Node>,
) -> Outline<Node> fails Looped<K> {
  claim if succeeds { result.is_walk_of(roots, node => children_of(node).nodes()) }
  claim if succeeds { result.has_no_loop(key_of) }
  claim if fails Looped { keys } {
    has_loop(roots, key_of, node => children_of(node).nodes(), keys)
  }

  var entries = List<Entry<Node>>(), ahead = Pending.new(roots), path = Set<K>()
  proof starts_at_roots(entries, ahead.in_order(), roots, node => children_of(node).nodes())
  while ahead.pop() is some((item, depth)) {
    invariant every run in ahead.runs { run.depth <= entries.size }  // So `depth + 1` fits.
    invariant is_walking(entries, ahead.in_order(), roots, node => children_of(node).nodes())
    invariant hang_from(
      last_way(entries),
      ahead.in_order(),
      roots,
      node => children_of(node).nodes(),
    )
    invariant path.keys() == last_way(entries).map(key_of) and no_way_repeats(entries, key_of)

    spec before = at_depth(depth, [item]) + ahead.in_order()
    spec earlier = entries
    entries.push(Entry { item, depth })
    prove identical(entries[..entries.size - 1], earlier)
    proof steps_down(entries, before, roots, node => children_of(node).nodes())
    proof shows_loop(last_way(entries), roots, key_of, node => children_of(node).nodes())
    prove last_way(entries).map(key_of) == path.keys()[..depth] + [key_of(item)]
    step_to(edit path, key_of(item), depth)
    ahead.push(children_of(item), depth + 1)
    proof walks_on(entries, before, ahead.in_order(), roots, node => children_of(node).nodes())
    proof still_hang(entries, before, ahead.in_order(), roots, node => children_of(node).nodes())
  }

  outline = Outline { entries }
  proof ends_as_walk(outline, roots, node => children_of(node).nodes())
  proof ends_with_no_loop(outline, key_of)
  outline
}

// Turns the last node's path into the next one's. A path is its keys from the root down, and the
// Set keeps them in that order so long as only the last is ever removed.
fn step_to<K: Key + Copy + Owned>(edit path: Set<K>, take key: K, depth: Size) fails Looped<K> {
  spec kept = min(depth, old path.size)
  spec next = (old path).keys()[..kept] + [old key]
  claim if succeeds { path.keys() == next and rules.are_unique(next) }
  claim if fails Looped { keys } { ends_with_loop(next, keys) }

  while path.size > depth {
    invariant kept <= path.size <= old path.size and path.keys() == (old path).keys()[..path.size]

    path.swap_remove(path.key_at(path.size - 1))
  }

  if path.position(key) is some(ancestor) { fail Looped { keys: path.keys()[ancestor..].list() } }
  path.put(key)
}

pub fn of_places<Row>(rows: [Row], places: [Place]) -> Outline<Row> {
  from rows
  proved require every place in places { place.row < rows.size }
  proved require every at, place in places {
    place.depth <= if at == 0 { 0 } else { places[at - 1].depth + 1 }
  }

  claim result.lists(rows, places)

  var entries = List<Entry<Row>>()
  for place in places {
    entries.push(Entry { item: rows[place.row], depth: place.depth })
  }

  Outline { entries }
}

// An item whose node can't be built yet, and those of its children that have been.
type Unfinished<Item, Node> { item: read Item, children: List<Node> }

// Builds a node from each item and its finished children, and returns the roots. `build` is called
// once for each item, children first, and its first failure ends the call.
pub fn Outline.to_trees<Item, Node, E>(
  self,
  build: fn(Item, take List<Node>) -> Node fails E,
) -> List<Node> fails E {
  claim terminates

  // There's a node for each entry, built from its item and its children's nodes, in order.
  claim if succeeds {
    any nodes: List<Node> {
      nodes.size == @entries.size
        and identical(result, @under(none, nodes))
        and every at, entry in @entries {
          build(entry.item, @under(at, nodes)) returns node and identical(node, nodes[at])
        }
    }
  }

  var unfinished = List<Unfinished<Item, Node>>(), roots = List<Node>()
  var progress: ProofOnly<Progress<Node>> = proof_only(Progress { nodes: [], open: [] })
  for at, entry in @entries {
    invariant progress.nodes.size == at and unfinished.size == deepest_next(@entries[..at])
    invariant @has_reached(progress, unfinished, roots) and @has_built(progress, build)

    @finish_down_to(entry.depth, edit unfinished, edit roots, edit progress, build)
    proof opens_next(self, progress)
    unfinished.push(Unfinished { item: entry.item, children: [] })
    progress = proof_only(progress.with_next_open())
  }

  @finish_down_to(0, edit unfinished, edit roots, edit progress, build)
  spec nodes = progress.nodes.filter_map(node => node)
  proof all_are_built(self, progress.nodes, nodes)
  prove every at, entry in @entries {
    build(entry.item, @under(at, nodes)) returns node and identical(node, nodes[at])
  }

  roots
}

// Builds the unfinished items at `depth` and below, deepest first.
fn Outline.finish_down_to<Item, Node, E>(
  self,
  depth: Size,
  edit unfinished: List<Unfinished<Item, Node>>,
  edit roots: List<Node>,
  edit progress: ProofOnly<Progress<Node>>,
  build: fn(Item, take List<Node>) -> Node fails E,
) fails E {
  spec was_right =
    @has_reached(old progress, old unfinished, old roots) and @has_built(old progress, build)
  claim if succeeds and was_right {
    @has_reached(progress, unfinished, roots)
      and @has_built(progress, build)
      and progress.nodes.size == old progress.nodes.size
      and unfinished.size == min(depth, old unfinished.size)
  }

  while unfinished.size > depth {
    invariant if was_right {
      @has_reached(progress, unfinished, roots)
        and @has_built(progress, build)
        and progress.nodes.size == old progress.nodes.size
    }

    spec before = unfinished
    spec earlier = progress
    Unfinished { item, children } = unfinished.remove(unfinished.size - 1)
    node = build(item, children)
    spec made = node
    proof if was_right { closes_last(self, progress, node) }
    progress = proof_only(progress.with_last_built(node))
    if edit unfinished.last() is some(parent) {
      parent.children.push(node)
    } else {
      roots.push(node)
    }

    proof if was_right { hands_up(self, earlier, made, before, unfinished) }
  }
}

// Makes a row from each item and its depth, which is 0 for a root.
pub fn Outline.to_depth_rows<Item, Row, E>(
  self,
  make_row: fn(Item, Size) -> Row fails E,
) -> List<Row> fails E {
  claim terminates
  claim if succeeds {
    result.size == @entries.size and every at, entry in @entries {
      make_row(entry.item, entry.depth) returns row and identical(result[at], row)
    }
  }

  @entries.map(entry => make_row(entry.item, entry.depth))
}

// Makes a row from each item and its parent's key, which is none for a root. Rows that shared a key
// couldn't be read back, so it first fails with any duplicates, named by their positions in
// `entries`.
pub fn Outline.to_parent_rows<Item, K: Key + Copy, Row, E>(
  self,
  key_of: fn(Item) -> K,
  make_row: fn(Item, take K?) -> Row fails E,
) -> List<Row> fails E | Faulty {
  spec all_keys = @keys(key_of)
  claim terminates
  claim (fails Faulty) == not rules.are_unique(all_keys)
  claim if fails Faulty { faults } { rules.is_report_of_duplicates(faults, all_keys) }
  claim if succeeds {
    result.size == @entries.size and every at, entry in @entries {
      make_row(entry.item, @parent_key(all_keys, at)) returns row and identical(result[at], row)
    }
  }

  keys = @entries.map(entry => key_of(entry.item))
  key_index.refuse_duplicates(keys)
  parents = @parents()
  List.filled_by(
    keys.size,
    at => make_row(@entries[at].item, parents[at].map(parent => keys[parent])),
  )
}

// Makes a row from each item and its path, which is the keys from its root down to itself. Siblings
// that shared a key couldn't be read back, so it first fails with any such duplicates, named by
// their positions in `entries`.
pub fn Outline.to_path_rows<Item, K: Key + Copy, Row, E>(
  self,
  key_of: fn(Item) -> K,
  make_row: fn(Item, take List<K>) -> Row fails E,
) -> List<Row> fails E | Faulty {
  spec all_keys = @keys(key_of)
  claim terminates
  claim (fails Faulty) == not rules.are_unique(@with_parents(all_keys))
  claim if fails Faulty { faults } {
    rules.is_report_of_duplicates(faults, @with_parents(all_keys))
  }

  claim if succeeds {
    result.size == @entries.size and every at, entry in @entries {
      make_row(entry.item, @path_to(all_keys, at)) returns row and identical(result[at], row)
    }
  }

  keys = @entries.map(entry => key_of(entry.item))
  @refuse_duplicate_siblings(keys)

  var rows = List<Row>(), path = List<K>()
  for at, entry in @entries {
    invariant rows.size == at and every earlier in 0..at {
      make_row(@entries[earlier].item, @path_to(keys, earlier)) returns row
        and identical(rows[earlier], row)
    }

    invariant path == if at == 0 { [] } else { @path_to(keys, at - 1) }

    path.truncate(entry.depth)
    path.push(keys[at])
    prove path == @path_to(keys, at) by {
      if at > 0 { path_is_shared(self, keys, at, at - 1) }
    }

    rows.push(make_row(entry.item, path))
  }

  rows
}

// Like to_path_rows, but each path is one text, with the separator between its keys. If no siblings
// share a key, it next fails with any keys that couldn't be read back from such a text.
pub fn Outline.to_text_path_rows<Item, Row, E>(
  self,
  separator: Separator,
  key_of: fn(Item) -> Text,
  make_row: fn(Item, take Text) -> Row fails E,
) -> List<Row> fails E | Faulty | Unwritable {
  spec all_keys = @keys(key_of)
  spec are_unique = rules.are_unique(@with_parents(all_keys))
  claim terminates
  claim (fails Faulty) == not are_unique
  claim if fails Faulty { faults } {
    rules.is_report_of_duplicates(faults, @with_parents(all_keys))
  }

  // No text is written that would be misread, and keys are refused for no other reason.
  claim (fails Unwritable) == (are_unique and not @reads_back(all_keys, separator)) by {
    writable_keys_read_back(self, all_keys, separator)
  }

  claim if fails Unwritable { entries } { @are_unwritable(entries, all_keys, separator) }
  claim if succeeds {
    result.size == @entries.size and every at, entry in @entries {
      make_row(entry.item, @text_to(all_keys, at, separator)) returns row
        and identical(result[at], row)
    }
  }

  keys = @entries.map(entry => key_of(entry.item))
  @refuse_duplicate_siblings(keys)
  @refuse_unwritable(keys, separator)

  var rows = List<Row>(), path = List<Text>()
  for at, entry in @entries {
    invariant rows.size == at and every earlier in 0..at {
      make_row(@entries[earlier].item, @text_to(keys, earlier, separator)) returns row
        and identical(rows[earlier], row)
    }

    invariant path == if at == 0 { [] } else { @path_to(keys, at - 1) }

    path.truncate(entry.depth)
    path.push(keys[at])
    prove path == @path_to(keys, at) by {
      if at > 0 { path_is_shared(self, keys, at, at - 1) }
    }

    rows.push(make_row(entry.item, path_text.of_keys(path, separator)))
  }

  rows
}

fn Outline.refuse_duplicate_siblings<Item, K: Key + Copy>(self, keys: [K]) fails Faulty {
  require keys.size == @entries.size

  parents = @parents()
  key_index.refuse_duplicates(List.filled_by(keys.size, at => (parents[at], keys[at])))
}

fn Outline.refuse_unwritable<Item>(self, keys: [Text], separator: Separator) fails Unwritable {
  require keys.size == @entries.size
  claim succeeds == every at in 0..keys.size { @is_writable(keys, at, separator) }
  claim if fails Unwritable { entries: found } { @are_unwritable(found, keys, separator) }

  var entries = List<Size>()
  for at, key in keys {
    invariant arrange.is_ascending(entries) and every each in entries { each < at }
    invariant every earlier in 0..at {
      entries.has(earlier) != @is_writable(keys, earlier, separator)
    }

    has_children = at + 1 < @entries.size and @entries[at + 1].depth > @entries[at].depth
    proof first_child_is_next(self, at)
    if not path_text.can_hold(key, separator, is_followed: has_children) { entries.push(at) }
  }

  if not entries.is_empty() { fail Unwritable { entries } }
}

// Returns the position of each entry's parent.
fn Outline.parents(self) -> List<Size?> {
  claim result.size == @entries.size
  claim every at, parent in result {
    if parent is some(found) { found < at }
  }

  claim every at, parent in result { parent == @parent_of(at) }

  var parents = List<Size?>(), ancestors = List<Size>()
  for at, entry in @entries {
    invariant parents.size == at and every ancestor in ancestors { ancestor < at }

    // The entries so far have the right parents.
    invariant every earlier, parent in parents { parent == @parent_of(earlier) }

    // `ancestors` is the last entry's path, from its root down to itself.
    invariant ancestors.size == deepest_next(@entries[..at])
    invariant every depth, ancestor in ancestors {
      @entries[ancestor].depth == depth
        and every later in ancestor + 1..at { @entries[later].depth > depth }
    }

    ancestors.truncate(entry.depth)
    parents.push(ancestors.last())
    ancestors.push(at)
  }

  parents
}

// The claims are written in these terms.

// Whether it starts at a root, and goes down by at most one level at a time.
spec fn skips_no_depth<Item>(entries: [Entry<Item>]) -> Bool {
  every at, entry in entries {
    entry.depth <= if at == 0 { 0 } else { entries[at - 1].depth + 1 }
  }
}

// The depth of a child of the last entry.
spec fn deepest_next<Item>(entries: [Entry<Item>]) -> Int {
  if entries.is_empty() { 0 } else { entries[entries.size - 1].depth + 1 }
}

pub spec fn Outline.depths<Item>(self) -> [Int] { @entries.map(entry => Int(entry.depth)) }

// An entry's parent is the nearest earlier one that's shallower.
pub spec fn Outline.parent_of<Item>(self, at: Int) -> Int? {
  require 0 <= at < @entries.size

  row_above(@depths(), at)
}

// Whether each entry has the row and the depth of its place.
pub spec fn Outline.lists<Row>(self, rows: [Row], places: [Place]) -> Bool {
  @entries.size == places.size and every at, place in places {
    place.row < rows.size
      and identical(@entries[at].item, rows[place.row])
      and @entries[at].depth == place.depth
  }
}

// Whether it has every row once, under the parent that `links` gives it, and with siblings in row
// order.
pub spec fn Outline.follows<Row>(self, rows: [Row], links: [Link]) -> Bool {
  any places: List<Place> {
    @lists(rows, places)
      and arrange.is_reading_order(places, links)
      and every row in 0..rows.size { arrange.is_placed(places, row) }
  }
}

pub spec fn Outline.keys<Item, K>(self, key_of: fn(Item) -> K) -> [K] {
  @entries.map(entry => key_of(entry.item))
}

pub spec fn Outline.parent_key<Item, K: Exact>(self, keys: [K], at: Int) -> K? {
  require 0 <= at < @entries.size and keys.size == @entries.size

  if @parent_of(at) is some(parent) { keys[parent] } else { none }
}

// An entry's path is its parent's, and then its own key.
pub spec fn Outline.path_to<Item, K: Exact>(self, keys: [K], at: Int) -> [K] {
  require 0 <= at < @entries.size and keys.size == @entries.size
  decreases at
  claim 1 <= result.size <= at + 1

  if @parent_of(at) is some(parent) { @path_to(keys, parent) + [keys[at]] } else { [keys[at]] }
}

// An entry's path, with the separator between its keys.
pub spec fn Outline.text_to<Item>(self, keys: [Text], at: Int, separator: Separator) -> [u8] {
  require 0 <= at < @entries.size and keys.size == @entries.size

  @path_to(keys, at).join(separator)
}

// Whether the keys that are read from each entry's text are those of its path.
pub spec fn Outline.reads_back<Item>(self, keys: [Text], separator: Separator) -> Bool {
  require keys.size == @entries.size

  every at in 0..keys.size {
    path_text.keys_in(@text_to(keys, at, separator), separator) == @path_to(keys, at)
  }
}

// Whether these are all the entries whose keys can't be written, in order.
pub spec fn Outline.are_unwritable<Item>(
  self,
  entries: [Size],
  keys: [Text],
  separator: Separator,
) -> Bool {
  arrange.is_ascending(entries)
    and (every at in entries { at < keys.size })
    and every at in 0..keys.size { entries.has(at) != @is_writable(keys, at, separator) }
}

pub spec fn Outline.is_writable<Item>(self, keys: [Text], at: Int, separator: Separator) -> Bool {
  require 0 <= at < keys.size

  path_text.is_writable(keys[at], separator, @is_parent(at))
}

spec fn Outline.is_parent<Item>(self, at: Int) -> Bool {
  any child in 0..@entries.size { @parent_of(child) == at }
}

// Pairs each key with its entry's parent, so two of these are equal if siblings share a key.
pub spec fn Outline.with_parents<Item, K: Exact>(self, keys: [K]) -> [(Int?, K)] {
  require keys.size == @entries.size

  range_list(0, keys.size).map(at => (@parent_of(at), keys[at]))
}

pub spec fn Outline.items<Item>(self) -> [Item] { @entries.map(entry => entry.item) }

// Given a value for each entry, returns those of the entries that have this parent, in order.
pub spec fn Outline.under<Item, T>(self, parent: Int?, values: [T]) -> [T] {
  require values.size == @entries.size
  claim result.size <= values.size
  claim identical(result, family(parent, @with_parents(values))) by {
    under_is_family(self, parent, values, values.size)
  }

  range_list(0, values.size).filter(at => @parent_of(at) == parent).map(at => values[at])
}

// Whether it has these roots, and under each entry its children, in order.
pub spec fn Outline.is_walk_of<Node>(self, roots: [Node], children_of: fn(Node) -> [Node]) -> Bool {
  identical(@under(none, @items()), roots)
    and every at, entry in @entries { identical(@under(at, @items()), children_of(entry.item)) }
}

// Whether no entry is below another with the same key.
pub spec fn Outline.has_no_loop<Node, K: Equal>(self, key_of: fn(Node) -> K) -> Bool {
  every at in 0..@entries.size { rules.are_unique(@path_to(@keys(key_of), at)) }
}

// Whether some way down from a root ends by going round these keys, and back to the first of them,
// which is the only time that it repeats a key.
pub spec fn has_loop<Node, K: Equal>(
  roots: [Node],
  key_of: fn(Node) -> K,
  children_of: fn(Node) -> [Node],
  keys: [K],
) -> Bool {
  any nodes: List<Node> {
    is_way_down(nodes, roots, children_of) and ends_with_loop(nodes.map(key_of), keys)
  }
}

// Whether the first node is a root, and each other is a child of the one before it.
spec fn is_way_down<Node>(nodes: [Node], roots: [Node], children_of: fn(Node) -> [Node]) -> Bool {
  every depth, node in nodes { is_next_down(nodes, depth, node, roots, children_of) }
}

// Whether `node` could come after the first `depth` of these nodes.
spec fn is_next_down<Node>(
  nodes: [Node],
  depth: Int,
  node: Node,
  roots: [Node],
  children_of: fn(Node) -> [Node],
) -> Bool {
  require 0 <= depth <= nodes.size

  siblings = if depth == 0 { roots } else { children_of(nodes[depth - 1]) }
  any sibling in siblings { identical(sibling, node) }
}

spec fn ends_with_loop<K: Equal + Exact>(path: [K], keys: [K]) -> Bool {
  last = path.size - 1
  1 <= keys.size <= last
    and path[last - keys.size..last] == keys
    and path[last] == keys[0]
    and rules.are_unique(path[..last])
}
