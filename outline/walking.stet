// Walks trees, with or without keys, and lists their nodes as an Outline.

part of outline

pub fn of_trees<Node>(roots: [Node], children_of: fn(Node) -> Siblings<Node>) -> Outline<Node> {
  claim result.is_walk_of(roots, node => children_of(node).nodes())

  var entries = List<Entry<Node>>(), ahead = Pending.new(roots)
  proof starts_at_roots(entries, ahead.in_order(), roots, children_of)
  while ahead.pop() is some((item, depth)) {
    invariant every run in ahead.runs { run.depth <= entries.size }  // So `depth + 1` fits.
    invariant is_walking(entries, ahead.in_order(), roots, children_of)

    spec before = at_depth(depth, [item]) + ahead.in_order()
    entries.push(Entry { item, depth })
    ahead.push(children_of(item), depth + 1)
    proof walks_on(entries, before, ahead.in_order(), roots, children_of)
  }

  outline = Outline { entries }
  proof ends_as_walk(outline, roots, children_of)
  outline
}

pub fn of_keyed_trees<Node, K: Key + Copy + Owned>(
  roots: [Node],
  key_of: fn(Node) -> K,
  children_of: fn(Node) -> Siblings<Node>,
) -> Outline<Node> fails Looped<K> {
  claim if succeeds { result.is_walk_of(roots, node => children_of(node).nodes()) }
  claim if succeeds { result.has_no_loop(key_of) }
  claim if fails Looped { keys } {
    has_loop(roots, key_of, node => children_of(node).nodes(), keys)
  }

  var entries = List<Entry<Node>>(), ahead = Pending.new(roots), path = Set<K>()
  proof starts_at_roots(entries, ahead.in_order(), roots, children_of)
  while ahead.pop() is some((item, depth)) {
    invariant every run in ahead.runs { run.depth <= entries.size }  // So `depth + 1` fits.
    invariant is_walking(entries, ahead.in_order(), roots, children_of)
    invariant is_on_way(path.keys(), entries, ahead.in_order(), roots, key_of, children_of)

    spec before = at_depth(depth, [item]) + ahead.in_order()
    spec earlier = entries
    entries.push(Entry { item, depth })
    proof shows_loop(earlier, entries, before, roots, key_of, children_of)
    step_to(edit path, key_of(item), depth)
    ahead.push(children_of(item), depth + 1)
    proof walks_on(entries, before, ahead.in_order(), roots, children_of)
    proof still_hang(entries, before, ahead.in_order(), roots, children_of)
  }

  outline = Outline { entries }
  proof ends_as_walk(outline, roots, children_of)
  proof ends_with_no_loop(outline, key_of)
  outline
}

// Turns the last node's path into the next one's. A path is its keys from the root down, and the
// Set keeps them in that order so long as only the last is ever removed.
fn step_to<K: Key + Copy + Owned>(edit path: Set<K>, take key: K, depth: Size) fails Looped<K> {
  spec kept = min(depth, old path.size)
  spec next = (old path).keys()[..kept] + [old key]
  claim if succeeds { path.keys() == next and rules.are_unique(next) }
  claim if fails Looped { keys } { ends_with_loop(next, keys) }

  while path.size > depth {
    invariant kept <= path.size <= old path.size and path.keys() == (old path).keys()[..path.size]

    path.swap_remove(path.key_at(path.size - 1))
  }

  if path.position(key) is some(ancestor) { fail Looped { keys: path.keys()[ancestor..].list() } }
  path.put(key)
}

// The claims above are written in these terms.

// Whether it has these roots, and under each entry its children, in order.
pub spec fn Outline.is_walk_of<Node>(self, roots: [Node], children_of: fn(Node) -> [Node]) -> Bool {
  identical(@under(none, @items()), roots)
    and every at, entry in @entries { identical(@under(at, @items()), children_of(entry.item)) }
}

// Whether no entry is below another with the same key.
pub spec fn Outline.has_no_loop<Node, K: Equal>(self, key_of: fn(Node) -> K) -> Bool {
  every at in 0..@entries.size { rules.are_unique(@path_to(@keys(key_of), at)) }
}

// Whether some way down from a root ends by going round these keys, and back to the first of them,
// which is the only time that it repeats a key.
pub spec fn has_loop<Node, K: Equal>(
  roots: [Node],
  key_of: fn(Node) -> K,
  children_of: fn(Node) -> [Node],
  keys: [K],
) -> Bool {
  any nodes: List<Node> {
    is_way_down(nodes, roots, children_of) and ends_with_loop(nodes.map(key_of), keys)
  }
}

// Whether the first node is a root, and each other is a child of the one before it.
spec fn is_way_down<Node>(nodes: [Node], roots: [Node], children_of: fn(Node) -> [Node]) -> Bool {
  every depth, node in nodes { is_next_down(nodes, depth, node, roots, children_of) }
}

// Whether `node` could come after the first `depth` of these nodes.
spec fn is_next_down<Node>(
  nodes: [Node],
  depth: Int,
  node: Node,
  roots: [Node],
  children_of: fn(Node) -> [Node],
) -> Bool {
  require 0 <= depth <= nodes.size

  siblings = if depth == 0 { roots } else { children_of(nodes[depth - 1]) }
  any sibling in siblings { identical(sibling, node) }
}

spec fn ends_with_loop<K: Equal + Exact>(path: [K], keys: [K]) -> Bool {
  last = path.size - 1
  1 <= keys.size <= last
    and path[last - keys.size..last] == keys
    and path[last] == keys[0]
    and rules.are_unique(path[..last])
}
