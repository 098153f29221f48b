// Walks with keys, which refuse a node that's below another with its key.
import tree_rows { Looped, Outline }
import ./samples { with_children }

// The two ways of getting a node's children.
type Way = listed | gathered

fn walk<Node, K: Key + Copy + Owned>(
  way: Way,
  roots: [Node],
  key_of: fn(Node) -> K,
  children_of: fn(Node) -> [Node],
) -> Outline<Node> fails Looped<K> {
  match way {
    :listed => tree_rows.from_keyed_trees(roots, key_of, children_of)
    :gathered => tree_rows.from_keyed_trees_by(roots, key_of, node => {
      var children = List<read Node>()
      for child in children_of(node) { children.push(child) }
      children
    })
  }
}

// The trees or the loop that a walk found, and the ids whose keys and children it asked for.
data Walked { answer: Text, keyed: List<Text>, opened: List<Text> }

// Each of `parts` is an id and its children. Each id is its own key.
fn walk_ids(way: Way, roots: [Text], parts: [(Text, List<Text>)]) -> Walked {
  children = Map.of(parts, part => part)
  var keyed = List<Text>(), opened = List<Text>()
  answer = drawn(
    walk(
      way,
      roots,
      id => {
        keyed.push(id)
        id
      },
      id => {
        if opened.size == 1000 { panic("the walk would go on until memory ran out") }
        opened.push(id)
        children.get(id) else []
      },
    )
  ) catch looped {
    "loop {looped.keys.join(", ")}"
  }

  Walked { answer, keyed, opened }
}

fn drawn(outline: Outline<Text>) -> Text {
  trees: List<Text> = outline.to_trees((id, children) => with_children(id, children))
  trees.join(", ")
}

test "a part that contains itself is reported, and isn't asked for its children again" {
  parts: List<(Text, List<Text>)> = [
    ("bike", ["frame", "wheel"]),
    ("wheel", ["hub"]),
    ("hub", ["wheel"]),
  ]
  expect walk_ids(each(Way.all), ["bike"], parts) == Walked {
    answer: "loop wheel, hub",
    keyed: ["bike", "frame", "wheel", "hub", "wheel"],
    opened: ["bike", "frame", "wheel", "hub"],
  }
}

test "a screw or an assembly may be shared" {
  parts: List<(Text, List<Text>)> = [("bike", ["screw", "hub", "hub"]), ("hub", ["screw"])]
  expect walk_ids(each(Way.all), ["bike", "hub"], parts).answer
    == "bike[screw, hub[screw], hub[screw]], hub[screw]"
}

test "the first loop in reading order is the one that's reported" {
  way = each(Way.all)
  loops: List<(Text, List<Text>)> = [("b", ["d"]), ("d", ["e"]), ("e", ["b"]), ("c", ["c"])]
  expect walk_ids(way, ["a"], loops + [("a", ["b", "c"])]).answer == "loop b, d, e"
  expect walk_ids(way, ["a"], loops + [("a", ["c", "b"])]).answer == "loop c"
}

test "a loop only counts if a root leads to it" {
  way = each(Way.all)
  parts: List<(Text, List<Text>)> = [("a", ["b"]), ("x", ["y"]), ("y", ["x"])]
  expect walk_ids(way, ["a"], parts).answer == "a[b]"
  expect walk_ids(way, ["a", "y"], parts).answer == "loop y, x"
  expect walk_ids(way, [], parts) == Walked { answer: "", keyed: [], opened: [] }
}

data Part { name: Text, parts: List<Part> = [] }

test "a tree that ends is still refused for an ancestor's key, but only by a walk with keys" {
  roots = [Part { name: "a", parts: [Part { name: "b", parts: [Part { name: "a" }] }] }]
  expect walk(each(Way.all), roots, part => part.name, part => part.parts) fails Looped {
    keys: ["a", "b"],
  }

  outline = tree_rows.from_trees(roots, part => part.parts)
  expect outline.to_depth_rows((part, depth) => "{depth} {part.name}") == ["0 a", "1 b", "2 a"]
}

test "a loop's text names its keys" {
  expect "{Looped<Text> { keys: ["wheel", "hub"] }}" == "the trees loop through wheel, hub"
}
