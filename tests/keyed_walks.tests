// Walks with keys, which refuse a node that's below another with its key.
import tree_rows { Looped, Outline }
import ./samples { Folder, drawn, folder, forest, gathered, text_key, with_children }

// The two ways of getting a node's children.
type Way = listed | gathered

fn walk<Node, K: Key + Copy + Owned>(
  way: Way,
  roots: [Node],
  key_of: fn(Node) -> K,
  children_of: fn(Node) -> [Node],
) -> Outline<Node> fails Looped<K> {
  match way {
    :listed => tree_rows.from_keyed_trees(roots, key_of, children_of)
    :gathered => tree_rows.from_keyed_trees_by(roots, key_of, node => gathered(children_of(node)))
  }
}

// The trees or the loop that a walk found, and the ids whose keys and children it asked for.
data Walked { answer: Text, keyed: List<Text>, opened: List<Text> }

// Each of `parts` is an id and its children. Each id is its own key.
fn walk_ids(way: Way, roots: [Text], parts: [(Text, List<Text>)]) -> Walked {
  children = Map.of(parts, part => part)
  var keyed = List<Text>(), opened = List<Text>()
  answer = {
    outline = walk(
      way,
      roots,
      id => {
        keyed.push(id)
        id
      },
      id => {
        if opened.size == 1000 { panic("the walk would go on until memory ran out") }
        opened.push(id)
        children.get(id) else []
      },
    )
    drawn(outline, id => id)
  } catch Looped { keys } {
    "loop {keys.join(", ")}"
  }

  Walked { answer, keyed, opened }
}

test "a part that contains itself is reported, and isn't asked for its children again" {
  parts: List<(Text, List<Text>)> = [
    ("bike", ["frame", "wheel"]),
    ("wheel", ["hub"]),
    ("hub", ["wheel"]),
  ]
  expect walk_ids(each(Way.all), ["bike"], parts) == Walked {
    answer: "loop wheel, hub",
    keyed: ["bike", "frame", "wheel", "hub", "wheel"],
    opened: ["bike", "frame", "wheel", "hub"],
  }
}

test "a screw or an assembly may be shared" {
  parts: List<(Text, List<Text>)> = [("bike", ["screw", "hub", "hub"]), ("hub", ["screw"])]
  expect walk_ids(each(Way.all), ["bike", "hub"], parts).answer
    == "bike[screw, hub[screw], hub[screw]], hub[screw]"
}

test "the first loop in reading order is the one that's reported" {
  way = each(Way.all)
  loops: List<(Text, List<Text>)> = [("b", ["d"]), ("d", ["e"]), ("e", ["b"]), ("c", ["c"])]
  expect walk_ids(way, ["a"], loops + [("a", ["b", "c"])]).answer == "loop b, d, e"
  expect walk_ids(way, ["a"], loops + [("a", ["c", "b"])]).answer == "loop c"
}

test "a loop only counts if a root leads to it" {
  way = each(Way.all)
  parts: List<(Text, List<Text>)> = [("a", ["b"]), ("x", ["y"]), ("y", ["x"])]
  expect walk_ids(way, ["a"], parts).answer == "a[b]"
  expect walk_ids(way, ["a", "y"], parts).answer == "loop y, x"
  expect walk_ids(way, [], parts) == Walked { answer: "", keyed: [], opened: [] }
}

test "a tree that ends is still refused for an ancestor's key, but only by a walk with keys" {
  roots = [folder("a", [folder("b", [folder("a")])])]
  expect walk(each(Way.all), roots, node => node.name, node => node.folders) fails Looped {
    keys: ["a", "b"],
  }

  outline = tree_rows.from_trees(roots, node => node.folders)
  expect outline.to_depth_rows((node, depth) => "{depth} {node.name}") == ["0 a", "1 b", "2 a"]
}

test "it's the keys that may not repeat, though the ids differ" {
  way = each(Way.all)
  nested = [folder("bike", [folder("hub.1", [folder("axle"), folder("hub.2")])])]
  expect walk(way, nested, before_dot, node => node.folders) fails Looped { keys: ["hub"] }

  beside = [folder("bike", [folder("hub.1", [folder("axle")]), folder("hub.2")])]
  outline = walk(way, beside, before_dot, node => node.folders)
  expect outline.to_depth_rows((node, depth) => "{depth} {node.name}")
    == ["0 bike", "1 hub.1", "2 axle", "1 hub.2"]
}

fn before_dot(node: Folder) -> Text { node.name.cut('.').0 }

test "a loop's text names its keys" {
  expect "{Looped<Text> { keys: ["wheel", "hub"] }}" == "the trees loop through wheel, hub"
}

test "README.md's example names the parts that contain themselves" {
  var parts = Map<Text, List<Text>>()
  parts["bike"] = ["frame", "wheel"]
  parts["wheel"] = ["hub"]
  parts["hub"] = ["wheel"]

  products: List<Text> = ["bike"]
  sheet = {
    outline = tree_rows.from_keyed_trees(products, id => id, id => parts.get(id) else [])
    outline.to_depth_rows((id, depth) => "{depth},{id}").join("\n")
  } catch tree_rows.Looped { keys } {
    "These parts contain themselves: {keys.join(", ")}"
  }

  expect sheet == "These parts contain themselves: wheel, hub"
}

// A plain model of the walk, which recurses and searches the path. It returns the trees of `ids`,
// or fails with the loop.
fn model_trees(
  ids: [Text],
  parts: [(Text, List<Text>)],
  ancestors: [Text],
  edit walked: Walked,
) -> List<Text> fails Looped<Text> {
  var trees = List<Text>()
  for id in ids {
    walked.keyed.push(id)
    if ancestors.find(id) is some(depth) { fail Looped { keys: ancestors[depth..].list() } }
    walked.opened.push(id)
    children = parts.filter(part => part.0 == id).flat_map(part => part.1)
    trees.push(with_children(id, model_trees(children, parts, ancestors + [id], edit walked)))
  }

  trees
}

fn expect_model(roots: [Text], parts: [(Text, List<Text>)]) {
  var model = Walked { answer: "", keyed: [], opened: [] }
  model.answer = model_trees(roots, parts, [], edit model).join(", ") catch Looped { keys } {
    "loop {keys.join(", ")}"
  }

  for way in Way.all { expect walk_ids(way, roots, parts) == model }
}

test "three ids with up to two children each are walked as the model does" {
  ids: List<Text> = ["a", "b", "c"]
  var lists: List<List<Text>> = [[]]
  for first in ids {
    lists.push([first])
    for second in ids { lists.push([first, second]) }
  }

  for of_a in lists {
    for of_b in lists {
      for of_c in lists {
        expect_model(["a", "b", "a"], [("a", of_a), ("b", of_b), ("c", of_c)])
      }
    }
  }
}

// These are few enough that ids are often shared, and no walk comes near walk_ids' limit.
type Id = Int where 0 <= it < 8
type Roots = List<Id> where it.size <= 4
type Pairs = List<(Id, Id)> where it.size <= 12

test "any parts list is walked as the model does" (roots: Roots, pairs: Pairs, may_loop: Bool) {
  // Most lists would have a loop, so half of them only lead from lower ids to higher ones.
  links: List<(Int, Int)> =
    pairs.map(((a, b)) => if may_loop { (a, b) } else { (min(a, b), max(a, b) + 1) })
  parts = List.filled_by(8, id => {
    (text_key(id), links.filter(link => link.0 == id).map(link => text_key(link.1)))
  })

  expect_model(roots.map(id => text_key(id)), parts)
}

test "with no loop, the entries are those of a walk without keys" (picks: List<u8>) {
  roots = forest(picks)
  outline = walk(each(Way.all), roots, node => node.key, node => node.children)
  expect outline.entries == tree_rows.from_trees(roots, node => node.children).entries
}
