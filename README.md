# tree_rows

tree_rows is a Stet package for hierarchies that are stored as rows and used as trees, such as a forum's threads or a parts list. It converts nested trees of any type to and from flat rows with parent keys, depths or paths. It keeps siblings in order, allows several roots, and reports every orphan, duplicate, loop and skipped depth. It can also repair faulty rows, with stand-ins for missing parents. Work is close to linear in the size of the rows, and a tree can be as deep as memory allows.

## Getting started
Make a project and add the package to it. You can use any scope in place of `acme`.

```sh
stet new forum tool empty
cd forum
stet add PATH_TO_THIS_FOLDER acme/tree_rows
```

Replace src/main.stet with this program, which turns a forum's posts into threads and back into rows.

```stet
import acme/tree_rows

data Post { id: Int, reply_to: Int?, text: Text }
data Comment { id: Int, text: Text, replies: List<Comment> }

fn comment(post: Post, take replies: List<Comment>) -> Comment {
  Comment { id: post.id, text: post.text, replies }
}

fn main() {
  posts = [
    Post { id: 2, reply_to: 1, text: "Try a narrower tire." },
    Post { id: 1, reply_to: none, text: "My mudguard rubs." },
  ]

  // From rows to trees. If any rows are faulty, this fails with all of their faults.
  sorted = tree_rows.from_parent_rows(posts, post => post.id, post => post.reply_to)
  threads = sorted.to_trees(comment)

  // And back, this time with paths.
  outline = tree_rows.from_trees(threads, each => each.replies)
  for line in outline.to_path_rows(each => each.id, (each, path) => "{path} {each.text}") {
    Console.print(line)
  }
}
```

Then `stet run src/main.stet` prints these lines.

```
[1] My mudguard rubs.
[1, 2] Try a narrower tire.
```

For a longer example, with faulty rows, a repair and a parts list, run `stet run demo/main.stet` in this package's folder.

## The calls
A conversion is two calls. The first reads your own nodes or rows into an `Outline`, which borrows them.

| Call | What it reads |
|-|-|
| `from_trees(roots, children_of)` | Nodes that keep their children in a list |
| `from_trees_by(roots, children_of)` | Other nodes, such as binary trees. Gather the children in a `List<read Node>` |
| `from_keyed_trees(roots, key_of, children_of)`, `from_keyed_trees_by(…)` | The same two kinds of node, where one might contain itself |
| `from_parent_rows(rows, key_of, parent_of)` | Rows in any order. A root's parent is `none` |
| `from_depth_rows(rows, key_of, depth_of)` | Rows in outline order. A root's depth is 0 |
| `from_unkeyed_depth_rows(rows, depth_of)` | The same, where rows may repeat, as a screw does in a parts list |
| `from_path_rows(rows, path_of)` | Rows in any order. A path is the keys from a root down to the row itself |
| `from_text_path_rows(rows, separator, text_of)` | The same, where a path is one text, such as `src/ui/menu` |

The second is a method of the Outline. Any pair works, so rows can go straight to another form of rows.

| Method | Your function is given |
|-|-|
| `to_trees(build)` | An item and its finished children |
| `to_parent_rows(key_of, make_row)` | An item and its parent's key |
| `to_depth_rows(make_row)` | An item and its depth |
| `to_path_rows(key_of, make_row)` | An item and its path |
| `to_text_path_rows(separator, key_of, make_row)` | An item and its path as one text |

- `build` and `make_row` may fail, which ends the call with their failure. If `build` is a closure, name the result's type, as in `threads: List<Comment> = …`.
- If `build` is a named function, or passes the children on to one, have that function `take` them, as `comment` does with `take replies: List<Comment>`. One that only borrows them copies every subtree that it stores. In a development build, such as `stet run`, a chain of 10,000 rows then takes 10 seconds, against under a millisecond with `take`, and `stet check` doesn't warn of it.
- An Outline's `entries` lists each `item` with its `depth`, parents first.
- `from_trees` and `from_trees_by` can't tell that two nodes are the same, so they follow a loop until memory runs out. If your nodes are ids that might form one, walk them with keys, as [Nodes that might contain themselves](#nodes-that-might-contain-themselves) shows.

## Faulty rows
Each `from_…_rows` call fails with `Faulty { faults }` if anything is wrong. A fault names rows by their positions, from 0. `fault.rows()` lists them, and `"{fault}"` describes it.

| Fault | Meaning |
|-|-|
| `:orphan(row)` | No row has its parent's key or path |
| `:duplicate(rows)` | These rows have the same key or path |
| `:parent_loop(rows)` | Each has the next as its parent, and the last has the first |
| `:skipped_depth(row, above)` | It's more than one level below `above`, the nearest earlier row that's shallower. If there's none, it's deeper than 0 |
| `:negative_depth(row)`, `:empty_path(row)` | It has no place in any tree |

To carry on with what's sound, write `salvage_` in place of `from_`. That returns the `sound` Outline, the `faults`, and the positions of the rows that are `left_out`. Those are the faulty rows and everything under them, except that the first of some duplicates is kept. With parent keys or paths, it gets the children of them all.

`to_parent_rows` fails with `Faulty` too if two items share a key, and `to_path_rows` does if two siblings do, since those rows couldn't be read back. These faults give positions in `entries`. If your `make_row` can fail with `Faulty` as well, because it reads other rows, catch that inside it and fail with a type of your own. Otherwise nothing says whose rows are meant, and the compiler only allows `catch _`.

## Repairing rows
To keep nearly every row, write `repair_` in place of `from_`. A repair never fails. Its `outline()` is the repaired hierarchy, which you list, build or write like any other Outline. Its `faults` are exactly a salvage's, and `left_out` has the positions of the empty paths and of the duplicates other than the first. Those rows cause no stand-in.

```stet
repair = tree_rows.repair_parent_rows(posts, post => post.id, post => post.reply_to)
threads: List<Comment> = repair.outline().to_trees((member, replies) => match member {
  :row(post) => comment(post, replies)
  :stand_in(id, _first_row) => Comment { id, text: "[deleted]", replies }
})
```

| Form | How it's repaired |
|-|-|
| Parent keys | Each missing parent gets one stand-in, which is a root. Each loop is cut at its earliest row, which becomes a root |
| Paths | Each missing ancestor, at every level, gets one stand-in under its own parent. Its key is the last one of its path |
| Depths | There are no stand-ins. A row of depth 0 or less is a root. Any other goes under the nearest earlier row that's shallower, or is a root if there's none. A later duplicate's children go to the first |

- With parent keys or paths, the result is a `Repair`, and each item is a `Member`: `:row(row)` or `:stand_in(key, first_row)`. With depths it's a `DepthRepair`, whose items are your rows.
- `first_row` is the position of the earliest kept row that names the stand-in as its parent, or whose path passes through it. Among its siblings, the stand-in is ordered as if it had that position.
- The outline borrows from the repair, as well as from your rows. A `Repair` makes a new one on each call of `outline()`.

## Paths as one text
A path with text keys can be one text, with a separator that you choose. `path_keys(text, separator)` returns the keys of one, so you can name a row's node by the last.

```stet
files = ["src/ui/menu", "/src/", "src//ui"]
outline = tree_rows.from_text_path_rows(files, "/", file => file)
crumbs = outline.to_text_path_rows(
  " > ",
  file => tree_rows.path_keys(file, "/").last() else panic("an empty path is a fault"),
  (_, text) => text,
)
```

`crumbs` is then `src`, `src > ui` and `src > ui > menu`. There are also `salvage_text_path_rows` and `repair_text_path_rows`. All three give what reading the keys as lists does.

- A `Separator` is any text that isn't empty. If it comes from input, use `tree_rows.Separator.of(text)`, which is none for an empty one.
- Reading ignores separators at either end, and counts several in a row as one, so a text with nothing else is an empty path. Spaces and case are kept, and count when keys are compared.
- Separators are found from left to right, and don't overlap. With `::`, the keys of `a:::b` are `a` and `:b`.
- Only a whole separator counts, so one that has been trimmed becomes part of a key, with no fault. With `" > "`, the cell `Home > Kitchen >` has the last key `Kitchen >`.
- Writing fails with `Faulty` if siblings share a key. Otherwise it fails with `Unwritable { entries }` if any text would be read back as other keys, since nothing is escaped. That lists the positions of the keys that are empty or hold the separator, and of any parent's key that would run into it, as `a:` would before `::`. Choose another separator for those, or use `to_path_rows`, which takes any keys.

## Nodes that might contain themselves
`from_keyed_trees` and `from_keyed_trees_by` fail with `Looped { keys }` if a node has the key of one of its own ancestors. A key may repeat anywhere else, as a shared screw or assembly does. With no loop, they give just what a walk without keys does.

```stet
var parts = Map<Text, List<Text>>()
parts["bike"] = ["frame", "wheel"]
parts["wheel"] = ["hub"]
parts["hub"] = ["wheel"]

products: List<Text> = ["bike"]
sheet = {
  outline = tree_rows.from_keyed_trees(products, id => id, id => parts.get(id) else [])
  outline.to_depth_rows((id, depth) => "{depth},{id}").join("\n")
} catch tree_rows.Looped { keys } {
  "These parts contain themselves: {keys.join(", ")}"
}
```

`sheet` is then `These parts contain themselves: wheel, hub`.

- The walk stops at the first such node in reading order, without asking for its children. `keys` goes from that ancestor down to the node's parent.
- A failure can't hold a borrow, so these keys have to own their data. Use a Text, and not a Str.
- Reading such ids as parent rows won't find the loop, since a loop through a later duplicate row is reported only as duplicates. The rows `bike`, `wheel` in `bike`, `hub` in `wheel` and `wheel` in `hub` only give "rows 1, 3 are duplicates", as harmless rows with a shared screw would.

## What's proved
These hold of the public calls, for every input, within the limits that follow.

- **Trees come back the same.** A forest with unique keys is flattened and rebuilt without a failure, in all three forms, and the result equals it. So it is with paths as one text, unless a key can't be written with your separator.
- **Walking trees.** The outline's roots are your roots, and the entries under each node are its children, in order. No outline skips a depth.
- **Walking with keys.** That holds of a walk with keys that succeeds too, and it lists no node below another with the same key. If it fails, the loop is really there: some way down from a root goes through just those keys, one after another, and then meets the first again. So trees with no loop are never refused.
- **Reading rows.** Each row is under the parent that its key, depth or path gives, and siblings follow row order. A `from_…_rows` call that succeeds has every row once, and keeps the order and the depths of depth rows. A salvage keeps, once each, the roots and descendants that are sound, and `left_out` is exactly the other rows.
- **Faults.** Every orphan, duplicate, loop, empty path, and skipped or negative depth is reported. Each fault that's reported is real, is listed once and has all of its rows, and they're ordered by their first rows. A `from_…_rows` call fails just when there's a fault, so sound rows are never refused.
- **Repairs.** Every row is there once, apart from those in `left_out`, which is exactly the empty paths and later duplicates. The rows' parents, the stand-ins and the order of siblings are as described above, and no stand-in is a leaf. The faults equal a salvage's. A row that a salvage keeps has the same parent, and siblings that are rows follow row order. If depth rows have no fault at all, they keep their order and their depths.
- **Repairs read back.** A repair can be written in the form it was read in, with the same keys and, for text paths, the same separator. A strict read of that finds no fault, and gives the same order and depths.
- **Building trees.** Each node is what `build` makes of its item and its own children's nodes, in order, and the result is the roots' nodes.
- **Writing rows.** There's one row for each entry, in order, which is what `make_row` makes of the item and its depth, its parent's key or its path. A path's text is its keys, joined by the separator.
- **Refusing to write.** Parent rows fail with `Faulty` just when two items share a key, and paths just when two siblings do. Without such duplicates, text paths fail with `Unwritable` just when some text would be read back as other keys. Either failure lists all the entries at fault, even if `make_row` would have failed. The only other failure is `make_row`'s own.
- **Reading paths as one text.** A text's keys are the parts between its separators, apart from empty ones. All that's said above of reading, salvaging and repairing paths holds of those keys.
- **No crash or hang.** No call panics or recurses, so no depth of tree exhausts the stack. Reading or repairing rows, building trees and writing rows always end, if your functions do.

The proofs are about definitions that you can read. rules.stet defines what each form of rows means and what counts as a fault, and repair_rules.stet defines what a repair makes of it. path_text.stet defines a text's keys, and which keys can be written.

### Where the proofs stop
- The package is generic, and a proof only covers the types that it's checked for. proofs/every_call.stet has each call checked for one type of node or row, with text keys, with Int keys and with any functions. Other types are only checked as the demo and test/large.stet use them. To have a claim proved for your own types, put it on your function that calls the package.
- "Trees come back the same" is proved for one type of tree, with a text key, a value and a list of children. "Repairs read back" is proved for one type of row with text keys, and for plain depths. Both are in proved.stet.
- What's said of results is for functions of yours that only compute an answer. It doesn't cover one that uses a port or edits what it captures.
- The proofs take it that a separator isn't empty. If you pass a plain Text, that's checked at your call, and an empty one panics. `Separator.of` avoids that.
- A panic in your own functions isn't ruled out, and nor is running out of memory.
- Hashing or comparing a key can exhaust the stack if the key is itself a deeply nested value, such as a whole subtree.
- Walking trees isn't proved to end, since `children_of` could go on forever. Keys only stop a walk where one repeats, and not if they're always new.

Apart from that check of the separator, no rule relies on a check at run time. Your build may still keep a few of the package's index checks, which are proved never to fail, and list them as places that can panic.

## What's only tested
These have tests, but no proof.

- **When your functions are called.** A function that reads a node or a row is called once for each, in row order or the order of `entries`, so `key_of` may number the nodes as they're flattened. `build` is called once for each item, with children first and siblings in order. `make_row` is called once for each entry, in order, and not at all if there are duplicates or unwritable keys. The first failure of either ends the call, and is the one that you get.
- **Which loop a walk reports.** A walk with keys stops at the first loop in reading order, and doesn't ask for that node's children. Its answer and its calls of your functions are compared with a plain model, on small and generated parts lists.
- **Whole answers for faulty rows.** Salvages and repairs of each form are compared with the plain model in tests/model.tests. That's done on all the small cases of several kinds and on generated ones, with Int keys and with text keys.
- **The whole order of a repair.** On those same rows, a repair lists the salvaged rows in the salvage's own order, even those that aren't siblings. It lists sound rows just as a strict read does.
- **Texts and lists agree.** Reading texts gives the very same answer as reading their keys as lists, whether you read strictly, salvage or repair. What's proved is that both follow the same rules.
- **Descriptions.** Tests check `fault.rows()`, and the texts that describe a fault, an `Unwritable` and a `Looped`.
- **Round trips with Int keys.** These are tried on generated forests and on very deep chains.
- **Speed.** Work is close to linear in the size of the rows. For path rows, that size counts every key in every path, or every byte of their texts.

test/large.stet checks the speed. It runs up to a million rows of each form, in deep, wide and faulty shapes, and with text keys too. It also tries very long paths and separators, walks with keys, repairs, refusals to write, and reports that name a million rows. These are some of the times that it has measured.

| Job | Time |
|-|-|
| A round trip of a million rows, with parent keys or depths | 0.1 to 0.5 s |
| The same with paths | Up to 1.2 s |
| The same with paths as texts | Up to 2 s |
| Repairing one path of a million keys, and writing it with depths | 0.2 s, or 0.3 s from one text |
| Walking a chain or a loop of a million ids with keys | 0.1 s |

To check the package yourself, run `stet prove --thorough` and then `stet test --thorough --scripts` in its folder.
