# tree_rows

A Stet package that converts nested trees of any type to and from flat rows with parent keys, depths or paths. It keeps siblings in order, allows several roots, and reports every orphan, duplicate, loop and skipped depth. Work is close to linear in the size of the rows, and a tree can be as deep as memory allows.

Add it to your project with `stet add PATH_TO_THIS_FOLDER acme/tree_rows`, using any scope for `acme`.

```stet
import acme/tree_rows

data Post { id: Int, reply_to: Int?, text: Text }
data Comment { id: Int, text: Text, replies: List<Comment> }

fn comment(post: Post, take replies: List<Comment>) -> Comment {
  Comment { id: post.id, text: post.text, replies }
}

fn main() {
  posts = [
    Post { id: 2, reply_to: 1, text: "Try a narrower tire." },
    Post { id: 1, reply_to: none, text: "My mudguard rubs." },
  ]

  // From rows to trees. If any rows are faulty, this fails with all of their faults.
  sorted = tree_rows.from_parent_rows(posts, post => post.id, post => post.reply_to)
  threads = sorted.to_trees(comment)

  // And back, this time with paths.
  outline = tree_rows.from_trees(threads, each => each.replies)
  for line in outline.to_path_rows(each => each.id, (each, path) => "{path} {each.text}") {
    Console.print(line)
  }
}
```

That prints `[1] My mudguard rubs.` and `[1, 2] Try a narrower tire.` demo/main.stet is a longer example, with faulty rows and a parts list.

## The calls
A conversion is two calls. The first reads your own nodes or rows into an `Outline`, which borrows them.

| Call | What it reads |
|-|-|
| `from_trees(roots, children_of)` | Nodes that keep their children in a list |
| `from_trees_by(roots, children_of)` | Other nodes, such as binary trees. Gather the children in a `List<read Node>` |
| `from_parent_rows(rows, key_of, parent_of)` | Rows in any order. A root's parent is `none` |
| `from_depth_rows(rows, key_of, depth_of)` | Rows in outline order. A root's depth is 0 |
| `from_unkeyed_depth_rows(rows, depth_of)` | The same, where rows may repeat, as a screw does in a parts list |
| `from_path_rows(rows, path_of)` | Rows in any order. A path is the keys from a root down to the row itself |

The second is a method of the Outline. Any pair works, so rows can go straight to another form of rows.

| Method | Your function is given |
|-|-|
| `to_trees(build)` | An item and its finished children |
| `to_parent_rows(key_of, make_row)` | An item and its parent's key |
| `to_depth_rows(make_row)` | An item and its depth |
| `to_path_rows(key_of, make_row)` | An item and its path |

- `build` and `make_row` may fail, which ends the call with their failure. If `build` is a closure, name the result's type, as in `threads: List<Comment> = …`.
- An Outline's `entries` lists each `item` with its `depth`, parents first.
- A tree has to be finite. If your nodes are ids that might form a loop, read them as parent rows.

## Faulty rows
Each `from_…_rows` call fails with `Faulty { faults }` if anything is wrong. A fault names rows by their positions, from 0. `fault.rows()` lists them, and `"{fault}"` describes it.

| Fault | Meaning |
|-|-|
| `:orphan(row)` | No row has its parent's key or path |
| `:duplicate(rows)` | These rows have the same key or path |
| `:parent_loop(rows)` | Each has the next as its parent, and the last has the first |
| `:skipped_depth(row, above)` | It's more than one level below `above`, the nearest earlier row that's shallower. If there's none, it's deeper than 0 |
| `:negative_depth(row)`, `:empty_path(row)` | It has no place in any tree |

To carry on with what's sound, write `salvage_` in place of `from_`. That returns the `sound` Outline, the `faults`, and the positions of the rows that are `left_out`. Those are the faulty rows and everything under them, except that the first of some duplicates is kept.

`to_parent_rows` fails with `Faulty` too if two items share a key, and `to_path_rows` does if two siblings do, since those rows couldn't be read back. These faults give positions in `entries`.

## What's proved
The package is generic, and its proofs are checked for Int keys and the few other types that it and its demo use.

- No call panics or recurses, so no depth of tree exhausts the stack. That leaves out your own functions and running out of memory. Reading rows and building trees always end, if your functions do.
- No row vanishes silently. A `from_…_rows` call that succeeds has as many entries as there were rows. In a salvage, the sound rows and those left out add up to that number, and rows are left out only if a fault is reported.

These are proved of the steps inside those calls. Passing your keys, depths and paths to the steps is only tested.

- With parent keys, and with unkeyed depths, each row is linked to the right parent, and each fault found in linking is real.
- Every orphan, duplicate, empty path, and skipped or negative depth is reported.
- Given the links, every root and all its descendants are placed, once each, under their parents and with siblings in row order. `left_out` is exactly the other rows.
- Each loop that's reported is real. That every loop is reported is only tested.

## What's only tested
- Trees come back the same in all three forms, on generated forests and very deep chains. Walking trees, building nodes and writing rows are checked in this way and by examples.
- The whole answer for faulty rows, in each form, is compared with a plain model, on all the small cases of several kinds and on generated ones (tests/model.tests).
- Work is close to linear. test/large.stet runs a million rows in deep, wide and faulty shapes. A round trip took about 0.3 s, or 0.7 s with paths. The size of path rows counts every key in every path.
