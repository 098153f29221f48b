# Notes

## Open questions about the spec
- **What is a duplicate among paths?** We take a row's whole path as its identity, as a file system does. So `a/x` and `b/x` are two sound rows, and `a/b/a` isn't a loop. If keys are meant to be unique across the whole tree in this form too, those would have to be faults.
- **What should flattening do when keys aren't unique?** The spec only promises a round trip for unique keys. We refuse to write parent or path rows that couldn't be read back, and say which nodes clash. Depth rows are always written.
- **Should walking trees notice a loop?** The spec only asks for loops in rows. Nodes that own their children can't form one, but ids can, and `from_trees` then goes on until memory runs out. Noticing it would take a walk that's given each node's key, or a limit on depth.

## Rules that must always hold
1. A tree with unique keys comes back the same after it's flattened and rebuilt, in all three forms.
2. Every node is under the parent that its row gives, and siblings follow row order.
3. No row vanishes silently, and none appears twice. Each is either in the trees or listed as left out, and a row is left out only because of a fault that's reported.
4. Every orphan, duplicate, loop and skipped depth is reported, with its rows, and sound rows are never refused.
5. No depth of tree exhausts the stack, and no rows, however faulty, cause a crash or a hang.
6. Work stays close to linear in the size of the rows.

## Other rules that a user would notice
- Faults are ordered by the first row that each names. A loop starts at its earliest row, and a row that only leads into a loop is left out but isn't named in it.
- A row can have several faults. A duplicate whose parent is missing is also an orphan.
- A parent key or path refers to the first row that has it. So a later duplicate's children go to the first, and a later duplicate is never part of a loop. With depths, the rows under a later duplicate are left out with it.
- In depths 0, 2, 2, both of the later rows skip a depth. In 0, 2, 3, only the second does, and the third is left out because it's under it.
- A path whose parent path has no row is an orphan, even if a shorter prefix has one. Missing ancestors are never made up.
- A function that reads a key, a parent, a depth, a path or children is called once for each item, in row order or the order of `entries`. So `key_of` may number the nodes as they're flattened.
- `to_trees` builds children before their parent, and siblings in order.
- `make_row` is called in the order of `entries`. Duplicates are refused before it's first called.
