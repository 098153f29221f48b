# Notes

## Open questions about the spec
None.

## Rules that must always hold
1. A tree with unique keys comes back the same after it's flattened and rebuilt, in all three forms.
2. Every node is under the parent that its row gives, and siblings follow row order. Only a repair moves a row, and only where that parent is missing, left out or on a loop, or the row's depth is faulty.
3. No row vanishes silently, and none appears twice. Each is either in the trees or listed as left out, and a row is left out only because of a fault that's reported.
4. Every orphan, duplicate, loop and skipped depth is reported, with its rows, and sound rows are never refused.
5. No depth of tree exhausts the stack, and no rows, however faulty, cause a crash or a hang.
6. Work stays close to linear in the size of the rows.
7. A repair has every row exactly once, apart from empty paths and duplicates other than the first, and every stand-in has a row somewhere below it.
8. A repair never disturbs what's sound. Each row that a salvage keeps has the same parent and the same order among those rows, so sound rows give just what a strict read gives.
9. A repaired hierarchy, written in the form that it was read in, is read back strictly with no fault, as the same trees.
10. Reading paths as texts gives the same trees, faults and left-out rows as reading their keys as lists does.
11. A walk with keys never lists a node below another with the same key, and any loop that it reports is really there. It refuses nothing else, and with no loop it gives just what a walk without keys does.
12. A walk with keys does work that's close to linear in the nodes that it reaches, however many of their siblings it never gets to.

## Other rules that a user would notice
- Faults are ordered by the first row that each names. A loop starts at its earliest row, and a row that only leads into a loop isn't named in it, though a salvage leaves it out.
- A row can have several faults. A duplicate whose parent is missing is also an orphan.
- A parent key or path refers to the first row that has it. So a later duplicate's children go to the first, and a later duplicate is never part of a loop. With depths, a salvage leaves out the rows under a later duplicate with it.
- In depths 0, 2, 2, both of the later rows skip a depth. In 0, 2, 3, only the second does, and a salvage leaves out the third because it's under it.
- A path row's identity is its whole path, so `a/x` and `b/x` are two sound rows, and `a/b/a` isn't a loop.
- A path whose parent path has no row is an orphan, even if a shorter prefix has one. Only a repair makes up missing ancestors.
- A function that reads a key, a parent, a depth, a path or children is called once for each item, in row order or the order of `entries`. So `key_of` may number the nodes as they're flattened.
- `to_trees` builds children before their parent, and siblings in order.
- `make_row` is called in the order of `entries`. Duplicates are refused before it's first called.
- A repair never fails, and reports exactly the faults that a salvage does. A row that it leaves out causes no stand-in.
- A stand-in has a missing ancestor's key and the position of the earliest kept row that needs it. Among its siblings it's ordered as if it had that position.
- Repairing parent keys gives each missing key that a kept row names one stand-in, which is a root. It cuts each loop at its earliest row, which becomes a root.
- Repairing paths gives each missing ancestor, at every level, one stand-in under its own parent. Every kept row whose path passes through it needs it, even one that isn't an orphan. An ancestor that has a row anywhere isn't missing.
- Repairing depths makes no stand-ins. A row of depth 0 or less is a root. Any other goes under the nearest earlier row that's shallower, or is a root if there's none. If that row is a later duplicate, it goes under the first row with that key. The result's depths are those of the repaired trees.
- A path's text is its keys with the separator between them. The separator is any text that isn't empty. Reading ignores separators at either end, and counts several in a row as one, so a text with nothing else is an empty path. Spaces and case are kept, and count when keys are compared.
- Separators are found from left to right, and don't overlap. With `::`, the keys of `a:::b` are `a` and `:b`, and those of `a:::` are `a` and `:`.
- Writing paths as texts refuses a key that's empty or holds the separator. It also refuses a parent's key whose end would be read as the start of the separator, as `a:` would before `::`. A leaf may have such a key. Every such entry is reported, before `make_row` is first called. If siblings also share a key, only the duplicates are reported.
