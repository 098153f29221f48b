# Notes

## Open questions about the spec
None.

## Rules that must always hold
1. A tree with unique keys comes back the same after it's flattened and rebuilt, in all three forms.
2. Every node is under the parent that its row gives, and siblings follow row order. Only a repair moves a row, and only where that parent is missing, left out or on a loop, or the row's depth is faulty.
3. No row vanishes silently, and none appears twice. Each is either in the trees or listed as left out, and a row is left out only because of a fault that's reported. A repair leaves out just the empty paths and the duplicates other than the first, and each of its stand-ins has a row somewhere below it.
4. Every orphan, duplicate, loop and skipped depth is reported, with its rows, and sound rows are never refused.
5. No depth of tree exhausts the stack, and no rows, however faulty, cause a crash or a hang.
6. Work stays close to linear in the size of the rows. For a walk with keys, it's close to linear in the nodes that it reaches, however many of their siblings it never gets to.
7. A repair never disturbs what's sound. Each row that a salvage keeps has the same parent and the same order among those rows, so sound rows give just what a strict read gives.
8. A repaired hierarchy, written in the form that it was read in, is read back strictly with no fault, as the same trees.
9. Reading paths as texts gives the same trees, faults and left-out rows as reading their keys as lists does.
10. A walk with keys never lists a node below another with the same key, and any loop that it reports is really there. It refuses nothing else, and with no loop it gives just what a walk without keys does.

## Other rules that a user would notice
- A loop's fault starts at its earliest row. A row that only leads into a loop isn't named in it, though a salvage leaves it out.
- A row can have several faults. A duplicate whose parent is missing is also an orphan.
- A parent key or path refers to the first row that has it, so a later duplicate is never part of a loop. With depths, a salvage leaves out the rows under a later duplicate with it.
- In depths 0, 2, 2, both of the later rows skip a depth. In 0, 2, 3, only the second does, and a salvage leaves out the third because it's under it.
- A path row's identity is its whole path, so `a/x` and `b/x` are two sound rows, and `a/b/a` isn't a loop.
- A path whose parent path has no row is an orphan, even if a shorter prefix has one. Only a repair makes up missing ancestors, and an ancestor that has a row anywhere isn't missing.
- A repair's depths are those of the repaired trees, and not those that its rows had.
