# Reviews

## 2027-01-06, at 52ba8f8
No bug found.

### What was tried
All of it ran in programs that import the package, which aren't committed.
- 240,000 random inputs of up to eight rows, against a separate model in Python: salvages and repairs of parent keys, depths and text paths, and strict reads and writes of text paths. They had many duplicates and loops, the least and greatest Int as depths, and twelve separators, including ones that overlap themselves, NUL, a combining accent and one of 140 bytes. Every answer agreed.
- A million rows with keys that might hash badly, such as multiples of 2^32, equal pairs, records, arrays, optionals and padded texts. Each took under 1.5 s, as did repairing a list of a million files. The ticket's case 7, with every key the same, took 0.3 s. Splitting 20 MB that nearly matches its separator everywhere took under 0.2 s.
- Trees a million deep, with children in a List, a Map, a Box, a Frozen or a variant, and a `build` that fails at the root. Whole trees of that depth worked as keys too, though README.md warns that they may not.
- README.md's three examples, and the release of a program with a claim about its own row and key types.

### For the owner to decide
Each of these follows what README.md or NOTES.md says, but could hurt a user. The worst is first.
1. **A loop among ids makes `from_trees` run until memory is gone.** With root 0, where 0's child is 1 and 1's child is 0, it was still walking when it was stopped at ten million nodes. A parts list that contains itself would do this. Only reading rows reports loops.
2. **Not every hierarchy can be written as text paths,** though the ticket says that any can. Writing `Music[AC/DC]` with `/` fails with `Unwritable { entries: [1] }`, so one name stops a whole export. Writing it as it is would give back another tree. This is the open question in NOTES.md.
3. **An empty separator from input stops the caller's program.** `path_keys("a/b", separator)` builds with a plain Text, and panics at the call if that's empty. `Separator.of` avoids it, but nothing makes a user call that.
4. **With ` > `, a separator that has lost a space becomes part of a key, with no fault.** A strict read of `Home`, `Home > > Pots`, `Home > Kitchen >`, `Home > Kitchen` gives `Home[> Pots, Kitchen >, Kitchen]`. Trimming a spreadsheet's cells makes such texts from `Home >  > Pots` and `Home > Kitchen > `.
