# Reviews

## 2027-01-06, at 52ba8f8
No bug found.

### What was tried
All of it ran in programs that import the package, which aren't committed.
- 240,000 random inputs of up to eight rows, against a separate model in Python: salvages and repairs of parent keys, depths and text paths, and strict reads and writes of text paths. They had many duplicates and loops, the least and greatest Int as depths, and twelve separators, including ones that overlap themselves, NUL, a combining accent and one of 140 bytes. Every answer agreed.
- A million rows with keys that might hash badly, such as multiples of 2^32, equal pairs, records, arrays, optionals and padded texts. Each took under 1.5 s, as did repairing a list of a million files. The ticket's case 7, with every key the same, took 0.3 s. Splitting 20 MB that nearly matches its separator everywhere took under 0.2 s.
- Trees a million deep, with children in a List, a Map, a Box, a Frozen or a variant, and a `build` that fails at the root. Whole trees of that depth worked as keys too, though README.md warns that they may not.
- README.md's three examples, and the release of a program with a claim about its own row and key types.

### For the owner to decide
Each of these follows what README.md or NOTES.md says, but could hurt a user. The worst is first.
1. **A loop among ids makes `from_trees` run until memory is gone.** With root 0, where 0's child is 1 and 1's child is 0, it was still walking when it was stopped at ten million nodes. A parts list that contains itself would do this. Only reading rows reports loops.
2. **Not every hierarchy can be written as text paths,** though the ticket says that any can. Writing `Music[AC/DC]` with `/` fails with `Unwritable { entries: [1] }`, so one name stops a whole export. Writing it as it is would give back another tree. This is the open question in NOTES.md.
3. **An empty separator from input stops the caller's program.** `path_keys("a/b", separator)` builds with a plain Text, and panics at the call if that's empty. `Separator.of` avoids it, but nothing makes a user call that.
4. **With ` > `, a separator that has lost a space becomes part of a key, with no fault.** A strict read of `Home`, `Home > > Pots`, `Home > Kitchen >`, `Home > Kitchen` gives `Home[> Pots, Kitchen >, Kitchen]`. Trimming a spreadsheet's cells makes such texts from `Home >  > Pots` and `Home > Kitchen > `.

## 2027-01-06, at 632bd5b
No bug found. This review looked where the one above didn't.

### What was tried
All of it ran in programs that import the package, which aren't committed.
- Twenty sets of keys, each on 10,000 random inputs, whose answers were compared with those for plain Int keys: salvages and repairs of parent keys, depths and paths, and writes of parent keys and paths. They included `none` as a key, empty texts and lists, an empty record, padded records, variants, Decimals, and u64s and i128s too large for an Int. Every row held a NaN. Every answer agreed.
- Ways to build a chain of a million nodes that might copy subtrees: README.md's repair example, `{ ..node, replies }`, reading the children after storing them, and nodes of a `unique type`. Each took under 0.3 s. Four tasks built such chains from one Outline.
- A million paths that differ only in where their separators fall, a million that are 20 zeros and ones, and a million nested keys that differ only 21 levels down. Each repair took 3 to 5 s, and the times grew in step with the rows.
- JavaScript and Wasm builds of an importer, with a million rows as a chain, a loop and a list of files, the ticket's case 7, and keys with emoji and byte order marks. The counts and keys were right, and no stack ran out. Wasm took up to 2 s, and JavaScript up to 9 s.
- The release of the package, and of an importer that says `must not panic` and reads and writes every form, with pairs and bytes as keys.

### For the owner to decide
Neither breaks a rule in README.md or NOTES.md, but each could hurt a user. The four above still stand.
1. **A loop that hangs from a root is never reported as a loop.** README.md says to read ids that might form a loop as parent rows. For a wheel that contains itself, those are `bike`, `wheel` in `bike`, `hub` in `wheel`, and `wheel` in `hub`. The only fault is `rows 1, 3 are duplicates`. A harmless shared part gets the very same report: `bike`, `screw` in `bike`, `hub` in `bike`, and `screw` in `hub`. So a user whose parts may repeat can't tell from the faults whether walking them will end. NOTES.md says that a later duplicate is never part of a loop.
2. **A named `build` that leaves out `take` is very slow on deep trees in a development build.** With `fn comment(post: Post, replies: List<Comment>)`, a chain of 10,000 rows took 10 s under `stet run`, and one of 200,000 was stopped after three minutes. With `take`, as README.md's example has it, or under `stet build`, the first took 1 ms or less. `stet check` gives no warning, and README.md doesn't say that `take` matters.
