// Paths that are held as one text. samples.tests says how their trees are drawn.
import tree_rows { Faulty, Member, Separator, Unwritable, path_keys }
import ./samples { Folder, drawn, drawn_repair, folder }

fn last_key(text: Str, separator: Separator) -> Text {
  path_keys(text, separator).last() else panic("a kept row has a key")
}

fn written(roots: [Folder], separator: Separator) -> List<Text> {
  outline = tree_rows.from_trees(roots, each => each.folders)
  outline.to_text_path_rows(separator, each => each.name, (_, text) => text)
}

fn name_of(member: Member<Str, Text>) -> Text {
  match member {
    :row(row) => last_key(row, "/")
    :stand_in(key, _) => key
  }
}

test "a text's keys keep their spaces and their case" {
  expect path_keys("/a// b/c d/", "/") == ["a", " b", "c d"]
  expect path_keys(" > Home >  > kitchen  > a>b", " > ") == ["Home", "kitchen ", "a>b"]
  expect path_keys("\u{e9}\u{2192}\u{2190}\u{2192}", "\u{2192}") == ["\u{e9}", "\u{2190}"]
}

test "a text that's empty, or has only separators, has no keys" {
  expect path_keys(each("", "/", "///"), "/") == []
  expect path_keys("::::", "::") == []
}

test "separators are found from left to right, and don't overlap" {
  expect path_keys("a:::b", "::") == ["a", ":b"]
  expect path_keys("a:::", "::") == ["a", ":"]
  expect path_keys("a > > b", " > ") == ["a", "> b"]
}

test "a separator is any text that isn't empty" (text: Text) {
  expect (Separator.of(text) is none) == text.is_empty()
}

test "a strict read takes a separator of several characters, and tells cases apart" {
  rows = ["Home > Kitchen", "Home", "Home > kitchen", "Home > Kitchen > Pots and pans"]
  outline = tree_rows.from_text_path_rows(rows, " > ", row => row)
  expect drawn(outline, row => last_key(row, " > ")) == "Home[Kitchen[Pots and pans], kitchen]"
}

test "a separator that has lost a space is part of a key" {
  rows = ["Home", "Home > > Pots", "Home > Kitchen >", "Home > Kitchen"]
  outline = tree_rows.from_text_path_rows(rows, " > ", row => row)
  expect drawn(outline, row => last_key(row, " > ")) == "Home[> Pots, Kitchen >, Kitchen]"
}

test "texts that only differ by their extra separators are one path" {
  rows = ["/usr/", "usr//bin", "/", "usr"]
  found = tree_rows.salvage_text_path_rows(rows, "/", row => row)
  expect drawn(found.sound, row => last_key(row, "/")) == "usr[bin]"
  expect found.sound.to_depth_rows((row, _) => row) == rows[..2]
  expect found.faults == [:duplicate([0, 3]), :empty_path(2)]
  expect found.left_out == [2, 3]
  expect tree_rows.from_text_path_rows(rows, "/", row => row) fails Faulty { faults: found.faults }
}

test "a repair gives each stand-in its own key alone" {
  rows = ["src/ui/menu", "README", "src/main"]
  repair = tree_rows.repair_text_path_rows(rows, "/", row => row)
  expect drawn_repair(repair, row => last_key(row, "/")) == "src*0[ui*0[menu], main], README"
  expect repair.faults == [:orphan(0), :orphan(2)]
  expect repair.left_out == []
  expect repair.outline().to_text_path_rows("::", name_of, (_, text) => text)
    == ["src", "src::ui", "src::ui::menu", "src::main", "README"]
}

test "each row is given its keys, with the separator between them" {
  roots = [folder("src", [folder("ui", [folder("menu")]), folder("main")]), folder("docs")]
  expect written(roots, "/") == ["src", "src/ui", "src/ui/menu", "src/main", "docs"]
  expect written(roots, `\`)[2] == `src\ui\menu`
}

test "a key may repeat, but not among siblings" {
  expect written([folder("a", [folder("x"), folder("x")])], "/") fails Faulty {
    faults: [:duplicate([1, 2])],
  }

  roots = [folder("a", [folder("x")]), folder("b", [folder("x")])]
  expect written(roots, "/") == ["a", "a/x", "b", "b/x"]
}

test "every key that's empty or holds the separator is refused" {
  roots = [folder("a", [folder("b/c"), folder("", [folder("d")])]), folder("e/")]
  expect written(roots, "/") fails Unwritable { entries: [1, 2, 4] }
  expect written(roots[1..], "::") == ["e/"]
  expect "{Unwritable { entries: [1, 2] }}"
    == "keys that are empty or clash with the separator are at entries 1, 2"
}

test "a key that would run into the separator is only refused if it has children" {
  expect written([folder("a:", [folder("b")])], "::") fails Unwritable { entries: [0] }
  expect written([folder("a >", [folder("b")])], " > ") fails Unwritable { entries: [0] }
  expect written([folder("a", [folder(":b:")]), folder("a:")], "::") == ["a", "a:::b:", "a:"]
  expect written([folder("a ", [folder("b")])], " > ") == ["a ", "a  > b"]
}

test "duplicates are reported ahead of keys that can't be written" {
  roots = [folder("a/b"), folder(""), folder("")]
  expect written(roots, "/") fails Faulty { faults: [:duplicate([1, 2])] }
}

test "README.md's example changes the separator" {
  files = ["src/ui/menu", "/src/", "src//ui"]
  outline = tree_rows.from_text_path_rows(files, "/", file => file)
  crumbs = outline.to_text_path_rows(
    " > ",
    file => tree_rows.path_keys(file, "/").last() else panic("an empty path is a fault"),
    (_, text) => text,
  )

  expect crumbs == ["src", "src > ui", "src > ui > menu"]
}
