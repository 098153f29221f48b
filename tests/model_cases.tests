// The rows on which the package is compared with the model, most of which are faulty.
import tree_rows { Separator }
import ./comparisons { comes_back, compare_depths, compare_parents, compare_paths, compare_texts }
import ./model { positions }
import ./samples { text_key }

// Each `check_` function tries its rows with Int keys, and again with text keys.
fn check_parents(keys: [Int], parent_keys: [Int?]) {
  compare_parents(keys, parent_keys)
  compare_parents(keys.map(text_key), parent_keys.map(parent => parent.map(text_key)))
}

fn check_depths(keys: [Int], depths: [Int]) {
  compare_depths(keys, depths)
  compare_depths(keys.map(text_key), depths)
}

fn check_paths(paths: [List<Int>]) {
  compare_paths(paths)
  compare_paths(paths.map(path => path.map(text_key)))
}

// Some of these can overlap themselves, and the last starts with the same byte as a letter below.
const separators: List<Separator> = [":", "::", ":a:", "a:", "\u{e8}"]

fn spelled(picks: [Int]) -> Text {
  letters = [":", "a", "\u{e9}", "\u{e8}"]
  picks.map(pick => letters[pick % letters.size]).join("")
}

// Calls `visit` with every list of `size` numbers that are below `limit`.
fn each_list(size: Size, limit: Int, visit: fn([Int])) {
  for code in 0..limit.pow(size) {
    visit(List.filled_by(size, at => code / limit.pow(at) % limit))
  }
}

test "parent keys: every way to link five rows, with a missing key among the choices" {
  each_list(
    5,
    7,
    picks => check_parents(positions(5), picks.map(pick => if pick < 6 { pick } else { none })),
  )
}

test "parent keys: every way to link four rows whose keys may repeat" {
  each_list(4, 3, keys => {
    each_list(4, 4, picks => check_parents(keys, picks.map(pick => if pick < 3 {
      pick
    } else {
      none
    })))
  })
}

test "parent keys: generated rows, of which a few repeat a key" (picks: List<(u8, u8?)>) {
  keys = List.filled_by(picks.size, at => if picks[at].0 % 8 == 7 {
    Int(picks[at].0) % picks.size
  } else {
    at
  })

  check_parents(keys, picks.map(pick => pick.1.map(parent => Int(parent) % (picks.size + 1))))
}

test "depths: every five rows from -1 to 3, with one repeated key" {
  each_list(5, 5, picks => check_depths([0, 1, 2, 1, 3], picks.map(pick => pick - 1)))
}

test "depths: generated rows" (picks: List<(u8, u8)>) {
  check_depths(picks.map(pick => Int(pick.0)), picks.map(pick => Int(pick.1 % 6) - 1))
}

test "paths: every four rows from a few paths" {
  choices: List<List<Int>> = [[], [1], [2], [1, 1], [1, 2], [2, 1], [1, 2, 1], [1, 2, 1, 2]]
  each_list(4, choices.size, picks => check_paths(picks.map(pick => choices[pick])))
}

test "paths: generated rows" (picks: List<List<Bool>>) {
  check_paths(picks.map(steps => steps.first_items(3).map(step => Int(step))))
}

test "paths: every three rows whose keys would run together if they were joined" {
  choices: List<List<Text>> = [
    [],
    [""],
    ["", ""],
    ["a"],
    ["a", ""],
    ["", "a"],
    ["a", "b"],
    ["ab"],
    ["a/b"],
    ["a", "b", "c"],
    ["a/b", "c"],
    ["a", "b/c"],
  ]

  each_list(3, choices.size, picks => compare_paths(picks.map(pick => choices[pick])))
}

test "keys that borrow their text are compared by what it says" (picks: List<(u8, u8?)>) {
  names = picks.map(pick => text_key(pick.0 % 12))
  parents = picks.map(pick => pick.1.map(parent => text_key(parent % 12)))
  compare_parents(names.map(name => name[..]), parents.map(parent => parent.map(name => name[..])))
}

test "text paths: every two rows of four characters, of which some are the separator's" {
  separator = separators[each(0..separators.size)]
  each_list(8, 2, picks => compare_texts([spelled(picks[..4]), spelled(picks[4..])], separator))
}

test "text paths: generated rows" (picks: List<List<u8>>) {
  texts = picks.map(letters => spelled(letters.first_items(7).map(letter => Int(letter))))
  for separator in separators { compare_texts(texts, separator) }
}

test "text paths: any text has the model's keys" (parts: List<Text>, separator: Separator) {
  text = parts.join(separator)
  expect tree_rows.path_keys(text, separator) == model.path_keys(text, separator)
}

test "text paths: every three short keys are written, unless they'd be misread" {
  separator = separators[each(0..separators.size)]
  choices: List<Text> = ["", "a", ":", "::", "a:", ":a", ":a:", "\u{e9}", "\u{e9}:a", "\u{e8}"]
  each_list(3, choices.size, picks => {
    keys = picks.map(pick => choices[pick])
    _ = comes_back(keys, [0, 1, 2], separator)
    if keys[0] != keys[2] { _ = comes_back(keys, [0, 1, 0], separator) }
  })
}
