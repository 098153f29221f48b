// Paths that are held as one text.
import tree_rows { Separator, path_keys }

test "a text's keys keep their spaces and their case" {
  expect path_keys("/a// b/c d/", "/") == ["a", " b", "c d"]
  expect path_keys(" > Home >  > kitchen  > a>b", " > ") == ["Home", "kitchen ", "a>b"]
  expect path_keys("\u{e9}\u{2192}\u{2190}\u{2192}", "\u{2192}") == ["\u{e9}", "\u{2190}"]
}

test "a text that's empty, or has only separators, has no keys" {
  expect path_keys(each("", "/", "///"), "/") == []
  expect path_keys("::::", "::") == []
}

test "separators are found from left to right, and don't overlap" {
  expect path_keys("a:::b", "::") == ["a", ":b"]
  expect path_keys("a:::", "::") == ["a", ":"]
  expect path_keys("a > > b", " > ") == ["a", "> b"]
}

test "a separator is any text that isn't empty" (text: Text) {
  expect (Separator.of(text) is none) == text.is_empty()
}
