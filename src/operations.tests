// Makes the move on rows of letters, and returns the rows that it writes.
fn written(word: Str, x: Str, y: Str = "", extra: Str = "") -> Text {
  operation = Operation.find(word, []) else panic("no such operation")
  letters = (x + y).char_list()
  operation.writes(x.size, extra)
    .map(each => each.sources.map(at => if at is some(i) { "{letters[i]}" } else { "." }).join(""))
    .join(" ")
}

test "shifts" {
  expect written("left", "abcd", extra: "1") == "bcd."
  expect written("right", "abcd", extra: "3") == "...a"
  expect written("rotate", "abcd", extra: "1") == "bcda"
  expect written("align", "abcd", "efgh", "3") == "defg"
}

test "copies and blends" {
  expect written("copy", "abcd", "efgh") == "efgh"
  expect written("blend", "abcd", "efgh", "0111") == "afgh"
}

test "interleaves" {
  expect written("ziplo", "abcd", "efgh") == "aebf"
  expect written("ziphi", "abcd", "efgh") == "cgdh"
  expect written("zip", "abcd", "efgh") == "aebf cgdh"
  expect written("unzip", "aebf", "cgdh") == "abcd efgh"
}

test "unzip undoes zip on rows of an odd width too" {
  expect written("zip", "abc", "def") == "adb ecf"
  expect written("unzip", "adb", "ecf") == "abc def"
}

test "a bad count or mask is refused" {
  expect written("left", "abcd", extra: each("0", "4", "-1", "+1", "x", "")) fails Mistake { .. }
  expect written("blend", "abcd", "efgh", each("011", "01110", "0121")) fails Mistake { .. }
}
