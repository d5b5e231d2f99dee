// Makes the move on rows of letters, and returns the rows that it writes.
fn written(word: Str, x: Str, y: Str = "", extra: Str = "") -> Text {
  operation = Operation.find(word, []) else panic("no such operation")
  letters = (x + y).char_list()
  operation.writes(x.size, extra)
    .map(each => each.sources.map(at => if at is some(i) { "{letters[i]}" } else { "." }).join(""))
    .join(" ")
}

test "shifts" {
  expect written("left", "abcd", extra: "1") == "bcd."
  expect written("right", "abcd", extra: "3") == "...a"
  expect written("rotate", "abcd", extra: "1") == "bcda"
  expect written("align", "abcd", "efgh", "3") == "defg"
}

test "copies and blends" {
  expect written("copy", "abcd", "efgh") == "efgh"
  expect written("blend", "abcd", "efgh", "0111") == "afgh"
}

test "interleaves" {
  expect written("ziplo", "abcd", "efgh") == "aebf"
  expect written("ziphi", "abcd", "efgh") == "cgdh"
  expect written("zip", "abcd", "efgh") == "aebf cgdh"
  expect written("unzip", "aebf", "cgdh") == "abcd efgh"
}

test "unzip undoes zip on rows of an odd width too" {
  expect written("zip", "abc", "def") == "adb ecf"
  expect written("unzip", "adb", "ecf") == "abc def"
}

test "a bad count or mask is refused" {
  expect written("left", "abcd", extra: each("0", "4", "-1", "+1", "x", "")) fails Mistake { .. }
  expect written("blend", "abcd", "efgh", each("011", "01110", "0121")) fails Mistake { .. }
}

test "a definition is written as it was read" {
  definition = Definition.parse("mix x xx: xx = x1 .;x=xx0 x0", 2, [])
  expect definition.writes
    == [Write { operand: 1, sources: [1, none] }, Write { operand: 0, sources: [2, 0] }]
  expect Operation.defined(definition).usage() == "mix x xx"
  expect definition.body() == "xx = x1 .; x = xx0 x0"
}

fn refusal(text: Str) -> Text {
  earlier = Definition.parse("swap x: x = x1 x0", 2, [])
  _ = Definition.parse(text, 2, [earlier]) catch mistake { return mistake.message }
  "accepted"
}

test "a bad definition is refused" {
  expect refusal(each("f x", "f: x = x0 x1", "")).starts_with("expected a name, its operands")
  expect refusal("swap x: x = x0 x0") == "the name 'swap' is taken"
  expect refusal("copy x: x = x0 x0") == "the name 'copy' is taken"
  expect refusal("undo x: x = x0 x0") == "the name 'undo' is taken"
  expect refusal(each("f x x: x = x0 x0", "f x1: x1 = . .")).starts_with("each operand needs")
  expect refusal("f x: y = x0 x0") == "'y' isn't an operand"
  expect refusal("f x: x = x0 x0; x = x1 x1") == "'x' is written twice"
  expect refusal("f x: x = x0") == "expected 2 bytes, but found 1"
  expect refusal("f x: x = x0 {each("x2", "y0", "x", "x-1")}").starts_with("expected a lane")
}
