import random

fn moves_of(patterns: [Str], width: Size = 3) -> List<Move> {
  var allowed = Allowed.new(Grid { rows: ["a", "b", "c"], width })
  for pattern in patterns { allowed.add(pattern, []) }
  allowed.moves
}

fn names_of(patterns: [Str], width: Size = 3) -> Text {
  moves_of(patterns, width).map(move => move.name).join("; ")
}

fn refusal(pattern: Str, width: Size = 3) -> Text {
  _ = moves_of([pattern], width) catch mistake { return mistake.message }
  "allowed"
}

test "a move reads and writes the rows that it names, and leaves the others" {
  expect moves_of(["zip c a"], width: 2)[0].sources == [5, 1, 2, 3, 4, 0]
  expect moves_of(["right b 1"], width: 2)[0].sources == [0, 1, none, 2, 4, 5]
}

test "a * stands for each other row, each count or each mask" {
  expect names_of(["zip * *"]) == "zip a b; zip a c; zip b a; zip b c; zip c a; zip c b"
  expect names_of(["copy * b"]) == "copy a b; copy c b"
  expect names_of(["left a *"]) == "left a 1; left a 2"
  expect names_of(["blend a b *"], width: 2) == "blend a b 01; blend a b 10"
}

test "a pattern stands for just the moves that fill in its stars" {
  (first, second, count) = (each("a", "c", "*"), each("a", "b", "*"), each("1", "2", "*"))
  var expected = List<Text>()
  for x in ["a", "b", "c"] {
    for y in ["a", "b", "c"] {
      for n in ["1", "2"] {
        are_rows_right =
          (first == x or (first == "*" and x != y)) and (second == y or (second == "*" and x != y))
        if are_rows_right and (count == n or count == "*") { expected.push("align {x} {y} {n}") }
      }
    }
  }

  expect names_of(["align {first} {second} {count}"]) == expected.join("; ")
}

test "a move that two patterns allow is listed once" {
  expect names_of(["left a 2", "left  a *"]) == "left a 2; left a 1"
}

fn random_pattern(edit rng: random.Rng) -> Text {
  (first, second) = (["a", "*"][rng.below(2)], ["b", "*"][rng.below(2)])
  match rng.below(3) {
    0 => "copy {first} {second}"
    1 => "left {first} {["1", "*"][rng.below(2)]}"
    else => "blend {first} {second} {["010", "111", "*"][rng.below(3)]}"
  }
}

test "patterns are refused just if they have more different moves than the limit" (seed: u64) {
  var rng = random.new(seed)
  patterns = List.filled_by(rng.between(1, 6), _ => random_pattern(edit rng))
  all = moves_of(patterns.map(pattern => pattern[..]))

  var allowed = Allowed.new(Grid { rows: ["a", "b", "c"], width: 3 })
  allowed.max_moves = all.size + rng.between(-1, 1)
  for pattern in patterns {
    allowed.add(pattern, []) catch mistake {
      expect all.size > allowed.max_moves and mistake == too_many_moves()
      return
    }
  }

  expect all.size <= allowed.max_moves and allowed.moves == all
}

test "a row may be read twice, but not written twice" {
  expect moves_of(["ziplo a a"], width: 2)[0].sources[..2] == [0, 0]
  expect refusal("zip a a") == "'zip a a' would write to one row twice"
}

test "a bad pattern is refused" {
  expect refusal("") == "expected a move to allow"
  expect refusal("spin a") == "no move is called 'spin'"
  expect refusal("zip a d") == "no row is called 'd'"
  expect refusal(each("left a", "left a 1 1")) == "expected 'left x N'"
  expect refusal("left a *", width: 1) == "'left a *' stands for no move on rows like these"
  expect refusal("blend a b *", width: each(32, 63, 64, 1000)).contains("too many moves")
}
