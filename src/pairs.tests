import ./answers
import ./exercise { Exercise }
import ./puzzle { Puzzle }

// Returns the pairs that repeat a move, and those that reorder another pair.
fn pairs_of(lines: Str) -> (List<Text>, List<Text>) {
  puzzle = Exercise.parse("start x = a b\nstart y = c d\ngoal x = b a\n{lines}").puzzle
  pairs = Pairs.new(Moves.new(puzzle.moves, 4, 1))
  (names_of(pairs.repeats, puzzle), names_of(pairs.reorders, puzzle))
}

fn names_of(seconds: [List<u32>], puzzle: Puzzle) -> List<Text> {
  var names = List<Text>()
  for first, own in seconds {
    for second in own { names.push(answers.format(puzzle, [first, second])) }
  }

  names
}

test "a move that undoes itself repeats, and of two that commute one order is left" {
  expect pairs_of("allow rotate * 1")
    == (["rotate x 1; rotate x 1", "rotate y 1; rotate y 1"], ["rotate x 1; rotate y 1"])
}

test "a pair doesn't repeat a move if it can drop a last copy that the move can't" {
  // The sieve lets both of these by when y has last copies, though it stops the clear by itself.
  (repeats, reorders) =
    pairs_of("define clear x y: x = . .; y = . .\nallow copy x y\nallow clear x y")

  expect reorders.has("copy x y; clear x y") and not repeats.has("copy x y; clear x y")
  expect repeats.has("copy x y; copy x y")
}
