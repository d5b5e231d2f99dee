import random
import ./exercise { Exercise }
import ./helpers { plain_distance, random_grid_puzzle, random_puzzle }
import ./plain

fn outcome_of(text: Str, limit: Limit = 1_000_000, below: Size? = none) -> Outcome {
  puzzle = Exercise.parse(text).puzzle
  shortest(puzzle, puzzle.start, limit, below).outcome
}

test "with room enough, it agrees with the plain search" (seed: u64) {
  var rng = random.new(seed)
  puzzle = random_puzzle(edit rng)
  distance = plain_distance(puzzle, puzzle.start)
  match shortest(puzzle, puzzle.start, 1_000_000).outcome {
    :found(answer) => expect puzzle.passes(answer) and answer.size == distance
    :impossible => expect distance is none
    :stopped(_) => panic("it had room")
  }
}

test "whatever its bounds, it never rules out an answer that exists" (seed: u64) {
  var rng = random.new(seed)
  puzzle = random_puzzle(edit rng)
  distance = plain_distance(puzzle, puzzle.start)
  for limit in [1, 2, 5, 20, 1000] {
    below: Size? = if rng.chance(0.5) { none } else { rng.below(7) }
    match shortest(puzzle, puzzle.start, limit, below).outcome {
      :found(answer) => {
        expect puzzle.passes(answer) and answer.size == distance
        expect answer.size < (below else Int.max_value())
      }
      :impossible => expect distance is none
      :stopped(at_least) => expect at_least <= (distance else Int.max_value())
    }
  }
}

test "it gives the same report as the plain bounded search" (seed: u64) {
  var rng = random.new(seed)
  puzzle = if rng.chance(0.3) { random_puzzle(edit rng) } else { random_grid_puzzle(edit rng) }
  limit = [1, 5, 30, 100, 400][rng.below(5)]
  below: Size? = if rng.chance(0.5) { none } else { rng.below(7) }
  expect shortest(puzzle, puzzle.start, limit, below)
    == plain.shortest(puzzle, puzzle.start, limit, below)
}

const reversal = """
  start x = a b c d e f g
  goal x = g f e d c b a
  define swap x: x = x1 x0 x2 x3 x4 x5 x6
  allow swap x
  allow rotate x *
  """

test "levels of many batches are searched to their ends" {
  puzzle = Exercise.parse(reversal).puzzle
  report = shortest(puzzle, puzzle.start, 1_000_000)
  :found(answer) = report.outcome else panic("every order can be reached")
  expect puzzle.passes(answer) and answer.size == plain_distance(puzzle, puzzle.start)
  expect report.kept > 20 * batch.capacity
}

test "it stops at its bounds, and says how far it got" {
  expect outcome_of(reversal, below: 4) == :stopped(4)

  // The start and its 7 children make 8.
  expect outcome_of(reversal, limit: 7) == :stopped(2)
  expect outcome_of(reversal, limit: 8) == :stopped(3)
}

test "a goal that no order of moves reaches is impossible" {
  expect outcome_of(reversal.replace("allow swap x", "")) == :impossible
}

test "labels that share their first byte are told apart" {
  // b0 and b256 get the numbers 1 and 257, so a search on one byte would see the start as the goal.
  labels = List.filled_by(257, i => "b{i}")
  var goal = copy labels, lanes = List.filled_by(257, i => "x{i}")
  goal.swap(0, 256)
  lanes.swap(0, 256)
  text = "start x = {labels.join(" ")}\ngoal x = {goal.join(" ")}\nallow left x 1\nallow ends x"
  expect outcome_of("{text}\ndefine ends x: x = {lanes.join(" ")}") == :found([1])
}
