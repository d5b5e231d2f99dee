import random
import ./exercise { Exercise }
import ./helpers {
  plain_distance, random_answer, random_grid_puzzle, random_puzzle, set_random_goal,
}
import ./plain

fn shortest(puzzle: Puzzle, limit: Limit, below: Size? = none) -> Outcome {
  var searcher = Search.new(puzzle, limit)
  searcher.shortest(puzzle.start, puzzle.goal, below)
}

fn outcome_of(text: Str, limit: Limit = 1_000_000, below: Size? = none) -> Outcome {
  shortest(Exercise.parse(text).puzzle, limit, below)
}

test "with room enough, it agrees with the plain search" (seed: u64) {
  var rng = random.new(seed)
  puzzle = random_puzzle(edit rng)
  distance = plain_distance(puzzle, puzzle.start)
  match shortest(puzzle, 1_000_000) {
    :found(answer) => expect puzzle.passes(answer) and answer.size == distance
    :impossible => expect distance is none
    :stopped(_) => panic("it had room")
  }
}

test "whatever its bounds, it never rules out an answer that exists" (seed: u64) {
  var rng = random.new(seed)
  puzzle = random_puzzle(edit rng)
  distance = plain_distance(puzzle, puzzle.start)
  for limit in [1, 2, 5, 20, 1000] {
    below: Size? = if rng.chance(0.5) { none } else { rng.below(7) }
    match shortest(puzzle, limit, below) {
      :found(answer) => {
        expect puzzle.passes(answer) and answer.size == distance
        expect answer.size < (below else Int.max_value())
      }
      :impossible => expect distance is none
      :stopped(at_least) => expect at_least <= (distance else Int.max_value())
    }
  }
}

test "one search after another gives the same report as the plain bounded search" (seed: u64) {
  var rng = random.new(seed)
  first = if rng.chance(0.3) { random_puzzle(edit rng) } else { random_grid_puzzle(edit rng) }
  limit = [1, 5, 30, 100, 400, 1500][rng.below(6)]
  var puzzle = copy first, searcher = Search.new(first, limit)
  for _ in 0..3 {
    from = puzzle.after(random_answer(edit rng, puzzle, rng.below(3)))
    expected = plain.shortest(puzzle, from, limit)
    expect searcher.shortest(from, puzzle.goal) == expected.outcome

    // A bound is the length of an answer that's known, so it doesn't come with an impossible goal.
    if expected.outcome is not :impossible {
      below = rng.below(9)
      bounded = plain.shortest(puzzle, from, limit, below)
      expect searcher.shortest(from, puzzle.goal, below) == bounded.outcome
      attempt = searcher.attempt(from, puzzle.goal, below)
      expect attempt.answer == if bounded.outcome is :found(answer) { answer } else { none }
      expect attempt.most_kept >= bounded.kept
      expect searcher.kept(from, puzzle.goal, below) == bounded.kept
    }

    if rng.chance(0.5) { set_random_goal(edit rng, edit puzzle) }
  }
}

const reversal = """
  start x = a b c d e f g
  goal x = g f e d c b a
  define swap x: x = x1 x0 x2 x3 x4 x5 x6
  allow swap x
  allow rotate x *
  """

test "levels of many batches are searched to their ends" {
  puzzle = Exercise.parse(reversal).puzzle
  var searcher = Search.new(puzzle, 1_000_000)
  :found(answer) =
    searcher.shortest(puzzle.start, puzzle.goal) else panic("every order can be reached")
  expect puzzle.passes(answer) and answer.size == plain_distance(puzzle, puzzle.start)
  expect searcher.kept(puzzle.start, puzzle.goal, 100) > 20 * batch.capacity
}

test "it stops at its bounds, and says how far it got" {
  expect outcome_of(reversal, below: 4) == :stopped(4)

  // The start and its 7 children make 8.
  expect outcome_of(reversal, limit: 7) == :stopped(2)
  expect outcome_of(reversal, limit: 8) == :stopped(3)
}

test "a goal that no order of moves reaches is impossible" {
  expect outcome_of(reversal.replace("allow swap x", "")) == :impossible
}

test "labels that share their first byte are told apart" {
  // b0 and b256 get the numbers 1 and 257, so a search on one byte would see the start as the goal.
  labels = List.filled_by(257, i => "b{i}")
  var goal = copy labels, lanes = List.filled_by(257, i => "x{i}")
  goal.swap(0, 256)
  lanes.swap(0, 256)
  text = "start x = {labels.join(" ")}\ngoal x = {goal.join(" ")}\nallow left x 1\nallow ends x"
  expect outcome_of("{text}\ndefine ends x: x = {lanes.join(" ")}") == :found([1])
}
