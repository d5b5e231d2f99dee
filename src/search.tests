import random
import ./exercise { Exercise }
import ./helpers {
  plain_distance, random_answer, random_grid_puzzle, random_mixed_puzzle, random_puzzle,
  set_random_goal,
}
import ./plain
import ./unpruned { Reached }

fn shortest(puzzle: Puzzle, limit: Limit, below: Size? = none) -> Outcome {
  var searcher = Search.new(puzzle, limit)
  searcher.shortest(puzzle.start, puzzle.goal, below)
}

fn outcome_of(text: Str, limit: Limit = 1_000_000, below: Size? = none) -> Outcome {
  shortest(Exercise.parse(text).puzzle, limit, below)
}

test "with room enough, it agrees with the plain search" (seed: u64) {
  var rng = random.new(seed)
  puzzle = random_puzzle(edit rng)
  distance = plain_distance(puzzle, puzzle.start)
  match shortest(puzzle, 1_000_000) {
    :found(answer) => expect puzzle.passes(answer) and answer.size == distance
    :impossible => expect distance is none
    :stopped(_) => panic("it had room")
  }
}

test "whatever its bounds, it never rules out an answer that exists" (seed: u64) {
  var rng = random.new(seed)
  puzzle = random_puzzle(edit rng)
  distance = plain_distance(puzzle, puzzle.start)
  for limit in [1, 2, 5, 20, 1000] {
    below: Size? = if rng.chance(0.5) { none } else { rng.below(7) }
    match shortest(puzzle, limit, below) {
      :found(answer) => {
        expect puzzle.passes(answer) and answer.size == distance
        expect answer.size < (below else Int.max_value())
      }
      :impossible => expect distance is none
      :stopped(at_least) => expect at_least <= (distance else Int.max_value())
    }
  }
}

test "on puzzles like a teacher's, it agrees with a search that prunes nothing" (seed: u64) {
  var rng = random.new(seed), puzzle = random_mixed_puzzle(edit rng)
  first = copy puzzle
  reached = Reached.new(puzzle, 200_000)
  var searcher = Search.new(first, 1_000_000)
  for _ in 0..4 {
    puzzle.goal = reached.random_goal(edit rng)
    distance = reached.distance_to(puzzle.goal)
    below: Size? = if distance is :at_least(unseen) { unseen } else { none }
    outcome = searcher.shortest(puzzle.start, puzzle.goal, below)
    match distance {
      :exactly(fewest) => {
        expect outcome is :found(answer) and answer.size == fewest and puzzle.passes(answer)
      }
      :at_least(unseen) => expect outcome == :stopped(unseen) or outcome is :impossible
      :unreachable => expect outcome is :impossible
    }
  }
}

test "it never rules out the moves that a goal was made by" (seed: u64) {
  var rng = random.new(seed), puzzle = random_mixed_puzzle(edit rng)
  walk = random_answer(edit rng, puzzle, rng.below(12))
  puzzle.goal = puzzle.after(walk).map(label => if rng.chance(0.8) { label } else { none })
  match shortest(puzzle, [1, 20, 300, 3000][rng.below(4)]) {
    :found(answer) => expect answer.size <= walk.size and puzzle.passes(answer)
    :stopped(at_least) => expect at_least <= walk.size
    :impossible => panic("the walk is an answer")
  }
}

test "one search after another gives the same report as the plain bounded search" (seed: u64) {
  var rng = random.new(seed)
  first = if rng.chance(0.3) { random_puzzle(edit rng) } else { random_grid_puzzle(edit rng) }
  limit = [1, 5, 30, 100, 400, 1500][rng.below(6)]
  var puzzle = copy first, searcher = Search.new(first, limit)
  for _ in 0..3 {
    from = puzzle.after(random_answer(edit rng, puzzle, rng.below(3)))
    expected = plain.shortest(puzzle, from, limit)
    expect searcher.shortest(from, puzzle.goal) == expected.outcome

    // A bound is the length of an answer that's known, so it doesn't come with an impossible goal.
    if expected.outcome is not :impossible {
      below = rng.below(9)
      bounded = plain.shortest(puzzle, from, limit, below)
      expect searcher.shortest(from, puzzle.goal, below) == bounded.outcome
      finding = searcher.find(from, puzzle.goal, below)
      expect finding.answer == if bounded.outcome is :found(answer) { answer } else { none }
      expect finding.kept >= bounded.kept
      expect searcher.find_and_count(from, puzzle.goal, below)
        == Finding { answer: finding.answer, kept: bounded.kept, is_counted: true }
    }

    if rng.chance(0.5) { set_random_goal(edit rng, edit puzzle) }
  }
}

test "it stops where the plain search does, with a teacher's moves and on wide rows" (seed: u64) {
  var rng = random.new(seed)
  puzzle = random_mixed_puzzle(edit rng)
  limit = [3, 40, 300][rng.below(3)]

  // The plain search doesn't repeat an arrangement for each digit, so it counts those differently.
  if Packed.new(puzzle.start, puzzle.goal).digits == 1 {
    expect shortest(puzzle, limit) == plain.shortest(puzzle, puzzle.start, limit).outcome
  }
}

// Hints rely on this. It's tried at the lowest limit that finds the answer at all.
test "a search that finds an answer finds one from each later point of it" (seed: u64) {
  var rng = random.new(seed), low = 1, high = 1024
  puzzle = random_mixed_puzzle(edit rng)
  :found(answer) = shortest(puzzle, high) else return
  while low < high {
    middle = (low + high) / 2
    if shortest(puzzle, middle) is :found(_) { high = middle } else { low = middle + 1 }
  }

  var searcher = Search.new(puzzle, high)
  for made in 0..=answer.size {
    left = answer.size - made
    below: Size? = if rng.chance(0.5) { none } else { left + rng.between(1, 3) }
    expect searcher.shortest(puzzle.after(answer[..made]), puzzle.goal, below) is :found(rest)
      and rest.size == left
  }
}

test "moves that change nothing can't reach a goal" {
  text = "start x = a b\ngoal x = b a\nallow copy x x"
  expect outcome_of(text) == :impossible and outcome_of(text.replace("b a", "a ?")) == :found([])
}

const reversal = """
  start x = a b c d e f g
  goal x = g f e d c b a
  define swap x: x = x1 x0 x2 x3 x4 x5 x6
  allow swap x
  allow rotate x *
  """

test "levels of many batches are searched to their ends" {
  puzzle = Exercise.parse(reversal).puzzle
  var searcher = Search.new(puzzle, 1_000_000)
  :found(answer) =
    searcher.shortest(puzzle.start, puzzle.goal) else panic("every order can be reached")
  expect puzzle.passes(answer) and answer.size == plain_distance(puzzle, puzzle.start)
  expect searcher.find_and_count(puzzle.start, puzzle.goal, 100).kept > 20 * batch.capacity
}

test "it stops at its bounds, and says how far it got" {
  expect outcome_of(reversal, below: 4) == :stopped(4)

  // The start and its 7 children make 8.
  expect outcome_of(reversal, limit: 7) == :stopped(2)
  expect outcome_of(reversal, limit: 8) == :stopped(3)
}

test "a goal that no order of moves reaches is impossible" {
  expect outcome_of(reversal.replace("allow swap x", "")) == :impossible
}

test "labels that share their first byte are told apart" {
  // b0 and b256 get the numbers 1 and 257, so a search on one byte would see the start as the goal.
  labels = List.filled_by(257, i => "b{i}")
  var goal = copy labels, lanes = List.filled_by(257, i => "x{i}")
  goal.swap(0, 256)
  lanes.swap(0, 256)
  text = "start x = {labels.join(" ")}\ngoal x = {goal.join(" ")}\nallow left x 1\nallow ends x"
  expect outcome_of("{text}\ndefine ends x: x = {lanes.join(" ")}") == :found([1])
}
