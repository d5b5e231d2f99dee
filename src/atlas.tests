import random
import ./exercise { Exercise }
import ./helpers { random_answer, random_grid_puzzle, random_mixed_puzzle, random_puzzle }
import ./search { Search }

// Returns what some random moves leave in the places that the puzzle requires.
fn random_goal(edit rng: random.Rng, puzzle: Puzzle, steps: Size) -> List<Text?> {
  reached = puzzle.after(random_answer(edit rng, puzzle, steps))
  List.filled_by(reached.size, at => if puzzle.goal[at] is none { none } else { reached[at] })
}

test "for one goal after another, it finds just what the search does" (seed: u64) {
  set_time_limit(120s)
  var rng = random.new(seed)
  var puzzle = match rng.below(3) {
    0 => random_puzzle(edit rng)
    1 => random_grid_puzzle(edit rng)
    else => random_mixed_puzzle(edit rng)
  }

  if rng.chance(0.7) {
    for edit wanted in puzzle.goal[min(rng.between(2, 4), puzzle.goal.size)..] { wanted = none }
  }

  below = rng.between(1, 7)
  limit = [1, 5, 30, 100, 400, 1500][rng.below(6)]
  var atlas = Atlas.new(puzzle, below, limit), searcher = Search.new(puzzle, limit)
  for _ in 0..8 {
    goal = random_goal(edit rng, puzzle, below)
    finding = atlas.find(goal) else return
    expect finding.answer == searcher.find(puzzle.start, goal, below).answer
    expect finding == searcher.find_and_count(puzzle.start, goal, below)
  }
}

const column = """
  start w = a0 a1 a2 a3
  start x = b0 b1 b2 b3
  start y = c0 c1 c2 c3
  start z = d0 d1 d2 d3
  goal w = a0 b0 c0 d0
  allow zip * *
  """

test "it agrees with the search on levels of many batches, even where they pass the limit" {
  set_time_limit(120s)
  var rng = random.new(1)
  puzzle = Exercise.parse(column).puzzle
  limit = each(5000, 1_000_000)
  var atlas = Atlas.new(puzzle, 8, limit), searcher = Search.new(puzzle, limit)
  for _ in 0..6 {
    goal = random_goal(edit rng, puzzle, 20)
    expect atlas.find(goal) == searcher.find_and_count(puzzle.start, goal, 8)
  }
}

test "it charts each start once" {
  puzzle = Exercise.parse(column).puzzle
  var atlas = Atlas.new(puzzle, 3, 1000), swapped = copy puzzle.goal
  swapped.swap(0, 1)
  expect atlas.find(puzzle.goal) is not none and atlas.find(swapped) is not none
  expect atlas.charts.size == 1
}

test "it leaves a large puzzle to the search" {
  set_time_limit(120s)
  puzzle = Exercise.parse("{column}\ngoal x = a1 b1 c1 d1").puzzle
  var atlas = Atlas.new(puzzle, 8, 1_000_000)
  expect atlas.find(puzzle.goal) is none
}
