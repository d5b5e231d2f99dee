// Small random puzzles, and a plain search to judge the real one by.
import random { Rng }
import ./allowed { Grid }
import ./exercise { Exercise }
import ./puzzle { Move, Puzzle, zero }

// Returns a puzzle of up to 5 bytes that matter. They're scattered among as many as 80 places, so
// that they cross chunks. Labels repeat, moves lose and copy bytes, and the goal may be impossible.
pub fn random_puzzle(edit rng: Rng) -> Puzzle {
  size = [5, 16, 17, 40, 80][rng.below(5)]
  live = rng.sample(List<Size>.filled_by(size, i => i), rng.between(3, 5))
  var start = List<Text>.filled(size, zero)
  for index, place in live { start[place] = "b{if rng.chance(0.15) { 0 } else { index }}" }

  moves = List.filled_by(rng.between(2, 4), i => random_move(edit rng, "m{i}", size, live))
  var puzzle = Puzzle { start, goal: List.filled(size, none), moves }
  reached = puzzle.after(random_answer(edit rng, puzzle, rng.below(9)))
  is_scrambled = rng.chance(0.3)
  for place in live {
    from = if is_scrambled { live[rng.below(live.size)] } else { place }
    if rng.chance(0.85) { puzzle.goal[place] = reached[from] }
  }

  puzzle
}

const patterns = [
  "copy * *",
  "left * *",
  "right * 1",
  "rotate * *",
  "align * * 1",
  "blend * * *",
  "ziplo * *",
  "ziphi * *",
  "zip * *",
  "unzip * *",
]

// Returns a puzzle like a teacher's, whose built-in moves overlap and undo each other. It may have
// a spare row, and is usually far too large to search to its end. Its goal can be reached.
pub fn random_grid_puzzle(edit rng: Rng) -> Puzzle {
  (rows, width) = [(2, 2), (2, 4), (3, 2), (3, 3), (5, 2), (3, 6)][rng.below(6)]
  labels = (rows - rng.below(2)) * width
  var text = "goal v0 = {"b0 ".repeat(width)}\n"
  for row in 0..rows {
    places = List.filled_by(width, lane => row * width + lane)
    text.add(
      "start v{row} = {places.map(at => if at < labels { "b{at}" } else { zero }).join(" ")}\n"
    )
  }

  for pattern in rng.sample(patterns, rng.between(1, 3)) {
    text.add("allow {if width > 4 { pattern.replace("* * *", "v0 v1 *") } else { pattern }}\n")
  }

  var puzzle = Exercise.parse(text).puzzle
  set_random_goal(edit rng, edit puzzle)
  puzzle
}

// Requires all or some of what a few random moves leave.
pub fn set_random_goal(edit rng: Rng, edit puzzle: Puzzle) {
  share = [1.0, 0.8, 0.5][rng.below(3)]
  reached = puzzle.after(random_answer(edit rng, puzzle, rng.below(10)))
  puzzle.goal = reached.map(label => if rng.chance(share) { label } else { none })
}

// Most of those that can be solved come with a solution, which usually wanders.
pub fn random_exercise(edit rng: Rng) -> Exercise {
  puzzle = random_puzzle(edit rng)
  var solution: List<Size>? = none
  for _ in 0..20 {
    answer = random_answer(edit rng, puzzle, rng.below(12))
    if puzzle.passes(answer) { solution = answer }
  }

  grid = Grid { rows: ["x"], width: puzzle.start.size }
  Exercise { title: "", notes: [], grid, definitions: [], patterns: [], puzzle, solution }
}

fn random_move(edit rng: Rng, name: Str, size: Size, live: [Size]) -> Move {
  var sources = List<Size?>.filled_by(size, place => place), order = copy live
  rng.shuffle(edit order)
  for index, place in live { sources[place] = order[index] }
  if rng.chance(0.3) {
    sources[order[0]] = if rng.chance(0.5) { none } else { order[1] }
  }

  Move { name, sources }
}

pub fn random_answer(edit rng: Rng, puzzle: Puzzle, length: Size) -> List<Size> {
  List.filled_by(length, _ => rng.below(puzzle.moves.size))
}

// Returns the length of a shortest answer, or none if there's no answer. It has no bound, works on
// labels one arrangement at a time, and rules nothing out early.
pub fn plain_distance(puzzle: Puzzle, from: [Text]) -> Int? {
  var level: List<List<Text>> = [copy from], visited = Set.of(level), distance = 0
  while not level.is_empty() {
    var next = List<List<Text>>()
    for arrangement in level {
      if puzzle.placed_count(arrangement) == puzzle.required_count() { return distance }
      for move in puzzle.moves {
        child = move.apply(arrangement)
        if visited.add(child) { next.push(child) }
      }
    }

    level = next
    distance += 1
  }

  none
}
