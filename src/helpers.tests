// Puzzles for the tests, fixed and random, and a plain search to judge the real one by.
import random { Rng }
import ./allowed { Grid }
import ./exercise { Exercise }
import ./lessons
import ./puzzle { Move, Puzzle, zero }

pub fn lesson(name: Str) -> Exercise { lessons.find(name) else panic("no such lesson") }

// Returns a lesson whose goal only requires what it did of this many places at the front.
pub fn lesson_in_part(name: Str, places: Size) -> Exercise {
  var cut = lesson(name)
  for edit wanted in cut.puzzle.goal[places..] { wanted = none }
  cut
}

// Returns the text of a puzzle whose only move rotates a row by one lane.
pub fn ring(goal: Str = "b c d e f g h a") -> Text {
  "start x = a b c d e f g h\nallow rotate x 1\ngoal x = {goal}\n"
}

// Returns a puzzle of up to 5 bytes that matter. They're scattered among as many as 80 places, so
// that they cross chunks. Labels repeat, moves lose and copy bytes, and the goal may be impossible.
pub fn random_puzzle(edit rng: Rng) -> Puzzle {
  size = [5, 16, 17, 40, 80][rng.below(5)]
  live = rng.sample(List<Size>.filled_by(size, i => i), rng.between(3, 5))
  var start = List<Text>.filled(size, zero)
  for index, place in live { start[place] = "b{if rng.chance(0.15) { 0 } else { index }}" }

  moves = List.filled_by(rng.between(2, 4), i => random_move(edit rng, "m{i}", size, live))
  var puzzle = Puzzle { start, goal: List.filled(size, none), moves }
  reached = puzzle.after(random_answer(edit rng, puzzle, rng.below(9)))
  is_scrambled = rng.chance(0.3)
  for place in live {
    from = if is_scrambled { live[rng.below(live.size)] } else { place }
    if rng.chance(0.85) { puzzle.goal[place] = reached[from] }
  }

  puzzle
}

const patterns = [
  "copy * *",
  "left * *",
  "right * 1",
  "rotate * *",
  "align * * 1",
  "blend * * *",
  "ziplo * *",
  "ziphi * *",
  "zip * *",
  "unzip * *",
]

// Returns a puzzle like a teacher's, whose built-in moves overlap and undo each other. It may have
// a spare row, and is usually far too large to search to its end. Its goal can be reached.
pub fn random_grid_puzzle(edit rng: Rng) -> Puzzle {
  (rows, width) = [(2, 2), (2, 4), (3, 2), (3, 3), (5, 2), (3, 6)][rng.below(6)]
  labels = (rows - rng.below(2)) * width
  var text = "goal v0 = {"b0 ".repeat(width)}\n"
  for row in 0..rows {
    places = List.filled_by(width, lane => row * width + lane)
    text.add(
      "start v{row} = {places.map(at => if at < labels { "b{at}" } else { zero }).join(" ")}\n"
    )
  }

  for pattern in rng.sample(patterns, rng.between(1, 3)) {
    text.add("allow {if width > 4 { pattern.replace("* * *", "v0 v1 *") } else { pattern }}\n")
  }

  var puzzle = Exercise.parse(text).puzzle
  set_random_goal(edit rng, edit puzzle)
  puzzle
}

// These include sizes on both sides of a chunk, of the places that are tracked, and of the labels
// that a byte can number.
const shapes = [
  (1, 7),
  (2, 2),
  (2, 3),
  (3, 2),
  (2, 4),
  (3, 3),
  (4, 2),
  (4, 4),
  (2, 9),
  (3, 6),
  (4, 16),
  (3, 22),
  (2, 130),
]

// Returns a puzzle that mixes built-in moves with a teacher's own. Its start may have zeros and
// repeat labels, and its goal can be reached.
pub fn random_mixed_puzzle(edit rng: Rng) -> Puzzle { random_mixed_exercise(edit rng).puzzle }

pub fn random_mixed_exercise(edit rng: Rng) -> Exercise {
  (rows, width) = shapes[rng.below(shapes.size)]
  odd_share = [0.0, 0.0, 0.2][rng.below(3)]
  filled = max(rows - rng.below(2), 1) * width
  var text = "goal v0 = {"{zero} ".repeat(width)}\nallow rotate v0 1\n"
  for row in 0..rows {
    labels = List<Text>.filled_by(width, lane => {
      at = row * width + lane
      if at >= filled or rng.chance(odd_share) {
        zero
      } else {
        "b{if rng.chance(odd_share) { 0 } else { at }}"
      }
    })

    text.add("start v{row} = {labels.join(" ")}\n")
  }

  if rng.chance(0.7) and rows > 1 { text = text.replace("allow rotate v0 1\n", "") }
  for number in 0..rng.between(1, 3) {
    text.add(
      if rows == 1 or rng.chance(0.25) {
        random_definition(edit rng, "m{number}", width, min(rng.between(1, 2), rows))
      } else {
        random_allow_lines(edit rng, width)
      }
    )
  }

  var mixed = Exercise.parse(text)
  set_random_goal(edit rng, edit mixed.puzzle)
  mixed
}

// On a wide row, a few counts or masks stand in for all of them. The masks differ in one lane.
fn random_allow_lines(edit rng: Rng, width: Size) -> Text {
  pattern = patterns[rng.below(patterns.size)]
  if width <= 4 { return "allow {pattern}\n" }

  var lines = "", mask = List.filled_by(width, _ => rng.below(2))
  for _ in 0..3 {
    lane = rng.below(width)
    mask[lane] = 1 - mask[lane]
    lines.add(match pattern {
      "blend * * *" => "allow blend * * {mask.map(bit => "{bit}").join("")}\n"
      "left * *" | "rotate * *" => "allow {pattern.trim_suffix("*")}{rng.between(1, width - 1)}\n"
      else => "allow {pattern}\n"
    })
  }

  lines
}

// The move reorders its operands' lanes, and may then copy or clear one.
fn random_definition(edit rng: Rng, name: Str, width: Size, operands: Size) -> Text {
  names = ["x", "y"][..operands]
  var lanes = List<Text>.filled_by(operands * width, at => "{names[at / width]}{at % width}")
  for _ in 0..rng.between(1, 4) { lanes.swap(rng.below(lanes.size), rng.below(lanes.size)) }
  if rng.chance(0.4) {
    source: Text = if rng.chance(0.5) { zero } else { lanes[rng.below(lanes.size)] }
    lanes[rng.below(lanes.size)] = source
  }

  body = List.filled_by(operands, at => "{names[at]} = {lanes.chunk(at, width).join(" ")}")
  "define {name} {names.join(" ")}: {body.join("; ")}\nallow {name}{" *".repeat(operands)}\n"
}

// Requires all or some of what a few random moves leave.
pub fn set_random_goal(edit rng: Rng, edit puzzle: Puzzle) {
  share = [1.0, 0.8, 0.5][rng.below(3)]
  reached = puzzle.after(random_answer(edit rng, puzzle, rng.below(10)))
  puzzle.goal = reached.map(label => if rng.chance(share) { label } else { none })
}

// Most of those that can be solved come with a solution, which usually wanders.
pub fn random_exercise(edit rng: Rng) -> Exercise {
  puzzle = random_puzzle(edit rng)
  var solution: List<Size>? = none
  for _ in 0..20 {
    answer = random_answer(edit rng, puzzle, rng.below(12))
    if puzzle.passes(answer) { solution = answer }
  }

  exercise_of(puzzle, solution)
}

pub fn exercise_of(puzzle: Puzzle, solution: List<Size>?) -> Exercise {
  grid = Grid { rows: ["x"], width: puzzle.start.size }
  Exercise { title: "", notes: [], grid, definitions: [], patterns: [], puzzle, solution }
}

fn random_move(edit rng: Rng, name: Str, size: Size, live: [Size]) -> Move {
  var sources = List<Size?>.filled_by(size, place => place), order = copy live
  rng.shuffle(edit order)
  for index, place in live { sources[place] = order[index] }
  if rng.chance(0.3) {
    sources[order[0]] = if rng.chance(0.5) { none } else { order[1] }
  }

  Move { name, sources }
}

pub fn random_answer(edit rng: Rng, puzzle: Puzzle, length: Size) -> List<Size> {
  List.filled_by(length, _ => rng.below(puzzle.moves.size))
}

const comment_parts = [" ", "#", ";", "=", ":", "*", "b0", "rotate v0 1", "undo", "é", "\u{1b}"]

// Returns a space and a comment, whose text would mean something or be refused outside it.
pub fn random_comment(edit rng: Rng) -> Text {
  text = List.filled_by(rng.below(6), _ => comment_parts[rng.below(comment_parts.size)]).join("")
  "{[" ", "\t", "  "][rng.below(3)]}#{text}"
}

// Returns the length of a shortest answer, or none if there's no answer. It has no bound, works on
// labels one arrangement at a time, and rules nothing out early.
pub fn plain_distance(puzzle: Puzzle, from: [Text]) -> Int? {
  var level: List<List<Text>> = [copy from], visited = Set.of(level), distance = 0
  while not level.is_empty() {
    var next = List<List<Text>>()
    for arrangement in level {
      if puzzle.placed_count(arrangement) == puzzle.required_count() { return distance }
      for move in puzzle.moves {
        child = move.apply(arrangement)
        if visited.add(child) { next.push(child) }
      }
    }

    level = next
    distance += 1
  }

  none
}
