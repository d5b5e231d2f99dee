// Runs the built program, $PROGRAM, on random puzzles whose levels have up to a few million
// arrangements. A plain breadth-first search says where each limit has to stop it, and how short
// the shortest answer is. The limits include those right at a level's size.
//
// To try other puzzles, give it the first seed and how many to try.
import exec
import io
import random { Rng }
import system
import ../src/exercise { Exercise }
import ../src/puzzle { Puzzle, zero }

// The plain search stops before a level that's likely to be larger than this.
const max_level_size = 3_000_000

// Byte n stands for the label bn, and 0 for a zero.
type Arrangement = List<u8>

// All but the first of each family have rows that are alike, moves that lose bytes, or both.
const families = [
  "allow rotate * *\nallow zip v0 v1\nallow unzip v1 v2",
  "allow zip * *",
  "allow unzip * *\nallow rotate * 1",
  "allow copy * *\nallow ziplo * *\nallow ziphi * *",
  "allow copy * *\nallow left * 1\nallow right * 1\nallow blend * * *",
  "allow copy * *\nallow align * * 1\nallow zip * *",
]

fn main() -> u8 {
  numbers = Env.args().map(word => word.to_int() else panic("expected a number"))
  (first, count) = (numbers.get(0) else 0, numbers.get(1) else families.size)

  var mistakes = 0
  for seed in first..first + count { mistakes += try_puzzle(seed) }
  if mistakes == 0 { 0 } else { 1 }
}

// Returns how many of the program's replies were wrong.
fn try_puzzle(seed: Int) -> Int {
  var rng = random.new(seed)
  (first, start) = random_template(edit rng, families[seed % families.size])
  var template = first
  levels = levels_from(start, template.puzzle)
  totals = List.filled_by(levels.size, depth => levels[..=depth].sum(level => level.size))
  last = totals.size - 1

  var limits = List<Int>(), mistakes = 0
  for total in totals.last_items(2) {
    limits.extend([total * 2 / 3, total - 1, total, total * 4 / 3])
  }

  for depth in [last, last, max(last - 1, 0)] {
    goal = random_goal(edit rng, levels[depth], template.puzzle, start)
    distance = levels.find_where(level => level.any(row => meets(row, goal))) else last + 1

    template.puzzle.goal = goal.map(byte => byte.map(value => label(value)))
    io.save("puzzle", template.file_text())
    for limit in limits.filter(each => each >= 1) {
      expected = target_line(totals, distance, limit)
      reply = reply_to(limit)
      if reply != expected {
        io.print_error("seed {seed}, --limit {limit}: expected {expected}\nbut got {reply}")
        mistakes += 1
      }
    }
  }

  Console.print("seed {seed}: {totals[last]} arrangements take up to {last} moves")
  mistakes
}

fn label(value: u8) -> Text {
  if value == 0 { zero } else { "b{value}" }
}

// Moves that lose bytes get a spare row.
fn random_template(edit rng: Rng, moves: Str) -> (Exercise, Arrangement) {
  width = if moves.contains("blend") { 4 } else { rng.between(4, 6) }
  filled = rng.between(3, 4)
  rows = filled + Int(moves.contains("copy"))
  start = List.filled_by(rows * width, at => if at < filled * width { u8(at + 1) } else { 0 })
  var text = "goal v0 = {"b1 ".repeat(width)}\n{moves}\n"
  for row in 0..rows {
    text.add("start v{row} = {start.chunk(row, width).map(value => label(value)).join(" ")}\n")
  }

  (Exercise.parse(text), start)
}

// Every goal here needs all of the labels. As the program does, this makes no move on a row that
// has lost one, and none that drops the only copy of one.
fn levels_from(start: Arrangement, puzzle: Puzzle) -> List<List<Arrangement>> {
  var levels: List<List<Arrangement>> = [[start]], kept = Set.of([start])
  unread = puzzle.moves.map(move => {
    List<Size>.filled_by(start.size, place => place).filter(place => not move.sources.has(place))
  })

  while likely_next_size(levels) <= max_level_size {
    var children = List<Arrangement>(), child = copy start
    for parent in levels[levels.size - 1] {
      copies = copies_in(parent)
      if start.any(value => value != 0 and copies[value] == 0) { continue }
      for index, move in puzzle.moves {
        if unread[index].any(place => parent[place] != 0 and copies[parent[place]] == 1) {
          continue
        }

        for place, source in move.sources {
          child[place] = if source is some(from) { parent[from] } else { 0 }
        }

        if kept.add(child) { children.push(child) }
      }
    }

    if children.is_empty() { break }
    levels.push(children)
  }

  levels
}

fn likely_next_size(levels: [List<Arrangement>]) -> Int {
  [.., before, last] = levels else return 1
  last.size * last.size / before.size
}

fn copies_in(row: Arrangement) -> [u8; 32] {
  var copies = [u8(0); 32]
  for value in row { copies[value] += 1 }
  copies
}

// Requires one copy of each label, and some of the other bytes, of a child of this level.
fn random_goal(
  edit rng: Rng,
  level: [Arrangement],
  puzzle: Puzzle,
  start: Arrangement,
) -> List<u8?> {
  var row = Arrangement()
  while not start.all(value => value == 0 or row.has(value)) {
    parent = level[rng.below(level.size)]
    move = puzzle.moves[rng.below(puzzle.moves.size)]
    row = move.sources.map(source => if source is some(from) { parent[from] } else { 0 })
  }

  share = [0.0, 0.5, 1.0][rng.below(3)]
  List<u8?>.filled_by(row.size, place => {
    is_first_copy = row[place] != 0 and not row[..place].has(row[place])
    if is_first_copy or rng.chance(share) { row[place] } else { none }
  })
}

fn meets(row: Arrangement, goal: [u8?]) -> Bool {
  for place, wanted in goal {
    if wanted is some(value) and row[place] != value { return false }
  }

  true
}

// A length is tried if the levels before it fit within the limit.
fn target_line(totals: [Int], distance: Size, limit: Int) -> Text {
  longest = totals.count(total => total <= limit)
  if distance <= longest {
    "Target: {distance.with_noun("move", "moves")}, the shortest possible."
  } else {
    "No target, since no answer is known. The search reached its limit after ruling out fewer than {longest + 1} moves."
  }
}

fn reply_to(limit: Int) -> Text {
  program = Env.get("PROGRAM") else panic("PROGRAM isn't set")
  shown = exec.output("{program} show puzzle --limit {limit}", timeout: 5m)
  shown.lines().last() else ""
}
