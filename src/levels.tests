import random { Rng }
import ./helpers { random_mixed_puzzle }
import ./puzzle { Puzzle, zero }
import ./unpruned { Reached }

// Its goal needs every label, and they fit in a byte. So they're numbered as in a Reached.
fn puzzle_of_bytes(edit rng: Rng) -> Puzzle {
  loop {
    var puzzle = random_mixed_puzzle(edit rng)
    puzzle.goal = puzzle.start.map(label => label)
    if puzzle.start.size < 255 { return puzzle }
  }
}

fn new_levels(puzzle: Puzzle, limit: Limit) -> (Levels, Moves) {
  problem = Packed.new(puzzle.start, puzzle.goal)
  moves = Moves.new(puzzle.moves, puzzle.start.size, problem.digits)
  (Levels.new(problem, moves, limit), moves)
}

// Returns the levels up to this one, or as many as fit. The pairs of moves are studied first, if
// that would pay for `study_for` arrangements.
pub fn levels_of(
  puzzle: Puzzle,
  level: Size,
  limit: Limit,
  study_for: F64 = 10_000.0,
) -> (Levels, Moves) {
  (first, packed_moves) = new_levels(puzzle, limit)
  var grown = first, moves = packed_moves
  moves.study_pairs(study_for)
  _ = grown.grow_to(level, edit moves)
  (grown, moves)
}

fn Levels.rows_of(self, level: Size, places: Size) -> List<List<u16>> {
  List.filled_by(@size_of(level), position => {
    @store.row(@start_of(level) + position)[..places].map(value => u16(value))
  })
}

test "a level has just the intact arrangements that take that many moves, each once" (seed: u64) {
  var rng = random.new(seed)
  puzzle = puzzle_of_bytes(edit rng)
  reached = Reached.new(puzzle, 100_000)
  (first, packed_moves) = new_levels(puzzle, 1_000_000)
  var grown = first, moves = packed_moves
  if rng.chance(0.7) { moves.study_pairs(1e9) }
  expect grown.grow_to(reached.levels.size - 1, edit moves)

  start = reached.levels[0][0]
  for level, expected in reached.levels {
    rows = grown.rows_of(level, start.size).filter(row => has_labels_of(row, start))
    expect rows.sorted() == expected.filter(row => has_labels_of(row, start)).sorted()
  }
}

fn has_labels_of(row: [u16], start: [u16]) -> Bool {
  start.all(label => label == 0 or row.has(label))
}

test "the moves that are traced back from an arrangement lead to it" (seed: u64) {
  var rng = random.new(seed)
  puzzle = puzzle_of_bytes(edit rng)
  (first, packed_moves) = new_levels(puzzle, 1000)
  var grown = first, moves = packed_moves
  _ = grown.grow_to(8, edit moves)

  labels = Set<Text>.of([zero] + puzzle.start).keys()
  for level in 0..=grown.depth() {
    if grown.size_of(level) == 0 { continue }
    index = grown.start_of(level) + rng.below(grown.size_of(level))
    answer = grown.answer(index, [], moves)
    expect answer.size == level
    expect puzzle.after(answer) == grown.store.row(index)[..moves.places].map(at => labels[at])
  }
}

// A small limit cuts a batch's moves into several tasks.
test "the order is the same whatever the limit, the rounds and the pairs that are skipped" (
  seed: u64,
) {
  var rng = random.new(seed)
  puzzle = puzzle_of_bytes(edit rng)
  (small, _) = levels_of(puzzle, 6, 1500, study_for: 1e9)

  (second, unstudied) = new_levels(puzzle, 1_000_000)
  var large = second
  while large.depth() < small.depth() { large.grow(rng.between(1, 3), unstudied) }

  expect large.ends == small.ends
  for index in 0..small.ends[small.depth()] {
    expect large.store.row(index) == small.store.row(index)
  }
}

test "levels fit up to the limit and no further, and no bound on them is too low" (seed: u64) {
  var rng = random.new(seed)
  puzzle = puzzle_of_bytes(edit rng)
  (first, packed_moves) = new_levels(puzzle, 1000)
  var whole = first, moves = packed_moves
  _ = whole.grow_to(rng.between(1, 6), edit moves)
  level = whole.depth()
  size = whole.ends[level]

  for limit in [max(size - 1, 1), size] {
    var grown = new_levels(puzzle, limit).0
    _ = grown.grow_to(level / 2, edit moves)
    expect grown.at_most(level, 1_000_000, moves) >= size
    expect grown.grow_to(level, edit moves) == (size <= limit)
  }
}
