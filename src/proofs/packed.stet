part of packed

// An answer to the puzzle is an answer to the packed one, with no more moves.
pub proof fn hides_no_answer(problem: Packed, packed_moves: Moves, puzzle: Puzzle, answer: [Size]) {
  require is_packing(problem, packed_moves, puzzle), solves(puzzle, answer)
  claim is_within(packed_moves.table, problem.goal, problem.start, answer.size)

  row = row_after(problem, puzzle, answer)
  size = puzzle.start.size
  prove every at, wanted in problem.goal { wanted is none or row.get(at) == wanted } by {
    if at < size * problem.digits {
      (digit, place) = (at / size, at % size)
      prove at == digit * size + place and 0 <= digit < problem.digits and 0 <= place < size
      follows_labels(problem, packed_moves, puzzle, answer, digit, place)
      prove puzzle.goal[place] is not none
    }
  }

  within_from_start(problem, packed_moves, puzzle, answer, 0)
}

pub spec fn is_packing(problem: Packed, packed_moves: Moves, puzzle: Puzzle) -> Bool {
  problem.stands_for(puzzle.start, puzzle.goal)
    and packed_moves.are_all_of(puzzle.moves, puzzle.start.size, problem.digits)
    and packed_moves.row_size == problem.start.size
}

// This passes over a step that isn't one of the puzzle's moves.
spec fn row_after(problem: Packed, puzzle: Puzzle, answer: [Size]) -> [u8] {
  claim result.size == problem.start.size

  step = answer.last() else return problem.start
  before = row_after(problem, puzzle, answer[..answer.size - 1])
  move = puzzle.moves.get(step) else return before
  shuffled(moves.spread(move.sources, problem.digits, problem.start.size), before)
}

proof fn follows_labels(
  problem: Packed,
  packed_moves: Moves,
  puzzle: Puzzle,
  answer: [Size],
  digit: Int,
  place: Int,
) {
  require is_packing(problem, packed_moves, puzzle),
    0 <= digit < problem.digits,
    0 <= place < puzzle.start.size
  claim if traced(puzzle, answer, place) is some(label) {
    row_after(problem, puzzle, answer).get(digit * puzzle.start.size + place) is some(byte)
      and problem.is_digit_of(byte, label, digit, puzzle.goal)
  }

  if answer.last() is some(step) and puzzle.moves.get(step) is some(move) {
    moves.spread_at(move.sources, problem.digits, digit, place)
    if move.sources[place] is some(from) {
      follows_labels(problem, packed_moves, puzzle, answer[..answer.size - 1], digit, from)
    }
  }
}

proof fn within_from_start(
  problem: Packed,
  packed_moves: Moves,
  puzzle: Puzzle,
  answer: [Size],
  length: Int,
) {
  spec table = packed_moves.table

  require is_packing(problem, packed_moves, puzzle)
  require is_within(table, problem.goal, row_after(problem, puzzle, answer), length)
  decreases answer.size

  claim is_within(table, problem.goal, problem.start, length + answer.size)

  if answer.last() is some(step) {
    earlier = answer[..answer.size - 1]
    before = row_after(problem, puzzle, earlier)
    search_spec.within_more(table, problem.goal, before, length, length + 1)
    if puzzle.moves.get(step) is some(move) { stays_padded(problem, packed_moves, puzzle, earlier) }

    within_from_start(problem, packed_moves, puzzle, earlier, length + 1)
  }
}

proof fn stays_padded(problem: Packed, packed_moves: Moves, puzzle: Puzzle, answer: [Size]) {
  require is_packing(problem, packed_moves, puzzle)
  claim is_padded(row_after(problem, puzzle, answer), packed_moves.places, packed_moves.row_size)

  if answer.last() is some(step) {
    stays_padded(problem, packed_moves, puzzle, answer[..answer.size - 1])
  }
}
