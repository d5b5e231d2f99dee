part of puzzle

// Carrying on after some moves is the same as starting from what they leave.
pub proof fn carrying_on(puzzle: Puzzle, done: [Size], later: Puzzle) {
  require later.goal == puzzle.goal, later.moves == puzzle.moves
  require leaves(puzzle, done, later.start)
  claim every rest: List<Size> { solves(later, [] + rest) == solves(puzzle, done + rest) } by {
    prove every place in 0..puzzle.goal.size {
      traced(later, rest, place) == traced(puzzle, done + rest, place)
    } by {
      traced_on(later, [], puzzle, done, rest, place)
    }
  }
}

// The same moves solve the puzzle from two answers that end alike, and leave those alike.
pub proof fn going_on_alike(puzzle: Puzzle, first: [Size], second: [Size], rest: [Size]) {
  require end_alike(puzzle, first, second)
  claim end_alike(puzzle, first + rest, second + rest)
  claim solves(puzzle, first + rest) == solves(puzzle, second + rest)
}

proof fn traced_on(a: Puzzle, first: [Size], b: Puzzle, second: [Size], rest: [Size], place: Int) {
  require a.moves == b.moves, Int.min_value() <= place <= Int.max_value()
  require every at: Int { traced(a, first, at) == traced(b, second, at) }
  claim traced(a, first + rest, place) == traced(b, second + rest, place)

  if rest.last() is some(step) {
    if a.moves.get(step) is some(move) and move.sources.get(place) is some(some(from)) {
      traced_on(a, first, b, second, rest[..rest.size - 1], from)
    }
  }
}

// No move brings back a label that's gone. That's why the search and the hints can give up on an
// arrangement that has lost one.
pub proof fn lost_for_good(puzzle: Puzzle, done: [Size], label: Text, rest: [Size]) {
  require loses(puzzle, done, label)
  claim loses(puzzle, done + rest, label) and not solves(puzzle, done + rest)

  if rest.size > 0 { lost_for_good(puzzle, done, label, rest[..rest.size - 1]) }
}

pub proof fn losing_is_a_dead_end(puzzle: Puzzle, done: [Size], label: Text) {
  require loses(puzzle, done, label)
  claim is_dead_end(puzzle, done)

  prove every rest: List<Size> { not solves(puzzle, done + rest) } by {
    lost_for_good(puzzle, done, label, rest)
  }
}

pub proof fn one_arrangement(puzzle: Puzzle, answer: [Size], first: [Text], second: [Text]) {
  require leaves(puzzle, answer, first), leaves(puzzle, answer, second)
  require first.size < Int.max_value(), second.size < Int.max_value()
  claim first == second

  prove traced(puzzle, answer, first.size) is none and traced(puzzle, answer, second.size) is none
  prove every place in 0..first.size { traced(puzzle, answer, place) == first[place] }
}
