part of puzzle

// Carrying on after some moves is the same as starting from what they leave.
pub proof fn carrying_on(puzzle: Puzzle, done: [Size], later: Puzzle) {
  require later.goal == puzzle.goal, later.moves == puzzle.moves
  require every place: Int { later.start.get(place) == traced(puzzle, done, place) }
  claim every rest: List<Size> { solves(later, [] + rest) == solves(puzzle, done + rest) } by {
    prove [] + rest == rest
    prove every place in 0..puzzle.goal.size {
      traced(later, rest, place) == traced(puzzle, done + rest, place)
    } by {
      traced_on(puzzle, done, later, rest, place)
    }
  }
}

proof fn traced_on(puzzle: Puzzle, done: [Size], later: Puzzle, rest: [Size], place: Size) {
  require later.moves == puzzle.moves
  require every at: Int { later.start.get(at) == traced(puzzle, done, at) }
  claim traced(later, rest, place) == traced(puzzle, done + rest, place)

  if rest.last() is some(step) {
    prove (done + rest)[..done.size + rest.size - 1] == done + rest[..rest.size - 1]
    if puzzle.moves.get(step) is some(move) and move.sources.get(place) is some(some(from)) {
      traced_on(puzzle, done, later, rest[..rest.size - 1], from)
    }
  } else {
    prove done + rest == done
  }
}
