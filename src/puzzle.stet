// The rules of the game. An arrangement is a list of labels, one for each byte, with the rows laid
// end to end, and a place is an index into it.
part proofs/puzzle

// The label of a byte that has been cleared, as by a shift.
pub const zero = "."

// After a move, place i holds what sources[i] held before it, or zero if that's none.
pub data Move { name: Text, sources: List<Size?> }

// A place whose goal is none may hold anything. An answer is a list of indexes into `moves`.
pub data Puzzle { start: List<Text>, goal: List<Text?>, moves: List<Move> }

// It's a move for an arrangement of this size.
pub spec fn Move.fits(self, size: Int) -> Bool {
  @sources.size == size and every source in @sources { (source else 0) < size }
}

// Returns the first word of the move's name, such as "zip".
pub fn Move.kind(self) -> Str { @name.cut(' ').0 }

pub fn Move.apply(self, before: [Text]) -> List<Text> {
  claim result.size == @sources.size
  claim every place, source in @sources {
    result[place] == if source is some(from) { before[from] } else { zero }
  }

  var after = List<Text>()
  for source in @sources {
    after.push(if source is some(from) { before[from] } else { zero })
  }

  after
}

// Returns the arrangement that the answer's moves leave.
pub fn Puzzle.after(self, answer: [Size]) -> List<Text> {
  claim leaves(self, answer, result)

  var arrangement = copy @start
  for step in answer { arrangement = @moves[step].apply(arrangement) }

  arrangement
}

// Makes the answer's move with this index, on what those before it leave.
pub fn Puzzle.after_next(self, answer: [Size], index: Size, before: [Text]) -> List<Text> {
  proved require index < answer.size and leaves(self, answer[..index], before)
  claim leaves(self, answer[..index + 1], result)

  @moves[answer[index]].apply(before)
}

// Returns each arrangement that the answer passes through, and how many of its moves have been made
// the last time that it does.
pub fn Puzzle.visits(self, answer: [Size]) -> Map<List<Text>, Size> {
  claim are_visits(self, answer, answer.size, result)

  var arrangement = copy @start, visits = Map<List<Text>, Size>()
  visits[arrangement] = 0
  prove every other: List<Text> {
    if leaves(self, answer[..0], other) { other == arrangement }
  } by {
    one_arrangement(self, answer[..0], other, arrangement)
  }

  for index in 0..answer.size {
    invariant leaves(self, answer[..index], arrangement) and are_visits(self, answer, index, visits)

    arrangement = @after_next(answer, index, arrangement)
    visits[arrangement] = index + 1
    prove every other: List<Text> {
      if leaves(self, answer[..index + 1], other) { other == arrangement }
    } by {
      one_arrangement(self, answer[..index + 1], other, arrangement)
    }
  }

  visits
}

// The map is right for this many of the answer's moves.
pub spec fn are_visits(
  puzzle: Puzzle,
  answer: [Size],
  count: Int,
  visits: Map<List<Text>, Size>,
) -> Bool {
  0 <= count <= answer.size
    and (every arrangement, made in visits {
      made <= count and leaves(puzzle, answer[..made], arrangement)
    })
    and every made in 0..=count {
      every arrangement: List<Text> {
        if leaves(puzzle, answer[..made], arrangement) {
          visits.get(arrangement) is some(last) and last >= made
        }
      }
    }
}

pub fn Puzzle.required_count(self) -> Int { @goal.count(wanted => wanted is not none) }

// Returns how many of the required bytes are in their places.
pub fn Puzzle.placed_count(self, arrangement: [Text]) -> Int {
  claim result == range_list(0, @goal.size)
    .count(place => @goal[place] is some(label) and arrangement.get(place) == label)

  var placed = 0
  for place, wanted in @goal {
    if wanted is some(label) and arrangement[place] == label { placed += 1 }
  }

  placed
}

pub fn Puzzle.passes(self, answer: [Size]) -> Bool {
  claim result == solves(self, answer)

  arrangement = @after(answer)
  for place, wanted in @goal {
    if wanted is some(label) and arrangement[place] != label { return false }
  }

  true
}

// The answer leaves every required byte in its place.
pub spec fn solves(puzzle: Puzzle, answer: [Size]) -> Bool {
  every place, wanted in puzzle.goal { wanted is none or traced(puzzle, answer, place) == wanted }
}

// After the moves in `done`, the goal takes at least this many more.
pub spec fn takes_at_least(puzzle: Puzzle, done: [Size], length: Int) -> Bool {
  every rest: List<Size> {
    if rest.size < length { not solves(puzzle, done + rest) }
  }
}

pub spec fn is_shortest_answer(puzzle: Puzzle, answer: [Size]) -> Bool {
  solves(puzzle, answer) and takes_at_least(puzzle, [], answer.size)
}

// After the moves in `done`, no others reach the goal.
pub spec fn is_dead_end(puzzle: Puzzle, done: [Size]) -> Bool {
  every rest: List<Size> { not solves(puzzle, done + rest) }
}

// This is the arrangement after the answer's moves.
pub spec fn leaves(puzzle: Puzzle, answer: [Size], arrangement: [Text]) -> Bool {
  every place: Int { arrangement.get(place) == traced(puzzle, answer, place) }
}

// The two answers leave the same arrangement.
pub spec fn end_alike(puzzle: Puzzle, first: [Size], second: [Size]) -> Bool {
  every place: Int {
    traced(puzzle, first, place) == traced(puzzle, second, place)
  }
}

// The goal needs this label, and the answer leaves it nowhere.
pub spec fn loses(puzzle: Puzzle, answer: [Size], label: Text) -> Bool {
  label != zero
    and puzzle.goal.has(label)
    and every place: Int { traced(puzzle, answer, place) != label }
}

// Follows one byte backward through the answer, to the label that it started with. It's none if the
// trail uses a move or a place that the puzzle doesn't have.
pub spec fn traced(puzzle: Puzzle, answer: [Size], place: Int) -> Text? {
  step = answer.last() else return puzzle.start.get(place)
  move = try puzzle.moves.get(step)
  source = try move.sources.get(place)
  if source is some(from) { traced(puzzle, answer[..answer.size - 1], from) } else { zero }
}
