// The score to aim for, which comes from the search and from the teacher's solution.
part proofs/target

import ./exercise { Exercise }
import ./puzzle {
  Puzzle, carrying_on, end_alike, going_on_alike, is_dead_end, leaves, solves, takes_at_least,
}
import ./levels { Limit }
import ./search { Search }

// `at_least` says that the search ruled out every answer with fewer moves than that.
pub type Target =
  | shortest(answer: List<Size>)
  | best_known(answer: List<Size>, at_least: Size)
  | unknown(at_least: Size)
  | impossible

pub fn Target.answer(self) -> List<Size>? {
  match self {
    :shortest(answer) | :best_known(answer, _) => answer
    :unknown(_) | :impossible => none
  }
}

// The search ruled out every answer with fewer moves than this.
pub fn Target.at_least(self) -> Int {
  match self {
    :shortest(answer) => answer.size
    :best_known(_, at_least) | :unknown(at_least) => at_least
    :impossible => Int.max_value()
  }
}

// All that the target says is so, for a student who has made the moves in `done`.
pub spec fn Target.is_true_of(self, puzzle: Puzzle, done: [Size]) -> Bool {
  match self {
    :shortest(rest) => solves(puzzle, done + rest) and takes_at_least(puzzle, done, rest.size)
    :best_known(rest, at_least) =>
      solves(puzzle, done + rest) and takes_at_least(puzzle, done, at_least)
    :unknown(at_least) => takes_at_least(puzzle, done, at_least)
    :impossible => is_dead_end(puzzle, done)
  }
}

// Returns the best way on to the goal, for a student who has made the moves in `done`.
pub fn find(exercise: Exercise, done: [Size], limit: Limit) -> Target {
  claim result.is_true_of(exercise.puzzle, done)

  // A puzzle that has a solution always has a target.
  claim if done.is_empty() and exercise.solution is not none { result.answer() is not none }

  var searcher = Search.new(exercise.puzzle, limit)
  find_with(edit searcher, exercise, done)
}

// This is `find`, with a search that was made for the exercise's puzzle.
pub fn find_with(edit searcher: Search, exercise: Exercise, done: [Size]) -> Target {
  proved require searcher.allowed == exercise.puzzle.moves
  claim searcher.allowed == exercise.puzzle.moves
  claim result.is_true_of(exercise.puzzle, done)
  claim if result.answer() is some(rest) { is_known_way(exercise, done, rest) }
  claim every way: List<Size> {
    if is_teachers_way(exercise, done, way) { result.answer() is not none }
  }

  claim every way: List<Size> {
    if stays_in_sight(exercise, done, way) {
      result.answer() is some(rest) and rest.size <= way.size
    }
  }

  puzzle = exercise.puzzle
  known = rest_of_solution(exercise, done)
  from = puzzle.after(done)
  outcome = searcher.shortest(from, puzzle.goal, below: known?.size)
  spec later = Puzzle { start: from, goal: puzzle.goal, moves: searcher.allowed }
  prove outcome.is_true_of(puzzle, done) by { carrying_on(puzzle, done, later) }

  target = combine(outcome, known)
  if target.answer() is some(rest) and not puzzle.passes(done + rest) {
    panic("the search's answer doesn't reach the goal")
  }

  target
}

fn combine(outcome: search.Outcome, known: List<Size>?) -> Target {
  // The teacher's answer is only called shortest if the search ruled out every shorter length.
  claim if result is :shortest(answer) {
    outcome == :found(answer) or (outcome is :stopped(at_least) and answer.size <= at_least)
  }

  claim if result is :best_known(_, at_least) { outcome == :stopped(at_least) }
  claim if result is :unknown(at_least) { outcome == :stopped(at_least) }
  claim (result is :impossible) == (outcome is :impossible)
  claim result.answer() == if outcome is :found(answer) { answer } else { known }

  match outcome {
    :found(answer) => :shortest(answer)
    :stopped(at_least) => {
      answer = known else return :unknown(at_least)
      if answer.size <= at_least { :shortest(answer) } else { :best_known(answer, at_least) }
    }
    :impossible => {
      if known is not none { panic("the search ruled out an answer that works") }
      :impossible
    }
  }
}

// The way on from `done` is the teacher's, or one that a search found.
pub spec fn is_known_way(exercise: Exercise, done: [Size], way: [Size]) -> Bool {
  is_teachers_way(exercise, done, way) or search.has_found(exercise.puzzle, done, way)
}

// The way on from `done` works, and it's the teacher's or each search from there has seen as far.
pub spec fn stays_in_sight(exercise: Exercise, done: [Size], way: [Size]) -> Bool {
  solves(exercise.puzzle, done + way)
    and (is_teachers_way(exercise, done, way)
      or search.has_seen_goal(exercise.puzzle, done, way.size))
}

pub spec fn is_teachers_way(exercise: Exercise, done: [Size], way: [Size]) -> Bool {
  solution = exercise.solution else return false
  made = solution.size - way.size
  (made >= 0 and way == solution[made..] and end_alike(exercise.puzzle, done, solution[..made]))
    or (way == unmade_moves(solution, done) and solves(exercise.puzzle, done + way))
}

// If `done` has a move n times, this leaves out the first n of those in the solution.
pub spec fn unmade_moves(solution: [Size], done: [Size]) -> [Size] {
  last = solution.last() else return []
  earlier = solution[..solution.size - 1]
  unmade_moves(earlier, done)
    + if earlier.count_of(last) < done.count_of(last) { [] } else { [last] }
}

// Returns the moves of the teacher's solution that are left to make, if the student has reached one
// of its arrangements, or has made some of its moves in another order that works as well.
fn rest_of_solution(exercise: Exercise, done: [Size]) -> List<Size>? {
  claim if result is some(way) { is_teachers_way(exercise, done, way) }
  claim every way: List<Size> {
    if is_teachers_way(exercise, done, way) { result is some(best) and best.size <= way.size }
  }

  puzzle = exercise.puzzle
  solution = try exercise.solution
  var ways = List<List<Size>>()
  if puzzle.visits(solution).get(puzzle.after(done)) is some(made) { ways.push(solution[made..]) }

  unmade = without(solution, done)
  if puzzle.passes(done + unmade) { ways.push(unmade) }
  ways.min_by(way => way.size)
}

// Each move in `done` takes out the earliest one like it.
fn without(solution: [Size], done: [Size]) -> List<Size> {
  claim result == unmade_moves(solution, done)

  var counts = Map<Size, Int>(), rest = List<Size>()
  for index, step in done {
    invariant every move: Size { (counts.get(move) else 0) == done[..index].count_of(move) }

    counts.increment(step)
  }

  for index, step in solution {
    invariant rest == unmade_moves(solution[..index], done)
    invariant every move: Size {
      (counts.get(move) else 0) == max(done.count_of(move) - solution[..index].count_of(move), 0)
    }

    if edit counts.get(step) is some(count) and count > 0 { count -= 1 } else { rest.push(step) }
  }

  rest
}

// Says whether a passing answer of this many moves is known to be as short as any. If it's one that
// the search had ruled out, the search has a bug, and the program stops.
pub fn Target.is_shortest(self, length: Size) -> Bool {
  claim every puzzle: Puzzle {
    if result and @is_true_of(puzzle, []) { takes_at_least(puzzle, [], length) }
  }

  claim match self {
    :shortest(answer) => length >= answer.size and result == (length == answer.size)
    :best_known(_, at_least) | :unknown(at_least) =>
      length >= at_least and result == (length == at_least)
    :impossible => false
  }

  fewest = @at_least()
  if length < fewest { panic("the search ruled out an answer that works") }
  length == fewest
}
