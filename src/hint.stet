// Finds a student a way to the goal. A hint is the start of a whole route that's known to get
// there.
import ./exercise { Exercise }
import ./puzzle { Puzzle, solves, zero }
import ./levels { Limit }
import ./search { Search }
import ./target { Target }

// A search that fails has used all of its time, so only this many of the student's latest
// arrangements get one. After that, a hint goes back to the teacher's solution or to the start.
const recent_searches = 3

// Why a student has to go back.
pub type Setback = lost(label: Text) | dead_end | out_of_sight

// The student should go back until `kept` of their moves are left, and then make `moves`. There's a
// setback whenever that undoes anything.
pub data Route { kept: Size, moves: List<Size>, setback: Setback? }

pub type Hint =
  | solved
  | route(Route)
  // Even the start has no known answer.
  | no_route(Target)

pub fn find(exercise: Exercise, done: [Size], limit: Limit) -> Hint {
  claim (result is :solved) == solves(exercise.puzzle, done)
  claim if result is :route(route) {
    route.kept <= done.size and solves(exercise.puzzle, done[..route.kept] + route.moves)
  }

  if exercise.puzzle.passes(done) { return :solved }

  var setback =
    lost_label(exercise.puzzle, exercise.puzzle.after(done)).map(label => Setback.lost(label))
  var last = Target.impossible, searcher = Search.new(exercise.puzzle, limit)
  for kept in points_to_try(exercise, done) {
    last = target.find_with(edit searcher, exercise, done[..kept])
    if last.answer() is some(moves) { return :route(Route { kept, moves, setback }) }
    if setback is none {
      setback = if last is :impossible { :dead_end } else { :out_of_sight }
    }
  }

  :no_route(last)
}

// Returns the numbers of the student's moves to try keeping, the largest first. The last is a point
// on the teacher's solution, or else the start.
fn points_to_try(exercise: Exercise, done: [Size]) -> List<Size> {
  puzzle = exercise.puzzle
  on_solution = puzzle.visits(exercise.solution else [])
  var arrangement = copy puzzle.start, intact: Size = 0, anchor: Size = 0
  for index, step in done {
    arrangement = puzzle.moves[step].apply(arrangement)
    if lost_label(puzzle, arrangement) is not none { break }
    intact = index + 1
    if on_solution.has(arrangement) { anchor = intact }
  }

  List<Size>.filled_by(min(intact - anchor, recent_searches), back => intact - back) + [anchor]
}

// Returns a label that the goal needs and that no move can bring back.
fn lost_label(puzzle: Puzzle, arrangement: [Text]) -> Text? {
  left = Set.of(arrangement)
  for wanted in puzzle.goal {
    if wanted is some(label) and label != zero and not left.has(label) { return label }
  }

  none
}
