// Finds a student a way to the goal. A hint is the start of a whole route that's known to get
// there.
part proofs/hint

import ./exercise { Exercise }
import ./puzzle {
  Puzzle, end_alike, going_on_alike, is_dead_end, leaves, loses, losing_is_a_dead_end,
  lost_for_good, solves, zero,
}
import ./levels { Limit }
import ./search { Search }
import ./target { Target }

// A search that fails has used all of its time, so only this many of the student's latest
// arrangements get one. After that, a hint goes back to the teacher's solution or to the start.
const recent_searches = 3

// Why a student has to go back.
pub type Setback = lost(label: Text) | dead_end | out_of_sight

// The student should go back until `kept` of their moves are left, and then make `moves`. There's a
// setback whenever that undoes anything.
pub data Route { kept: Size, moves: List<Size>, setback: Setback? }

pub type Hint =
  | solved
  | route(Route)
  // Even the start has no known answer.
  | no_route(Target)

pub fn find(exercise: Exercise, done: [Size], limit: Limit) -> Hint {
  claim (result is :solved) == solves(exercise.puzzle, done)
  claim if result is :route(route) {
    route.kept <= done.size and solves(exercise.puzzle, done[..route.kept] + route.moves)
  }

  // There's always a hint if the teacher gave a solution, and what's said without one is so.
  claim if exercise.solution is not none { result is not :no_route(_) }
  claim if result is :no_route(start) {
    start.answer() is none and start.is_true_of(exercise.puzzle, [])
  }

  // A puzzle that has a target has a first hint.
  claim if done.is_empty() and result is :no_route(start) {
    start == target.find(exercise, [], limit)
  }

  // A student is only told to undo moves with a reason, and the reason is true.
  claim if result is :route(route) { (route.setback is none) == (route.kept == done.size) }
  claim if result is :route(route) and route.setback is some(:lost(label)) {
    loses(exercise.puzzle, done, label) and is_dead_end(exercise.puzzle, done)
  }

  claim if result is :route(route) and route.setback is some(:dead_end) {
    is_dead_end(exercise.puzzle, done)
  }

  // These are what `follow_hints` needs.
  claim if result is :route(route) {
    target.is_known_way(exercise, done[..route.kept], route.moves)
  }

  claim every way: List<Size> {
    if target.stays_in_sight(exercise, done, way) {
      result is :solved
        or (result is :route(route) and route.kept == done.size and route.moves.size <= way.size)
    }
  }

  if exercise.puzzle.passes(done) { return :solved }

  lost = lost_label(exercise.puzzle, exercise.puzzle.after(done))
  proof if lost is some(label) { losing_is_a_dead_end(exercise.puzzle, done, label) }
  var setback = lost.map(label => Setback.lost(label))
  var last = Target.impossible, searcher = Search.new(exercise.puzzle, limit)
  points = points_to_try(exercise, done)
  prove done[..done.size] == done
  for tried, kept in points {
    invariant searcher.allowed == exercise.puzzle.moves and last.answer() is none
    invariant (setback is none) == (tried == 0 and lost is none)
    invariant if setback is some(:lost(label)) { lost == label }
    invariant if setback is some(:dead_end) { is_dead_end(exercise.puzzle, done) }

    invariant if tried == 0 { identical(searcher, Search.new(exercise.puzzle, limit)) }
    invariant if tried > 0 and done.is_empty() { last == target.find(exercise, [], limit) }
    invariant if tried > 0 { last.is_true_of(exercise.puzzle, done[..points[tried - 1]]) }

    invariant if tried > 0 {
      every way: List<Size> {
        not target.is_teachers_way(exercise, done[..points[tried - 1]], way)
      }
    }

    invariant if tried > 0 {
      every way: List<Size> { not target.stays_in_sight(exercise, done, way) }
    }

    last = target.find_with(edit searcher, exercise, done[..kept])
    if last.answer() is some(moves) { return :route(Route { kept, moves, setback }) }
    if setback is none {
      setback = if last is :impossible { :dead_end } else { :out_of_sight }
    }
  }

  proof at_the_anchor(exercise, done[..points[points.size - 1]], last)
  :no_route(last)
}

// Returns the numbers of the student's moves to try keeping, the largest first. The last is a point
// on the teacher's solution, or else the start.
fn points_to_try(exercise: Exercise, done: [Size]) -> List<Size> {
  claim result.size > 0 and every point in result { point <= done.size }
  claim every at in 1..result.size { result[at] < done.size }
  claim result[0] == done.size or any label: Text { loses(exercise.puzzle, done, label) }
  claim is_on_solution(exercise, done[..result[result.size - 1]])

  puzzle = exercise.puzzle
  on_solution = puzzle.visits(exercise.solution else [])
  var arrangement = copy puzzle.start, intact: Size = 0, anchor: Size = 0
  for index in 0..done.size {
    invariant anchor <= intact == index and leaves(puzzle, done[..index], arrangement)
    invariant is_on_solution(exercise, done[..anchor])

    arrangement = puzzle.after_next(done, index, arrangement)
    if lost_label(puzzle, arrangement) is some(label) {
      proof lost_for_good(puzzle, done[..index + 1], label, done[index + 1..])
      break
    }

    intact = index + 1
    if on_solution.has(arrangement) { anchor = intact }
  }

  List<Size>.filled_by(min(intact - anchor, recent_searches), back => intact - back) + [anchor]
}

// Returns a label that the goal needs and that no move can bring back.
fn lost_label(puzzle: Puzzle, arrangement: [Text]) -> Text? {
  claim every done: List<Size> {
    if leaves(puzzle, done, arrangement) {
      if result is some(label) {
        loses(puzzle, done, label)
      } else {
        every label: Text { not loses(puzzle, done, label) }
      }
    }
  }

  left = Set.of(arrangement)
  for wanted in puzzle.goal {
    if wanted is some(label) and label != zero and not left.has(label) { return label }
  }

  none
}
