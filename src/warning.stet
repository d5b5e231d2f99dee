// What a teacher should know before setting a puzzle that may be too deep for the search.
import ./exercise { Exercise }
import ./levels { Limit }
import ./target

pub type Warning =
  // The search only ruled out the answers with fewer moves than this.
  | may_be_shorter(at_least: Size)
  // Without its solution, the puzzle has no target and no first hint.
  | needs_solution

// Returns the warnings for an exercise whose solution has this many steps. A solution only lets a
// search stop at its length, so one search without it settles both.
pub fn find(exercise: Exercise, steps: Size, limit: Limit) -> List<Warning> {
  unaided = target.find(Exercise { ..exercise, solution: none }, [], limit)
  var warnings = List<Warning>()
  if not unaided.is_shortest(steps) { warnings.push(:may_be_shorter(unaided.at_least())) }
  if unaided.answer() is none { warnings.push(:needs_solution) }
  warnings
}
