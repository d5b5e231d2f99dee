// What a teacher should know before setting a puzzle that may be too deep for the search.
import ./exercise { Exercise }
import ./levels { Limit }
import ./puzzle { takes_at_least }
import ./target

pub type Warning =
  // The search only ruled out the answers with fewer moves than this.
  | may_be_shorter(at_least: Size)
  // Without its solution, the puzzle has no target and no first hint.
  | needs_solution

// Returns the warnings for an exercise whose solution has this many steps. A solution only lets a
// search stop at its length, so one search without it settles both.
pub fn find(exercise: Exercise, steps: Size, limit: Limit) -> List<Warning> {
  claim result.is_empty() == has_target_unaided(exercise, steps, limit)
  claim if result.is_empty() { takes_at_least(exercise.puzzle, [], steps) }
  claim every warning in result {
    if warning is :may_be_shorter(at_least) {
      at_least < steps and takes_at_least(exercise.puzzle, [], at_least)
    }
  }

  unaided = target.find(Exercise { ..exercise, solution: none }, [], limit)
  var warnings = List<Warning>()
  if not unaided.is_shortest(steps) { warnings.push(:may_be_shorter(unaided.at_least())) }
  if unaided.answer() is none { warnings.push(:needs_solution) }
  warnings
}

// Even without its solution, the exercise has been given a target of this many moves at this limit.
pub spec fn has_target_unaided(exercise: Exercise, steps: Int, limit: Limit) -> Bool {
  any target.find(bare, done, own_limit) returned best {
    identical(bare, Exercise { ..exercise, solution: none })
      and done.is_empty()
      and own_limit == limit
      and best.answer() is some(answer)
      and answer.size == steps
  }
}
