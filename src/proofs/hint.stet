part of hint

// The moves in `done` leave the start, or an arrangement that the teacher's solution goes through.
spec fn is_on_solution(exercise: Exercise, done: [Size]) -> Bool {
  solution = exercise.solution else []
  any made in 0..=solution.size { end_alike(exercise.puzzle, done, solution[..made]) }
}

// At the last point that a hint tries, the teacher has a way on, or else it's as good as the start.
proof fn at_the_anchor(exercise: Exercise, done: [Size], last: Target) {
  require is_on_solution(exercise, done)
  claim if exercise.solution is not none {
    any way: List<Size> { target.is_teachers_way(exercise, done, way) }
  }

  claim if exercise.solution is none
      and last.answer() is none
      and last.is_true_of(exercise.puzzle, done) {
    last.is_true_of(exercise.puzzle, [])
  }

  if exercise.solution is some(solution) {
    prove every made in 0..=solution.size {
      if end_alike(exercise.puzzle, done, solution[..made]) {
        target.is_teachers_way(exercise, done, solution[made..])
      }
    }
  } else {
    prove end_alike(exercise.puzzle, done, [])
    prove every rest: List<Size> {
      solves(exercise.puzzle, done + rest) == solves(exercise.puzzle, [] + rest)
    } by {
      going_on_alike(exercise.puzzle, done, [], rest)
    }
  }
}
