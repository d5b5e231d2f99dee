part of hint

// This is here for its claims and for tests. A student goes back as far as the first hint says, and
// then asks again and does what they're told, once for each move of that hint's route. It returns
// their moves, or none if there was no first hint.
pub fn follow_hints(exercise: Exercise, done: [Size], limit: Limit) -> List<Size>? {
  claim if exercise.solution is not none { result is not none }
  claim if result is some(moves) and search.has_kept_sight(exercise.puzzle) {
    solves(exercise.puzzle, moves)
  }

  first = match find(exercise, done, limit) {
    :solved => return done
    :no_route(_) => return none
    :route(route) => route
  }

  var moves = copy done[..first.kept]

  // The latest route is `way`, from the moves in `asked`, and `taken` of its moves have been made.
  spec var asked = moves, way = first.moves, taken = 0
  for made in 0..first.moves.size {
    invariant target.is_known_way(exercise, asked, way) and solves(exercise.puzzle, asked + way)
    invariant 0 <= taken <= min(way.size, 1)
    invariant if search.has_kept_sight(exercise.puzzle) {
      moves == asked + way[..taken] and way.size - taken <= first.moves.size - made
    }

    prove asked + way[..taken] + way[taken..] == asked + way
    proof if taken == 1 and target.is_teachers_way(exercise, asked, way) {
      target.still_on_teachers_way(exercise, asked, way)
    }

    next = find(exercise, moves, limit)
    prove if search.has_kept_sight(exercise.puzzle) {
      target.stays_in_sight(exercise, moves, way[taken..])
    }

    prove if search.has_kept_sight(exercise.puzzle) {
      next is :solved
        or (next is :route(route)
          and route.kept == moves.size
          and route.moves.size <= way.size - taken)
    }

    :route(route) = next else return moves
    spec asked = moves[..route.kept]
    spec way = route.moves
    spec taken = min(route.moves.size, 1)
    if route.kept < moves.size { moves.truncate(route.kept) } else { moves.push(route.moves[0]) }
  }

  moves
}

// The moves in `done` leave the start, or an arrangement that the teacher's solution goes through.
spec fn is_on_solution(exercise: Exercise, done: [Size]) -> Bool {
  solution = exercise.solution else []
  any made in 0..=solution.size { end_alike(exercise.puzzle, done, solution[..made]) }
}

// At the last point that a hint tries, the teacher has a way on, or else it's as good as the start.
proof fn at_the_anchor(exercise: Exercise, done: [Size], last: Target) {
  require is_on_solution(exercise, done)
  claim if exercise.solution is not none {
    any way: List<Size> { target.is_teachers_way(exercise, done, way) }
  }

  claim if exercise.solution is none
      and last.answer() is none
      and last.is_true_of(exercise.puzzle, done) {
    last.is_true_of(exercise.puzzle, [])
  }

  if exercise.solution is none {
    prove every rest: List<Size> {
      solves(exercise.puzzle, done + rest) == solves(exercise.puzzle, [] + rest)
    } by {
      going_on_alike(exercise.puzzle, done, [], rest)
    }
  }
}
