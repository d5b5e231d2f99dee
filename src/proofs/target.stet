part of target

// A student who makes the first move of the teacher's way is still on it.
pub proof fn still_on_teachers_way(exercise: Exercise, done: [Size], way: [Size]) {
  require is_teachers_way(exercise, done, way), way.size > 0
  claim is_teachers_way(exercise, done + way[..1], way[1..])

  if exercise.solution is some(solution) {
    made = solution.size - way.size
    is_in_order =
      made >= 0 and way == solution[made..] and end_alike(exercise.puzzle, done, solution[..made])
    if not is_in_order { one_more_made(solution, done, way[0]) }
  }
}

proof fn one_more_made(solution: [Size], done: [Size], move: Size) {
  spec unmade = unmade_moves(solution, done)
  claim if unmade.is_empty() { solution.count_of(move) <= done.count_of(move) }
  claim if unmade.is_empty() { unmade_moves(solution, done + [move]).is_empty() }
  claim if unmade.first() == move {
    solution.count_of(move) > done.count_of(move)
      and unmade_moves(solution, done + [move]) == unmade[1..]
  }

  if solution.last() is some(last) {
    earlier = solution[..solution.size - 1]
    one_more_made(earlier, done, move)
  }
}
