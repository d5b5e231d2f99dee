part of target

// A student who makes the first move of the teacher's way is still on it.
pub proof fn still_on_teachers_way(exercise: Exercise, done: [Size], way: [Size]) {
  require is_teachers_way(exercise, done, way), way.size > 0
  claim is_teachers_way(exercise, done + way[..1], way[1..])

  if exercise.solution is some(solution) {
    made = solution.size - way.size
    prove done + way[..1] + way[1..] == done + way
    if made >= 0
        and way == solution[made..]
        and end_alike(exercise.puzzle, done, solution[..made]) {
      going_on_alike(exercise.puzzle, done, solution[..made], way[..1])
      prove solution[..made] + way[..1] == solution[..made + 1]
      prove way[1..] == solution[made + 1..]
    } else {
      prove way[..1] == [way[0]]
      one_more_made(solution, done, way[0])
    }
  }
}

proof fn one_more_made(solution: [Size], done: [Size], move: Size) {
  spec unmade = unmade_moves(solution, done)
  claim if unmade.is_empty() { solution.count_of(move) <= done.count_of(move) }
  claim if unmade.is_empty() { unmade_moves(solution, done + [move]).is_empty() }
  claim if unmade.first() == move {
    solution.count_of(move) > done.count_of(move)
      and unmade_moves(solution, done + [move]) == unmade[1..]
  }

  if solution.last() is some(last) {
    earlier = solution[..solution.size - 1]
    one_more_made(earlier, done, move)
    prove solution == earlier + [last]
    prove (done + [move]).count_of(last) == done.count_of(last) + Int(move == last)
    prove solution.count_of(move) == earlier.count_of(move) + Int(move == last)
  }
}
