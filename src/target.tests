import random
import ./helpers { plain_distance, random_exercise }

const ends = """
  start x = a b c d
  goal x = . b c .
  allow left x *
  allow right x *
  """

const detour = "\nsolution left x 1; right x 1; right x 1; left x 1"

fn target_of(text: Str, limit: Limit) -> Target { find(Exercise.parse(text), [], limit) }

test "the search improves on a teacher's solution" {
  expect target_of(ends + detour, 1000) is :shortest([_, _, _])
}

test "a teacher's solution stands in when the search is cut short" {
  expect target_of(ends + detour, 1) == :best_known([0, 3, 3, 0], 2)
  expect target_of(ends, 1) == :unknown(2)
}

test "a teacher's solution is shortest once every shorter length is ruled out" {
  expect target_of(ends + "\nsolution right x 1; left x 2; right x 1", 1000) == :shortest([3, 1, 3])
}

test "of two ways on along the teacher's solution, the shorter is taken" {
  // The solution goes all the way around once, so one move leaves either four of its moves or one.
  roundabout = Exercise.parse(
    "start x = a b c\ngoal x = c ? ?\nallow rotate x *\nsolution {"rotate x 1;".repeat(5)}"
  )
  expect rest_of_solution(roundabout, [0]) == [0]
}

test "a student's answer is shortest if it meets the bound, even if the search didn't find it" {
  target = Target.unknown(3)
  expect target.is_shortest(3) and not target.is_shortest(4)
}

test "what's called shortest or impossible is so" (seed: u64) {
  var rng = random.new(seed)
  exercise = random_exercise(edit rng)
  distance = plain_distance(exercise.puzzle, exercise.puzzle.start)
  for limit in [1, 3, 10, 100_000] {
    target = find(exercise, [], limit)
    if target is :shortest(answer) { expect answer.size == distance }
    if exercise.solution is some(solution) {
      expect target.answer() is some(best) and best.size <= solution.size
    }

    if distance is some(fewest) {
      expect target is not :impossible and not target.is_shortest(fewest + 1)
    }
  }
}
