import random
import ./answers
import ./helpers {
  exercise_of, lesson, plain_distance, random_answer, random_exercise, random_mixed_puzzle,
}

fn hint_for(name: Str, moves: Str, limit: Limit = 10_000) -> Hint {
  loaded = lesson(name)
  find(loaded, answers.parse(loaded.puzzle, moves), limit)
}

test "a hint goes on from a student's own moves" {
  expect hint_for("transpose", "zip w y")
    is :route(Route { kept: 1, moves: [_, _, _], setback: none })
  expect hint_for("unzip", "zip x y; zip x y; zip x y") == :solved
}

test "a hint goes back to before a byte was lost, however long ago" {
  expect hint_for("shift", "left x 1; left x 2; {"right x 1;".repeat(9)}")
    is :route(Route { kept: 1, setback: some(:lost("c")), .. })
}

test "a hint goes back from a dead end" {
  one_way = Exercise.parse("start x = a b . .\ngoal x = ? a b ?\nallow right x *")
  expect find(one_way, [1], 100) == :route(Route { kept: 0, moves: [0], setback: :dead_end })

  // This student has gone past the goal.
  expect find(one_way, [0, 0], 100) == :route(Route { kept: 1, moves: [], setback: :dead_end })
}

test "where the search can't see the goal, a hint follows the teacher's solution" {
  expect hint_for("transpose8", "zip s w", limit: 1) is :route(route)
    and route.kept == 1
    and route.moves.size == 11
  expect hint_for("transpose8", "zip s w; {"zip s t; zip t u;".repeat(3)}", limit: 1)
    is :route(Route { kept: 1, setback: some(:out_of_sight), .. })

  // Four zips of the same rows put them back, so this student was on the solution again at move 5.
  expect hint_for("transpose8", "zip s w; {"zip s t;".repeat(7)}", limit: 1)
    is :route(Route { kept: 5, setback: some(:out_of_sight), .. })
}

test "the teacher's moves may be made in any order that works" {
  expect hint_for("transpose8", "zip v z; zip t x; zip t v", limit: 1) is :route(route)
    and route.kept == 3
    and route.moves.size == 9
  expect hint_for("transpose8", "zip v z; zip t v", limit: 1) is :route(Route { kept: 1, .. })
}

test "there's no hint if no answer is known" {
  expect hint_for("transpose", "zip w x", limit: 1) == :no_route(:unknown(2))
}

// The student only ever sees the first thing that a hint says to do, and then asks again.
test "a student who keeps following the hints reaches the goal" (seed: u64) {
  var rng = random.new(seed)
  loaded = random_exercise(edit rng)
  puzzle = loaded.puzzle
  limit = [1, 4, 12, 40, 100_000][rng.below(5)]
  var done = random_answer(edit rng, puzzle, rng.below(8)), left: Int? = none
  loop {
    match find(loaded, done, limit) {
      :solved => break
      :no_route(_) => {
        expect left is none and loaded.solution is none
        expect limit < 100_000 or plain_distance(puzzle, puzzle.start) is none
        return
      }
      :route(route) => {
        goes_back = route.kept < done.size
        expect goes_back == (route.setback is not none)
        if route.setback is some(:lost(_) | :dead_end) {
          expect plain_distance(puzzle, puzzle.after(done)) is none
        }

        // Only the first hint may go back, and each one after it has less left to do.
        if left is some(most) { expect not goes_back and route.moves.size <= most }
        if goes_back { done.truncate(route.kept) } else { done.push(route.moves[0]) }
        left = route.moves.size - Int(not goes_back)
      }
    }
  }

  expect puzzle.placed_count(puzzle.after(done)) == puzzle.required_count()
}

test "hints arrive on puzzles like a teacher's, from wherever the student has wandered" (
  seed: u64,
) {
  var rng = random.new(seed), puzzle = random_mixed_puzzle(edit rng)
  solution = random_answer(edit rng, puzzle, rng.below(12))
  puzzle.goal = puzzle.after(solution).map(label => if rng.chance(0.8) { label } else { none })

  // The student makes some of the teacher's moves, and then some of their own.
  var done = solution[..rng.between(0, solution.size)].filter(_ => rng.chance(0.8))
  done.append(random_answer(edit rng, puzzle, rng.below(3)))

  loaded = exercise_of(puzzle, solution)
  expect follow_hints(loaded, done, [1, 10, 100, 500][rng.below(4)]) is some(moves)
    and puzzle.passes(moves)
}
