const left: Size = 0
const turn: Size = 1

fn with_goal(goal: List<Text?>) -> Puzzle {
  Puzzle {
    start: ["A", "B", "C"],
    goal,
    moves: [
      Move { name: "left", sources: [1, 2, none] },
      Move { name: "turn", sources: [2, 0, 1] },
    ],
  }
}

test "moves are made in order, and a shift brings in zeros" {
  puzzle = with_goal([none, none, none])
  expect puzzle.after([]) == ["A", "B", "C"]
  expect puzzle.after([left, turn]) == [".", "B", "C"]
  expect puzzle.after([turn, left]) == ["A", "B", "."]
}

test "one wrong byte fails an answer" {
  puzzle = with_goal(["A", "B", "."])
  expect puzzle.passes([turn, left])
  expect not puzzle.passes([])
  expect puzzle.placed_count(puzzle.start) == 2 and puzzle.required_count() == 3
}

test "a place that isn't required may hold anything" {
  puzzle = with_goal([none, "B", none])
  expect puzzle.passes([]) and puzzle.passes([left, turn])
  expect puzzle.placed_count(puzzle.start) == 1 and puzzle.required_count() == 1
}

test "an answer that reaches the goal and leaves it again fails" {
  puzzle = with_goal(["C", "A", "B"])
  expect puzzle.passes([turn]) and not puzzle.passes([turn, turn])
}
