import ./exercise { Exercise }

fn moves_of(lines: Str) -> Moves {
  puzzle = Exercise.parse("start x = a b c\nstart y = d e f\ngoal x = c ? ?\n{lines}").puzzle
  Moves.new(puzzle.moves, 6, 1)
}

test "a move drops the places that it doesn't read" {
  expect moves_of("allow left x 1").list[0].dropped == [0]
  expect moves_of("allow left x 1").can_lose_bytes and not moves_of("allow zip * *").can_lose_bytes
}

test "a move that does nothing new is left out" {
  moves = moves_of("allow copy x x\nallow copy x y\nallow blend x y 111\nallow left x 1")
  expect moves.list.map(move => move.index) == [1, 3]
}

test "a change is optional if an earlier move makes all the others" {
  moves = moves_of("allow blend x y 011\nallow blend x y 010\nallow blend x y 110")
  expect moves.optional_changes == [Change { to: 1, from: 4 }, Change { to: 0, from: 3 }]
  expect moves.list.map(move => move.optional) == [[], [0], [1]]
}
