import ./exercise { Exercise }

fn pack(start: Str, goal: Str) -> Packed {
  puzzle = Exercise.parse("start x = {start}\ngoal x = {goal}\nallow left x 1").puzzle
  Packed.new(puzzle, puzzle.start)
}

test "labels that the goal doesn't ask for look alike, but not like a zero that it does" {
  expect pack("a b c .", "c ? ? ?").start[..4] == [0, 0, 1, 0]
  expect pack("a b c .", "c . ? ?").start[..4] == [1, 1, 2, 0]
}

test "a move drops the places that it doesn't read" {
  expect pack("a b c d", "c ? ? ?").moves[0].dropped == 0b0001
}

test "only the last copy of a needed byte has to be kept" {
  packed = pack("a b a c .", "a b . ? ?")
  expect packed.last_copies(packed.start) == 0b00010
  expect packed.last_copies(packed.start[1..]) == 0b0011
  expect packed.last_copies(packed.start[2..]) is none
}

test "a copy beyond the tracked places still counts" {
  packed = pack("a b {". ".repeat(70)} a c", "a b c {"? ".repeat(71)}")
  expect packed.last_copies(packed.start) == 0b10
}

test "a second digit is used once the labels don't fit in a byte" {
  count = each(255, 256)
  labels = List.filled_by(count, i => "b{i}").join(" ")
  expect pack(labels, labels).start.size == if count == 255 { 256 } else { 512 }
}
