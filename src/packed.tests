fn pack(start: Str, goal: Str) -> Packed {
  wanted: List<Text?> = goal.words().map(word => if word == "?" { none } else { "{word}" })
  Packed.new(start.words().map(word => "{word}"), wanted)
}

test "labels that the goal doesn't ask for look alike, but not like a zero that it does" {
  expect pack("a b c .", "c ? ? ?").start[..4] == [0, 0, 1, 0]
  expect pack("a b c .", "c . ? ?").start[..4] == [2, 2, 1, 0]
}

test "needed labels are numbered in the order of the start" {
  packed = pack("c a c b", "a b c ?")
  expect packed.start[..4] == [1, 2, 1, 3] and packed.goal[..4] == [2, 3, 1, none]
  expect packed.needed == 3 and packed.is_intact()
  expect not pack("c a c c", "a b c ?").is_intact()
}

test "a second digit is used once the labels don't fit in a byte" {
  count = each(255, 256)
  labels = List.filled_by(count, i => "b{i}").join(" ")
  expect pack(labels, labels).start.size == if count == 255 { 256 } else { 512 }
}
