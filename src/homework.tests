import system { FakeDisk }

// The disk fails the test if what the link leads to is read.
test "an answer that's swapped for a link while it's being marked isn't followed"
    with Fs, Disk, FileInfo, FileControl = FakeDisk.new() {
  key = Exercise.parse("start x = a b\ngoal x = b a\nallow rotate x 1")
  Fs.write_file("hw/answers/ann.txt", "rotate x 1")
  turn = each(0..30)
  Fs.simulate_swap_attack("hw/answers", turn)
  submission = read_submission("hw", "ann", key.puzzle)
  expect Fs.was_swapped() or submission == :answer([0])

  // These turns cover every time that the name is looked up.
  if turn is 0 | 29 { expect Fs.was_swapped() == (turn == 0) }
}
