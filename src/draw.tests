const sample = """
  title Shift
  start a = A0 B .
  start bb = C D E
  goal a = B . ?
  define flip x: x = x2 x1 x0
  allow left * *
  allow flip bb
  """

test "the introduction has the start, the goal and the moves" {
  expect Painter.new(Exercise.parse(sample), false).introduction() == """
    Shift

    Start
          ┌────────────┐  ┌ goal ──────┐
        a │ A0  B   .  │  │ B   .   ?  │
       bb │ C   D   E  │  │ ?   ?   ?  │
          └────────────┘  └────────────┘
           0 of 2 in place

    Moves, where each * is your choice
      left * *
      flip bb

    What they do, counting lanes from 0 at the left
      left x N: shift x left by N, bringing in zeros
        left x 1 makes x = x1 x2 .
      flip x makes x = x2 x1 x0
    """
}

test "a step marks the rows that changed and the bytes that are in place" {
  shift = Exercise.parse(sample)
  painter = Painter.new(shift, false)
  answer = exercise.read_answer(shift.puzzle, "flip bb; left a 1")
  expect painter.last_step(answer) == """
    Step 2: left a 1
          ┌────────────┐  ┌ goal ──────┐
     →  a │[B] [.]  .  │  │ B   .   ?  │
       bb │ E   D   C  │  │ ?   ?   ?  │
          └────────────┘  └────────────┘
           2 of 2 in place
    """
  expect painter.steps(answer)
    == [painter.start(), painter.last_step(answer[..1]), painter.last_step(answer)].join("\n\n")
}

test "a goal that doesn't fit beside the start is drawn once, below it" {
  wide = Exercise.parse("start a = {"A B ".repeat(8)}\ngoal a = {"B A ".repeat(8)}\nallow left a 1")
  picture = Painter.new(wide, false).steps([0, 0])
  expect picture.count("goal") == 1 and picture.contains("\n\nGoal\n")
  expect picture.lines().all(line => unicode.display_width(line) <= screen_width)
}

test "wide characters line up" {
  fruit = Exercise.parse("start a = 🍎 b\nstart b = c d\ngoal a = b .\nallow left a 1")
  box = Painter.new(fruit, false).start().lines()[1..5].map(line => unicode.display_width(line))
  expect box.all(width => width == box[0])
}

test "a channel is drawn in its color" {
  pixel = Exercise.parse("start a = g0 r0\ngoal a = r0 ?\nallow left a 1")
  expect Painter.new(pixel, true).last_step([0]).contains("│[\u{1b}[31mr0\u{1b}[0m] \u{1b}[2m.")
}
