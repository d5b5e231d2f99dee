import random
import ./answers
import ./helpers { random_answer, random_mixed_exercise }

const sample = """
  title Shift
  start a = A0 B .
  start bb = C D E
  goal a = B . ?
  define flip x: x = x2 x1 x0
  allow left * *
  allow flip bb
  """

test "the introduction has the start, the goal and the moves" {
  expect Painter.new(Exercise.parse(sample), false).introduction() == """
    Shift

    Start
          ┌────────────┐  ┌ goal ──────┐
        a │ A0  B   .  │  │ B   .   ?  │
       bb │ C   D   E  │  │ ?   ?   ?  │
          └────────────┘  └────────────┘
           0 of 2 in place

    Moves, where each * is your choice
      left * *
      flip bb

    What they do, counting lanes from 0 at the left
      left x N: shift x left by N, bringing in zeros
        left x 1 makes x = x1 x2 .
      flip x makes x = x2 x1 x0
    """
}

test "a step marks the rows that changed and the bytes that are in place" {
  shift = Exercise.parse(sample)
  painter = Painter.new(shift, false)
  answer = answers.parse(shift.puzzle, "flip bb; left a 1")
  expect painter.last_step(answer) == """
    Step 2: left a 1
          ┌────────────┐  ┌ goal ──────┐
     →  a │[B] [.]  .  │  │ B   .   ?  │
       bb │ E   D   C  │  │ ?   ?   ?  │
          └────────────┘  └────────────┘
           2 of 2 in place
    """
  expect painter.steps(answer)
    == [painter.start(), painter.last_step(answer[..1]), painter.last_step(answer)].join("\n\n")
}

test "a goal that doesn't fit beside the start is drawn once, below it" {
  wide = Exercise.parse("start a = {"A B ".repeat(8)}\ngoal a = {"B A ".repeat(8)}\nallow left a 1")
  picture = Painter.new(wide, false).steps([0, 0])
  expect picture.count("goal") == 1 and picture.contains("\n\nGoal\n")
  expect picture.lines().all(line => unicode.display_width(line) <= screen_width)
}

test "wide characters line up" {
  fruit = Exercise.parse("start a = 🍎 b\nstart b = c d\ngoal a = b .\nallow left a 1")
  box = Painter.new(fruit, false).start().lines()[1..5].map(line => unicode.display_width(line))
  expect box.all(width => width == box[0])
}

test "a channel is drawn in its color" {
  pixel = Exercise.parse("start a = g0 r0\ngoal a = r0 ?\nallow left a 1")
  expect Painter.new(pixel, true).last_step([0]).contains("│[\u{1b}[31mr0\u{1b}[0m] \u{1b}[2m.")
}

test "every step can be read back from its drawing, with or without color" (seed: u64) {
  var rng = random.new(seed)
  mixed = random_mixed_exercise(edit rng)
  (puzzle, width) = (mixed.puzzle, mixed.grid.width)
  answer = random_answer(edit rng, puzzle, rng.between(1, 4))
  drawing = Painter.new(mixed, false).steps(answer)
  expect without_color(Painter.new(mixed, true).steps(answer)) == drawing

  steps = drawing.split_text("\n\nStep ").list()[1..]
  expect steps.size == answer.size
  for index, step in steps {
    (before, after) = (puzzle.after(answer[..index]), puzzle.after(answer[..=index]))
    lines = step.lines()
    expect lines[0] == "{index + 1}: {puzzle.moves[answer[index]].name}"
    for row, name in mixed.grid.rows {
      parts = lines[row + 2].split_text("│").list()
      has_changed = before.chunk(row, width) != after.chunk(row, width)
      expect parts[0].trim() == if has_changed { "→ {name}" } else { name }

      goal = puzzle.goal.chunk(row, width)
      expect labels_in(parts[1]) == List<Text>.filled_by(width, lane => {
        label = after[row * width + lane]
        if goal[lane] == label { "[{label}]" } else { label }
      })

      if parts.get(3) is some(beside) {
        expect labels_in(beside) == goal.map(wanted => "{wanted else anything}")
      }
    }

    placed = List.filled_by(after.size, at => puzzle.goal[at] == after[at]).count(is_in => is_in)
    required = puzzle.goal.filter_map(wanted => wanted).size
    expect lines[mixed.grid.rows.size + 3].trim() == "{placed} of {required} in place"
  }
}

fn labels_in(cells: Str) -> List<Text> { cells.replace("]", "] ").words().map(word => "{word}") }

fn without_color(text: Str) -> Text {
  parts = text.split_text("\u{1b}[").list()
  parts[0] + parts[1..].map(part => part.cut('m').1 else "").join("")
}
