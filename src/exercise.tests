import random
import ./helpers { random_answer, random_comment, random_mixed_exercise }

const sample = """
  # Lines may come in any order.
  title Swap the halves
  note Mind the gap.
  allow left * *
  start a = A B C
  start b = D E .
  goal a = C ? .
  allow copy a b
  solution left a 1
  solution left a 1
  define trade x y: y = x2 . y0; x = y1 x0 x0
  """

// Returns what's wrong with the sample once `from` is replaced by `to`.
fn mistake_with(from: Str, to: Str) -> Text {
  _ = Exercise.parse(sample.replace(from, to)) catch mistake { return mistake.message }
  "nothing"
}

test "a puzzle is read" {
  exercise = Exercise.parse(sample)
  expect exercise.title == "Swap the halves" and exercise.notes == ["Mind the gap."]
  expect exercise.grid == Grid { rows: ["a", "b"], width: 3 }
  expect exercise.puzzle.start == ["A", "B", "C", "D", "E", "."]
  expect exercise.puzzle.goal == ["C", none, ".", none, none, none]
  expect exercise.puzzle.moves.size == 5
  expect exercise.solution == [0, 0]
}

test "a teacher's move reads every lane before it writes any" {
  puzzle = Exercise.parse(sample + "\nallow trade * *").puzzle
  expect puzzle.after(answers.parse(puzzle, "trade a b")) == ["E", "A", "A", "C", ".", "D"]
  expect puzzle.after(answers.parse(puzzle, "trade b a")) == [".", ".", "A", "B", "D", "D"]
}

test "an exercise reads back as it's written" {
  exercise = Exercise.parse(sample)
  expect Exercise.parse(exercise.file_text()) == exercise
}

test "a file from Windows reads the same" {
  expect Exercise.parse(syntax.byte_order_mark + sample.replace("\n", "\r\n"))
    == Exercise.parse(sample)
}

test "a mistake is reported with its line" {
  expect mistake_with("note", "nite") == "line 3: a line can't begin with 'nite'"
  expect mistake_with("gap", "\u{1b}[2J") == "line 3: it has a control character"
  expect mistake_with("D E .", "D E") == "line 6: expected 3 bytes, but found 2"
  expect mistake_with("D E .", "D E ?") == "line 6: only a goal can have a ?"
  expect mistake_with("b = D", "a = D") == "line 6: row a has a start already"
  expect mistake_with("b = D", "b D") == "line 6: expected a row's name, an = and its bytes"
  expect mistake_with("b = D", "* = D").starts_with("line 6: expected a name")
  expect mistake_with("a = C", "c = C") == "line 7: no row is called 'c'"
  expect mistake_with("C ? .", "Z ? .") == "line 7: 'Z' isn't in the start"
  expect mistake_with("C ? .", "C ? . .") == "line 7: expected 3 bytes, but found 4"
  expect mistake_with("allow copy a b", "goal a = A B C") == "line 8: row a has a goal already"
  expect mistake_with("copy a b", "copy a") == "line 8: expected 'copy x y'"
  expect mistake_with("left * *", "left b *")
    == "line 9: 'left a 1' isn't one of this puzzle's moves"
}

test "a puzzle needs a start, a goal and a move" {
  expect mistake_with("start", "#") == "a puzzle needs a 'start' line"
  expect mistake_with("C ? .", "? ? ?") == "a puzzle needs a 'goal' line that requires a byte"
  expect mistake_with("allow", "#") == "a puzzle needs an 'allow' line"
}

test "a solution that doesn't work is refused" {
  expect mistake_with("left a 1", "left a 2") == "the solution doesn't reach the goal"
}

test "comments never change a puzzle or an answer" (seed: u64) {
  var rng = random.new(seed), exercise = random_mixed_exercise(edit rng)
  answer = random_answer(edit rng, exercise.puzzle, rng.below(4))
  exercise.puzzle.goal = exercise.puzzle.after(answer).map(label => some(label))
  exercise.solution = answer
  lines = exercise.file_text().lines().map(line => "{line}{random_comment(edit rng)}")
  expect Exercise.parse(lines.join("\n")) == exercise

  written = answer.map(step => {
    comment = random_comment(edit rng)
    ending: Text = [comment, ";{comment}", ";{comment.trim_start()}"][rng.below(3)]
    "{exercise.puzzle.moves[step].name}{ending}\n"
  })

  expect answers.parse(exercise.puzzle, written.join("")) == answer
}

test "a solution's comment may only have a control character if it follows a space" {
  expect mistake_with("left a 1", "left a 1; #\u{1b}") == "nothing"
  expect mistake_with("left a 1", "left a 1;#\u{1b}") == "line 9: it has a control character"
}

test "a title or a note keeps all of its text" (seed: u64) {
  var rng = random.new(seed)
  text = "Scale{random_comment(edit rng).replace("\u{1b}", "")}."
  exercise = Exercise.parse(sample.replace("Swap the halves", text).replace("Mind the gap.", text))
  expect exercise.title == text and exercise.notes == [text]
}

test "a label may have a # anywhere but at its start" {
  signs = ["#", "c", ";", "="]
  label = "{signs[each(0..4)]}{signs[each(0..4)]}{signs[each(0..4)]}"
  space = each("", " ")
  text = "start x ={space}{label} a\ngoal x = a ?\nallow left x 1"
  if label.starts_with("#") {
    expect Exercise.parse(text) fails Mistake { .. }
  } else {
    expect Exercise.parse(text).puzzle.start == [label, "a"]
  }
}

test "a damaged file is refused, or else reads back as it's written" (
  position: u16,
  new_byte: u8?,
) {
  var bytes = copy sample.bytes
  index = Int(position) % bytes.size
  if new_byte is some(byte) { bytes[index] = byte } else { bytes.truncate(index) }
  exercise = Exercise.parse(bytes.utf8_lossy()) catch _ { return }
  expect Exercise.parse(exercise.file_text()) == exercise
}
