// A puzzle that's played a line at a time.
import printf
import ./answers
import ./draw { Painter }
import ./exercise { Exercise }
import ./hint
import ./levels { Limit }
import ./mistakes { Mistake }
import ./puzzle { solves }
import ./syntax
import ./target { Target }
import ./wording

const help = "Type a move, or one of: hint, undo, undo N, restart, moves, quit."

pub type Game {
  pub readonly exercise: read Exercise,
  painter: Painter,
  limit: Limit,
  pub readonly target: Target,
  pub readonly answer: List<Size>,
}
  // A student only ever has the puzzle's own moves, and is scored against a target that's kept.
  claim every step in @answer { step < @exercise.puzzle.moves.size }
  claim every method {
    identical(@exercise, old @exercise) and @target == old @target
  }

pub fn Game.new(exercise: Exercise, limit: Limit, has_color: Bool) -> Game {
  claim identical(result.exercise, exercise) and result.answer.is_empty()
  claim result.target.is_true_of(exercise.puzzle, [])

  painter = Painter.new(exercise, has_color)
  Game { exercise, painter, limit, target: target.find(exercise, [], limit), answer: [] }
}

pub fn Game.welcome(self) -> Text {
  "{@painter.introduction()}\n\n{wording.target_text(@target)}\n{help}"
}

pub fn Game.is_won(self) -> Bool {
  claim result == solves(@exercise.puzzle, @answer)

  @exercise.puzzle.passes(@answer)
}

// Returns the score and the answer of a game that's been won.
pub fn Game.farewell(self) -> Text {
  claim result.starts_with(wording.score_text(@target, @answer.size))

  score = wording.score_text(@target, @answer.size)
  "{score}\nAnswer: {answers.format(@exercise.puzzle, @answer)}"
}

// Does what the line says, and returns the reply, or none if the student is leaving. A move always
// names a row, so only one called undo could be mistaken for a request, and that name is reserved.
pub fn Game.respond(edit self, line: Str) -> Text? {
  words = syntax.without_comment(line).words().list()
  match words {
    [] if line.trim().is_empty() => help
    [] => ""  // The line only has a comment.
    ["help"] => help
    ["quit"] => none
    ["moves"] => draw.move_guide(@exercise)
    ["hint"] => {
      wording.hint_text(@exercise.puzzle, @answer.size, hint.find(@exercise, @answer, @limit))
    }
    ["restart"] => @undo(@answer.size)
    ["undo"] => @undo(1)
    ["undo", word] | ["undo", word, "move" | "moves"] if read_count(word) is some(count) =>
      @undo(count)
    else => @make_moves(line)
  }
}

// A count may be written as it is in a hint, with commas between its thousands.
fn read_count(word: Str) -> Int? {
  count = try word.replace(",", "").to_int()
  if count >= 0 and (not word.has(',') or word == count.with_commas()) { count } else { none }
}

fn Game.undo(edit self, count: Int) -> Text {
  claim @answer
    == if 0 <= count <= old @answer.size {
      (old @answer)[..old @answer.size - count]
    } else {
      old @answer
    }

  if count > @answer.size { return "You've only made {wording.moves(@answer.size)}." }
  @answer.truncate(@answer.size - count)
  if @answer.is_empty() { @painter.start() } else { @painter.last_step(@answer) }
}

// If any move on the line is wrong, none of them is made.
fn Game.make_moves(edit self, line: Str) -> Text {
  claim if answers.parse(@exercise.puzzle, line) returns steps { @answer == old @answer + steps }

  claim if answers.parse(@exercise.puzzle, line) fails Mistake { @answer == old @answer }

  steps = answers.parse(@exercise.puzzle, line) catch mistake {
    return "{printf.replace_control_chars(mistake.message)}. To list them, type moves."
  }

  var pictures = List<Text>()
  for step in steps {
    @answer.push(step)
    pictures.push(@painter.last_step(@answer))
  }

  pictures.join("\n\n")
}
