// The shuffle command. README.md says how it's used.
import cli
import io
import system
import ./draw { Painter }
import ./exercise { Exercise }
import ./operations { Mistake }
import ./puzzle

// Puzzles about rearranging bytes with shifts, blends and interleaves.
type Command =
  | show(puzzle: cli.File)                                  // draw a puzzle and its moves
  | check(puzzle: cli.File, moves: List<Text>, AnswerFile)  // draw each step of an answer

data AnswerFile {
  answer: cli.FileOrDash?,  // read moves from FILE, ahead of any on the command line
}

Command is cli.Cli
AnswerFile is cli.Cli { answer as "-a --answer FILE" }

const success: u8 = 0
const not_solved: u8 = 1
const bad_input: u8 = 2

fn main() -> u8 {
  command = cli.read<Command>("shuffle") catch e { return cli.report(e) }
  run(command) catch failure {
    message: Text = match failure {
      Mistake(mistake) => mistake.message
      io.Error(error) => "{error}"
    }

    io.report(bad_input, "shuffle: {system.unquoted_line(message)}")
  }
}

fn run(command: Command) -> u8 {
  match command {
    :show(file) => show(load(file))
    :check(file, moves, options) => {
      loaded = load(file)
      check(loaded, read_moves(loaded, moves, options.answer))
    }
  }
}

fn show(exercise: Exercise) -> u8 {
  Console.print(Painter.new(exercise, has_color()).introduction())
  success
}

fn check(exercise: Exercise, answer: [Size]) -> u8 {
  claim (result == success) == puzzle.solves(exercise.puzzle, answer)

  Console.print("{Painter.new(exercise, has_color()).steps(answer)}\n")
  if not exercise.puzzle.passes(answer) {
    Console.print("Not solved.")
    return not_solved
  }

  Console.print("Solved in {answer.size.with_noun("move", "moves")}.")
  success
}

fn load(file: cli.File) -> Exercise {
  text = read_text(io.reader(file.path()), file.text())
  Exercise.parse(text) catch mistake {
    fail Mistake { message: "{file.text()}: {mistake.message}" }
  }
}

fn read_moves(loaded: Exercise, moves: [Text], file: cli.FileOrDash?) -> List<Size> {
  saved = if file is some(named) {
    read_text(io.reader_or_stdin(named.path()), named.text())
  } else {
    ""
  }

  exercise.read_answer(loaded.puzzle, ([saved] + moves).join("\n"))
}

fn read_text(take reader: io.Reader, name: Str) -> Text {
  reader.read_all().into_text() else fail Mistake { message: "{name}: it isn't UTF-8" }
}

fn has_color() -> Bool {
  Terminal.is_terminal(:output) and (Env.get("NO_COLOR") else "").is_empty()
}
