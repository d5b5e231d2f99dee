// The shuffle command. README.md says how it's used.
import cli
import io
import ./answers
import ./assign
import ./draw { Painter }
import ./exercise { Exercise }
import ./generate { Generator }
import ./hint
import ./homework
import ./input
import ./lessons
import ./levels { Limit }
import ./marking
import ./mistakes { Mistake }
import ./play { Game }
import ./puzzle
import ./report
import ./roster { Student }
import ./search
import ./target
import ./warning
import ./wording

// Puzzles about rearranging bytes with shifts, blends and interleaves.
data Options {
  limit: Limit?,  // let a search reach N arrangements (by default, up to a few million)
  command: Command,
}

type Command =
  | list  // list the lessons. A PUZZLE is the name of one, or a file
  | show(puzzle: cli.File)  // draw a puzzle, its moves and its target score
  | play(puzzle: cli.File)  // type moves one by one, with hints and undo
  | check(puzzle: cli.File, moves: List<Text>, AnswerFile)  // draw and score an answer
  | hint(puzzle: cli.File, moves: List<Text>, AnswerFile)  // suggest what to do after these moves
  | solve(puzzle: cli.File)  // draw the best answer that's known
  | generate(puzzle: cli.File, Generating)  // print a new puzzle with the same start and moves
  // make a homework folder, with a different puzzle for each name in the roster
  | assign(puzzle: cli.File, roster: cli.File, folder: cli.File, Generating)
  | mark(folder: cli.File)  // mark the answers in a homework folder

data AnswerFile {
  answer: cli.FileOrDash?,  // read moves from FILE, ahead of any on the command line
}

data Generating {
  steps: generate.Steps = 3,  // make its solution N moves long
  seed: u64?,                 // make the same puzzle each time
}

Options is cli.Cli { limit as "--limit N", command as "COMMAND" }
AnswerFile is cli.Cli { answer as "-a --answer FILE" }
Generating is cli.Cli { steps as "--steps N", seed as "--seed N" }

const success: u8 = 0
const not_solved: u8 = 1
const not_found: u8 = 1
const bad_input: u8 = 2

fn main() -> u8 {
  options = cli.read<Options>("shuffle") catch e { return report_usage(e) }
  run(options) catch failure {
    message: Text = match failure {
      Mistake(mistake) => mistake.message
      io.Error(error) => "{error}"
    }

    report.failure(bad_input, message)
  }
}

// Of a number that no Int can hold, cli would only say that it's out of range.
fn report_usage(error: cli.Error) -> u8 {
  if error.reason is :invalid and "{error.name}" == "--steps" {
    return cli.report(cli.invalid("shuffle", "--steps must be 1 to {generate.max_steps}"))
  }

  cli.report(error)
}

fn run(options: Options) -> u8 {
  match options.command {
    :list => {
      Console.print(lessons.listing())
      success
    }
    :show(file) => show(input.load_exercise(file), options)
    :play(file) => play_game(input.load_exercise(file), options)
    :check(file, moves, saved) => {
      loaded = input.load_exercise(file)
      check(loaded, input.load_answer(loaded.puzzle, moves, saved.answer), options)
    }
    :hint(file, moves, saved) => {
      loaded = input.load_exercise(file)
      give_hint(loaded, input.load_answer(loaded.puzzle, moves, saved.answer), options)
    }
    :solve(file) => solve(input.load_exercise(file), options)
    :generate(file, wanted) => print_new_puzzle(input.load_exercise(file), wanted, options)
    :assign(file, names, folder, wanted) =>
      set_homework(input.load_exercise(file), input.load_roster(names), folder, wanted, options)
    :mark(folder) => mark_homework(folder.path(), options)
  }
}

fn Options.limit_for(self, exercise: Exercise) -> Limit {
  search.limit_for(exercise.puzzle, @limit)
}

fn Generating.choose_seed(self) -> u64 { @seed else u64(Random.below(1_000_000_000)) }

fn show(exercise: Exercise, options: Options) -> u8 {
  claim before wording.target_text(best) { best.is_true_of(exercise.puzzle, []) }

  Console.print("{Painter.new(exercise, has_color()).introduction()}\n")
  Console.print(wording.target_text(target.find(exercise, [], options.limit_for(exercise))))
  success
}

fn play_game(exercise: Exercise, options: Options) -> u8 {
  // A game is only won by an answer that passes, and its score is as true as in `check`.
  claim if succeeds and result == success { Game.farewell called }
  claim before Game.farewell(game) { puzzle.solves(exercise.puzzle, game.answer) }
  claim every Game.farewell(game) returned _ { game.target.is_true_of(exercise.puzzle, []) }

  var game = Game.new(exercise, options.limit_for(exercise), has_color()), stdin = io.stdin()
  Console.print(game.welcome())
  while not game.is_won() {
    io.write_stdout(if Terminal.is_terminal(:input) { "\n> " } else { "\n" })
    line = stdin.read_line() else return not_solved
    Console.print(game.respond(line.utf8_lossy()) else return not_solved)
  }

  Console.print("\n{game.farewell()}")
  success
}

fn check(exercise: Exercise, answer: [Size], options: Options) -> u8 {
  claim (result == success) == puzzle.solves(exercise.puzzle, answer)

  // A student who's told "the shortest possible!" has an answer that no other is shorter than.
  claim every wording.score_text(_, _) returned score {
    if score.ends_with("the shortest possible!") {
      puzzle.is_shortest_answer(exercise.puzzle, answer)
    }
  }

  Console.print("{Painter.new(exercise, has_color()).steps(answer)}\n")
  if not exercise.puzzle.passes(answer) {
    Console.print("Not solved.")
    return not_solved
  }

  best = target.find(exercise, [], options.limit_for(exercise))
  Console.print(wording.score_text(best, answer.size))
  success
}

fn give_hint(exercise: Exercise, done: [Size], options: Options) -> u8 {
  advice = hint.find(exercise, done, options.limit_for(exercise))
  Console.print(wording.hint_text(exercise.puzzle, done.size, advice))
  if advice is :no_route(_) { not_solved } else { success }
}

fn solve(loaded: Exercise, options: Options) -> u8 {
  claim before wording.target_text(best) { best.is_true_of(loaded.puzzle, []) }
  claim before answers.format(_, answer) { puzzle.solves(loaded.puzzle, answer) }

  best = target.find(loaded, [], options.limit_for(loaded))
  answer = best.answer() else {
    Console.print(wording.target_text(best))
    return not_solved
  }

  Console.print("{Painter.new(loaded, has_color()).steps(answer)}\n")
  Console.print(wording.target_text(best))
  Console.print("Answer: {answers.format(loaded.puzzle, answer)}")
  success
}

fn print_new_puzzle(template: Exercise, wanted: Generating, options: Options) -> u8 {
  // A puzzle that's printed with no warning needs all of its steps, and doesn't need its solution.
  claim if succeeds and result == success and io.print_error never called {
    any Exercise.parse(text) returned made {
      io.printed() == text.bytes
        and puzzle.takes_at_least(made.puzzle, [], wanted.steps)
        and warning.has_target_unaided(made, wanted.steps, options.limit_for(made))
    }
  }

  // A run that prints no puzzle gives no warning.
  claim before io.print_error(_) { io.write_stdout returned _ }

  var generator = Generator.new(template, wanted.steps, options.limit)
  text = generator.puzzle_file(wanted.choose_seed()) else {
    length = wording.moves(wanted.steps)
    return report.failure(not_found, "found no new goal that needs {length}. Try another --steps")
  }

  io.write_stdout(text)

  // The default limit depends on the goal, so students may not get the template's.
  made = Exercise.parse(text)
  for each in warning.find(made, wanted.steps, options.limit_for(made)) {
    report.warning(wording.warning_text(each))
  }

  success
}

fn set_homework(
  template: Exercise,
  students: [Student],
  folder: cli.File,
  wanted: Generating,
  options: Options,
) -> u8 {
  homework.check_new(folder.setting())
  seed = wanted.choose_seed()
  chosen = assign.choose(template, students, wanted.steps, seed, options.limit) catch failure {
    message = match failure {
      assign.Shortage(shortage) => wording.shortage_text(shortage)
      assign.BadSeed(bad) => wording.bad_seed_text(bad)
      Mistake(mistake) => fail mistake
    }

    return report.failure(not_found, message)
  }

  listing = chosen.map(each => roster.seed_line(each.student, each.seed)).join("")
  seeds = roster.options_line(wanted.steps, options.limit) + listing
  homework.create(folder.setting(), chosen, seeds, () => io.write_stdout(listing))
  success
}

// Nothing is printed until every key has been read. They're held one at a time, as they may be
// large.
fn mark_homework(folder: Path, options: Options) -> u8 {
  claim never uses files except [files.read]

  students = homework.students(folder)
  var sheet = "{marking.header}\n", problems = List<Text>()
  for student in students {
    key = homework.read_key(folder, student)
    submission = homework.read_submission(folder, student, key.puzzle)
    sheet.add("{marking.judge(key, submission, options.limit).line(student)}\n")
    if submission is :invalid(why) { problems.push(why) }
  }

  io.write_stdout(sheet)
  for problem in problems + homework.strays(folder, students) { report.warning(problem) }

  success
}

fn has_color() -> Bool {
  Terminal.is_terminal(:output) and (Env.get("NO_COLOR") else "").is_empty()
}
