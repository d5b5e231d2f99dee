// Reads the program's files: those that the command line names, and those that it finds in a
// folder.
import cli
import io
import system
import ./answers
import ./exercise { Exercise }
import ./lessons
import ./mistakes { Mistake }
import ./puzzle { Puzzle }
import ./roster { Student }

// A file with the same name as a lesson can be given as ./NAME.
pub fn load_exercise(file: cli.File) -> Exercise {
  if lessons.find(file.text()) is some(lesson) { return lesson }
  text = read_named(io.reader(file.path()), file.text())
  Exercise.parse(text) catch mistake { fail mistake.in_file(file.text()) }
}

// A name that isn't UTF-8 is refused like any other bad one, with its line.
pub fn load_roster(file: cli.File) -> List<Student> {
  text = io.reader(file.path()).read_all().utf8_lossy()
  roster.parse(text) catch mistake { fail mistake.in_file(file.text()) }
}

// The file's moves come before those on the command line.
pub fn load_answer(puzzle: Puzzle, moves: [Text], file: cli.FileOrDash?) -> List<Size> {
  saved = if file is some(named) {
    read_named(io.reader_or_stdin(named.path()), named.text())
  } else {
    ""
  }

  answers.parse(puzzle, ([saved] + moves).join("\n"))
}

// A file that the user named may be a pipe.
fn read_named(take reader: io.Reader, name: Str) -> Text {
  reader.read_all().into_text() else fail Mistake { message: "it isn't UTF-8" }.in_file(name)
}

// A file that was found in a folder is refused if it's a pipe or a device, since it might never
// end.
pub fn read_found(file: io.File, max_bytes: Int = system.no_limit) -> Text {
  kind = file.stat().kind
  if kind is not :file {
    fail file.error(if kind is :folder { :is_folder } else { :not_file })
  }

  file.read_all(max_bytes).into_text() else fail file.error(:not_utf8)
}
