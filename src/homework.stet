// The folder that holds one class's homework.
import file_details
import file_trees
import io
import system { Setting }
import tasks
import ./answers
import ./assign { Assignment }
import ./exercise { Exercise }
import ./input
import ./marking { Submission }
import ./mistakes { Mistake }
import ./puzzle { Puzzle }
import ./roster

const puzzle_ending = ".puzzle"
const answer_ending = ".txt"
const max_answer_bytes = 1_000_000

// Refuses a folder that's there already, or whose parent isn't.
pub fn check_new(folder: Setting) {
  if io.exists("{folder}") { fail io.error("{folder}", :exists) }
  if io.stat("{folder.parent_folder()}")?.kind != :folder {
    fail Mistake { message: "its parent folder doesn't exist" }.in_file("{folder}")
  }
}

// Makes the folder and then calls `announce`. If either fails, no new folder is left. `seeds` is
// the roster that would make it again.
pub fn create(
  folder: Setting,
  assignments: [Assignment],
  seeds: Str,
  announce: fn() fails io.Error,
) {
  // It only removes a folder that it found missing, and never lets the save replace one.
  claim never uses files except [files.read, file_trees.save_tree_with, fill, io.remove_tree]
  claim before io.remove_tree(removed, _) { io.exists(removed) returned false }
  claim before file_trees.save_tree_with(_, allowed, _) {
    not allowed.replace_target and not allowed.allow_empty_target
  }

  // The name may have been taken while the puzzles were being chosen.
  check_new(folder)

  path: Path = "{folder}"
  options = system.TreeOptions { max_total_bytes: Size.largest(), mode: 0o666 }
  var is_filled = false
  file_trees.save_tree_with(path, options, tree => {
    fill(edit tree, assignments, seeds)
    is_filled = true
  }) catch failure {
    // Only this failure can come once the folder is in place. After others, it may be another
    // run's.
    if is_filled and failure.code == "other" { io.remove_tree(path) }
    fail Mistake { message: "couldn't make {folder}: {failure.operator_message()}" }
  }

  announce() catch failure {
    io.remove_tree(path)
    fail failure
  }
}

fn fill(edit tree: file_trees.TreeWriter, assignments: [Assignment], seeds: Str) {
  for each in assignments {
    tree.add_file("key/{each.student}{puzzle_ending}", add => add(each.key))
    tree.add_file("handouts/{each.student}{puzzle_ending}", add => add(each.handout))
  }

  tree.add_file("seeds.txt", add => add(seeds))
  tree.add_folder("answers")
}

// Returns whoever has a key, in ASCII order.
pub fn students(folder: Path) -> List<Text> {
  var names = List<Text>()
  for file in visible_names(key_folder(folder)) {
    name = file.strip_suffix(puzzle_ending) else continue
    roster.check_name(name) catch mistake { fail mistake.in_file("{key_path(folder, name)}") }
    names.push(name)
  }

  if names.is_empty() {
    fail Mistake { message: "it has no {puzzle_ending} files" }.in_file("{folder}/key")
  }

  // The files' order won't do, since a-2.puzzle comes before a.puzzle.
  names.sorted()
}

pub fn read_key(folder: Path, student: Str) -> Exercise {
  path = key_path(folder, student)
  text = input.read_found(io.open(path))
  Exercise.parse(text) catch mistake { fail mistake.in_file("{path}") }
}

pub fn read_submission(folder: Path, student: Str, puzzle: Puzzle) -> Submission {
  path = answer_path(folder, student)

  // It's isolated so that running out of memory over one answer doesn't end the run.
  tasks.isolated(() => open_submission(path, puzzle)) catch failure {
    :invalid(match failure {
      Mistake(mistake) => mistake.in_file("{path}").message
      io.Error(error) => error.unquoted()
      tasks.StopReport(stop) => "{path}: {stop}"
    })
  }
}

fn open_submission(path: Path, puzzle: Puzzle) -> Submission {
  // It only reads the very file that it found at the answer's name, and that wasn't a link.
  claim never uses files except [
    file_details.metadata,
    file_details.metadata_of,
    io.open,
    input.read_found,
  ]
  claim before input.read_found(source, _) {
    any file_details.metadata(own_path, follow) returned some(named) {
      own_path.bytes == path.bytes
        and not follow
        and named.kind != :link
        and any file_details.metadata_of<io.File>(checked) returned opened {
          identical(checked, source) and opened.is_same_file(named)
        }
    }
  }

  // However large the file is, it takes little memory.
  claim before io.File.read_all(_, max_bytes) { max_bytes <= 1_000_000 }
  claim before answers.parse(_, text) { text.size <= 1_000_000 }

  found = file_details.metadata(path, follow: false) else return :missing
  if found.kind is :link { fail io.error(path, :link) }

  // A link may have taken the file's place by the time that it's opened.
  file = io.open(path)
  if not file_details.metadata_of(file).is_same_file(found) { fail file.error(:changed) }

  :answer(answers.parse(puzzle, input.read_found(file, max_answer_bytes)))
}

// Returns a message for each file among the answers that belongs to no student, or one that says
// why they can't be listed.
pub fn strays(folder: Path, class: [Text]) -> List<Text> {
  // A class never looks as if it handed nothing in because its answers couldn't be listed.
  claim result.size == 1 or io.list_names returned _

  files = visible_names(answer_folder(folder)) catch error { return [error.unquoted()] }
  expected = Set<Text>.of(class.map(student => "{student}{answer_ending}"))
  files
    .filter(file => not expected.has(file))
    .map(file => "{folder}/answers/{file}: it belongs to no student")
}

// The folders and the keys are the teacher's, so they may be links to anywhere.
fn key_folder(folder: Path) -> Path { Path.any_links("{folder}/key") }

fn answer_folder(folder: Path) -> Path { Path.any_links("{folder}/answers") }

fn key_path(folder: Path, student: Str) -> Path {
  Path.any_links("{key_folder(folder)}/{student}{puzzle_ending}")
}

fn answer_path(folder: Path, student: Str) -> Path {
  "{answer_folder(folder)}/{student}{answer_ending}"
}

fn visible_names(folder: Path) -> List<Text> {
  io.list_names(folder).filter(name => not name.starts_with("."))
}
