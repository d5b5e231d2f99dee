// The puzzles that come with the program. The file lessons/2-blend.puzzle is the lesson "blend",
// and its number sets the order.
import ./exercise { Exercise }

const files = embed "../lessons/"

pub fn names() -> List<Text> { files.map(((file_name, _)) => "{name_of(file_name)}") }

pub fn find(name: Str) -> Exercise? {
  (_, bytes) = try files.first_where(((file_name, _)) => name_of(file_name) == name)
  Exercise.parse(bytes.utf8_lossy()) catch mistake { panic("lesson {name}: {mistake.message}") }
}

// Returns a line for each lesson, with its name and its title.
pub fn listing() -> Text {
  width = names().map(name => name.size).max() else 0
  names()
    .map(name => "{name.pad_end(width)}  {(find(name) else panic("it's listed")).title}")
    .join("\n")
}

fn name_of(file_name: Str) -> Str {
  (file_name.cut('-').1 else panic("a lesson's file has a number")).trim_suffix(".puzzle")
}
