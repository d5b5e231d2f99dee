// The students in a class, as a teacher lists them.
import ./exercise
import ./operations { Mistake }

const max_students = 500
const max_name_size = 40

// Returns the names in order. Each becomes a file's name, and some disks ignore case.
pub fn parse(text: Str) -> List<Text> {
  var names = List<Text>()
  for index, line in text.lines() {
    if exercise.is_ignored(line) { continue }
    name = line.trim()
    check_next(names, name) catch mistake {
      fail Mistake { message: "line {index + 1}: {mistake.message}" }
    }

    names.push(name)
  }

  if names.is_empty() { fail Mistake { message: "a roster needs a name" } }
  names
}

fn check_next(earlier: [Text], name: Str) {
  check_name(name)
  if earlier.first_where(other => other.equals_no_case_ascii(name)) is some(other) {
    fail Mistake { message: "'{name}' repeats the name '{other}'" }
  }

  if earlier.size == max_students {
    fail Mistake { message: "a roster can have at most {max_students} names" }
  }
}

pub fn check_name(name: Str) {
  if not is_name(name) {
    fail Mistake {
      message: "'{name}' isn't a name. Use 1 to {max_name_size} ASCII letters, digits, '.', '-' or '_', beginning with a letter or digit",
    }
  }
}

fn is_name(name: [u8]) -> Bool {
  1 <= name.size <= max_name_size
    and is_letter_or_digit(name[0])
    and name.all(byte => is_letter_or_digit(byte) or byte is '.' | '-' | '_')
}

fn is_letter_or_digit(byte: u8) -> Bool { byte.is_letter() or byte.is_digit() }
