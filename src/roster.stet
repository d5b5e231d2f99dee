// The students in a class, as a teacher lists them.
import ./mistakes { Mistake }

const max_students = 500
const max_name_size = 40
const before_seed = ": seed "

// A student who has a seed keeps that seed's puzzle.
pub data Student { name: Text, seed: u64? = none }

// Returns the students in order. Each name becomes a file's, and some disks ignore case.
pub fn parse(text: Str) -> List<Student> {
  var students = List<Student>()
  for index, line in text.lines() {
    if line.is_blank() or line.trim_start().starts_with("#") { continue }
    student = read_next(students, line.trim()) catch mistake { fail mistake.on_line(index + 1) }
    students.push(student)
  }

  if students.is_empty() { fail Mistake { message: "a roster needs a name" } }
  students
}

// Returns the line that gives a student this seed.
pub fn seed_line(name: Str, seed: u64) -> Text { "{name}{before_seed}{seed}\n" }

// Returns a comment with the options that a roster's seeds have to be given again.
pub fn options_line(steps: Int, limit: Int?) -> Text {
  if limit is some(chosen) { "# --steps {steps} --limit {chosen}\n" } else { "# --steps {steps}\n" }
}

fn read_next(earlier: [Student], line: Str) -> Student {
  (name, after) = line.cut_text(before_seed)
  if name.has(':') {
    fail Mistake { message: "'{line}' isn't 'NAME' or 'NAME{before_seed}N'" }
  }

  check_next(earlier, name)

  digits = after else return Student { name }
  seed = digits.to_u64() else fail Mistake {
    message: "'{digits}' isn't a seed. Use digits alone, from 0 to {u64.max_value()}",
  }

  Student { name, seed }
}

fn check_next(earlier: [Student], name: Str) {
  check_name(name)
  if earlier.first_where(other => other.name.equals_no_case_ascii(name)) is some(other) {
    fail Mistake { message: "'{name}' repeats the name '{other.name}'" }
  }

  if earlier.size == max_students {
    fail Mistake { message: "a roster can have at most {max_students} names" }
  }
}

pub fn check_name(name: Str) {
  if not is_name(name) {
    fail Mistake {
      message: "'{name}' isn't a name. Use 1 to {max_name_size} ASCII letters, digits, '.', '-' or '_', beginning with a letter or digit",
    }
  }
}

fn is_name(name: [u8]) -> Bool {
  1 <= name.size <= max_name_size
    and is_letter_or_digit(name[0])
    and name.all(byte => is_letter_or_digit(byte) or byte is '.' | '-' | '_')
}

fn is_letter_or_digit(byte: u8) -> Bool { byte.is_letter() or byte.is_digit() }
