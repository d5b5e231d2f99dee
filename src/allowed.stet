// Turns a puzzle's patterns, such as "left * 1", into the list of moves that a student may make.
import ./operations { Definition, Extra, Mistake, Operation }
import ./puzzle { Move }

// Every move is spelled out byte by byte, and one * can stand for billions of masks. This keeps the
// list to a few hundred megabytes.
const max_moves_times_bytes = 1 << 25

// The names of a puzzle's rows, and the number of bytes in each.
pub data Grid { rows: List<Text>, width: Size } where rows.size > 0 and width > 0

pub type Allowed { grid: Grid, names: Set<Text>, pub readonly moves: List<Move> }

pub fn Allowed.new(grid: Grid) -> Allowed { Allowed { grid, names: Set(), moves: [] } }

// Adds each move that the pattern stands for, unless it's there already.
pub fn Allowed.add(edit self, pattern: Str, definitions: [Definition]) {
  words = pattern.words().list()
  [name, ..] = words else fail Mistake { message: "expected a move to allow" }
  operation = Operation.find(name, definitions)
    else fail Mistake { message: "no move is called '{name}'" }

  rows_end = 1 + operation.operand_count()
  if words.size != rows_end + Int(operation.extra() is not :nothing) {
    fail Mistake { message: "expected '{operation.usage()}'" }
  }

  room = max_moves_times_bytes / (@grid.rows.size * @grid.width) - @moves.size
  choices = row_choices(@grid, words[1..rows_end], room)
  extras = extra_choices(operation.extra(), words.get(rows_end) else "", @grid.width, room)
  check_room(choices.size * extras.size, room)
  if choices.is_empty() or extras.is_empty() {
    fail Mistake { message: "'{pattern}' stands for no move on rows like these" }
  }

  for rows in choices {
    for extra in extras {
      move = make_move(@grid, name, operation, rows, extra)
      if @names.add(move.name) { @moves.push(move) }
    }
  }
}

// Returns each way to fill in the operands. A * stands for any row that the move doesn't otherwise
// use.
fn row_choices(grid: Grid, words: [Str], room: Int) -> List<List<Size>> {
  var choices: List<List<Size>> = [[]]
  for word in words {
    if word != "*" {
      row = grid.rows.find(word) else fail Mistake { message: "no row is called '{word}'" }
      for edit rows in choices { rows.push(row) }
      continue
    }

    var longer = List<List<Size>>()
    for rows in choices {
      for row, name in grid.rows {
        if not rows.has(row) and not words.has(name) { longer.push(rows + [row]) }
      }

      check_room(longer.size, room)
    }

    choices = longer
  }

  choices
}

// A * stands for every count, or for every mask that has both a 0 and a 1.
fn extra_choices(extra: Extra, word: Str, width: Size, room: Int) -> List<Text> {
  if word != "*" { return [word] }
  if extra is :count { return List.filled_by(width - 1, i => "{i + 1}") }

  all_masks = 2.checked_pow(width) else fail too_many_moves()
  check_room(all_masks - 2, room)
  List.filled_by(all_masks - 2, i => (i + 1).to_radix(2, width))
}

fn check_room(count: Int, room: Int) {
  if count > room { fail too_many_moves() }
}

fn too_many_moves() -> Mistake {
  Mistake { message: "that's too many moves to hold, so name some in place of a *" }
}

fn make_move(grid: Grid, word: Str, operation: Operation, rows: [Size], extra: Str) -> Move {
  width = grid.width
  var name = "{word} {rows.map(row => grid.rows[row]).join(" ")}"
  if not extra.is_empty() { name.add(" {extra}") }

  var sources = List<Size?>.filled_by(grid.rows.size * width, place => place)
  var written = List<Size>()
  for write in operation.writes(width, extra) {
    row = rows[write.operand]
    if written.has(row) {
      fail Mistake { message: "'{name}' would write to one row twice" }
    }

    written.push(row)
    for lane, source in write.sources {
      sources[row * width + lane] = source.map(at => rows[at / width] * width + at % width)
    }
  }

  Move { name, sources }
}
