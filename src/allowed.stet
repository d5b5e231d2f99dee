// Turns a puzzle's patterns, such as "left * 1", into the list of moves that a student may make.
import ./mistakes { Mistake }
import ./operations { Definition, Extra, Operation, Write }
import ./puzzle { Move }

// Every move is spelled out byte by byte, and one * can stand for billions of masks. This keeps the
// list to a few hundred megabytes.
const max_moves_times_bytes = 1 << 25

// The names of a puzzle's rows, and the number of bytes in each.
pub data Grid { rows: List<Text>, width: Size } where rows.size > 0 and width > 0

pub type Allowed {
  pub readonly grid: Grid,
  max_moves: Int,
  names: Set<Text>,
  pub readonly moves: List<Move>,
}

pub fn Allowed.new(grid: Grid) -> Allowed {
  max_moves = max_moves_times_bytes / (grid.rows.size * grid.width)
  Allowed { grid, max_moves, names: Set(), moves: [] }
}

// Adds each move that the pattern stands for, unless it's there already.
pub fn Allowed.add(edit self, pattern: Str, definitions: [Definition]) {
  proved require every definition in definitions { definition.fits(@grid.width) }
  claim @grid == old @grid and (old @moves).is_prefix_of(@moves)
  claim every move in @moves[old @moves.size..] { allows(pattern, @grid, definitions, move) }

  words = pattern.words().list()
  [name, ..] = words else fail Mistake { message: "expected a move to allow" }
  operation = Operation.find(name, definitions)
    else fail Mistake { message: "no move is called '{name}'" }

  rows_end = 1 + operation.operand_count()
  if words.size != rows_end + Int(operation.extra() is not :nothing) {
    fail Mistake { message: "expected '{operation.usage()}'" }
  }

  // Some of these may be there already, so they're only counted with the others as they're added.
  choices = row_choices(@grid, words[1..rows_end], @max_moves)
  extras = extra_choices(operation.extra(), words.get(rows_end) else "", @grid.width, @max_moves)
  check_room(choices.size * extras.size, @max_moves)
  if choices.is_empty() or extras.is_empty() {
    fail Mistake { message: "'{pattern}' stands for no move on rows like these" }
  }

  for rows in choices {
    invariant (old @moves).is_prefix_of(@moves)
    invariant every move in @moves[old @moves.size..] { allows(pattern, @grid, definitions, move) }

    for extra in extras {
      invariant (old @moves).is_prefix_of(@moves)
      invariant every move in @moves[old @moves.size..] {
        allows(pattern, @grid, definitions, move)
      }

      move = make_move(@grid, name, operation, rows, extra)
      prove stands_for(pattern.word_list(), @grid, operation, rows, extra)
      prove allows(pattern, @grid, definitions, move)
      if @names.add(move.name) { @moves.push(move) }
      check_room(@moves.size, @max_moves)
    }
  }
}

// Returns each way to fill in the operands. A * stands for any row that the move doesn't otherwise
// use.
fn row_choices(grid: Grid, words: [Str], room: Int) -> List<List<Size>> {
  claim if succeeds {
    every rows in result { fills(grid, words, rows, words.size) }
  }

  var choices: List<List<Size>> = [[]]
  for count, word in words {
    invariant every rows in choices { fills(grid, words, rows, count) }

    if word != "*" {
      row = grid.rows.find(word) else fail Mistake { message: "no row is called '{word}'" }
      for edit rows in choices { rows.push(row) }
      continue
    }

    var longer = List<List<Size>>()
    for rows in choices {
      invariant every each in longer { fills(grid, words, each, count + 1) }

      for row, name in grid.rows {
        if not rows.has(row) and not words.has(name) { longer.push(rows + [row]) }
      }

      check_room(longer.size, room)
    }

    choices = longer
  }

  choices
}

// A * stands for every count, or for every mask that has both a 0 and a 1.
fn extra_choices(extra: Extra, word: Str, width: Size, room: Int) -> List<Text> {
  claim if succeeds {
    every choice in result { fills_extra(extra, word, choice) }
  }

  if word != "*" { return [word] }
  if extra is :count { return List.filled_by(width - 1, i => "{i + 1}") }

  all_masks = 2.checked_pow(width) else fail too_many_moves()
  check_room(all_masks - 2, room)
  List
    .filled_by(all_masks, i => i.to_radix(2, width))
    .filter(mask => mask.has('0') and mask.has('1'))
}

fn check_room(count: Int, room: Int) {
  if count > room { fail too_many_moves() }
}

fn too_many_moves() -> Mistake {
  Mistake { message: "that's too many moves to hold, so name some in place of a *" }
}

fn make_move(grid: Grid, word: Str, operation: Operation, rows: [Size], extra: Str) -> Move {
  proved require if operation is :defined(definition) { definition.fits(grid.width) }
  claim if succeeds { is_move_of(grid, word, operation, rows, extra, result) }

  width = grid.width
  var name = "{word} {row_names(grid, rows)}"
  if not extra.is_empty() { name.add(" {extra}") }

  var sources = List<Size?>.filled_by(grid.rows.size * width, place => place)
  var written = List<Size>()
  writes = operation.writes(width, extra)
  for count, write in writes {
    invariant has_writes(grid, rows, writes[..count], sources)
    invariant every earlier in writes[..count] {
      rows.get(earlier.operand) is some(row) and written.has(row)
    }

    row = rows[write.operand]
    if written.has(row) {
      fail Mistake { message: "'{name}' would write to one row twice" }
    }

    written.push(row)
    spec before = sources
    for lane, source in write.sources {
      invariant every place in 0..sources.size {
        sources[place]
          == if row * width <= place < row * width + lane {
            write.sources[place - row * width].map(at => place_of(grid, rows, at))
          } else {
            before[place]
          }
      }

      sources[row * width + lane] = source.map(at => rows[at / width] * width + at % width)
    }
  }

  Move { name, sources }
}

fn row_names(grid: Grid, rows: [Size]) -> Text { rows.map(row => grid.rows[row]).join(" ") }

// The move is one that the pattern stands for, and it does what its name says.
pub spec fn allows(pattern: Str, grid: Grid, definitions: [Definition], move: Move) -> Bool {
  words = pattern.word_list()
  words.size > 0 and any operation: Operation {
    any rows: List<Size> {
      any extra: Text {
        operation.is_called(words[0], definitions)
          and stands_for(words, grid, operation, rows, extra)
          and is_move_of(grid, words[0], operation, rows, extra, move)
      }
    }
  }
}

spec fn stands_for(
  words: [[u8]],
  grid: Grid,
  operation: Operation,
  rows: [Size],
  extra: Str,
) -> Bool {
  rows_end = 1 + rows.size
  rows.size == operation.operand_count()
    and words.size == rows_end + Int(operation.extra() is not :nothing)
    and fills(grid, words[1..rows_end], rows, rows.size)
    and if words.get(rows_end) is some(word) {
      fills_extra(operation.extra(), word, extra)
    } else {
      extra.is_empty()
    }
}

// A * never stands for a mask of all ones, which would be a copy, or of all zeros.
spec fn fills_extra(kind: Extra, word: [u8], extra: [u8]) -> Bool {
  if word == "*" { kind is not :mask or (extra.has('0') and extra.has('1')) } else { word == extra }
}

// These rows may fill in this many of the operands.
spec fn fills(grid: Grid, words: [[u8]], rows: [Size], count: Int) -> Bool {
  rows.size == count <= words.size and every at, row in rows {
    row < grid.rows.size
      and if words[at] == "*" {
        not rows[..at].has(row) and not words.has(grid.rows[row])
      } else {
        words[at] == grid.rows[row]
      }
  }
}

spec fn is_move_of(
  grid: Grid,
  word: [u8],
  operation: Operation,
  rows: [Size],
  extra: Str,
  move: Move,
) -> Bool {
  move.name
      == word + " " + row_names(grid, rows) + (if extra.is_empty() { "" } else { " " + extra })
    and any writes: List<Write> {
      operation.does(grid.width, extra, writes) and has_writes(grid, rows, writes, move.sources)
    }
}

// Each lane that's written comes from the right lane of the right row, and other rows are left
// alone.
spec fn has_writes(grid: Grid, rows: [Size], writes: [Write], sources: [Size?]) -> Bool {
  width = grid.width
  sources.size == grid.rows.size * width
    and (every write in writes {
      every lane, source in write.sources {
        sources.get(place_of(grid, rows, write.operand * width + lane))
          == some(source.map(at => place_of(grid, rows, at)))
      }
    })
    and every place, source in sources {
      source == place or any write in writes { rows.get(write.operand) == place / width }
    }
}

// The operands' lanes are numbered end to end.
spec fn place_of(grid: Grid, rows: [Size], lane: Int) -> Int {
  (rows.get(lane / grid.width) else 0) * grid.width + lane % grid.width
}
