import random
import ./exercise { Exercise }
import ./helpers { lesson, random_answer }
import ./puzzle { Puzzle }

fn symmetry_of(puzzle: Puzzle) -> Symmetry? {
  moves = Moves.new(puzzle.moves, puzzle.start.size, 1)
  Symmetry.find(Packed.new(puzzle.start, puzzle.goal), moves)
}

const spare_row = """
  start t = . . .
  start x = a0 a1 a2
  start y = b0 b1 b2
  start z = c0 c1 c2
  goal x = a0 b0 c0
  goal y = a1 b1 c1
  goal z = a2 b2 c2
  allow copy * *
  allow zip * *
  allow left * 1
  """

fn parse(text: Str) -> Puzzle { Exercise.parse(text).puzzle }

test "rows are alike if the moves and the needed labels treat them alike" {
  expect symmetry_of(parse(spare_row))?.family_size() == 6
  expect symmetry_of(lesson("rgba").puzzle)?.family_size() == 24
  expect symmetry_of(parse("{spare_row}\nallow right y 1")) is none
  expect symmetry_of(parse(spare_row.replace("b2 c2", "b2 ?"))) is none
}

test "a family's arrangements are sorted into one of them, and the same one if there's no tie" (
  seed: u64,
) {
  var rng = random.new(seed)
  puzzle = if rng.chance(0.5) { parse(spare_row) } else { lesson("rgba").puzzle }

  found = symmetry_of(puzzle) else panic("its rows are alike")

  var row = Packed.new(puzzle.start, puzzle.goal).start
  for step in random_answer(edit rng, puzzle, rng.below(8)) {
    moved =
      puzzle.moves[step].sources.map(source => if source is some(from) { row[from] } else { 0 })
    row[..moved.size].copy_from(moved)
  }

  family = orders_of(found.rows.size).map(order => reordered(row, found, order))
  var arrangements = Batch.new(row.size), columns = List<Column>()
  for member in family { arrangements.push(member) }
  untied = found.sort_rows(edit arrangements, edit columns)

  var sorted = Set<List<u8>>()
  for slot in 0..family.size {
    var own = List<u8>()
    arrangements.append_row(slot, edit own)
    sorted.add(own)
  }

  expect Set.of(family).has_all(sorted)
  if not untied.is_empty() {
    expect untied.count() == family.size and sorted.size == 1 and Set.of(family).size == family.size
  }
}

fn orders_of(count: Size) -> List<List<Size>> {
  if count == 0 { return [[]] }
  orders_of(count - 1).flat_map(order => {
    List.filled_by(count, at => order[..at] + [count - 1] + order[at..])
  })
}

// Puts each row, and its labels, in the place of the one that the order gives for it.
fn reordered(row: [u8], found: Symmetry, order: [Size]) -> List<u8> {
  renamed = row.map(value => {
    owner = found.rows.find_where(each => each.value <= value < each.value + found.width)
    if owner is some(at) {
      value - found.rows[at].value + found.rows[order[at]].value
    } else {
      value
    }
  })

  var moved = copy renamed
  for at, each in found.rows {
    to = found.rows[order[at]].place
    moved[to..to + found.width].copy_from(renamed[each.place..each.place + found.width])
  }

  moved
}
