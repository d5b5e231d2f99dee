import random
import ./exercise { Exercise }
import ./helpers { random_answer, random_grid_puzzle }
import ./packed { Packed }

fn slots_of(chosen: Selection) -> List<Int> {
  var slots = List<Int>()
  chosen.each(slot => slots.push(slot))
  slots
}

// Returns the places that hold a last copy, or none if the row has lost a needed label.
fn last_copies_in(start: Str, goal: Str) -> List<Int>? {
  puzzle = Exercise.parse("start x = {start}\ngoal x = {goal}\nallow left x 1").puzzle
  packed = Packed.new(puzzle.start, puzzle.goal)
  moves = Moves.new(puzzle.moves, puzzle.start.size, 1)
  var sieve = Sieve.new(moves, packed.needed), parents = Batch.new(moves.row_size)
  parents.push(packed.start)
  sieve.load(parents, moves)
  if sieve.intact.is_empty() { return none }
  List
    .filled_by(sieve.last_copies.size, place => place)
    .filter(place => not sieve.last_copies[place].is_empty())
}

test "only the last copy of a needed byte has to be kept" {
  expect last_copies_in("a b a c .", "a b . ? ?") == [1]
  expect last_copies_in("b a c . .", "a b . ? ?") == [0, 1]
}

test "a copy beyond the tracked places still counts" {
  expect last_copies_in("a b {". ".repeat(70)} a c", "a b c {"? ".repeat(71)}") == [1]
}

test "it selects a move if that loses no last copy, unless an earlier one does the same" (
  seed: u64,
) {
  var rng = random.new(seed)
  puzzle = random_grid_puzzle(edit rng)
  packed = Packed.new(puzzle.start, puzzle.goal)
  moves = Moves.new(puzzle.moves, puzzle.start.size, 1)
  answers = List.filled_by(rng.between(1, 128), _ => random_answer(edit rng, puzzle, rng.below(3)))
  rows = answers.map(answer => after(packed.start, answer.map(step => puzzle.moves[step].sources)))

  var sieve = Sieve.new(moves, packed.needed), parents = Batch.new(moves.row_size)
  for row in rows { parents.push(row) }
  sieve.load(parents, moves)

  values = List.filled_by(packed.needed, i => u8(i + 1))
  chosen = moves.list.map(move => slots_of(sieve.select(move, unless: Selection.first(0))))
  for slot, row in rows {
    is_intact = values.all(value => row.has(value))
    expect slots_of(sieve.intact).has(slot) == is_intact

    var earlier = Set.of([row])
    for number, move in moves.list {
      child = after(row, [puzzle.moves[move.index].sources])
      is_allowed =
        is_intact and values.all(value => child.has(value) or row.count(v => v == value) > 1)
      is_new = earlier.add(child)
      expect if chosen[number].has(slot) { is_allowed } else { not (is_allowed and is_new) }
    }
  }
}

fn after(start: [u8], steps: [List<Size?>]) -> List<u8> {
  var row = copy start
  for sources in steps {
    moved = sources.map(source => if source is some(from) { row[from] } else { 0 })
    row[..moved.size].copy_from(moved)
  }

  row
}
