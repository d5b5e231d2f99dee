import random
import ./helpers { random_grid_puzzle, random_puzzle }
import ./packed { Packed }

fn Patterns.has_match(self, level: Size, row: [u8]) -> Bool {
  for position in 0..@size_of(level) {
    (wanted, required) = @get(level, position)
    if List
        .filled_by(row.size, at => required[at] == 0 or row[at] == wanted[at])
        .all(is_ok => is_ok) {
      return true
    }
  }

  false
}

test "the first level that an arrangement matches is its distance from the goal" (seed: u64) {
  var rng = random.new(seed)
  puzzle = if rng.chance(0.5) { random_puzzle(edit rng) } else { random_grid_puzzle(edit rng) }
  packed = Packed.new(puzzle.start, puzzle.goal)
  moves = Moves.new(puzzle.moves, puzzle.start.size, 1)
  var patterns = Patterns.new(packed.goal), reached = Set.of([puzzle.start])
  while reached.size * puzzle.moves.size < 5000 and patterns.depth() < 6 {
    is_solved = reached.any(labels => puzzle.placed_count(labels) == puzzle.required_count())
    expect patterns.has_match(patterns.depth(), packed.start) == is_solved
    if is_solved { return }

    reached =
      Set.of(reached.keys().flat_map(labels => puzzle.moves.map(move => move.apply(labels))))
    if patterns.size() * puzzle.moves.size < 50_000 { patterns.grow(moves) } else { return }
  }
}
