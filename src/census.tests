import random
import ./helpers { lesson, random_grid_puzzle, random_puzzle }
import ./levels { levels_of }

test "neither count is ever wrong, even with the limit right at the true number" (seed: u64) {
  var rng = random.new(seed)
  puzzle = if rng.chance(0.3) { random_puzzle(edit rng) } else { random_grid_puzzle(edit rng) }
  (whole, _) = levels_of(puzzle, rng.between(1, 6), 3000)
  level = whole.depth()
  size = whole.ends[level]
  depth = max(level - rng.between(1, 3), 0)

  (roomy, moves) = levels_of(puzzle, depth, size)
  if roomy.depth() == level { return }
  expect not surely_overflows(roomy, level, moves)

  (tight, _) = levels_of(puzzle, depth, max(size - 1, 1))
  if size > 1 and tight.depth() == depth { expect not surely_fits(tight, level, moves) }
}

test "it says just whether the levels fit, with or without families" (seed: u64) {
  var rng = random.new(seed), puzzle = random_grid_puzzle(edit rng)
  if rng.chance(0.7) { puzzle.goal = puzzle.start.map(label => label) }
  (whole, packed_moves) = levels_of(puzzle, rng.between(2, 7), 6000)
  level = whole.depth()
  size = whole.ends[level]
  limit = max([size - 1, size, size / 2, size * 4 / 5, size * 5 / 4, size * 3][rng.below(6)], 1)

  problem = Packed.new(puzzle.start, puzzle.goal)
  var moves = packed_moves, grown = Levels.new(problem, moves, limit), known = Census.new()
  expect known.fits(edit grown, level, problem, edit moves) == (size <= limit)
}

test "families settle a limit that isn't close, without growing the levels" {
  // The levels of this lesson up to the fifth have 176,083 arrangements.
  puzzle = lesson("transpose").puzzle
  limit = each(130_000, 240_000)
  (start, packed_moves) = levels_of(puzzle, 2, limit)
  var grown = start, moves = packed_moves, known = Census.new()
  problem = Packed.new(puzzle.start, puzzle.goal)
  expect known.fits(edit grown, 5, problem, edit moves) == (limit > 176_083)
  expect grown.store.size() == 145
}

test "a limit that isn't close is settled" {
  // The levels of this lesson up to the fourth have 16,579 arrangements.
  puzzle = lesson("transpose").puzzle
  (roomy, moves) = levels_of(puzzle, 3, 20_000)
  expect surely_fits(roomy, 4, moves)
  expect 16_000.0 < roomy.estimate(4) < 20_000.0

  (tight, _) = levels_of(puzzle, 2, 13_000)
  expect surely_overflows(tight, 4, moves)
}
