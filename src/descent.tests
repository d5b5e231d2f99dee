import random { Rng }
import ./helpers { lesson, random_mixed_puzzle }
import ./levels { levels_of }

// Returns some whole levels, and the first few of them to descend from.
fn random_levels(edit rng: Rng) -> (Levels, Levels, Moves)? {
  puzzle = random_mixed_puzzle(edit rng)
  (whole, moves) = levels_of(puzzle, rng.between(1, 5), 1500, study_for: 1e9)
  (early, _) = levels_of(puzzle, max(whole.depth() - rng.between(1, 3), 0), 1500, study_for: 1e9)
  if early.depth() < whole.depth() { (whole, early, moves) } else { none }
}

test "the workers together take each piece of a level once" {
  (size, workers) = (each(0, 1, 16, 17, 100, 160, 5000), each(1, 3, 4))
  var taken = List<Size>()
  for worker in 0..workers {
    var pieces = Pieces.new(size, worker, workers)
    while pieces.take_next() is some(piece) { taken.push(piece) }
  }

  expect taken.sorted() == List.filled_by(size.ceil_div(piece_size), piece => piece)
}

test "descents that stay within their quotas count at least all that the levels would add" (
  seed: u64,
) {
  var rng = random.new(seed), made = 0
  (whole, early, moves) = random_levels(edit rng) else return
  workers = rng.between(1, 4)
  quota = [30, 300, 1_000_000][rng.below(3)]
  for worker in 0..workers {
    var descent = Descent.new(early, moves, whole.depth(), worker, workers, none)
    descent.run(early, moves, quota)
    if descent.made > quota { return }
    expect descent.is_done()
    made += descent.made
  }

  expect made >= whole.ends[whole.depth()] - early.ends[early.depth()]
}

const bit_count = 1 << 16

test "a descent hashes nothing but the levels' arrangements, however often it's resumed" (
  seed: u64,
) {
  var rng = random.new(seed)
  (whole, early, moves) = random_levels(edit rng) else return
  var descent = Descent.new(early, moves, whole.depth(), 0, 1, HashBits.new(bit_count))
  while not descent.is_done() {
    descent.run(early, moves, descent.made + rng.between(1, 500))
  }

  var kept = HashBits.new(bit_count), one = Batch.new(moves.row_size)
  for index in 0..whole.ends[whole.depth()] {
    one.clear()
    one.push(whole.store.row(index))
    kept.add(one, Selection.first(1))
  }

  found = descent.hashes else panic("it has hashes")
  expect hash_bits.count_in_part([kept, found], 0, 1) == hash_bits.count_in_part([kept], 0, 1)
}

test "a descent counts few repeats, and hashes nearly all that it should" {
  // This lesson has 16,579 arrangements up to its fourth level. Hashing starts after 13 of them.
  puzzle = lesson("transpose").puzzle
  (early, moves) = levels_of(puzzle, 2, 20_000)
  var counting = Descent.new(early, moves, 4, 0, 1, none)
  var hashing = Descent.new(early, moves, 4, 0, 1, HashBits.new(1 << 22))
  counting.run(early, moves, 1_000_000)
  hashing.run(early, moves, 1_000_000)
  expect 16_579 <= early.ends[2] + counting.made < 17_500
  expect 16_400
    < hash_bits.count_in_part([hashing.hashes else panic("it has hashes")], 0, 1)
    <= 16_579 - 13
}
