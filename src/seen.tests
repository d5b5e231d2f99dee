import random

const row_size = 2 * batch.chunk_size

// Returns a row that's all zeros apart from the number, which straddles its two chunks.
fn row_of(number: Int) -> List<u8> {
  var row = List.filled(row_size, u8(0))
  row.store_le32(15, u32(number))
  row
}

fn candidates_of(numbers: [Int]) -> Candidates {
  var candidates = Candidates.new()
  for number in numbers { candidates.push(row_of(number)) }
  candidates
}

fn indexes_of(edit seen: Seen, candidates: Candidates) -> List<Size> {
  var indexes = List<Size>()
  seen.add_all(candidates, (_, index, _) => indexes.push(index))
  indexes
}

test "it keeps what the built-in Set does, in the same order, as it grows" (seed: u32) {
  var rng = random.new(seed), seen = Seen.new(row_size), model = Set<Int>()
  for _ in 0..20 {
    numbers = List.filled_by(batch.capacity, _ => rng.below(2000)).filter(_ => rng.chance(0.8))
    seen.add_all(candidates_of(numbers), (position, _, is_new) => {
      expect is_new == model.add(numbers[position])
    })
  }

  expect seen.size() == model.size and seen.bits > initial_bits
  for index, number in model.keys() { expect seen.row(index) == row_of(number) }
}

test "rows with the same hash are told apart, even at the end of the table" {
  var seen = Seen.new(row_size), candidates = candidates_of([1, 256, 1, 256])
  candidates.hashes.fill(0xffff_ffff)
  expect indexes_of(edit seen, candidates) == [0, 1, 0, 1]
}

test "a row keeps the index that it first got" {
  var seen = Seen.new(row_size)
  expect indexes_of(edit seen, candidates_of([5, 6])) == [0, 1]
  expect indexes_of(edit seen, candidates_of([6, 8])) == [1, 2]
  expect seen.find(row_of(6)) == 1 and seen.find(row_of(7)) is none
}
