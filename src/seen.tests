import random

const row_size = 2 * batch.chunk_size

// Returns a row that's all zeros apart from the number, which straddles its two chunks.
fn row_of(number: Int) -> List<u8> {
  var row = List.filled(row_size, u8(0))
  row.store_le32(15, u32(number))
  row
}

fn batch_of(numbers: [Int]) -> Batch {
  var children = Batch.new(row_size)
  for number in numbers { children.push(row_of(number)) }
  children
}

test "it keeps what the built-in Set does, in the same order, as it grows" (seed: u32) {
  var rng = random.new(seed), seen = Seen.new(row_of(0)), model = Set.of([0])
  for _ in 0..20 {
    numbers = List.filled_by(batch.capacity, _ => rng.below(2000)).filter(_ => rng.chance(0.8))
    seen.add_all(batch_of(numbers), (_, _) => {})
    model.extend(numbers)
  }

  expect seen.size() == model.size and seen.bits > initial_bits
  for index, number in model.keys() { expect seen.row(index) == row_of(number) }
}

test "rows with the same hash are told apart, even at the end of the table" {
  var seen = Seen.new(row_of(0))
  children = batch_of([1, 256, 1, 256])
  for slot in 0..4 { expect seen.add(children, slot, 0xffff_ffff) == 1 + slot % 2 }

  expect seen.size() == 3
}

test "a row keeps the index that it first got" {
  var seen = Seen.new(row_of(0)), indexes = List<Size>()
  seen.add_all(batch_of([5, 6]), (_, index) => indexes.push(index))
  seen.add_all(batch_of([6, 8]), (_, index) => indexes.push(index))
  expect indexes == [1, 2, 2, 3]
  expect seen.find(row_of(6)) == 2 and seen.find(row_of(7)) is none
}
