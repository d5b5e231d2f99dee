import random

// Returns a batch whose rows are all zeros apart from these numbers.
fn batch_of(numbers: [Int]) -> Batch {
  var rows = Batch.new(2 * batch.chunk_size), row = List.filled(2 * batch.chunk_size, u8(0))
  for number in numbers {
    row.store_le32(15, u32(number))
    rows.push(row)
  }

  rows
}

fn count_of(all: [read HashBits], parts: Size) -> Int {
  List.filled_by(parts, part => count_in_part(all, part, parts)).sum()
}

test "the count is never above the number of different arrangements, and is close with room" (
  seed: u64,
) {
  var rng = random.new(seed), model = Set<Int>()
  bits = [1, 100, 5000, 200_000][rng.below(4)]
  var own = List.filled_by(3, _ => HashBits.new(bits))
  for _ in 0..12 {
    numbers = List.filled_by(rng.between(0, batch.capacity), _ => rng.below(1000))
    is_chosen = List.filled_by(batch.capacity, slot => slot < numbers.size and rng.chance(0.7))
    own[rng.below(3)].add(batch_of(numbers), Selection.where_true(slot => is_chosen[slot]))
    for slot, number in numbers {
      if is_chosen[slot] { model.add(number) }
    }
  }

  var all = List<read HashBits>()
  for hashes in own { all.push(hashes) }
  count = count_of(all, 1)
  expect count <= model.size and count == count_of(all, rng.between(2, 7))
  if bits == 200_000 { expect count >= model.size * 9 / 10 }
}

test "a repeat is an arrangement that was asked about with the same tag" {
  var hashes = HashBits.new(64)
  expect hashes.repeats_in(batch_of([1, 2, 1]), 0) == Selection { low: 0b100, high: 0 }
  expect hashes.repeats_in(batch_of([3, 2]), 0) == Selection { low: 0b10, high: 0 }
  expect hashes.repeats_in(batch_of([3, 2]), 1).is_empty()
}
