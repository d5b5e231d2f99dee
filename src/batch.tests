import random

// These are the plain versions, which take one arrangement at a time.
fn plain_apply(sources: [Size?], row: [u8]) -> List<u8> {
  sources.map(source => if source is some(from) { row[from] } else { 0 })
}

fn plain_meets(goal: [u8?], row: [u8]) -> Bool {
  for place, wanted in goal {
    if wanted is some(byte) and row[place] != byte { return false }
  }

  true
}

fn batch_of(rows: [List<u8>], row_size: Size) -> Batch {
  var batch = Batch.new(row_size)
  for row in rows { batch.push(row) }
  batch
}

fn Batch.row(self, slot: Slot) -> List<u8> {
  var row = List<u8>()
  @append_row(slot, edit row)
  row
}

type Chunks = Int where 1 <= it <= 5

test "a batch is shuffled as its rows would be one by one" (
  seed: u32,
  chunks: Chunks,
  count: Count,
) {
  var rng = random.new(seed)
  size = chunks * chunk_size
  rows = List.filled_by(count, _ => rng.bytes(size))
  parents = batch_of(rows, size)

  // The same batch of children is used again, so that stale bytes would show.
  var children = Batch.new(size)
  for zeros in [0.0, 0.3, 0.97, 1.0] {
    sources =
      List<Size?>.filled_by(size, _ => if rng.chance(zeros) { none } else { rng.below(size) })
    children.clear()
    children.add_children(parents, Selection.first(count), Shuffle.new(sources))
    expect children.size == count
    for slot, row in rows { expect children.row(slot) == plain_apply(sources, row) }
  }
}

test "the children of the chosen rows go after those that a batch has" (seed: u32, count: Count) {
  var rng = random.new(seed)
  rows = List.filled_by(count, _ => rng.bytes(32))
  sources = List<Size?>.filled_by(32, _ => rng.below(32))
  is_chosen = List.filled_by(capacity, slot => slot < count and slot != 7 and rng.chance(0.5))

  var expected: List<List<u8>> = [rng.bytes(32)], children = batch_of(expected, 32)
  chosen = Selection.where_true(slot => is_chosen[slot])
  children.add_children(batch_of(rows, 32), chosen, Shuffle.new(sources))
  for slot, row in rows {
    if is_chosen[slot] { expected.push(plain_apply(sources, row)) }
  }

  expect List.filled_by(children.size, slot => children.row(slot)) == expected
}

test "a column has one place of every row" (seed: u32, chunks: Chunks) {
  var rng = random.new(seed)
  size = chunks * chunk_size
  rows = List.filled_by(capacity, _ => rng.bytes(size))
  var columns = List<Column>.filled(size, [0; capacity])
  batch_of(rows, size).transpose(edit columns)
  for place, column in columns { expect column[..] == rows.map(row => row[place]) }
}

test "the first row that meets the goal is found" (seed: u32, chunks: Chunks, count: Count) {
  // With only two values and a few required bytes, many rows meet all or most of the goal.
  var rng = random.new(seed)
  size = chunks * chunk_size
  rows = List.filled_by(count, _ => rng.bytes(size).map(byte => byte & 0x80))
  var goal = List<u8?>.filled(size, none)
  for _ in 0..rng.below(9) { goal[rng.below(size)] = u8(0x80 * rng.below(2)) }

  expect batch_of(rows, size).find(Goal.new(goal)) == rows.find_where(row => plain_meets(goal, row))
}

test "a row that's left over from an earlier batch isn't found" {
  var batch = batch_of([List.filled(16, u8(1)), List.filled(16, u8(2))], 16)
  goal = Goal.new(List<u8?>.filled(16, 2))
  expect batch.find(goal) == 1
  batch.clear()
  batch.push([u8(1); 16])
  expect batch.find(goal) is none
}
