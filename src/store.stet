// The arrangements that a search has reached, in the order that it reached them.
//
// Threads can't share a table that they all write to, so the arrangements are divided into shards
// by their hash. Each shard goes through its candidates in order, and the new ones are then put
// back in the order of all. So the result is the same as if they had been added one by one.
part proofs/store

import parallel
import ./batch { Batch, Slot, ones_are_counted, ones_below, row_hash }
import ./seen { Candidates, Seen, adds }

// A location has room for this many, with plenty to spare for one shard that's larger than the
// rest.
pub const max_size = 1_000_000_000

const shard_count = 8

// It isn't worth starting threads for fewer candidates than this.
const min_shared_work = 4000

// `step` is the number of the packed move that reached an arrangement, times the size of a batch,
// plus its parent's slot. `location` is its index in its shard, times their count, plus the shard.
data Origin { step: u32, location: u32 }

type Bucket { candidates: Candidates, steps: List<u32> }

pub spec data Child { step: u32, row: List<u8> }

// The children of one batch of parents, sorted into a bucket for each shard. Their steps go up, and
// are all below `next_step`.
pub type Offer {
  buckets: List<Bucket>,
  first_move: Size = 0,
  end_move: Size = 0,
  next_step: Int = 0,
  pub readonly children: ProofOnly<List<Child>> = proof_only([]),
}
  claim are_buckets_of(@buckets, @children, @next_step)

pub fn Offer.new() -> Offer {
  Offer { buckets: List.filled(shard_count, Bucket { candidates: Candidates.new(), steps: [] }) }
}

// Empties it, for the children by the moves with these numbers.
pub fn Offer.restart(edit self, first_move: Size, end_move: Size) {
  claim @children.is_empty()

  (@first_move, @end_move, @next_step, @children) = (first_move, end_move, 0, proof_only([]))
  for edit bucket in @buckets {
    bucket.candidates.clear()
    bucket.steps.clear()
  }
}

// Returns the step that reaches a child, by the number of a packed move and its parent's slot.
pub inline fn step_of(move: Size, slot: Slot) -> u32 { u32(move * batch.capacity + slot) }

// `steps` has an item for each child.
pub inline fn Offer.add(edit self, children: Batch, steps: [u32]) {
  require children.size <= steps.size
  claim @children == old @children + children_in(children, steps, children.size)

  var hashes = [u64(0); batch.capacity]
  children.hash_all(edit hashes)
  for slot, step in steps[..children.size] {
    if step < @next_step { panic("the steps go up") }
    spec before = @buckets
    spec child = Child { step, row: children.row_at(slot) }
    edit bucket = @buckets[shard_of(hashes[slot])]
    bucket.candidates.push_from(children, slot, hashes[slot])
    bucket.steps.push(step)
    proof one_more_child(before, @buckets, @children, @next_step, child)
    (@next_step, @children) = (Int(step) + 1, proof_only(@children + [child]))
  }
}

// The first `count` of a batch's arrangements, each with its step.
pub spec fn children_in(children: Batch, steps: [u32], count: Int) -> [Child] {
  claim result.size == max(count, 0)
  claim every slot, child in result {
    child.step == (steps.get(slot) else 0) and child.row == children.row_at(slot)
  }

  if count <= 0 { return [] }
  children_in(children, steps, count - 1)
    + [Child { step: steps.get(count - 1) else 0, row: children.row_at(count - 1) }]
}

fn Offer.size(self) -> Int { @buckets.sum(bucket => bucket.steps.size) }

inline fn shard_of(hash: u64) -> Size { Int((hash >> 32) % shard_count) }

// `added` has, for each of the latest offers, those of its children that were new. `sizes` has the
// shard's size before each of them, and after the last.
type Shard { seen: Seen, added: List<List<Origin>>, sizes: ProofOnly<List<Size>> = proof_only([]) }

// `origins` has room after the first `count`, which the cores can fill together.
pub type Store {
  shards: List<Shard>,
  origins: List<Origin>,
  count: Size,

  // The arrangements, and the step that reached each.
  pub readonly rows: ProofOnly<List<List<u8>>>,
  pub readonly steps: ProofOnly<List<u32>>,
}
  claim @count == @rows.size == @steps.size and @count <= @origins.size
  claim are_sorted_by_hash(@shards)
    and are_origins(@origins[..@count], @shards.map(shard => shard.seen.items.size))
  claim every index in 0..@count {
    @rows[index] == row_in(@shards, @origins[index]) and @steps[index] == @origins[index].step
  }

// The start gets index 0.
pub fn Store.new(start: [u8]) -> Store {
  claim result.rows == [start]

  var shards = List.filled_by(shard_count, _ => Shard { seen: Seen.new(start.size), added: [] })
  shard = shard_of(batch.hash_of(start))
  shards[shard].seen.add(start)
  prove shards[shard].seen.items[0] == start and shards[shard].seen.items.get(1) is none
  origins: List<Origin> = [Origin { step: 0, location: u32(shard) }]
  prove origins[..1][0].location == shard
  Store { shards, origins, count: 1, rows: proof_only([start]), steps: proof_only([0]) }
}

pub inline fn Store.size(self) -> Size {
  claim result == @rows.size

  @count
}

pub inline fn Store.row(self, index: Size) -> [u8] {
  claim if index < @rows.size { result == @rows[index] }

  location = @origins[index].location
  @shards[location % shard_count].seen.row(location / shard_count)
}

pub fn Store.has(self, row: [u8]) -> Bool {
  @shards[shard_of(batch.hash_of(row))].seen.find(row) is not none
}

// Returns the number of the packed move that first reached an arrangement other than the start.
pub inline fn Store.move_to(self, index: Size) -> u32 {
  claim if index < @steps.size { result == @steps[index] / batch.capacity }

  @origins[index].step / batch.capacity
}

// Returns the slot that its parent had in its batch.
pub fn Store.parent_slot(self, index: Size) -> Slot { @origins[index].step % batch.capacity }

// Of the arrangements from `start` up to `end`, which have one batch of parents, returns the first
// that this move or a later one reached, or else `end`.
pub fn Store.first_by_move(self, start: Size, end: Size, move: Size) -> Size {
  start + @origins[start..end].partition_point(origin => origin.step / batch.capacity < move)
}

// Returns the first index from `start` up to `end` that has one of the rows. None of them may come
// before `start`.
pub fn Store.first_of(self, rows: [[u8]], start: Size, end: Size) -> Size? {
  require start <= end <= @size()
  claim if result is some(first) { start <= first < end }
  claim if result is none and (every index in 0..start { not rows.has(@rows[index]) }) {
    every index in start..end { not rows.has(@rows[index]) }
  }

  var earliest = [Int.max_value(); shard_count]
  for count, row in rows {
    invariant are_earliest(earliest, @shards, rows[..count])

    shard = shard_of(batch.hash_of(row))
    index = @shards[shard].seen.find(row) else continue
    earliest[shard] = min(earliest[shard], index * shard_count + shard)
  }

  prove every index in start..end {
    if rows.has(@rows[index]) {
      any first in 0..=index {
        rows.has(@rows[first])
          and earliest[@origins[first].location % shard_count] == @origins[first].location
      }
    }
  } by {
    earliest_comes_first(self, earliest, rows, index)
  }

  if earliest.all(location => location == Int.max_value()) { return none }
  start + try @origins[start..end].find_where(origin => {
    origin.location == earliest[origin.location % shard_count]
  })
}

// Makes room for about this many arrangements in all.
pub fn Store.reserve(edit self, total: Size) {
  claim @rows == old @rows and @steps == old @steps

  make_room(edit @origins, @count, total)
  for_each(edit @shards, total, (_, edit shard) => shard.seen.reserve(total / shard_count))
}

// It keeps the first `count` origins.
fn make_room(edit origins: List<Origin>, count: Size, total: Size) {
  require count <= origins.size
  claim origins.size >= max(total, count) and origins[..count] == (old origins)[..count]

  if total <= origins.size { return }
  var larger = List.filled(max(total, 2 * origins.size), Origin { step: 0, location: 0 })
  larger[..count].copy_from(origins[..count])
  origins = larger
}

// Adds the children that haven't been seen, and returns the index that each offer's start at.
pub fn Store.add_all(edit self, offers: [Offer]) -> List<Size> {
  claim (old @rows).is_prefix_of(@rows) and (old @steps).is_prefix_of(@steps)
  claim every offer in offers {
    every child in offer.children { @rows.has(child.row) }
  }

  claim every index in old @rows.size..@rows.size {
    is_offered(offers, @steps[index], @rows[index])
  }

  work = offers.sum(offer => offer.size())
  for_each(edit @shards, work, (number, edit shard) => shard.add_all(number, offers))
  prove have_taken(old @shards, @shards, offers)
  prove every number in 0..offers.size { have_own_steps(@shards, number) } by {
    taken_steps_differ(old @shards, @shards, offers, number)
  }

  var bounds: List<Int> = [0]
  for number in 0..offers.size {
    invariant bounds.size == number + 1 and bounds[0] == 0
    invariant every later in 0..bounds.size {
      every earlier in 0..later { bounds[earlier] <= bounds[later] }
    }

    bounds.push(bounds[number] + @shards.sum(shard => shard.added[number].size))
  }

  first = @count
  make_room(edit @origins, first, first + bounds[offers.size])
  @count += bounds[offers.size]
  merge_all(@shards, offers, bounds, work, edit @origins[first..@count])

  spec origins = @origins[..@count]
  prove origins == (old @origins)[..first] + @origins[first..@count]
  proof after_merging(old self, @shards, offers, bounds, @origins[first..@count])
  @rows = proof_only(origins.map(origin => row_in(@shards, origin)))
  @steps = proof_only(origins.map(origin => origin.step))
  bounds[..offers.size].map(offset => first + offset)
}

pub spec fn is_offered(offers: [Offer], step: u32, row: [u8]) -> Bool {
  any offer in offers { offer.children.has(Child { step, row }) }
}

// Each offer's new children go between two of the bounds.
fn merge_all(shards: [Shard], offers: [Offer], bounds: [Int], work: Int, edit fresh: [Origin]) {
  proved require are_bounds(bounds, offers.size, fresh.size)
  proved require every number in 0..offers.size { have_own_steps(shards, number) }
  claim are_merged(shards, bounds, fresh, offers.size)

  if work >= min_shared_work {
    parallel.parts(edit fresh, bounds, (number, edit own) => {
      merge(shards, number, offers[number], edit own)
    })
  } else {
    for number, offer in offers {
      merge(shards, number, offer, edit fresh[bounds[number]..bounds[number + 1]])
    }
  }
}

inline fn for_each<T>(edit items: [T], work: Int, visit: pure fn(Int, edit T)) {
  if work >= min_shared_work {
    items.parallel_each(visit)
  } else {
    for number, edit item in items { visit(number, edit item) }
  }
}

simd fn Shard.add_all(edit self, shard: Size, offers: [Offer]) {
  require shard < shard_count
  claim @has_taken(old @seen.items, shard, offers)

  @added.grow_to(offers.size, [])
  @sizes = proof_only([@seen.items.size])
  for number, offer in offers {
    spec before = self
    bucket = offer.buckets[shard]
    add_bucket(edit @seen, bucket, shard, edit @added[number])
    @sizes = proof_only(@sizes + [@seen.items.size])
    proof one_more_offer(before, self, old @seen.items, shard, offers, number)
  }
}

inline fn add_bucket(edit seen: Seen, bucket: Bucket, shard: Size, edit added: List<Origin>) {
  proved require bucket.steps.size == bucket.candidates.items.size and go_up(bucket.steps)
  claim adds(old seen.items, bucket.candidates.items, seen.items)
  claim are_new(added, bucket, shard, seen.items, old seen.items.size)
    and seen.items.size == old seen.items.size + added.size

  added.clear()
  spec first = seen.items.size
  spec var done = 0
  seen.add_all(bucket.candidates, (position, index, is_new) => {
    invariant 0 <= done <= bucket.steps.size
    invariant every origin in added {
      every later in done..bucket.steps.size { origin.step < bucket.steps[later] }
    }

    prove position == done
    spec done = position + 1
    if is_new {
      prove index == first + added.size and seen.items[index] == bucket.candidates.items[position]
      added.push(Origin {
        step: bucket.steps[position],
        location: u32(index * shard_count + shard),
      })
    }
  })
}

// Sorts one offer's new children by their steps. With a bit for each step, a child's place is the
// number of bits before its own.
simd fn merge(shards: [Shard], number: Size, offer: Offer, edit merged: [Origin]) {
  proved require have_own_steps(shards, number)
  claim is_merge(shards, number, merged)

  first_step = offer.first_move * batch.capacity
  var bits = List.filled((offer.end_move - offer.first_move) * batch.capacity / 64, u64(0))
  for done, shard in shards {
    invariant marks_steps(bits, first_step, added_before(shards, number, done))

    for count, origin in shard.added[number] {
      invariant marks_steps(
        bits,
        first_step,
        added_before(shards, number, done) + shard.added[number][..count],
      )

      spec before = bits
      bits[(origin.step - first_step) >> 6] |= u64(1) << Int(origin.step & 63)
      proof one_more_step(
        before,
        bits,
        first_step,
        added_before(shards, number, done) + shard.added[number][..count],
        origin,
      )
      prove added_before(shards, number, done) + shard.added[number][..count] + [origin]
        == added_before(shards, number, done) + shard.added[number][..count + 1]
    }

    prove shard.added[number][..shard.added[number].size] == shard.added[number]
  }

  spec all = added_before(shards, number, shards.size)
  var before = List.filled(bits.size, 0), total = 0
  for at, word in bits {
    invariant before.size == bits.size and total == rank(bits, 64 * at)
    invariant every earlier in 0..at { before[earlier] == rank(bits, 64 * earlier) }

    proof rank_in_word(bits, at, 64)
    before[at] = total
    total += word.count_ones()
  }

  if total != merged.size { panic("each new child has a step of its own") }
  proof own_ranks(shards, number, bits, first_step)
  for done, shard in shards {
    invariant are_placed(merged, bits, first_step, added_before(shards, number, done))

    for count, origin in shard.added[number] {
      invariant are_placed(
        merged,
        bits,
        first_step,
        added_before(shards, number, done) + shard.added[number][..count],
      )

      at = (origin.step - first_step) >> 6
      proof rank_in_word(bits, at, Int(origin.step & 63))
      position = before[at] + (bits[at] & ((u64(1) << Int(origin.step & 63)) - 1)).count_ones()
      prove position == rank(bits, origin.step - first_step)
      prove all.has(origin)
        and every other in added_before(shards, number, done) + shard.added[number][..count] {
          all.has(other)
        }

      merged[position] = origin
      prove added_before(shards, number, done) + shard.added[number][..count] + [origin]
        == added_before(shards, number, done) + shard.added[number][..count + 1]
    }

    prove shard.added[number][..shard.added[number].size] == shard.added[number]
  }

  proof placed_is_merged(shards, number, merged, bits, first_step)
}
