// The arrangements that a search has reached, in the order that it reached them.
//
// Threads can't share a table that they all write to, so the arrangements are divided into shards
// by their hash. Each shard goes through its candidates in order, and the new ones are then put
// back in the order of all. So the result is the same as if they had been added one by one.
import parallel
import ./batch { Batch, Slot }
import ./seen { Candidates, Seen }

// A location has room for this many, with plenty to spare for one shard that's larger than the
// rest.
pub const max_size = 1_000_000_000

const shard_count = 8

// It isn't worth starting threads for fewer candidates than this.
const min_shared_work = 4000

// `step` is the number of the packed move that reached an arrangement, times the size of a batch,
// plus its parent's slot. `location` is its index in its shard, times their count, plus the shard.
data Origin { step: u32, location: u32 }

type Bucket { candidates: Candidates, steps: List<u32> }

// The children of one batch of parents, sorted into a bucket for each shard.
pub type Offer { buckets: List<Bucket>, first_move: Size, end_move: Size }

pub fn Offer.new() -> Offer {
  empty = Bucket { candidates: Candidates.new(), steps: [] }
  Offer { buckets: List.filled(shard_count, empty), first_move: 0, end_move: 0 }
}

// Empties it, for the children by the moves with these numbers.
pub fn Offer.restart(edit self, first_move: Size, end_move: Size) {
  (@first_move, @end_move) = (first_move, end_move)
  for edit bucket in @buckets {
    bucket.candidates.clear()
    bucket.steps.clear()
  }
}

// Returns the step that reaches a child, by the number of a packed move and its parent's slot.
pub inline fn step_of(move: Size, slot: Slot) -> u32 { u32(move * batch.capacity + slot) }

// `steps` has an item for each child.
pub inline fn Offer.add(edit self, children: Batch, steps: [u32]) {
  var hashes = [u64(0); batch.capacity]
  children.hash_all(edit hashes)
  for slot, step in steps[..children.size] {
    edit bucket = @buckets[shard_of(hashes[slot])]
    bucket.candidates.push_from(children, slot, hashes[slot])
    bucket.steps.push(step)
  }
}

fn Offer.size(self) -> Int { @buckets.sum(bucket => bucket.steps.size) }

inline fn shard_of(hash: u64) -> Size { Int((hash >> 32) % shard_count) }

// `added` has, for each of the latest offers, those of its children that were new.
type Shard { seen: Seen, added: List<List<Origin>> }

// `origins` has room after the first `count`, which the cores can fill together.
pub type Store { shards: List<Shard>, origins: List<Origin>, count: Size }

// The start gets index 0.
pub fn Store.new(start: [u8]) -> Store {
  var shards = List.filled_by(shard_count, _ => Shard { seen: Seen.new(start.size), added: [] })
  shard = shard_of(batch.hash_of(start))
  shards[shard].seen.add(start)
  Store { shards, origins: [Origin { step: 0, location: u32(shard) }], count: 1 }
}

pub inline fn Store.size(self) -> Size { @count }

pub inline fn Store.row(self, index: Size) -> [u8] {
  location = @origins[index].location
  @shards[location % shard_count].seen.row(location / shard_count)
}

pub fn Store.has(self, row: [u8]) -> Bool {
  @shards[shard_of(batch.hash_of(row))].seen.find(row) is not none
}

// Returns the number of the packed move that first reached an arrangement other than the start.
pub inline fn Store.move_to(self, index: Size) -> u32 { @origins[index].step / batch.capacity }

// Returns the slot that its parent had in its batch.
pub fn Store.parent_slot(self, index: Size) -> Slot { @origins[index].step % batch.capacity }

// Of the arrangements from `start` up to `end`, which have one batch of parents, returns the first
// that this move or a later one reached, or else `end`.
pub fn Store.first_by_move(self, start: Size, end: Size, move: Size) -> Size {
  start + @origins[start..end].partition_point(origin => origin.step / batch.capacity < move)
}

// Returns the first index from `start` up to `end` that has one of the rows. None of them may come
// before `start`.
pub fn Store.first_of(self, rows: [[u8]], start: Size, end: Size) -> Size? {
  var earliest = [u32.max_value(); shard_count]
  for row in rows {
    shard = shard_of(batch.hash_of(row))
    index = @shards[shard].seen.find(row) else continue
    earliest[shard] = min(earliest[shard], u32(index * shard_count + shard))
  }

  if earliest.all(location => location == u32.max_value()) { return none }
  start + try @origins[start..end].find_where(origin => {
    origin.location == earliest[origin.location % shard_count]
  })
}

// Makes room for about this many arrangements in all.
pub fn Store.reserve(edit self, total: Size) {
  @make_room(total)
  for_each(edit @shards, total, (_, edit shard) => shard.seen.reserve(total / shard_count))
}

fn Store.make_room(edit self, total: Size) {
  if total <= @origins.size { return }
  var larger = List.filled(max(total, 2 * @origins.size), Origin { step: 0, location: 0 })
  larger[..@count].copy_from(@origins[..@count])
  @origins = larger
}

// Adds the children that haven't been seen, and returns the index that each offer's start at.
pub fn Store.add_all(edit self, offers: [Offer]) -> List<Size> {
  work = offers.sum(offer => offer.size())
  for_each(edit @shards, work, (number, edit shard) => shard.add_all(number, offers))

  var bounds: List<Int> = [0]
  for number in 0..offers.size {
    bounds.push(bounds[number] + @shards.sum(shard => shard.added[number].size))
  }

  first = @count
  @make_room(first + bounds[offers.size])
  @count += bounds[offers.size]
  edit fresh = @origins[first..@count]
  shards = @shards[..]
  if work >= min_shared_work {
    parallel.parts(
      edit fresh,
      bounds,
      (number, edit own) => merge(shards, number, offers[number], edit own),
    )
  } else {
    for number, offer in offers {
      merge(shards, number, offer, edit fresh[bounds[number]..bounds[number + 1]])
    }
  }

  bounds[..offers.size].map(offset => first + offset)
}

inline fn for_each<T>(edit items: [T], work: Int, visit: pure fn(Int, edit T)) {
  if work >= min_shared_work {
    items.parallel_each(visit)
  } else {
    for number, edit item in items { visit(number, edit item) }
  }
}

simd fn Shard.add_all(edit self, shard: Size, offers: [Offer]) {
  @added.grow_to(offers.size, [])
  for number, offer in offers {
    bucket = offer.buckets[shard]
    edit added = @added[number]
    added.clear()
    @seen.add_all(bucket.candidates, (position, index, is_new) => {
      if is_new {
        added.push(Origin {
          step: bucket.steps[position],
          location: u32(index * shard_count + shard),
        })
      }
    })
  }
}

// Sorts one offer's new children by their steps. With a bit for each step, a child's place is the
// number of bits before its own.
simd fn merge(shards: [Shard], number: Size, offer: Offer, edit merged: [Origin]) {
  first_step = offer.first_move * batch.capacity
  var bits = List.filled((offer.end_move - offer.first_move) * batch.capacity / 64, u64(0))
  for shard in shards {
    for origin in shard.added[number] {
      bits[(origin.step - first_step) >> 6] |= u64(1) << Int(origin.step & 63)
    }
  }

  var before = List.filled(bits.size, 0), total = 0
  for at, word in bits {
    before[at] = total
    total += word.count_ones()
  }

  for shard in shards {
    for origin in shard.added[number] {
      at = (origin.step - first_step) >> 6
      merged[before[at] + (bits[at] & ((u64(1) << Int(origin.step & 63)) - 1)).count_ones()] =
        origin
    }
  }
}
