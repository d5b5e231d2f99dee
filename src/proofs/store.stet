part of store

spec fn shard_for(row: [u8]) -> Int { (row_hash(row) >> 32) % shard_count }

spec fn go_up(steps: [u32]) -> Bool {
  every later in 0..steps.size {
    every earlier in 0..later { steps[earlier] < steps[later] }
  }
}

spec fn are_in_order(origins: [Origin]) -> Bool {
  every later in 0..origins.size {
    every earlier in 0..later { origins[earlier].step < origins[later].step }
  }
}

// Each child is in the bucket for its hash, and the buckets have nothing else.
spec fn are_buckets_of(buckets: [Bucket], children: [Child], next_step: Int) -> Bool {
  buckets.size == shard_count
    and (every child in children {
      buckets[shard_for(child.row)].candidates.items.has(child.row)
    })
    and every shard, bucket in buckets {
      bucket.steps.size == bucket.candidates.items.size
        and go_up(bucket.steps)
        and every position, step in bucket.steps {
          row = bucket.candidates.items[position]
          step < next_step
            and shard_for(row) == shard
            and children.has(Child { step, row })
            and every other in 0..shard_count {
              other == shard or not buckets[other].steps.has(step)
            }
        }
    }
}

proof fn one_more_child(
  before: [Bucket],
  after: [Bucket],
  children: [Child],
  next_step: Int,
  child: Child,
) {
  spec own = shard_for(child.row)

  require are_buckets_of(before, children, next_step),
    child.step >= next_step,
    after.size == shard_count
  require every shard in 0..shard_count {
    after[shard].steps == before[shard].steps + (if shard == own { [child.step] } else { [] })
      and after[shard].candidates.items
        == before[shard].candidates.items + if shard == own { [child.row] } else { [] }
  }

  claim are_buckets_of(after, children + [child], child.step + 1)
}

spec fn are_sorted_by_hash(shards: [Shard]) -> Bool {
  shards.size == shard_count and every number, shard in shards {
    every row in shard.seen.items { shard_for(row) == number }
  }
}

spec fn row_in(shards: [Shard], origin: Origin) -> [u8] {
  shard = shards.get(origin.location % shard_count) else return []
  shard.seen.items.get(origin.location / shard_count) else []
}

// The origins have each location in shards of these sizes, and those of one shard are in order.
spec fn are_origins(origins: [Origin], sizes: [Int]) -> Bool {
  sizes.size == shard_count
    and (every origin in origins {
      origin.location / shard_count < sizes[origin.location % shard_count]
    })
    and (every shard, size in sizes {
      every index in 0..size { has_location(origins, shard, index) }
    })
    and every later in 0..origins.size {
      every earlier in 0..later {
        (first, second) = (origins[earlier].location, origins[later].location)
        first % shard_count != second % shard_count or first < second
      }
    }
}

spec fn has_location(origins: [Origin], shard: Int, index: Int) -> Bool {
  any origin in origins { origin.location == index * shard_count + shard }
}

// For each shard, this is the lowest location that has one of the rows, if any does.
spec fn are_earliest(earliest: [Int], shards: [Shard], rows: [[u8]]) -> Bool {
  earliest.size == shards.size and every number, shard in shards {
    location = earliest[number]
    (location == Int.max_value()
        or (location % shard_count == number
          and shard.seen.items.get(location / shard_count) is some(row)
          and rows.has(row)))
      and every index, row in shard.seen.items {
        if rows.has(row) { location <= index * shard_count + number }
      }
  }
}

proof fn earliest_comes_first(store: Store, earliest: [Int], rows: [[u8]], index: Int) {
  require are_earliest(earliest, store.shards, rows),
    0 <= index < store.count,
    rows.has(store.rows[index])
  claim any first in 0..=index {
    rows.has(store.rows[first])
      and earliest[store.origins[first].location % shard_count] == store.origins[first].location
  }

  origins = store.origins[..store.count]
  shard = Int(origins[index].location % shard_count)
  location = earliest[shard]
  prove has_location(origins, shard, location / shard_count)
}

// These origins are for the rows from `first` on, which came from the bucket with those steps.
spec fn are_new(added: [Origin], bucket: Bucket, shard: Int, items: [[u8]], first: Int) -> Bool {
  first >= 0
    and first + added.size <= items.size
    and are_in_order(added)
    and every at, origin in added {
      origin.location == (first + at) * shard_count + shard and any position, step in bucket.steps {
        step == origin.step and bucket.candidates.items.get(position) == items[first + at]
      }
    }
}

// The shard, which had the rows in `before`, has been through its bucket of each offer.
spec fn Shard.has_taken(self, before: [[u8]], shard: Int, offers: [Offer]) -> Bool {
  0 <= shard < shard_count
    and @added.size >= offers.size
    and @sizes.size == offers.size + 1
    and @sizes[0] == before.size
    and @sizes[offers.size] == @seen.items.size
    and before.is_prefix_of(@seen.items)
    and (every index in before.size..@seen.items.size { shard_for(@seen.items[index]) == shard })
    and every number, offer in offers {
      bucket = offer.buckets[shard]
      @sizes[number + 1] == @sizes[number] + @added[number].size
        and are_new(@added[number], bucket, shard, @seen.items, @sizes[number])
        and every row in bucket.candidates.items { @seen.items.has(row) }
    }
}

proof fn one_more_offer(
  before: Shard,
  after: Shard,
  first: [[u8]],
  shard: Int,
  offers: [Offer],
  number: Int,
) {
  require 0 <= number < offers.size <= before.added.size == after.added.size,
    before.has_taken(first, shard, offers[..number])

  spec bucket = offers[number].buckets[shard]

  require every other in 0..number { after.added[other] == before.added[other] }
  require adds(before.seen.items, bucket.candidates.items, after.seen.items)
  require are_new(after.added[number], bucket, shard, after.seen.items, before.seen.items.size)
  require after.seen.items.size == before.seen.items.size + after.added[number].size
  require after.sizes == before.sizes + [after.seen.items.size]

  claim after.has_taken(first, shard, offers[..number + 1])

  prove every other in 0..number {
    identical(offers[..number + 1][other], offers[..number][other])
  }
}

spec fn have_taken(before: [Shard], after: [Shard], offers: [Offer]) -> Bool {
  before.size == after.size == shard_count
    and every number, shard in after { shard.has_taken(before[number].seen.items, number, offers) }
}

// No two of this offer's new children have the same step.
spec fn have_own_steps(shards: [Shard], number: Int) -> Bool {
  (every shard in shards { 0 <= number < shard.added.size })
    and every first in added_before(shards, number, shards.size) {
      every second in added_before(shards, number, shards.size) {
        first.step != second.step or first == second
      }
    }
}

// This offer's new children in the shards before `end`.
spec fn added_before(shards: [Shard], number: Int, end: Int) -> [Origin] {
  claim every origin in result {
    any shard in 0..min(end, shards.size) { added_to(shards, shard, number).has(origin) }
  }

  claim every shard in 0..min(end, shards.size) {
    every origin in added_to(shards, shard, number) { result.has(origin) }
  }

  if end <= 0 {
    []
  } else {
    added_before(shards, number, end - 1) + added_to(shards, end - 1, number)
  }
}

spec fn added_to(shards: [Shard], shard: Int, number: Int) -> [Origin] {
  own = shards.get(shard) else return []
  own.added.get(number) else []
}

spec fn is_merge(shards: [Shard], number: Int, merged: [Origin]) -> Bool {
  all = added_before(shards, number, shards.size)
  are_in_order(merged)
    and (every origin in all { merged.has(origin) })
    and every origin in merged { all.has(origin) }
}

spec fn are_bounds(bounds: [Int], count: Int, total: Int) -> Bool {
  count >= 0
    and bounds.size == count + 1
    and bounds[0] == 0
    and bounds[count] == total
    and every later in 0..bounds.size {
      every earlier in 0..later { bounds[earlier] <= bounds[later] }
    }
}

spec fn are_merged(shards: [Shard], bounds: [Int], fresh: [Origin], count: Int) -> Bool {
  count < bounds.size and every number in 0..count {
    0 <= bounds[number] <= bounds[number + 1] <= fresh.size
      and is_merge(shards, number, fresh[bounds[number]..bounds[number + 1]])
  }
}

spec fn is_set(bits: [u64], bit: Int) -> Bool {
  bit >= 0 and bits.get(bit / 64) is some(word) and has_bit(word, bit % 64)
}

// How many bits are set before this one.
spec fn rank(bits: [u64], bit: Int) -> Int {
  claim result >= 0

  if bit <= 0 { 0 } else { rank(bits, bit - 1) + Int(is_set(bits, bit - 1)) }
}

spec fn marks_steps(bits: [u64], first_step: Int, origins: [Origin]) -> Bool {
  (every origin in origins { is_set(bits, origin.step - first_step) })
    and every bit in 0..64 * bits.size {
      if is_set(bits, bit) {
        any origin in origins { origin.step == first_step + bit }
      }
    }
}

proof fn one_more_step(
  before: [u64],
  after: [u64],
  first_step: Int,
  origins: [Origin],
  origin: Origin,
) {
  spec at = (origin.step - first_step) >> 6

  require first_step % 64 == 0,
    0 <= first_step <= 1 << 62,
    0 <= at < before.size,
    marks_steps(before, first_step, origins)
  require after == before.with_item_at(at, before[at] | (u64(1) << Int(origin.step & 63)))

  claim marks_steps(after, first_step, origins + [origin])
}

proof fn rank_in_word(bits: [u64], at: Int, end: Int) {
  require 0 <= at < bits.size, 0 <= end <= 64
  claim rank(bits, 64 * at + end) == rank(bits, 64 * at) + ones_below(bits[at], end)
  claim if end < 64 {
    (bits[at] & u64((1 << end) - 1)).count_ones() == ones_below(bits[at], end)
  }

  claim if end == 64 { bits[at].count_ones() == ones_below(bits[at], end) }

  ones_are_counted(bits[at], end)
  if end > 0 { rank_in_word(bits, at, end - 1) }
}

proof fn each_rank_is_taken(bits: [u64], end: Int, position: Int) {
  require 0 <= position < rank(bits, end)
  claim any bit in 0..end { is_set(bits, bit) and rank(bits, bit) == position }

  if position < rank(bits, end - 1) { each_rank_is_taken(bits, end - 1, position) }
}

// The new children's ranks are in the order of their steps.
proof fn own_ranks(shards: [Shard], number: Int, bits: [u64], first_step: Int) {
  spec all = added_before(shards, number, shards.size)

  require marks_steps(bits, first_step, all)

  claim every first in all {
    every second in all {
      if first.step < second.step {
        rank(bits, first.step - first_step) < rank(bits, second.step - first_step)
      }
    }
  }
}

spec fn are_placed(merged: [Origin], bits: [u64], first_step: Int, origins: [Origin]) -> Bool {
  every origin in origins { merged.get(rank(bits, origin.step - first_step)) == origin }
}

proof fn placed_is_merged(
  shards: [Shard],
  number: Int,
  merged: [Origin],
  bits: [u64],
  first_step: Int,
) {
  spec all = added_before(shards, number, shards.size)

  require have_own_steps(shards, number), marks_steps(bits, first_step, all)
  require are_placed(merged, bits, first_step, all), merged.size == rank(bits, 64 * bits.size)

  claim is_merge(shards, number, merged)

  prove every position, origin in merged {
    all.has(origin) and rank(bits, origin.step - first_step) == position
  } by {
    each_rank_is_taken(bits, 64 * bits.size, position)
  }
}

proof fn taken_steps_differ(before: [Shard], after: [Shard], offers: [Offer], number: Int) {
  require have_taken(before, after, offers), 0 <= number < offers.size
  claim have_own_steps(after, number)

  buckets = offers[number].buckets
  prove every shard in 0..shard_count {
    are_in_order(added_to(after, shard, number))
      and every origin in added_to(after, shard, number) { buckets[shard].steps.has(origin.step) }
  }
}

spec fn sizes_at(shards: [Shard], number: Int) -> [Int] {
  claim result.size == shards.size
    and every at, shard in shards { result[at] == (shard.sizes.get(number) else 0) }

  shards.map(shard => Int(shard.sizes.get(number) else 0))
}

// Each new origin of this offer is at a known place in its shard's list.
proof fn where_it_was_added(
  before: [Shard],
  shards: [Shard],
  offers: [Offer],
  number: Int,
  origin: Origin,
) {
  spec shard = Int(origin.location % shard_count)

  require have_taken(before, shards, offers),
    0 <= number < offers.size,
    added_before(shards, number, shard_count).has(origin)

  claim shards[shard].added[number].get(origin.location / shard_count - shards[shard].sizes[number])
    == origin
  claim offers[number].children.has(Child { step: origin.step, row: row_in(shards, origin) })

  prove every other in 0..shard_count {
    if added_to(shards, other, number).has(origin) { other == shard }
  }

  prove are_new(
    shards[shard].added[number],
    offers[number].buckets[shard],
    shard,
    shards[shard].seen.items,
    shards[shard].sizes[number],
  )
}

proof fn one_more_merge(
  before: [Shard],
  shards: [Shard],
  offers: [Offer],
  number: Int,
  origins: [Origin],
  merged: [Origin],
) {
  require have_taken(before, shards, offers),
    0 <= number < offers.size,
    is_merge(shards, number, merged)
  require are_origins(origins, sizes_at(shards, number))
  claim are_origins(origins + merged, sizes_at(shards, number + 1))
  claim every origin in merged { is_offered(offers, origin.step, row_in(shards, origin)) } by {
    where_it_was_added(before, shards, offers, number, origin)
  }

  (low, high) = (sizes_at(shards, number), sizes_at(shards, number + 1))
  prove every shard in 0..shard_count {
    high[shard] == low[shard] + added_to(shards, shard, number).size
      and are_in_order(added_to(shards, shard, number))
  }

  prove every origin in merged {
    added_to(shards, origin.location % shard_count, number)
        .get(origin.location / shard_count - low[origin.location % shard_count])
      == origin
  } by {
    where_it_was_added(before, shards, offers, number, origin)
  }

  prove every shard in 0..shard_count {
    every index in low[shard]..high[shard] { has_location(merged, shard, index) }
  } by {
    origin = added_to(shards, shard, number)[index - low[shard]]
    prove origin.location == index * shard_count + shard and merged.has(origin)
  }
}

proof fn all_merges(
  before: [Shard],
  shards: [Shard],
  offers: [Offer],
  bounds: [Int],
  origins: [Origin],
  fresh: [Origin],
  count: Int,
) {
  require have_taken(before, shards, offers),
    are_bounds(bounds, offers.size, fresh.size),
    are_merged(shards, bounds, fresh, offers.size)
  require are_origins(origins, sizes_at(shards, 0)), 0 <= count <= offers.size
  claim are_origins(origins + fresh[..bounds[count]], sizes_at(shards, count))
  claim every origin in fresh[..bounds[count]] {
    is_offered(offers, origin.step, row_in(shards, origin))
  }

  if count > 0 {
    all_merges(before, shards, offers, bounds, origins, fresh, count - 1)
    (earlier, merged) = (fresh[..bounds[count - 1]], fresh[bounds[count - 1]..bounds[count]])
    one_more_merge(before, shards, offers, count - 1, origins + earlier, merged)
  }
}

proof fn after_merging(
  store: Store,
  shards: [Shard],
  offers: [Offer],
  bounds: [Int],
  fresh: [Origin],
) {
  spec origins = store.origins[..store.count] + fresh

  require have_taken(store.shards, shards, offers),
    are_bounds(bounds, offers.size, fresh.size),
    are_merged(shards, bounds, fresh, offers.size)

  claim are_sorted_by_hash(shards)
    and are_origins(origins, shards.map(shard => shard.seen.items.size))
  claim every index in 0..store.count { row_in(shards, origins[index]) == store.rows[index] }
  claim every origin in fresh { is_offered(offers, origin.step, row_in(shards, origin)) }
  claim every offer in offers {
    every child in offer.children {
      any origin in origins { row_in(shards, origin) == child.row }
    }
  } by {
    shard = shard_for(child.row)
    prove shards[shard].seen.items.has(child.row)
    if shards[shard].seen.items.find(child.row) is some(index) {
      prove has_location(origins, shard, index)
    }
  }

  all_merges(store.shards, shards, offers, bounds, store.origins[..store.count], fresh, offers.size)
}
