// Finds where the search from the start meets the search from the goal.
import masks
import parallel
import ./patterns { Patterns }
import ./store { Store }

// Arrangements are indexed a block at a time. A block has up to 64 groups, of 64 each.
const group_size = 64
const block_size = 64 * group_size

// The index only tells values apart by their remainder, so a match there is confirmed on the row.
const buckets = 16

// Returns the first of the arrangements from `start` up to `end` that matches a pattern of this
// level. They have this many places, and no earlier one may match.
pub fn first_match(
  store: Store,
  start: Size,
  end: Size,
  patterns: Patterns,
  level: Size,
  places: Size,
) -> Size? {
  // A pattern that requires every place is an arrangement, so it's just looked up.
  var whole = List<[u8]>(), partial = Keys { keys: [], ends: [], positions: [] }
  for position in 0..patterns.size_of(level) {
    (wanted, required) = patterns.get(level, position)
    if required[..places].has(0) {
      partial.add(position, wanted, required)
    } else {
      whole.push(wanted)
    }
  }

  first = store.first_of(whole, start, end) else end
  blocks = if partial.ends.is_empty() { [] } else { blocks_of(start, first) }
  found = parallel.find_where(blocks, ((from, to)) => {
    first_in_block(store, from, to, partial, patterns, level, places) is not none
  })

  if found is some(block) {
    (from, to) = blocks[block]
    return first_in_block(store, from, to, partial, patterns, level, places)
  }

  if first < end { first } else { none }
}

fn blocks_of(start: Size, end: Size) -> List<(Size, Size)> {
  List.filled_by((end - start).ceil_div(block_size), block => {
    from = start + block * block_size
    (from, min(from + block_size, end))
  })
}

// For each of some patterns, its position in its level, and a key for each place that it requires.
// Those of one pattern come after the last one's, up to its item of `ends`.
type Keys { keys: List<u32>, ends: List<u32>, positions: List<u32> }

fn Keys.add(edit self, position: Size, wanted: [u8], required: [u8]) {
  for place, flag in required {
    if flag != 0 { @keys.push(u32(key_of(place, wanted[place]))) }
  }

  @ends.push(u32(@keys.size))
  @positions.push(u32(position))
}

inline fn key_of(place: Size, value: u8) -> Size { place * buckets + value % buckets }

fn first_in_block(
  store: Store,
  start: Size,
  end: Size,
  partial: Keys,
  patterns: Patterns,
  level: Size,
  places: Size,
) -> Size? {
  index = Index.new(store, start, end, places)
  var first = end, keys_start: u32 = 0
  for number, keys_end in partial.ends {
    index.each_candidate(partial.keys[keys_start..keys_end], offset => {
      (wanted, required) = patterns.get(level, partial.positions[number])
      if start + offset < first and is_match(store.row(start + offset), wanted, required) {
        first = start + offset
      }
    })

    keys_start = keys_end
  }

  if first < end { first } else { none }
}

fn is_match(row: [u8], wanted: [u8], required: [u8]) -> Bool {
  for place, flag in required {
    if flag != 0 and row[place] != wanted[place] { return false }
  }

  true
}

// For each key, `groups` has a bit for each group in which some arrangement has it. `members` has,
// for each group and key, a bit for each arrangement that does. Neighbors in a level are much
// alike, so most patterns are ruled out by `groups` alone.
type Index { size: Size, groups: List<u64>, members: List<u64> }

simd fn Index.new(store: Store, start: Size, end: Size, places: Size) -> Index {
  size = end - start
  key_count = places * buckets
  var groups = List.filled(key_count, u64(0))
  var members = List.filled(size.ceil_div(group_size) * key_count, u64(0))
  for group in 0..size.ceil_div(group_size) {
    edit own = members.chunk(group, key_count)
    first = start + group * group_size
    for member in 0..min(group_size, end - first) {
      for place, value in store.row(first + member)[..places] {
        own[key_of(place, value)] |= u64(1) << member
      }
    }

    for key, edit bits in groups { bits |= u64(Int(own[key] != 0)) << group }
  }

  Index { size, groups, members }
}

// Visits the offset of each arrangement that has all of the keys.
inline fn Index.each_candidate(self, keys: [u32], visit: fn(Size)) {
  var groups = ~u64(0) >> (64 - @size.ceil_div(group_size))
  for key in keys { groups &= @groups[key] }

  while groups != 0 {
    group = masks.first_set_bit(groups)
    groups = masks.clear_first_set_bit(groups)
    own = @members.chunk(group, @groups.size)
    var members = ~u64(0)
    for key in keys { members &= own[key] }

    while members != 0 {
      visit(group * group_size + masks.first_set_bit(members))
      members = masks.clear_first_set_bit(members)
    }
  }
}
