// Finds where the search from the start meets the search from the goal.
part proofs/matching

import masks
import parallel
import ./patterns { Patterns, is_pattern, matches }
import ./search_spec { is_padded }
import ./store { Store }

// Arrangements are indexed a block at a time. A block has up to 64 groups, of 64 each.
const group_size = 64
const block_size = 64 * group_size

// The index only tells values apart by their remainder, so a match there is confirmed on the row.
const buckets = 16

// Returns the first of the arrangements from `start` up to `end` that matches a pattern of this
// level. They have this many places, and no earlier one may match.
pub fn first_match(
  store: Store,
  start: Size,
  end: Size,
  patterns: Patterns,
  level: Size,
  places: Size,
) -> Size? {
  require start <= end <= store.size(), level <= patterns.depth()
  claim if result is none
      and fit_together(store.rows, patterns, places)
      and not meet(store.rows, 0, start, patterns.level(level)) {
    not meet(store.rows, start, end, patterns.level(level))
  }

  // A pattern that requires every place is an arrangement, so it's just looked up.
  var whole = List<[u8]>(), partial = Keys { patterns, level }
  spec own = patterns.level(level)
  for position in 0..patterns.size_of(level) {
    invariant partial.own() == own
    invariant every done in 0..position {
      partial.positions.has(done)
        or (is_whole(own[done], places) and whole.has(wanted_by(own[done])))
    }

    invariant every row in whole {
      any pattern in own { row == wanted_by(pattern) }
    }

    (wanted, required) = patterns.get(level, position)
    if required[..places].has(0) { partial.add(position) } else { whole.push(wanted) }
  }

  first_whole = store.first_of(whole, start, end)
  proof if first_whole is none and fit_together(store.rows, patterns, places) {
    wholes_are_rows(store.rows, patterns, own, whole, places)
  }

  first = first_whole else end
  blocks = if partial.ends.is_empty() { [] } else { blocks_of(start, first) }
  found = parallel.find_where(blocks, ((from, to)) => {
    without_match(store, from, to, partial, places) is none
  })

  if found is some(block) {
    (from, to) = blocks[block]
    return first_in_block(store, from, to, partial, places) else panic("the block has a match")
  }

  prove every index in start..first {
    every position in partial.positions { not matches(store.rows[index], own[position]) }
  } by {
    (from, to) = blocks[(index - start) / block_size]
    prove from <= index < to and partial.match_none(store.rows, from, to)
  }

  first_whole
}

// One of the rows from `start` up to `end` matches one of the patterns.
pub spec fn meet(rows: [[u8]], start: Int, end: Int, patterns: [[u8]]) -> Bool {
  any index in max(start, 0)..min(end, rows.size) {
    any pattern in patterns { matches(rows[index], pattern) }
  }
}

pub spec fn fit_together(rows: [[u8]], patterns: Patterns, places: Size) -> Bool {
  row_size = patterns.goal.size
  row_size < 1 << 48
    and (every row in rows { is_padded(row, places, Size(row_size)) })
    and every pattern in patterns.seen.items { is_pattern(pattern, places, row_size) }
}

fn blocks_of(start: Size, end: Size) -> List<(Size, Size)> {
  require start <= end
  claim result.size == (end - start).ceil_div(block_size)
  claim every block, (from, to) in result {
    from == start + block * block_size and to == min(from + block_size, end)
  }

  List.filled_by((end - start).ceil_div(block_size), block => {
    from = start + block * block_size
    (from, min(from + block_size, end))
  })
}

// For each of some patterns, its position in its level, and a key for each place that it requires.
// Those of one pattern come after the last one's, up to its item of `ends`.
type Keys {
  patterns: read Patterns,
  level: Size,
  keys: List<u32> = [],
  ends: List<u32> = [],
  positions: List<u32> = [],
}
  claim are_keys_of(@keys, @ends, @positions, @patterns.level(@level))

fn Keys.add(edit self, position: Size) {
  spec own = (old self).own()
  proved require position < own.size
  claim @own() == own and @positions == old @positions + [u32(position)]

  (wanted, required) = @patterns.get(@level, position)
  for place, flag in required {
    invariant @ends == old @ends
      and @positions == old @positions
      and (old @keys).is_prefix_of(@keys)
    invariant every at in old @keys.size..@keys.size { is_key_of(@keys[at], own[position]) }

    if flag != 0 { @keys.push(u32(key_of(place, wanted[place]))) }
  }

  @ends.push(u32(@keys.size))
  @positions.push(u32(position))
}

inline fn key_of(place: Size, value: u8) -> Size { place * buckets + value % buckets }

// Returns the block's end if nothing in it matches. This turns `first_in_block` round for the sake
// of the proof, which can't tell a closure's call that gave none from one that never returned.
fn without_match(store: Store, start: Size, end: Size, partial: Keys, places: Size) -> Size? {
  claim if result is not none { partial.match_none(store.rows, start, end) }

  if first_in_block(store, start, end, partial, places) is none { end } else { none }
}

fn first_in_block(store: Store, start: Size, end: Size, partial: Keys, places: Size) -> Size? {
  require start <= end <= store.size(), end - start <= block_size
  claim if result is none { partial.match_none(store.rows, start, end) }

  index = Index.new(store, start, end, places)
  var first = end, keys_start: u32 = 0
  spec own = partial.own()
  for number, keys_end in partial.ends {
    invariant first <= end and keys_start == start_of(partial.ends, number)
    invariant if first == end {
      every at in start..end {
        every done in 0..number { not matches(store.rows[at], own[partial.positions[done]]) }
      }
    }

    keys = partial.keys[keys_start..keys_end]
    position = partial.positions[number]
    found = index.first_match(keys, store, start, partial, position)
    prove every at in start..end {
      if matches(store.rows[at], own[position]) { index.has_keys(at - start, keys) }
    } by {
      match_has_keys(index, store.rows[start..end], places, at - start, own[position], keys)
    }

    if found is some(offset) { first = min(first, start + offset) }
    keys_start = keys_end
  }

  if first < end { first } else { none }
}

fn Keys.is_match(self, position: Size, row: [u8]) -> Bool {
  claim if @own().get(position) is some(pattern) and matches(row, pattern) { result }

  (wanted, required) = @patterns.get(@level, position)
  for place, flag in required {
    if flag != 0 and row[place] != wanted[place] { return false }
  }

  true
}

// For each key, `groups` has a bit for each group in which some arrangement has it. `members` has,
// for each group and key, a bit for each arrangement that does. Neighbors in a level are much
// alike, so most patterns are ruled out by `groups` alone.
type Index { size: Size, groups: List<u64>, members: List<u64> }

simd fn Index.new(store: Store, start: Size, end: Size, places: Size) -> Index {
  require start <= end <= store.size(), end - start <= block_size
  claim result.is_of(store.rows[start..end], places)

  size = end - start
  key_count = places * buckets
  var groups = List.filled(key_count, u64(0))
  var members = List.filled(size.ceil_div(group_size) * key_count, u64(0))
  spec rows = store.rows[start..end]
  for group in 0..size.ceil_div(group_size) {
    spec earlier_groups = groups
    spec earlier_members = members
    edit own = members.chunk(group, key_count)
    first = start + group * group_size
    for member in 0..min(group_size, end - first) {
      invariant every done in 0..member {
        has_member(own, rows[group * group_size + done], done, places)
      }

      add_member(edit own, store.row(first + member), member, places)
    }

    for key, edit bits in groups { bits |= u64(Int(own[key] != 0)) << group }

    proof one_more_group(earlier_groups, earlier_members, groups, members, rows, group, places)
  }

  Index { size, groups, members }
}

inline fn add_member(edit own: [u64], row: [u8], member: masks.Lane64, places: Size) {
  claim has_member(own, row, member, places)
  claim every key in 0..own.size {
    every k in 0..64 {
      if has_bit((old own)[key], k) { has_bit(own[key], k) }
    }
  }

  for place, value in row[..places] { own[key_of(place, value)] |= u64(1) << member }
}

// Returns the offset of the first arrangement that has all of the pattern's keys and matches it.
inline fn Index.first_match(
  self,
  keys: [u32],
  store: Store,
  start: Size,
  partial: Keys,
  position: Size,
) -> Size? {
  proved require start + @size <= store.rows.size and position < partial.own().size
  spec rows = store.rows[start..start + @size]
  spec pattern = partial.own()[position]
  claim if result is some(offset) {
    offset < @size
  } else {
    every offset, row in rows { not (@has_keys(offset, keys) and matches(row, pattern)) }
  }

  var groups = ~u64(0) >> (64 - @size.ceil_div(group_size))
  for key in keys {
    invariant every offset in 0..@size {
      if @has_keys(offset, keys) { has_bit(groups, offset / group_size) }
    }

    groups &= @groups[key]
  }

  while groups != 0 {
    invariant every offset in 0..@size {
      if @has_keys(offset, keys) and matches(rows[offset], pattern) {
        has_bit(groups, offset / group_size)
      }
    }

    group = masks.first_set_bit(groups)
    groups = masks.clear_first_set_bit(groups)
    own = @members.chunk(group, @groups.size)
    var members = ~u64(0)
    for key in keys {
      invariant every member in 0..group_size {
        if @has_keys(group * group_size + member, keys) { has_bit(members, member) }
      }

      members &= own[key]
    }

    while members != 0 {
      invariant every member in 0..group_size {
        offset = group * group_size + member
        if offset < @size and @has_keys(offset, keys) and matches(rows[offset], pattern) {
          has_bit(members, member)
        }
      }

      offset = group * group_size + masks.first_set_bit(members)
      if offset < @size and partial.is_match(position, store.row(start + offset)) { return offset }

      members = masks.clear_first_set_bit(members)
    }
  }

  none
}
