part of patterns

import masks

spec fn is_written(changes: [Change], place: Int) -> Bool {
  any change in changes { change.to == place }
}

spec fn requires(pattern: [u8], place: Int) -> Bool {
  0 <= place < pattern.size / 2 and pattern[pattern.size / 2 + place] != 0
}

// Whatever `after` requires of this place, `before` requires of its source.
spec fn is_carried(before: [u8], after: [u8], sources: [Int?], place: Int) -> Bool {
  if requires(after, place) {
    if sources.get(place) is some(some(from)) {
      requires(before, from) and before[from] == after[place]
    } else {
      after[place] == 0
    }
  }
}

spec fn asks_no_more(before: [u8], after: [u8], sources: [Int?]) -> Bool {
  every from in 0..before.size / 2 {
    if requires(before, from) {
      any to, source in sources {
        source == from and requires(after, to) and after[to] == before[from]
      }
    }
  }
}

spec fn bit_number(place: Int) -> Int { min(place, tracked_places - 1) }

spec fn has_bits_of(bits: u64, flags: [u8]) -> Bool {
  every place, flag in flags { flag == 0 or has_bit(bits, bit_number(place)) }
}

spec fn Footprint.is_of(self, move: PackedMove, optional_changes: [Change]) -> Bool {
  (every change in move.changes { has_bit(@written, bit_number(change.to)) }) and every k in 0..64 {
    if has_bit(@optional, k) {
      any number in move.optional {
        optional_changes.get(number) is some(change) and bit_number(change.to) == k
      }
    }
  }
}

// Each pattern only matches rows that are within this many moves of the goal.
spec fn are_near(
  patterns: [[u8]],
  goal: [u8?],
  table: [[Int?]],
  places: Size,
  length: Int,
) -> Bool {
  every pattern in patterns { is_near(pattern, goal, table, places, length) }
}

spec fn is_near(pattern: [u8], goal: [u8?], table: [[Int?]], places: Size, length: Int) -> Bool {
  is_pattern(pattern, places, goal.size) and every row: List<u8> {
    if matches(row, pattern) { is_within(table, goal, row, length) }
  }
}

// A row matches a known pattern if one of the first `count` moves makes it match `after`.
spec fn is_undone(after: [u8], table: [[Int?]], count: Int, known: [[u8]]) -> Bool {
  every number in 0..min(count, table.size) {
    every row: List<u8> {
      if row.size == table[number].size and matches(shuffled(table[number], row), after) {
        matches_any(row, known, known.size)
      }
    }
  }
}

spec fn have_same(first: [[u8]], second: [[u8]]) -> Bool {
  (every row in first { second.has(row) }) and every row in second { first.has(row) }
}

proof fn same_after_adding(before: [[u8]], candidates: [[u8]], after: [[u8]]) {
  require seen.adds(before, candidates, after)
  claim have_same(after, before + candidates)
}

spec fn fits_table(table: [[Int?]], row_size: Int) -> Bool {
  row_size < 1 << 40 and every sources in table { sources.size == row_size }
}

proof fn earlier_levels_are_undone(patterns: Patterns, goal: [u8?], table: [[Int?]], places: Size) {
  spec items = patterns.seen.items
  spec depth = patterns.ends.size - 1

  require goal == patterns.goal, patterns.lead_to_goal(table, places), fits_table(table, goal.size)

  claim are_near(items, goal, table, places, depth + 1)
  claim every index in 0..patterns.first_of(depth) {
    is_undone(items[index], table, table.size, items)
  }

  prove every row: List<u8> {
    if is_within(table, goal, row, depth) { is_within(table, goal, row, depth + 1) }
  }

  prove every index in 0..patterns.first_of(depth) {
    every sources in table {
      every row: List<u8> {
        if row.size == goal.size and matches(shuffled(sources, row), items[index]) {
          matches_any(row, items, items.size)
        }
      }
    }
  } by {
    prove is_within(table, goal, row, depth)
  }
}

proof fn gives_nothing_new(
  moves: Moves,
  number: Int,
  footprint: Footprint,
  after: [u8],
  required: u64,
  known: [[u8]],
) {
  require 0 <= number < moves.list.size, footprint.is_of(moves.list[number], moves.optional_changes)
  require is_pattern(after, moves.places, moves.row_size),
    has_bits_of(required, after[moves.row_size..])
  require footprint.written & required == 0 or footprint.optional & ~required != 0
  require known.has(after), is_undone(after, moves.table, number, known)
  claim is_undone(after, moves.table, number + 1, known)

  move = moves.list[number]
  sources = moves.table[number]
  prove every place in 0..moves.row_size {
    if requires(after, place) {
      after[moves.row_size..][place] != 0 and has_bit(required, bit_number(place))
    }
  }

  prove every row: List<u8> {
    if row.size == sources.size and matches(shuffled(sources, row), after) {
      matches_any(row, known, known.size)
    }
  } by {
    if footprint.written & required == 0 {
      prove every k in 0..64 { not (has_bit(footprint.written, k) and has_bit(required, k)) }
      prove every place in 0..row.size {
        if requires(after, place) { sources[place] == place }
      }

      prove matches(row, after)
    } else {
      bit = masks.first_set_bit(footprint.optional & ~required)
      prove has_bit(footprint.optional, bit) and not has_bit(required, bit)
      prove every optional in move.optional {
        if moves.optional_changes.get(optional) is some(change) and bit_number(change.to) == bit {
          matches_any(row, known, known.size)
        }
      } by {
        change = moves.optional_changes[optional]
        other = sources.with_item_at(change.to, Int(change.to))
        prove matches(shuffled(other, row), after)
        prove is_optional(change, moves.table[..number], sources, moves.places)
        if not moves.table[..number].has(other) { prove matches(row, after) }
      }
    }
  }
}

proof fn one_more_pattern(
  patterns: Patterns,
  index: Int,
  goal: [u8?],
  table: [[Int?]],
  places: Size,
  number: Int,
  before: [u8],
) {
  spec depth = patterns.ends.size - 1

  require goal == patterns.goal, patterns.lead_to_goal(table, places), fits_table(table, goal.size)
  require 0 <= index < patterns.seen.items.size,
    0 <= number < table.size,
    is_pattern(before, places, goal.size)
  require every row: List<u8> {
    if row.size == goal.size and matches(row, before) {
      matches(shuffled(table[number], row), patterns.seen.items[index])
    }
  }

  claim is_near(before, goal, table, places, depth + 1)
}

proof fn matches_more(known: [[u8]], more: [[u8]]) {
  require every pattern in known { more.has(pattern) }
  claim every row: List<u8> {
    if matches_any(row, known, known.size) { matches_any(row, more, more.size) }
  }
}

proof fn still_undone(
  first: [[u8]],
  index: Int,
  table: [[Int?]],
  number: Int,
  known: [[u8]],
  before: [u8],
  more: [[u8]],
) {
  require 0 <= index < first.size, 0 <= number < table.size, have_same(more, known + [before])
  require every done in 0..index { is_undone(first[done], table, table.size, known) }
  require is_undone(first[index], table, number, known)
  require every row: List<u8> {
    if row.size == table[number].size and matches(shuffled(table[number], row), first[index]) {
      matches(row, before)
    }
  }

  claim every done in 0..index { is_undone(first[done], table, table.size, more) }
  claim is_undone(first[index], table, number + 1, more)
}

proof fn next_level(
  patterns: Patterns,
  goal: [u8?],
  table: [[Int?]],
  places: Size,
  known: [[u8]],
  items: [[u8]],
) {
  spec first = patterns.seen.items
  spec depth = patterns.ends.size - 1

  require goal == patterns.goal, patterns.lead_to_goal(table, places), fits_table(table, goal.size)
  require first.is_prefix_of(items),
    have_same(items, known),
    are_near(known, goal, table, places, depth + 1)
  require every pattern in first { is_undone(pattern, table, table.size, known) }

  claim every pattern in items { is_pattern(pattern, places, goal.size) }
  claim every row: List<u8> {
    if row.size == goal.size {
      is_within(table, goal, row, depth + 1) == matches_any(row, items, items.size)
    }
  }

  claim every end in patterns.ends {
    every row: List<u8> { matches_any(row, items, end) == matches_any(row, first, end) }
  }

  matches_more(known, items)
}
