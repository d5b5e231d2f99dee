part of moves

spec fn are_in_order(changes: [Change]) -> Bool {
  every later in 0..changes.size {
    every earlier in 0..later { changes[earlier].to < changes[later].to }
  }
}

// These are the changes that a move makes to the places before `end`, once it's spread.
spec fn are_changes_before(changes: [Change], sources: [Int?], digits: Size, end: Int) -> Bool {
  (every change in changes {
    source = spread_source(sources, digits, change.to)
    change.to < end
      and if change.from == nowhere {
        source is none
      } else {
        change.from < sources.size * digits and source == Int(change.from)
      }
  })
    and every place in 0..end {
      spread_source(sources, digits, place) == place or any change in changes { change.to == place }
    }
}

pub proof fn spread_at(sources: [Int?], digits: Size, digit: Int, place: Int) {
  require 0 <= digit < digits, 0 <= place < sources.size

  spec first = digit * sources.size
  claim 0 <= first and first + sources.size <= sources.size * digits
  claim spread_source(sources, digits, first + place)
    == if sources[place] is some(at) { first + at } else { none }
}

spec fn is_numbering(numbers: Map<Change, u32>) -> Bool {
  every position, entry in numbers.entry_list() { entry.value == position }
}

spec fn is_among(change: Change?, changes: [Change], earlier: Set<List<Change>>) -> Bool {
  any position in 0..changes.size {
    change == changes[position] and earlier.has(changes.without(position))
  }
}

// These are the changes of a move in the table, or there are none.
spec fn is_known(changes: [Change], table: [[Int?]], places: Size, row_size: Size) -> Bool {
  changes.is_empty() or any sources in table {
    sources.size == row_size and are_changes_of(changes, sources, places)
  }
}

proof fn same_changes(changes: [Change], first: [Int?], second: [Int?], places: Size) {
  require first.size == second.size,
    are_changes_of(changes, first, places),
    are_changes_of(changes, second, places)
  claim first == second
}

proof fn known_is_covered(changes: [Change], table: [[Int?]], sources: [Int?], places: Size) {
  require sources.size <= 1 << 56,
    is_known(changes, table, places, Size(sources.size)),
    are_changes_of(changes, sources, places)
  claim is_covered(table, sources, places)
}

proof fn without_one(
  changes: [Change],
  position: Int,
  table: [[Int?]],
  sources: [Int?],
  places: Size,
) {
  require 0 <= position < changes.size,
    are_in_order(changes),
    are_changes_of(changes, sources, places)
  require sources.size <= 1 << 56,
    is_known(changes.without(position), table, places, Size(sources.size))
  claim is_optional(changes[position], table, sources, places)
}

proof fn one_more_move(
  list: [PackedMove],
  table: [[Int?]],
  numbered: [Change],
  optional_changes: [Change],
  move: PackedMove,
  places: Size,
  row_size: Size,
) {
  spec sources = move.shuffle.sources

  require are_packed(list, table, numbered, places, row_size),
    numbered.is_prefix_of(optional_changes)
  require sources.size == row_size, are_changes_of(move.changes, sources, places)
  require every place in move.dropped { not sources.has(place) }
  require every number in move.optional {
    optional_changes.get(number) is some(change) and is_optional(change, table, sources, places)
  }

  claim are_packed(list + [move], table + [sources], optional_changes, places, row_size)
}

pub proof fn covered_child(table: [[Int?]], sources: [Int?], places: Size, row: [u8]) {
  require is_covered(table, sources, places),
    sources.size <= 1 << 56,
    search_spec.is_padded(row, places, Size(sources.size))
  claim table.has(sources) or batch.shuffled(sources, row) == row
}
