// What the search's claims are stated in. It has no code.
//
// A row is a whole packed arrangement, and not one of the puzzle's rows. A table has the sources of
// each packed move.
import ./batch { shuffled }

pub spec fn meets(goal: [u8?], row: [u8]) -> Bool {
  every place, wanted in goal { wanted is none or row.get(place) == wanted }
}

// This many moves or fewer take the row to the goal.
pub spec fn is_within(table: [[Int?]], goal: [u8?], row: [u8], length: Int) -> Bool {
  decreases max(length, 0)

  length >= 0
    and (meets(goal, row)
      or (length > 0
        and any sources in table { is_within(table, goal, shuffled(sources, row), length - 1) }))
}

// The row has every value from 1 to `needed`.
pub spec fn is_intact(row: [u8], needed: u8) -> Bool {
  every value in 1..=Int(needed) { row.has(u8(value)) }
}

// On this row, the move with this number does the same as an earlier one, or does nothing.
pub spec fn is_needless(table: [[Int?]], number: Int, row: [u8]) -> Bool {
  sources = table.get(number) else return false
  shuffled(sources, row) == row
    or any earlier in 0..number { shuffled(table[earlier], row) == shuffled(sources, row) }
}

// The goal asks for every value from 1 to `needed`.
pub spec fn needs_all(goal: [u8?], needed: u8) -> Bool {
  every value in 1..=Int(needed) { goal.has(u8(value)) }
}

// It has this many places, and then zeros.
pub spec fn is_padded(row: [u8], places: Size, row_size: Size) -> Bool {
  row.size == row_size and every place in places..row_size { row[place] == 0 }
}

pub proof fn within_more(table: [[Int?]], goal: [u8?], row: [u8], length: Int, longer: Int) {
  require length <= longer
  decreases max(length, 0)
  claim if is_within(table, goal, row, length) { is_within(table, goal, row, longer) }

  if length > 0 {
    prove every sources in table {
      if is_within(table, goal, shuffled(sources, row), length - 1) {
        is_within(table, goal, shuffled(sources, row), longer - 1)
      }
    } by {
      within_more(table, goal, shuffled(sources, row), length - 1, longer - 1)
    }
  }
}

// This is why the search may drop a row that has lost a needed value.
pub proof fn only_intact_rows_arrive(
  table: [[Int?]],
  goal: [u8?],
  needed: u8,
  row: [u8],
  length: Int,
) {
  require needs_all(goal, needed), is_within(table, goal, row, length)
  decreases max(length, 0)
  claim is_intact(row, needed)

  if not meets(goal, row) {
    prove every sources in table {
      if is_within(table, goal, shuffled(sources, row), length - 1) { is_intact(row, needed) }
    } by {
      only_intact_rows_arrive(table, goal, needed, shuffled(sources, row), length - 1)
    }
  }
}

pub proof fn intact_parent(sources: [Int?], row: [u8], needed: u8) {
  claim if is_intact(shuffled(sources, row), needed) { is_intact(row, needed) }
}
