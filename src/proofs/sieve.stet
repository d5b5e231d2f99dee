part of sieve

import masks

// A child that the sieve holds back has lost a needed value, or an earlier move makes it too.
pub proof fn holds_back_no_answer(
  sieve: Sieve,
  parents: Batch,
  moves: Moves,
  number: Int,
  slot: Int,
) {
  spec row = parents.row_at(slot)

  require sieve.describes(parents, moves.places, moves.optional_changes)
  require 0 <= number < moves.list.size,
    0 <= slot < parents.size,
    is_padded(row, moves.places, moves.row_size)

  claim sieve.lets_through(moves.list[number], slot)
    or not is_intact(shuffled(moves.table[number], row), sieve.needed)
    or is_needless(moves.table, number, row)

  move = moves.list[number]
  sources = moves.table[number]
  own = row.first_items(moves.places)
  if not sieve.intact.has(slot) { search_spec.intact_parent(sources, row, sieve.needed) }

  prove every place in move.dropped {
    if sieve.last_copies.get(place) is some(chosen) and chosen.has(slot) {
      not is_intact(shuffled(sources, row), sieve.needed)
    }
  } by {
    prove is_last_copy(own, place, sieve.needed)
  }

  prove every optional in move.optional {
    if sieve.unchanged.get(optional) is some(chosen) and chosen.has(slot) {
      is_needless(moves.table, number, row)
    }
  } by {
    change = moves.optional_changes[optional]
    other = sources.with_item_at(change.to, Int(change.to))
    prove shuffled(other, row) == shuffled(sources, row)
    covered_child(moves.table[..number], other, moves.places, row)
  }
}

pub proof fn intact_without_padding(row: [u8], places: Size, needed: u8) {
  require places <= row.size, every place in places..row.size { row[place] == 0 }
  claim if is_intact(row, needed) { is_intact(row.first_items(places), needed) }
}

spec fn are_columns_of(columns: [Column], parents: Batch) -> Bool {
  columns.size == parents.width() and every place, column in columns {
    every slot in 0..batch.capacity { column[slot] == parents.byte(slot, place) }
  }
}

spec fn lacks_value(columns: [Column], slot: batch.Slot, needed: u8) -> Bool {
  any value in 1..=Int(needed) {
    every column in columns { column[slot] != value }
  }
}

spec fn is_only_copy(columns: [Column], slot: batch.Slot, place: Int, needed: u8) -> Bool {
  0 <= place < columns.size
    and 1 <= columns[place][slot] <= needed
    and every other, column in columns { other == place or column[slot] != columns[place][slot] }
}

// `once` has the bit of each value that the columns have in this slot, and `twice` of each that two
// of them have.
spec fn has_bits_of(columns: [Column], slot: batch.Slot, lowest: u8, once: u8, twice: u8) -> Bool {
  every place, column in columns {
    bit = Int(column[slot]) - lowest
    if 0 <= bit < 8 {
      has_bit(once, bit) and every earlier in 0..place {
        columns[earlier][slot] != column[slot] or has_bit(twice, bit)
      }
    }
  }
}

proof fn missing_bit(
  columns: [Column],
  slot: batch.Slot,
  lowest: u8,
  needed: u8,
  all: u8,
  once: u8,
  twice: u8,
) {
  spec count = min(Int(needed) - lowest + 1, 8)

  require 1 <= lowest <= needed,
    all == (1 << count) - 1,
    has_bits_of(columns, slot, lowest, once, twice)

  claim once & all == all or lacks_value(columns, slot, needed)

  if once & all != all {
    bit = masks.first_set_bit(u64(all & ~once))
    prove every column in columns { column[slot] != lowest + bit }
  }
}

proof fn single_bit(
  columns: [Column],
  slot: batch.Slot,
  place: Int,
  lowest: u8,
  needed: u8,
  all: u8,
  once: u8,
  twice: u8,
) {
  spec count = min(Int(needed) - lowest + 1, 8)

  require 1 <= lowest <= needed,
    all == (1 << count) - 1,
    has_bits_of(columns, slot, lowest, once, twice)
  require 0 <= place < columns.size

  claim bit_of(columns[place][slot], lowest) & (all & ~twice) == 0
    or is_only_copy(columns, slot, place, needed)

  value = columns[place][slot]
  if bit_of(value, lowest) & (all & ~twice) != 0 {
    prove value -% lowest < count and not has_bit(twice, Int(value -% lowest))
  }
}

proof fn one_more_round(before: Sieve, after: Sieve, parents: Batch, places: Size) {
  spec columns = before.columns

  require places <= columns.size,
    are_columns_of(columns, parents),
    before.describes_copies(parents, places)
  require after.needed == before.needed, after.last_copies.size == before.last_copies.size <= places
  require every slot in 0..batch.capacity {
    if after.intact.has(slot) {
      before.intact.has(slot)
    } else {
      not before.intact.has(slot) or lacks_value(columns[..places], slot, before.needed)
    }
  }

  require every place, chosen in after.last_copies {
    every slot in 0..batch.capacity {
      if chosen.has(slot) {
        before.last_copies[place].has(slot)
          or is_only_copy(columns[..places], slot, place, before.needed)
      }
    }
  }

  claim after.describes_copies(parents, places)

  prove every slot in 0..batch.capacity {
    row = parents.row_at(slot).first_items(places)
    row.size == places and every place in 0..places { row[place] == columns[..places][place][slot] }
  }
}
