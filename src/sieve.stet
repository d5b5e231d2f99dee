// Picks out, for each move, the arrangements of a batch that it's worth making on.
//
// The batch is turned on its side, so that a vector holds one place of 32 arrangements. Each fact
// about them then takes a few instructions, and comes out as a bit for each.
part proofs/sieve

import ./batch { Batch, Column, Selection, byte_from, shuffled }
import ./moves { Change, Moves, PackedMove, covered_child, nowhere, tracked_places }
import ./search_spec { is_intact, is_needless, is_padded }

pub type Sieve {
  // The goal needs the values from 1 to this. A move can make a zero from nothing.
  pub readonly needed: u8,
  columns: List<Column>,

  // The arrangements that still have every needed value.
  pub readonly intact: Selection,

  // For each tracked place, the arrangements where it holds the only copy of a needed value.
  last_copies: List<Selection>,

  // For each optional change, the arrangements where it would have no effect.
  unchanged: List<Selection>,
}

pub fn Sieve.new(moves: Moves, needed: u8) -> Sieve {
  claim every parents: Batch {
    if parents.size == 0 {
      result.describes(parents, moves.places, moves.optional_changes)
    }
  }

  claim result.needed == needed
    and result.suits(moves.can_lose_bytes, moves.places, moves.optional_changes)

  Sieve {
    needed,
    columns: List.filled(moves.row_size, [0; batch.capacity]),
    intact: Selection.first(0),
    last_copies: List.filled(min(moves.places, tracked_places), Selection.first(0)),
    unchanged: List.filled(moves.optional_changes.size, Selection.first(0)),
  }
}

// Where no move can lose a byte, this takes it that the arrangements are intact.
pub simd fn Sieve.load(edit self, parents: Batch, moves: Moves) {
  claim @needed == old @needed
  claim if (old self).suits(moves.can_lose_bytes, moves.places, moves.optional_changes) {
    @suits(moves.can_lose_bytes, moves.places, moves.optional_changes)
      and @describes(parents, moves.places, moves.optional_changes)
  }

  @intact = Selection.first(parents.size)
  if not moves.can_lose_bytes { return }

  parents.transpose(edit @columns)
  @last_copies.fill(Selection.first(0))
  for lowest in 1..Int(@needed) + 1 by 8 {
    spec before = self
    @find_copies(u8(lowest), moves.places)
    proof if before.last_copies.size <= moves.places {
      one_more_round(before, self, parents, moves.places)
    }
  }

  zeros: Column = [0; batch.capacity]
  for number, change in moves.optional_changes {
    invariant every done in 0..number {
      every slot in 0..batch.capacity {
        if @unchanged[done].has(slot) {
          has_no_effect(moves.optional_changes[done], parents.row_at(slot))
        }
      }
    }

    before = @columns[change.to]
    after = if change.from == nowhere { zeros } else { @columns[change.from] }
    @unchanged[number] = Selection.where_true(slot => before[slot] == after[slot])
  }
}

// No move is selected for these, until the next batch is loaded.
pub inline fn Sieve.leave_out(edit self, unwanted: Selection) {
  @intact = @intact.without(unwanted)
}

// Deals with up to eight needed values, each of which gets a bit of a byte.
inline fn Sieve.find_copies(edit self, lowest: u8, places: Size) {
  proved require 1 <= lowest <= @needed
  claim @needed == old @needed and @columns == old @columns and @unchanged == old @unchanged
  claim @last_copies.size == old @last_copies.size and places <= @columns.size
  claim every slot in 0..batch.capacity {
    if @intact.has(slot) {
      (old @intact).has(slot)
    } else {
      not (old @intact).has(slot) or lacks_value(@columns[..places], slot, @needed)
    }
  }

  claim every place in 0..min(@last_copies.size, places) {
    every slot in 0..batch.capacity {
      if @last_copies[place].has(slot) {
        (old @last_copies)[place].has(slot)
          or is_only_copy(@columns[..places], slot, place, @needed)
      }
    }
  }

  count = min(Int(@needed) - lowest + 1, 8)
  all = u8((1 << count) - 1)
  var once: Column = [0; batch.capacity], twice: Column = [0; batch.capacity]
  for done, column in @columns[..places] {
    invariant every slot in 0..batch.capacity {
      has_bits_of(@columns[..done], slot, lowest, once[slot], twice[slot])
    }

    for slot in 0..batch.capacity {
      bit = bit_of(column[slot], lowest)
      twice[slot] |= once[slot] & bit
      once[slot] |= bit
    }
  }

  prove every slot in 0..batch.capacity {
    once[slot] & all == all or lacks_value(@columns[..places], slot, @needed)
  } by {
    missing_bit(@columns[..places], slot, lowest, @needed, all, once[slot], twice[slot])
  }

  prove every place in 0..places {
    every slot in 0..batch.capacity {
      bit_of(@columns[place][slot], lowest) & (all & ~twice[slot]) == 0
        or is_only_copy(@columns[..places], slot, place, @needed)
    }
  } by {
    single_bit(@columns[..places], slot, place, lowest, @needed, all, once[slot], twice[slot])
  }

  @intact = @intact.only(Selection.where_true(slot => once[slot] & all == all))
  for slot in 0..batch.capacity { once[slot] = all & ~twice[slot] }
  for place, edit last in @last_copies {
    invariant every at in 0..@last_copies.size {
      every slot in 0..batch.capacity {
        if @last_copies[at].has(slot) {
          (old @last_copies)[at].has(slot)
            or at >= places
            or is_only_copy(@columns[..places], slot, at, @needed)
        }
      }
    }

    column = @columns[place]
    last = last.plus(Selection.where_true(slot => bit_of(column[slot], lowest) & once[slot] != 0))
  }
}

inline fn bit_of(value: u8, lowest: u8) -> u8 {
  claim result == if value -% lowest < 8 { 1 << Int(value -% lowest) } else { 0 }

  bits: [u8; 16] = [1, 2, 4, 8, 16, 32, 64, 128, 0, 0, 0, 0, 0, 0, 0, 0]
  bits[Int(min(value -% lowest, 8))]
}

// Returns the intact arrangements from which the move neither drops the last copy of a needed value
// nor repeats an earlier move, apart from those in `unless`.
pub inline fn Sieve.select(self, move: PackedMove, unless: Selection) -> Selection {
  claim every slot in 0..batch.capacity {
    result.has(slot) == (@lets_through(move, slot) and not unless.has(slot))
  }

  var chosen = @intact.without(unless)
  if chosen.is_empty() { return chosen }

  for place in move.dropped { chosen = chosen.without(@last_copies[place]) }
  for number in move.optional { chosen = chosen.without(@unchanged[number]) }
  chosen
}

// It was made for moves like these. If they can't lose a byte, it never learns anything.
pub spec fn Sieve.suits(
  self,
  can_lose_bytes: Bool,
  places: Size,
  optional_changes: [Change],
) -> Bool {
  @last_copies.size <= places
    and @unchanged.size == optional_changes.size
    and (can_lose_bytes or every slot in 0..batch.capacity {
      (every chosen in @last_copies { not chosen.has(slot) })
        and every chosen in @unchanged { not chosen.has(slot) }
    })
}

// All that it says of the batch's arrangements is so.
pub spec fn Sieve.describes(
  self,
  parents: Batch,
  places: Size,
  optional_changes: [Change],
) -> Bool {
  @describes_copies(parents, places)
    and @unchanged.size == optional_changes.size
    and every number, change in optional_changes {
      every slot in 0..batch.capacity {
        if @unchanged[number].has(slot) { has_no_effect(change, parents.row_at(slot)) }
      }
    }
}

spec fn Sieve.describes_copies(self, parents: Batch, places: Size) -> Bool {
  every slot in 0..batch.capacity {
    row = parents.row_at(slot).first_items(places)
    (if @intact.has(slot) {
      slot < parents.size
    } else {
      slot >= parents.size or not is_intact(row, @needed)
    })
      and every place, chosen in @last_copies {
        if chosen.has(slot) { is_last_copy(row, place, @needed) }
      }
  }
}

spec fn is_last_copy(row: [u8], place: Int, needed: u8) -> Bool {
  row.get(place) is some(value)
    and 1 <= value <= needed
    and every other in 0..row.size { other == place or row[other] != value }
}

spec fn has_no_effect(change: Change, row: [u8]) -> Bool {
  row.get(change.to) == if change.from == nowhere { 0 } else { byte_from(row, Int(change.from)) }
}

pub spec fn Sieve.lets_through(self, move: PackedMove, slot: Int) -> Bool {
  @intact.has(slot)
    and (every place in move.dropped {
      not (@last_copies.get(place) is some(chosen) and chosen.has(slot))
    })
    and every number in move.optional {
      not (@unchanged.get(number) is some(chosen) and chosen.has(slot))
    }
}
