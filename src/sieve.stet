// Picks out, for each move, the arrangements of a batch that it's worth making on.
//
// The batch is turned on its side, so that a vector holds one place of 32 arrangements. Each fact
// about them then takes a few instructions, and comes out as a bit for each.
import ./batch { Batch, Column, Selection }
import ./moves { Moves, PackedMove, nowhere, tracked_places }

pub type Sieve {
  // The goal needs the values from 1 to this. A move can make a zero from nothing.
  needed: u8,
  columns: List<Column>,

  // The arrangements that still have every needed value.
  pub readonly intact: Selection,

  // For each tracked place, the arrangements where it holds the only copy of a needed value.
  last_copies: List<Selection>,

  // For each optional change, the arrangements where it would have no effect.
  unchanged: List<Selection>,
}

pub fn Sieve.new(moves: Moves, needed: u8) -> Sieve {
  Sieve {
    needed,
    columns: List.filled(moves.row_size, [0; batch.capacity]),
    intact: Selection.first(0),
    last_copies: List.filled(min(moves.places, tracked_places), Selection.first(0)),
    unchanged: List.filled(moves.optional_changes.size, Selection.first(0)),
  }
}

// Where no move can lose a byte, this takes it that the arrangements are intact.
pub simd fn Sieve.load(edit self, parents: Batch, moves: Moves) {
  @intact = Selection.first(parents.size)
  if not moves.can_lose_bytes { return }

  parents.transpose(edit @columns)
  @last_copies.fill(Selection.first(0))
  for lowest in 1..Int(@needed) + 1 by 8 { @find_copies(u8(lowest), moves.places) }

  zeros: Column = [0; batch.capacity]
  for number, change in moves.optional_changes {
    before = @columns[change.to]
    after = if change.from == nowhere { zeros } else { @columns[change.from] }
    @unchanged[number] = Selection.where_true(slot => before[slot] == after[slot])
  }
}

// No move is selected for these, until the next batch is loaded.
pub inline fn Sieve.leave_out(edit self, unwanted: Selection) {
  @intact = @intact.without(unwanted)
}

// Deals with up to eight needed values, each of which gets a bit of a byte.
inline fn Sieve.find_copies(edit self, lowest: u8, places: Size) {
  count = min(Int(@needed) - lowest + 1, 8)
  all = u8((1 << count) - 1)
  var once: Column = [0; batch.capacity], twice: Column = [0; batch.capacity]
  for column in @columns[..places] {
    for slot in 0..batch.capacity {
      bit = bit_of(column[slot], lowest)
      twice[slot] |= once[slot] & bit
      once[slot] |= bit
    }
  }

  @intact = @intact.only(Selection.where_true(slot => once[slot] & all == all))
  for slot in 0..batch.capacity { once[slot] = all & ~twice[slot] }
  for place, edit last in @last_copies {
    column = @columns[place]
    last = last.plus(Selection.where_true(slot => bit_of(column[slot], lowest) & once[slot] != 0))
  }
}

inline fn bit_of(value: u8, lowest: u8) -> u8 {
  bits: [u8; 16] = [1, 2, 4, 8, 16, 32, 64, 128, 0, 0, 0, 0, 0, 0, 0, 0]
  bits[Int(min(value -% lowest, 8))]
}

// Returns the intact arrangements from which the move neither drops the last copy of a needed value
// nor repeats an earlier move, apart from those in `unless`.
pub inline fn Sieve.select(self, move: PackedMove, unless: Selection) -> Selection {
  var chosen = @intact.without(unless)
  if chosen.is_empty() { return chosen }

  for place in move.dropped { chosen = chosen.without(@last_copies[place]) }
  for number in move.optional { chosen = chosen.without(@unchanged[number]) }
  chosen
}
