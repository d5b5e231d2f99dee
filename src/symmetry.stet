// Rows that can trade places without changing the puzzle's moves, as with `allow zip * *`. If the
// labels that start in them trade too, the start stays the same. So each level falls into families
// of arrangements that only differ in the order of those rows, and it can be counted by looking at
// just one of each.
//
// Each row gets a signature that doesn't depend on that order, and the rows are sorted by it.
import ./batch { Batch, Column, Selection }
import ./moves { Change, Moves, nowhere, tracked_places }
import ./packed { Packed }

// With fewer rows it doesn't pay, and with more there are too many ties between their signatures.
const min_rows = 3
const max_rows = 4

// A vector can look up values below this in a table.
const value_count = 64

type Table = [u8; value_count]

pub type Symmetry {
  // The first place of each row, and the value that starts there. The row's other values follow it.
  rows: List<AlikeRow>,
  width: Size,
  places: Size,

  // For each value, the position in `rows` of the one that it starts in, or else `max_rows`.
  owners: Table,

  // For each place, the same for the row that it's in, and a random number for each value there.
  holders: List<u8>,
  weights: List<Table>,
}

data AlikeRow { place: Size, value: u8 }

// Returns the symmetry of the most rows, if there's one. The search doesn't know how wide the
// puzzle's rows are, so it tries each width.
pub fn Symmetry.find(problem: Packed, moves: Moves) -> Symmetry? {
  places = moves.places
  is_tracked = places <= tracked_places or not moves.can_lose_bytes
  if not is_tracked or problem.start.any(value => value >= value_count) { return none }

  known = Set.of(moves.list.map(move => move.changes))
  var best = List<AlikeRow>(), best_width = 0
  for width in 2..=places / min_rows {
    if places % width != 0 { continue }
    rows = alike_rows(problem, width, places, known)
    if rows.size >= max(best.size, min_rows) { (best, best_width) = (rows, width) }
  }

  if best.is_empty() { none } else { Symmetry.new(best, best_width, places) }
}

// Returns the first row whose values are all needed and nowhere else, and others like it that can
// trade with it. Any order of the rows can be made from those trades.
fn alike_rows(
  problem: Packed,
  width: Size,
  places: Size,
  known: Set<List<Change>>,
) -> List<AlikeRow> {
  var rows = List<AlikeRow>()
  for place in 0..places by width {
    is_own = problem.start[place..place + width].all(value => {
      1 <= value <= problem.needed and problem.start.count(other => other == value) == 1
    })

    if not is_own or rows.size == max_rows { continue }
    if rows.is_empty()
        or known.all(changes => known.has(traded(changes, rows[0].place, place, width))) {
      rows.push(AlikeRow { place, value: problem.start[place] })
    }
  }

  rows
}

// Returns the same move, with the rows that start at these two places in each other's parts.
fn traded(changes: [Change], first: Size, second: Size, width: Size) -> List<Change> {
  changes
    .map(change => Change {
      to: traded_place(change.to, first, second, width),
      from: if change.from == nowhere {
        nowhere
      } else {
        traded_place(change.from, first, second, width)
      },
    })
    .sorted_by(change => change.to)
}

fn traded_place(place: u32, first: Size, second: Size, width: Size) -> u32 {
  if first <= place < first + width { return u32(place - first + second) }
  if second <= place < second + width { u32(place - second + first) } else { place }
}

fn Symmetry.new(rows: [AlikeRow], width: Size, places: Size) -> Symmetry {
  var owners: Table = [max_rows; value_count]
  for number, row in rows { owners[row.value..row.value + width].fill(u8(number)) }

  var holders = List.filled(places, u8(max_rows))
  for number, row in rows { holders[row.place..row.place + width].fill(u8(number)) }

  // Of a place or a value in one of the rows, only its lane counts, and whether the rows are the
  // same.
  weights = List.filled_by(places, place => {
    holder = holders[place]
    where_kind = if holder == max_rows { places + place } else { place - rows[holder].place }
    var table: Table = [0; value_count]
    for value, owner in owners {
      kind = if owner == max_rows {
        2 * value_count + value
      } else {
        2 * (value - rows[owner].value) + Int(owner == holder)
      }

      table[value] = scramble(where_kind * 256 + kind)
    }

    table
  })

  Symmetry { rows, width, places, owners, holders, weights }
}

fn scramble(number: Int) -> u8 {
  mixed = u64(number + 1) *% 0x9e37_79b9_7f4a_7c15
  u8(((mixed ^ (mixed >> 32)) *% 0xc2b2_ae3d_27d4_eb4f) >> 56)
}

// Returns the number of orders of the rows, which is the most that a family can have.
pub fn Symmetry.family_size(self) -> Int {
  var orders = 1
  for count in 2..=@rows.size { orders *= count }
  orders
}

// Replaces each arrangement by the one of its family whose signatures are in order, and returns
// those that have no tie. Their families are of full size, and the same one is always chosen for
// each. `columns` is scratch space.
pub simd fn Symmetry.sort_rows(
  self,
  edit arrangements: Batch,
  edit columns: List<Column>,
) -> Selection {
  columns.grow_to(arrangements.row_size(), [0; batch.capacity])
  arrangements.transpose(edit columns)

  signatures = @signatures(columns)
  var ranks = [[u8(0); batch.capacity]; max_rows], untied = Selection.first(arrangements.size)
  for later in 1..@rows.size {
    for earlier in 0..later {
      (a, b) = (signatures[earlier], signatures[later])
      for slot in 0..batch.capacity {
        ranks[earlier][slot] += if a[slot] > b[slot] { 1 } else { 0 }
      }

      for slot in 0..batch.capacity {
        ranks[later][slot] += if a[slot] > b[slot] { 0 } else { 1 }
      }

      untied = untied.without(Selection.where_true(slot => a[slot] == b[slot]))
    }
  }

  @relabel(ranks, edit columns)
  @move_rows(ranks, edit columns)
  arrangements.load_columns(columns)
  untied
}

// A byte for each row of each arrangement.
type PerRow = [Column; max_rows]

// Each byte adds to the signature of the row that holds it, and of the one that it started in.
inline fn Symmetry.signatures(self, columns: [Column]) -> PerRow {
  var held = [[u8(0); batch.capacity]; max_rows], owned = [[u8(0); batch.capacity]; max_rows]
  owners = @owners
  for place, holder in @holders {
    column = columns[place]
    table = @weights[place]
    var weights: Column = [0; batch.capacity]
    for slot in 0..batch.capacity {
      weights[slot] = table[column[slot] % value_count]
      owner = owners[column[slot] % value_count]
      for row in 0..max_rows {
        owned[row][slot] = owned[row][slot] +% if owner == row { weights[slot] } else { 0 }
      }
    }

    if holder < max_rows {
      edit sum = held[holder]
      for slot in 0..batch.capacity { sum[slot] = sum[slot] +% weights[slot] }
    }
  }

  for row in 0..max_rows {
    for slot in 0..batch.capacity {
      held[row][slot] = held[row][slot] +% (owned[row][slot] <<% 1)
    }
  }

  held
}

// Returns 0 if `row` is `max_rows`.
inline fn of_row(bytes: PerRow, row: u8, slot: batch.Slot) -> u8 {
  low = if row == 0 { bytes[0][slot] } else { bytes[1][slot] }
  high = if row == 2 { bytes[2][slot] } else { bytes[3][slot] }
  if row < 2 { low } else if row < max_rows { high } else { 0 }
}

// Gives each row's labels those of the row whose place it's taking.
inline fn Symmetry.relabel(self, ranks: PerRow, edit columns: [Column]) {
  var firsts = [u8(0); 16], shifts = [[u8(0); batch.capacity]; max_rows]
  for number, row in @rows { firsts[number] = row.value }
  for number, row in @rows {
    for slot in 0..batch.capacity {
      shifts[number][slot] = firsts[ranks[number][slot] % 16] -% row.value
    }
  }

  owners = @owners
  for edit column in columns[..@places] {
    for slot in 0..batch.capacity {
      column[slot] = column[slot] +% of_row(shifts, owners[column[slot] % value_count], slot)
    }
  }
}

inline fn Symmetry.move_rows(self, ranks: PerRow, edit columns: [Column]) {
  var before = [[u8(0); batch.capacity]; max_rows]
  for lane in 0..@width {
    for number, row in @rows { before[number] = columns[row.place + lane] }
    for number, row in @rows {
      edit column = columns[row.place + lane]
      rank = u8(number)
      for slot in 0..batch.capacity {
        last = if ranks[2][slot] == rank { before[2][slot] } else { before[3][slot] }
        later = if ranks[1][slot] == rank { before[1][slot] } else { last }
        column[slot] = if ranks[0][slot] == rank { before[0][slot] } else { later }
      }
    }
  }
}
