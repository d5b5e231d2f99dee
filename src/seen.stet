// A set of arrangements, which numbers them in the order that they were added.
import ./batch { Batch, Slot, chunk_size }

const empty: u32 = 0
const initial_bits = 6

// The table is far larger than the cache, so its entry for a row is asked for this many rows ahead,
// and the row that the entry points to half as many.
const lookahead = 16

type TableBits = Int where 1 <= it <= 31

// Rows that may or may not be new, laid end to end, and the hash of each.
pub type Candidates { rows: List<u8> = [], hashes: List<u32> = [] }

pub fn Candidates.new() -> Candidates { Candidates {} }

pub inline fn Candidates.size(self) -> Size { @hashes.size }

pub inline fn Candidates.clear(edit self) {
  @rows.clear()
  @hashes.clear()
}

pub fn Candidates.push(edit self, row: [u8]) {
  @rows.extend(row)
  @hashes.push(u32.wrap(batch.hash_of(row)))
}

// `hash` is the batch's hash of that slot.
pub inline fn Candidates.push_from(edit self, children: Batch, slot: Slot, hash: u64) {
  children.append_row(slot, edit @rows)
  @hashes.push(u32.wrap(hash))
}

pub inline fn Candidates.push_all(edit self, children: Batch) {
  var hashes = [u64(0); batch.capacity]
  children.hash_all(edit hashes)
  for slot in 0..children.size { @push_from(children, slot, hashes[slot]) }
}

// `table` is a hash table with open addressing. An entry has an arrangement's index plus one in its
// low `bits`, and part of the hash in the rest, so a lookup seldom reads a wrong arrangement. Equal
// hashes never count as a match by themselves, or the search could skip an arrangement and miss a
// shorter answer.
pub type Seen { row_size: Size, rows: List<u8>, count: Size, table: List<u32>, bits: TableBits }

pub fn Seen.new(row_size: Size) -> Seen {
  require row_size % chunk_size == 0

  Seen {
    row_size,
    rows: [],
    count: 0,
    table: List.filled(1 << initial_bits, empty),
    bits: initial_bits,
  }
}

pub inline fn Seen.size(self) -> Size { @count }

pub inline fn Seen.row(self, index: Size) -> [u8] { @rows.chunk(index, @row_size) }

// Returns the index of this arrangement.
pub fn Seen.find(self, row: [u8]) -> Size? {
  entry = @table[@look_up(row, u32.wrap(batch.hash_of(row)))]
  if entry == empty { none } else { index_in(entry, @bits) }
}

// Adds a row if it's new.
pub fn Seen.add(edit self, row: [u8]) {
  var only = Candidates.new()
  only.push(row)
  @add_all(only, (_, _, _) => {})
}

// Adds the candidates that haven't been seen. It visits each with its position, its index and
// whether it was new.
pub inline fn Seen.add_all(edit self, candidates: Candidates, visit: fn(Size, Size, Bool)) {
  @reserve(@count + candidates.size())

  // Most puzzles fit in one chunk, and their loops are much shorter if that's a constant.
  if @row_size == chunk_size {
    @add_rows(candidates, chunk_size, visit)
  } else {
    @add_rows(candidates, @row_size, visit)
  }
}

inline fn Seen.add_rows(
  edit self,
  candidates: Candidates,
  size: Size,
  visit: fn(Size, Size, Bool),
) {
  hashes = candidates.hashes
  for hash in hashes.first_items(lookahead) { @table.prefetch(home(hash, @bits)) }

  for position, hash in hashes {
    if hashes.get(position + lookahead) is some(later) {
      @table.prefetch(home(later, @bits))
      entry = @table[home(hashes[position + lookahead / 2], @bits)]
      @rows.prefetch(index_in(entry, @bits) * size)
    }

    row = candidates.rows.chunk(position, size)
    at = @look_up(row, hash)
    if @table[at] == empty {
      @rows.extend(row)
      @count += 1
      @table[at] = entry_for(hash, @count - 1, @bits)
      visit(position, @count - 1, true)
    } else {
      visit(position, index_in(@table[at], @bits), false)
    }
  }
}

// Returns where in the table the row is, or else the empty place where it belongs.
inline fn Seen.look_up(self, row: [u8], hash: u32) -> Size {
  var at = home(hash, @bits)
  loop {
    entry = @table[at]
    if entry == empty { return at }
    if (entry ^ (hash <<% @bits)) >> @bits == 0 {
      if is_same(@rows.chunk(index_in(entry, @bits), row.size), row) { return at }
    }

    at = (at + 1) & (@table.size - 1)
  }
}

inline fn is_same(a: [u8], b: [u8]) -> Bool {
  var difference: u64 = 0
  for at in 0..b.size by chunk_size {
    difference |= a.load_le64(at) ^ b.load_le64(at)
    difference |= a.load_le64(at + 8) ^ b.load_le64(at + 8)
  }

  difference == 0
}

// Makes the table large enough for this many arrangements in all.
pub fn Seen.reserve(edit self, total: Size) {
  if 3 * total <= 2 * @table.size { return }

  @bits = u64(3 * total / 2).bit_width()
  @table = List.filled(1 << @bits, empty)
  var hashes = [u32(0); 4 * lookahead]
  for first in 0..@count by hashes.size {
    count = min(hashes.size, @count - first)
    for i in 0..count {
      hashes[i] = u32.wrap(batch.hash_of(@row(first + i)))
      @table.prefetch(home(hashes[i], @bits))
    }

    for i in 0..count {
      var at = home(hashes[i], @bits)
      while @table[at] != empty { at = (at + 1) & (@table.size - 1) }
      @table[at] = entry_for(hashes[i], first + i, @bits)
    }
  }
}

inline fn home(hash: u32, bits: TableBits) -> Size { hash >> (32 - bits) }

inline fn entry_for(hash: u32, index: Size, bits: TableBits) -> u32 {
  (hash <<% bits) | u32(index + 1)
}

inline fn index_in(entry: u32, bits: TableBits) -> Int { Int(entry & ((u32(1) << bits) - 1)) - 1 }
