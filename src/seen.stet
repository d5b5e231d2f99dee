// A set of arrangements, which numbers them in the order that they were added.
part proofs/seen

import ./batch { Batch, Slot, chunk_size, row_hash }

const empty: u32 = 0
const initial_bits = 6

// The table is far larger than the cache, so its entry for a row is asked for this many rows ahead,
// and the row that the entry points to half as many.
const lookahead = 16

type TableBits = Int where 1 <= it <= 31

// Rows that may or may not be new, laid end to end, and the hash of each.
pub type Candidates {
  rows: List<u8> = [],
  hashes: List<u32> = [],
  pub readonly items: ProofOnly<List<List<u8>>> = proof_only([]),
}
  claim @hashes.size == @items.size
    and every position, item in @items { @hashes[position] == short_hash(item) }
  claim lays_out(@rows, @items, first_size(@items)) and have_size(@items, first_size(@items))

pub spec fn have_size(items: [[u8]], size: Int) -> Bool {
  every item in items { item.size == size }
}

pub fn Candidates.new() -> Candidates {
  claim result.items.is_empty()

  Candidates {}
}

pub inline fn Candidates.size(self) -> Size { @hashes.size }

pub inline fn Candidates.clear(edit self) {
  claim @items.is_empty()

  @rows.clear()
  @hashes.clear()
  @items = proof_only([])
}

pub fn Candidates.push(edit self, row: [u8]) {
  require @rows.size == @hashes.size * row.size
  claim @items == old @items + [row]

  @rows.extend(row)
  @hashes.push(u32.wrap(batch.hash_of(row)))
  @items = proof_only(@items + [row])
}

pub inline fn Candidates.push_from(edit self, children: Batch, slot: Slot, hash: u64) {
  require @rows.size == @hashes.size * children.row_size()
  proved require hash == row_hash(children.row_at(slot))
  claim @items == old @items + [children.row_at(slot)]

  children.append_row(slot, edit @rows)
  @hashes.push(u32.wrap(hash))
  @items = proof_only(@items + [children.row_at(slot)])
}

pub inline fn Candidates.push_all(edit self, children: Batch) {
  claim @items.size == old @items.size + children.size and (old @items).is_prefix_of(@items)
  claim every slot in 0..children.size { @items[old @items.size + slot] == children.row_at(slot) }

  var hashes = [u64(0); batch.capacity]
  children.hash_all(edit hashes)
  for slot in 0..children.size {
    invariant @items.size == old @items.size + slot and (old @items).is_prefix_of(@items)

    @push_from(children, slot, hashes[slot])
  }
}

// `table` is a hash table with open addressing. An entry has an arrangement's index plus one in its
// low `bits`, and part of the hash in the rest, so a lookup seldom reads a wrong arrangement. Equal
// hashes never count as a match by themselves, or the search could skip an arrangement and miss a
// shorter answer.
pub type Seen {
  pub readonly row_size: Size,
  rows: List<u8>,
  count: Size,
  table: List<u32>,
  bits: TableBits,

  // The arrangements, and where in the table each one's entry is.
  pub readonly items: ProofOnly<List<List<u8>>>,
  spots: ProofOnly<List<Size>>,
}
  claim @row_size % chunk_size == 0 and @count == @items.size and lays_out(@rows, @items, @row_size)
  claim have_size(@items, @row_size) and are_distinct(@items)
  claim 3 * @count <= 2 * @table.size and is_table_of(@table, @bits, @items, @spots)

pub spec fn are_distinct(items: [[u8]]) -> Bool {
  every later in 0..items.size {
    every earlier in 0..later { items[earlier] != items[later] }
  }
}

pub fn Seen.new(row_size: Size) -> Seen {
  require row_size % chunk_size == 0
  claim result.row_size == row_size and result.items.is_empty()

  Seen {
    row_size,
    rows: [],
    count: 0,
    table: List.filled(1 << initial_bits, empty),
    bits: initial_bits,
    items: proof_only([]),
    spots: proof_only([]),
  }
}

pub inline fn Seen.size(self) -> Size {
  claim result == @items.size

  @count
}

pub inline fn Seen.row(self, index: Size) -> [u8] {
  claim if index < @items.size { result == @items[index] }

  @rows.chunk(index, @row_size)
}

// Returns the index of this arrangement.
pub fn Seen.find(self, row: [u8]) -> Size? {
  require row.size == @row_size
  claim if result is some(index) { @items.get(index) == row } else { not @items.has(row) }

  entry = @table[@look_up(row, u32.wrap(batch.hash_of(row)))]
  if entry == empty { none } else { index_in(entry, @bits) }
}

// Adds a row if it's new.
pub fn Seen.add(edit self, row: [u8]) {
  require row.size == @row_size
  claim @row_size == old @row_size and adds(old @items, [row], @items)

  var only = Candidates.new()
  only.push(row)
  @add_all(only, (_, _, _) => {})
}

// Adds the candidates that haven't been seen. It visits each with its position, its index and
// whether it was new.
pub inline fn Seen.add_all(edit self, candidates: Candidates, visit: fn(Size, Size, Bool)) {
  require candidates.rows.size == candidates.size() * @row_size
  claim @row_size == old @row_size and adds(old @items, candidates.items, @items)

  prove candidates.items.is_empty() or first_size(candidates.items) == @row_size
  @reserve(@count + candidates.size())

  // Most puzzles fit in one chunk, and their loops are much shorter if that's a constant.
  if @row_size == chunk_size {
    @add_rows(candidates, chunk_size, visit)
  } else {
    @add_rows(candidates, @row_size, visit)
  }
}

// `after` is `before` and then those of the candidates that it lacks.
pub spec fn adds(before: [[u8]], candidates: [[u8]], after: [[u8]]) -> Bool {
  before.is_prefix_of(after)
    and (every row in candidates { after.has(row) })
    and every index in before.size..after.size { candidates.has(after[index]) }
}

inline fn Seen.add_rows(
  edit self,
  candidates: Candidates,
  size: Size,
  visit: fn(Size, Size, Bool),
) {
  proved require size == @row_size and have_size(candidates.items, size)
  proved require 3 * (@count + candidates.items.size) <= 2 * @table.size
  claim @row_size == old @row_size and adds(old @items, candidates.items, @items)

  hashes = candidates.hashes
  for hash in hashes.first_items(lookahead) { @table.prefetch(home(hash, @bits)) }

  for position, hash in hashes {
    invariant @row_size == size
      and @table.size == old @table.size
      and @count <= old @count + position
    invariant adds(old @items, candidates.items[..position], @items)

    if hashes.get(position + lookahead) is some(later) {
      @table.prefetch(home(later, @bits))
      entry = @table[home(hashes[position + lookahead / 2], @bits)]
      @rows.prefetch(index_in(entry, @bits) * size)
    }

    row = candidates.rows.chunk(position, size)
    prove row == candidates.items[position]
    prove candidates.items[..position + 1] == candidates.items[..position] + [row]
    at = @look_up(row, hash)
    if @table[at] == empty {
      proof {
        one_more_row(@rows, @items, row, size)
        one_more_entry(@table, @bits, @items, @spots, row, at)
      }

      @rows.extend(row)
      @table[at] = entry_for(hash, @count, @bits)
      @count += 1
      (@items, @spots) = (proof_only(@items + [row]), proof_only(@spots + [at]))
      visit(position, @count - 1, true)
    } else {
      visit(position, index_in(@table[at], @bits), false)
    }
  }
}

// Returns where in the table the row is, or else the empty place where it belongs.
inline fn Seen.look_up(self, row: [u8], hash: u32) -> Size {
  proved require row.size == @row_size and hash == short_hash(row)
  claim result < @table.size and is_full_between(@table, home_of(row, @bits), result)
  claim if @table[result] == empty {
    not @items.has(row)
  } else {
    @items.get(index_in(@table[result], @bits)) == row
  }

  var at = home(hash, @bits)
  spec first = at
  loop {
    invariant at < @table.size and is_full_between(@table, first, at)
    invariant every index, item in @items {
      item != row or distance(@table.size, first, at) <= distance(@table.size, first, @spots[index])
    }

    proof entry_at(@table, @bits, @items, @spots, at)
    entry = @table[at]
    if entry == empty { return at }
    if (entry ^ (hash <<% @bits)) >> @bits == 0 {
      if is_same(@rows.chunk(index_in(entry, @bits), row.size), row) { return at }
    }

    at = next_spot(at, @table, @bits)
  }
}

inline fn next_spot(at: Size, table: [u32], _bits: TableBits) -> Size {
  proved require table.size == 1 << _bits and at < table.size
  claim result == if at + 1 == table.size { 0 } else { at + 1 }

  (at + 1) & (table.size - 1)
}

inline fn is_same(a: [u8], b: [u8]) -> Bool {
  proved require a.size == b.size and b.size % chunk_size == 0
  claim result == (a == b)

  var difference: u64 = 0
  for at in 0..b.size by chunk_size {
    invariant at % chunk_size == 0 and (difference == 0) == (a[..at] == b[..at])

    difference |= a.load_le64(at) ^ b.load_le64(at)
    difference |= a.load_le64(at + 8) ^ b.load_le64(at + 8)
  }

  difference == 0
}

// Makes the table large enough for this many arrangements in all.
pub fn Seen.reserve(edit self, total: Size) {
  claim @items == old @items and @row_size == old @row_size and 3 * total <= 2 * @table.size

  if 3 * total <= 2 * @table.size { return }

  @bits = u64(3 * total / 2).bit_width()
  @table = List.filled(1 << @bits, empty)
  prove 3 * total <= 2 * @table.size
  var hashes = [u32(0); 4 * lookahead]
  spec var spots = List<Size>()
  for first in 0..@count by hashes.size {
    invariant first <= @count and is_table_of(@table, @bits, @items[..first], spots)

    count = min(hashes.size, @count - first)
    for i in 0..count {
      invariant every done in 0..i { hashes[done] == short_hash(@items[first + done]) }

      hashes[i] = u32.wrap(batch.hash_of(@rows.chunk(first + i, @row_size)))
      @table.prefetch(home(hashes[i], @bits))
    }

    for i in 0..count {
      invariant is_table_of(@table, @bits, @items[..first + i], spots)

      var at = home(hashes[i], @bits)
      while @table[at] != empty {
        invariant at < @table.size
          and is_full_between(@table, home_of(@items[first + i], @bits), at)

        at = next_spot(at, @table, @bits)
      }

      proof one_more_entry(@table, @bits, @items[..first + i], spots, @items[first + i], at)
      @table[at] = entry_for(hashes[i], first + i, @bits)
      spec spots = spots + [at]
    }
  }

  @spots = proof_only(spots)
}

inline fn home(hash: u32, bits: TableBits) -> Size { hash >> (32 - bits) }

inline fn entry_for(hash: u32, index: Size, bits: TableBits) -> u32 {
  (hash <<% bits) | u32(index + 1)
}

inline fn index_in(entry: u32, bits: TableBits) -> Int { Int(entry & ((u32(1) << bits) - 1)) - 1 }
