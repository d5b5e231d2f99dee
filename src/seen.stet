// A set of arrangements, which numbers them in the order that they were added.
import ./batch { Batch, Slot }

// With this many, a hash of 32 bits still has enough for a table that's half empty.
pub const max_size = 1_000_000_000

const empty: u64 = 0
const initial_bits = 10

type TableBits = Int where 1 <= it <= 32

// `table` is a hash table with open addressing. An entry has a hash in its top half, and an
// arrangement's index plus one in its bottom half. So the table can grow without reading any
// arrangement, and a lookup seldom reads a wrong one. Equal hashes never count as a match by
// themselves, or the search could skip an arrangement and miss a shorter answer.
pub type Seen { row_size: Size, rows: List<u8>, count: Size, table: List<u64>, bits: TableBits }

// The start gets index 0.
pub fn Seen.new(start: [u8]) -> Seen {
  var seen = Seen {
    row_size: start.size,
    rows: [],
    count: 0,
    table: List.filled(1 << initial_bits, empty),
    bits: initial_bits,
  }

  var first = Batch.new(start.size)
  first.push(start)
  seen.add_all(first, (_, _) => {})
  seen
}

// Returns about how much memory each arrangement takes.
pub fn bytes_each(row_size: Size) -> Int { row_size + 32 }

pub fn Seen.size(self) -> Size { @count }

pub fn Seen.row(self, index: Size) -> [u8] { @rows[index * @row_size..(index + 1) * @row_size] }

// Returns the index of this arrangement.
pub fn Seen.find(self, row: [u8]) -> Size? {
  hash = batch.hash_of(row)
  var at = home(hash, @bits)
  while @table[at] != empty {
    index = Int(u32.wrap(@table[at])) - 1
    if @table[at] >> 32 == hash and @row(index) == row { return index }
    at = (at + 1) & (@table.size - 1)
  }

  none
}

// Adds the children that haven't been seen, and visits each child's slot with its index.
pub inline fn Seen.add_all(edit self, children: Batch, visit: fn(Slot, Size)) {
  if 2 * (@count + children.size) > @table.size { @grow() }

  // The table is far larger than the cache, so all of its lines are asked for before any is needed.
  var hashes = [u32(0); batch.capacity]
  for slot in 0..children.size {
    hashes[slot] = children.hash(slot)
    @table.prefetch(home(hashes[slot], @bits))
  }

  for slot in 0..children.size { visit(slot, @add(children, slot, hashes[slot])) }
}

inline fn Seen.add(edit self, children: Batch, slot: Slot, hash: u32) -> Size {
  var at = home(hash, @bits)
  while @table[at] != empty {
    index = Int(u32.wrap(@table[at])) - 1
    if @table[at] >> 32 == hash and children.has_row(slot, @row(index)) { return index }
    at = (at + 1) & (@table.size - 1)
  }

  children.append_row(slot, edit @rows)
  @count += 1
  @table[at] = (u64(hash) << 32) | u64(u32(@count))
  @count - 1
}

// An entry's home comes from the top of its hash, so both tables are gone through in order.
fn Seen.grow(edit self) {
  @bits += 1
  var larger = List.filled(1 << @bits, empty)
  for entry in @table {
    if entry == empty { continue }
    var at = home(u32(entry >> 32), @bits)
    while larger[at] != empty { at = (at + 1) & (larger.size - 1) }
    larger[at] = entry
  }

  @table = larger
}

inline fn home(hash: u32, bits: TableBits) -> Size { hash >> (32 - bits) }
