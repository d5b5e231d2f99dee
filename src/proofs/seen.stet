part of seen

spec fn short_hash(row: [u8]) -> u32 { u32.wrap(row_hash(row)) }

spec fn first_size(items: [[u8]]) -> Int { items.first()?.size else 0 }

// The bytes are these rows, end to end.
spec fn lays_out(bytes: [u8], items: [[u8]], size: Int) -> Bool {
  size >= 0 and bytes.size == items.size * size and every index, item in items {
    (index + 1) * size <= bytes.size and bytes[index * size..(index + 1) * size] == item
  }
}

proof fn one_more_row(bytes: [u8], items: [[u8]], row: [u8], size: Int) {
  require lays_out(bytes, items, size), row.size == size
  claim lays_out(bytes + row, items + [row], size)
}

spec fn home_of(row: [u8], bits: TableBits) -> Int { short_hash(row) >> (32 - bits) }

// How many steps it is from one spot to another, going around the end of the table.
spec fn distance(size: Int, from: Int, to: Int) -> Int {
  if from <= to { to - from } else { size + to - from }
}

spec fn is_full_between(table: [u32], from: Int, to: Int) -> Bool {
  every at, entry in table {
    entry != empty or distance(table.size, from, at) >= distance(table.size, from, to)
  }
}

// Each row has an entry with no gap between there and its home, and there are no other entries.
spec fn is_table_of(table: [u32], bits: TableBits, items: [[u8]], spots: [Int]) -> Bool {
  table.size == 1 << bits
    and spots.size == items.size
    and (every index, spot in spots {
      0 <= spot < table.size
        and is_entry(table[spot], short_hash(items[index]), index, bits)
        and is_full_between(table, home_of(items[index], bits), spot)
    })
    and every entry in table { entry == empty or 0 <= index_of(entry, bits) < items.size }
}

spec fn index_of(entry: u32, bits: TableBits) -> Int { (entry & u32((1 << bits) - 1)) - 1 }

spec fn is_entry(entry: u32, hash: u32, index: Int, bits: TableBits) -> Bool {
  entry != empty and index_of(entry, bits) == index and (entry ^ (hash <<% bits)) >> bits == 0
}

proof fn entry_at(table: [u32], bits: TableBits, items: [[u8]], spots: [Int], at: Int) {
  require is_table_of(table, bits, items, spots), 0 <= at < table.size
  claim index_in(table[at], bits) == index_of(table[at], bits)
  claim every row in items { 0 <= home_of(row, bits) < table.size }
}

proof fn entries_read_back(hash: u32, index: Int, bits: TableBits) {
  require 0 <= index < (1 << bits) - 1
  claim is_entry((hash <<% bits) | u32(index + 1), hash, index, bits) by { cases bits }
}

proof fn one_more_entry(
  table: [u32],
  bits: TableBits,
  items: [[u8]],
  spots: [Int],
  row: [u8],
  at: Int,
) {
  require is_table_of(table, bits, items, spots), items.size < table.size - 1
  require 0 <= at < table.size, table[at] == empty, is_full_between(table, home_of(row, bits), at)

  spec entry = (short_hash(row) <<% bits) | u32(items.size + 1)
  claim is_table_of(table.with_item_at(at, entry), bits, items + [row], spots + [at])

  entries_read_back(short_hash(row), items.size, bits)
}
