part of pairs

// The batches have the children of the row by this many moves, in order.
spec fn are_children(batches: [Batch], table: [[Int?]], count: Int, row: [u8]) -> Bool {
  count <= table.size and every position, each in batches {
    first = position * batch.capacity
    each.width() == row.size
      and each.size == (count - first).clamp(0, batch.capacity)
      and every slot in 0..each.size { each.row_at(slot) == shuffled(table[first + slot], row) }
  }
}

spec fn is_one_move_from(start: [u8], row: [u8], table: [[Int?]]) -> Bool {
  row == start or any sources in table { row == shuffled(sources, start) }
}

// Each row is what its first move and then the second make of the start.
spec fn are_pairs(rows: [[u8]], firsts: [Int], second: Int, table: [[Int?]], start: [u8]) -> Bool {
  0 <= second < table.size and rows.size == firsts.size and every position, first in firsts {
    0 <= first < table.size
      and rows[position] == shuffled(table[second], shuffled(table[first], start))
  }
}

pub proof fn one_after_another(first: [Int?], second: [Int?], row: [u8]) {
  claim shuffled(second, shuffled(first, row)) == shuffled(combined(first, second), row)
}

// What moves do to bytes that are all different, they do to any.
proof fn is_a_repeat(moves: Moves, start: [u8], first: Int, second: Int) {
  spec table = moves.table

  require start.size == moves.row_size,
    every at, byte in start {
      byte == if at < moves.places { at + 1 } else { 0 }
    }

  require 0 <= first < table.size, 0 <= second < table.size
  require is_one_move_from(start, shuffled(table[second], shuffled(table[first], start)), table)

  claim is_repeat(table, moves.places, first, second)

  both = combined(table[first], table[second])
  one_after_another(table[first], table[second], start)
  prove every sources in table {
    sources.size == start.size
      and every source in sources { source is none or 0 <= (source else 0) < moves.places }
  }

  prove every sources in table {
    if shuffled(sources, start) == shuffled(both, start) { sources == both }
  }
}

spec fn Sequels.only_adds(self, before: Sequels, seconds: [u32], start: Int, end: Int) -> Bool {
  every second in 0..@slots.size {
    every slot in 0..batch.capacity {
      if @has(second, slot) {
        before.has(second, slot) or (start <= slot < end and seconds.has(second))
      }
    }
  }
}
