part of task

// The first `count` indexes are those of the rows, which begin at `start`, and they leave out none
// that's intact.
spec fn are_parents(
  indexes: [u32],
  count: Int,
  rows: [[u8]],
  start: Int,
  places: Size,
  needed: u8,
) -> Bool {
  0 <= count <= indexes.size
    and (every slot in 0..count { start <= indexes[slot] < start + rows.size })
    and every offset, row in rows {
      if is_intact(row.first_items(places), needed) {
        any slot in 0..count { indexes[slot] == start + offset }
      }
    }
}

spec fn are_added(
  before: [u32],
  earlier: Int,
  after: [u32],
  count: Int,
  slots: [Int],
  first: Int,
) -> Bool {
  0 <= earlier
    and count == earlier + slots.size
    and count <= after.size == before.size
    and (every at in 0..earlier { after[at] == before[at] })
    and every at, slot in slots { after[earlier + at] == first + slot }
}

proof fn more_parents(
  before: [u32],
  earlier: Int,
  after: [u32],
  count: Int,
  rows: [[u8]],
  start: Int,
  first: Int,
  end: Int,
  intact: Selection,
  places: Size,
  needed: u8,
) {
  require 0 <= start <= first <= end <= rows.size,
    are_parents(before, earlier, rows[start..first], start, places, needed)
  require are_added(before, earlier, after, count, intact.slots_before(end - first), first)
  require every slot in 0..end - first {
    intact.has(slot) or not is_intact(rows[first + slot].first_items(places), needed)
  }

  claim are_parents(after, count, rows[start..end], start, places, needed)

  slots = intact.slots_before(end - first)
  prove every at in earlier..count { after[at] == first + slots[at - earlier] }
}

spec fn is_last_move(move: u32, index: Int, steps: [u32]) -> Bool {
  move == no_move
    or (index > 0 and steps.get(index) is some(step) and move == step / batch.capacity)
}

spec fn are_steps(before: [u32], after: [u32], first: Int, count: Int, move: Int) -> Bool {
  0 <= first
    and 0 <= count
    and first + count <= after.size == before.size
    and (every at in 0..first { after[at] == before[at] })
    and every at in first..first + count { after[at] / batch.capacity == move }
}

spec fn Task.is_done_before(self, end_move: Int, children: [Child], steps: [u32]) -> Bool {
  (every child in children { @makes(child) })
    and every number in @first_move..end_move { @has_made(number, children, steps) }
}

// The move has to be made on the chosen slots, and on no other arrangement.
spec fn Task.only_needs(self, number: Int, chosen: Selection, steps: [u32]) -> Bool {
  (every slot in chosen.slots() { slot < @parents.size }) and every offset, row in @rows {
    may_skip(@shape, @needed, number, row, @start + offset, steps)
      or any slot in chosen.slots() { @parents.row_at(slot) == row }
  }
}

proof fn skips_no_answer(
  task: Task,
  moves: Moves,
  last_moves: [u32],
  steps: [u32],
  number: Int,
  chosen: Selection,
) {
  require task.shape == moves.shape(),
    are_padded(task.rows, task.shape),
    0 <= number < moves.list.size
  require last_moves.size == task.parents.size,
    task.repeats.are_true_of(moves.pairs.repeats, last_moves)
  require every slot, move in last_moves { is_last_move(move, task.indexes[slot], steps) }
  require every slot in 0..batch.capacity {
    chosen.has(slot)
      == (task.sieve.lets_through(moves.list[number], slot) and not task.repeats.has(number, slot))
  }

  claim task.only_needs(number, chosen, steps)

  prove every slot in 0..task.parents.size {
    chosen.has(slot)
      or may_skip(
        task.shape,
        task.needed,
        number,
        task.parents.row_at(slot),
        task.indexes[slot],
        steps,
      )
  } by {
    holds_back_no_answer(task.sieve, task.parents, moves, number, slot)
  }

  prove every offset, row in task.rows {
    may_skip(task.shape, task.needed, number, row, task.start + offset, steps)
      or any slot in chosen.slots() { task.parents.row_at(slot) == row }
  } by {
    search_spec.intact_parent(moves.table[number], row, task.needed)
    intact_without_padding(row, moves.places, task.needed)
    prove any slot in 0..task.parents.size { task.indexes[slot] == task.start + offset }
  }
}

proof fn one_more_move(
  task: Task,
  number: Int,
  chosen: Selection,
  made: [Child],
  more: [Child],
  steps: [u32],
) {
  require 0 <= number < task.shape.table.size,
    task.is_done_before(number, made, steps),
    task.only_needs(number, chosen, steps)
  require more.size == chosen.slots().size,
    every at, child in more {
      child.step / batch.capacity == number
        and child.row == shuffled(task.shape.table[number], task.parents.row_at(chosen.slots()[at]))
    }

  claim task.is_done_before(number + 1, made + more, steps)

  prove every at, child in more { task.makes(child) and (made + more)[made.size + at] == child }

  prove task.has_made(number, more, steps)
}
