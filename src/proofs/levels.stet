part of levels

// The start is this near to the goal just if an arrangement of some level is that much nearer.
pub proof fn halfway(levels: Levels, goal: [u8?], level: Int, left: Int) {
  spec rows = levels.store.rows
  spec table = levels.shape.table

  require levels.symmetry is none,
    needs_all(goal, levels.needed),
    0 <= level < levels.ends.size,
    left >= 0
  decreases level

  claim is_within(table, goal, rows[0], level + left)
    == any index in 0..levels.ends[level] { is_within(table, goal, rows[index], left) }

  if level > 0 {
    halfway(levels, goal, level - 1, left + 1)
    prove every index in 0..levels.ends[level - 1] {
      if is_within(table, goal, rows[index], left + 1) {
        any child in 0..levels.ends[level] { is_within(table, goal, rows[child], left) }
      }
    } by {
      one_move_nearer(levels, goal, level, index, left)
    }

    prove every index in 0..levels.ends[level] {
      if is_within(table, goal, rows[index], left) {
        any parent in 0..levels.ends[level - 1] { is_within(table, goal, rows[parent], left + 1) }
      }
    } by {
      search_spec.within_more(table, goal, rows[index], left, left + 1)
      prove index == 0
        or has_parent(rows, levels.ends[level - 1], table, levels.store.steps[index], rows[index])
    }
  }
}

proof fn one_move_nearer(levels: Levels, goal: [u8?], level: Int, index: Int, left: Int) {
  spec rows = levels.store.rows
  spec table = levels.shape.table

  require levels.symmetry is none,
    needs_all(goal, levels.needed),
    0 < level < levels.ends.size,
    left >= 0
  require 0 <= index < levels.ends[level - 1], is_within(table, goal, rows[index], left + 1)

  claim any child in 0..levels.ends[level] { is_within(table, goal, rows[child], left) }

  if not search_spec.meets(goal, rows[index]) {
    prove every sources in table {
      if is_within(table, goal, shuffled(sources, rows[index]), left) {
        any child in 0..levels.ends[level] { is_within(table, goal, rows[child], left) }
      }
    } by {
      search_spec.only_intact_rows_arrive(
        table,
        goal,
        levels.needed,
        shuffled(sources, rows[index]),
        left,
      )
    }
  }
}

// Once a level is empty, more moves bring nothing nearer.
pub proof fn nothing_beyond(levels: Levels, goal: [u8?], level: Int, left: Int) {
  spec table = levels.shape.table
  spec start = levels.store.rows[0]

  require levels.symmetry is none,
    needs_all(goal, levels.needed),
    0 < level < levels.ends.size,
    left >= 0
  require levels.ends[level] == levels.ends[level - 1]
  decreases left

  claim if is_within(table, goal, start, level + left) { is_within(table, goal, start, level) }

  if left > 0 {
    halfway(levels, goal, level, left)
    halfway(levels, goal, level - 1, left)
    nothing_beyond(levels, goal, level, left - 1)
  }
}

// A move that only repeats the one before it has a child that an earlier level has already had.
proof fn repeats_are_kept(levels: Levels, moves: Moves, index: Int, number: Int) {
  spec rows = levels.store.rows
  spec end = levels.ends[levels.ends.size - 1]

  require levels.symmetry is none, levels.shape == moves.shape(), 0 < index < end
  require is_repeat(moves.table, moves.places, levels.store.steps[index] / batch.capacity, number)

  claim is_kept(shuffled(moves.table[number], rows[index]), rows, end, levels.needed)

  depth = levels.ends.size - 1
  first = moves.table[levels.store.steps[index] / batch.capacity]
  both = pairs.combined(first, moves.table[number])
  prove every parent in 0..levels.ends[depth - 1] {
    if rows[index] == shuffled(first, rows[parent]) {
      is_kept(shuffled(moves.table[number], rows[index]), rows, end, levels.needed)
    }
  } by {
    pairs.one_after_another(first, moves.table[number], rows[parent])
    covered_child(moves.table, both, moves.places, rows[parent])
  }
}

proof fn after_a_round(before: Levels, moves: Moves, tasks: [Task], offers: [Offer], store: Store) {
  spec earlier = before.store.rows
  spec end = before.ends[before.ends.size - 1]

  require before.symmetry is none, before.shape == moves.shape(), offers.size == tasks.size
  require every k, task in tasks {
    task.shape == before.shape
      and task.needed == before.needed
      and task.is_from(earlier)
      and task.end <= end
      and task.is_done_by(offers[k].children, before.store.steps)
  }

  require earlier.is_prefix_of(store.rows), before.store.steps.is_prefix_of(store.steps)
  require every offer in offers {
    every child in offer.children { store.rows.has(child.row) }
  }

  require every index in earlier.size..store.rows.size {
    is_offered(offers, store.steps[index], store.rows[index])
  }

  claim are_padded(store.rows, before.shape)
    and have_parents(store.rows, store.steps, before.ends, moves.table)
  claim have_children(store.rows, before.ends, moves.table, before.needed)
  claim every index in 0..end {
    every number in 0..moves.table.size {
      if before.schedule.has_given_out(index, number) or covers(tasks, tasks.size, index, number) {
        is_made(store.rows, index, moves.table, number, before.needed)
      }
    }
  }

  prove every index in earlier.size..store.rows.size {
    has_parent(earlier, end, moves.table, store.steps[index], store.rows[index])
  } by {
    prove every k in 0..tasks.size {
      every child in offers[k].children {
        has_parent(earlier, end, moves.table, child.step, child.row)
      }
    }
  }

  more_rows(before, moves, store)
  prove every k, task in tasks {
    every index in task.start..task.end {
      every number in task.first_move..task.end_move {
        is_made(store.rows, index, moves.table, number, before.needed)
      }
    }
  } by {
    prove task.has_made(number, offers[k].children, before.store.steps)
      and task.rows[index - task.start] == earlier[index]
    if index > 0
        and is_repeat(
          moves.table,
          moves.places,
          before.store.steps[index] / batch.capacity,
          number,
        ) {
      repeats_are_kept(before, moves, index, number)
    }
  }
}

proof fn more_rows(before: Levels, moves: Moves, store: Store) {
  spec earlier = before.store.rows
  spec end = before.ends[before.ends.size - 1]

  require before.symmetry is none,
    before.shape == moves.shape(),
    earlier.is_prefix_of(store.rows),
    before.store.steps.is_prefix_of(store.steps)
  require every index in earlier.size..store.rows.size {
    has_parent(earlier, end, moves.table, store.steps[index], store.rows[index])
  }

  claim are_padded(store.rows, before.shape)
  claim have_parents(store.rows, store.steps, before.ends, moves.table)
  claim have_children(store.rows, before.ends, moves.table, before.needed)
  claim is_up_to_date(before.schedule, store.rows, end, moves.table, before.needed)
}

// If every move has been given out, each child is kept, even that of a move that wasn't needed.
proof fn needless_or_not(rows: [[u8]], index: Int, table: [[Int?]], count: Int, needed: u8) {
  require 0 <= index < rows.size,
    0 <= count <= table.size,
    every number in 0..table.size { is_made(rows, index, table, number, needed) }
  claim every number in 0..count {
    is_kept(shuffled(table[number], rows[index]), rows, rows.size, needed)
  }

  if count > 0 { needless_or_not(rows, index, table, count - 1, needed) }
}

proof fn one_more_level(levels: Levels) {
  spec rows = levels.store.rows
  spec table = levels.shape.table
  spec end = levels.ends[levels.ends.size - 1]

  require levels.symmetry is none, levels.schedule.next == end

  claim have_parents(rows, levels.store.steps, levels.ends + [rows.size], table)
  claim have_children(rows, levels.ends + [rows.size], table, levels.needed)
  claim is_up_to_date(levels.schedule, rows, rows.size, table, levels.needed)

  prove every index in 0..end {
    every number in 0..table.size {
      is_kept(shuffled(table[number], rows[index]), rows, rows.size, levels.needed)
    }
  } by {
    needless_or_not(rows, index, table, table.size, levels.needed)
  }
}
