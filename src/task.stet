// One core's share of growing a level: some moves, made on a batch of parents.
part proofs/task

import parallel
import ./batch { Batch, Column, Goal, Selection, shuffled }
import ./moves { Moves, Shape }
import ./pairs { Sequels, is_repeat, no_move }
import ./search_spec { is_intact, is_needless, is_padded }
import ./sieve { Sieve, holds_back_no_answer, intact_without_padding }
import ./store { Child, Offer, Store, children_in, step_of }
import ./symmetry { Symmetry }

// It isn't worth starting threads to make fewer moves on batches than this.
const min_shared_moves = 300

// The last move of an answer, by its number among the packed moves, and the arrangement that it's
// made on, which is in the batch that starts at `batch_start`.
pub data Hit { parent: Size, move: Size, batch_start: Size }

// A batch of parents, which are those from `start` up to `end` that haven't lost a needed byte, and
// the numbers of the moves to make on it.
pub type Task {
  pub readonly start: Size = 0,
  pub readonly end: Size = 0,
  pub first_move: Size = 0,
  pub end_move: Size = 0,
  pub readonly parents: Batch,
  pub readonly indexes: [u32; batch.capacity] = [0; batch.capacity],
  sieve: Sieve,
  repeats: Sequels = Sequels.new(),
  children: Batch,
  columns: List<Column> = [],

  // What it was made for, and the arrangements from `start` up to `end`.
  pub readonly shape: ProofOnly<Shape>,
  pub readonly needed: ProofOnly<u8>,
  pub readonly rows: ProofOnly<List<List<u8>>> = proof_only([]),
}
  claim @parents.width() == @children.width() == @shape.row_size and @rows.size == @end - @start
  claim @sieve.needed == @needed
    and @sieve.suits(@shape.can_lose_bytes, @shape.places, @shape.optional_changes)
  claim are_parents(@indexes, @parents.size, @rows, @start, @shape.places, @needed)
  claim every slot in 0..@parents.size { @parents.row_at(slot) == @rows[@indexes[slot] - @start] }
  claim @sieve.describes(@parents, @shape.places, @shape.optional_changes)

// Its arrangements are still these ones.
pub spec fn Task.is_from(self, rows: [[u8]]) -> Bool {
  @end <= rows.size and @rows == rows[@start..@end]
}

// The offer has each child that the task is for, unless it may be skipped, and it has no others.
pub spec fn Task.is_done_by(self, children: [Child], steps: [u32]) -> Bool {
  (every child in children { @makes(child) })
    and every number in @first_move..@end_move { @has_made(number, children, steps) }
}

pub spec fn Task.makes(self, child: Child) -> Bool {
  @shape.table.get(child.step / batch.capacity) is some(sources)
    and any row in @rows { child.row == shuffled(sources, row) }
}

pub spec fn Task.has_made(self, number: Int, children: [Child], steps: [u32]) -> Bool {
  0 <= number < @shape.table.size and every offset, row in @rows {
    may_skip(@shape, @needed, number, row, @start + offset, steps)
      or any child in children { child.row == shuffled(@shape.table[number], row) }
  }
}

// The child has lost a byte, or there's another way to it. `steps` has the step to each index.
pub spec fn may_skip(
  shape: Shape,
  needed: u8,
  number: Int,
  row: [u8],
  index: Int,
  steps: [u32],
) -> Bool {
  sources = shape.table.get(number) else return false
  not is_intact(shuffled(sources, row), needed)
    or is_needless(shape.table, number, row)
    or (index > 0
      and steps.get(index) is some(step)
      and is_repeat(shape.table, shape.places, step / batch.capacity, number))
}

pub spec fn are_padded(rows: [[u8]], shape: Shape) -> Bool {
  every row in rows { is_padded(row, shape.places, shape.row_size) }
}

pub fn Task.new(moves: Moves, needed: u8) -> Task {
  claim result.shape == moves.shape()
    and result.needed == needed
    and result.start == result.end == 0

  Task {
    shape: proof_only(moves.shape()),
    needed: proof_only(needed),
    parents: Batch.new(moves.row_size),
    sieve: Sieve.new(moves, needed),
    children: Batch.new(moves.row_size),
  }
}

pub fn Task.has_batch_at(self, start: Size) -> Bool { @start == start < @end }

// Takes as many parents from these indexes as fit in a batch.
pub fn Task.load(edit self, store: Store, start: Size, end: Size, moves: Moves) {
  require start <= end <= store.size()
  proved require @shape == moves.shape()
  claim @shape == old @shape and @needed == old @needed
  claim @start == start and @end <= end and (@end > start or end == start) and @is_from(store.rows)

  (@start, @end) = (start, start)
  var count: batch.Count = 0
  while count < batch.capacity and @end < end {
    invariant start <= @end <= end
      and (@end > start or count == 0)
      and @parents.width() == moves.row_size
    invariant @sieve.needed == @needed
      and @sieve.suits(moves.can_lose_bytes, moves.places, moves.optional_changes)
    invariant are_parents(@indexes, count, store.rows[start..@end], start, moves.places, @needed)

    first = @end
    @parents.clear()
    for index in first..min(first + batch.capacity, end) {
      invariant @parents.size == index - first and @parents.width() == moves.row_size
      invariant every slot in 0..@parents.size { @parents.row_at(slot) == store.rows[first + slot] }

      @parents.push(store.row(index))
    }

    @sieve.load(@parents, moves)
    spec earlier = count
    spec old_indexes = @indexes
    (count, @end) = add_indexes(edit @indexes, count, @sieve.intact, first, @parents.size)
    proof more_parents(
      old_indexes, earlier, @indexes, count, store.rows, start, first, @end, @sieve.intact,
      moves.places, @needed,
    )

    // If none was left out, the batch and the sieve have them already.
    if first == start and @sieve.intact == Selection.first(@parents.size) {
      @rows = proof_only(store.rows[start..@end])
      return
    }
  }

  @parents.clear()
  for slot, index in @indexes[..count] {
    invariant @parents.size == slot and @parents.width() == moves.row_size
    invariant every done in 0..slot { @parents.row_at(done) == store.rows[@indexes[done]] }

    @parents.push(store.row(index))
  }

  @sieve.load(@parents, moves)
  @rows = proof_only(store.rows[start..@end])
}

// Adds the index of each chosen slot of a batch, for as long as there's room. Returns the new
// count, and the index that it got up to.
inline fn add_indexes(
  edit indexes: [u32; batch.capacity],
  earlier: batch.Count,
  chosen: Selection,
  first: Size,
  size: batch.Count,
) -> (batch.Count, Size) {
  proved require earlier < batch.capacity
    and size > 0
    and every slot in size..batch.capacity { not chosen.has(slot) }
  claim first < result.1 <= first + size
    and are_added(
      old indexes,
      earlier,
      indexes,
      result.0,
      chosen.slots_before(result.1 - first),
      first,
    )
  claim if earlier == 0 and every slot in 0..size { chosen.has(slot) } {
    result.0 == size
      and result.1 == first + size
      and every slot in 0..size { indexes[slot] == first + slot }
  } by {
    batch.first_slots(chosen, size, result.1 - first)
  }

  claim result.0 == batch.capacity or result.1 == first + size

  var count = earlier, end = first + size
  spec var next = 0
  chosen.each(slot => {
    invariant 0 <= next <= size
      and if count < batch.capacity { end == first + size } else { first < end <= first + next }
    invariant are_added(
      old indexes,
      earlier,
      indexes,
      count,
      chosen.slots_before(if count < batch.capacity { next } else { end - first }),
      first,
    )

    proof batch.next_slot(chosen, next, slot)
    spec next = slot + 1
    if count < batch.capacity {
      indexes[count] = u32(first + slot)
      count += 1
      if count == batch.capacity { end = first + slot + 1 }
    }
  })

  proof batch.no_slots_between(chosen, next, size)
  (count, end)
}

simd fn Task.make_children(
  edit self,
  edit offer: Offer,
  store: Store,
  alike: Symmetry?,
  moves: Moves,
) {
  proved require @shape == moves.shape() and @is_from(store.rows)
  claim @is_like(old self)
  claim if alike is none and are_padded(store.rows, @shape) {
    @is_done_by(offer.children, store.steps)
  }

  last_moves = @indexes[..@parents.size].map(at => last_move(store, alike, at))
  @repeats.load(moves.pairs.repeats, last_moves)
  offer.restart(@first_move, @end_move)

  var steps = [u32(0); batch.capacity]
  @children.clear()
  spec task = self
  spec is_exact = alike is none and are_padded(store.rows, @shape)
  for number in @first_move..@end_move {
    invariant if is_exact {
      task.is_done_before(
        number,
        offer.children + children_in(@children, steps, @children.size),
        store.steps,
      )
    }

    move = moves.list[number]
    chosen = @sieve.select(move, unless: @repeats.of(number))
    spec made = offer.children + children_in(@children, steps, @children.size)
    proof if is_exact {
      skips_no_answer(task, moves, last_moves, store.steps, number, chosen)
    }

    if chosen.is_empty() { continue }

    if @children.size + chosen.count() > batch.capacity {
      offer_children(edit @children, edit @columns, edit offer, steps, alike)
    }

    spec waiting = children_in(@children, steps, @children.size)
    add_steps(edit steps, @children.size, chosen, number)
    @children.add_children(@parents, chosen, move.shuffle)
    proof if is_exact {
      now = children_in(@children, steps, @children.size)
      prove now[..waiting.size] == waiting
      one_more_move(task, number, chosen, made, now[waiting.size..], store.steps)
    }
  }

  offer_children(edit @children, edit @columns, edit offer, steps, alike)
}

// Sets the step of each chosen slot's child, from this position on.
inline fn add_steps(
  edit steps: [u32; batch.capacity],
  first: batch.Count,
  chosen: Selection,
  move: Size,
) {
  claim are_steps(old steps, steps, first, chosen.slots().size, move)

  var position: Size = first
  spec var next = 0
  chosen.each(slot => {
    invariant 0 <= next <= batch.capacity and position == first + chosen.slots_before(next).size
    invariant are_steps(old steps, steps, first, position - first, move)

    proof batch.next_slot(chosen, next, slot)
    spec next = slot + 1
    steps[position] = step_of(move, slot)
    position += 1
  })

  proof batch.no_slots_between(chosen, next, batch.capacity)
}

// `columns` is scratch space.
inline fn offer_children(
  edit children: Batch,
  edit columns: List<Column>,
  edit offer: Offer,
  steps: [u32],
  alike: Symmetry?,
) {
  claim children.size == 0 and children.width() == (old children).width()
  claim if alike is none {
    offer.children == old offer.children + children_in(old children, steps, old children.size)
  }

  if alike is some(rows) { _ = rows.sort_rows(edit children, edit columns) }
  offer.add(children, steps)
  children.clear()
}

pub simd fn Task.first_hit(edit self, goal: Goal, moves: Moves) -> Hit? {
  claim @is_like(old self)

  for number, move in moves.list {
    chosen = @sieve.select(move, unless: Selection.first(0))
    @children.clear()
    @children.add_children(@parents, chosen, move.shuffle)
    position = @children.find(goal) else continue

    var indexes = List<u32>()
    chosen.each(slot => indexes.push(@indexes[slot]))
    return Hit { parent: indexes[position], move: number, batch_start: @start }
  }

  none
}

pub fn make_offers(
  edit tasks: [Task],
  edit offers: [Offer],
  store: Store,
  alike: Symmetry?,
  moves: Moves,
) {
  require offers.size == tasks.size
  proved require every task in tasks { task.shape == moves.shape() and task.is_from(store.rows) }
  claim every k, task in tasks { task.is_like((old tasks)[k]) }
  claim if alike is none and are_padded(store.rows, moves.shape()) {
    every k, task in old tasks { task.is_done_by(offers[k].children, store.steps) }
  }

  if tasks.sum(task => task.end_move - task.first_move) * moves.row_size
      < min_shared_moves * batch.chunk_size {
    for k in 0..tasks.size { tasks[k].make_children(edit offers[k], store, alike, moves) }
  } else {
    parallel.each_index(
      tasks.size,
      k => tasks[k].make_children(edit offers[k], store, alike, moves),
    )
  }
}

// It's for the same moves on the same arrangements.
pub spec fn Task.is_like(self, other: Task) -> Bool {
  @shape == other.shape
    and @needed == other.needed
    and @rows == other.rows
    and @start == other.start
    and @end == other.end
    and @first_move == other.first_move
    and @end_move == other.end_move
}

// Returns the number of the packed move that's known to lead to this arrangement, or `no_move`.
pub inline fn last_move(store: Store, alike: Symmetry?, index: Size) -> u32 {
  claim if index < store.steps.size { is_last_move(result, index, store.steps) }

  if index == 0 or alike is not none { no_move } else { store.move_to(index) }
}
