// One core's share of growing a level: some moves, made on a batch of parents.
import parallel
import ./batch { Batch, Column, Goal, Selection }
import ./moves { Moves }
import ./pairs { Sequels, no_move }
import ./sieve { Sieve }
import ./store { Offer, Store, step_of }
import ./symmetry { Symmetry }

// It isn't worth starting threads to make fewer moves on batches than this.
const min_shared_moves = 300

// The last move of an answer, by its number among the packed moves, and the arrangement that it's
// made on, which is in the batch that starts at `batch_start`.
pub data Hit { parent: Size, move: Size, batch_start: Size }

// A batch of parents, which are those from `start` up to `end` that haven't lost a needed byte, and
// the numbers of the moves to make on it.
pub type Task {
  pub readonly start: Size = 0,
  pub readonly end: Size = 0,
  pub first_move: Size = 0,
  pub end_move: Size = 0,
  pub readonly parents: Batch,
  pub readonly indexes: [u32; batch.capacity] = [0; batch.capacity],
  sieve: Sieve,
  repeats: Sequels = Sequels.new(),
  children: Batch,
  columns: List<Column> = [],
}

pub fn Task.new(moves: Moves, needed: u8) -> Task {
  Task {
    parents: Batch.new(moves.row_size),
    sieve: Sieve.new(moves, needed),
    children: Batch.new(moves.row_size),
  }
}

pub fn Task.has_batch_at(self, start: Size) -> Bool { @start == start < @end }

// Takes as many parents from these indexes as fit in a batch.
pub fn Task.load(edit self, store: Store, start: Size, end: Size, moves: Moves) {
  (@start, @end) = (start, start)
  var count: batch.Count = 0
  while count < batch.capacity and @end < end {
    first = @end
    @parents.clear()
    for index in first..min(first + batch.capacity, end) { @parents.push(store.row(index)) }
    @sieve.load(@parents, moves)

    @end = first + @parents.size
    @sieve.intact.each(slot => {
      if count < batch.capacity {
        @indexes[count] = u32(first + slot)
        count += 1
        if count == batch.capacity { @end = first + slot + 1 }
      }
    })
  }

  // If none was left out, the batch and the sieve have them already.
  if count > 0 and count == @end - start { return }
  @parents.clear()
  for index in @indexes[..count] { @parents.push(store.row(index)) }
  @sieve.load(@parents, moves)
}

simd fn Task.make_children(
  edit self,
  edit offer: Offer,
  store: Store,
  alike: Symmetry?,
  moves: Moves,
) {
  @repeats.load(
    moves.pairs.repeats,
    @indexes[..@parents.size].map(at => last_move(store, alike, at)),
  )
  offer.restart(@first_move, @end_move)

  var steps = [u32(0); batch.capacity]
  @children.clear()
  for number in @first_move..@end_move {
    move = moves.list[number]
    chosen = @sieve.select(move, unless: @repeats.of(number))
    if chosen.is_empty() { continue }
    if @children.size + chosen.count() > batch.capacity {
      @offer_children(edit offer, steps, alike)
    }

    var position = @children.size
    chosen.each(slot => {
      steps[position] = step_of(number, slot)
      position += 1
    })

    @children.add_children(@parents, chosen, move.shuffle)
  }

  @offer_children(edit offer, steps, alike)
}

inline fn Task.offer_children(edit self, edit offer: Offer, steps: [u32], alike: Symmetry?) {
  if alike is some(rows) { _ = rows.sort_rows(edit @children, edit @columns) }
  offer.add(@children, steps)
  @children.clear()
}

pub simd fn Task.first_hit(edit self, goal: Goal, moves: Moves) -> Hit? {
  for number, move in moves.list {
    chosen = @sieve.select(move, unless: Selection.first(0))
    @children.clear()
    @children.add_children(@parents, chosen, move.shuffle)
    position = @children.find(goal) else continue

    var indexes = List<u32>()
    chosen.each(slot => indexes.push(@indexes[slot]))
    return Hit { parent: indexes[position], move: number, batch_start: @start }
  }

  none
}

pub fn make_offers(
  edit tasks: [Task],
  edit offers: [Offer],
  store: Store,
  alike: Symmetry?,
  moves: Moves,
) {
  if tasks.sum(task => task.end_move - task.first_move) * moves.row_size
      < min_shared_moves * batch.chunk_size {
    for k in 0..tasks.size { tasks[k].make_children(edit offers[k], store, alike, moves) }
  } else {
    parallel.each_index(
      tasks.size,
      k => tasks[k].make_children(edit offers[k], store, alike, moves),
    )
  }
}

// Returns the number of the packed move that's known to lead to this arrangement, or `no_move`.
pub inline fn last_move(store: Store, alike: Symmetry?, index: Size) -> u32 {
  if index == 0 or alike is not none { no_move } else { store.move_to(index) }
}
