// Shares out the moves on a level's arrangements, so that each is made once and in order.
import ./batch
import ./moves { Moves, Shape }
import ./store { Offer, Store }
import ./symmetry { Symmetry }
import ./task { Task, are_padded }

// A level grows in rounds, each of which shares out some tasks among the cores. A task is a batch
// of parents and some moves to make on it. A round's children come to no more than this many bytes,
// or about as many as the limit, and usually to far fewer.
const max_round_bytes = 16 << 20
const min_tasks = 8
pub const max_tasks = 32

pub type Schedule {
  // Where the next task starts.
  pub readonly next: Size,
  pub readonly next_move: Size = 0,

  // These are kept to be used again.
  pub readonly tasks: List<Task> = [],

  // Where the batch at `next` ends, once some of its moves have been given out.
  pub readonly batch_end: ProofOnly<Size> = proof_only(0),
}
  claim is_under_way(@tasks, @next, @next_move, @batch_end)

// If a batch's moves are split between tasks, they all have the same batch.
spec fn is_under_way(tasks: [Task], next: Size, next_move: Size, batch_end: Size) -> Bool {
  (next_move == 0 or any task in tasks { task.start == next < task.end }) and every task in tasks {
    task.start < next
      or task.start == task.end
      or (task.start == next and next_move > 0 and task.end == batch_end)
  }
}

// Some task has been given the move with this number on this arrangement.
pub spec fn Schedule.has_given_out(self, index: Int, number: Int) -> Bool {
  is_given_out(@next, @next_move, @batch_end, index, number)
}

spec fn is_given_out(
  next: Size,
  next_move: Size,
  batch_end: Size,
  index: Int,
  number: Int,
) -> Bool {
  index < next or (index < batch_end and number < next_move)
}

pub spec fn Schedule.has_tasks_for(self, shape: Shape, needed: u8, rows: [[u8]]) -> Bool {
  are_for(@tasks, shape, needed, rows)
}

spec fn are_for(tasks: [Task], shape: Shape, needed: u8, rows: [[u8]]) -> Bool {
  every task in tasks {
    task.shape == shape and task.needed == needed and task.is_from(rows)
  }
}

// One of the first `count` tasks is for this move on this arrangement.
pub spec fn covers(tasks: [Task], count: Int, index: Int, number: Int) -> Bool {
  any k in 0..min(count, tasks.size) {
    tasks[k].start <= index < tasks[k].end and tasks[k].first_move <= number < tasks[k].end_move
  }
}

pub fn Schedule.new(first: Size) -> Schedule {
  claim result.next == first and result.next_move == 0 and result.tasks.is_empty()

  Schedule { next: first }
}

// Sets up the first few tasks, up to `most`, for the parents before `end`. Returns how many.
pub fn Schedule.plan_round(
  edit self,
  most: Size,
  store: Store,
  end: Size,
  limit: Size,
  moves: Moves,
  needed: u8,
) -> Size {
  require @next <= end <= store.size()
  proved require @has_tasks_for(moves.shape(), needed, store.rows)
    and every task in @tasks { task.end <= end }
  claim @has_tasks_for(moves.shape(), needed, store.rows)
    and every task in @tasks { task.end <= end }
  claim (@next < end or @next_move == 0) and old @next <= @next <= end and result <= @tasks.size
  claim every task in @tasks[..result] { task.start >= old @next }
  claim every index in 0..end {
    every number in 0..moves.list.size {
      if @has_given_out(index, number) {
        (old self).has_given_out(index, number) or covers(@tasks, result, index, number)
      }
    }
  }

  round_size = min(max_round_bytes / moves.row_size, limit)
  moves_in_task = max(round_size / batch.capacity / min_tasks, 1)
  var count: Size = 0, move_count = 0
  while @next < end and count < most and move_count < min_tasks * moves_in_task {
    invariant is_under_way(@tasks, @next, @next_move, @batch_end)
      and are_for(@tasks, moves.shape(), needed, store.rows)
    invariant old @next <= @next <= end
      and count <= @tasks.size
      and every task in @tasks { task.end <= end }
    invariant every index in 0..end {
      every number in 0..moves.list.size {
        if is_given_out(@next, @next_move, @batch_end, index, number) {
          (old self).has_given_out(index, number) or covers(@tasks, count, index, number)
        }
      }
    }

    if count == @tasks.size { @tasks.push(Task.new(moves, needed)) }
    if not @tasks[count].has_batch_at(@next) {
      if @tasks.find_where(other => other.has_batch_at(@next)) is some(other) {
        @tasks[count] = @tasks[other]
      } else {
        @tasks[count].load(store, @next, end, moves)
      }
    }

    edit task = @tasks[count]
    prove task.start == @next < task.end and (@next_move == 0 or task.end == @batch_end)
    task.first_move = @next_move
    task.end_move = min(@next_move + moves_in_task, moves.list.size)
    @batch_end = proof_only(task.end)
    (@next, @next_move) = if task.end_move == moves.list.size {
      (task.end, 0)
    } else {
      (@next, task.end_move)
    }

    move_count += task.end_move - task.first_move
    count += 1
  }

  count
}

// Does a task for each offer.
pub fn Schedule.make_offers(
  edit self,
  edit offers: [Offer],
  store: Store,
  alike: Symmetry?,
  moves: Moves,
) {
  proved require every task in @tasks { task.shape == moves.shape() and task.is_from(store.rows) }
  claim @tasks.size == old @tasks.size and every k, task in @tasks { task.is_like((old @tasks)[k]) }
  claim if alike is none and are_padded(store.rows, moves.shape()) {
    offers.size <= @tasks.size
      and every k, offer in offers { (old @tasks)[k].is_done_by(offer.children, store.steps) }
  }

  task.make_offers(edit @tasks[..offers.size], edit offers, store, alike, moves)
}
