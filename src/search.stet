// A breadth-first search for a shortest answer. Level n has the arrangements that take n moves to
// reach, and every move is tried on each batch of them in turn.
import ./batch { Batch, Slot }
import ./packed { Packed, Places }
import ./puzzle { Puzzle }
import ./seen { Seen }

// The number of arrangements that a search may keep.
pub type Limit = Int where 1 <= it <= seen.max_size

// By default a search takes at most about this much memory, and shuffles about this many chunks,
// which takes about a second.
const default_memory = 400_000_000
const default_work = 600_000_000

pub type Outcome =
  // No answer is shorter than this one.
  | found(List<Size>)
  // It reached a bound, having ruled out every answer with fewer moves than this.
  | stopped(at_least: Size)
  // It ruled out answers of every length.
  | impossible

pub data Report { outcome: Outcome, kept: Size }

pub fn default_limit(puzzle: Puzzle) -> Limit {
  row_size = packed.row_size(puzzle)
  work_each = puzzle.moves.size * row_size / batch.chunk_size
  max(min(default_memory / seen.bytes_each(row_size), default_work / work_each), 1)
}

// Looks for moves that lead from an arrangement to the goal, and for fewer than `below` of them.
//
// A level is only searched if all of it fits within the limit. So a search that succeeds also
// succeeds from each later point of its answer, which is what keeps hints from going in circles.
pub fn shortest(puzzle: Puzzle, from: [Text], limit: Limit, below: Size? = none) -> Report {
  problem = Packed.new(puzzle, from)
  var search = Search.new(problem, limit)
  outcome = search.run(problem, below)
  Report { outcome, kept: search.seen.size() }
}

type Search {
  seen: Seen,
  limit: Limit,
  parents: Batch,
  children: Batch,

  // These have an item for each parent: its index in `seen`, and the places that it can't lose.
  indexes: [u32; batch.capacity],
  last_copies: [Places; batch.capacity],
}

fn Search.new(problem: Packed, limit: Limit) -> Search {
  Search {
    seen: Seen.new(problem.start),
    limit,
    parents: Batch.new(problem.start.size),
    children: Batch.new(problem.start.size),
    indexes: [0; batch.capacity],
    last_copies: [0; batch.capacity],
  }
}

fn Search.run(edit self, problem: Packed, below: Size?) -> Outcome {
  if below == 0 { return :stopped(0) }
  @parents.push(problem.start)
  if @parents.find(problem.goal) is not none { return :found([]) }

  // Each pass tries every answer of `length` moves, by making one more move from the last level.
  var level_start: Size = 0, length: Size = 1
  loop {
    level_end = @seen.size()
    if level_start == level_end { return :impossible }
    if length == below or level_end > @limit { return :stopped(length) }

    is_last = length + 1 == below
    var next = level_start
    while next < level_end {
      next = @load_parents(problem, next, level_end)
      if @try_moves(problem, keeps_children: not is_last) is some(answer) { return :found(answer) }
    }

    if is_last { return :stopped(length + 1) }
    level_start = level_end
    length += 1
  }
}

// Fills the batch of parents, without those that have lost a needed byte. Returns where it stopped.
fn Search.load_parents(edit self, problem: Packed, from: Size, end: Size) -> Size {
  @parents.clear()
  var next = from
  while next < end and @parents.size < batch.capacity {
    row = @seen.row(next)
    if problem.last_copies(row) is some(places) {
      @indexes[@parents.size] = u32(next)
      @last_copies[@parents.size] = places
      @parents.push(row)
    }

    next += 1
  }

  next
}

// Makes every move on the batch of parents, and returns an answer if one reaches the goal. Once the
// limit is passed, children are still compared with the goal, but no more are kept.
fn Search.try_moves(edit self, problem: Packed, keeps_children: Bool) -> List<Size>? {
  // A move that drops one of these is no use to any of the parents.
  var common = ~Places(0)
  for places in @last_copies[..@parents.size] { common &= places }

  var slots: [Slot; batch.capacity] = [0; batch.capacity]
  for index, move in problem.moves {
    if move.dropped & common != 0 { continue }
    @children.apply(move.shuffle, @parents)
    if @children.find(problem.goal) is some(slot) { return @seen.path_to(@indexes[slot]) + [index] }

    if not keeps_children or @seen.size() > @limit { continue }
    var count = 0
    for slot in 0..@parents.size {
      slots[count] = slot
      count += Int(@last_copies[slot] & move.dropped == 0)
    }

    @seen.add_all(@children, slots[..count], @indexes, u32(index))
  }

  none
}
