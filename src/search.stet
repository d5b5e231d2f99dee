// A breadth-first search for a shortest answer. Level n has the arrangements that take n moves to
// reach, and every move is tried on each batch of them in turn.
import ./batch { Batch, Goal }
import ./moves { Moves }
import ./packed { Packed }
import ./puzzle { Puzzle }
import ./seen { Link, Seen }
import ./sieve { Sieve }

// The number of arrangements that a search may keep.
pub type Limit = Int where 1 <= it <= seen.max_size

// By default a search takes at most about this much memory, and shuffles about this many chunks,
// which takes about a second.
const default_memory = 400_000_000
const default_work = 600_000_000

pub type Outcome =
  // No answer is shorter than this one.
  | found(List<Size>)
  // It reached a bound, having ruled out every answer with fewer moves than this.
  | stopped(at_least: Size)
  // It ruled out answers of every length.
  | impossible

pub data Report { outcome: Outcome, kept: Size }

pub fn default_limit(puzzle: Puzzle) -> Limit {
  row_size = packed.row_size(puzzle)
  work_each = puzzle.moves.size * row_size / batch.chunk_size
  max(min(default_memory / seen.bytes_each(row_size), default_work / work_each), 1)
}

// Looks for moves that lead from an arrangement to the goal, and for fewer than `below` of them.
//
// A level is only searched if all of it fits within the limit. So a search that succeeds also
// succeeds from each later point of its answer, which is what keeps hints from going in circles.
pub fn shortest(puzzle: Puzzle, from: [Text], limit: Limit, below: Size? = none) -> Report {
  problem = Packed.new(from, puzzle.goal)
  moves = Moves.new(puzzle.moves, from.size, problem.digits)
  var search = Search.new(problem, moves, limit)
  outcome = search.run(problem, moves, below)
  Report { outcome, kept: search.seen.size() }
}

type Search {
  seen: Seen,
  goal: Goal,
  limit: Limit,
  sieve: Sieve,
  parents: Batch,
  children: Batch,

  // Each parent's index in `seen`.
  indexes: [u32; batch.capacity],
}

fn Search.new(problem: Packed, moves: Moves, limit: Limit) -> Search {
  Search {
    seen: Seen.new(problem.start),
    goal: Goal.new(problem.goal),
    limit,
    sieve: Sieve.new(moves, problem.needed),
    parents: Batch.new(moves.row_size),
    children: Batch.new(moves.row_size),
    indexes: [0; batch.capacity],
  }
}

fn Search.run(edit self, problem: Packed, moves: Moves, below: Size?) -> Outcome {
  if below == 0 { return :stopped(0) }
  @parents.push(problem.start)
  if @parents.find(@goal) is not none { return :found([]) }

  // Each pass tries every answer of `length` moves, by making one more move from the last level.
  var level_start: Size = 0, length: Size = 1
  loop {
    level_end = @seen.size()
    if level_start == level_end { return :impossible }
    if length == below or level_end > @limit { return :stopped(length) }

    is_last = length + 1 == below
    var next = if problem.is_intact() { level_start } else { level_end }
    while next < level_end {
      next = @load_parents(moves, next, level_end)
      if @try_moves(moves, keeps_children: not is_last) is some(answer) { return :found(answer) }
    }

    if is_last { return :stopped(length + 1) }
    level_start = level_end
    length += 1
  }
}

// Fills the batch of parents, without those that have lost a needed byte. Returns where it stopped.
fn Search.load_parents(edit self, moves: Moves, from: Size, end: Size) -> Size {
  @parents.clear()
  var next = from
  loop {
    while next < end and @parents.size < batch.capacity {
      @indexes[@parents.size] = u32(next)
      @parents.push(@seen.row(next))
      next += 1
    }

    @sieve.load(@parents, moves)
    if @sieve.intact.count() == @parents.size { return next }

    @parents.clear()
    @sieve.intact.each(slot => {
      @indexes[@parents.size] = @indexes[slot]
      @parents.push(@seen.row(@indexes[slot]))
    })
  }
}

// Makes every move on the batch of parents, and returns an answer if one reaches the goal. Once the
// limit is passed, children are still compared with the goal, but no more are kept.
simd fn Search.try_moves(edit self, moves: Moves, keeps_children: Bool) -> List<Size>? {
  var links = List<Link>()
  for move in moves.list {
    chosen = @sieve.select(move)
    if chosen.is_empty() { continue }

    @children.clear()
    @children.add_children(@parents, chosen, move.shuffle)
    links.clear()
    chosen.each(slot => links.push(Link { parent: @indexes[slot], move: u32(move.index) }))
    if @children.find(@goal) is some(slot) {
      return @seen.path_to(links[slot].parent) + [move.index]
    }

    if keeps_children and @seen.size() <= @limit { @seen.add_all(@children, links) }
  }

  none
}
