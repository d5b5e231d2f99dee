// A bounded search for a shortest answer. It tries the answers of each length in turn, for as long
// as the arrangements that shorter ones reach fit within its limit.
import ./batch { Batch, Goal }
import ./levels { Levels, Limit }
import ./moves { Moves }
import ./packed { Packed }
import ./puzzle { Move, Puzzle }
import ./seen

// By default a search takes at most about this much memory, and shuffles about this many chunks,
// which takes about a second.
const default_memory = 400_000_000
const default_work = 600_000_000

pub type Outcome =
  // No answer is shorter than this one.
  | found(List<Size>)
  // It reached a bound, having ruled out every answer with fewer moves than this.
  | stopped(at_least: Size)
  // It ruled out answers of every length.
  | impossible

pub fn default_limit(puzzle: Puzzle) -> Limit {
  row_size = packed.row_size(puzzle)
  work_each = puzzle.moves.size * row_size / batch.chunk_size
  max(min(default_memory / seen.bytes_each(row_size), default_work / work_each), 1)
}

// Searches with one puzzle's moves, from any arrangement to any goal. What it learns in one search
// is used again in the next, if that starts from an arrangement of the same shape.
pub type Search { allowed: read List<Move>, limit: Limit, moves: Moves, levels: Levels }

pub fn Search.new(puzzle: Puzzle, limit: Limit) -> Search {
  problem = Packed.new(puzzle.start, puzzle.goal)
  moves = Moves.new(puzzle.moves, puzzle.start.size, problem.digits)
  Search { allowed: puzzle.moves, limit, levels: Levels.new(problem, moves, limit), moves }
}

// Looks for moves that lead from an arrangement to the goal, and for fewer than `below` of them.
//
// A length is only tried if all the levels before it fit within the limit. So a search that
// succeeds also succeeds from each later point of its answer, which is what keeps hints from going
// in circles.
pub fn Search.shortest(edit self, from: [Text], goal: [Text?], below: Size? = none) -> Outcome {
  problem = @prepare(from, goal)
  if below == 0 { return :stopped(0) }
  wanted = Goal.new(problem.goal)
  if is_met(wanted, problem.start) { return :found([]) }

  var length: Size = 1
  loop {
    if length == below or not @levels.reach(length - 1, @moves) { return :stopped(length) }
    if @levels.size_of(length - 1) == 0 { return :impossible }
    if @levels.first_hit(length - 1, wanted, @moves) is some(hit) {
      return :found(@levels.answer(hit))
    }

    length += 1
  }
}

// Returns how many arrangements the same search keeps if it starts afresh, and stops growing its
// levels as soon as it has an answer. It has no use for those of the last length that it tries.
pub fn Search.kept(edit self, from: [Text], goal: [Text?], below: Size) -> Size {
  last_level = max(below - 2, 0)
  if @shortest(from, goal, below) is :found(answer) and answer.size <= last_level {
    if answer.is_empty() { return 1 }
    hit = @levels.first_hit(answer.size - 1, Goal.new(Packed.new(from, goal).goal), @moves)
    return @levels.size_before(hit else panic("there's an answer"), @moves)
  }

  if @levels.reach(last_level, @moves) { @levels.ends[last_level] } else { @levels.seen.size() }
}

fn Search.prepare(edit self, from: [Text], goal: [Text?]) -> Packed {
  problem = Packed.new(from, goal)
  has_same_moves = @moves.places == from.size * problem.digits
  if not has_same_moves { @moves = Moves.new(@allowed, from.size, problem.digits) }
  if not has_same_moves or not @levels.are_for(problem) {
    @levels = Levels.new(problem, @moves, @limit)
  }

  problem
}

fn is_met(goal: Goal, row: [u8]) -> Bool {
  var only = Batch.new(row.size)
  only.push(row)
  only.find(goal) is not none
}
