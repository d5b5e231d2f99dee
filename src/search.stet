// A bounded search for a shortest answer. It tries the answers of each length in turn, for as long
// as the arrangements that shorter ones reach fit within its limit.
//
// To try a length it searches from both ends, and so it only has to go about half as deep.
import ./batch { Goal }
import ./levels { Hit, Levels, Limit }
import ./matching
import ./moves { Moves }
import ./packed { Packed }
import ./patterns { Patterns }
import ./puzzle { Move, Puzzle }
import ./seen

// By default a search takes at most about this much memory, and shuffles about this many chunks,
// which takes about a second.
const default_memory = 400_000_000
const default_work = 600_000_000

// A pattern costs about as much as this many arrangements.
const pattern_cost = 4

// Matching an arrangement against this many patterns can cost as much as making a move on it.
const max_patterns_per_move = 200

pub type Outcome =
  // No answer is shorter than this one.
  | found(List<Size>)
  // It reached a bound, having ruled out every answer with fewer moves than this.
  | stopped(at_least: Size)
  // It ruled out answers of every length.
  | impossible

pub fn default_limit(puzzle: Puzzle) -> Limit {
  row_size = packed.row_size(puzzle)
  work_each = puzzle.moves.size * row_size / batch.chunk_size
  max(min(default_memory / seen.bytes_each(row_size), default_work / work_each), 1)
}

// Searches with one puzzle's moves, from any arrangement to any goal. What it learns in one search
// is used again in the next, if that starts from an arrangement of the same shape.
pub type Search { allowed: read List<Move>, limit: Limit, moves: Moves, levels: Levels }

pub fn Search.new(puzzle: Puzzle, limit: Limit) -> Search {
  problem = Packed.new(puzzle.start, puzzle.goal)
  moves = Moves.new(puzzle.moves, puzzle.start.size, problem.digits)
  Search { allowed: puzzle.moves, limit, levels: Levels.new(problem, moves, limit), moves }
}

// Looks for moves that lead from an arrangement to the goal, and for fewer than `below` of them.
//
// A length is only tried if all the levels before it fit within the limit. So a search that
// succeeds also succeeds from each later point of its answer, which is what keeps hints from going
// in circles.
pub fn Search.shortest(edit self, from: [Text], goal: [Text?], below: Size? = none) -> Outcome {
  problem = @prepare(from, goal)
  var patterns = Patterns.new(problem.goal), length: Size = 0
  while length != below {
    if not @deepen(edit patterns, length) { break }
    if @first_meeting(patterns, length, min(patterns.depth(), length)) is not none {
      if length == 0 { return :found([]) }
      if not @fits(length - 1) { break }
      return :found(@levels.answer(@first_hit(problem, patterns, length)))
    }

    if @levels.size_of(min(length, @levels.depth())) == 0 { return :impossible }
    length += 1
  }

  // Every answer of fewer than `length` moves is ruled out, but it only vouches for those that the
  // limit lets it try.
  for level in 1..length - 1 {
    if not @fits(level) { return :stopped(level + 1) }
  }

  :stopped(length)
}

// Says whether this level and those before it fit within the limit.
fn Search.fits(edit self, level: Size) -> Bool { @levels.reach(level, @moves) }

// Grows whichever end is cheaper, until the two add up to this length. Returns false if it turns
// out that a level before that one doesn't fit.
fn Search.deepen(edit self, edit patterns: Patterns, length: Size) -> Bool {
  if length > 0 and patterns.depth() == 0 { patterns.grow(@moves) }
  while @levels.depth() + patterns.depth() < length {
    if @should_grow(patterns) {
      patterns.grow(@moves)
    } else if not @levels.reach(@levels.depth() + 1, @moves) {
      return false
    }
  }

  not (@levels.are_full() and @levels.depth() + 1 < length)
}

fn Search.should_grow(self, patterns: Patterns) -> Bool {
  last = patterns.size_of(patterns.depth())
  if not 0 < pattern_cost * last <= @levels.size_of(@levels.depth()) { return false }
  if patterns.size() + last * @moves.list.size > @limit { return false }

  likely_size = last * last / patterns.size_of(patterns.depth() - 1)
  are_looked_up = patterns.is_goal_whole(@moves.places) and not @moves.can_lose_bytes
  are_looked_up or likely_size <= max_patterns_per_move * @moves.list.size
}

// Returns the first arrangement that's `left` moves from the end of an answer of this length, given
// that none is shorter.
fn Search.first_meeting(self, patterns: Patterns, length: Size, left: Size) -> Size? {
  level = length - left
  matching.first_match(
    @levels.seen,
    @levels.start_of(level),
    @levels.ends[level],
    patterns,
    left,
    @moves.places,
  )
}

// Returns the end of the answer that growing the levels comes to first, of those of the shortest
// length. The last level before the goal is the largest by far, so it's only grown in part.
fn Search.first_hit(edit self, problem: Packed, patterns: Patterns, length: Size) -> Hit {
  left = min(min(patterns.depth(), length), 2)
  if not @levels.reach(length - left, @moves) { panic("the levels fit") }
  meeting = @first_meeting(patterns, length, left) else panic("an answer has this length")
  from = if left == 2 { @levels.first_child_near(meeting, @moves) } else { meeting }
  @levels.first_hit(length - 1, from, Goal.new(problem.goal), @moves)
}

// Returns how many arrangements the same search keeps if it only goes forward, and stops as soon as
// it has an answer. It has no use for those of the last length that it tries.
pub fn Search.kept(edit self, from: [Text], goal: [Text?], below: Size) -> Size {
  last_level = max(below - 2, 0)
  if @shortest(from, goal, below) is :found(answer) and answer.size <= last_level {
    if answer.is_empty() { return 1 }
    level = answer.size - 1
    wanted = Goal.new(Packed.new(from, goal).goal)
    hit = @levels.first_hit(level, @levels.start_of(level), wanted, @moves)
    return @levels.size_before(hit, @moves)
  }

  if @levels.reach(last_level, @moves) { @levels.ends[last_level] } else { @levels.seen.size() }
}

fn Search.prepare(edit self, from: [Text], goal: [Text?]) -> Packed {
  problem = Packed.new(from, goal)
  has_same_moves = @moves.places == from.size * problem.digits
  if not has_same_moves { @moves = Moves.new(@allowed, from.size, problem.digits) }
  if not has_same_moves or not @levels.are_for(problem) {
    @levels = Levels.new(problem, @moves, @limit)
  }

  problem
}
