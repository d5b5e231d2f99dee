// A bounded search for a shortest answer. It tries the answers of each length in turn, for as long
// as the arrangements that shorter ones reach fit within its limit.
//
// To try a length it searches from both ends, and so it only has to go about half as deep. Its
// results are those of the breadth-first search in plain.tests, down to which of several shortest
// answers it gives, but it seldom keeps more than a small part of the arrangements.
//
// These modules do the work:
// - packed and moves put the puzzle into bytes. A whole arrangement is then called a row.
// - batch makes a move on many arrangements with vector shuffles. sieve and pairs say which moves
//   needn't be made.
// - levels searches from the start, on all cores, by way of schedule, task, store and seen.
// - patterns searches from the goal, matching finds where the two ends meet, and ties picks the
//   answer that comes first.
// - census learns whether the levels would fit without keeping them, by way of descent, hash_bits
//   and symmetry.
// - search_spec has the terms that their claims are stated in, and proofs/ has the lemmas.
part proofs/search

import ./batch { Goal }
import ./census { Census }
import ./levels { Levels, Limit, first_of, halfway, nothing_beyond }
import ./matching
import ./moves { Moves }
import ./packed { Packed }
import ./patterns { Patterns, matches, matches_any }
import ./puzzle { Move, Puzzle, is_dead_end, leaves, solves, takes_at_least }
import ./search_spec { is_within, needs_all }
import ./ties

// By default the limit is as many arrangements as would take this much memory, at their size plus
// the overhead, or this many shuffles of a chunk if every move were made on each.
const overhead_each = 32
const default_memory = 400_000_000
const default_work = 600_000_000

// A pattern costs about as much as this many arrangements.
const pattern_cost = 4

// Matching an arrangement against this many patterns can cost as much as making a move on it.
const max_patterns_per_move = 200

// At this many times the limit, it's quicker to show that the levels don't fit than to look for an
// answer first.
const far_overflow = 4.0

pub type Outcome =
  // No answer is shorter than this one.
  | found(List<Size>)
  // It reached a bound, having ruled out every answer with fewer moves than this.
  | stopped(at_least: Size)
  // It ruled out answers of every length.
  | impossible

// What the outcome rules out doesn't exist. Whether an answer works is checked elsewhere.
pub spec fn Outcome.is_true_of(self, puzzle: Puzzle, done: [Size]) -> Bool {
  match self {
    :found(answer) => takes_at_least(puzzle, done, answer.size)
    :stopped(at_least) => takes_at_least(puzzle, done, at_least)
    :impossible => is_dead_end(puzzle, done)
  }
}

// A search has found this answer, from what the moves in `done` leave.
pub spec fn has_found(puzzle: Puzzle, done: [Size], answer: [Size]) -> Bool {
  any Search.shortest(_, from, _, _) returned outcome {
    leaves(puzzle, done, from) and outcome is :found(found) and found == answer
  }
}

// Each search from there has found an answer, unless it was only to look for shorter ones than
// this.
pub spec fn has_seen_goal(puzzle: Puzzle, done: [Size], length: Int) -> Bool {
  every Search.shortest(_, from, _, below) returned outcome {
    if leaves(puzzle, done, from) {
      outcome is :found(_) or (below is some(bound) and bound <= length)
    }
  }
}

// No search so far has lost sight of the goal partway along an answer that one of them found. That
// is only tested, so the claim that hints arrive has it as a condition.
pub spec fn has_kept_sight(puzzle: Puzzle) -> Bool {
  every done: List<Size> {
    every answer: List<Size> {
      every made in 0..=answer.size {
        not has_found(puzzle, done, answer)
          or has_seen_goal(puzzle, done + answer[..made], answer.size - made)
      }
    }
  }
}

pub fn limit_for(puzzle: Puzzle, chosen: Limit?) -> Limit { chosen else default_limit(puzzle) }

pub fn default_limit(puzzle: Puzzle) -> Limit {
  row_size = packed.row_size(puzzle)
  work_each = puzzle.moves.size * row_size / batch.chunk_size
  max(min(default_memory / (row_size + overhead_each), default_work / work_each), 1)
}

// Searches with one puzzle's moves, from any arrangement to any goal. What it learns in one search
// is used again in the next, if that starts from an arrangement of the same shape.
pub type Search {
  pub readonly allowed: read List<Move>,
  label_count: Size,
  limit: Limit,
  moves: Moves,
  levels: Levels,
  census: Census,
  problem: Packed,
}
  claim @moves.are_all_of(@allowed, @label_count, @problem.digits)
  claim @moves.row_size == @problem.start.size == @problem.goal.size
  claim every place in @moves.places..@moves.row_size { @problem.goal[place] is none }
  claim @levels.shape == @moves.shape() and @census.is_for(@moves.shape())
  claim @levels.symmetry is none and @levels.store.rows.first() == @problem.start
  claim @levels.needed == @problem.needed and needs_all(@problem.goal, @problem.needed)

pub fn Search.new(puzzle: Puzzle, limit: Limit) -> Search {
  problem = Packed.new(puzzle.start, puzzle.goal)
  moves = Moves.new(puzzle.moves, puzzle.start.size, problem.digits)
  Search {
    allowed: puzzle.moves,
    label_count: puzzle.start.size,
    limit,
    levels: Levels.new(problem, moves, limit),
    moves,
    census: Census.new(),
    problem,
  }
}

// Looks for moves that lead from an arrangement to the goal, and for fewer than `below` of them.
//
// A length is only tried if all the levels before it fit within the limit. So a search that
// succeeds also succeeds from each later point of its answer, which is what keeps hints from going
// in circles.
pub fn Search.shortest(edit self, from: [Text], goal: [Text?], below: Size? = none) -> Outcome {
  claim result.is_true_of(Puzzle { start: from, goal, moves: @allowed }, [])
  claim if result is :found(answer) and below is some(bound) { answer.size < bound }

  outcome = @explore(from, goal, below, census.likely_to_overflow)
  :stopped(ruled_out) = outcome else return outcome

  // It may have ruled out more, but it only reports the lengths that the limit lets it try.
  for level in 1..ruled_out - 1 {
    if not @fits(level) { return :stopped(level + 1) }
  }

  outcome
}

// `answer` is the one that `shortest` finds. `kept` is how many arrangements the same search keeps
// if it only goes forward, and stops as soon as it has an answer. It has no use for those of the
// last length that it tries. Unless `is_counted`, `kept` may be more than that, but is never less.
pub data Finding { answer: List<Size>?, kept: Int, is_counted: Bool }

// This saves working out where the limit is if there's no answer.
pub fn Search.find(edit self, from: [Text], goal: [Text?], below: Size) -> Finding {
  claim if result.answer is some(answer) { answer.size < below }

  outcome = @explore(from, goal, below, far_overflow)
  answer: List<Size>? = if outcome is :found(found) { found } else { none }
  last_level = min(max(below - 2, 0), answer?.size else below)
  kept = @levels.at_most(last_level, @limit + batch.capacity, @moves)
  Finding { answer, kept, is_counted: false }
}

// Counting can take far longer than finding.
pub fn Search.find_and_count(edit self, from: [Text], goal: [Text?], below: Size) -> Finding {
  claim if result.answer is some(answer) { answer.size < below }

  answer = @find(from, goal, below).answer
  Finding { answer, kept: @count_kept(answer?.size, below), is_counted: true }
}

// This is `shortest`, except that it may go past the limit before it stops with no answer. It only
// checks the limit ahead of trying a length if the levels seem to take more than `doubtful_fill` of
// it.
fn Search.explore(
  edit self,
  from: [Text],
  goal: [Text?],
  below: Size?,
  doubtful_fill: F64,
) -> Outcome {
  claim result.is_true_of(Puzzle { start: from, goal, moves: @allowed }, [])
  claim if result is :found(answer) and below is some(bound) { answer.size < bound }

  @prepare(from, goal)
  spec puzzle = Puzzle { start: from, goal, moves: @allowed }
  proof packed_answers(@problem, @moves, puzzle)
  var patterns = Patterns.new(@problem.goal)
  if below == 0 { return :stopped(0) }
  if @first_meeting(patterns, 0, 0) is not none { return :found([]) }

  patterns.grow(@moves)
  var length: Size = 1
  while length != below and length <= @census.overflowing {
    invariant 1 <= length <= (below else length) and not @is_near(length - 1)

    if @seems_above(length - 1, doubtful_fill) and not @fits(length - 1) { break }
    if not @deepen(edit patterns, length) { break }
    if @first_meeting(patterns, length, min(patterns.depth(), length)) is not none {
      if not @fits(length - 1) { break }
      answer = @first_answer(patterns, length)
      if answer.size != length { panic("the answer has the length that was tried") }
      return :found(answer)
    }

    last = min(length, @levels.depth())
    if @levels.size_of(last) == 0 {
      proof never_near(self, last, length)
      return :impossible
    }

    length += 1
  }

  :stopped(length)
}

fn Search.seems_above(edit self, level: Size, fill: F64) -> Bool {
  if @levels.estimated_fill(level) <= fill { return false }
  @levels.begin(@moves)
  @levels.estimated_fill(level) > fill
}

// Says whether this level and those before it fit within the limit.
fn Search.fits(edit self, level: Size) -> Bool {
  @census.fits(edit @levels, level, @problem, edit @moves)
}

// Grows whichever end is cheaper, until the two add up to this length. Returns false if it turns
// out that a level before that one doesn't fit.
fn Search.deepen(edit self, edit patterns: Patterns, length: Size) -> Bool {
  proved require @is_goal_of(patterns)
  claim @is_goal_of(patterns)

  while @levels.depth() + patterns.depth() < length {
    if @should_grow(patterns) {
      patterns.grow(@moves)
    } else if not @levels.grow_to(@levels.depth() + 1, edit @moves) {
      return false
    }
  }

  not (@levels.are_full() and @levels.depth() + 1 < length)
}

// The packed start is within this many moves of the packed goal.
spec fn Search.is_near(self, length: Int) -> Bool {
  is_within(@moves.table, @problem.goal, @problem.start, length)
}

spec fn Search.is_goal_of(self, patterns: Patterns) -> Bool {
  patterns.goal == @problem.goal and patterns.lead_to_goal(@moves.table, @moves.places)
}

fn Search.should_grow(self, patterns: Patterns) -> Bool {
  last = patterns.size_of(patterns.depth())
  if not 0 < pattern_cost * last <= @levels.size_of(@levels.depth()) { return false }
  if patterns.size() + last * @moves.list.size > @limit { return false }

  likely_size = last * last / patterns.size_of(patterns.depth() - 1)
  are_looked_up = patterns.is_goal_whole(@moves.places) and not @moves.can_lose_bytes
  are_looked_up or likely_size <= max_patterns_per_move * @moves.list.size
}

// Returns the first arrangement that's `left` moves from the end of an answer of this length, given
// that none is shorter.
fn Search.first_meeting(self, patterns: Patterns, length: Size, left: Size) -> Size? {
  require left <= length, length - left <= @levels.depth(), left <= patterns.depth()
  proved require @is_goal_of(patterns)
  claim if result is none and not @is_near(length - 1) { not @is_near(length) }

  level = length - left
  proof if not @is_near(length - 1) { ends_meet(self, patterns, level, left) }
  matching.first_match(
    @levels.store,
    @levels.start_of(level),
    @levels.ends[level],
    patterns,
    left,
    @moves.places,
  )
}

// Returns the answer that growing the levels comes to first, of those of the shortest length. The
// last level before the goal is the largest by far, so it's grown in part or not at all.
fn Search.first_answer(edit self, patterns: Patterns, length: Size) -> List<Size> {
  proved require @is_goal_of(patterns)

  left = min(min(patterns.depth(), length), 2)
  if not @levels.grow_to(length - left, edit @moves) { panic("the levels fit") }
  nearest = @first_meeting(patterns, length, left) else panic("an answer has this length")
  goal = Goal.new(@problem.goal)

  if left == 2 and not @moves.can_lose_bytes and not @levels.has_children_of(nearest) {
    if ties.first_ending(@levels, nearest, goal, @moves) is some(ending) {
      return @levels.answer(ending.parent, [ending.first, ending.second], @moves)
    }
  }

  from = if left == 2 { @levels.first_child_near(nearest, @moves) } else { nearest }
  hit = @levels.first_hit(length - 1, from, goal, @moves)
  @levels.answer(hit.parent, [hit.move], @moves)
}

// Counts for the latest search, which found an answer of this length or none.
fn Search.count_kept(edit self, found: Size?, below: Size) -> Size {
  last_level = max(below - 2, 0)
  if found is some(length) and length <= last_level {
    if length == 0 { return 1 }
    level = length - 1
    wanted = Goal.new(@problem.goal)
    hit = @levels.first_hit(level, @levels.start_of(level), wanted, @moves)
    return @levels.size_before(hit, @moves)
  }

  if @levels.grow_to(last_level, edit @moves) {
    @levels.ends[last_level]
  } else {
    @levels.size_by_moves()
  }
}

fn Search.prepare(edit self, from: [Text], goal: [Text?]) {
  require from.size == @label_count
  claim @problem.stands_for(from, goal)

  problem = Packed.new(from, goal)
  if problem.digits != @problem.digits { @moves = Moves.new(@allowed, from.size, problem.digits) }
  if not problem.has_levels_of(@problem) {
    @levels = Levels.new(problem, @moves, @limit)
    @census = Census.new()
  }

  @problem = problem
}
