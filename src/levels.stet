// The arrangements that can be reached from a start, breadth first. Level n has those that take n
// moves, and is grown by making every move on each batch of the level before it in turn.
//
// That order decides which of several shortest answers is given, and so what a seed generates. It
// doesn't depend on where the goal wants its bytes, so searches can share their levels.
part proofs/levels

import ./batch { Goal, shuffled }
import ./moves { Moves, Shape, covered_child }
import ./packed { Packed }
import ./pairs { is_repeat }
import ./schedule { Schedule, covers, max_tasks }
import ./search_spec { is_intact, is_needless, is_padded, is_within, needs_all }
import ./store { Offer, Store, is_offered }
import ./symmetry { Symmetry }
import ./task { Hit, Task, are_padded, last_move }

// The number of arrangements that a search may keep.
pub type Limit = Int where 1 <= it <= store.max_size

// The indexes that a batch of parents is from, and the first of its children's.
data Grown { start: Size, end: Size, first_child: Size }

pub type Levels {
  pub readonly store: Store,
  pub readonly needed: u8,
  pub readonly limit: Limit,

  // With this, the levels only have one or a few of each family. They're then just for counting.
  pub readonly symmetry: Symmetry?,

  // For each whole level, how many arrangements it and those before it have. None is over the
  // limit.
  pub readonly ends: List<Size>,

  // The batches whose children have been added.
  grown: List<Grown>,
  schedule: Schedule,

  // These are kept to be used again. Each task has an offer.
  offers: List<Offer>,
  scratch: Task,

  // The moves that it was made for.
  pub readonly shape: ProofOnly<Shape>,
}
  claim @scratch.shape == @shape and @schedule.has_tasks_for(@shape, @needed, @store.rows)
  claim @ends.last() is some(end)
    and end <= @store.rows.size
    and every task in @schedule.tasks { task.end <= end }
  claim are_ends(@ends)
    and first_of(@ends, @ends.size - 1) <= @schedule.next <= @ends[@ends.size - 1]
  claim if @symmetry is none {
    are_padded(@store.rows, @shape)
      and have_parents(@store.rows, @store.steps, @ends, @shape.table)
      and have_children(@store.rows, @ends, @shape.table, @needed)
      and is_up_to_date(@schedule, @store.rows, @ends[@ends.size - 1], @shape.table, @needed)
  }
  claim every method { @is_from(old self) }

pub spec fn are_ends(ends: [Int]) -> Bool {
  ends.first() == 1 and every later in 0..ends.size {
    every earlier in 0..later { ends[earlier] <= ends[later] }
  }
}

// The index of a level's first arrangement.
pub spec fn first_of(ends: [Int], level: Int) -> Int { ends.get(level - 1) else 0 }

// Each arrangement but the start is what its step's move makes of one in an earlier level.
spec fn have_parents(rows: [[u8]], steps: [u32], ends: [Int], table: [[Int?]]) -> Bool {
  steps.size == rows.size and every level, end in ends {
    every index in 1..min(ends.get(level + 1) else rows.size, rows.size) {
      has_parent(rows, end, table, steps[index], rows[index])
    }
  }
}

spec fn has_parent(rows: [[u8]], end: Int, table: [[Int?]], step: u32, row: [u8]) -> Bool {
  table.get(step / batch.capacity) is some(sources)
    and any parent in 0..min(end, rows.size) { row == shuffled(sources, rows[parent]) }
}

// Each child of a level is in the next one or an earlier one, unless it has lost a needed byte.
spec fn have_children(rows: [[u8]], ends: [Int], table: [[Int?]], needed: u8) -> Bool {
  every level in 1..ends.size {
    every index in 0..min(ends[level - 1], rows.size) {
      every sources in table {
        is_kept(shuffled(sources, rows[index]), rows, ends[level], needed)
      }
    }
  }
}

spec fn is_kept(row: [u8], rows: [[u8]], end: Int, needed: u8) -> Bool {
  not is_intact(row, needed) or any index in 0..min(end, rows.size) { rows[index] == row }
}

// Each move that has been given out to a task has been made, if it was needed.
spec fn is_up_to_date(
  schedule: Schedule,
  rows: [[u8]],
  end: Int,
  table: [[Int?]],
  needed: u8,
) -> Bool {
  every index in 0..min(end, rows.size) {
    every number in 0..table.size {
      if schedule.has_given_out(index, number) { is_made(rows, index, table, number, needed) }
    }
  }
}

spec fn is_made(rows: [[u8]], index: Int, table: [[Int?]], number: Int, needed: u8) -> Bool {
  0 <= index < rows.size
    and 0 <= number < table.size
    and (is_needless(table, number, rows[index])
      or is_kept(shuffled(table[number], rows[index]), rows, rows.size, needed))
}

// These are the same levels, though they may have grown.
pub spec fn Levels.is_from(self, earlier: Levels) -> Bool {
  @shape == earlier.shape
    and @needed == earlier.needed
    and (@symmetry is none) == (earlier.symmetry is none)
    and @store.rows.first() == earlier.store.rows.first()
}

pub fn Levels.new(
  problem: Packed,
  moves: Moves,
  limit: Limit,
  symmetry: Symmetry? = none,
) -> Levels {
  require problem.start.size == moves.row_size, problem.start[moves.places..].all(byte => byte == 0)
  claim result.shape == moves.shape()
    and result.needed == problem.needed
    and result.store.rows == [problem.start]
  claim (result.symmetry is none) == (symmetry is none)

  prove every sources in moves.table {
    if is_intact(shuffled(sources, problem.start), problem.needed) {
      is_intact(problem.start, problem.needed)
    }
  }

  Levels {
    store: Store.new(problem.start),
    needed: problem.needed,
    limit,
    symmetry,
    ends: if problem.is_intact() { [1] } else { [1, 1] },
    grown: [],
    schedule: Schedule.new(if problem.is_intact() { 0 } else { 1 }),
    offers: [],
    scratch: Task.new(moves, problem.needed),
    shape: proof_only(moves.shape()),
  }
}

// Returns the number of the last whole level.
pub fn Levels.depth(self) -> Size { @ends.size - 1 }

pub fn Levels.start_of(self, level: Size) -> Size {
  if level == 0 { 0 } else { @ends[level - 1] }
}

pub fn Levels.size_of(self, level: Size) -> Size { @ends[level] - @start_of(level) }

// Returns the number of the packed move that's known to lead to this arrangement, or `no_move`.
pub inline fn Levels.last_move(self, index: Size) -> u32 { last_move(@store, @symmetry, index) }

// Says whether the level after the last whole one has turned out not to fit.
pub fn Levels.are_full(self) -> Bool { @store.size() > @limit }

// Returns a rough guess of how many arrangements this level and those before it have. It goes by
// two levels at a time, since they often alternate, as when a row is copied and then shifted.
pub fn Levels.estimate(self, level: Size) -> F64 {
  depth = @depth()
  if level <= depth { return F64(@ends[level]) }

  var earlier = F64(@size_of(max(depth - 1, 0))), last = F64(@size_of(depth))
  var next = earlier * last / F64(max(@size_of(max(depth - 2, 0)), 1))

  // The first parents have more new children than the rest, so this guess is too high if anything.
  if @schedule.next > @start_of(depth) {
    next =
      min(next, F64(@store.size() - @ends[depth]) * last / F64(@schedule.next - @start_of(depth)))
  }

  growth = next / max(earlier, 1.0)
  var total = F64(@ends[depth]) + next
  for _ in depth + 1..level {
    (last, next) = (next, last * growth)
    total += next
  }

  total
}

// Returns that guess as a share of the limit.
pub fn Levels.estimated_fill(self, level: Size) -> F64 { @estimate(level) / F64(@limit) }

// Returns a number that this level and those before it have no more arrangements than, or else
// `ceiling` if that's less.
pub fn Levels.at_most(self, level: Size, ceiling: Int, moves: Moves) -> Int {
  var total = @ends[min(level, @depth())], last = @size_of(@depth())
  for _ in @depth()..level {
    if total >= ceiling { break }
    last *= moves.list.size
    total += last
  }

  min(total, ceiling)
}

// Adds the children of the last whole level's first batch, to improve the guess of the next's size.
pub fn Levels.begin(edit self, moves: Moves) {
  proved require @shape == moves.shape()

  depth = @depth()
  while @depth() == depth and @schedule.next == @start_of(depth) and not @are_full() {
    @grow(1, moves)
  }
}

// Grows the levels up to this one, and says whether they fit within the limit.
pub fn Levels.grow_to(edit self, level: Size, edit moves: Moves) -> Bool {
  proved require @shape == moves.shape()

  while @depth() < level and not @are_full() {
    next = @depth() + 1
    @begin(moves)
    likely_size = @estimate(next).to_int_clamped(0, @limit)
    moves.study_pairs(F64(likely_size))
    @store.reserve(likely_size)
    while @depth() < next and not @are_full() { @grow(max_tasks, moves) }
  }

  @depth() >= level
}

// Adds the children of the batches that have this parent or come before it, if they fit.
fn Levels.grow_past(edit self, parent: Size, moves: Moves) {
  proved require @shape == moves.shape()

  while @schedule.next <= parent and not @are_full() {
    @grow(min((parent - @schedule.next) / batch.capacity + 1, max_tasks), moves)
  }
}

// Does a round of up to this many tasks.
fn Levels.grow(edit self, most: Size, moves: Moves) {
  proved require @shape == moves.shape()

  end = @ends[@depth()]
  count = @schedule.plan_round(most, @store, end, @limit, moves, @needed)
  spec tasks = @schedule.tasks
  @offers.grow_to(count, Offer.new())
  @schedule.make_offers(edit @offers[..count], @store, @symmetry, moves)
  first_children = @store.add_all(@offers[..count])
  proof if @symmetry is none {
    after_a_round(old self, moves, tasks[..count], @offers[..count], @store)
    prove is_up_to_date(@schedule, @store.rows, end, moves.table, @needed)
  }

  for number, first_child in first_children {
    task = @schedule.tasks[number]
    if task.first_move == 0 {
      @grown.push(Grown { start: task.start, end: task.end, first_child })
    }
  }

  if @schedule.next == end and not @are_full() {
    proof if @symmetry is none { one_more_level(self) }
    @ends.push(@store.size())
  }
}

pub fn Levels.has_children_of(self, parent: Size) -> Bool { parent < @schedule.next }

// Returns an index that none of this arrangement's children comes before, unless an earlier batch
// has the same child.
pub fn Levels.first_child_near(edit self, parent: Size, moves: Moves) -> Size {
  proved require @shape == moves.shape()

  @grow_past(parent, moves)
  @grown[@grown.partition_point(each => each.end <= parent)].first_child
}

// Returns the first way to reach the goal by one more move from this level, given that there's one,
// and that it isn't from before the index `from`. The level has to fit within the limit, but it's
// only grown as far as that takes.
pub fn Levels.first_hit(edit self, level: Size, from: Size, goal: Goal, moves: Moves) -> Hit {
  proved require @shape == moves.shape()

  var start = @start_of(level)
  if not moves.can_lose_bytes { start += (from - start).round_down(batch.capacity) }

  loop {
    is_whole = level <= @depth()
    @scratch.load(@store, start, if is_whole { @ends[level] } else { @store.size() }, moves)
    if @scratch.parents.size < batch.capacity and not is_whole {
      if @are_full() { panic("the level fits") }
      @grow(1, moves)
      continue
    }

    if @scratch.end > from and @scratch.first_hit(goal, moves) is some(hit) { return hit }
    if @scratch.end == start { panic("the level has a way to the goal") }
    start = @scratch.end
  }
}

// Returns the puzzle's moves that lead to this arrangement, and then those of the packed moves with
// these numbers.
pub fn Levels.answer(edit self, index: Size, numbers: [Size], moves: Moves) -> List<Size> {
  proved require @shape == moves.shape()

  var backward = numbers.reversed(), at = index
  while at != 0 {
    backward.push(@store.move_to(at))
    parents = @batch_before(at)
    @scratch.load(@store, parents.start, parents.end, moves)
    at = @scratch.indexes[@store.parent_slot(at)]
  }

  backward.reversed().map(number => moves.list[number].index)
}

// Returns the batch that has the parent of an arrangement other than the start.
fn Levels.batch_before(self, index: Size) -> Grown {
  @grown[@grown.partition_point(each => each.first_child <= index) - 1]
}

// Returns how many arrangements there are by the time this hit comes up, if the levels grow a move
// at a time and stop once they're full.
pub fn Levels.size_before(edit self, hit: Hit, moves: Moves) -> Size {
  proved require @shape == moves.shape()

  @grow_past(hit.batch_start, moves)
  min(@size_before_move(hit.batch_start, hit.move), @size_by_moves())
}

// Returns how many arrangements there are, without those that come after the move that made the
// levels full.
pub fn Levels.size_by_moves(self) -> Size {
  if not @are_full() { return @store.size() }
  @size_before_move(@batch_before(@limit).start, Int(@store.move_to(@limit)) + 1)
}

fn Levels.size_before_move(self, batch_start: Size, move: Size) -> Size {
  number = @grown.partition_point(each => each.start < batch_start)
  start = @grown.get(number)?.first_child else @store.size()
  @store.first_by_move(start, @grown.get(number + 1)?.first_child else @store.size(), move)
}
