// The arrangements that can be reached from a start, breadth first. Level n has those that take n
// moves, and is grown by making every move on each batch of the level before it in turn.
//
// That order decides which of several shortest answers is given, and so what a seed generates. It
// doesn't depend on where the goal wants its bytes, so searches can share their levels.
import ./batch { Batch, Goal }
import ./moves { Moves }
import ./packed { Packed }
import ./pairs { Sequels, no_move }
import ./seen { Seen }
import ./sieve { Sieve }

// The number of arrangements that a search may keep.
pub type Limit = Int where 1 <= it <= seen.max_size

// The arrangement that this one came from, and the number of the packed move that was made there.
pub data Link { parent: u32, move: u32 }

// The last move of an answer, and the arrangement that it's made on. That's one of a batch, whose
// indexes are from `batch_start` up to `batch_end`.
pub data Hit { link: Link, batch_start: Size, batch_end: Size }

// Where a batch of parents ends, and where its children start.
data Grown { end: Size, first_child: Size }

pub type Levels {
  pub readonly seen: Seen,
  pub readonly links: List<Link>,
  pub readonly needed: u8,
  pub readonly limit: Limit,

  // For each whole level, how many arrangements it and those before it have. None is over the
  // limit.
  pub readonly ends: List<Size>,

  // The batches whose children have been added, and the first arrangement after them.
  grown: List<Grown>,
  next: Size,
  parents: Parents,
  children: Batch,
  sequels: Sequels,
}

pub fn Levels.new(problem: Packed, moves: Moves, limit: Limit) -> Levels {
  Levels {
    seen: Seen.new(problem.start),
    links: [Link { parent: 0, move: no_move }],
    needed: problem.needed,
    limit,
    ends: if problem.is_intact() { [1] } else { [1, 1] },
    grown: [],
    next: if problem.is_intact() { 0 } else { 1 },
    parents: Parents.new(moves, problem.needed),
    children: Batch.new(moves.row_size),
    sequels: Sequels.new(moves),
  }
}

pub fn Levels.are_for(self, problem: Packed) -> Bool {
  @needed == problem.needed and @seen.row(0) == problem.start
}

// Returns the number of the last whole level.
pub fn Levels.depth(self) -> Size { @ends.size - 1 }

pub fn Levels.start_of(self, level: Size) -> Size {
  if level == 0 { 0 } else { @ends[level - 1] }
}

pub fn Levels.size_of(self, level: Size) -> Size { @ends[level] - @start_of(level) }

// Says whether the level after the last whole one has turned out not to fit.
pub fn Levels.are_full(self) -> Bool { @seen.size() > @limit }

// Grows the levels up to this one, and says whether they fit within the limit.
pub fn Levels.reach(edit self, level: Size, moves: Moves) -> Bool {
  while @depth() < level and not @are_full() { @grow(moves) }
  @depth() >= level
}

// Adds the children of one more batch.
simd fn Levels.grow(edit self, moves: Moves) {
  end = @ends[@depth()]
  @next = @parents.load(@seen, @next, end, moves)
  @grown.push(Grown { end: @next, first_child: @seen.size() })

  last_moves = @parents.indexes[..@parents.batch.size].map(index => @links[index].move)
  @sequels.load(moves.pairs, last_moves)

  var indexes = List<u32>()
  for number, move in moves.list {
    chosen = @parents.sieve.select(move).without(@sequels.repeats[number])
    if chosen.is_empty() { continue }

    @children.clear()
    @children.add_children(@parents.batch, chosen, move.shuffle)
    indexes.clear()
    chosen.each(slot => indexes.push(@parents.indexes[slot]))
    @seen.add_all(@children, (slot, index) => {
      if index == @links.size {
        @links.push(Link { parent: indexes[slot], move: u32(number) })
      }
    })

    if @are_full() { return }
  }

  if @next == end { @ends.push(@seen.size()) }
}

// Returns an index that none of this arrangement's children comes before, unless an earlier batch
// has the same child.
pub fn Levels.first_child_near(edit self, parent: Size, moves: Moves) -> Size {
  while @next <= parent { @grow(moves) }
  @grown[@grown.partition_point(each => each.end <= parent)].first_child
}

// Returns the first way to reach the goal by one more move from this level, given that there's one,
// and that it isn't from before the index `from`. The level has to fit within the limit, but it's
// only grown as far as that takes.
pub fn Levels.first_hit(edit self, level: Size, from: Size, goal: Goal, moves: Moves) -> Hit {
  var batch_start = @start_of(level)
  if not moves.can_lose_bytes {
    batch_start += (from - batch_start).round_down(batch.capacity)
  }

  loop {
    is_whole = level <= @depth()
    end = if is_whole { @ends[level] } else { @seen.size() }
    batch_end = @parents.load(@seen, batch_start, end, moves)
    if @parents.batch.size < batch.capacity and not is_whole {
      if @are_full() { panic("the level fits") }
      @grow(moves)
      continue
    }

    if batch_end > from and @try_moves(goal, moves) is some(link) {
      return Hit { link, batch_start, batch_end }
    }

    if batch_start == batch_end { panic("the level has a way to the goal") }
    batch_start = batch_end
  }
}

simd fn Levels.try_moves(edit self, goal: Goal, moves: Moves) -> Link? {
  for number, move in moves.list {
    chosen = @parents.sieve.select(move)
    @children.clear()
    @children.add_children(@parents.batch, chosen, move.shuffle)
    position = @children.find(goal) else continue

    var parents = List<u32>()
    chosen.each(slot => parents.push(@parents.indexes[slot]))
    return Link { parent: parents[position], move: u32(number) }
  }

  none
}

pub fn Levels.answer(self, hit: Hit, moves: Moves) -> List<Size> {
  var answer = List<Size>(), link = hit.link
  loop {
    answer.push(moves.list[link.move].index)
    if link.parent == 0 { return answer.reversed() }
    link = @links[link.parent]
  }
}

// Returns how many arrangements are added before this hit comes up.
pub fn Levels.size_before(edit self, hit: Hit, moves: Moves) -> Size {
  while @next < hit.batch_end and not @are_full() { @grow(moves) }
  1 + @links[1..].partition_point(link => {
    link.parent < hit.batch_start or (link.parent < hit.batch_end and link.move < hit.link.move)
  })
}

// A batch of arrangements that haven't lost a needed byte, and the index of each.
type Parents { batch: Batch, indexes: [u32; batch.capacity], sieve: Sieve }

fn Parents.new(moves: Moves, needed: u8) -> Parents {
  Parents {
    batch: Batch.new(moves.row_size),
    indexes: [0; batch.capacity],
    sieve: Sieve.new(moves, needed),
  }
}

// Fills the batch from these indexes, and returns where it stopped.
fn Parents.load(edit self, seen: Seen, from: Size, end: Size, moves: Moves) -> Size {
  @batch.clear()
  var next = from
  loop {
    while next < end and @batch.size < batch.capacity {
      @indexes[@batch.size] = u32(next)
      @batch.push(seen.row(next))
      next += 1
    }

    @sieve.load(@batch, moves)
    if @sieve.intact.count() == @batch.size { return next }

    @batch.clear()
    @sieve.intact.each(slot => {
      @indexes[@batch.size] = @indexes[slot]
      @batch.push(seen.row(@indexes[slot]))
    })
  }
}
