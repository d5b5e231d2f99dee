// Decides whether the levels up to some depth would fit within the limit, without keeping them.
//
// It goes on depth first from the last whole level, and so it comes to some arrangements more than
// once. Counting them all gives a number that's never too small. Counting their different hashes
// gives one that's never too large. Unless the limit is close, one of those settles it for certain.
import parallel
import ./batch { Batch }
import ./levels { Levels }
import ./moves { Moves }
import ./pairs { Sequels, no_move }
import ./sieve { Sieve }

// Each worker has a set of hashes of its own, so more of them would take more memory.
const workers = 4

// It gives up on finding enough different hashes after this many tries for each that it needs.
const max_tries_each = 12

// Returns a rough guess of how many arrangements this level and those before it have. It goes by
// two levels at a time, since they often alternate, as when a row is copied and then shifted.
pub fn estimate(levels: Levels, level: Size) -> F64 {
  depth = levels.depth()
  if level <= depth { return F64(levels.ends[level]) }

  var total = F64(levels.ends[depth]), last = F64(levels.size_of(depth))
  var earlier = F64(levels.size_of(max(depth - 1, 0)))
  growth = last / F64(max(levels.size_of(max(depth - 2, 0)), 1))
  for _ in depth..level {
    (earlier, last) = (last, earlier * growth)
    total += last
  }

  total
}

// Returns true only if this level and those before it fit.
pub fn surely_fits(levels: Levels, level: Size, moves: Moves) -> Bool {
  require level > levels.depth()

  room = levels.limit - levels.ends[levels.depth()]
  counts = parallel.filled_by(workers, worker => {
    var walk = Walk.new(levels, moves, level - levels.depth(), worker)
    while walk.made <= 2 * room / workers and not walk.is_done { walk.step(levels, moves) }
    if walk.is_done { walk.made } else { room + 1 }
  })

  counts.sum() <= room
}

// Returns true only if this level and those before it don't fit.
pub fn surely_overflows(levels: Levels, level: Size, moves: Moves) -> Bool {
  require level > levels.depth()

  limit = levels.limit
  bits_each = if estimate(levels, level) > 2.0 * F64(limit) { 2 } else { 4 }
  words = (bits_each * limit).ceil_div(64)
  var walks = parallel.filled_by(workers, worker => {
    var walk = Walk.new(levels, moves, level - levels.depth(), worker)
    walk.start_marking(levels, words)
    walk
  })

  var quota = limit, made = 0, marked = 0
  loop {
    walks.parallel_each((_, edit walk) => {
      while walk.made <= quota / workers and not walk.is_done { walk.step(levels, moves) }
    })

    (made_before, marked_before) = (made, marked)
    (made, marked) = (walks.sum(walk => walk.made), count_marks(walks))
    if marked > limit { return true }
    if walks.all(walk => walk.is_done) or marked == marked_before { return false }

    // New hashes come ever more slowly, so the next round allows for a little less than this one's
    // rate.
    tries = (limit - marked) * (made - made_before) / (marked - marked_before)
    quota = made + tries + tries / 4 + limit / 32 + workers
    if quota > max_tries_each * limit { return false }
  }
}

fn count_marks(walks: [Walk]) -> Int {
  size = walks[0].marks.size
  parallel
    .filled_by(workers, part => {
      count_marks_in(walks, size * part / workers, size * (part + 1) / workers)
    })
    .sum()
}

simd fn count_marks_in(walks: [Walk], start: Size, end: Size) -> Int {
  var count = 0
  for at in start..end {
    var word: u64 = 0
    for worker in 0..workers { word |= walks[worker].marks[at] }
    count += word.count_ones()
  }

  count
}

// The arrangements that are waiting at one depth.
type Stage { batch: Batch, sieve: Sieve, repeats: Sequels, reorders: Sequels }

// One worker's share of the arrangements up to `steps` moves after the last whole level.
type Walk {
  steps: Size,
  stages: List<Stage>,

  // Where its next batch of that level starts.
  next: Size,
  is_done: Bool,

  // How many arrangements it has come to. If it's marking them, `marks` has a bit set for each.
  made: Int,
  marks: List<u64>,
}

fn Walk.new(levels: Levels, moves: Moves, steps: Size, worker: Size) -> Walk {
  Walk {
    steps,
    stages: List.filled_by(steps + 1, _ => {
      Stage {
        batch: Batch.new(moves.row_size),
        sieve: Sieve.new(moves, levels.needed),
        repeats: Sequels.new(),
        reorders: Sequels.new(),
      }
    }),
    next: levels.start_of(levels.depth()) + worker * batch.capacity,
    is_done: false,
    made: 0,
    marks: [],
  }
}

fn Walk.start_marking(edit self, levels: Levels, words: Size) {
  @marks = List.filled(words, 0)
  worker = (@next - levels.start_of(levels.depth())) / batch.capacity
  for index in worker..levels.ends[levels.depth()] by workers {
    mark(edit @marks, batch.hash_of(levels.store.row(index)))
  }
}

inline fn mark(edit marks: [u64], hash: u64) {
  bit = ((hash & 0xffff_ffff) * u64(marks.size)) >> 26
  marks[bit >> 6] |= u64(1) << Int(bit & 63)
}

// Goes on from one more batch of the last whole level.
fn Walk.step(edit self, levels: Levels, moves: Moves) {
  end = levels.ends[levels.depth()]
  var last_moves = List<u32>()
  edit first = @stages[0]
  for index in @next..min(@next + batch.capacity, end) {
    first.batch.push(levels.store.row(index))
    last_moves.push(if index == 0 { no_move } else { levels.store.move_to(index) })
  }

  first.repeats.load(moves.pairs.repeats, last_moves)
  first.reorders.load(moves.pairs.reorders, last_moves)
  @next += workers * batch.capacity
  @is_done = @next >= end
  for depth in 0..if @is_done { @steps + 1 } else { 1 } { @empty_stage(depth, moves) }
}

// Passes the children of one stage on to the next, which is emptied in turn whenever it's full.
simd fn Walk.empty_stage(edit self, depth: Size, moves: Moves) {
  if depth > 0 and not @marks.is_empty() {
    waiting = @stages[depth].batch
    for slot in 0..waiting.size { mark(edit @marks, waiting.hash(slot)) }
  }

  if depth < @steps {
    edit own = @stages[depth]
    own.sieve.load(own.batch, moves)

    // The last children needn't be made just to be counted.
    is_marking = not @marks.is_empty()
    makes_children = depth + 1 < @steps or is_marking
    for number, move in moves.list {
      stage = @stages[depth]
      counted = stage.sieve.select(move).without(stage.repeats.of(number))
      chosen = counted.without(stage.reorders.of(number))

      // A child that has lost a byte counts toward the limit, and its other order may not be made.
      @made += if moves.can_lose_bytes and not is_marking {
        counted.count()
      } else {
        chosen.count()
      }

      if chosen.is_empty() or not makes_children { continue }

      if @stages[depth + 1].batch.size + chosen.count() > batch.capacity {
        @empty_stage(depth + 1, moves)
      }

      @stages.edit_two(depth, depth + 1, (edit parents, edit children) => {
        start = children.batch.size
        children.batch.add_children(parents.batch, chosen, move.shuffle)
        if depth + 1 < @steps {
          children.repeats.add(moves.pairs.repeats, number, start, children.batch.size)
          children.reorders.add(moves.pairs.reorders, number, start, children.batch.size)
        }
      })
    }

    @stages[depth].repeats.clear()
    @stages[depth].reorders.clear()
  }

  @stages[depth].batch.clear()
}
