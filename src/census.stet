// Decides whether the levels up to some depth would fit within the limit, without keeping them.
//
// A descent goes on depth first from the last whole level, and so comes to some arrangements more
// than once. Counting them all gives a number that's never too small. Counting their different
// hashes gives one that's never too large. Unless the limit is close, one of those settles it for
// certain. The estimates and constants here only choose what to try, and can't change the answer.
import parallel
import ./batch
import ./descent { Descent }
import ./hash_bits { HashBits }
import ./levels { Levels, Limit }
import ./moves { Moves, Shape }
import ./packed { Packed }
import ./symmetry { Symmetry }

// Each worker has a set of hashes of its own, so more of them would take more memory.
const workers = 4

// With more bits for each arrangement that's needed, fewer share one. It takes the most that stay
// in the cache, within these bounds, and more than the fewest if there may be few arrangements to
// spare.
const cached_bits = 1 << 23
const fewest_bits_each = 3
const close_bits_each = 4
const most_bits_each = 8

// It gives up on finding enough different hashes after this many tries for each that it needs.
const max_tries_each = 12

// The rest are shares of the limit. A level that's likely to take no more than this is grown, since
// a descent that starts from it has fewer repeats. That matters less for a descent of one or two
// steps.
const cheap_fill = 1.0 / 8.0
const cheap_fill_near = 1.0 / 64.0

// Estimates tend to be high. Outside these, it's worth trying a descent.
const likely_to_fit = 0.5
pub const likely_to_overflow = 1.25

// A descent takes no more steps than this, and isn't worth it for fewer arrangements than this.
const max_steps = 4
const min_descent_size = 200.0

// What's known about whether one start's levels fit: they do up to `fitting`, and they don't from
// `overflowing`. If its rows are alike, `families` is a smaller set of levels to count by.
pub type Census {
  fitting: Size = 0,
  pub readonly overflowing: Int = Int.max_value(),
  has_sought_families: Bool = false,
  families: Levels? = none,
}

pub spec fn Census.is_for(self, shape: Shape) -> Bool {
  if @families is some(own) { own.shape == shape }
}

pub fn Census.new() -> Census { Census {} }

// Says whether this level and those before it fit within the limit.
pub fn Census.fits(
  edit self,
  edit levels: Levels,
  level: Size,
  problem: Packed,
  edit moves: Moves,
) -> Bool {
  proved require levels.shape == moves.shape() and @is_for(moves.shape())
  claim levels.is_from(old levels)
    and moves.shape() == (old moves).shape()
    and @is_for(moves.shape())

  if level <= max(@fitting, levels.depth()) { return true }
  if level >= @overflowing or levels.are_full() { return false }

  if not @has_sought_families and levels.estimate(level) >= min_descent_size {
    @has_sought_families = true
    @families = families_of(problem, moves, levels.limit)
  }

  by_families = if edit @families is some(own) { settle(edit own, level, edit moves) } else { none }
  is_fitting =
    by_families else settle(edit levels, level, edit moves) else panic("whole levels settle it")
  if is_fitting { @fitting = level } else { @overflowing = level }
  is_fitting
}

// If no more than their limit of them are kept, the whole levels fit. If more than that many are of
// full size, they don't.
fn families_of(problem: Packed, moves: Moves, limit: Limit) -> Levels? {
  alike = try Symmetry.find(problem, moves)
  Levels.new(problem, moves, try Limit.of(limit / alike.family_size()), alike)
}

// Says whether the levels fit up to this one. Whenever a descent doesn't settle it, one more level
// is grown. Only levels of families can leave it unsettled.
fn settle(edit levels: Levels, level: Size, edit moves: Moves) -> Bool? {
  proved require levels.shape == moves.shape()
  claim levels.is_from(old levels) and moves.shape() == (old moves).shape()

  var overflow_tries = 2
  while levels.depth() < level and not levels.are_full() {
    next = levels.depth() + 1
    levels.begin(moves)
    if levels.depth() == next or levels.are_full() { continue }

    if level - levels.depth() <= max_steps and levels.estimate(level) >= min_descent_size {
      fill = levels.estimated_fill(level)
      is_cheap = levels.estimated_fill(next)
        <= if level - next < 2 { cheap_fill_near } else { cheap_fill }
      moves.study_pairs(min(levels.estimate(level), F64(levels.limit)))
      if not is_cheap and fill > likely_to_overflow and overflow_tries > 0 {
        if surely_overflows(levels, level, moves) { return false }
        overflow_tries -= 1
      }

      if (not is_cheap or fill < likely_to_fit) and surely_fits(levels, level, moves) {
        return true
      }
    }

    _ = levels.grow_to(next, edit moves)
  }

  if levels.depth() >= level { return true }
  if levels.symmetry is none { return false }

  // Some of the families that filled the levels may be small, or be kept more than once.
  if overflow_tries > 0 and surely_overflows(levels, min(level, levels.depth() + 2), moves) {
    false
  } else {
    none
  }
}

// Returns true only if this level and those before it fit.
fn surely_fits(levels: Levels, level: Size, moves: Moves) -> Bool {
  require level > levels.depth()

  room = levels.limit - levels.ends[levels.depth()]
  quota = (room + room / 8) / workers + batch.capacity
  counts = parallel.filled_by(workers, worker => {
    var descent = Descent.new(levels, moves, level, worker, workers, none)
    descent.run(levels, moves, quota)
    if descent.made <= quota { descent.made } else { room + 1 }
  })

  counts.sum() <= room
}

// Returns true only if this level and those before it don't fit.
fn surely_overflows(levels: Levels, level: Size, moves: Moves) -> Bool {
  require level > levels.depth()

  limit = levels.limit
  is_close = levels.estimated_fill(level) < 2.0
  fewest = limit * if is_close { close_bits_each } else { fewest_bits_each }
  bits = cached_bits.clamp(fewest, most_bits_each * limit)
  var descents = parallel.filled_by(workers, worker => {
    Descent.new(levels, moves, level, worker, workers, HashBits.new(bits))
  })

  var quota = limit, made = 0, different = 0
  loop {
    descents.parallel_each((_, edit descent) => descent.run(levels, moves, quota / workers))

    (made_before, different_before) = (made, different)
    (made, different) = (descents.sum(descent => descent.made), count_hashes(descents))
    if different > limit { return true }
    if descents.all(descent => descent.is_done()) or different == different_before { return false }

    // New hashes come ever more slowly, so the next round allows for less than this one's rate.
    tries_each = F64(made - made_before) / F64(different - different_before)
    tries = (tries_each * F64(limit - different)).to_int_clamped(0, max_tries_each * limit)
    quota = made + tries + tries / 4 + limit / 32 + workers
    if quota > max_tries_each * limit { return false }
  }
}

fn count_hashes(descents: [Descent]) -> Int {
  var all = List<read HashBits>()
  for descent in descents {
    if descent.hashes is some(own) { all.push(own) }
  }

  parallel.filled_by(workers, part => hash_bits.count_in_part(all, part, workers)).sum()
}
