// The search backward from the goal. A pattern requires some places to hold certain values, and
// level n has patterns from which n moves reach the goal. So an answer of a + b moves exists just
// if an arrangement that takes a moves matches a pattern of level b, given that no shorter one
// does.
//
// A pattern is a row of the values that it wants, and then a row with 1 where it requires them.
import ./moves { Change, Moves, PackedMove, nowhere, tracked_places }
import ./seen { Candidates, Seen }

const patterns_at_once = 256

// `ends` has, for each level, how many patterns it and those before it have.
pub type Patterns { seen: Seen, ends: List<Size> }

pub fn Patterns.new(goal: [u8?]) -> Patterns {
  pattern = goal.map(wanted => wanted else 0) + goal.map(wanted => u8(Int(wanted is not none)))
  var seen = Seen.new(pattern.size)
  seen.add(pattern)
  Patterns { seen, ends: [1] }
}

// Returns the number of the last level.
pub fn Patterns.depth(self) -> Size { @ends.size - 1 }

pub fn Patterns.size(self) -> Size { @seen.size() }

pub fn Patterns.size_of(self, level: Size) -> Size { @ends[level] - @start_of(level) }

fn Patterns.start_of(self, level: Size) -> Size {
  if level == 0 { 0 } else { @ends[level - 1] }
}

// Returns the values that a pattern wants, and its flags for the places that it requires.
pub fn Patterns.get(self, level: Size, position: Size) -> ([u8], [u8]) {
  pattern = @seen.row(@start_of(level) + position)
  (pattern[..pattern.size / 2], pattern[pattern.size / 2..])
}

// Says whether the goal requires all of this many places.
pub fn Patterns.is_goal_whole(self, places: Size) -> Bool { not @get(0, 0).1[..places].has(0) }

// Adds a level. It leaves out the patterns of earlier ones.
pub fn Patterns.grow(edit self, moves: Moves) {
  reaches = moves.list.map(move => Reach.new(move, moves))
  var after = List.filled(2 * moves.row_size, u8(0)), before = copy after
  var found = Candidates.new()
  for index in @start_of(@depth())..@size() {
    after.copy_from(@seen.row(index))
    required = place_bits(after[moves.row_size..])
    for number, reach in reaches {
      if not reach.matters_to(required) { continue }
      if not undo(moves.list[number].changes, after, edit before) { continue }

      found.push(before)
      if found.size() >= patterns_at_once {
        @seen.add_all(found, (_, _, _) => {})
        found.clear()
      }
    }
  }

  @seen.add_all(found, (_, _, _) => {})
  @ends.push(@size())
}

// Sets `before` to what has to hold for `after` to hold once the changes are made. Returns false if
// nothing will do, as when two places want different values from the same source.
inline fn undo(changes: [Change], after: [u8], edit before: [u8]) -> Bool {
  flags = after.size / 2
  before.copy_from(after)
  for change in changes { (before[change.to], before[flags + change.to]) = (0, 0) }

  for change in changes {
    if after[flags + change.to] == 0 { continue }
    wanted = after[change.to]
    if change.from == nowhere {
      if wanted != 0 { return false }
      continue
    }

    if before[flags + change.from] != 0 and before[change.from] != wanted { return false }
    (before[change.from], before[flags + change.from]) = (wanted, 1)
  }

  true
}

// The places that a move writes, and those of its optional changes. Each has a bit, apart from the
// untracked ones, which share the last.
data Reach { written: u64, optional: u64 }

fn Reach.new(move: PackedMove, moves: Moves) -> Reach {
  var written: u64 = 0, optional: u64 = 0
  for change in move.changes { written |= bit_of(change.to) }
  for number in move.optional { optional |= bit_of(moves.optional_changes[number].to) }
  Reach { written, optional }
}

// A move gives nothing new if it writes no required place, or if an earlier move only differs from
// it in a place that isn't required.
inline fn Reach.matters_to(self, required: u64) -> Bool {
  (@written & required != 0) & (@optional & ~required == 0)
}

fn place_bits(flags: [u8]) -> u64 {
  var bits: u64 = 0
  for place, flag in flags {
    bits |= if flag == 0 { 0 } else { bit_of(place) }
  }

  bits
}

inline fn bit_of(place: Size) -> u64 { u64(1) << min(place, tracked_places - 1) }
