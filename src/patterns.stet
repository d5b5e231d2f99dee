// The search backward from the goal. A pattern requires some places to hold certain values, and
// level n has patterns from which n moves reach the goal. So an answer of a + b moves exists just
// if an arrangement that takes a moves matches a pattern of level b, given that no shorter one
// does.
//
// A pattern is a row of the values that it wants, and then a row with 1 where it requires them.
part proofs/patterns

import ./batch { byte_from, shuffled }
import ./moves { Change, Moves, PackedMove, is_change_of, is_optional, nowhere, tracked_places }
import ./search_spec { is_within, meets }
import ./seen { Candidates, Seen }

const patterns_at_once = 256

// `ends` has, for each level, how many patterns it and those before it have.
pub type Patterns {
  pub readonly seen: Seen,
  pub readonly ends: List<Size>,
  pub readonly goal: ProofOnly<List<u8?>>,
}
  claim @ends.last() == @seen.items.size
  claim every later in 0..@ends.size {
    every earlier in 0..later { @ends[earlier] <= @ends[later] }
  }

// A row matches a pattern of some level or an earlier one just if it's that near to the goal.
pub spec fn Patterns.lead_to_goal(self, table: [[Int?]], places: Size) -> Bool {
  goal = @goal
  (every pattern in @seen.items { is_pattern(pattern, places, goal.size) })
    and every level, end in @ends {
      every row: List<u8> {
        if row.size == goal.size {
          is_within(table, goal, row, level) == matches_any(row, @seen.items, end)
        }
      }
    }
}

// It requires nothing of the padding, and wants zeros there.
pub spec fn is_pattern(pattern: [u8], places: Size, row_size: Int) -> Bool {
  pattern.size == 2 * row_size
    and every place in places..row_size { pattern[place] == 0 and pattern[row_size + place] == 0 }
}

pub spec fn matches(row: [u8], pattern: [u8]) -> Bool {
  pattern.size == 2 * row.size
    and every place, value in row { pattern[row.size + place] == 0 or pattern[place] == value }
}

// The row matches one of the patterns before `end`.
pub spec fn matches_any(row: [u8], patterns: [[u8]], end: Int) -> Bool {
  any index in 0..min(end, patterns.size) { matches(row, patterns[index]) }
}

pub fn Patterns.new(goal: [u8?]) -> Patterns {
  claim result.ends.size == 1 and result.goal == goal
  claim every table: List<List<Size?>> {
    every places: Size {
      if every place in places..goal.size { goal[place] is none } {
        result.lead_to_goal(table, places)
      }
    }
  }

  pattern = goal.map(wanted => wanted else 0) + goal.map(wanted => u8(Int(wanted is not none)))
  var seen = Seen.new(pattern.size)
  seen.add(pattern)
  prove seen.items[0] == pattern and seen.items.get(1) is none
  prove every row: List<u8> {
    if row.size == goal.size { meets(goal, row) == matches(row, pattern) }
  }

  Patterns { seen, ends: [1], goal: proof_only(goal) }
}

// Returns the number of the last level.
pub fn Patterns.depth(self) -> Size { @ends.size - 1 }

pub fn Patterns.size(self) -> Size { @seen.size() }

pub fn Patterns.size_of(self, level: Size) -> Size { @ends[level] - @start_of(level) }

fn Patterns.start_of(self, level: Size) -> Size {
  if level == 0 { 0 } else { @ends[level - 1] }
}

pub spec fn Patterns.level(self, level: Int) -> [[u8]] {
  if 0 <= level < @ends.size { @seen.items[@first_of(level)..@ends[level]] } else { [] }
}

// The index of a level's first pattern.
pub spec fn Patterns.first_of(self, level: Int) -> Int { @ends.get(level - 1) else 0 }

// Returns the values that a pattern wants, and its flags for the places that it requires.
pub fn Patterns.get(self, level: Size, position: Size) -> ([u8], [u8]) {
  claim if @seen.items.get(@first_of(level) + position) is some(pattern) {
    result.0 == pattern[..pattern.size / 2] and result.1 == pattern[pattern.size / 2..]
  }

  pattern = @seen.row(@start_of(level) + position)
  (pattern[..pattern.size / 2], pattern[pattern.size / 2..])
}

// Says whether the goal requires all of this many places.
pub fn Patterns.is_goal_whole(self, places: Size) -> Bool { not @get(0, 0).1[..places].has(0) }

// Adds a level. It leaves out the patterns of earlier ones.
pub fn Patterns.grow(edit self, moves: Moves) {
  proved require @goal.size == moves.row_size and @lead_to_goal(moves.table, moves.places)
  claim @lead_to_goal(moves.table, moves.places)
    and @ends.size == old @ends.size + 1
    and @goal == old @goal

  footprints = moves.list.map(move => Footprint.new(move, moves))
  var after = List.filled(2 * moves.row_size, u8(0)), before = copy after
  var found = Candidates.new()
  spec first = @seen.items
  spec depth = @ends.size - 1
  proof earlier_levels_are_undone(self, @goal, moves.table, moves.places)
  for index in @start_of(@depth())..@size() {
    invariant after.size == before.size == 2 * moves.row_size and @ends == old @ends
    invariant first.is_prefix_of(@seen.items)
      and are_near(@seen.items + found.items, @goal, moves.table, moves.places, depth + 1)
    invariant every done in 0..index {
      is_undone(first[done], moves.table, moves.table.size, @seen.items + found.items)
    }

    after.copy_from(@seen.row(index))
    required = place_bits(after[moves.row_size..])
    for number, footprint in footprints {
      invariant after == first[index] and before.size == after.size and @ends == old @ends
      invariant every done in 0..index {
        is_undone(first[done], moves.table, moves.table.size, @seen.items + found.items)
      }

      invariant is_undone(after, moves.table, number, @seen.items + found.items)

      spec known = @seen.items + found.items
      if not footprint.matters_to(required) {
        proof gives_nothing_new(moves, number, footprint, after, required, known)
        continue
      }

      if not undo(moves, number, after, edit before) { continue }

      proof one_more_pattern(old self, index, @goal, moves.table, moves.places, number, before)
      found.push(before)
      if found.size() >= patterns_at_once {
        spec added = @seen.items
        @seen.add_all(found, (_, _, _) => {})
        prove have_same(@seen.items + [], known + [before]) by {
          same_after_adding(added, found.items, @seen.items)
        }

        found.clear()
      }

      proof {
        still_undone(first, index, moves.table, number, known, before, @seen.items + found.items)
      }
    }
  }

  spec added = @seen.items
  @seen.add_all(found, (_, _, _) => {})
  proof {
    next_level(old self, @goal, moves.table, moves.places, added + found.items, @seen.items)
  }

  @ends.push(@seen.size())
}

// Sets `before` to what has to hold for `after` to hold once the move with this number is made.
// Returns false if nothing will do, as when two places want different values from the same source.
inline fn undo(moves: Moves, number: Size, after: [u8], edit before: [u8]) -> Bool {
  proved require number < moves.list.size and is_pattern(after, moves.places, moves.row_size)
  claim if result { is_pattern(before, moves.places, moves.row_size) }
  claim every row: List<u8> {
    if row.size == moves.row_size {
      matches(shuffled(moves.table[number], row), after) == (result and matches(row, before))
    }
  }

  changes = moves.list[number].changes
  spec sources = moves.table[number]
  flags = after.size / 2
  before.copy_from(after)
  for count, change in changes {
    invariant before.size == after.size and every place in 0..flags {
      if is_written(changes[..count], place) {
        before[place] == 0 and before[flags + place] == 0
      } else {
        before[place] == after[place] and before[flags + place] == after[flags + place]
      }
    }

    (before[change.to], before[flags + change.to]) = (0, 0)
  }

  for count, change in changes {
    invariant is_pattern(before, moves.places, flags) and asks_no_more(before, after, sources)
    invariant every place in 0..flags {
      is_written(changes, place) or is_carried(before, after, sources, place)
    }

    invariant every done in changes[..count] { is_carried(before, after, sources, done.to) }

    if after[flags + change.to] == 0 { continue }
    wanted = after[change.to]
    if change.from == nowhere {
      if wanted != 0 { return false }
      continue
    }

    if before[flags + change.from] != 0 and before[change.from] != wanted { return false }
    (before[change.from], before[flags + change.from]) = (wanted, 1)
  }

  true
}

// The places that a move writes, and those of its optional changes. Each has a bit, apart from the
// untracked ones, which share the last.
data Footprint { written: u64, optional: u64 }

fn Footprint.new(move: PackedMove, moves: Moves) -> Footprint {
  claim result.is_of(move, moves.optional_changes)

  var written: u64 = 0, optional: u64 = 0
  for change in move.changes { written |= bit_of(change.to) }
  for number in move.optional { optional |= bit_of(moves.optional_changes[number].to) }
  Footprint { written, optional }
}

// A move gives nothing new if it writes no required place, or if an earlier move only differs from
// it in a place that isn't required.
inline fn Footprint.matters_to(self, required: u64) -> Bool {
  (@written & required != 0) & (@optional & ~required == 0)
}

fn place_bits(flags: [u8]) -> u64 {
  claim has_bits_of(result, flags)

  var bits: u64 = 0
  for place, flag in flags {
    bits |= if flag == 0 { 0 } else { bit_of(place) }
  }

  bits
}

inline fn bit_of(place: Size) -> u64 {
  claim every k in 0..64 { has_bit(result, k) == (k == bit_number(place)) }

  u64(1) << min(place, tracked_places - 1)
}
