// Which moves needn't be made straight after which others, since there's another way to the same
// arrangement. That's found by making every pair of moves on bytes that are all different.
part proofs/pairs

import parallel
import ./batch { Batch, Count, Selection, shuffled }
import ./moves { Moves, PackedMove, is_covered, nowhere, tracked_places }
import ./seen { Candidates, Seen }

// With fewer moves than this, finding the pairs isn't worth starting threads for.
const min_shared_moves = 100

// The last move of an arrangement that a search starts from.
pub const no_move = u32.max_value()

// Each list has an item for each first move, with the second moves that it's true of. Moves are
// numbered by their positions in the list of packed moves.
pub type Pairs {
  // One move or none does the same as the two, so a search has had their child already.
  pub readonly repeats: List<List<u32>>,

  // Another pair does the same, and has an earlier second move. Every intact arrangement is still
  // reached without these, but not in the same order, and some that have lost a byte aren't.
  pub readonly reorders: List<List<u32>>,
}

// One move or none does the same as each of these pairs.
pub spec fn are_repeats(repeats: [[u32]], table: [[Int?]], places: Size) -> Bool {
  every first, seconds in repeats {
    every second in seconds { is_repeat(table, places, first, second) }
  }
}

pub spec fn is_repeat(table: [[Int?]], places: Size, first: Int, second: Int) -> Bool {
  0 <= first < table.size
    and 0 <= second < table.size
    and is_covered(table, combined(table[first], table[second]), places)
}

// The sources of one move followed by another.
pub spec fn combined(first: [Int?], second: [Int?]) -> [Int?] {
  claim result.size == second.size
  claim every place, source in second {
    result[place] == if source is some(from) { first.get(from) else none } else { none }
  }

  second.map(source => if source is some(from) { first.get(from) else none } else { none })
}

// Returns pairs that rule nothing out.
pub fn Pairs.unknown() -> Pairs {
  claim result.repeats.is_empty()

  Pairs { repeats: [], reorders: [] }
}

pub fn Pairs.are_known(self) -> Bool { not @repeats.is_empty() }

pub fn Pairs.new(moves: Moves) -> Pairs {
  claim are_repeats(result.repeats, moves.table, moves.places)

  count = moves.list.size
  var pairs = Pairs.with_room(count)
  if moves.places > 255 { return pairs }

  // Pairs that do the same have the same hash, so each core can take those with some of the hashes.
  parts = if count < min_shared_moves { 1 } else { 4 }
  for part in parallel.filled_by(parts, part => pairs_in_part(moves, part, parts)) {
    for first in 0..count {
      pairs.repeats[first].extend(part.repeats[first])
      pairs.reorders[first].extend(part.reorders[first])
    }
  }

  pairs
}

fn Pairs.with_room(count: Size) -> Pairs {
  Pairs { repeats: List.filled(count, []), reorders: List.filled(count, []) }
}

// Returns each move's child of the row, in order.
inline fn children_of(row: [u8], moves: Moves) -> List<Batch> {
  require row.size == moves.row_size
  claim are_children(result, moves.table, moves.table.size, row)

  var parent = Batch.new(row.size)
  parent.push(row)
  var children = List.filled(moves.list.size.ceil_div(batch.capacity), Batch.new(row.size))
  for number, move in moves.list {
    invariant are_children(children, moves.table, number, row)

    only = Selection.first(1)
    proof batch.first_slots(only, 1, batch.capacity)
    children[number / batch.capacity].add_children(parent, only, move.shuffle)
  }

  children
}

simd fn pairs_in_part(moves: Moves, part: Size, parts: Size) -> Pairs {
  proved require moves.places <= 255
  claim are_repeats(result.repeats, moves.table, moves.places)

  // The unmoved bytes get index 0, and each move's child gets its number plus one.
  count = moves.list.size
  start = List.filled_by(moves.row_size, at => if at < moves.places { u8(at + 1) } else { 0 })
  singles = children_of(start, moves)
  var seen = Seen.new(start.size), candidates = Candidates.new()
  candidates.push(start)
  for each in singles {
    invariant every row in candidates.items { is_one_move_from(start, row, moves.table) }

    candidates.push_all(each)
  }

  seen.add_all(candidates, (_, _, _) => {})
  if seen.size() != count + 1 { panic("the moves all differ, and each changes something") }
  spec near = seen.items
  prove every row in near { is_one_move_from(start, row, moves.table) }

  copied = moves.list.map(move => copied_places(move, moves))
  dropped = moves.list.map(move => move.dropped.sum(place => u64(1) << place))
  var pairs = Pairs.with_room(count), children = Batch.new(start.size), firsts = List<Size>()
  var hashes = [u64(0); batch.capacity], slots = List<batch.Slot>()
  for second, move in moves.list {
    invariant are_repeats(pairs.repeats, moves.table, moves.places)
      and near.is_prefix_of(seen.items)

    candidates.clear()
    firsts.clear()
    for position, each in singles {
      invariant children.width() == moves.row_size
      invariant are_pairs(candidates.items, firsts, second, moves.table, start)

      children.clear()
      all = Selection.first(each.size)
      proof batch.first_slots(all, each.size, batch.capacity)
      children.add_children(each, all, move.shuffle)
      children.hash_all(edit hashes)
      own = Selection.where_true(slot => (hashes[slot] >> 32) & u64(parts - 1) == part)
      slots.clear()
      own.only(all).each(slot => {
        invariant every earlier in slots { earlier < each.size }

        slots.push(slot)
      })

      for slot in slots {
        candidates.push_from(children, slot, hashes[slot])
        firsts.push(position * batch.capacity + slot)
      }
    }

    earlier = seen.size()
    seen.add_all(candidates, (position, index, _) => {
      invariant are_repeats(pairs.repeats, moves.table, moves.places)
        and near.is_prefix_of(seen.items)

      prove seen.items.get(index) == candidates.items[position]
      proof if index <= count { is_a_repeat(moves, start, firsts[position], second) }

      // If the second move drops every copy that the first made, the pair gets past the sieve where
      // the one move wouldn't. Its child then counts toward the limit.
      first = firsts[position]
      if index == 0 or (index <= count and copied[first] & dropped[index - 1] == 0) {
        pairs.repeats[first].push(u32(second))
      } else if index < earlier {
        pairs.reorders[first].push(u32(second))
      }
    })
  }

  pairs
}

// Returns a bit for each tracked place whose byte the move copies, or takes out of the sieve's
// sight.
fn copied_places(move: PackedMove, moves: Moves) -> u64 {
  if moves.places > tracked_places { return ~u64(0) }

  var once = ~u64(0), twice: u64 = 0
  for change in move.changes { once &= ~(u64(1) << change.to) }
  for change in move.changes {
    bit = if change.from == nowhere { 0 } else { u64(1) << change.from }
    twice |= once & bit
    once |= bit
  }

  twice
}

// For each second move, the arrangements of a batch on which it would make one kind of pair. Its
// methods take that kind's list, which is empty while the pairs are unknown.
pub type Sequels { slots: List<Selection> }

pub spec fn Sequels.has(self, second: Int, slot: Int) -> Bool {
  0 <= slot < batch.capacity and @slots.get(second) is some(chosen) and chosen.has(slot)
}

// Each slot that it has for a second move was reached by a move that makes a pair with that.
pub spec fn Sequels.are_true_of(self, seconds: [[u32]], last_moves: [u32]) -> Bool {
  every second in 0..@slots.size {
    every slot in 0..batch.capacity {
      if @has(second, slot) {
        last_moves.get(slot) is some(first)
          and first != no_move
          and seconds.get(first) is some(own)
          and own.has(second)
      }
    }
  }
}

pub fn Sequels.new() -> Sequels { Sequels { slots: [] } }

pub inline fn Sequels.of(self, second: Size) -> Selection {
  claim every slot in 0..batch.capacity { result.has(slot) == @has(second, slot) }

  if @slots.is_empty() { Selection.first(0) } else { @slots[second] }
}

pub inline fn Sequels.clear(edit self) {
  claim every second in 0..@slots.size {
    every slot in 0..batch.capacity { not @has(second, slot) }
  }

  @slots.fill(Selection.first(0))
}

// Notes that the slots from `start` up to `end` were reached by this move.
pub inline fn Sequels.add(edit self, seconds: [List<u32>], move: Size, start: Count, end: Count) {
  claim @only_adds(old self, seconds.get(move) else [], start, end)

  if seconds.is_empty() { return }

  @slots.grow_to(seconds.size, Selection.first(0))
  run = Selection.first(end).without(Selection.first(start))
  for second in seconds[move] { @slots[second] = @slots[second].plus(run) }
}

// Starts again, for a batch whose arrangements were reached by these moves.
pub inline fn Sequels.load(edit self, seconds: [List<u32>], last_moves: [u32]) {
  claim @are_true_of(seconds, last_moves)

  @clear()
  var start: Count = 0
  for end in 1..=last_moves.size {
    invariant every slot in start..min(end, last_moves.size) {
      last_moves[slot] == last_moves[start]
    }

    move = last_moves[start]
    if last_moves.get(end) == move { continue }
    if move != no_move { @add(seconds, move, start, end) }
    start = end
  }
}
