// Which moves needn't be made straight after which others, since there's another way to the same
// arrangement. That's found by making every pair of moves on bytes that are all different.
import ./batch { Batch, Selection }
import ./moves { Moves, PackedMove, nowhere, tracked_places }
import ./seen { Seen }

// The last move of an arrangement that a search starts from.
pub const no_move = u32.max_value()

// Each list has an item for each first move, with the second moves that it's true of. Moves are
// numbered by their positions in the list of packed moves.
pub type Pairs {
  // One move or none does the same as the two, so a search has had their child already.
  repeats: List<List<u32>>,

  // Another pair does the same, and has an earlier second move. Every intact arrangement is still
  // reached without these, but not in the same order, and some that have lost a byte aren't.
  reorders: List<List<u32>>,
}

// Returns pairs that rule nothing out.
pub fn Pairs.unknown() -> Pairs { Pairs { repeats: [], reorders: [] } }

pub fn Pairs.are_known(self) -> Bool { not @repeats.is_empty() }

pub simd fn Pairs.new(moves: Moves) -> Pairs {
  count = moves.list.size
  var pairs = Pairs { repeats: List.filled(count, []), reorders: List.filled(count, []) }
  if moves.places > 255 { return pairs }

  // The unmoved bytes get index 0, and each move's child gets its number plus one.
  start = List.filled_by(moves.row_size, at => if at < moves.places { u8(at + 1) } else { 0 })
  var seen = Seen.new(start), unmoved = Batch.new(start.size)
  unmoved.push(start)
  var firsts = List.filled(count.ceil_div(batch.capacity), Batch.new(start.size))
  for number, move in moves.list {
    firsts[number / batch.capacity].add_children(unmoved, Selection.first(1), move.shuffle)
  }

  for each in firsts {
    seen.add_all(each, (_, _) => {})
  }

  copied = moves.list.map(move => copied_places(move, moves))
  dropped = moves.list.map(move => move.dropped.sum(place => u64(1) << place))
  var children = Batch.new(start.size)
  for second, move in moves.list {
    earlier = seen.size()
    for position, each in firsts {
      children.clear()
      children.add_children(each, Selection.first(each.size), move.shuffle)
      seen.add_all(children, (slot, index) => {
        first = position * batch.capacity + slot

        // If the second move drops every copy that the first made, the pair gets past the sieve
        // where the one move wouldn't. Its child then counts toward the limit.
        if index == 0 or (index <= count and copied[first] & dropped[index - 1] == 0) {
          pairs.repeats[first].push(u32(second))
        } else if index < earlier {
          pairs.reorders[first].push(u32(second))
        }
      })
    }
  }

  pairs
}

// Returns a bit for each tracked place whose byte the move copies, or takes out of the sieve's
// sight.
fn copied_places(move: PackedMove, moves: Moves) -> u64 {
  if moves.places > tracked_places { return ~u64(0) }

  var once = ~u64(0), twice: u64 = 0
  for change in move.changes { once &= ~(u64(1) << change.to) }
  for change in move.changes {
    bit = if change.from == nowhere { 0 } else { u64(1) << change.from }
    twice |= once & bit
    once |= bit
  }

  twice
}

// For each move, the arrangements of a batch on which it would make such a pair.
pub type Sequels { pub readonly repeats: List<Selection>, pub readonly reorders: List<Selection> }

pub fn Sequels.new(moves: Moves) -> Sequels {
  nothing = List.filled(moves.list.size, Selection.first(0))
  Sequels { repeats: nothing, reorders: nothing }
}

pub inline fn Sequels.clear(edit self) {
  @repeats.fill(Selection.first(0))
  @reorders.fill(Selection.first(0))
}

// Notes that the slots from `start` up to `end` were reached by this move.
pub inline fn Sequels.add(
  edit self,
  pairs: Pairs,
  move: Size,
  start: batch.Count,
  end: batch.Count,
) {
  if not pairs.are_known() { return }

  slots = Selection.first(end).without(Selection.first(start))
  for second in pairs.repeats[move] { @repeats[second] = @repeats[second].plus(slots) }
  for second in pairs.reorders[move] { @reorders[second] = @reorders[second].plus(slots) }
}

// Starts again, for a batch whose arrangements were reached by these moves.
pub inline fn Sequels.load(edit self, pairs: Pairs, last_moves: [u32]) {
  if not pairs.are_known() { return }

  @clear()
  var start: batch.Count = 0
  for end in 1..=last_moves.size {
    move = last_moves[start]
    if last_moves.get(end) == move { continue }
    if move != no_move { @add(pairs, move, start, end) }
    start = end
  }
}
