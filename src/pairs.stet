// Which moves needn't be made straight after which others, since there's another way to the same
// arrangement. That's found by making every pair of moves on bytes that are all different.
import parallel
import ./batch { Batch, Count, Selection }
import ./moves { Moves, PackedMove, nowhere, tracked_places }
import ./seen { Candidates, Seen }

// With fewer moves than this, finding the pairs isn't worth starting threads for.
const min_shared_moves = 100

// The last move of an arrangement that a search starts from.
pub const no_move = u32.max_value()

// Each list has an item for each first move, with the second moves that it's true of. Moves are
// numbered by their positions in the list of packed moves.
pub type Pairs {
  // One move or none does the same as the two, so a search has had their child already.
  pub readonly repeats: List<List<u32>>,

  // Another pair does the same, and has an earlier second move. Every intact arrangement is still
  // reached without these, but not in the same order, and some that have lost a byte aren't.
  pub readonly reorders: List<List<u32>>,
}

// Returns pairs that rule nothing out.
pub fn Pairs.unknown() -> Pairs { Pairs { repeats: [], reorders: [] } }

pub fn Pairs.are_known(self) -> Bool { not @repeats.is_empty() }

pub fn Pairs.new(moves: Moves) -> Pairs {
  count = moves.list.size
  var pairs = Pairs.with_room(count)
  if moves.places > 255 { return pairs }

  // Pairs that do the same have the same hash, so each core can take those with some of the hashes.
  parts = if count < min_shared_moves { 1 } else { 4 }
  for part in parallel.filled_by(parts, part => pairs_in_part(moves, part, parts)) {
    for first in 0..count {
      pairs.repeats[first].extend(part.repeats[first])
      pairs.reorders[first].extend(part.reorders[first])
    }
  }

  pairs
}

fn Pairs.with_room(count: Size) -> Pairs {
  Pairs { repeats: List.filled(count, []), reorders: List.filled(count, []) }
}

simd fn pairs_in_part(moves: Moves, part: Size, parts: Size) -> Pairs {
  // The unmoved bytes get index 0, and each move's child gets its number plus one.
  count = moves.list.size
  start = List.filled_by(moves.row_size, at => if at < moves.places { u8(at + 1) } else { 0 })
  var seen = Seen.new(start.size), unmoved = Batch.new(start.size), candidates = Candidates.new()
  unmoved.push(start)
  candidates.push(start)
  var singles = List.filled(count.ceil_div(batch.capacity), Batch.new(start.size))
  for number, move in moves.list {
    singles[number / batch.capacity].add_children(unmoved, Selection.first(1), move.shuffle)
  }

  for each in singles { candidates.push_all(each) }
  seen.add_all(candidates, (_, _, _) => {})

  copied = moves.list.map(move => copied_places(move, moves))
  dropped = moves.list.map(move => move.dropped.sum(place => u64(1) << place))
  var pairs = Pairs.with_room(count), children = Batch.new(start.size), firsts = List<Size>()
  var hashes = [u64(0); batch.capacity]
  for second, move in moves.list {
    candidates.clear()
    firsts.clear()
    for position, each in singles {
      children.clear()
      children.add_children(each, Selection.first(each.size), move.shuffle)
      children.hash_all(edit hashes)
      own = Selection.where_true(slot => (hashes[slot] >> 32) & u64(parts - 1) == part)
      taken = firsts.size
      own.only(Selection.first(each.size))
        .each(slot => firsts.push(position * batch.capacity + slot))
      for first in firsts[taken..] {
        slot = first % batch.capacity
        if slot >= children.size { panic("the slot is in use") }
        candidates.push_from(children, slot, hashes[slot])
      }
    }

    earlier = seen.size()
    seen.add_all(candidates, (position, index, _) => {
      // If the second move drops every copy that the first made, the pair gets past the sieve where
      // the one move wouldn't. Its child then counts toward the limit.
      first = firsts[position]
      if index == 0 or (index <= count and copied[first] & dropped[index - 1] == 0) {
        pairs.repeats[first].push(u32(second))
      } else if index < earlier {
        pairs.reorders[first].push(u32(second))
      }
    })
  }

  pairs
}

// Returns a bit for each tracked place whose byte the move copies, or takes out of the sieve's
// sight.
fn copied_places(move: PackedMove, moves: Moves) -> u64 {
  if moves.places > tracked_places { return ~u64(0) }

  var once = ~u64(0), twice: u64 = 0
  for change in move.changes { once &= ~(u64(1) << change.to) }
  for change in move.changes {
    bit = if change.from == nowhere { 0 } else { u64(1) << change.from }
    twice |= once & bit
    once |= bit
  }

  twice
}

// For each second move, the arrangements of a batch on which it would make one kind of pair. Its
// methods take that kind's list, which is empty while the pairs are unknown.
pub type Sequels { slots: List<Selection> }

pub fn Sequels.new() -> Sequels { Sequels { slots: [] } }

pub inline fn Sequels.of(self, second: Size) -> Selection {
  if @slots.is_empty() { Selection.first(0) } else { @slots[second] }
}

pub inline fn Sequels.clear(edit self) { @slots.fill(Selection.first(0)) }

// Notes that the slots from `start` up to `end` were reached by this move.
pub inline fn Sequels.add(edit self, seconds: [List<u32>], move: Size, start: Count, end: Count) {
  if seconds.is_empty() { return }

  @slots.grow_to(seconds.size, Selection.first(0))
  run = Selection.first(end).without(Selection.first(start))
  for second in seconds[move] { @slots[second] = @slots[second].plus(run) }
}

// Starts again, for a batch whose arrangements were reached by these moves.
pub inline fn Sequels.load(edit self, seconds: [List<u32>], last_moves: [u32]) {
  @clear()
  var start: Count = 0
  for end in 1..=last_moves.size {
    move = last_moves[start]
    if last_moves.get(end) == move { continue }
    if move != no_move { @add(seconds, move, start, end) }
    start = end
  }
}
