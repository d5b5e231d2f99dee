// A puzzle's moves, in the form that the search works on.
import ./batch { Shuffle, chunk_size }
import ./pairs { Pairs }
import ./puzzle { Move }

// Only the first this many places are checked for the last copy of a byte. So in a larger puzzle
// the search keeps more hopeless arrangements than it could, and they count toward its limit.
pub const tracked_places = 64

// With more moves than this, a search is so shallow that comparing them would take longer than it.
const max_compared = 1 << 15

// A move puts in place `to` what was in `from`, which is another place or `nowhere`.
pub data Change { to: u32, from: u32 }

// A change from here brings in a zero.
pub const nowhere = u32.max_value()

pub data PackedMove {
  // Its position among the puzzle's moves.
  index: Size,
  changes: List<Change>,
  shuffle: Shuffle,

  // The tracked places that it doesn't read, whose bytes are gone after it.
  dropped: List<u32>,

  // The positions in `optional_changes` of those that it makes. Wherever one of them would have no
  // effect, the move does the same as an earlier move, or does nothing.
  optional: List<u32>,
}

pub type Moves {
  // This leaves out a move that changes nothing, or that's the same as an earlier one, if they're
  // compared.
  pub readonly list: List<PackedMove>,

  // The changes that are all that sets some move apart from an earlier one, as one bit of a mask
  // does for a blend.
  pub readonly optional_changes: List<Change>,

  are_compared: Bool,

  // It's false if every move only reorders the bytes.
  pub readonly can_lose_bytes: Bool,

  // The bytes in an arrangement, without its padding and with it.
  pub readonly places: Size,
  pub readonly row_size: Size,

  // These are unknown until `study_pairs` is called.
  pub readonly pairs: Pairs,
}

// Each move is repeated for each of the digits that a label takes.
pub fn Moves.new(moves: [Move], label_count: Size, digits: Size) -> Moves {
  places = label_count * digits
  row_size = places.round_up(chunk_size)
  var list = List<PackedMove>(), numbers = Map<Change, u32>(), can_lose_bytes = false
  var earlier = Set<List<Change>>.of([List<Change>()])
  are_compared = moves.size <= max_compared
  for index, move in moves {
    changes = changes_of(move, digits)
    if are_compared and not earlier.add(changes) { continue }

    unread = unread_places(changes, places)
    can_lose_bytes = can_lose_bytes or not unread.is_empty()
    list.push(PackedMove {
      index,
      changes,
      shuffle: Shuffle.new(sources_of(changes, places, row_size)),
      dropped: unread.filter(place => place < tracked_places),
      optional: if are_compared { optional_among(changes, earlier, edit numbers) } else { [] },
    })
  }

  Moves {
    list,
    optional_changes: numbers.keys(),
    are_compared,
    can_lose_bytes,
    places,
    row_size,
    pairs: Pairs.unknown(),
  }
}

// Finds the pairs of moves that can be skipped, if that's quick next to keeping this many
// arrangements.
pub fn Moves.study_pairs(edit self, arrangements: F64) {
  if @pairs.are_known() or not @are_compared { return }
  if 2.0 * F64(@list.size * @list.size) <= arrangements { @pairs = Pairs.new(self) }
}

// Returns the shuffle that undoes a move.
pub fn Moves.undoing(self, move: PackedMove) -> Shuffle {
  require not @can_lose_bytes

  changes = move.changes.map(change => Change { to: change.from, from: change.to })
  Shuffle.new(sources_of(changes, @places, @row_size))
}

fn changes_of(move: Move, digits: Size) -> List<Change> {
  var changes = List<Change>()
  for digit in 0..digits {
    first = digit * move.sources.size
    for place, source in move.sources {
      if source == place { continue }
      from = if source is some(at) { u32(first + at) } else { nowhere }
      changes.push(Change { to: u32(first + place), from })
    }
  }

  changes
}

fn sources_of(changes: [Change], places: Size, row_size: Size) -> List<Size?> {
  var sources = List<Size?>.filled_by(row_size, at => if at < places { at } else { none })
  for change in changes {
    sources[change.to] = if change.from == nowhere { none } else { change.from }
  }

  sources
}

fn unread_places(changes: [Change], places: Size) -> List<u32> {
  var is_read = List.filled(places, false)
  for change in changes {
    if change.from != nowhere { is_read[change.from] = true }
  }

  changes.filter_map(change => if is_read[change.to] { none } else { change.to })
}

// Returns the number of each change without which these would be an earlier move's.
fn optional_among(
  changes: [Change],
  earlier: Set<List<Change>>,
  edit numbers: Map<Change, u32>,
) -> List<u32> {
  var optional = List<u32>(), others = copy changes[1..]
  for position, change in changes {
    if position > 0 { others[position - 1] = changes[position - 1] }
    if earlier.has(others) {
      optional.push(numbers.get_or_insert(change, u32(numbers.size)))
    }
  }

  optional
}
