// A puzzle's moves, in the form that the search works on.
part proofs/moves

import ./batch { Shuffle, chunk_size }
import ./pairs { Pairs, are_repeats }
import ./puzzle { Move }
import ./search_spec

// Only the first this many places are checked for the last copy of a byte. So in a larger puzzle
// the search keeps more hopeless arrangements than it could, and they count toward its limit.
pub const tracked_places = 64

// With more moves than this, a search is so shallow that comparing them would take longer than it.
const max_compared = 1 << 15

// Finding which of a move's changes are optional takes the square of their number, so it's only
// done for this many. That saves making some moves twice, and has no effect on a search's result.
const max_changes_compared = 64

// A move puts in place `to` what was in `from`, which is another place or `nowhere`.
pub data Change { to: u32, from: u32 }

// A change from here brings in a zero.
pub const nowhere = u32.max_value()

pub data PackedMove {
  // Its position among the puzzle's moves.
  index: Size,
  changes: List<Change>,
  shuffle: Shuffle,

  // The tracked places that it doesn't read, whose bytes are gone after it.
  dropped: List<u32>,

  // The positions in `optional_changes` of those that it makes. Wherever one of them would have no
  // effect, the move does the same as an earlier move, or does nothing.
  optional: List<u32>,
}

pub type Moves {
  // This leaves out a move that changes nothing, or that's the same as an earlier one, if they're
  // compared.
  pub readonly list: List<PackedMove>,

  // The changes that are all that sets some move apart from an earlier one, as one bit of a mask
  // does for a blend.
  pub readonly optional_changes: List<Change>,

  are_compared: Bool,

  // It's false if every move only reorders the bytes.
  pub readonly can_lose_bytes: Bool,

  // The bytes in an arrangement, without its padding and with it.
  pub readonly places: Size,
  pub readonly row_size: Size,

  // These are unknown until `study_pairs` is called.
  pub readonly pairs: Pairs,

  // The sources of each move in the list.
  pub readonly table: ProofOnly<List<List<Size?>>>,
}
  claim @places <= @row_size < @places + chunk_size
    and @places < nowhere
    and @row_size % chunk_size == 0
  claim are_packed(@list, @table, @optional_changes, @places, @row_size)
  claim are_repeats(@pairs.repeats, @table, @places)

// All that a search's other parts rely on, which stays the same when the pairs are studied.
pub spec data Shape {
  table: List<List<Int?>>,
  optional_changes: List<Change>,
  can_lose_bytes: Bool,
  places: Size,
  row_size: Size,
}

pub spec fn Moves.shape(self) -> Shape {
  Shape {
    table: @table,
    optional_changes: @optional_changes,
    can_lose_bytes: @can_lose_bytes,
    places: @places,
    row_size: @row_size,
  }
}

// Each form of each move says the same, and what would let it be skipped is true.
pub spec fn are_packed(
  list: [PackedMove],
  table: [[Int?]],
  optional_changes: [Change],
  places: Size,
  row_size: Size,
) -> Bool {
  table.size == list.size and every number, move in list {
    sources = table[number]
    sources.size == row_size
      and move.shuffle.sources == sources
      and are_changes_of(move.changes, sources, places)
      and (every place in move.dropped { not sources.has(place) })
      and every optional in move.optional {
        optional_changes.get(optional) is some(change)
          and is_optional(change, table[..number], sources, places)
      }
  }
}

// The changes are right, and the places that they leave out keep their bytes. Padding stays zero.
pub spec fn are_changes_of(changes: [Change], sources: [Int?], places: Size) -> Bool {
  places <= sources.size
    and (every change in changes { is_change_of(change, sources, places) })
    and (every place in 0..places {
      sources[place] == place or any change in changes { change.to == place }
    })
    and every place in places..sources.size { sources[place] is none }
}

pub spec fn is_change_of(change: Change, sources: [Int?], places: Size) -> Bool {
  change.to < places <= sources.size
    and if change.from == nowhere {
      sources[change.to] is none
    } else {
      change.from < places and sources[change.to] == Int(change.from)
    }
}

// Without this change, a move with these sources would be an earlier one, or would do nothing.
pub spec fn is_optional(change: Change, earlier: [[Int?]], sources: [Int?], places: Size) -> Bool {
  is_change_of(change, sources, places)
    and is_covered(earlier, sources.with_item_at(change.to, Int(change.to)), places)
}

// A move with these sources is in the table, or does nothing.
pub spec fn is_covered(table: [[Int?]], sources: [Int?], places: Size) -> Bool {
  table.has(sources) or are_changes_of([], sources, places)
}

// These are a move's sources, repeated for each digit and padded.
pub spec fn spread(sources: [Int?], digits: Size, row_size: Size) -> [Int?] {
  claim result.size == row_size
  claim every place in 0..row_size { result[place] == spread_source(sources, digits, place) }

  range_list(0, row_size).map(place => spread_source(sources, digits, place))
}

pub spec fn spread_source(sources: [Int?], digits: Size, place: Int) -> Int? {
  if not 0 <= place < sources.size * digits { return none }
  place / sources.size * sources.size + try sources[place % sources.size]
}

// No move is left out, unless it does nothing or the table has it already.
pub spec fn Moves.are_all_of(self, moves: [Move], label_count: Size, digits: Size) -> Bool {
  @places == label_count * digits and every move in moves {
    move.fits(label_count) and is_covered(@table, spread(move.sources, digits, @row_size), @places)
  }
}

// Each move is repeated for each of the digits that a label takes.
pub fn Moves.new(moves: [Move], label_count: Size, digits: Size) -> Moves {
  require digits > 0, label_count * digits < nowhere
  claim result.are_all_of(moves, label_count, digits)
  claim result.row_size == (label_count * digits).round_up(chunk_size)

  places = label_count * digits
  row_size = places.round_up(chunk_size)
  var list = List<PackedMove>(), numbers = Map<Change, u32>(), can_lose_bytes = false
  var earlier = Set<List<Change>>.of([List<Change>()])
  are_compared = moves.size <= max_compared
  spec var table = List<List<Size?>>()
  for index, move in moves {
    invariant every known in earlier { is_known(known, table, places, row_size) }
    invariant every done in moves[..index] {
      done.fits(label_count) and is_covered(table, spread(done.sources, digits, row_size), places)
    }

    changes = changes_of(move, label_count, digits)
    spec wanted = spread(move.sources, digits, row_size)
    prove are_changes_of(changes, wanted, places)
    if are_compared and earlier.has(changes) {
      proof known_is_covered(changes, table, wanted, places)
      continue
    }

    sources = sources_of(changes, places, row_size)
    proof same_changes(changes, sources, wanted, places)
    unread = unread_places(changes, places)
    can_lose_bytes = can_lose_bytes or not unread.is_empty()
    spec numbered = numbers.keys()
    optional = if are_compared { optional_among(changes, earlier, edit numbers) } else { [] }
    packed = PackedMove {
      index,
      changes,
      shuffle: Shuffle.new(sources),
      dropped: unread.filter(place => place < tracked_places),
      optional,
    }

    prove every number in packed.optional {
      numbers.keys().get(number) is some(change) and is_optional(change, table, sources, places)
    } by {
      prove every position in 0..changes.size {
        if earlier.has(changes.without(position)) {
          is_optional(changes[position], table, sources, places)
        }
      } by {
        without_one(changes, position, table, sources, places)
      }
    }

    prove every place in unread { not sources.has(place) }
    proof one_more_move(list, table, numbered, numbers.keys(), packed, places, row_size)
    list.push(packed)
    if are_compared { earlier.add(changes) }
    spec table = table + [sources]
  }

  Moves {
    list,
    optional_changes: numbers.keys(),
    are_compared,
    can_lose_bytes,
    places,
    row_size,
    pairs: Pairs.unknown(),
    table: proof_only(table),
  }
}

// Finds the pairs of moves that can be skipped, if that's quick next to keeping this many
// arrangements.
pub fn Moves.study_pairs(edit self, arrangements: F64) {
  if @pairs.are_known() or not @are_compared { return }
  if 2.0 * F64(@list.size * @list.size) <= arrangements { @pairs = Pairs.new(self) }
}

// Returns the shuffle that undoes a move.
pub fn Moves.undoing(self, move: PackedMove) -> Shuffle {
  require not @can_lose_bytes

  changes = move.changes.map(change => Change { to: change.from, from: change.to })
  Shuffle.new(sources_of(changes, @places, @row_size))
}

fn changes_of(move: Move, label_count: Size, digits: Size) -> List<Change> {
  require move.sources.size == label_count, digits > 0, label_count * digits < nowhere
  claim move.fits(label_count) and are_in_order(result)
  claim are_changes_before(result, move.sources, digits, label_count * digits)

  var changes = List<Change>()
  for digit in 0..digits {
    invariant digit == 0 or move.fits(label_count)

    first = digit * label_count
    for place, source in move.sources {
      invariant are_in_order(changes)
        and are_changes_before(changes, move.sources, digits, first + place)

      if source == place { continue }
      if source is some(at) and at >= label_count { panic("a move only reads the puzzle's places") }
      from = if source is some(at) { u32(first + at) } else { nowhere }
      changes.push(Change { to: u32(first + place), from })
    }
  }

  changes
}

fn sources_of(changes: [Change], places: Size, row_size: Size) -> List<Size?> {
  claim result.size == row_size
  claim if places <= row_size
      and are_in_order(changes)
      and (every change in changes {
        change.to < places and (change.from == nowhere or change.from < places)
      }) {
    are_changes_of(changes, result, places)
  }

  var sources = List<Size?>.filled_by(row_size, at => if at < places { at } else { none })
  for change in changes {
    sources[change.to] = if change.from == nowhere { none } else { change.from }
  }

  sources
}

fn unread_places(changes: [Change], places: Size) -> List<u32> {
  claim every place in result {
    place < places
      and (any change in changes { change.to == place })
      and every change in changes { change.from == nowhere or change.from != place }
  }

  var is_read = List.filled(places, false)
  for count, change in changes {
    invariant every done in changes[..count] {
      done.from == nowhere or is_read.get(done.from) == true
    }

    if change.from != nowhere { is_read[change.from] = true }
  }

  changes.filter_map(change => if is_read[change.to] { none } else { change.to })
}

// Returns the number of each change without which these would be an earlier move's, unless there
// are too many to compare.
fn optional_among(
  changes: [Change],
  earlier: Set<List<Change>>,
  edit numbers: Map<Change, u32>,
) -> List<u32> {
  proved require is_numbering(numbers)
  claim is_numbering(numbers) and (old numbers).keys().is_prefix_of(numbers.keys())
  claim every number in result { is_among(numbers.keys().get(number), changes, earlier) }

  if changes.size > max_changes_compared { return [] }

  var optional = List<u32>(), others = copy changes[1..]
  for position, change in changes {
    invariant others == changes.without(max(position - 1, 0))

    if position > 0 { others[position - 1] = changes[position - 1] }
    if earlier.has(others) {
      optional.push(numbers.get_or_insert(change, u32(numbers.size)))
    }
  }

  optional
}
