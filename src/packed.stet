// A puzzle with bytes in place of labels, in the form that the search works on.
import ./batch { Goal, Shuffle, chunk_size }
import ./puzzle { Puzzle, zero }

// One bit for each of the first 64 places. Later places are left out, so in a larger puzzle the
// search skips fewer hopeless moves than it could.
pub type Places = u64

const tracked_places = 64

// `dropped` has the places that the move doesn't read, whose bytes are gone after it.
pub data PackedMove { shuffle: Shuffle, dropped: Places }

pub type Packed {
  pub readonly start: List<u8>,
  pub readonly goal: Goal,
  pub readonly moves: List<PackedMove>,

  // The values that the goal needs, apart from zero, which a move can make from nothing.
  needed: List<u8>,
}

pub fn Packed.new(puzzle: Puzzle, from: [Text]) -> Packed {
  codes = Codes.new(puzzle)
  goal = codes.spread(puzzle.goal.size, (place, digit) => {
    puzzle.goal[place].map(label => codes.digit(label, digit))
  })

  start = codes.spread(from.size, (place, digit) => codes.digit(from[place], digit))
  Packed {
    start: start.map(byte => byte else 0),
    goal: Goal.new(goal),
    moves: puzzle.moves.map(move => pack_move(move.sources, codes)),
    needed: Set.of(goal.filter_map(byte => byte)).filter(byte => byte != 0).keys(),
  }
}

// Returns how many bytes the search uses for each of this puzzle's arrangements.
pub fn row_size(puzzle: Puzzle) -> Size {
  (puzzle.start.size * Codes.new(puzzle).digits).round_up(chunk_size)
}

// Returns the places that hold the only copy of a needed byte, so that a move that drops one of
// them can't be part of an answer. Returns none if a needed byte is gone already.
pub fn Packed.last_copies(self, row: [u8]) -> Places? {
  // A value that's in several places, or in one that isn't tracked, is marked with all ones.
  var places = [Places(0); 256]
  for place, byte in row {
    is_only = places[byte] == 0 and place < tracked_places
    places[byte] = if is_only { Places(1) << place } else { ~Places(0) }
  }

  var last: Places = 0
  for byte in @needed {
    if places[byte] == 0 { return none }
    last |= if places[byte] == ~Places(0) { 0 } else { places[byte] }
  }

  last
}

fn pack_move(sources: [Size?], codes: Codes) -> PackedMove {
  size = sources.size
  spread =
    codes.spread<Size>(size, (place, digit) => sources[place].map(from => digit * size + from))
  var dropped = ~Places(0) >> max(tracked_places - size * codes.digits, 0)
  for source in spread {
    if source is some(from) and from < tracked_places { dropped &= ~(Places(1) << from) }
  }

  PackedMove { shuffle: Shuffle.new(spread), dropped }
}

// A number for each label. The labels that the goal doesn't ask for all get `other`, so the search
// doesn't tell apart arrangements that only differ in those. The numbers nearly always fit in a
// byte. If they don't, as in a 16 by 16 square, the arrangement is repeated for each base-256
// digit.
type Codes { numbers: Map<Text, Size>, other: Size, digits: Size }

fn Codes.new(puzzle: Puzzle) -> Codes {
  other = Int(puzzle.goal.has(zero))
  var numbers = Map<Text, Size>.of_pairs([(zero, 0)])
  for wanted in puzzle.goal {
    if wanted is some(label) and not numbers.has(label) { numbers[label] = numbers.size + other }
  }

  largest = numbers.size - 1 + other
  Codes { numbers, other, digits: max(u64(largest).bit_width().ceil_div(8), 1) }
}

fn Codes.digit(self, label: Str, digit: Size) -> u8 {
  u8.wrap((@numbers.get(label) else @other) >> (8 * digit))
}

// Lays out an item for each digit of each place, and pads them with none to a whole chunk.
fn Codes.spread<T: Copy>(self, places: Size, item: fn(Size, Size) -> T?) -> List<T?> {
  var items = List<T?>()
  for digit in 0..@digits {
    for place in 0..places { items.push(item(place, digit)) }
  }

  items.grow_to(items.size.round_up(chunk_size), none)
  items
}
