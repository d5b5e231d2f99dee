// An arrangement and a goal with bytes in place of labels, in the form that the search works on.
import ./batch { chunk_size }
import ./puzzle { Puzzle, zero }

// The values from 1 to `needed` are those that the goal asks for, apart from zero. They're numbered
// in the order that they come in the start, so two starts that only differ in how their labels are
// named are packed the same.
pub data Packed { start: List<u8>, goal: List<u8?>, needed: u8, digits: Size }

pub fn Packed.new(from: [Text], goal: [Text?]) -> Packed {
  codes = Codes.new(goal)
  start = codes.spread(from.size, (place, digit) => codes.digit(from[place], digit))
  wanted = codes.spread(goal.size, (place, digit) => {
    goal[place].map(label => codes.digit(label, digit))
  })

  present = start.filter_map(byte => byte)
  needed = Set.of(wanted.filter_map(byte => byte)).filter(byte => byte != 0)
  var order = Set<u8>.of([0])
  order.extend(present.filter(byte => needed.has(byte)))
  order.add_all(needed)
  order.extend(present)

  var values = [u8(0); 256]
  for value, byte in order.keys() { values[byte] = u8(value) }
  Packed {
    start: start.map(byte => values[byte else 0]),
    goal: wanted.map(byte => values[try byte]),
    needed: u8(needed.size),
    digits: codes.digits,
  }
}

// Says whether a search reaches the same arrangements from both.
pub fn Packed.has_levels_of(self, other: Packed) -> Bool {
  @start == other.start and @needed == other.needed and @digits == other.digits
}

// Says whether the start has every value that the goal needs.
pub fn Packed.is_intact(self) -> Bool {
  Set.of(@start).count(value => 1 <= value <= @needed) == @needed
}

// Returns how many bytes the search uses for each of this puzzle's arrangements.
pub fn row_size(puzzle: Puzzle) -> Size {
  (puzzle.start.size * Codes.new(puzzle.goal).digits).round_up(chunk_size)
}

// A number for each label. The labels that the goal doesn't ask for all get `other`, so the search
// doesn't tell apart arrangements that only differ in those. The numbers nearly always fit in a
// byte. If they don't, as in a 16 by 16 square, the arrangement is repeated for each base-256
// digit.
type Codes { numbers: Map<Text, Size>, other: Size, digits: Size }

fn Codes.new(goal: [Text?]) -> Codes {
  other = Int(goal.has(zero))
  var numbers = Map<Text, Size>.of_pairs([(zero, 0)])
  for wanted in goal {
    if wanted is some(label) and not numbers.has(label) { numbers[label] = numbers.size + other }
  }

  largest = numbers.size - 1 + other
  Codes { numbers, other, digits: max(u64(largest).bit_width().ceil_div(8), 1) }
}

fn Codes.digit(self, label: Str, digit: Size) -> u8 {
  u8.wrap((@numbers.get(label) else @other) >> (8 * digit))
}

// Lays out an item for each digit of each place, and pads them with none to a whole chunk.
fn Codes.spread<T: Copy>(self, places: Size, item: fn(Size, Size) -> T?) -> List<T?> {
  var items = List<T?>()
  for digit in 0..@digits {
    for place in 0..places { items.push(item(place, digit)) }
  }

  items.grow_to(items.size.round_up(chunk_size), none)
  items
}
