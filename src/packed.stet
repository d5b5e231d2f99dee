// An arrangement and a goal with bytes in place of labels, in the form that the search works on.
part proofs/packed

import ./batch { chunk_size, shuffled }
import ./moves { Moves }
import ./puzzle { Move, Puzzle, solves, traced, zero }
import ./search_spec { is_padded, is_within, meets, needs_all }

// The values from 1 to `needed` are those that the goal asks for, apart from zero. They're numbered
// in the order that they come in the start, so two starts that only differ in how their labels are
// named are packed the same.
pub data Packed { start: List<u8>, goal: List<u8?>, needed: u8, digits: Size }

// Whatever is in its place as a label is in its place as a byte too, so packing hides no answer.
pub spec fn Packed.stands_for(self, from: [Text], goal: [Text?]) -> Bool {
  places = from.size * @digits
  goal.size == from.size
    and @digits > 0
    and places <= @start.size == @goal.size
    and (every place in places..@start.size { @start[place] == 0 and @goal[place] is none })
    and needs_all(@goal, @needed)
    and every digit in 0..@digits {
      (every place, wanted in goal {
        wanted is not none or @goal.get(digit * goal.size + place) is some(none)
      })
        and @is_digit_of(0, zero, digit, goal)
        and every place, label in from {
          @start.get(digit * goal.size + place) is some(byte)
            and @is_digit_of(byte, label, digit, goal)
        }
    }
}

// Wherever the goal wants this label, the packed goal wants this byte.
pub spec fn Packed.is_digit_of(self, byte: u8, label: Text, digit: Int, goal: [Text?]) -> Bool {
  every place, wanted in goal {
    if wanted == label { @goal.get(digit * goal.size + place) == some(some(byte)) }
  }
}

pub fn Packed.new(from: [Text], goal: [Text?]) -> Packed {
  require goal.size == from.size
  claim result.stands_for(from, goal)
  claim result.start.size == (from.size * result.digits).round_up(chunk_size)

  codes = Codes.new(goal)
  start = codes.spread(from.size, (place, digit) => codes.digit(from[place], digit))
  wanted = codes.spread(goal.size, (place, digit) => {
    goal[place].map(label => codes.digit(label, digit))
  })

  (values, needed) = renumbering(start.filter_map(byte => byte), wanted.filter_map(byte => byte))
  packed = Packed {
    start: start.map(byte => values[byte else 0]),
    goal: wanted.map(byte => values[try byte]),
    needed,
    digits: codes.digits,
  }

  prove every byte in wanted {
    if byte is some(code) { packed.goal.has(values[code]) }
  }

  packed
}

// Returns each byte's new value, and how many of those besides zero are wanted.
fn renumbering(present: [u8], wanted: [u8]) -> ([u8; 256], u8) {
  claim result.0[0] == 0
  claim every value in 1..=Int(result.1) {
    any byte in wanted { result.0[byte] == value }
  }

  needed = Set.of(wanted)
  var order = Set<u8>.of([0])
  for byte in present {
    invariant order.keys().first() == 0 and every each in order.keys()[1..] { wanted.has(each) }

    if needed.has(byte) { order.add(byte) }
  }

  for byte in wanted {
    invariant order.keys().first() == 0 and every each in order.keys()[1..] { wanted.has(each) }

    order.add(byte)
  }

  needed_count = u8(order.size - 1)
  spec first = order.keys()
  for byte in present {
    invariant first.is_prefix_of(order.keys())

    order.add(byte)
  }

  var values = [u8(0); 256]
  bytes = order.keys()
  for value, byte in bytes {
    invariant every earlier in 0..value { values[bytes[earlier]] == earlier }

    values[byte] = u8(value)
  }

  prove every value in 1..first.size { wanted.has(first[value]) and values[first[value]] == value }
  (values, needed_count)
}

// Says whether a search reaches the same arrangements from both.
pub fn Packed.has_levels_of(self, other: Packed) -> Bool {
  @start == other.start and @needed == other.needed and @digits == other.digits
}

// Says whether the start has every value that the goal needs.
pub fn Packed.is_intact(self) -> Bool { has_needed(@start, @needed) }

pub fn has_needed(bytes: [u8], needed: u8) -> Bool {
  claim result == search_spec.is_intact(bytes, needed)

  for value in 1..=Int(needed) {
    if not bytes.has(u8(value)) { return false }
  }

  true
}

// Returns how many bytes the search uses for each of this puzzle's arrangements.
pub fn row_size(puzzle: Puzzle) -> Size {
  (puzzle.start.size * Codes.new(puzzle.goal).digits).round_up(chunk_size)
}

// A number for each label. The labels that the goal doesn't ask for all get `other`, so the search
// doesn't tell apart arrangements that only differ in those. The numbers nearly always fit in a
// byte. If they don't, as in a 16 by 16 square, the arrangement is repeated for each base-256
// digit.
type Codes { numbers: Map<Text, Size>, other: Size, digits: Size }

fn Codes.new(goal: [Text?]) -> Codes {
  claim result.numbers.get(zero) == 0 and result.digits > 0

  other = Int(goal.has(zero))
  var numbers = Map<Text, Size>.of_pairs([(zero, 0)])
  for wanted in goal {
    if wanted is some(label) and not numbers.has(label) { numbers[label] = numbers.size + other }
  }

  largest = numbers.size - 1 + other
  Codes { numbers, other, digits: max(u64(largest).bit_width().ceil_div(8), 1) }
}

fn Codes.digit(self, label: Str, digit: Size) -> u8 {
  u8.wrap((@numbers.get(label) else @other) >> (8 * digit))
}

// Lays out an item for each digit of each place, and pads them with none to a whole chunk.
fn Codes.spread(self, places: Size, item: fn(Size, Size) -> u8?) -> List<u8?> {
  claim result.size == (places * @digits).round_up(chunk_size)
  claim every at in places * @digits..result.size { result[at] is none }
  claim every digit in 0..@digits {
    every place in 0..places {
      result.get(digit * places + place) == some(item(place, digit))
    }
  }

  var items = List<u8?>()
  for digit in 0..@digits {
    invariant items.size == digit * places

    spec before = items
    for place in 0..places {
      invariant items.size == before.size + place and before.is_prefix_of(items)
      invariant every done in 0..place { items[before.size + done] == item(done, digit) }

      items.push(item(place, digit))
    }
  }

  items.grow_to(items.size.round_up(chunk_size), none)
  items
}
