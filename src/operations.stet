// The kinds of move, built in or defined by a teacher, apart from the rows that they're used on.
import ./mistakes { Mistake }
import ./puzzle { zero }

// What follows the rows in a move: nothing, a number of lanes, or a 0 or a 1 for each lane.
pub type Extra = nothing | count | mask

pub table BuiltIn | usage: Str       | rows: Size | extra: Extra | summary: Str {
  duplicate       | "copy x y"       | 2          | :nothing     | "x becomes a copy of y"
  left            | "left x N"       | 1          | :count       | "shift x left by N, bringing in zeros"
  right           | "right x N"      | 1          | :count       | "shift x right by N, bringing in zeros"
  rotate          | "rotate x N"     | 1          | :count       | "shift x left by N, wrapping around"
  align           | "align x y N"    | 2          | :count       | "shift x left by N, bringing in the start of y"
  blend           | "blend x y MASK" | 2          | :mask        | "x takes y's bytes wherever MASK has a 1"
  zip_low         | "ziplo x y"      | 2          | :nothing     | "interleave the first halves of x and y into x"
  zip_high        | "ziphi x y"      | 2          | :nothing     | "interleave the second halves of x and y into x"
  zip             | "zip x y"        | 2          | :nothing     | "interleave x and y, filling x and then y"
  unzip           | "unzip x y"      | 2          | :nothing     | "x gets the even lanes of both, and y the odd ones"
}

// The new contents of one operand. Each source is a lane of the operands laid end to end, as they
// were before the move, or none for a zero.
pub data Write { operand: Size, sources: List<Size?> }

pub data Definition { name: Text, operands: List<Text>, writes: List<Write> }

pub type Operation = built_in(BuiltIn) | defined(Definition)

pub fn Operation.find(word: Str, definitions: [Definition]) -> Operation? {
  claim if result is some(found) { found.is_called(word, definitions) }

  if BuiltIn.all.first_where(each => each.usage.cut(' ').0 == word) is some(found) {
    return :built_in(found)
  }

  :defined(try definitions.first_where(each => each.name == word))
}

pub spec fn Operation.is_called(self, word: Str, definitions: [Definition]) -> Bool {
  match self {
    :built_in(kind) => kind.usage.cut(' ').0 == word
    :defined(definition) => definition.name == word and definitions.has(definition)
  }
}

// Returns how a move of this kind is written, as in "left x N".
pub fn Operation.usage(self) -> Text {
  match self {
    :built_in(kind) => kind.usage
    :defined(definition) => definition.usage()
  }
}

pub fn Operation.operand_count(self) -> Size {
  match self {
    :built_in(kind) => kind.rows
    :defined(definition) => definition.operands.size
  }
}

pub fn Operation.extra(self) -> Extra {
  if self is :built_in(kind) { kind.extra } else { :nothing }
}

// `extra` is the count or the mask as it's written, and is empty if the operation takes neither.
pub fn Operation.writes(self, width: Size, extra: Str) -> List<Write> {
  claim if succeeds { @does(width, extra, result) }
  claim fails == (self is :built_in(kind) and not kind.extra.accepts(extra, width))

  match self {
    :built_in(kind) => kind.writes(width, extra)
    :defined(definition) => definition.writes
  }
}

pub spec fn Operation.does(self, width: Size, extra: Str, writes: [Write]) -> Bool {
  match self {
    :built_in(kind) => kind.does(width, extra, writes)
    :defined(definition) => writes == definition.writes
  }
}

// A count is written in the plainest way, so that a move has only one name.
pub spec fn Extra.accepts(self, word: Str, width: Size) -> Bool {
  match self {
    :nothing => true
    :count =>
      parsed_int(word) is some(count) and 1 <= count < width and word == signed_decimal(count)
    :mask => word.size == width and every digit in word.bytes { digit is '0' | '1' }
  }
}

// This is README.md's table of the built-in moves, as what each makes of the rows x and y.
pub spec fn BuiltIn.does(self, width: Size, extra: Str, writes: [Write]) -> Bool {
  (x, y) = (lanes(0, width), lanes(width, width))
  count = (parsed_int(extra) else 0).clamp(0, width)
  zeros: [Int?] = range_list(0, count).map(_ => none)
  new_x = row_written(writes, 0)
  new_y = row_written(writes, 1)

  @extra.accepts(extra, width)
    and writes.size == (if self is :zip | :unzip { 2 } else { 1 })
    and (every operand, each in writes { each.operand == operand and each.sources.size == width })
    and match self {
      :duplicate => new_x == y
      :left => new_x == x[count..] + zeros
      :right => new_x == zeros + x[..width - count]
      :rotate => new_x == x[count..] + x[..count]
      :align => new_x == x[count..] + y[..count]
      :blend => every lane in 0..width {
        new_x.get(lane) == if extra[lane] == '1' { y.get(lane) } else { x.get(lane) }
      }
      :zip_low => new_x == zipped(x, y)[..width]
      :zip_high => new_x == zipped(x, y)[width..]
      :zip => new_x + new_y == zipped(x, y)
      :unzip => zipped(new_x, new_y) == x + y
    }
}

spec fn lanes(first: Int, width: Size) -> [Int?] {
  claim result.size == width and every lane in 0..width { result[lane] == first + lane }

  range_list(first, first + width).map(lane => some(lane))
}

spec fn row_written(writes: [Write], operand: Int) -> [Int?] {
  if writes.get(operand) is some(each) { each.sources } else { [] }
}

// Returns x0 y0 x1 y1 and so on.
spec fn zipped(x: [Int?], y: [Int?]) -> [Int?] {
  claim result.size == 2 * min(x.size, y.size)
  claim every at, item in result {
    item == if at % 2 == 0 { x[at / 2] } else { y[at / 2] }
  }

  if x.is_empty() or y.is_empty() { [] } else { [x[0], y[0]] + zipped(x[1..], y[1..]) }
}

fn BuiltIn.writes(self, width: Size, extra: Str) -> List<Write> {
  claim if succeeds { @does(width, extra, result) } by { cases self }
  claim succeeds == @extra.accepts(extra, width)

  count = if @extra is :count { read_count(extra, width) } else { 0 }
  if @extra is :mask { check_mask(extra, width) }

  match self {
    :duplicate => [write(0, width, lane => width + lane)]
    :left => [write(0, width, lane => if lane + count < width { lane + count } else { none })]
    :right => [write(0, width, lane => Size.of(lane - count))]
    :rotate => [write(0, width, lane => (lane + count) % width)]
    :align => [write(0, width, lane => lane + count)]
    :blend => [write(0, width, lane => if extra[lane] == '1' { width + lane } else { lane })]
    :zip_low => [write(0, width, lane => interleaved(lane, width))]
    :zip_high => [write(0, width, lane => interleaved(width + lane, width))]
    :zip => [
      write(0, width, lane => interleaved(lane, width)),
      write(1, width, lane => interleaved(width + lane, width)),
    ]
    :unzip => [write(0, width, lane => 2 * lane), write(1, width, lane => 2 * lane + 1)]
  }
}

fn write(operand: Size, width: Size, source: fn(Size) -> Size?) -> Write {
  Write { operand, sources: List.filled_by(width, lane => source(lane)) }
}

// Returns the source of one item of the sequence x0 y0 x1 y1 and so on.
fn interleaved(position: Size, width: Size) -> Size { position / 2 + position % 2 * width }

fn read_count(word: Str, width: Size) -> Size {
  if word.to_int() is some(count) and 1 <= count < width and word == "{count}" { return count }
  fail Mistake { message: "expected a count above 0 and below {width}, but found '{word}'" }
}

fn check_mask(word: Str, width: Size) {
  if word.size != width or not word.bytes.all(digit => digit is '0' | '1') {
    fail Mistake { message: "expected a mask of {width} zeros and ones, but found '{word}'" }
  }
}

// Reads a definition such as "trade x y: x = x0 y1; y = y0 x1".
pub fn Definition.parse(text: Str, width: Size, earlier: [Definition]) -> Definition {
  claim if succeeds { result.fits(width) }

  (head, some(body)) = text.cut(':') else fail malformed_definition()
  words = head.words().map(word => "{word}")
  if words.size < 2 { fail malformed_definition() }

  name = words[0]
  check_name(name)
  if name == "undo" or Operation.find(name, earlier) is not none {
    fail Mistake { message: "the name '{name}' is taken" }
  }

  operands = copy words[1..]
  for index, operand in operands {
    if not operand.bytes.all(c => c.is_letter()) or operands[..index].has(operand) {
      fail Mistake { message: "each operand needs a name of its own, made of letters" }
    }
  }

  var writes = List<Write>()
  for assignment in body.split(';') {
    (target, lanes) = read_row(assignment)
    operand = operands.find(target) else fail Mistake { message: "'{target}' isn't an operand" }
    if writes.any(write => write.operand == operand) {
      fail Mistake { message: "'{target}' is written twice" }
    }

    check_width(lanes, width)
    writes.push(Write { operand, sources: lanes.map(lane => read_lane(lane, operands, width)) })
  }

  Definition { name, operands, writes }
}

pub spec fn Definition.fits(self, width: Size) -> Bool {
  every each in @writes { each.sources.size == width }
}

fn malformed_definition() -> Mistake {
  Mistake { message: "expected a name, its operands and a colon, as in 'swap x: x = x1 x0'" }
}

pub fn Definition.usage(self) -> Text { "{@name} {@operands.join(" ")}" }

// Returns what follows the colon in the definition.
pub fn Definition.body(self) -> Text {
  @writes
    .map(write => {
      lanes = write.sources.map(source => lane_text(source, @operands, write.sources.size))
      "{@operands[write.operand]} = {lanes.join(" ")}"
    })
    .join("; ")
}

fn read_lane(word: Str, operands: [Text], width: Size) -> Size? {
  if word == zero { return none }
  for index, operand in operands {
    if word.strip_prefix(operand)?.parse_digits(10) is some(lane) and lane < width {
      return index * width + Int(lane)
    }
  }

  first = operands[0]
  fail Mistake {
    message: "expected a lane such as {first}0 to {first}{width - 1}, or a period, but found '{word}'",
  }
}

fn lane_text(source: Size?, operands: [Text], width: Size) -> Text {
  if source is some(at) { "{operands[at / width]}{at % width}" } else { zero }
}

// Reads a row such as "a = r0 g0 b0 .", and returns its name and its words.
pub fn read_row(text: Str) -> (Text, List<Text>) {
  (before, after) = text.cut('=')
  name = before.trim()
  words = (after else "").words().map(word => "{word}")
  if words.is_empty() {
    fail Mistake { message: "expected a row's name, an = and its bytes" }
  }

  check_name(name)
  (name, words)
}

pub fn check_width(words: [Text], width: Size) {
  if words.size != width {
    fail Mistake { message: "expected {width.with_noun("byte", "bytes")}, but found {words.size}" }
  }
}

fn check_name(name: Str) {
  if name.is_empty() or not name.bytes.all(c => c.is_letter() or c.is_digit() or c == '_') {
    fail Mistake { message: "expected a name of letters, digits and _, but found '{name}'" }
  }
}
