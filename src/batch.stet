// Applies one move to a whole batch of arrangements with vector instructions.
//
// An arrangement is a row of bytes, cut into chunks of 16. A batch has one plane for each chunk,
// which holds that chunk of every arrangement. A move then comes down to a few byte shuffles of
// whole planes.
part proofs/batch

import masks

pub const chunk_size = 16

// This can't be tuned, since it decides which puzzle a seed gives. A level is grown a batch at a
// time, so the size sets which shortest answer comes first, and how much work a search counts as.
// It was chosen so that a batch of parents and one of children fit in the first-level cache
// together, up to 128 bytes an arrangement.
pub const capacity = 128

const plane_size = capacity * chunk_size
const vector_size = 32

// As in the x86 shuffle instruction, a pick with this bit set gives a zero.
const no_byte: u8 = 0x80

pub type Slot = Int where 0 <= it < capacity
pub type Count = Int where 0 <= it <= capacity
type Plane = [u8; plane_size]
type Chunk = [u8; chunk_size]

// One place of every arrangement.
pub type Column = [u8; capacity]

// Some of a batch's slots, with a bit for each.
pub data Selection { low: u64, high: u64 }

pub spec fn Selection.has(self, slot: Int) -> Bool {
  if slot < 64 { has_bit(@low, slot) } else { has_bit(@high, slot - 64) }
}

pub spec fn Selection.slots(self) -> [Int] { @slots_before(capacity) }

// Its slots that come before this one, in order.
pub spec fn Selection.slots_before(self, end: Int) -> [Int] {
  claim every slot in result { 0 <= slot < end and @has(slot) }
  claim every slot in 0..end {
    if @has(slot) { result.has(slot) }
  }

  claim every later in 0..result.size {
    every earlier in 0..later { result[earlier] < result[later] }
  }

  if end <= 0 {
    []
  } else {
    @slots_before(end - 1) + if @has(end - 1) { [end - 1] } else { [] }
  }
}

pub inline fn Selection.first(count: Count) -> Selection {
  claim every slot in 0..capacity { result.has(slot) == (slot < count) }

  Selection { low: low_bits(min(count, 64)), high: low_bits(max(count - 64, 0)) }
}

inline fn low_bits(count: Int) -> u64 {
  proved require 0 <= count <= 64
  claim every k in 0..64 { has_bit(result, k) == (k < count) }

  if count == 64 { ~u64(0) } else { (u64(1) << count) - 1 }
}

pub inline fn Selection.where_true(test: fn(Slot) -> Bool) -> Selection {
  claim every slot in 0..capacity { result.has(slot) == test(slot) }

  Selection { low: masks.bitmask_x64(k => test(k)), high: masks.bitmask_x64(k => test(64 + k)) }
}

pub inline fn Selection.plus(self, other: Selection) -> Selection {
  claim every slot in 0..capacity { result.has(slot) == (@has(slot) or other.has(slot)) }

  Selection { low: @low | other.low, high: @high | other.high }
}

pub inline fn Selection.only(self, other: Selection) -> Selection {
  claim every slot in 0..capacity { result.has(slot) == (@has(slot) and other.has(slot)) }

  Selection { low: @low & other.low, high: @high & other.high }
}

pub inline fn Selection.without(self, other: Selection) -> Selection {
  claim every slot in 0..capacity { result.has(slot) == (@has(slot) and not other.has(slot)) }

  Selection { low: @low & ~other.low, high: @high & ~other.high }
}

pub inline fn Selection.is_empty(self) -> Bool {
  claim if result {
    every slot in 0..capacity { not @has(slot) }
  }

  @low | @high == 0
}

pub inline fn Selection.count(self) -> Count {
  claim result == @slots().size by { slots_are_counted(self, capacity) }

  @low.count_ones() + @high.count_ones()
}

// Visits the slots in order.
pub inline fn Selection.each(self, visit: fn(Slot)) {
  var low = @low, high = @high
  spec var from = 0
  while low != 0 {
    invariant 0 <= from <= 64 and every k in 0..64 { has_bit(low, k) == (k >= from and @has(k)) }

    visit(masks.first_set_bit(low))
    spec from = masks.first_set_bit(low) + 1
    low = masks.clear_first_set_bit(low)
  }

  while high != 0 {
    invariant 0 <= from <= capacity and every k in from..64 { not @has(k) }
    invariant every k in 0..64 { has_bit(high, k) == (64 + k >= from and @has(64 + k)) }

    visit(64 + masks.first_set_bit(high))
    spec from = 64 + masks.first_set_bit(high) + 1
    high = masks.clear_first_set_bit(high)
  }
}

// The bytes that chunk `to` takes from chunk `from`. The first term for a chunk replaces it, and
// later ones fill in its gaps.
data Term { to: Size, from: Size, picks: Chunk, is_first: Bool }

// A move, in the form that a batch uses.
pub type Shuffle { terms: List<Term>, pub readonly sources: ProofOnly<List<Size?>> }
  claim @sources.size % chunk_size == 0 and are_terms_of(@terms, @sources, @sources.size)

// What a move with these sources makes of a row.
pub spec fn shuffled(sources: [Int?], row: [u8]) -> [u8] {
  claim result.size == sources.size
  claim every place, source in sources { result[place] == byte_from(row, source) }

  sources.map(source => byte_from(row, source))
}

pub spec fn byte_from(row: [u8], source: Int?) -> u8 {
  if source is some(from) { row.get(from) else 0 } else { 0 }
}

// `sources` is as for a Move, and has a whole number of chunks.
pub fn Shuffle.new(sources: [Size?]) -> Shuffle {
  require sources.size % chunk_size == 0
  claim result.sources == sources

  var terms = List<Term>()
  for to in 0..sources.size / chunk_size {
    first = terms.size
    for lane in 0..chunk_size {
      invariant first <= terms.size and every at, term in terms {
        if at < first { term.to < to } else { term.to == to }
      }

      invariant are_sound(terms, sources)
      invariant every chunk in 0..to { has_chunk(terms, chunk) }
      invariant every place in 0..to * chunk_size + lane {
        sources[place] is none or fills(terms, place)
      }

      source = sources[to * chunk_size + lane] else continue
      from = source / chunk_size
      at = terms[first..].find_where(term => term.from == from) else terms.size - first
      if first + at == terms.size { terms.push(empty_term(to, from, is_first: at == 0)) }
      terms[first + at].picks[lane] = u8(source % chunk_size)
    }

    if terms.size == first { terms.push(empty_term(to, to, is_first: true)) }
    prove terms[first].to == to
  }

  Shuffle { terms, sources: proof_only(sources) }
}

fn empty_term(to: Size, from: Size, is_first: Bool) -> Term {
  Term { to, from, picks: [no_byte; chunk_size], is_first }
}

// What the goal asks of one chunk. `required` is 0xff where a byte matters, and 0 elsewhere.
data ChunkGoal { chunk: Size, wanted: Chunk, required: Chunk }

pub type Goal { chunks: List<ChunkGoal> }

pub fn Goal.new(bytes: [u8?]) -> Goal {
  require bytes.size % chunk_size == 0

  var chunks = List<ChunkGoal>()
  for chunk in 0..bytes.size / chunk_size {
    var goal = ChunkGoal { chunk, wanted: [0; chunk_size], required: [0; chunk_size] }
    for lane in 0..chunk_size {
      goal.wanted[lane] = bytes[chunk * chunk_size + lane] else continue
      goal.required[lane] = 0xff
    }

    if goal.required.has(0xff) { chunks.push(goal) }
  }

  Goal { chunks }
}

pub type Batch { planes: List<Plane>, pub readonly size: Count }

pub spec fn Batch.width(self) -> Int { @planes.size * chunk_size }

pub spec fn Batch.byte(self, slot: Int, place: Int) -> u8 {
  if 0 <= slot < capacity and 0 <= place < @width() {
    @planes[place / chunk_size][slot * chunk_size + place % chunk_size]
  } else {
    0
  }
}

// The arrangement in a slot.
pub spec fn Batch.row_at(self, slot: Int) -> [u8] {
  claim result.size == @width()
    and every place in 0..@width() { result[place] == @byte(slot, place) }

  range_list(0, @width()).map(place => @byte(slot, place))
}

// It starts with all of the other's arrangements.
pub spec fn Batch.extends(self, other: Batch) -> Bool {
  @width() == other.width() and every slot in 0..other.size { @row_at(slot) == other.row_at(slot) }
}

pub fn Batch.new(row_size: Size) -> Batch {
  require row_size % chunk_size == 0
  claim result.width() == row_size and result.size == 0

  Batch { planes: List.filled(row_size / chunk_size, [0; plane_size]), size: 0 }
}

pub inline fn Batch.row_size(self) -> Size { @planes.size * chunk_size }

pub inline fn Batch.copy_from(edit self, other: Batch) {
  @planes.copy_from(other.planes)
  @size = other.size
}

pub fn Batch.clear(edit self) {
  claim @size == 0 and @width() == (old self).width()

  @size = 0
}

pub fn Batch.push(edit self, row: [u8]) {
  require @size < capacity, row.size == @planes.size * chunk_size
  claim @size == old @size + 1 and @extends(old self) and @row_at(old @size) == row

  at = @size * chunk_size
  for chunk, edit plane in @planes {
    plane[at..at + chunk_size].copy_from(row[chunk * chunk_size..(chunk + 1) * chunk_size])
  }

  @size += 1
}

// Adds what the shuffle makes of each of the chosen parents, in order.
pub inline fn Batch.add_children(edit self, parents: Batch, chosen: Selection, shuffle: Shuffle) {
  require @size + chosen.count() <= capacity
  claim @size == old @size + chosen.slots().size and @extends(old self)
  claim if shuffle.sources.size == @width() {
    every position, slot in chosen.slots() {
      @row_at(old @size + position) == shuffled(shuffle.sources, parents.row_at(slot))
    }
  }

  is_whole = @size == 0 and chosen == Selection.first(parents.size) and parents.size >= capacity / 4
  proof if is_whole { first_slots(chosen, parents.size, capacity) }
  for number, term in shuffle.terms {
    // The children are built a term at a time, and have zeros wherever no term has been yet.
    invariant has_children_so_far(
      self,
      parents,
      chosen.slots(),
      shuffle.sources,
      shuffle.terms[..number],
    )

    spec before = self
    from = parents.planes[term.from]
    edit to = @planes[term.to]
    match (is_whole, term.is_first) {
      (true, true) => shuffle_whole_plane(from, term.picks, 0, edit to)
      (true, false) => shuffle_whole_plane(from, term.picks, 0xff, edit to)
      (false, true) => shuffle_plane(from, chosen, term.picks, 0, edit to, @size)
      (false, false) => shuffle_plane(from, chosen, term.picks, 0xff, edit to, @size)
    }

    proof one_more_term(
      before,
      self,
      parents,
      chosen.slots(),
      shuffle.sources,
      shuffle.terms,
      number,
    )
  }

  spec filled = self
  @size += chosen.count()
  proof {
    if shuffle.sources.size == @width() {
      all_terms(filled, self, parents, chosen.slots(), shuffle.sources, shuffle.terms)
    }
  }
}

// `kept` masks the bytes that `to` has already.
inline fn shuffle_plane(
  from: Plane,
  chosen: Selection,
  picks: Chunk,
  kept: u8,
  edit to: Plane,
  first: Count,
) {
  claim every at in 0..first * chunk_size { to[at] == (old to)[at] }
  claim has_picks(old to, to, from, chosen.slots(), picks, kept, first)

  var index = [u8(0); chunk_size], at = first * chunk_size
  for k in 0..chunk_size { index[k] = picks[k] }

  spec var next = 0
  chosen.each(slot => {
    invariant 0 <= next <= capacity and at == (first + chosen.slots_before(next).size) * chunk_size
    invariant every k in 0..plane_size {
      if k < first * chunk_size or k >= at { to[k] == (old to)[k] }
    }

    invariant has_picks(old to, to, from, chosen.slots_before(next), picks, kept, first)

    proof next_slot(chosen, next, slot)
    spec next = slot + 1
    var row = [u8(0); chunk_size], picked = [u8(0); chunk_size]
    for k in 0..chunk_size { row[k] = from[slot * chunk_size + k] }
    for k in 0..chunk_size {
      picked[k] = if index[k] < no_byte { row[Int(index[k] & 15)] } else { 0 }
    }

    edit chunk = to[at..at + chunk_size]
    for k in 0..chunk_size { chunk[k] = (chunk[k] & kept) | picked[k] }
    at += chunk_size
  })

  proof no_slots_between(chosen, next, capacity)
}

// Shuffles a whole plane, two arrangements to an instruction.
inline fn shuffle_whole_plane(from: Plane, picks: Chunk, kept: u8, edit to: Plane) {
  claim every slot in 0..capacity {
    every lane in 0..chunk_size {
      to[slot * chunk_size + lane]
        == ((old to)[slot * chunk_size + lane] & kept) | picked_byte(from, slot, picks[lane])
    }
  }

  var index = [u8(0); vector_size]
  for k in 0..vector_size { index[k] = picks[k & 15] }

  for at in 0..plane_size by vector_size {
    invariant every k in 0..plane_size {
      to[k]
        == if k < at {
          ((old to)[k] & kept) | picked_byte(from, k / chunk_size, picks[k % chunk_size])
        } else {
          (old to)[k]
        }
    }

    var row = [u8(0); vector_size], picked = [u8(0); vector_size]
    for k in 0..vector_size { row[k] = from[at + k] }
    for k in 0..vector_size {
      picked[k] = if index[k] < no_byte { row[(k & 16) + Int(index[k] & 15)] } else { 0 }
    }

    for k in 0..vector_size { to[at + k] = (to[at + k] & kept) | picked[k] }
  }
}

// Fills a column for each place. Slots that aren't in use get whatever they last held.
pub inline fn Batch.transpose(self, edit columns: [Column]) {
  require columns.size == @planes.size * chunk_size
  claim every place, column in columns {
    every slot in 0..capacity { column[slot] == @byte(slot, place) }
  }

  for chunk, plane in @planes {
    edit own = columns[chunk * chunk_size..][..chunk_size]
    for quarter in 0..4 {
      invariant every lane in 0..chunk_size {
        every slot in 0..32 * quarter { own[lane][slot] == plane[slot * chunk_size + lane] }
      }

      store_squares(transposed(load_squares(plane, quarter)), quarter, edit own)
    }
  }
}

type Quarter = Int where 0 <= it < 4

inline fn load_squares(plane: Plane, quarter: Quarter) -> Squares {
  claim every r in 0..16 {
    every k in 0..vector_size {
      result[r][k] == plane[(32 * quarter + k / 16 * 16 + r) * chunk_size + k % 16]
    }
  }

  var rows = [[u8(0); vector_size]; 16]
  for r in 0..16 {
    at = (32 * quarter + r) * chunk_size
    for k in 0..vector_size { rows[r][k] = plane[at + (k & 16) * chunk_size + (k & 15)] }
  }

  rows
}

inline fn store_squares(rows: Squares, quarter: Quarter, edit columns: [Column]) {
  require columns.size == 16
  claim every r in 0..16 {
    every slot in 0..capacity {
      columns[r][slot]
        == if slot / 32 == quarter { rows[r][slot % 32] } else { (old columns)[r][slot] }
    }
  }

  for r in 0..16 {
    edit part = columns[r][32 * quarter..32 * quarter + vector_size]
    for k in 0..vector_size { part[k] = rows[r][k] }
  }
}

// This is the reverse of `transpose`.
pub inline fn Batch.load_columns(edit self, columns: [Column]) {
  require columns.size == @planes.size * chunk_size

  for chunk, edit plane in @planes {
    own = columns[chunk * chunk_size..][..chunk_size]
    for quarter in 0..4 {
      var rows = [[u8(0); vector_size]; 16]
      for r in 0..16 {
        part = own[r][32 * quarter..32 * quarter + vector_size]
        for k in 0..vector_size { rows[r][k] = part[k] }
      }

      rows = transposed(rows)
      for r in 0..16 {
        at = (32 * quarter + r) * chunk_size
        for k in 0..chunk_size { plane[at + k] = rows[r][k] }
        for k in 0..chunk_size { plane[at + 16 * chunk_size + k] = rows[r][16 + k] }
      }
    }
  }
}

// Each half of the rows is a 16 by 16 square.
type Squares = [[u8; vector_size]; 16]

// Four rounds of zips transpose a square, as in the lesson.
inline fn transposed(rows: Squares) -> Squares {
  claim every r in 0..16 {
    every k in 0..vector_size { result[r][k] == rows[k % 16][k / 16 * 16 + r] }
  }

  zip_rows(zip_rows(zip_rows(zip_rows(rows))))
}

inline fn zip_rows(rows: Squares) -> Squares {
  claim every r in 0..16 {
    every k in 0..vector_size {
      result[r][k] == rows[r / 2 + k % 2 * 8][k / 16 * 16 + r % 2 * 8 + k % 16 / 2]
    }
  }

  var zipped = [[u8(0); vector_size]; 16]
  for r in 0..16 {
    for k in 0..vector_size {
      lane = (k & 16) + (r & 1) * 8 + (k & 15) / 2
      zipped[r][k] = if k & 1 == 0 { rows[r / 2][lane] } else { rows[r / 2 + 8][lane] }
    }
  }

  zipped
}

// Returns the first arrangement that has every required byte in its place.
pub inline fn Batch.find(self, goal: Goal) -> Slot? {
  // Nearly all of them fail on the first chunk, so the others are only looked at one by one.
  first = goal.chunks.first() else return if @size > 0 { 0 } else { none }
  plane = @planes[first.chunk]
  var wanted = [u8(0); vector_size], required = [u8(0); vector_size]
  for k in 0..vector_size { wanted[k] = first.wanted[k & 15] }
  for k in 0..vector_size { required[k] = first.required[k & 15] }

  for pair in 0..(@size + 1) / 2 {
    at = pair * vector_size
    right = masks.bitmask_x32(k => plane[at + k] & required[k] == wanted[k])
    if right & 0xffff == 0xffff and @meets(2 * pair, goal) { return 2 * pair }
    if right >> 16 == 0xffff and 2 * pair + 1 < @size and @meets(2 * pair + 1, goal) {
      return 2 * pair + 1
    }
  }

  none
}

pub inline fn Batch.meets(self, slot: Slot, goal: Goal) -> Bool {
  for part in goal.chunks {
    plane = @planes[part.chunk]
    at = slot * chunk_size
    right = masks.bitmask_x16(k => plane[at + k] & part.required[k] == part.wanted[k])
    if right != 0xffff { return false }
  }

  true
}

pub inline fn Batch.append_row(self, slot: Slot, edit rows: List<u8>) {
  claim rows == old rows + @row_at(slot)

  for plane in @planes {
    rows.extend(plane[slot * chunk_size..(slot + 1) * chunk_size])
  }
}

// Sets the hash of each slot that's in use.
pub inline fn Batch.hash_all(self, edit hashes: [u64; capacity]) {
  claim every slot in 0..@size { hashes[slot] == row_hash(@row_at(slot)) }

  first = @planes[0]
  for slot in 0..@size { hashes[slot] = mix(0, first, slot * chunk_size) }

  for earlier, plane in @planes[1..] {
    for slot in 0..@size {
      invariant every each in 0..@size {
        hashes[each]
          == hash_of_chunks(@row_at(each), if each < slot { earlier + 2 } else { earlier + 1 })
      }

      proof chunk_of_row(self, slot, earlier + 1)
      hashes[slot] = mix(hashes[slot], plane, slot * chunk_size)
    }
  }
}

// Returns the hash that this row has in a batch.
pub inline fn hash_of(row: [u8]) -> u64 {
  claim result == row_hash(row)

  var hash: u64 = 0
  for at in 0..row.size by chunk_size {
    invariant at % chunk_size == 0 and hash == hash_of_chunks(row, at / chunk_size)

    hash = mix(hash, row, at)
  }

  hash
}

pub spec fn row_hash(row: [u8]) -> u64 { hash_of_chunks(row, row.size / chunk_size) }

// Takes in one chunk. The constants keep a chunk of zeros from wiping out the product.
inline fn mix(hash: u64, bytes: [u8], at: Size) -> u64 {
  claim at + chunk_size <= bytes.size and result == mixed(hash, bytes[at..at + chunk_size])

  mix_words(hash, bytes.load_le64(at), bytes.load_le64(at + 8))
}

inline fn mix_words(hash: u64, first: u64, second: u64) -> u64 {
  low = first ^ 0x9e37_79b9_7f4a_7c15
  high = second ^ hash ^ 0xc2b2_ae3d_27d4_eb4f
  (low *% high) ^ low.mul_high(high)
}
