part of batch

// How many of the word's bits below this one are set.
pub spec fn ones_below(word: u64, end: Int) -> Int {
  if end <= 0 { 0 } else { ones_below(word, end - 1) + Int(has_bit(word, end - 1)) }
}

pub proof fn ones_are_counted(word: u64, end: Int) {
  require 0 <= end <= 64
  claim if end < 64 {
    (word & u64((1 << end) - 1)).count_ones() == ones_below(word, end)
  }

  claim if end == 64 { word.count_ones() == ones_below(word, end) }

  if end > 0 {
    ones_are_counted(word, end - 1)
    one_more_bit(word, end - 1)
  }
}

proof fn one_more_bit(word: u64, bit: Int) {
  require 0 <= bit < 64
  claim (word & u64((1 << (bit + 1)) - 1)).count_ones()
    == (word & u64((1 << bit) - 1)).count_ones() + Int(has_bit(word, bit))
}

proof fn slots_are_counted(chosen: Selection, end: Int) {
  require 0 <= end <= capacity
  claim chosen.slots_before(end).size
    == ones_below(chosen.low, min(end, 64)) + ones_below(chosen.high, end - 64)
  claim ones_below(chosen.low, 64) == chosen.low.count_ones()
  claim ones_below(chosen.high, 64) == chosen.high.count_ones()

  if end > 0 { slots_are_counted(chosen, end - 1) }
}

pub proof fn no_slots_between(chosen: Selection, start: Int, end: Int) {
  require 0 <= start <= end, every slot in start..end { not chosen.has(slot) }
  claim chosen.slots_before(end) == chosen.slots_before(start)

  if start < end { no_slots_between(chosen, start, end - 1) }
}

// This is a step of a loop over the slots.
pub proof fn next_slot(chosen: Selection, start: Int, slot: Int) {
  require 0 <= start <= slot, chosen.has(slot), every other in start..slot { not chosen.has(other) }
  claim chosen.slots_before(slot + 1) == chosen.slots_before(start) + [slot]

  no_slots_between(chosen, start, slot)
}

pub proof fn first_slots(chosen: Selection, count: Int, end: Int) {
  require 0 <= count, 0 <= end, every slot in 0..end { chosen.has(slot) == (slot < count) }
  claim chosen.slots_before(end).size == min(count, end)
  claim every position, slot in chosen.slots_before(end) { slot == position }

  if end > 0 { first_slots(chosen, count, end - 1) }
}

// The terms put the right byte in each place up to `end`.
spec fn are_terms_of(terms: [Term], sources: [Size?], end: Int) -> Bool {
  end <= sources.size
    and are_sound(terms, sources)
    and (every chunk in 0..end / chunk_size { has_chunk(terms, chunk) })
    and every place in 0..end { sources[place] is none or fills(terms, place) }
}

// No term picks a wrong byte, and just the first for each chunk clears it.
spec fn are_sound(terms: [Term], sources: [Size?]) -> Bool {
  every number, term in terms {
    term.is_first == (every earlier in 0..number { terms[earlier].to != term.to })
      and every lane in 0..chunk_size {
        pick = term.picks[lane]
        pick >= no_byte
          or (pick < chunk_size
            and sources.get(term.to * chunk_size + lane) is some(some(source))
            and source == term.from * chunk_size + pick)
      }
  }
}

spec fn has_chunk(terms: [Term], chunk: Int) -> Bool {
  any term in terms { term.to == chunk }
}

spec fn fills(terms: [Term], place: Int) -> Bool {
  place >= 0 and any term in terms {
    term.to == place / chunk_size and term.picks[place % chunk_size] < no_byte
  }
}

spec fn picked_byte(from: Plane, slot: Int, pick: u8) -> u8 {
  if pick < no_byte { from.get(slot * chunk_size + (pick & 15)) else 0 } else { 0 }
}

// From the slot `first` on, `after` has taken the picks from each of these slots in turn.
spec fn has_picks(
  before: Plane,
  after: Plane,
  from: Plane,
  slots: [Int],
  picks: Chunk,
  kept: u8,
  first: Count,
) -> Bool {
  first + slots.size <= capacity and every position, slot in slots {
    every lane in 0..chunk_size {
      at = (first + position) * chunk_size + lane
      after[at] == (before[at] & kept) | picked_byte(from, slot, picks[lane])
    }
  }
}

// In each chunk that these terms have begun, the children have the bytes that they fill, and zeros.
spec fn has_children_so_far(
  children: Batch,
  parents: Batch,
  slots: [Int],
  sources: [Size?],
  terms: [Term],
) -> Bool {
  every position, slot in slots {
    every place, source in sources {
      if has_chunk(terms, place / chunk_size) {
        children.byte(children.size + position, place)
          == if fills(terms, place) { byte_from(parents.row_at(slot), source) } else { 0 }
      }
    }
  }
}

proof fn one_more_term(
  before: Batch,
  after: Batch,
  parents: Batch,
  slots: [Int],
  sources: [Size?],
  terms: [Term],
  number: Int,
) {
  require 0 <= number < terms.size,
    are_sound(terms, sources),
    every slot in slots { 0 <= slot < capacity }
  require has_children_so_far(before, parents, slots, sources, terms[..number])

  spec term = terms[number]

  require after.size == before.size, after.planes.size == before.planes.size
  require term.to < before.planes.size, term.from < parents.planes.size
  require every chunk in 0..before.planes.size {
    chunk == term.to or after.planes[chunk] == before.planes[chunk]
  }

  require has_picks(
    before.planes[term.to],
    after.planes[term.to],
    parents.planes[term.from],
    slots,
    term.picks,
    if term.is_first { 0 } else { 0xff },
    before.size,
  )

  claim has_children_so_far(after, parents, slots, sources, terms[..number + 1])

  (earlier, now) = (terms[..number], terms[..number + 1])
  prove every position, slot in slots {
    every place, source in sources {
      if has_chunk(now, place / chunk_size) {
        after.byte(after.size + position, place)
          == if fills(now, place) { byte_from(parents.row_at(slot), source) } else { 0 }
      }
    }
  } by {
    lane = place % chunk_size
    if place / chunk_size == term.to {
      pick = term.picks[lane]
      one_byte(
        before.byte(before.size + position, place),
        after.byte(after.size + position, place),
        byte_from(parents.row_at(slot), source),
        picked_byte(parents.planes[term.from], slot, pick),
        term.is_first,
        fills(earlier, place),
        pick < no_byte,
      )
    }
  }
}

proof fn one_byte(
  before: u8,
  after: u8,
  wanted: u8,
  picked: u8,
  is_first: Bool,
  was_filled: Bool,
  is_picked: Bool,
) {
  require after == (before & if is_first { 0 } else { 0xff }) | picked
  require picked == if is_picked { wanted } else { 0 }
  require if is_first {
    not was_filled
  } else {
    before == if was_filled { wanted } else { 0 }
  }

  claim after == if was_filled or is_picked { wanted } else { 0 }
}

proof fn all_terms(
  filled: Batch,
  after: Batch,
  parents: Batch,
  slots: [Int],
  sources: [Size?],
  terms: [Term],
) {
  require after.planes == filled.planes,
    sources.size == filled.width(),
    are_terms_of(terms, sources, sources.size)
  require has_children_so_far(filled, parents, slots, sources, terms)
  claim every position, slot in slots {
    after.row_at(filled.size + position) == shuffled(sources, parents.row_at(slot))
  }
}

proof fn chunk_of_row(rows: Batch, slot: Slot, chunk: Int) {
  require 0 <= chunk < rows.planes.size
  claim rows.planes[chunk][slot * chunk_size..(slot + 1) * chunk_size]
    == rows.row_at(slot)[chunk * chunk_size..(chunk + 1) * chunk_size]
}

// All that proofs need of the hash is that a row has the same one in a batch and out of it.
spec fn hash_of_chunks(row: [u8], count: Int) -> u64 {
  if not 0 < count * chunk_size <= row.size { return 0 }
  mixed(hash_of_chunks(row, count - 1), row[(count - 1) * chunk_size..count * chunk_size])
}

spec fn mixed(hash: u64, chunk: [u8]) -> u64 {
  opaque

  if chunk.size == chunk_size { mix_words(hash, chunk.load_le64(0), chunk.load_le64(8)) } else { 0 }
}
