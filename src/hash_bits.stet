// A bit for each hash that some arrangements have. Two of them may share a bit, so there are at
// least as many different arrangements as bits that are set.
import ./batch { Batch, Selection }

// A hash has 32 bits to choose one of these with.
const max_words = 1 << 26

const recent_count = 1 << 14

// `recent` has part of the hash of some arrangements that `repeats_in` was given.
pub type HashBits { words: List<u64>, recent: List<u32> }

pub fn HashBits.new(bits: Size) -> HashBits {
  HashBits {
    words: List.filled(bits.ceil_div(64).clamp(1, max_words), 0),
    recent: List.filled(recent_count, 0),
  }
}

pub inline fn HashBits.add(edit self, arrangements: Batch, chosen: Selection) {
  var hashes = [u64(0); batch.capacity], bits = [u32(0); batch.capacity]
  arrangements.hash_all(edit hashes)
  size = u64(u32(@words.size))
  for slot in 0..batch.capacity {
    bits[slot] = u32.wrap((u64(u32.wrap(hashes[slot])) * size) >> 26)
  }

  // The bits are larger than the cache, so all of their words are asked for before any is needed.
  edit words = @words[..]
  for bit in bits[..arrangements.size] { words.prefetch(bit >> 6) }
  chosen.each(slot => { words[bits[slot] >> 6] |= u64(1) << Int(bits[slot] & 63) })
}

// Returns those of the arrangements that it has probably been asked about lately with the same tag.
pub inline fn HashBits.repeats_in(edit self, arrangements: Batch, tag: Size) -> Selection {
  var hashes = [u64(0); batch.capacity], is_repeat = [u8(0); batch.capacity]
  arrangements.hash_all(edit hashes)
  for slot, hash in hashes[..arrangements.size] {
    check = u32(hash >> 32) ^ u32(tag)
    is_repeat[slot] = u8(Int(replace(edit @recent[hash % recent_count], check) == check))
  }

  Selection.where_true(slot => is_repeat[slot] != 0)
}

// Returns how many bits are set in any of these, which have the same size, in one of some parts.
pub simd fn count_in_part(all: [read HashBits], part: Size, parts: Size) -> Int {
  size = all[0].words.size
  end = size * (part + 1) / parts
  var count = 0, merged = [u64(0); 256]
  for start in size * part / parts..end by merged.size {
    edit own = merged[..min(merged.size, end - start)]
    own.fill(0)
    for each in all {
      words = each.words[start..start + own.size]
      for at, edit word in own { word |= words[at] }
    }

    for word in own { count += word.count_ones() }
  }

  count
}
