part of matching

spec fn wanted_by(pattern: [u8]) -> [u8] { pattern[..pattern.size / 2] }

spec fn is_whole(pattern: [u8], places: Size) -> Bool {
  every place in 0..places { (pattern.get(pattern.size / 2 + place) else 0) != 0 }
}

// A row matches a whole pattern just if it's the one that the pattern wants.
proof fn wholes_are_rows(
  rows: [[u8]],
  patterns: Patterns,
  own: [[u8]],
  whole: [[u8]],
  places: Size,
) {
  require fit_together(rows, patterns, places),
    every pattern in own { patterns.seen.items.has(pattern) }
  claim every row in rows {
    every pattern in own {
      if row == wanted_by(pattern) { matches(row, pattern) }
    }
  }

  claim every row in rows {
    every pattern in own {
      if is_whole(pattern, places) and matches(row, pattern) { row == wanted_by(pattern) }
    }
  }
}

spec fn is_key_of(key: Int, pattern: [u8]) -> Bool {
  place = key / buckets
  0 <= key
    and place < pattern.size / 2 + pattern.size % 2
    and pattern[pattern.size / 2 + place] != 0
    and key % buckets == pattern[place] % buckets
}

spec fn Keys.own(self) -> [[u8]] { @patterns.level(@level) }

spec fn start_of(ends: [u32], number: Int) -> Int { ends.get(number - 1) else 0 }

// Each pattern's keys are for places that it requires, and the values that it wants there.
spec fn are_keys_of(keys: [u32], ends: [u32], positions: [u32], patterns: [[u8]]) -> Bool {
  positions.size == ends.size
    and start_of(ends, ends.size) == keys.size
    and every number, position in positions {
      position < patterns.size
        and ends[number] <= keys.size
        and every at in start_of(ends, number)..Int(ends[number]) {
          is_key_of(keys[at], patterns[position])
        }
    }
}

spec fn Keys.match_none(self, rows: [[u8]], start: Size, end: Size) -> Bool {
  end <= rows.size and every index in start..end {
    every position in @positions {
      position < @own().size and not matches(rows[index], @own()[position])
    }
  }
}

// The member's bit is set for the key of each of this many of its places.
spec fn has_member(own: [u64], row: [u8], member: Int, places: Int) -> Bool {
  places <= row.size and every place in 0..places {
    own.get(place * buckets + row[place] % buckets) is some(bits) and has_bit(bits, member)
  }
}

spec fn has_key(groups: [u64], members: [u64], offset: Int, key: Int) -> Bool {
  groups.get(key) is some(bits)
    and has_bit(bits, offset / group_size)
    and members.get(offset / group_size * groups.size + key) is some(own)
    and has_bit(own, offset % group_size)
}

spec fn is_indexed(groups: [u64], members: [u64], row: [u8], offset: Int, places: Size) -> Bool {
  places <= row.size and every place in 0..places {
    has_key(groups, members, offset, place * buckets + row[place] % buckets)
  }
}

spec fn Index.is_of(self, rows: [[u8]], places: Size) -> Bool {
  @size == rows.size
    and @groups.size == places * buckets
    and every offset, row in rows { is_indexed(@groups, @members, row, offset, places) }
}

// A key that the index has no room for isn't counted, since looking it up stops the program.
spec fn Index.has_keys(self, offset: Int, keys: [u32]) -> Bool {
  every key in keys {
    key >= @groups.size or has_key(@groups, @members, offset, key)
  }
}

proof fn match_has_keys(
  index: Index,
  rows: [[u8]],
  places: Size,
  offset: Int,
  pattern: [u8],
  keys: [u32],
) {
  require index.is_of(rows, places), 0 <= offset < rows.size, matches(rows[offset], pattern)
  require every key in keys { is_key_of(key, pattern) }
  claim index.has_keys(offset, keys)
}

proof fn one_more_group(
  earlier_groups: [u64],
  earlier_members: [u64],
  groups: [u64],
  members: [u64],
  rows: [[u8]],
  group: Int,
  places: Size,
) {
  spec count = groups.size

  require 0 <= group < 64,
    earlier_groups.size == count,
    earlier_members.size == members.size,
    (group + 1) * count <= members.size

  spec own = members[group * count..(group + 1) * count]

  require every at in 0..group * count { members[at] == earlier_members[at] }
  require every offset in 0..min(group * group_size, rows.size) {
    is_indexed(earlier_groups, earlier_members, rows[offset], offset, places)
  }

  require every member in 0..min(group_size, rows.size - group * group_size) {
    has_member(own, rows[group * group_size + member], member, places)
  }

  require every key in 0..count {
    groups[key]
      == if own[key] != 0 { earlier_groups[key] | (u64(1) << group) } else { earlier_groups[key] }
  }

  claim every offset in 0..min((group + 1) * group_size, rows.size) {
    is_indexed(groups, members, rows[offset], offset, places)
  }
}
