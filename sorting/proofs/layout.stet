// Why smearing a word finds its blank rules.

part of layout

// Whether a row has a bit set, from one on, before any rule starts.
spec fn is_set_before_start(starts: [u64], row: [u64], from: Int) -> Bool {
  any bit in from..64 * row.size {
    is_set(row, bit) and every between in from..=bit { not is_set(starts, between) }
  }
}

proof fn word_runs_on(starts: [u64], row: [u64], word: Size, next: Size) {
  require row.size == starts.size, word <= next < row.size
  require every bit in 64 * word..64 * next { not is_set(row, bit) and not is_set(starts, bit) }

  found = row[next] & (starts[next] -% 1) & ~starts[next]
  claim if found != 0 { is_set_before_start(starts, row, 64 * word) }
  claim if found == 0 and starts[next] != 0 { not is_set_before_start(starts, row, 64 * word) }
  claim if found == 0 and starts[next] == 0 { row[next] == 0 }

  first = starts[next].trailing_zeros()
  prove every k in 0..64 { has_bit(found, k) == (has_bit(row[next], k) and k < first) }
}

// Whether no rule starts in a word after one bit, up to and including another.
spec fn is_unbroken(starts: u64, after: Int, last: Int) -> Bool {
  every k in after + 1..=last { not has_bit(starts, k) }
}

// Whether a bit's rule has a marked bit there, or less than a distance above it.
spec fn is_smeared(marked: u64, starts: u64, k: Int, distance: Int) -> Bool {
  any above in k..k + distance { has_bit(marked, above) and is_unbroken(starts, k, above) }
}

spec fn has_smeared(marked: u64, starts: u64, smeared: u64, movable: u64, distance: Int) -> Bool {
  (every k in 0..64 {
    has_bit(smeared, k) == is_smeared(marked, starts, k, distance)
  }) and every k in distance..64 { has_bit(movable, k) == is_unbroken(starts, k - distance, k) }
}

proof fn smear_doubles(marked: u64, starts: u64, smeared: u64, movable: u64, distance: Int) {
  require 1 <= distance <= 32, has_smeared(marked, starts, smeared, movable, distance)

  further = smeared | ((smeared & movable) >> distance)
  still_movable = movable & (movable <<% distance)
  claim has_smeared(marked, starts, further, still_movable, 2 * distance)

  prove every k in 0..64 {
    has_bit(further, k) == is_smeared(marked, starts, k, 2 * distance)
  } by {
    smear_splits(marked, starts, k, distance)
  }
}

proof fn smear_splits(marked: u64, starts: u64, k: Int, distance: Int) {
  require 0 <= k, 0 < distance
  claim is_smeared(marked, starts, k, 2 * distance)
    == (is_smeared(marked, starts, k, distance)
      or is_smeared(marked, starts, k + distance, distance)
        and is_unbroken(starts, k, k + distance))
}

proof fn Layout.smear_finds_blanks(self, row: [u64], word: Size, marked: u64, k: Int) {
  require row.size == @starts.size, word < row.size, has_bit(@starts[word], k)
  require every bit in @bit_count()..64 * row.size { not is_set(row, bit) }

  beyond = is_set_before_start(@starts, row, 64 * word + 64)

  require marked == row[word] | (u64(Int(beyond)) << 63)

  first = 64 * word + k
  position = @owner(first)
  claim if is_smeared(marked, @starts[word], k, 64) { not @is_blank(row, position) }
  claim @is_blank(row, position) or is_smeared(marked, @starts[word], k, min(@longest, 64))

  end = @start(position + 1)
  prove end == @bit_count() or is_set(@starts, end)

  prove every j in 0..64 {
    has_bit(marked, j) == (is_set(row, 64 * word + j) or j == 63 and beyond)
  }

  prove every j in 0..64 { has_bit(@starts[word], j) == is_set(@starts, 64 * word + j) }

  prove every bit in first..end {
    if is_set(row, bit) { is_smeared(marked, @starts[word], k, min(@longest, 64)) }
  } by {
    prove has_bit(marked, min(bit - 64 * word, 63))
  }
}
