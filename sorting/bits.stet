// Rows of bits, which are kept 64 to a word.

// No bit beyond a row's end is set.
internal spec fn is_set(row: [u64], bit: Int) -> Bool {
  0 <= bit < row.size * 64 and has_bit(row[bit / 64], bit % 64)
}

internal fn set_bit(edit row: [u64], bit: Size) {
  proved require bit < row.size * 64
  claim every other: Int {
    is_set(row, other) == (other == bit or is_set(old row, other))
  }

  row[bit / 64] |= u64(1) << (bit % 64)
}

// What a loop over a word's bits needs to know.
internal proof fn lowest_bit(word: u64) {
  require word != 0

  lowest = word.trailing_zeros()
  claim has_bit(word, lowest) and every k in 0..lowest { not has_bit(word, k) }
  claim every k in 0..64 {
    has_bit(word & (word - 1), k) == (has_bit(word, k) and k != lowest)
  }
}

// A row for some neighboring tests.
internal const mask_width = 16
internal const mask_size = mask_width * 64
internal type Mask = [u64; mask_width]

internal const no_tests: Mask = [0; mask_width]

internal inline fn add_mask(edit mask: Mask, more: Mask) {
  claim every bit in 0..mask_size {
    is_set(mask, bit) == (is_set(old mask, bit) or is_set(more, bit))
  }

  for word in 0..mask_width { mask[word] |= more[word] }
}

// Whether a table has a key, whose mask has a bit.
internal spec fn leads_to<K: Key>(table: Map<K, Mask>, key: K, bit: Int) -> Bool {
  table.get(key) is some(mask) and is_set(mask, bit)
}

internal fn file_under<K: Key + Copy + Owned>(edit table: Map<K, Mask>, key: K, bit: Size) {
  proved require bit < mask_size
  claim every other: K { table.has(other) == (other == key or (old table).has(other)) }
  claim every other: K {
    every at in 0..mask_size {
      leads_to(table, other, at) == (other == key and at == bit or leads_to(old table, other, at))
    }
  }

  set_bit(edit table.get_or_insert(key, no_tests), bit)
}
