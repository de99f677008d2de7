// Rows of bits, which are kept 64 to a word.

must only panic explicitly

// No bit beyond a row's end is set.
internal spec fn is_set(row: [u64], bit: Int) -> Bool {
  0 <= bit < row.size * 64 and has_bit(row[bit / 64], bit % 64)
}

internal fn set_bit(edit row: [u64], bit: Size) {
  proved require bit < row.size * 64
  claim every other: Int {
    is_set(row, other) == (other == bit or is_set(old row, other))
  }

  row[bit / 64] |= u64(1) << (bit % 64)
}

// A row for some neighboring tests.
internal const mask_width = 16
internal const mask_size = mask_width * 64
internal type Mask = [u64; mask_width]

internal const no_tests: Mask = [0; mask_width]

internal inline fn add_mask(edit mask: Mask, more: Mask) {
  claim every bit in 0..mask_size {
    is_set(mask, bit) == (is_set(old mask, bit) or is_set(more, bit))
  }

  for word in 0..mask_width { mask[word] |= more[word] }
}
