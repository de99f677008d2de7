// Counting the bits of a row.

part of slots

internal spec fn count_below(row: [u64], end: Int) -> Int {
  range_list(0, end).count(bit => is_set(row, bit))
}

proof fn clear_bits_add_nothing(row: [u64], from: Int, to: Int) {
  require 0 <= from <= to, every bit in from..to { not is_set(row, bit) }
  decreases to - from
  claim count_below(row, to) == count_below(row, from)

  if from < to { clear_bits_add_nothing(row, from, to - 1) }
}

proof fn one_more_bit(fewer: [u64], more: [u64], added: Size) {
  require not is_set(fewer, added), fewer.size <= 1 << 48, more.size <= 1 << 48
  require every bit: Int { is_set(more, bit) == (bit == added or is_set(fewer, bit)) }
  claim count_below(more, 64 * more.size) == count_below(fewer, 64 * fewer.size) + 1

  end = 64 * max(fewer.size, more.size)
  clear_bits_add_nothing(fewer, 64 * fewer.size, end)
  clear_bits_add_nothing(more, 64 * more.size, end)
  count_differs_at(range_list(0, end), added, bit => is_set(fewer, bit), bit => is_set(more, bit))
}

internal proof fn Members.counts_slots(self, end: Size) {
  require every slot: Int { slot < end or not @has(slot) }
  claim @count == count_below(@words, end)

  clear_bits_add_nothing(@words, min(end, 64 * @words.size), max(end, 64 * @words.size))
}

internal proof fn Members.is_empty_if_uncounted(self) {
  claim @count > 0 or every slot: Int { not @has(slot) }
}
