// Sets of slots, as rows of bits. A BitSet would do, but proofs know nothing of its words or its
// count.

part proofs/slots

import ./bits { is_set, lowest_bit, set_bit }
import ./layout { Span }

// A set that knows its size.
internal type Members { internal readonly words: List<u64>, internal readonly count: Size }
  claim @count == count_below(@words, 64 * @words.size)

internal fn Members.new() -> Members {
  claim result.words.is_empty()

  Members { words: [], count: 0 }
}

internal spec fn Members.has(self, slot: Int) -> Bool { is_set(@words, slot) }

internal inline fn Members.add(edit self, slot: Size) {
  proved require not @has(slot)
  claim every other: Int { @has(other) == (other == slot or (old self).has(other)) }

  add_slot(edit @words, slot)
  proof one_more_bit(old @words, @words, slot)
  @count += 1
}

internal inline fn Members.remove(edit self, slot: Size) {
  proved require @has(slot)
  claim every other: Int { @has(other) == (other != slot and (old self).has(other)) }

  @words[slot / 64] &= ~(u64(1) << (slot % 64))

  proof one_more_bit(@words, old @words, slot)
  @count -= 1
}

// Sets a bit, and makes room for it if need be.
internal inline fn add_slot(edit row: List<u64>, slot: Size) {
  claim every other: Int {
    is_set(row, other) == (other == slot or is_set(old row, other))
  }

  row.grow_to(slot / 64 + 1, 0)
  set_bit(edit row, slot)
}

internal fn add_slots(edit row: List<u64>, more: [u64]) {
  claim every slot: Int {
    is_set(row, slot) == (is_set(old row, slot) or is_set(more, slot))
  }

  row.grow_to(more.size, 0)
  add_words(edit row, more)
}

inline fn add_words(edit row: [u64], more: [u64]) {
  require more.size <= row.size
  claim every bit: Int {
    is_set(row, bit) == (is_set(old row, bit) or is_set(more, bit))
  }

  for at, word in more { row[at] |= word }
}

internal spec fn is_ascending(numbers: [Int]) -> Bool {
  every at, number in numbers {
    every earlier in 0..at { numbers[earlier] < number }
  }
}

// The bits of a span that are set in a row.
internal fn set_bits(row: [u64], span: Span) -> List<Size> {
  claim is_ascending(result)
  claim every bit in result { span.from <= bit < span.to and is_set(row, bit) }
  claim every bit in span.from..span.to { result.has(bit) or not is_set(row, bit) }

  var bits = List<Size>()
  for word in span.first_word()..min(span.end_word(), row.size) {
    push_bits(edit bits, row[word] & span.bits_in(word), word)
  }

  bits
}

// A union is listed this many words at a time.
const batch_words = 256
internal const batch_size = 64 * batch_words

// Whether any of some rows has a slot.
internal spec fn is_in_any(rows: [[u64]], slot: Int) -> Bool {
  any row in rows { is_set(row, slot) }
}

// The slots of one batch that any of some rows has.
internal simd fn slots_in_batch(rows: [[u64]], batch: Size) -> List<Size> {
  require batch < 1 << 40
  spec start = batch * batch_size
  claim is_ascending(result)
  claim every slot in result { start <= slot < start + batch_size and is_in_any(rows, slot) }
  claim every slot in start..start + batch_size { result.has(slot) or not is_in_any(rows, slot) }

  first = batch * batch_words
  var words = [u64(0); batch_words]
  for row in rows {
    if first >= row.size { continue }
    part = row[first..].first_items(batch_words)
    add_words(edit words, part)
  }

  prove every slot in start..start + batch_size {
    is_set(words, slot - start) == is_in_any(rows, slot)
  }

  var slots = List<Size>()
  slots.reserve(words.sum(word => word.count_ones()))
  for at, word in words {
    invariant every slot in start..start + 64 * at {
      slots.has(slot) or not is_set(words, slot - start)
    }

    push_bits(edit slots, word, first + at)
  }

  slots
}

// Lists the bits of the word at a position in a row.
internal inline fn push_bits(edit bits: List<Size>, word: u64, position: Size) {
  spec first = 64 * position
  proved require position < 1 << 49 and is_ascending(bits) and every bit in bits { bit < first }
  claim is_ascending(bits) and (old bits).is_prefix_of(bits)
  claim every at in old bits.size..bits.size { has_bit(word, bits[at] - first) }
  claim every bit in first..first + 64 { bits.has(bit) or not has_bit(word, bit - first) }

  var left = word
  while left != 0 {
    invariant every k in 0..64 {
      if has_bit(left, k) {
        has_bit(word, k) and every bit in bits { bit < first + k }
      } else {
        bits.has(first + k) or not has_bit(word, k)
      }
    }

    bits.push(position * 64 + left.trailing_zeros())
    left &= left - 1
  }
}
