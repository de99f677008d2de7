// Gives each test of each rule one bit of a *row* of words, in the order of the rules. A row can
// then say which tests an item passes, or which it's remembered to fail, and arithmetic on one word
// decides all of the rules in it. A rule's bits may run on from one word into the next.

import ./matching { Rule }

// A rule with no tests still has one bit, which every item passes.
internal type Layout {
  first_bits: List<Size>,  // There is one for each rule, and then one for where the row ends.
  rules_by_bit: List<u32>,
  internal readonly starts: List<u64>,  // A row with each rule's first bit set.
  internal readonly ends: List<u64>,    // The same, for its last.
  longest: Size,                        // The most bits that a rule has.
}

internal fn Layout.new(rules: [Rule]) -> Layout {
  var first_bits: List<Size> = [0], rules_by_bit = List<u32>(), longest: Size = 1
  for position, rule in rules {
    rules_by_bit.grow_by(max(rule.tests.size, 1), u32(position))
    first_bits.push(rules_by_bit.size)
    longest = max(longest, rule.tests.size)
  }

  var starts = List.filled(rules_by_bit.size.ceil_div(64), u64(0))
  var ends = copy starts
  for position in 0..rules.size {
    set_bit(edit starts, first_bits[position])
    set_bit(edit ends, first_bits[position + 1] - 1)
  }

  Layout { first_bits, rules_by_bit, starts, ends, longest }
}

// The number of words in a row.
internal fn Layout.width(self) -> Size { @starts.size }

internal fn Layout.rule_count(self) -> Int { @first_bits.size - 1 }

internal fn Layout.rule_at(self, bit: Size) -> Size { @rules_by_bit[bit] }

// The bits of the rule at a position.
internal fn Layout.span_of(self, position: Size) -> Span {
  Span { from: @first_bits[position], to: @first_bits[position + 1] }
}

// The bits of all the rules before a position.
internal fn Layout.span_before(self, position: Size) -> Span {
  Span { from: 0, to: @first_bits[position] }
}

// Of the rules that start in a word, the first bits of those that have no bit set in the row.
internal inline fn Layout.blank_rules(self, row: [u64], word: Size) -> u64 {
  starts = @starts[word]
  if starts == 0 { return 0 }

  // The last of them may run on into later words.
  var beyond: u64 = 0
  for next in word + 1..@starts.size {
    beyond |= row[next] & (@starts[next] -% 1) & ~@starts[next]
    if @starts[next] != 0 { break }
  }

  // Each bit is smeared down as far as its rule's start, twice as far with each pass.
  var smeared = row[word] | (u64(Int(beyond != 0)) << 63), movable = ~starts, distance = 1
  while distance < min(@longest, 64) {
    smeared |= (smeared & movable) >> distance
    movable &= movable <<% distance
    distance *= 2
  }

  starts & ~smeared
}

// Some neighboring bits of a row.
internal data Span { from: Size, to: Size }

internal fn Span.first_word(self) -> Size { @from / 64 }

internal fn Span.end_word(self) -> Size { (@to + 63) / 64 }

// Its part of one of the words that it reaches.
internal fn Span.bits_in(self, word: Size) -> u64 {
  all = u64.max_value()
  (all <<% max(@from - word * 64, 0)) & (all >> max(word * 64 + 64 - @to, 0))
}

internal fn set_bit(edit row: [u64], bit: Size) { row[bit / 64] |= u64(1) << (bit % 64) }

// Takes some bits of one word of an old layout's row to their places in a new one's.
internal data Transfer { from_word: Size, to_word: Size, bits: u64, rotation: Size }

internal fn Transfer.of(self, word: u64) -> u64 { (word & @bits).rotate_left(@rotation) }

// Adds one bit to the transfers. Neighbors that go the same way share one.
internal fn add_transfer(edit transfers: List<Transfer>, from: Size, to: Size) {
  bit = u64(1) << (from % 64)
  rotation = (to - from).floor_mod(64)
  if edit transfers.last() is some(last)
      and (last.from_word, last.to_word, last.rotation) == (from / 64, to / 64, rotation) {
    last.bits |= bit
  } else {
    transfers.push(Transfer { from_word: from / 64, to_word: to / 64, bits: bit, rotation })
  }
}
