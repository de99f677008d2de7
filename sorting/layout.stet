// Gives each test of each rule one bit of a *row* of words, in the order of the rules. A row can
// then say which tests an item passes, or which it's remembered to fail, and arithmetic on one word
// decides all of the rules in it. A rule's bits may run on from one word into the next.

part verdicts, proofs/layout

import ./bits { is_set, set_bit }
import ./matching { Fields, Rule, Test, first_match }

// A rule with no tests still has one bit, which every item passes.
internal type Layout {
  first_bits: List<Size>,  // There is one for each rule, and then one for where the row ends.
  rules_by_bit: List<u32>,
  internal readonly starts: List<u64>,  // A row with each rule's first bit set.
  internal readonly ends: List<u64>,    // The same, for its last.
  longest: Size,                        // The most bits that a rule has.
  internal readonly rules: ProofOnly<List<Rule>>,
}
  claim @first_bits.size == @rules.size + 1 and @rules.size <= max_rules
  claim @first_bits[0] == 0 and @first_bits[@rules.size] == @rules_by_bit.size
  claim divides(@first_bits, @rules_by_bit, @rules, @longest)
  claim @starts.size == (@rules_by_bit.size + 63) / 64 and @ends.size == @starts.size
  claim every bit: Int {
    is_set(@starts, bit)
      == (0 <= bit < @rules_by_bit.size and @first_bits.get(@rules_by_bit[bit]) == bit)
  }
  claim every bit: Int {
    is_set(@ends, bit)
      == (0 <= bit < @rules_by_bit.size and @first_bits.get(@rules_by_bit[bit] + 1) == bit + 1)
  }

// A rule's position has to fit in a u32, and so do the two after the last.
const max_rules = 0xffff_fffe

// Whether the rules' bits follow each other, and each bit names its rule.
spec fn divides(first_bits: [Size], rules_by_bit: [u32], rules: [Rule], longest: Int) -> Bool {
  first_bits.size == rules.size + 1
    and (every position, rule in rules {
      first_bits[position + 1] == first_bits[position] + max(rule.tests.size, 1)
        and max(rule.tests.size, 1) <= longest
    })
    and (every later in 0..first_bits.size {
      every earlier in 0..later { first_bits[earlier] < first_bits[later] }
    })
    and every bit, rule in rules_by_bit {
      rule < rules.size and first_bits[rule] <= bit < first_bits[rule + 1]
    }
}

internal fn Layout.new(rules: [Rule]) -> Layout {
  claim result.rules == rules

  if rules.size > max_rules { panic("there are too many rules") }

  var first_bits: List<Size> = [0], rules_by_bit = List<u32>(), longest: Size = 1
  for position, rule in rules {
    invariant divides(first_bits, rules_by_bit, rules[..position], longest)
    invariant first_bits[0] == 0 and first_bits[position] == rules_by_bit.size and longest >= 1

    rules_by_bit.grow_by(max(rule.tests.size, 1), u32(position))
    first_bits.push(rules_by_bit.size)
    longest = max(longest, rule.tests.size)
  }

  var starts = List.filled(rules_by_bit.size.ceil_div(64), u64(0))
  var ends = copy starts
  for position in 0..rules.size {
    invariant every bit: Int {
      is_set(starts, bit)
        == (0 <= bit < first_bits[position] and first_bits[rules_by_bit[bit]] == bit)
    }

    set_bit(edit starts, first_bits[position])
    set_bit(edit ends, first_bits[position + 1] - 1)
  }

  Layout { first_bits, rules_by_bit, starts, ends, longest, rules: proof_only(rules) }
}

// Where the bits of the rule at a position start.
internal spec fn Layout.start(self, position: Int) -> Int { @first_bits.get(position) else 0 }

// The position of the rule that a bit belongs to.
internal spec fn Layout.owner(self, bit: Int) -> Int { Int(@rules_by_bit.get(bit) else 0) }

internal spec fn Layout.bit_count(self) -> Int { @rules_by_bit.size }

// Whether a row has none of a rule's bits.
internal spec fn Layout.is_blank(self, row: [u64], position: Int) -> Bool {
  every bit in @start(position)..@start(position + 1) { not is_set(row, bit) }
}

// The number of words in a row.
internal fn Layout.width(self) -> Size { @starts.size }

internal fn Layout.rule_count(self) -> Int { @first_bits.size - 1 }

internal fn Layout.rule_at(self, bit: Size) -> Size {
  proved require bit < @bit_count()

  @rules_by_bit[bit]
}

// The bits of the rule at a position.
internal fn Layout.span_of(self, position: Size) -> Span {
  proved require position < @rules.size
  claim result.from == @start(position) and result.to == @start(position + 1)
  claim result.from < result.to <= @bit_count()

  Span { from: @first_bits[position], to: @first_bits[position + 1] }
}

// The bits of all the rules before a position.
internal fn Layout.span_before(self, position: Size) -> Span {
  proved require position <= @rules.size
  claim result.from == 0 and result.to == @start(position) and result.to <= @bit_count()

  Span { from: 0, to: @first_bits[position] }
}

// Of the rules that start in a word, the first bits of those that have no bit set in the row.
internal inline fn Layout.blank_rules(self, row: [u64], word: Size) -> u64 {
  proved require row.size == @width() and word < @width()
  proved require every bit in @bit_count()..64 * @width() { not is_set(row, bit) }
  claim every k in 0..64 {
    has_bit(result, k) == (is_set(@starts, 64 * word + k) and @is_blank(row, @owner(64 * word + k)))
  }

  starts = @starts[word]
  if starts == 0 { return 0 }

  // The last of them may run on into later words.
  beyond = runs_on(@starts, row, word + 1)
  marked = row[word] | (u64(Int(beyond)) << 63)
  smeared = smear(marked, starts, min(@longest, 64))
  prove every k in 0..64 {
    if has_bit(starts, k) { has_bit(smeared, k) != @is_blank(row, @owner(64 * word + k)) }
  } by {
    @smear_finds_blanks(row, word, marked, k)
  }

  starts & ~smeared
}

// Whether a row has a bit set from a word on, before the next rule starts.
inline fn runs_on(starts: [u64], row: [u64], word: Size) -> Bool {
  proved require row.size == starts.size and word <= row.size
  claim result == is_set_before_start(starts, row, 64 * word)

  for next in word..starts.size {
    found = row[next] & (starts[next] -% 1) & ~starts[next]
    proof word_runs_on(starts, row, word, next)
    if found != 0 { return true }
    if starts[next] != 0 { return false }
  }

  false
}

// Smears each bit down as far as its rule's start, twice as far with each pass.
inline fn smear(marked: u64, starts: u64, reach: Int) -> u64 {
  proved require reach <= 64
  claim every k in 0..64 {
    if has_bit(result, k) { is_smeared(marked, starts, k, 64) }
  }

  claim every k in 0..64 {
    if is_smeared(marked, starts, k, reach) { has_bit(result, k) }
  }

  var smeared = marked, movable = ~starts, distance = 1
  while distance < reach {
    invariant distance is 1 | 2 | 4 | 8 | 16 | 32 | 64

    // Each round doubles how far a mark has spread within its rule.
    invariant has_smeared(marked, starts, smeared, movable, distance)

    proof smear_doubles(marked, starts, smeared, movable, distance)
    smeared |= (smeared & movable) >> distance
    movable &= movable <<% distance
    distance *= 2
  }

  smeared
}

// Some neighboring bits of a row.
internal data Span { from: Size, to: Size }

internal fn Span.first_word(self) -> Size { @from / 64 }

internal fn Span.end_word(self) -> Size { (@to + 63) / 64 }

// Its part of one of the words that it reaches.
internal fn Span.bits_in(self, word: Size) -> u64 {
  proved require @first_word() <= word < @end_word()
  claim every k in 0..64 { has_bit(result, k) == (@from <= 64 * word + k < @to) }

  all = u64.max_value()
  (all <<% max(@from - word * 64, 0)) & (all >> max(word * 64 + 64 - @to, 0))
}
