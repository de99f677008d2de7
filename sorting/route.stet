// What's known of an item's way down the rules.

import ./bits { is_set }
import ./layout { Layout }
import ./matching { Fields }
import ./readers { Readers, Reading, are_within, have_bit }
import ./slots { is_ascending, set_bits }

// A complete route has a failed test for just the rules before its winner.
pub data Route {
  failed: List<u64>,  // At most one test of each rule.
  passed: List<u64>,  // Tests that needn't be run, though nothing is remembered of their rule.
  winner: Size,       // A rule that it's known to match, or the number of rules.
  rules_evaluated: Size = 0,
}

internal spec fn Route.has_shape(self, layout: Layout) -> Bool {
  @failed.size == layout.width() and @passed.size == layout.width() and @rules_evaluated == 0
}

// Whether it's ready to be completed, and all that it says is true of an item.
internal spec fn Route.is_true_of(self, layout: Layout, fields: Fields, clock: Int) -> Bool {
  @has_shape(layout)
    and layout.can_win(@winner, fields, clock)
    and layout.has_failures(@failed, 64 * layout.width(), fields, clock)
    and every bit in 0..64 * layout.width() {
      layout.passes(bit, fields, clock) or not is_set(@passed, bit)
    }
}

// How many rules it has no verdict of, up to and including one.
internal spec fn Route.gaps_up_to(self, layout: Layout, last: Int) -> Int {
  range_list(0, min(last + 1, @winner)).count(position => layout.is_blank(@failed, position))
}

// The route of an item that nothing is known about.
internal fn Route.blank(layout: Layout) -> Route {
  claim result.has_shape(layout) and result.winner == layout.rules.size
  claim every word in result.failed + result.passed { word == 0 }
  claim every bit: Int {
    not is_set(result.failed, bit) and not is_set(result.passed, bit)
  }

  Route {
    failed: List.filled(layout.width(), u64(0)),
    passed: List.filled(layout.width(), u64(0)),
    winner: layout.rule_count(),
  }
}

// Notes that the item matches a rule, and so passes all of its tests.
internal fn Route.know_winner(edit self, layout: Layout, winner: Size) {
  proved require @has_shape(layout) and winner <= layout.rules.size
  proved require every bit: Int { not is_set(@passed, bit) }
  claim @has_shape(layout) and @winner == winner and @failed == old @failed
  claim every bit: Int { is_set(@passed, bit) == layout.is_in_rule(bit, winner) }

  @winner = winner
  if winner == layout.rule_count() { return }

  span = layout.span_of(winner)
  for word in span.first_word()..span.end_word() { @passed[word] = span.bits_in(word) }
}

// Forgets the verdicts that rest on a field, and returns whether there were any.
internal fn Route.forget(edit self, layout: Layout, readers: Readers, field: Size) -> Bool {
  spec name = readers.name_at(field)
  spec was_winner_read = any bit in 0..64 * layout.width() {
    is_set(old @passed, bit) and layout.reads(bit, name)
  }

  proved require @has_shape(layout) and readers.agree_with(layout) and readers.has_field(field)
  claim @has_shape(layout)
  claim every bit: Int {
    is_set(@failed, bit) == (is_set(old @failed, bit) and not layout.reads(bit, name))
  }

  claim every bit: Int {
    is_set(@passed, bit) == (is_set(old @passed, bit) and not layout.reads(bit, name))
  }

  claim @winner == if was_winner_read { layout.rules.size } else { old @winner }
  claim result
    == (was_winner_read
      or any bit in 0..64 * layout.width() { is_set(old @failed, bit) and layout.reads(bit, name) })

  had_failures = clear(edit @failed, readers.of(field))
  had_passes = clear(edit @passed, readers.of(field))
  if had_passes { @winner = layout.rule_count() }
  had_failures or had_passes
}

// Forgets any verdict that rests on the test at a bit.
internal fn Route.forget_test(edit self, layout: Layout, bit: Size) {
  proved require @has_shape(layout) and bit < 64 * layout.width()
  claim @has_shape(layout)
  claim every other: Int {
    is_set(@failed, other) == (is_set(old @failed, other) and other != bit)
  }

  claim every other: Int {
    is_set(@passed, other) == (is_set(old @passed, other) and other != bit)
  }

  claim @winner == if is_set(old @passed, bit) { layout.rules.size } else { old @winner }

  test = [Reading { word: bit / 64, bits: u64(1) << (bit % 64) }]

  // It's a reading of just that bit.
  prove every other: Int { have_bit(test, other) == (other == bit) }
  _ = clear(edit @failed, test)
  if clear(edit @passed, test) { @winner = layout.rule_count() }
}

// Returns whether any of the bits was set.
inline fn clear(edit row: [u64], readings: [Reading]) -> Bool {
  proved require are_within(readings, row.size)
  claim every bit: Int {
    is_set(row, bit) == (is_set(old row, bit) and not have_bit(readings, bit))
  }

  claim result == any bit in 0..64 * row.size { is_set(old row, bit) and have_bit(readings, bit) }

  var cleared: u64 = 0
  for done, reading in readings {
    invariant every bit: Int {
      is_set(row, bit) == (is_set(old row, bit) and not have_bit(readings[..done], bit))
    }

    invariant (cleared == 0)
      == every bit in 0..64 * row.size { is_set(row, bit) == is_set(old row, bit) }

    found = row[reading.word] & reading.bits
    spec before = row
    cleared |= found
    row[reading.word] &= ~reading.bits
    spec lowest = 64 * reading.word + found.trailing_zeros()
    prove found == 0 or is_set(before, lowest) and not is_set(row, lowest)
  }

  cleared != 0
}

// The position among its rule's tests of each failure that a row has before its winner.
internal fn places_of_failures(
  layout: Layout,
  row: [u64],
  winner: Size,
  fields: ProofOnly<Fields>,
  clock: ProofOnly<Int>,
) -> List<Size> {
  proved require layout.explains(row, winner, fields, clock)
  claim result.size == winner
  claim every position, test in result {
    test < layout.rules[position].tests.size and is_set(row, layout.start(position) + test)
  }

  var tests = set_bits(row, layout.span_before(winner))
  spec bits = tests
  proof bits_follow_rules(layout, row, winner, fields, bits, clock)
  for position in 0..tests.size { tests[position] -= layout.span_of(position).from }

  tests
}

// A complete route's bits are one of each rule's, in turn.
proof fn bits_follow_rules(
  layout: Layout,
  row: [u64],
  winner: Int,
  fields: Fields,
  bits: [Int],
  clock: Int,
) {
  require layout.explains(row, winner, fields, clock), is_ascending(bits)
  require every bit in bits { 0 <= bit < layout.start(winner) and is_set(row, bit) }
  require every bit in 0..layout.start(winner) { bits.has(bit) or not is_set(row, bit) }
  claim bits.size == winner
  claim every position, bit in bits {
    position < winner and 0 <= bit - layout.start(position) < layout.rules[position].tests.size
  } by {
    prove layout.owner(bit) == position and not layout.passes(bit, fields, clock)
  }

  unfold layout.explains(row, winner, fields, clock)
  owners = bits.map(bit => layout.owner(bit))
  prove every at, bit in bits {
    every earlier in 0..at { owners[earlier] < owners[at] }
  } by {
    layout.owns_in_order(layout.owner(bit))
  }

  prove every position in 0..winner { owners.has(position) } by {
    prove not layout.is_blank(row, position)
  }

  counts_up(owners, winner)
}

proof fn counts_up(numbers: [Int], end: Int) {
  require is_ascending(numbers), 0 <= end, every number in numbers { 0 <= number < end }
  require every number in 0..end { numbers.has(number) }
  decreases end
  claim numbers.size == end and every at, number in numbers { number == at }

  if end > 0 { counts_up(numbers[..numbers.size - 1], end - 1) }
}
