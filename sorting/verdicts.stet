// What a row of failures says about an item.

part of layout

// The test at a bit. A rule with no tests has none at its bit.
internal spec fn Layout.test_at(self, bit: Int) -> Test? {
  opaque

  claim if result is not none { 0 <= bit < @bit_count() }

  if 0 <= bit < @bit_count() {
    @rules[@owner(bit)].tests.get(bit - @start(@owner(bit)))
  } else {
    none
  }
}

internal fn Layout.test_in(self, rules: [Rule], bit: Size) -> read Test? {
  from rules
  proved require @rules == rules and bit < @bit_count()
  claim result == @test_at(bit)

  position = @rules_by_bit[bit]
  rules[position].tests.get(bit - @first_bits[position])
}

// Whether a bit is one of those of the rule at a position, if there is such a rule.
internal spec fn Layout.is_in_rule(self, bit: Int, position: Int) -> Bool {
  0 <= position < @rules.size and @start(position) <= bit < @start(position + 1)
}

internal spec fn Layout.reads(self, bit: Int, field: Str) -> Bool { @test_at(bit)?.field == field }

internal spec fn Layout.is_timed(self, bit: Int) -> Bool { @test_at(bit)?.is_timed() == true }

internal spec fn Layout.passes(self, bit: Int, fields: Fields, clock: Int) -> Bool {
  test = @test_at(bit) else return true
  test.is_passed_at(fields, clock)
}

// Of two equal tests of a rule, only the first is ever named.
internal spec fn Layout.can_name(self, bit: Int) -> Bool {
  every earlier in @start(@owner(bit))..bit { @test_at(earlier) != @test_at(bit) }
}

// Whether a bit is a test that an item fails, and a row has no earlier one of its rule.
internal spec fn Layout.is_only_failure(
  self,
  row: [u64],
  bit: Int,
  fields: Fields,
  clock: Int,
) -> Bool {
  not @passes(bit, fields, clock)
    and @can_name(bit)
    and every earlier in @start(@owner(bit))..bit { not is_set(row, earlier) }
}

// Whether all of a row's bits before some end are like that.
internal spec fn Layout.has_failures(
  self,
  row: [u64],
  end: Int,
  fields: Fields,
  clock: Int,
) -> Bool {
  every bit in 0..end {
    if is_set(row, bit) { @is_only_failure(row, bit, fields, clock) }
  }
}

// Whether a row has just one test of the rule at a position, which an item fails.
internal spec fn Layout.has_failure_of(
  self,
  row: [u64],
  position: Int,
  fields: Fields,
  clock: Int,
) -> Bool {
  not @is_blank(row, position) and every bit in @start(position)..@start(position + 1) {
    if is_set(row, bit) { @is_only_failure(row, bit, fields, clock) }
  }
}

// Whether a position is the fallback's, or that of a rule which an item matches.
internal spec fn Layout.can_win(self, position: Int, fields: Fields, clock: Int) -> Bool {
  position == @rules.size
    or 0 <= position < @rules.size and @rules[position].matches_at(fields, clock)
}

// Whether an item matches a winner, and a row has a test that it fails of each rule before that.
internal spec fn Layout.explains(
  self,
  row: [u64],
  winner: Int,
  fields: Fields,
  clock: Int,
) -> Bool {
  opaque

  claim if result { 0 <= winner <= @rules.size }

  @can_win(winner, fields, clock)
    and @has_failures(row, @start(winner), fields, clock)
    and every position in 0..winner { not @is_blank(row, position) }
}

internal proof fn Layout.has_tests_of(self, position: Int) {
  require 0 <= position < @rules.size

  tests = @rules[position].tests
  claim 0 <= @start(position) and @start(position + 1) <= @bit_count()
  claim @start(position + 1) == @start(position) + max(tests.size, 1)
  claim every bit in @start(position)..@start(position + 1) {
    @owner(bit) == position and @test_at(bit) == tests.get(bit - @start(position))
  }

  claim every at, test in tests { @test_at(@start(position) + at) == test }
}

internal proof fn Layout.matches_by_bits(self, position: Int, fields: Fields, clock: Int) {
  require 0 <= position < @rules.size
  claim @rules[position].matches_at(fields, clock)
    == every bit in @start(position)..@start(position + 1) { @passes(bit, fields, clock) }

  @has_tests_of(position)
}

// The bits before a rule's are those of the rules before it.
internal proof fn Layout.owns_in_order(self, position: Int) {
  require 0 <= position <= @rules.size
  claim 0 <= @start(position) <= @bit_count() <= 64 * @width()
  claim every bit in 0..@bit_count() { (bit < @start(position)) == (@owner(bit) < position) }
  claim every earlier in 0..position { @start(earlier + 1) <= @start(position) }
}

// True evidence names the winner that a fresh evaluation would.
internal proof fn Layout.explains_first_match(
  self,
  row: [u64],
  winner: Int,
  fields: Fields,
  clock: Int,
) {
  require @explains(row, winner, fields, clock)
  claim winner == first_match(@rules, fields, clock)

  prove every position in 0..winner { not @rules[position].matches_at(fields, clock) } by {
    @matches_by_bits(position, fields, clock)
  }
}

// Only the bits before the winner's count.
internal proof fn Layout.explains_alike(
  self,
  row: [u64],
  other: [u64],
  winner: Int,
  fields: Fields,
  clock: Int,
) {
  require @explains(row, winner, fields, clock)
  require every bit in 0..@start(winner) { is_set(other, bit) == is_set(row, bit) }
  claim @explains(other, winner, fields, clock)

  unfold @explains(row, winner, fields, clock)
}

internal proof fn Layout.explains_by_rules(
  self,
  row: [u64],
  winner: Int,
  fields: Fields,
  clock: Int,
) {
  require @can_win(winner, fields, clock),
    every position in 0..winner { @has_failure_of(row, position, fields, clock) }
  claim @explains(row, winner, fields, clock)
}
