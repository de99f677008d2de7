// Takes an item down the rules, a word of their tests at a time.
//
// Adding a rule's first bit to the tests that the item passes makes a carry, which runs through
// them and stops at the first that it fails, or else at the rule's last bit. So one addition finds
// the first failed test of every rule in a word, and the rules that match. A test whose answer
// isn't known yet counts as failed, and is run only if a carry stops at it.

import ./layout { Layout, set_bit }
import ./matching { Fields, Rule, Test }

internal type Router {
  internal readonly layout: Layout,
  tests: List<Test?>,  // There is one for each bit.
  readers: Map<Text, List<Reading>>,
}

// The tests of one field, in one word of a row.
internal data Reading { word: Size, bits: u64 }

// What's known of an item's way down the rules. A complete route has a failed test for just the
// rules before its winner.
pub data Route {
  failed: List<u64>,  // At most one test of each rule.
  passed: List<u64>,  // Tests that needn't be run, though nothing is remembered of their rule.
  winner: Size,       // A rule that it's known to match, or the number of rules.
  rules_evaluated: Size = 0,
}

internal fn Router.new(rules: [Rule]) -> Router {
  var tests = List<Test?>(), readers = Map<Text, List<Reading>>()
  for rule in rules {
    if rule.tests.is_empty() { tests.push(none) }
    for test in rule.tests {
      add_reading(edit readers.get_or_insert(test.field, []), tests.size)
      tests.push(test)
    }
  }

  Router { layout: Layout.new(rules), tests, readers }
}

fn add_reading(edit readings: List<Reading>, bit: Size) {
  if readings.last()?.word != bit / 64 { readings.push(Reading { word: bit / 64, bits: 0 }) }
  readings[readings.size - 1].bits |= u64(1) << (bit % 64)
}

// Returns none if no rule tests the field.
internal fn Router.readings_of(self, field: Str) -> [Reading]? { @readers.get(field) }

// The route of an item that nothing is known about.
internal fn Router.blank_route(self) -> Route {
  Route {
    failed: List.filled(@layout.width(), u64(0)),
    passed: List.filled(@layout.width(), u64(0)),
    winner: @layout.rule_count(),
  }
}

// Notes that the item matches a rule, and so passes all of its tests.
internal fn Route.know_winner(edit self, layout: Layout, winner: Size) {
  @winner = winner
  if winner == layout.rule_count() { return }

  span = layout.span_of(winner)
  for word in span.first_word()..span.end_word() { @passed[word] = span.bits_in(word) }
}

// Forgets the verdicts that rest on a field, and returns whether there were any.
internal fn Route.forget(edit self, layout: Layout, readings: [Reading]) -> Bool {
  var failures: u64 = 0, passes: u64 = 0
  for reading in readings {
    failures |= @failed[reading.word] & reading.bits
    passes |= @passed[reading.word] & reading.bits
    @failed[reading.word] &= ~reading.bits
    @passed[reading.word] &= ~reading.bits
  }

  if passes != 0 { @winner = layout.rule_count() }
  failures | passes != 0
}

// Completes a route, by evaluating the rules that it reaches and has no verdict of. What it holds
// for the rules after its winner then means nothing.
internal fn Router.complete(self, edit route: Route, fields: Fields) {
  ahead = @layout.span_before(route.winner)
  var carry: u64 = 0
  for word in 0..ahead.end_word() {
    ends = @layout.ends[word]
    blank = @layout.blank_rules(route.failed, word) & ahead.bits_in(word)
    var passed = route.passed[word], unknown = ~passed
    loop {
      runs = passed & ~ends
      sum = runs +% (blank | carry)
      matches = sum & passed & ends
      reached = matches ^ (matches -% 1)
      failures = sum & ~passed & reached
      if failures & unknown != 0 {
        next = (failures & unknown).trailing_zeros()
        unknown &= ~(u64(1) << next)
        if @tests[word * 64 + next]?.passes(fields) != false { passed |= u64(1) << next }
        continue
      }

      route.failed[word] |= failures
      route.rules_evaluated += (blank & reached).count_ones()
      if matches != 0 {
        route.winner = @layout.rule_at(word * 64 + matches.trailing_zeros())
        return
      }

      carry = u64(Int(sum < runs))
      break
    }
  }
}

// The position among its rule's tests of each failure before the winner.
internal fn Route.failed_tests(self, layout: Layout) -> List<Size> {
  var tests = List<Size>()
  ahead = layout.span_before(@winner)
  for word in 0..ahead.end_word() {
    var bits = @failed[word] & ahead.bits_in(word)
    while bits != 0 {
      tests.push(word * 64 + bits.trailing_zeros() - layout.span_of(tests.size).from)
      bits &= bits - 1
    }
  }

  tests
}
