// Tries one rule on many items of a tile, a test at a time. An item is named by its offset in the
// tile. The loops avoid branches, and fetch what they'll need from memory a whole batch ahead.

import ./matching { Fields, Rule, Test, Value }
import ./plan { fails_test, is_listed }
import ./probe { Probe }
import ./slots { is_ascending }
import ./store { Cell, Store, code_of, leads_to, prefetch_value, uncommon, value_in }

// A rule that's ready to be tried on a store's items, at one clock.
internal type BatchRule { tests: List<BatchTest> }

// A test, the probe that runs it, and its answer for each code of its field's column.
type BatchTest { test: ProofOnly<Test>, probe: Probe, clock: Int, column: Size?, answers: List<u8> }
  claim @probe.starts_with(@test)

const failing: u8 = 0
const passing: u8 = 1
const undecided: u8 = 2

internal spec fn BatchRule.is_for(self, rule: Rule, store: Store, clock: Int) -> Bool {
  opaque

  @tests.size == rule.tests.size and every at, each in @tests {
    each.test == rule.tests[at] and each.clock == clock and each.agrees_with(store)
  }
}

spec fn BatchTest.agrees_with(self, store: Store) -> Bool {
  at = @column else return true
  store.is_column_of(at, @test.field)
    and @answers.size == store.columns[at].code_count()
    and every code, given in @answers {
      given
        == if code == uncommon {
          undecided
        } else {
          answer(@test.accepts(store.columns[at].meaning_of(code), @clock))
        }
    }
}

internal fn BatchRule.new(rule: Rule, store: Store, clock: Int) -> BatchRule {
  proved require store.is_sound()
  claim result.is_for(rule, store, clock)

  BatchRule { tests: rule.tests.map(test => BatchTest.new(test, store, clock)) }
}

fn BatchTest.new(test: Test, store: Store, clock: Int) -> BatchTest {
  proved require store.is_sound()
  claim result.test == test and result.clock == clock and result.agrees_with(store)

  probe = Probe.for_test(test)
  at = store.column_of(test.field)
    else return BatchTest { test: proof_only(test), probe, clock, column: none, answers: [] }
  column = store.columns[at]
  answers = List.filled_by(column.code_count(), code => {
    if code == uncommon {
      undecided
    } else {
      answer(probe.passes_first(column.value_of(code), clock))
    }
  })

  BatchTest { test: proof_only(test), probe, clock, column: at, answers }
}

fn answer(passes: Bool) -> u8 {
  if passes { passing } else { failing }
}

// Whether an item passes the first few of a rule's tests.
internal spec fn passes_first(rule: Rule, count: Int, fields: Fields, clock: Int) -> Bool {
  every at in 0..min(count, rule.tests.size) { rule.tests[at].is_passed_at(fields, clock) }
}

internal spec fn fails_first(rule: Rule, test: Int, fields: Fields, clock: Int) -> Bool {
  0 <= test < rule.tests.size
    and passes_first(rule, test, fields, clock)
    and not rule.tests[test].is_passed_at(fields, clock)
}

// Leaves the items that match the rule, and returns those for which each test is the first to fail.
internal fn BatchRule.run(
  self,
  rule: ProofOnly<Rule>,
  clock: ProofOnly<Int>,
  store: Store,
  start: Size,
  edit offsets: List<u16>,
) -> List<List<u16>> {
  proved require store.is_sound() and @is_for(rule, store, clock) and is_ascending(offsets)
  proved require start <= store.items.size
    and every offset in offsets { start + offset < store.items.size }
  claim is_ascending(offsets) and result.size == rule.tests.size
  claim every offset: Int {
    is_listed(offsets, offset)
      == (is_listed(old offsets, offset) and rule.matches_at(store.items[start + offset], clock))
  }

  claim every test in 0..result.size {
    every offset: Int {
      fails_test(result, test, offset)
        == (is_listed(old offsets, offset)
          and fails_first(rule, test, store.items[start + offset], clock))
    }
  }

  var failures = List<List<u16>>()
  for done, test in @tests {
    invariant is_ascending(offsets) and failures.size == done

    // The items that are left have passed every test so far.
    invariant every offset: Int {
      is_listed(offsets, offset)
        == (is_listed(old offsets, offset)
          and passes_first(rule, done, store.items[start + offset], clock))
    }

    failures.push(test.run(store, start, edit offsets))
  }

  failures
}

// Leaves the items that pass the test, and returns the others.
fn BatchTest.run(self, store: Store, start: Size, edit offsets: List<u16>) -> List<u16> {
  proved require store.is_sound() and @agrees_with(store) and is_ascending(offsets)
  proved require start <= store.items.size
    and every offset in offsets { start + offset < store.items.size }
  claim is_ascending(offsets)
  claim every offset: Int {
    is_listed(offsets, offset)
      == (is_listed(old offsets, offset)
        and @test.is_passed_at(store.items[start + offset], @clock))
  }

  claim every offset: Int {
    is_listed(result, offset)
      == (is_listed(old offsets, offset)
        and not @test.is_passed_at(store.items[start + offset], @clock))
  }

  split_off_failing(edit offsets, @answers_for(store, start, offsets))
}

fn BatchTest.answers_for(self, store: Store, start: Size, offsets: [u16]) -> List<u8> {
  proved require store.is_sound() and @agrees_with(store)
  proved require start <= store.items.size
    and every offset in offsets { start + offset < store.items.size }
  claim result.size == offsets.size
  claim every at, offset in offsets {
    result[at] == answer(@test.is_passed_at(store.items[start + offset], @clock))
  }

  column = @column else return offsets.map(
    offset => answer(@probe.passes_first(store.items[start + offset].get(@probe.field), @clock))
  )

  prove every offset in offsets {
    store.columns[column].describes(start + offset, store.items[start + offset], @test.field)
  }

  cells = store.columns[column].cells[start..]
  var answers = List.filled(offsets.size, failing), seen: u8 = 0
  for at, offset in offsets {
    invariant every done in 0..at { answers[done] == @answers[code_of(cells[offsets[done]])] }
    invariant every done in 0..at { answers[done] != undecided or seen & undecided != 0 }

    answers[at] = @answers[code_of(cells[offset])]
    seen |= answers[at]
  }

  if seen & undecided != 0 { @decide(store.items[start..], cells, offsets, edit answers) }

  answers
}

// Runs a test on the values that have no code.
inline fn BatchTest.decide(
  self,
  items: [Fields],
  cells: [Cell],
  offsets: [u16],
  edit answers: [u8],
) {
  proved require answers.size == offsets.size and every at, offset in offsets {
    offset < min(items.size, cells.size)
      and leads_to(cells[offset], items[offset], @test.field)
      and (answers[at] != undecided or items[offset].has(@test.field))
  }

  claim every at, offset in offsets {
    answers[at]
      == if (old answers)[at] == undecided {
        answer(@test.is_passed_at(items[offset], @clock))
      } else {
        (old answers)[at]
      }
  }

  var values = List<(Size, read Value)>()
  values.reserve(offsets.size)
  for at, offset in offsets {
    invariant every each in values {
      each.0 < at
        and answers[each.0] == undecided
        and items[offsets[each.0]].get(@test.field) == each.1
    }

    invariant every done in 0..at {
      answers[done] != undecided or any each in values { each.0 == done }
    }

    if answers[at] == undecided
        and value_in(items[offset], cells[offset], @probe.field) is some(value) {
      values.push((at, value))
    }
  }

  for (_, value) in values { prefetch_value(value) }
  for (_, value) in values {
    if value is :tags(tags) {
      for tag in tags { tag.bytes.prefetch(0) }
    }
  }

  for done, (at, value) in values {
    invariant every other, offset in offsets {
      answers[other]
        == if any earlier in 0..done { values[earlier].0 == other } {
          answer(@test.is_passed_at(items[offset], @clock))
        } else {
          (old answers)[other]
        }
    }

    answers[at] = answer(@probe.passes_first(value, @clock))
  }
}

// Whether an offset is among the first few, and has a given answer.
spec fn has_answer(offsets: [u16], answers: [u8], count: Int, offset: Int, wanted: u8) -> Bool {
  any at in 0..min(count, offsets.size) { offsets[at] == offset and answers.get(at) == wanted }
}

fn split_off_failing(edit offsets: List<u16>, answers: [u8]) -> List<u16> {
  proved require answers.size == offsets.size and is_ascending(offsets)
  proved require every given in answers { given <= passing }
  claim is_ascending(offsets)
  claim every offset: Int {
    is_listed(offsets, offset) == has_answer(old offsets, answers, answers.size, offset, passing)
  }

  claim every offset: Int {
    is_listed(result, offset) == has_answer(old offsets, answers, answers.size, offset, failing)
  }

  var failed = List.filled(offsets.size, u16(0)), kept: Size = 0
  for at, given in answers {
    // The kept offsets are written only over those that have been read.
    invariant kept <= at
      and every later in at..offsets.size { offsets[later] == (old offsets)[later] }

    spec (passed_so_far, failed_so_far) = (offsets[..kept], failed[..at - kept])
    offset = offsets[at]
    prove every earlier in passed_so_far { is_listed(passed_so_far, earlier) and earlier < offset }
    offsets[kept] = offset
    failed[at - kept] = offset
    kept += given
  }

  failed.truncate(offsets.size - kept)
  offsets.truncate(kept)
  failed
}
