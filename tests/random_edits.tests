// Makes random edits to a Sorter and to the model, and checks each of the package's rules after
// every one.

import buckets { Change, Explanation, Fields, Move, Rule, Sorter, Test }
import random
import ./support/generate { Scale, bucket_names, some_change, some_fields }
import ./support/model { Model, is_of_age, passes }
import ./support/outcomes { is_refused }

// Whether a change leaves alone both the field that a test reads and its answer.
fn outlasts(test: Test, before: Model, after: Model, key: Int) -> Bool {
  before.items[key].get(test.field) == after.items[key].get(test.field)
    and passes(test, before.items[key], before.clock) == passes(test, after.items[key], after.clock)
}

// Whether the evidence from before a change still says what a rule makes of an item.
fn settles(known: Explanation, rule: Rule, before: Model, after: Model, key: Int) -> Bool {
  if known.reason is :won_by(winner) and winner.name == rule.name {
    return rule.tests.all(test => winner.tests.has(test) and outlasts(test, before, after, key))
  }

  known.rejections.any(
    each => each.rule == rule.name
      and rule.tests.has(each.failed)
      and outlasts(each.failed, before, after, key)
  )
}

// The evaluations of a fresh sort, less those that the evidence makes needless.
fn needed_evaluations(sorter: Sorter<Int>, before: Model, after: Model) -> Int {
  var needed = 0
  for key, _ in after.items {
    (tried, _) = after.evaluate(key)
    needed += match sorter.explain(key) {
      some(known) => tried.count(rule => not settles(known, rule, before, after, key))
      none => tried.size
    }
  }

  needed
}

// A failed test is remembered for as long as it settles its rule. Any other is the model's choice.
fn expect_lasting_evidence(
  known: Explanation?,
  now: Explanation,
  before: Model,
  after: Model,
  key: Int,
) {
  for position, rejection in now.rejections {
    rule = after.rules[position]
    expect rejection.failed
      == if known is some(was) and settles(was, rule, before, after, key) {
        was.rejections.first_where(each => each.rule == rule.name)?.failed
      } else {
        after.test_to_remember(rule, key)
      }
  }
}

fn expect_true_evidence(known: Explanation, model: Model, key: Int) {
  (tried, winner) = model.evaluate(key)
  expect known.bucket == model.bucket_of(key)
  expect (known.reason == :pinned) == model.pins.has(key)
  expect if winner is some(rule) {
    known.reason == :won_by(rule)
  } else {
    known.reason is not :won_by(_)
  }

  expect known.rejections.size == tried.size - Int(winner is not none)
  for position, rejection in known.rejections {
    expect rejection.rule == tried[position].name and tried[position].tests.has(rejection.failed)
    expect not passes(rejection.failed, model.items[key], model.clock)
  }
}

// The first clock after now at which a test has another answer, found by bisection.
fn next_turn(test: Test, fields: Fields, now: Int) -> Int? {
  answer = passes(test, fields, now)
  if passes(test, fields, Int.max_value()) == answer { return none }

  var same = now, other = Int.max_value()
  while same + 1 < other {
    middle = Int((i128(same) + other) >> 1)
    if passes(test, fields, middle) == answer { same = middle } else { other = middle }
  }

  other
}

fn cited_tests(known: Explanation) -> List<Test> {
  var tests = known.rejections.map(rejection => rejection.failed)
  if known.reason is :won_by(rule) { tests.extend(rule.tests) }
  tests
}

fn expect_agreement(sorter: Sorter<Int>, model: Model, key_count: Int) {
  expect sorter.rules() == model.rules and sorter.size() == model.items.size
  expect sorter.all_keys().sorted() == model.items.keys().sorted()

  var members = Map<Text, List<Int>>(), turns = List<Int>()
  for key in 0..key_count {
    expect sorter.bucket_of(key) == model.bucket_of(key)
    expect sorter.fields_of(key) == model.items.get(key)
    expect sorter.pin_of(key) == model.pins.get(key)
    bucket = model.bucket_of(key) else continue
    members.get_or_insert(bucket, []).push(key)
    known = sorter.explain(key) else panic("an item has evidence")
    expect_true_evidence(known, model, key)
    turns.append(
      cited_tests(known).filter_map(test => next_turn(test, model.items[key], model.clock))
    )
  }

  expect sorter.clock() == model.clock and sorter.wake_time() == turns.min()

  counts = sorter.counts()
  expect counts.values().sum() == model.items.size
  for bucket in bucket_names + ["Aside"] {
    keys = members.get_or_insert(bucket, [])
    expect sorter.items_in(bucket).sorted() == keys
    expect (counts.get(bucket) else 0) == keys.size
  }
}

fn edit_both(edit sorter: Sorter<Int>, edit model: Model, change: Change<Int>, key_count: Int) {
  next = model.after(change) catch refusal {
    expect is_refused(edit sorter, change, refusal)
    return
  }

  var moves = List<Move<Int>>()
  for key in 0..key_count {
    move = Move { key, from: model.bucket_of(key), to: next.bucket_of(key) }
    if move.from != move.to { moves.push(move) }
  }

  preview = sorter.preview(change)
  expect preview.moves.sorted_by(move => move.key) == moves
  expect preview.rules_evaluated == needed_evaluations(sorter, model, next)
  known = List.filled_by(key_count, key => sorter.explain(key))
  expect sorter.apply(change) == preview
  for key in 0..key_count {
    if sorter.explain(key) is some(now) {
      expect_lasting_evidence(known[key], now, model, next, key)
    }
  }

  model = next
}

// Nothing happens until the wake time, and something is evaluated at it.
fn expect_quiet_sleep(sorter: Sorter<Int>) {
  wake = sorter.wake_time()
  slept = sorter.preview(:set_clock(wake.map(time => time - 1) else Int.max_value()))
  expect slept.moves.is_empty() and slept.rules_evaluated == 0
  if wake is some(time) { expect sorter.preview(:set_clock(time)).rules_evaluated > 0 }
}

fn run_edits(seed: u32, scale: Scale) {
  var rng = random.new(seed), sorter = Sorter<Int>.new("Rest"), model = Model { fallback: "Rest" }
  for key in 0..scale.keys {
    model.items[key] = some_fields(edit rng, scale)
    sorter.apply(:put_item(key, model.items[key]))
  }

  for _ in 0..scale.edits {
    change = some_change(edit rng, scale, model.rules)
    edit_both(edit sorter, edit model, change, scale.keys)
    expect_agreement(sorter, model, scale.keys)
    if scale.has_ages { expect_quiet_sleep(sorter) }
  }
}

test "a few items follow the model through many edits" (seed: u32) {
  run_edits(seed, Scale { keys: 5, edits: 200 })
}

// The index of winners keeps 64 items in a word, so these cross from one word to the next.
test "many items follow the model" (seed: u32) {
  set_time_limit(120s)
  run_edits(seed, Scale { keys: 130, edits: 50 })
}

test "thousands of items follow the model" {
  set_time_limit(120s)
  run_edits(each(u32(1), 2, 3), Scale { keys: 2200, edits: 40, extra_fields: 2, extra_tests: 30 })
}

test "items with many fields follow the model, under rules with many tests" (seed: u32) {
  set_time_limit(120s)
  run_edits(seed, Scale { keys: 6, edits: 80, extra_fields: 50, extra_tests: each(30, 500) })
}

// A field needs three needles of four bytes before the search for many of them uses its filter, and
// a text has to be over 64 bytes to have no code or to fill a block.
test "long texts follow the model, under rules that search them for many needles" (seed: u32) {
  set_time_limit(120s)
  run_edits(seed, Scale { keys: 8, edits: 80, has_long_texts: true })
}

test "a few items follow the model, under rules about their ages" (seed: u32) {
  set_time_limit(120s)
  run_edits(seed, Scale { keys: 6, edits: 200, extra_tests: each(0, 50), has_ages: true })
}

test "thousands of items follow the model, under rules about their ages" {
  set_time_limit(120s)
  run_edits(each(u32(1), 2, 3), Scale { keys: 2200, edits: 50, has_ages: true })
}

fn ages_first(rule: Rule) -> Rule {
  Rule { ..rule, tests: rule.tests.sorted_by(test => not is_of_age(test)) }
}

fn with_ages_first(change: Change<Int>) -> Change<Int> {
  match change {
    :add_rule(rule, place) => :add_rule(ages_first(rule), place)
    :replace_rule(rule) => :replace_rule(ages_first(rule))
    :set_rules(rules) => :set_rules(rules.map(ages_first))
    else => change
  }
}

test "writing the tests of age first costs no evaluation, and wakes nobody sooner" (seed: u32) {
  set_time_limit(120s)
  scale = Scale { keys: 6, edits: 100, has_ages: true }
  var rng = random.new(seed), sorter = Sorter<Int>.new("Rest"), twin = Sorter<Int>.new("Rest")
  for _ in 0..scale.edits {
    change = some_change(edit rng, scale, sorter.rules())
    outcome = sorter.apply(change) catch _ { continue }
    expect twin.apply(with_ages_first(change)).rules_evaluated == outcome.rules_evaluated
    expect twin.wake_time() == sorter.wake_time()
  }
}
