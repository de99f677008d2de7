// Makes random edits to a Sorter and to the model, and checks each of the package's rules after
// every one. A program uses this too, so it fails with a Mismatch where a test would `expect`.

import buckets { Change, Explanation, Fields, Move, Rule, Sorter, Test }
import parallel
import random
import ./generate { Scale, bucket_names, some_change, some_fields }
import ./model { Model, passes }
import ./outcomes { is_refused }

// Something that the model disagrees about, and the item that it's about, if any.
pub data Mismatch { what: Text, key: Int? }

Mismatch is Shown {
  fn text(self) -> Text {
    about = if @key is some(key) { " of item {key}" } else { "" }
    "the model disagrees about the {@what}{about}"
  }
}

fn check(holds: Bool, what: Str, key: Int? = none) fails Mismatch {
  if not holds { fail Mismatch { what, key } }
}

// The most items that any one change moved, and that any one step of the clock did.
pub data MostMoved { by_any_change: Int = 0, by_the_clock: Int = 0 }

pub fn run_edits(seed: u64, scale: Scale, rules: List<Rule> = []) -> ignorable MostMoved {
  var rng = random.new(seed)
  var sorter = Sorter<Int>.new("Rest", rules), model = Model { fallback: "Rest", rules }
  for key in 0..scale.keys {
    model.items[key] = some_fields(edit rng, scale)
    sorter.apply(:put_item(key, model.items[key]))
    if scale.starts_with_pins and rng.chance(0.01) {
      model.pins[key] = "Aside"
      sorter.apply(:pin(key, "Aside"))
    }
  }

  var most = MostMoved {}
  for _ in 0..scale.edits {
    change = some_change(edit rng, scale, model.rules)
    moved = edit_both(edit sorter, edit model, change, scale)
    check_agreement(sorter, model, scale.keys)
    if scale.is_thorough { check_wake_time(sorter, model) }
    if scale.has_ages { check_quiet_sleep(sorter) }

    most.by_any_change = max(most.by_any_change, moved)
    if change is :set_clock(_) { most.by_the_clock = max(most.by_the_clock, moved) }
  }

  most
}

// Returns how many items moved.
fn edit_both(
  edit sorter: Sorter<Int>,
  edit model: Model,
  change: Change<Int>,
  scale: Scale,
) -> Int {
  next = model.after(change) catch refusal {
    check(is_refused(edit sorter, change, refusal), "refusal")
    return 0
  }

  var moves = List<Move<Int>>()
  for key in 0..scale.keys {
    move = Move { key, from: model.bucket_of(key), to: next.bucket_of(key) }
    if move.from != move.to { moves.push(move) }
  }

  before = if scale.is_thorough { copy sorter } else { none }
  previews = parallel.filled_by(scale.readers, _ => sorter.preview(change))
  outcome = sorter.apply(change)
  check(previews.all(preview => preview == outcome), "preview")
  check(outcome.moves.sorted_by(move => move.key) == moves, "moves")
  if before is some(was) {
    check(outcome.rules_evaluated == needed_evaluations(was, model, next), "evaluations")
    for key in 0..scale.keys {
      now = sorter.explain(key) else continue
      check(has_lasting_evidence(was.explain(key), now, model, next, key), "remembered tests", key)
    }
  }

  model = next
  moves.size
}

// Whether a change leaves alone both the field that a test reads and its answer.
fn outlasts(test: Test, before: Model, after: Model, key: Int) -> Bool {
  before.items[key].get(test.field) == after.items[key].get(test.field)
    and passes(test, before.items[key], before.clock) == passes(test, after.items[key], after.clock)
}

// Whether the evidence from before a change still says what a rule makes of an item.
fn settles(known: Explanation, rule: Rule, before: Model, after: Model, key: Int) -> Bool {
  if known.reason is :won_by(winner) and winner.name == rule.name {
    return rule.tests.all(test => winner.tests.has(test) and outlasts(test, before, after, key))
  }

  known.rejections.any(
    each => each.rule == rule.name
      and rule.tests.has(each.failed)
      and outlasts(each.failed, before, after, key)
  )
}

// The evaluations of a fresh sort, less those that the evidence makes needless.
fn needed_evaluations(sorter: Sorter<Int>, before: Model, after: Model) -> Int {
  var needed = 0
  for key, _ in after.items {
    (tried, _) = after.evaluate(key)
    needed += match sorter.explain(key) {
      some(known) => tried.count(rule => not settles(known, rule, before, after, key))
      none => tried.size
    }
  }

  needed
}

// A failed test is remembered for as long as it settles its rule. Any other is the model's choice.
fn has_lasting_evidence(
  known: Explanation?,
  now: Explanation,
  before: Model,
  after: Model,
  key: Int,
) -> Bool {
  every position, rejection in now.rejections {
    rule = after.rules[position]
    rejection.failed
      == if known is some(was) and settles(was, rule, before, after, key) {
        was.rejections.first_where(each => each.rule == rule.name)?.failed
      } else {
        after.test_to_remember(rule, key)
      }
  }
}

fn check_agreement(sorter: Sorter<Int>, model: Model, key_count: Int) fails Mismatch {
  check(sorter.rules() == model.rules, "rules")
  check(sorter.clock() == model.clock, "clock")
  check(sorter.size() == model.items.size, "size")
  check(sorter.all_keys().sorted() == model.items.keys().sorted(), "keys")

  var members = Map<Text, List<Int>>()
  for key in 0..key_count {
    expected = model.bucket_of(key)
    explanation = sorter.explain(key)
    check(sorter.bucket_of(key) == expected and explanation?.bucket == expected, "bucket", key)
    check(sorter.fields_of(key) == model.items.get(key), "fields", key)
    check(sorter.pin_of(key) == model.pins.get(key), "pin", key)
    known = explanation else continue
    check(is_true_evidence(known, model, key), "evidence", key)
    members.get_or_insert(known.bucket, []).push(key)
  }

  counts = sorter.counts()
  check(counts.values().sum() == model.items.size, "total of the counts")
  for bucket in bucket_names + ["Aside"] {
    keys = members.get_or_insert(bucket, [])
    check(sorter.items_in(bucket).sorted() == keys, "items in {bucket}")
    check((counts.get(bucket) else 0) == keys.size, "count of {bucket}")
  }
}

fn is_true_evidence(known: Explanation, model: Model, key: Int) -> Bool {
  (tried, winner) = model.evaluate(key)
  has_true_reason = match known.reason {
    :pinned => model.pins.has(key)
    :won_by(rule) => winner == rule
    :fallback => winner is none and not model.pins.has(key)
  }

  has_true_reason
    and known.rejections.size == tried.size - Int(winner is not none)
    and every position, rejection in known.rejections {
      rejection.rule == tried[position].name
        and tried[position].tests.has(rejection.failed)
        and not passes(rejection.failed, model.items[key], model.clock)
    }
}

fn check_wake_time(sorter: Sorter<Int>, model: Model) fails Mismatch {
  var turns = List<Int>()
  for key, fields in model.items {
    known = sorter.explain(key) else panic("an item has evidence")
    turns.append(cited_tests(known).filter_map(test => next_turn(test, fields, model.clock)))
  }

  check(sorter.wake_time() == turns.min(), "wake time")
}

// The first clock after now at which a test has another answer, found by bisection.
fn next_turn(test: Test, fields: Fields, now: Int) -> Int? {
  answer = passes(test, fields, now)
  if passes(test, fields, Int.max_value()) == answer { return none }

  var same = now, other = Int.max_value()
  while same + 1 < other {
    middle = Int((i128(same) + other) >> 1)
    if passes(test, fields, middle) == answer { same = middle } else { other = middle }
  }

  other
}

fn cited_tests(known: Explanation) -> List<Test> {
  var tests = known.rejections.map(rejection => rejection.failed)
  if known.reason is :won_by(rule) { tests.extend(rule.tests) }
  tests
}

// Nothing happens until the wake time, and something is evaluated at it.
fn check_quiet_sleep(sorter: Sorter<Int>) {
  wake = sorter.wake_time()
  slept = sorter.preview(:set_clock(wake.map(time => time - 1) else Int.max_value()))
  check(slept.moves.is_empty() and slept.rules_evaluated == 0, "time before the wake time")
  if wake is some(time) {
    check(sorter.preview(:set_clock(time)).rules_evaluated > 0, "step to the wake time")
  }
}
