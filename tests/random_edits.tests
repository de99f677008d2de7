// Makes random edits to a Sorter and to the model, and checks each of the package's rules after
// every one. There are few names and values, so that edits often meet.

import buckets {
  Change, Condition, Explanation, Fields, Move, Place, Refusal, Rule, Sorter, Test, Value,
}
import random { Rng }
import ./model { Model, passes }

const field_names: List<Text> = ["a", "b", "c", "d"]
const bucket_names: List<Text> = ["Rest", "Red", "Green", "Blue"]
const words: List<Text> = ["", "x", "xy", "yx"]

// `extra_fields` is how many more fields an item may have, and `extra_tests` how many more tests a
// rule may. Those seldom fail, so that items still get to the end of a long rule.
data Scale { keys: Int, edits: Int, extra_fields: Int = 0, extra_tests: Int = 0 }

fn pick(edit rng: Rng, texts: [Text]) -> Text { texts[rng.below(texts.size)] }

fn some_value(edit rng: Rng) -> Value {
  match rng.below(6) {
    0 | 1 => :text(pick(edit rng, words))
    2 => :flag(rng.chance(0.5))
    3 => :tags(rng.sample(words, rng.below(3)))
    else => :number(rng.below(3))
  }
}

fn some_field(edit rng: Rng, scale: Scale) -> Text {
  if scale.extra_fields > 0 and rng.chance(0.5) {
    "extra {rng.below(scale.extra_fields)}"
  } else {
    pick(edit rng, field_names)
  }
}

fn some_fields(edit rng: Rng, scale: Scale) -> Fields {
  var fields: Fields = Map()
  for extra in 0..scale.extra_fields {
    if rng.chance(0.8) { fields["extra {extra}"] = :number(rng.below(10_000)) }
  }

  for _ in 0..rng.below(8) { fields[pick(edit rng, field_names)] = some_value(edit rng) }
  fields
}

fn some_test(edit rng: Rng, scale: Scale) -> Test {
  condition: Condition = match rng.below(9) {
    0 => :exists
    1 => :equals(some_value(edit rng))
    2 => :one_of([some_value(edit rng), some_value(edit rng)])
    3 => :at_least(rng.below(3))
    4 => :at_most(rng.below(3))
    5 => :contains(pick(edit rng, words))
    6 => :starts_with(pick(edit rng, words))
    7 => :ends_with(pick(edit rng, words))
    else => :has_tag(pick(edit rng, words))
  }

  Test { field: some_field(edit rng, scale), condition, is_negated: rng.chance(0.4) }
}

fn some_name(edit rng: Rng) -> Text { "rule {rng.below(9)}" }

// A rule often keeps some tests of the one that has its name, in any order and even twice.
fn some_rule(edit rng: Rng, scale: Scale, rules: [Rule]) -> Rule {
  name = some_name(edit rng)
  var tests = List<Test>()
  for _ in 0..if rng.chance(0.05) { 0 } else { 1 + rng.below(3) } {
    if rules.first_where(rule => rule.name == name) is some(namesake)
        and rng.chance(0.7)
        and rng.choice(namesake.tests) is some(kept) {
      tests.push(kept)
    } else {
      tests.push(some_test(edit rng, scale))
    }
  }

  for _ in 0..rng.below(scale.extra_tests + 1) {
    condition: Condition = :at_least(10_000 - rng.below(10_000 / scale.extra_tests))
    extra = Test { field: some_field(edit rng, scale), condition, is_negated: true }
    tests.insert(rng.below(tests.size + 1), extra)
  }

  Rule { name, bucket: pick(edit rng, bucket_names), tests }
}

fn some_place(edit rng: Rng) -> Place {
  match rng.below(4) {
    0 => :first
    1 => :last
    2 => :before(some_name(edit rng))
    else => :after(some_name(edit rng))
  }
}

fn some_rules(edit rng: Rng, scale: Scale, rules: [Rule]) -> List<Rule> {
  var edited = rules.filter(_ => rng.chance(0.8))
  if rng.chance(0.5) { rng.shuffle(edit edited) }
  for _ in 0..rng.below(3) {
    rule = some_rule(edit rng, scale, rules)
    if rng.chance(0.9) { edited.retain(other => other.name != rule.name) }
    edited.insert(rng.below(edited.size + 1), rule)
  }

  edited
}

fn some_change(edit rng: Rng, scale: Scale, rules: [Rule]) -> Change<Int> {
  key = rng.below(scale.keys)
  match rng.below(20) {
    0 | 1 | 2 => :put_item(key, some_fields(edit rng, scale))
    3 => :remove_item(key)
    4 | 5 | 6 => :set_field(key, some_field(edit rng, scale), some_value(edit rng))
    7 => :clear_field(key, some_field(edit rng, scale))
    8 => :pin(key, if rng.chance(0.3) { "Aside" } else { pick(edit rng, bucket_names) })
    9 => :unpin(key)
    10 | 11 | 12 => :add_rule(some_rule(edit rng, scale, rules), some_place(edit rng))
    13 | 14 | 15 => :move_rule(some_name(edit rng), some_place(edit rng))
    16 | 17 => :replace_rule(some_rule(edit rng, scale, rules))
    18 => :remove_rule(some_name(edit rng))
    else => :set_rules(some_rules(edit rng, scale, rules))
  }
}

// Whether the evidence from before a change still says what a rule makes of an item.
fn settles(known: Explanation, rule: Rule, before: Fields, after: Fields) -> Bool {
  if known.reason is :won_by(winner) and winner.name == rule.name {
    return rule.tests.all(
      test => winner.tests.has(test) and before.get(test.field) == after.get(test.field)
    )
  }

  known.rejections.any(
    each => each.rule == rule.name
      and rule.tests.has(each.failed)
      and before.get(each.failed.field) == after.get(each.failed.field)
  )
}

// The evaluations of a fresh sort, less those that the evidence makes needless.
fn needed_evaluations(sorter: Sorter<Int>, before: Model, after: Model) -> Int {
  var needed = 0
  for key, fields in after.items {
    (tried, _) = after.evaluate(key)
    needed += match sorter.explain(key) {
      some(known) => tried.count(rule => not settles(known, rule, before.items[key], fields))
      none => tried.size
    }
  }

  needed
}

// A failed test is remembered for as long as it settles its rule. Any other is the first to fail.
fn expect_lasting_evidence(
  known: Explanation?,
  now: Explanation,
  before: Model,
  after: Model,
  key: Int,
) {
  for position, rejection in now.rejections {
    rule = after.rules[position]
    expect rejection.failed
      == if known is some(was) and settles(was, rule, before.items[key], after.items[key]) {
        was.rejections.first_where(each => each.rule == rule.name)?.failed
      } else {
        rule.tests.first_where(test => not passes(test, after.items[key]))
      }
  }
}

fn expect_true_evidence(known: Explanation, model: Model, key: Int) {
  (tried, winner) = model.evaluate(key)
  expect known.bucket == model.bucket_of(key)
  expect (known.reason == :pinned) == model.pins.has(key)
  expect if winner is some(rule) {
    known.reason == :won_by(rule)
  } else {
    known.reason is not :won_by(_)
  }

  expect known.rejections.size == tried.size - Int(winner is not none)
  for position, rejection in known.rejections {
    expect rejection.rule == tried[position].name and tried[position].tests.has(rejection.failed)
    expect not passes(rejection.failed, model.items[key])
  }
}

fn expect_agreement(sorter: Sorter<Int>, model: Model, key_count: Int) {
  expect sorter.rules() == model.rules and sorter.size() == model.items.size
  expect sorter.all_keys().sorted() == model.items.keys().sorted()

  var members = Map<Text, List<Int>>()
  for key in 0..key_count {
    expect sorter.bucket_of(key) == model.bucket_of(key)
    expect sorter.fields_of(key) == model.items.get(key)
    expect sorter.pin_of(key) == model.pins.get(key)
    bucket = model.bucket_of(key) else continue
    members.get_or_insert(bucket, []).push(key)
    expect_true_evidence(sorter.explain(key) else panic("an item has evidence"), model, key)
  }

  counts = sorter.counts()
  expect counts.values().sum() == model.items.size
  for bucket in bucket_names + ["Aside"] {
    keys = members.get_or_insert(bucket, [])
    expect sorter.items_in(bucket).sorted() == keys
    expect (counts.get(bucket) else 0) == keys.size
  }
}

fn expect_refusal(edit sorter: Sorter<Int>, change: Change<Int>, refusal: Refusal) {
  var refusals = List<Refusal>()
  _ = sorter.preview(change) catch e { refusals.push(e) }
  _ = sorter.apply(change) catch e { refusals.push(e) }
  expect refusals == [refusal, refusal]
}

fn edit_both(edit sorter: Sorter<Int>, edit model: Model, change: Change<Int>, key_count: Int) {
  next = model.after(change) catch refusal { return expect_refusal(edit sorter, change, refusal) }

  var moves = List<Move<Int>>()
  for key in 0..key_count {
    move = Move { key, from: model.bucket_of(key), to: next.bucket_of(key) }
    if move.from != move.to { moves.push(move) }
  }

  preview = sorter.preview(change)
  expect preview.moves.sorted_by(move => move.key) == moves
  expect preview.rules_evaluated == needed_evaluations(sorter, model, next)
  known = List.filled_by(key_count, key => sorter.explain(key))
  expect sorter.apply(change) == preview
  for key in 0..key_count {
    if sorter.explain(key) is some(now) {
      expect_lasting_evidence(known[key], now, model, next, key)
    }
  }

  model = next
}

fn run_edits(seed: u32, scale: Scale) {
  var rng = random.new(seed), sorter = Sorter<Int>.new("Rest"), model = Model { fallback: "Rest" }
  for key in 0..scale.keys {
    model.items[key] = some_fields(edit rng, scale)
    sorter.apply(:put_item(key, model.items[key]))
  }

  for _ in 0..scale.edits {
    change = some_change(edit rng, scale, model.rules)
    edit_both(edit sorter, edit model, change, scale.keys)
    expect_agreement(sorter, model, scale.keys)
  }
}

test "a few items follow the model through many edits" (seed: u32) {
  run_edits(seed, Scale { keys: 5, edits: 200 })
}

// The index of winners keeps 64 items in a word, so these cross from one word to the next.
test "many items follow the model" (seed: u32) {
  set_time_limit(120s)
  run_edits(seed, Scale { keys: 130, edits: 50 })
}

test "thousands of items follow the model" {
  set_time_limit(120s)
  run_edits(each(u32(1), 2, 3), Scale { keys: 2200, edits: 40, extra_fields: 2, extra_tests: 30 })
}

test "items with many fields follow the model, under rules with many tests" (seed: u32) {
  set_time_limit(120s)
  run_edits(seed, Scale { keys: 6, edits: 80, extra_fields: 50, extra_tests: each(30, 500) })
}
