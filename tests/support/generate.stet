// Makes random items, rules and edits. There are few names and values, so that edits often meet.

import buckets { Change, Condition, Fields, Place, Rule, Test, Value }
import random { Rng }

const field_names: List<Text> = ["a", "b", "c", "d"]
pub const bucket_names: List<Text> = ["Rest", "Red", "Green", "Blue"]
const words: List<Text> = ["", "x", "xy", "yx"]

// Needles and bodies are both made of these, so they often nearly match.
const syllables: List<Text> = ["ab", "aab", "ba", "é", "cd ", "aaaa", "b\0"]

// `extra_fields` is how many more fields an item may have, and `extra_tests` how many more tests a
// rule may. Those seldom fail, so that items still get to the end of a long rule.
pub data Scale {
  keys: Int,
  edits: Int,
  extra_fields: Int = 0,
  extra_tests: Int = 0,
  has_long_texts: Bool = false,    // Items then have a body, which most rules search.
  has_ages: Bool = false,          // Items then have times, whose ages many rules test.
  starts_with_pins: Bool = false,  // About one item in a hundred is then pinned.
  readers: Int = 1,                // How many previews of each change are made at the same time.
  is_thorough: Bool = true,        // The model then also works out evaluations and wake times.
}

fn pick(edit rng: Rng, texts: [Text]) -> Text { texts[rng.below(texts.size)] }

fn some_value(edit rng: Rng) -> Value {
  match rng.below(6) {
    0 | 1 => :text(pick(edit rng, words))
    2 => :flag(rng.chance(0.5))
    3 => :tags(rng.sample(words, rng.below(3)))
    else => :number(rng.below(3))
  }
}

// A long list of choices is looked up in a table, and a short one isn't.
fn some_choices(edit rng: Rng) -> List<Value> {
  var choices: List<Value> = [some_value(edit rng), some_value(edit rng)]
  if choices[0] is :number(_) {
    choices.append(List.filled_by(30, at => :number(300 * at + 2)))
  }

  choices
}

fn some_phrase(edit rng: Rng, length: Int) -> Text {
  var phrase = ""
  for _ in 0..length { phrase.add(pick(edit rng, syllables)) }
  phrase
}

fn some_body(edit rng: Rng) -> Value { :text(some_phrase(edit rng, rng.below(90))) }

fn some_search(edit rng: Rng) -> Test {
  condition: Condition = match rng.below(8) {
    0 => :starts_with(some_phrase(edit rng, rng.below(3)))
    1 => :ends_with(some_phrase(edit rng, rng.below(3)))
    else => :contains(some_phrase(edit rng, 1 + rng.below(4)))
  }

  Test { field: "body", condition: Frozen.of(condition), is_negated: rng.chance(0.5) }
}

// Times and bounds on ages are close together, or else at the ends of the range.
fn some_time(edit rng: Rng) -> Int {
  match rng.below(24) {
    0 => Int.min_value() + rng.below(3)
    1 => Int.max_value() - rng.below(3)
    else => rng.below(21) - 10
  }
}

fn some_age_test(edit rng: Rng) -> Test {
  bound = some_time(edit rng)
  condition: Condition = if rng.chance(0.5) { :age_at_least(bound) } else { :age_at_most(bound) }
  Test {
    field: pick(edit rng, field_names),
    condition: Frozen.of(condition),
    is_negated: rng.chance(0.4),
  }
}

fn some_field(edit rng: Rng, scale: Scale) -> Text {
  if scale.extra_fields > 0 and rng.chance(0.5) {
    "extra {rng.below(scale.extra_fields)}"
  } else {
    pick(edit rng, field_names)
  }
}

pub fn some_fields(edit rng: Rng, scale: Scale) -> Fields {
  var fields: Fields = Map()
  for extra in 0..scale.extra_fields {
    if rng.chance(0.8) { fields["extra {extra}"] = :number(rng.below(10_000)) }
  }

  for _ in 0..rng.below(8) { fields[pick(edit rng, field_names)] = some_value(edit rng) }
  for name in field_names {
    if scale.has_ages and rng.chance(0.5) { fields[name] = :number(some_time(edit rng)) }
  }

  if scale.has_long_texts and rng.chance(0.9) { fields["body"] = some_body(edit rng) }
  fields
}

fn some_test(edit rng: Rng, scale: Scale) -> Test {
  if scale.has_ages and rng.chance(0.5) { return some_age_test(edit rng) }
  if scale.has_long_texts and rng.chance(0.8) { return some_search(edit rng) }

  condition: Condition = match rng.below(9) {
    0 => :exists
    1 => :equals(some_value(edit rng))
    2 => :one_of(some_choices(edit rng))
    3 => :at_least(rng.below(3))
    4 => :at_most(rng.below(3))
    5 => :contains(pick(edit rng, words))
    6 => :starts_with(pick(edit rng, words))
    7 => :ends_with(pick(edit rng, words))
    else => :has_tag(pick(edit rng, words))
  }

  Test {
    field: some_field(edit rng, scale),
    condition: Frozen.of(condition),
    is_negated: rng.chance(0.4),
  }
}

fn some_name(edit rng: Rng) -> Text { "rule {rng.below(9)}" }

// A rule often keeps some tests of the one that has its name, in any order and even twice.
fn some_rule(edit rng: Rng, scale: Scale, rules: [Rule]) -> Rule {
  name = some_name(edit rng)
  var tests = List<Test>()
  for _ in 0..if rng.chance(0.05) { 0 } else { 1 + rng.below(3) } {
    if rules.first_where(rule => rule.name == name) is some(namesake)
        and rng.chance(0.7)
        and rng.choice(namesake.tests) is some(kept) {
      tests.push(kept)
    } else {
      tests.push(some_test(edit rng, scale))
    }
  }

  for _ in 0..rng.below(scale.extra_tests + 1) {
    condition: Condition = :at_least(10_000 - rng.below(10_000 / scale.extra_tests))
    extra = Test {
      field: some_field(edit rng, scale),
      condition: Frozen.of(condition),
      is_negated: true,
    }

    tests.insert(rng.below(tests.size + 1), extra)
  }

  Rule { name, bucket: pick(edit rng, bucket_names), tests }
}

// No rule sends items to Aside.
fn some_bucket(edit rng: Rng) -> Text {
  if rng.chance(0.3) { "Aside" } else { pick(edit rng, bucket_names) }
}

fn some_place(edit rng: Rng) -> Place {
  match rng.below(4) {
    0 => :first
    1 => :last
    2 => :before(some_name(edit rng))
    else => :after(some_name(edit rng))
  }
}

fn some_rules(edit rng: Rng, scale: Scale, rules: [Rule]) -> List<Rule> {
  var edited = rules.filter(_ => rng.chance(0.8))
  if rng.chance(0.5) { rng.shuffle(edit edited) }
  for _ in 0..rng.below(3) {
    rule = some_rule(edit rng, scale, rules)
    if rng.chance(0.9) { edited.retain(other => other.name != rule.name) }
    edited.insert(rng.below(edited.size + 1), rule)
  }

  edited
}

pub fn some_change(edit rng: Rng, scale: Scale, rules: [Rule]) -> Change<Int> {
  if scale.has_ages and rng.chance(0.3) { return :set_clock(some_time(edit rng)) }

  key = rng.below(scale.keys)
  match rng.below(21) {
    0 | 1 | 2 => :put_item(key, some_fields(edit rng, scale))
    3 => :remove_item(key)
    4 | 5 if scale.has_long_texts => :set_field(key, "body", some_body(edit rng))
    4 | 5 if scale.has_ages =>
      :set_field(key, pick(edit rng, field_names), :number(some_time(edit rng)))
    4 | 5 | 6 => :set_field(key, some_field(edit rng, scale), some_value(edit rng))
    7 => :clear_field(key, some_field(edit rng, scale))
    8 => :pin(key, some_bucket(edit rng))
    9 => :unpin(key)
    10 | 11 | 12 => :add_rule(some_rule(edit rng, scale, rules), some_place(edit rng))
    13 | 14 | 15 => :move_rule(some_name(edit rng), some_place(edit rng))
    16 | 17 => :replace_rule(some_rule(edit rng, scale, rules))
    18 => :remove_rule(some_name(edit rng))
    19 => :close_bucket(some_bucket(edit rng))
    else => :set_rules(some_rules(edit rng, scale, rules))
  }
}
