// Compares a sorter with the model through random edits, at several scales.

import buckets { Change, Rule, Sorter }
import random
import ./support/comparison { run_edits }
import ./support/generate { Scale, some_change }
import ./support/model { is_of_age }

test "a few items follow the model through many edits" (seed: u32) {
  run_edits(seed, Scale { keys: 5, edits: 200 })
}

// The index of winners keeps 64 items in a word, so these cross from one word to the next.
test "many items follow the model" (seed: u32) {
  set_time_limit(120s)
  run_edits(seed, Scale { keys: 130, edits: 50 })
}

test "thousands of items follow the model" {
  set_time_limit(120s)
  run_edits(each(u32(1), 2, 3), Scale { keys: 2200, edits: 40, extra_fields: 2, extra_tests: 30 })
}

test "items with many fields follow the model, under rules with many tests" (seed: u32) {
  set_time_limit(120s)
  run_edits(seed, Scale { keys: 6, edits: 80, extra_fields: 50, extra_tests: each(30, 500) })
}

// A field needs three needles of four bytes before the search for many of them uses its filter, and
// a text has to be over 64 bytes to have no code or to fill a block.
test "long texts follow the model, under rules that search them for many needles" (seed: u32) {
  set_time_limit(120s)
  run_edits(seed, Scale { keys: 8, edits: 80, has_long_texts: true })
}

test "a few items follow the model, under rules about their ages" (seed: u32) {
  set_time_limit(120s)
  run_edits(seed, Scale { keys: 6, edits: 200, extra_tests: each(0, 50), has_ages: true })
}

test "thousands of items follow the model, under rules about their ages" {
  set_time_limit(120s)
  run_edits(each(u32(1), 2, 3), Scale { keys: 2200, edits: 50, has_ages: true })
}

fn ages_first(rule: Rule) -> Rule {
  Rule { ..rule, tests: rule.tests.sorted_by(test => not is_of_age(test)) }
}

fn with_ages_first(change: Change<Int>) -> Change<Int> {
  match change {
    :add_rule(rule, place) => :add_rule(ages_first(rule), place)
    :replace_rule(rule) => :replace_rule(ages_first(rule))
    :set_rules(rules) => :set_rules(rules.map(ages_first))
    else => change
  }
}

test "writing the tests of age first costs no evaluation, and wakes nobody sooner" (seed: u32) {
  set_time_limit(120s)
  scale = Scale { keys: 6, edits: 100, has_ages: true }
  var rng = random.new(seed), sorter = Sorter<Int>.new("Rest"), twin = Sorter<Int>.new("Rest")
  for _ in 0..scale.edits {
    change = some_change(edit rng, scale, sorter.rules())
    outcome = sorter.apply(change) catch _ { continue }
    expect twin.apply(with_ages_first(change)).rules_evaluated == outcome.rules_evaluated
    expect twin.wake_time() == sorter.wake_time()
  }
}
