// Why the tables give each test's own answer. `tests` has the test at each bit of a mask.

part of probe

spec fn tests_of(placed: [PlacedTest]) -> [Test?] {
  opaque

  claim if are_in_order(placed) { are_placed(placed, result) }

  range_list(0, mask_size).map(bit => placed.first_where(each => each.bit == bit)?.test)
}

spec fn test_at(tests: [Test?], bit: Int) -> Test? {
  if 0 <= bit < tests.size { tests[bit] } else { none }
}

spec fn condition_at(tests: [Test?], bit: Int) -> Condition? { test_at(tests, bit)?.condition }

spec fn accepts(tests: [Test?], value: Value?, clock: Int, bit: Int) -> Bool {
  test_at(tests, bit) is some(test) and test.accepts(value, clock)
}

spec fn are_timeless(tests: [Test?]) -> Bool {
  every listed in tests { listed?.is_timed() != true }
}

// Once some tests have been filed, so have all those below this bit.
spec fn next_bit(placed: [PlacedTest], done: Int) -> Int { placed.get(done)?.bit else mask_size }

spec fn Method.agrees_with(self, tests: [Test?]) -> Bool {
  match self {
    :one_by_one(listed) => (every each in listed { test_at(tests, each.0) == each.1 })
      and every bit, test in tests {
        test is none or any each in listed { each.0 == bit }
      }
    :by_tables(tables) => tables.agree_with(tests) and are_timeless(tests)
  }
}

spec fn Tables.agree_with(self, tests: [Test?]) -> Bool {
  @lookups.agree_with(tests, mask_size)
    and needles_agree(@needles, tests)
    and @bounds.agree_with(tests)
}

spec fn names_value(condition: Condition?, value: Value) -> Bool {
  condition == :equals(value) or condition is some(:one_of(choices)) and choices.has(value)
}

// Whether the tests below a bit have been filed, and no others.
spec fn Lookups.agree_with(self, tests: [Test?], end: Int) -> Bool {
  (every bit in 0..mask_size {
    is_set(@tests, bit) == (bit < end and test_at(tests, bit) is not none)
      and is_set(@negated, bit) == (bit < end and test_at(tests, bit)?.is_negated == true)
      and is_set(@exists, bit) == (bit < end and condition_at(tests, bit) == :exists)
  })
    and (every value: Value {
      every bit in 0..mask_size {
        leads_to(@values, value, bit)
          == (bit < end and names_value(condition_at(tests, bit), value))
      }
    })
    and every text: Text {
      every bit in 0..mask_size {
        condition = if bit < end { condition_at(tests, bit) } else { none }
        leads_to(@tags, text, bit) == (condition == :has_tag(text))
          and leads_to(@prefixes.masks, text, bit) == (condition == :starts_with(text))
          and leads_to(@suffixes.masks, text, bit) == (condition == :ends_with(text))
      }
    }
}

spec fn needle_at(tests: [Test?], bit: Int) -> Text? {
  if condition_at(tests, bit) is some(:contains(part)) { part } else { none }
}

spec fn needles_agree(needles: Needles, tests: [Test?]) -> Bool {
  every part: Text {
    every bit in 0..mask_size { needles.has(part, bit) == (needle_at(tests, bit) == part) }
  }
}

spec fn is_upper_bound(tests: [Test?], bit: Int) -> Bool {
  condition_at(tests, bit) is some(:at_most(_))
}

spec fn step_at(tests: [Test?], bit: Int) -> Int? { step_of(try condition_at(tests, bit)) }

// Whether these are the steps of the tests below a bit, each listed once.
spec fn are_steps(steps: [(Int, Size)], tests: [Test?], end: Int) -> Bool {
  (every step in steps { step.1 < end and step_at(tests, step.1) == step.0 })
    and steps.all_distinct(step => step.1)
    and every bit in 0..end {
      step_at(tests, bit) is none or any step in steps { step.1 == bit }
    }
}

// Whether each of the first few steps has flipped its bit.
spec fn are_step_masks(masks: [Mask], lowest: Mask, steps: [(Int, Size)], done: Int) -> Bool {
  done <= steps.size and masks.size == done + 1 and every count, mask in masks {
    every bit in 0..mask_size {
      is_set(mask, bit) == (is_set(lowest, bit) != any at in 0..count { steps[at].1 == bit })
    }
  }
}

spec fn Bounds.is_between_steps(self, number: Int, count: Int) -> Bool {
  0 <= count <= @steps.size
    and (count == 0 or @steps[count - 1] <= number)
    and (count == @steps.size or number < @steps[count])
}

spec fn is_within_bound(tests: [Test?], number: Int, bit: Int) -> Bool {
  match condition_at(tests, bit) {
    some(:at_least(low)) => low <= number
    some(:at_most(high)) => number <= high
    else => false
  }
}

spec fn Bounds.agree_with(self, tests: [Test?]) -> Bool {
  @masks.size == @steps.size + 1 and every count, mask in @masks {
    every number: Int {
      every bit in 0..mask_size {
        if @is_between_steps(number, count) {
          is_set(mask, bit) == is_within_bound(tests, number, bit)
        }
      }
    }
  }
}

proof fn Bounds.follow_steps(self, lowest: Mask, steps: [(Int, Size)], tests: [Test?]) {
  require are_steps(steps, tests, mask_size), are_step_masks(@masks, lowest, steps, steps.size)
  require every bit in 0..mask_size { is_set(lowest, bit) == is_upper_bound(tests, bit) }
  require @steps.size == steps.size, every at, step in steps { @steps[at] == step.0 }
  require every later in 0..steps.size {
    every at in 0..later { steps[at].0 <= steps[later].0 }
  }

  claim @agree_with(tests)
}

// Whether some table says that a value meets the condition at a bit.
spec fn Tables.finds(self, value: Value, bit: Int) -> Bool {
  is_set(@lookups.exists, bit) or leads_to(@lookups.values, value, bit) or match value {
    :text(text) => @lookups.prefixes.finds_start(text, bit)
      or @lookups.suffixes.finds_end(text, bit)
      or @needles.finds(text, bit)
    :number(number) =>
      @bounds.masks.get(@bounds.steps_up_to(number)) is some(mask) and is_set(mask, bit)
    :flag(_) => false
    :tags(tags) => any tag in tags { leads_to(@lookups.tags, tag, bit) }
  }
}

proof fn Tables.find_in_text(self, tests: [Test?], text: Text, bit: Int) {
  require @agree_with(tests), 0 <= bit < mask_size

  condition = condition_at(tests, bit)
  claim @needles.finds(text, bit) == (condition is some(:contains(part)) and occurs_in(part, text))
  claim @lookups.prefixes.finds_start(text, bit)
    == (condition is some(:starts_with(part))
      and part.size <= text.size
      and text.bytes[..part.size] == part)
  claim @lookups.suffixes.finds_end(text, bit)
    == (condition is some(:ends_with(part))
      and part.size <= text.size
      and text.bytes[text.size - part.size..] == part)

  if condition is some(:starts_with(part))
      and part.size <= text.size
      and text.bytes[..part.size] == part {
    @lookups.prefixes.finds_affix(text, part, 0, bit)
  }

  if condition is some(:ends_with(part))
      and part.size <= text.size
      and text.bytes[text.size - part.size..] == part {
    @lookups.suffixes.finds_affix(text, part, text.size - part.size, bit)
  }
}

proof fn Tables.find_what_is_met(self, tests: [Test?], value: Value, bit: Int, clock: Int) {
  require @agree_with(tests), are_timeless(tests), 0 <= bit < mask_size
  claim @finds(value, bit)
    == (condition_at(tests, bit) is some(condition) and condition.is_met_at(value, clock))

  if value is :text(text) { @find_in_text(tests, text, bit) }
}

proof fn Tables.answer_plainly(self, tests: [Test?], found: Value?, clock: Int) {
  require @agree_with(tests), are_timeless(tests)
  claim every bit in 0..mask_size {
    accepts(tests, found, clock, bit)
      == ((found is some(value) and @finds(value, bit)) != is_set(@lookups.negated, bit))
  } by {
    if found is some(value) { @find_what_is_met(tests, value, bit, clock) }
  }
}
