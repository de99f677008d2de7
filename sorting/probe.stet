// Runs all of the tests of one field at once. Each kind of condition has a table, so the work
// depends on the value, and hardly on how many tests there are. Tests of age are the exception, and
// are run one by one.

part proofs/probe

import ./bits {
  Mask, add_mask, file_under, is_set, leads_to, mask_size, mask_width, no_tests, set_bit,
}
import ./matching { Condition, Test, Value, occurs_in }
import ./needles { Needle, Needles }
import ./text_table { TextTable }

// Tables aren't worth their making, or their memory, for fewer tests than this.
const min_tabled = 4

// Even one test has tables if it has this many choices.
const min_tabled_choices = 16

internal type Probe {
  internal readonly field: Text,
  internal readonly is_timed: Bool,  // Whether it has a test of age.
  method: Method,
  internal readonly tests: ProofOnly<List<Test?>>,  // The test at each bit of a mask.
}
  claim @tests.size == mask_size and @method.agrees_with(@tests)
  claim @is_timed or are_timeless(@tests)

type Method = one_by_one(List<(Size, Test)>) | by_tables(Box<Tables>)

// Each table leads from what's looked for to the tests whose condition is true if it's found.
type Tables { lookups: Lookups, needles: Needles, bounds: Bounds }

type Lookups {
  tests: Mask = no_tests,
  negated: Mask = no_tests,
  exists: Mask = no_tests,
  values: Map<Value, Mask> = Map(),
  tags: Map<Text, Mask> = Map(),
  prefixes: TextTable,
  suffixes: TextTable,
}

type Bounds {
  steps: List<Int>,   // The numbers at which a bound becomes true or false, in order.
  masks: List<Mask>,  // The bounds that are true before each step, and after the last.
}

// A test of the field, and its bit.
internal data PlacedTest { bit: Size, test: read Test }

internal spec fn are_in_order(placed: [PlacedTest]) -> Bool {
  every at, each in placed {
    each.bit < mask_size and every earlier in 0..at { placed[earlier].bit < each.bit }
  }
}

// Whether a list has these tests at their bits, and no others.
internal spec fn are_placed(placed: [PlacedTest], tests: [Test?]) -> Bool {
  tests.size == mask_size
    and are_in_order(placed)
    and (every each in placed { tests[each.bit] == each.test })
    and every bit, test in tests {
      test is none or any each in placed { each.bit == bit }
    }
}

internal fn Probe.new(field: Str, placed: [PlacedTest]) -> Probe {
  proved require are_in_order(placed)
  claim result.field == field and are_placed(placed, result.tests)

  is_timed = placed.any(each => each.test.is_timed())
  method: Method = if is_timed
      or placed.size < min_tabled and not placed.any(each => has_many_choices(each.test)) {
    :one_by_one(placed.map(each => (each.bit, copy each.test)))
  } else {
    :by_tables(Box.of(Tables.new(placed)))
  }

  Probe { field, is_timed, method, tests: proof_only(tests_of(placed)) }
}

fn has_many_choices(test: Test) -> Bool {
  test.condition is :one_of(choices) and choices.size >= min_tabled_choices
}

// A probe with just one test, at the first bit.
internal fn Probe.for_test(test: Test) -> Probe {
  claim result.starts_with(test)

  Probe.new(test.field, [PlacedTest { bit: 0, test }])
}

internal spec fn Probe.starts_with(self, test: Test) -> Bool {
  @field == test.field and test_at(@tests, 0) == test
}

// Some tests that have been run, and those of them that passed.
internal data Answers { known: Mask = no_tests, passed: Mask = no_tests }

internal spec fn Probe.has_test(self, bit: Int) -> Bool { test_at(@tests, bit) is not none }

// Whether it has a test at a bit which a value passes.
internal spec fn Probe.accepts(self, value: Value?, clock: Int, bit: Int) -> Bool {
  accepts(@tests, value, clock, bit)
}

internal proof fn Probe.ignores_clock(self, value: Value?, clock: Int) {
  require not @is_timed
  claim every bit in 0..mask_size { @accepts(value, clock, bit) == @accepts(value, 0, bit) } by {
    if test_at(@tests, bit) is some(test) { test.ignores_clock(value, 0, clock) }
  }
}

// Adds the answers for an item that has this value, or lacks the field.
internal inline fn Probe.run(self, value: read Value?, clock: Int, edit answers: Answers) {
  claim every bit in 0..mask_size {
    is_set(answers.known, bit) == (is_set(old answers.known, bit) or @has_test(bit))
  }

  claim every bit in 0..mask_size {
    is_set(answers.passed, bit) == (is_set(old answers.passed, bit) or @accepts(value, clock, bit))
  }

  match @method {
    :one_by_one(tests) => {
      for done, (bit, test) in tests {
        invariant every other in 0..mask_size {
          is_run = any at in 0..done { tests[at].0 == other }
          is_set(answers.known, other) == (is_set(old answers.known, other) or is_run)
            and is_set(answers.passed, other)
              == (is_set(old answers.passed, other) or is_run and @accepts(value, clock, other))
        }

        set_bit(edit answers.known, bit)
        if test.passes_value(value, clock) { set_bit(edit answers.passed, bit) }
      }
    }
    :by_tables(tables) => {
      add_mask(edit answers.known, tables.lookups.tests)
      add_mask(edit answers.passed, tables.passed_by(value))
      proof tables.answer_plainly(@tests, value, clock)
    }
  }
}

internal fn Probe.answers_for(self, value: read Value?, clock: Int) -> Answers {
  claim every bit in 0..mask_size { is_set(result.known, bit) == @has_test(bit) }
  claim every bit in 0..mask_size { is_set(result.passed, bit) == @accepts(value, clock, bit) }

  var answers = Answers {}
  @run(value, clock, edit answers)
  answers
}

// The answer of the test at the first bit.
internal inline fn Probe.passes_first(self, value: read Value?, clock: Int) -> Bool {
  claim result == @accepts(value, clock, 0)

  @answers_for(value, clock).passed[0] & 1 != 0
}

fn Tables.new(placed: [PlacedTest]) -> Tables {
  proved require are_in_order(placed)
  claim result.agree_with(tests_of(placed))

  Tables { lookups: Lookups.new(placed), needles: needles_of(placed), bounds: Bounds.new(placed) }
}

fn Lookups.new(placed: [PlacedTest]) -> Lookups {
  proved require are_in_order(placed)
  claim result.agree_with(tests_of(placed), mask_size)

  spec tests = tests_of(placed)
  var lookups = Lookups { prefixes: TextTable.new(), suffixes: TextTable.new() }
  for done, each in placed {
    invariant lookups.agree_with(tests, next_bit(placed, done))

    lookups.add(each.bit, each.test, proof_only(tests))
  }

  lookups
}

fn Lookups.add(edit self, bit: Size, test: Test, tests: ProofOnly<List<Test?>>) {
  proved require bit < mask_size and test_at(tests, bit) == test and @agree_with(tests, bit)
  claim @agree_with(tests, bit + 1)

  set_bit(edit @tests, bit)
  if test.is_negated { set_bit(edit @negated, bit) }
  match test.condition {
    :exists => set_bit(edit @exists, bit)
    :equals(value) => file_under(edit @values, value, bit)
    :one_of(choices) => file_under_each(edit @values, choices, bit)
    :starts_with(prefix) => @prefixes.add(prefix, bit)
    :ends_with(suffix) => @suffixes.add(suffix, bit)
    :has_tag(tag) => file_under(edit @tags, tag, bit)
    :at_least(_) | :at_most(_) | :contains(_) | :age_at_least(_) | :age_at_most(_) => {}
  }
}

fn file_under_each(edit table: Map<Value, Mask>, values: [Value], bit: Size) {
  proved require bit < mask_size
  claim every value: Value {
    every at in 0..mask_size {
      leads_to(table, value, at)
        == (values.has(value) and at == bit or leads_to(old table, value, at))
    }
  }

  for each in values { file_under(edit table, each, bit) }
}

fn needles_of(placed: [PlacedTest]) -> Needles {
  proved require are_in_order(placed)
  claim needles_agree(result, tests_of(placed))

  spec tests = tests_of(placed)
  var needles = List<Needle>()
  for done, each in placed {
    invariant every needle in needles {
      needle.bit < mask_size and needle_at(tests, needle.bit) == needle.text
    }

    invariant every bit in 0..next_bit(placed, done) {
      needle_at(tests, bit) is none or any needle in needles { needle.bit == bit }
    }

    if each.test.condition is :contains(text) { needles.push(Needle { text, bit: each.bit }) }
  }

  Needles.new(needles)
}

fn Bounds.new(placed: [PlacedTest]) -> Bounds {
  proved require are_in_order(placed)
  claim result.agree_with(tests_of(placed))

  spec tests = tests_of(placed)
  var lowest = no_tests, steps = List<(Int, Size)>()
  for done, each in placed {
    invariant are_steps(steps, tests, next_bit(placed, done))
    invariant every bit in 0..mask_size {
      is_set(lowest, bit) == (bit < next_bit(placed, done) and is_upper_bound(tests, bit))
    }

    if each.test.condition is :at_most(_) { set_bit(edit lowest, each.bit) }
    if step_of(each.test.condition) is some(step) { steps.push((step, each.bit)) }
  }

  steps.sort()
  bounds = Bounds { steps: steps.map(step => step.0), masks: step_masks(lowest, steps) }
  proof bounds.follow_steps(lowest, steps, tests)
  bounds
}

// The least number for which a bound's answer isn't what it is for all that are lower.
fn step_of(condition: Condition) -> Int? {
  match condition {
    :at_least(low) => low
    :at_most(high) => high.checked_add(1)
    else => none
  }
}

fn step_masks(lowest: Mask, steps: [(Int, Size)]) -> List<Mask> {
  proved require steps.all(step => step.1 < mask_size) and steps.all_distinct(step => step.1)
  claim are_step_masks(result, lowest, steps, steps.size)

  var mask = lowest, masks: List<Mask> = [lowest]
  for done, (_, bit) in steps {
    invariant are_step_masks(masks, lowest, steps, done) and mask == masks[done]

    mask[bit / 64] ^= u64(1) << (bit % 64)

    masks.push(mask)
  }

  masks
}

fn Tables.passed_by(self, found: read Value?) -> Mask {
  proved require @bounds.masks.size == @bounds.steps.size + 1
  claim every bit in 0..mask_size {
    is_set(result, bit)
      == ((found is some(value) and @finds(value, bit)) != is_set(@lookups.negated, bit))
  }

  value = found else return @lookups.negated

  var met = @lookups.exists
  if not @lookups.values.is_empty() and @lookups.values.get(value) is some(mask) {
    add_mask(edit met, mask)
  }

  match value {
    :text(text) => {
      @lookups.prefixes.add_starts(text, edit met)
      @lookups.suffixes.add_ends(text, edit met)
      @needles.add_found(text, edit met)
    }
    :number(number) => add_mask(edit met, @bounds.masks[@bounds.steps_up_to(number)])
    :flag(_) => {}
    :tags(tags) => add_tags(@lookups.tags, tags, edit met)
  }

  flip(edit met, @lookups.negated)
  met
}

fn Bounds.steps_up_to(self, number: Int) -> Size {
  claim @is_between_steps(number, result)

  @steps.partition_point(at => at <= number)
}

inline fn flip(edit mask: Mask, flipped: Mask) {
  claim every bit in 0..mask_size {
    is_set(mask, bit) == (is_set(old mask, bit) != is_set(flipped, bit))
  }

  for word in 0..mask_width { mask[word] ^= flipped[word] }
}

inline fn add_tags(table: Map<Text, Mask>, tags: [Text], edit met: Mask) {
  claim every bit in 0..mask_size {
    is_set(met, bit) == (is_set(old met, bit) or any tag in tags { leads_to(table, tag, bit) })
  }

  for tag in tags {
    if table.get(tag) is some(mask) { add_mask(edit met, mask) }
  }
}
