// Runs all of the tests of one field at once. Each kind of condition has a table, so the work
// depends on the value, and hardly on how many tests there are.

import ./bits { Mask, add_mask, mask_width, no_tests, set_bit }
import ./matching { Test, Value }
import ./needles { Needles }

// Tables aren't worth their making, or their memory, for fewer tests than this.
const min_tabled = 4

internal type Probe { internal readonly field: Text, method: Method }

type Method = one_by_one(List<(Size, Test)>) | by_tables(Box<Tables>)

// Each table leads from what's looked for to the tests whose condition is true if it's found.
type Tables {
  tests: Mask,
  negated: Mask,
  exists: Mask,
  values: Map<Value, Mask>,
  tags: Map<Text, Mask>,
  prefixes: Affixes,
  suffixes: Affixes,
  parts: Needles,
  steps: List<Int>,        // The numbers at which a bound becomes true or false, in order.
  step_masks: List<Mask>,  // The bounds that are true before each step, and after the last.
}

type Affixes { sizes: Set<Size> = Set(), masks: Map<Text, Mask> = Map() }

// A test of the field, and its bit.
internal data PlacedTest { bit: Size, test: read Test }

internal fn Probe.new(field: Str, placed: [PlacedTest]) -> Probe {
  method: Method = if placed.size < min_tabled {
    :one_by_one(placed.map(each => (each.bit, copy each.test)))
  } else {
    :by_tables(Box.of(Tables.new(placed)))
  }

  Probe { field, method }
}

// Some tests that have been run, and those of them that passed.
internal data Answers { known: Mask = no_tests, passed: Mask = no_tests }

// Adds the answers for an item that has this value, or lacks the field.
internal inline fn Probe.run(self, value: read Value?, edit answers: Answers) {
  match @method {
    :one_by_one(tests) => {
      for (bit, test) in tests {
        set_bit(edit answers.known, bit)
        if test.passes_value(value) { set_bit(edit answers.passed, bit) }
      }
    }
    :by_tables(tables) => {
      add_mask(edit answers.known, tables.tests)
      add_mask(edit answers.passed, tables.passed_by(value))
    }
  }
}

internal fn Probe.answers_for(self, value: read Value?) -> Answers {
  var answers = Answers {}
  @run(value, edit answers)
  answers
}

fn Tables.new(placed: [PlacedTest]) -> Tables {
  var tests = no_tests, negated = no_tests, exists = no_tests, upper_bounds = no_tests
  var values = Map<Value, Mask>(), tags = Map<Text, Mask>(), parts = Map<Text, Mask>()
  var prefixes = Affixes {}, suffixes = Affixes {}, steps = List<(Int, Size)>()
  for PlacedTest { bit, test } in placed {
    set_bit(edit tests, bit)
    if test.is_negated { set_bit(edit negated, bit) }
    match test.condition {
      :exists => set_bit(edit exists, bit)
      :equals(value) => set_bit(edit values.get_or_insert(value, no_tests), bit)
      :one_of(choices) => {
        for value in choices { set_bit(edit values.get_or_insert(value, no_tests), bit) }
      }
      :at_least(low) => steps.push((low, bit))
      :at_most(high) => {
        set_bit(edit upper_bounds, bit)
        if high.checked_add(1) is some(beyond) { steps.push((beyond, bit)) }
      }
      :contains(part) => set_bit(edit parts.get_or_insert(part, no_tests), bit)
      :starts_with(prefix) => prefixes.add(prefix, bit)
      :ends_with(suffix) => suffixes.add(suffix, bit)
      :has_tag(tag) => set_bit(edit tags.get_or_insert(tag, no_tests), bit)
    }
  }

  steps.sort()
  Tables {
    tests,
    negated,
    exists,
    values,
    tags,
    prefixes,
    suffixes,
    parts: Needles.new(parts.keys(), parts.values()),
    steps: steps.map(step => step.0),
    step_masks: step_masks(upper_bounds, steps),
  }
}

fn Affixes.add(edit self, affix: Str, bit: Size) {
  @sizes.add(affix.size)
  set_bit(edit @masks.get_or_insert(affix, no_tests), bit)
}

fn step_masks(lowest: Mask, steps: [(Int, Size)]) -> List<Mask> {
  var mask = lowest, masks: List<Mask> = [lowest]
  for (_, bit) in steps {
    mask[bit / 64] ^= u64(1) << (bit % 64)
    masks.push(mask)
  }

  masks
}

fn Tables.passed_by(self, found: read Value?) -> Mask {
  value = found else return @negated

  var met = @exists
  if not @values.is_empty() and @values.get(value) is some(mask) { add_mask(edit met, mask) }
  match value {
    :text(text) => @look_in(text, edit met)
    :number(number) => add_mask(edit met, @step_masks[@steps.partition_point(at => at <= number)])
    :flag(_) => {}
    :tags(tags) => {
      for tag in tags {
        if @tags.get(tag) is some(mask) { add_mask(edit met, mask) }
      }
    }
  }

  for word in 0..mask_width { met[word] ^= @negated[word] }
  met
}

fn Tables.look_in(self, text: Str, edit met: Mask) {
  for size in @prefixes.sizes {
    if text.slice(0, size) is some(start) and @prefixes.masks.get(start) is some(mask) {
      add_mask(edit met, mask)
    }
  }

  for size in @suffixes.sizes {
    if text.slice(text.size - size, text.size) is some(end)
        and @suffixes.masks.get(end) is some(mask) {
      add_mask(edit met, mask)
    }
  }

  @parts.add_found(text, edit met)
}
