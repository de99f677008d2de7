import ./matching { Condition, Fields }

fn expect_plain_answers(conditions: [(Condition, Bool)], value: Value?, clock: Int = 0) {
  tests = conditions.first_items(100).map(((condition, is_negated)) => Test {
    field: "x",
    condition: Frozen.of(condition),
    is_negated,
  })

  placed = List.filled_by(tests.size, at => PlacedTest { bit: at * 10, test: tests[at] })
  fields: Fields = if value is some(given) { Map.of_pairs([("x", given)]) } else { Map() }

  var known = no_tests, passed = no_tests
  for each in placed {
    set_bit(edit known, each.bit)
    if each.test.passes(fields, clock) { set_bit(edit passed, each.bit) }
  }

  expect Probe.new("x", placed).answers_for(value, clock) == Answers { known, passed }
  if not tests.any(test => test.is_timed()) { expect Tables.new(placed).passed_by(value) == passed }
}

test "a probe's answers are those of its tests" (
  conditions: List<(Condition, Bool)>,
  value: Value?,
  clock: Int,
) {
  expect_plain_answers(conditions, value, clock)

  // One test of age would keep all of the others out of the tables.
  timeless = conditions.filter(each => each.0 is not :age_at_least(_) | :age_at_most(_))
  expect_plain_answers(timeless, value, clock)
}

test "bounds may be equal, or at either end of the numbers" {
  numbers = [Int.min_value(), -1, 0, 0, 1, Int.max_value() - 1, Int.max_value()]
  bounds: List<(Condition, Bool)> =
    numbers.flat_map(at => [(:at_least(at), false), (:at_most(at), false)])
  for number in numbers { expect_plain_answers(bounds, :number(number)) }
}

test "a prefix or a suffix may be empty, longer than the text, or as long as half a character" {
  parts: List<Text> = ["", "é", "a", "éa", "aé", "éaé", "éaéa"]
  affixes: List<(Condition, Bool)> =
    parts.flat_map(part => [(:starts_with(part), false), (:ends_with(part), true)])
  for text in parts { expect_plain_answers(affixes, :text(text)) }
}

// The shorter texts are looked up place by place, and the longer ones are searched.
test "a short part may be empty, at either end of the text, or as long as half a character" {
  letters: List<Text> = ["", "a", "b", "c", "é"]
  parts = letters.flat_map(a => letters.flat_map(b => letters[..4].map(c => a + b + c)))
  tests: List<(Condition, Bool)> = parts.map(part => (:contains(part), part.size == 2))
  repeats = each(1, 2, 30)
  for text in parts { expect_plain_answers(tests, :text(text.repeat(repeats))) }
}
