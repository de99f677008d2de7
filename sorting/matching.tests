fn passes(condition: Condition, value: Value, clock: Int = 0) -> Bool {
  Test { field: "x", condition: Frozen.of(condition) }.passes(Map.of_pairs([("x", value)]), clock)
}

test "values are equal only if they are of the same kind" {
  expect passes(:equals(:number(1)), :number(1))
  expect not passes(:equals(:number(1)), each(:number(2), :text("1"), :flag(true)))
  expect passes(:one_of([:text("a"), :flag(true)]), each(:text("a"), :flag(true)))
  expect not passes(:one_of([:text("a"), :flag(true)]), each(:text("A"), :flag(false)))
  expect not passes(:one_of([]), :text(""))
}

test "tags are equal only with the same order and repeats" {
  others: List<Value> = [:tags(["b", "a"]), :tags(["a", "b", "b"])]
  expect passes(:equals(:tags(["a", "b"])), :tags(["a", "b"]))
  expect not passes(:equals(:tags(["a", "b"])), each(others))
}

test "a bound includes its own number" {
  expect passes(:at_least(5), :number(each(5, 6, Int.max_value())))
  expect not passes(:at_least(5), :number(each(4, Int.min_value())))
  expect passes(:at_most(5), :number(each(5, 4, Int.min_value())))
  expect not passes(:at_most(5), :number(each(6, Int.max_value())))
}

test "an age is the clock minus a number, and a bound on it includes its own" {
  expect passes(:age_at_least(30), :number(each(70, 69)), clock: 100)
  expect not passes(:age_at_least(30), :number(each(71, 130)), clock: 100)
  expect passes(:age_at_most(-30), :number(each(130, 131)), clock: 100)
  expect not passes(:age_at_most(-30), :number(each(129, 70)), clock: 100)
}

test "an age may be too large for an Int" {
  (least, most) = (Int.min_value(), Int.max_value())
  expect passes(:age_at_least(most), :number(each(least, -1, 0)), clock: most)
  expect not passes(:age_at_most(most), :number(each(least, -1)), clock: most)
  expect passes(:age_at_most(least), :number(each(most, 1, 0)), clock: least)
  expect not passes(:age_at_least(least), :number(each(most, 1)), clock: least)
}

test "a part of a text is matched exactly" {
  expect passes(
    each(:contains("fé m"), :contains(""), :starts_with("Café"), :ends_with("menu")),
    :text("Café menu"),
  )
  expect not passes(
    each(:contains("café"), :starts_with("menu"), :ends_with("Café")),
    :text("Café menu"),
  )
}

test "a tag is matched whole" {
  expect passes(:has_tag(each("red", "big")), :tags(["red", "big"]))
  expect not passes(:has_tag(each("re", "")), :tags(["red", "big"]))
}

test "a condition is false of a value of another kind" {
  expect not passes(each(:at_least(0), :at_most(9), :has_tag("5")), :text("5"))
  expect not passes(each(:age_at_least(-9), :age_at_most(9)), each(:text("5"), :flag(true)))
  expect not passes(
    each(:contains("5"), :starts_with("5"), :ends_with("5")),
    each(:number(5), :tags(["5"])),
  )
}

test "any value exists" (value: Value) { expect passes(:exists, value) }

test "a missing field passes only a negated test" (
  condition: Condition,
  is_negated: Bool,
  clock: Int,
) {
  expect Test { field: "x", condition: Frozen.of(condition), is_negated }.passes(Map(), clock)
    == is_negated
}

test "a negated test passes just what the plain one fails" (
  condition: Condition,
  value: Value,
  clock: Int,
) {
  negated = Test { field: "x", condition: Frozen.of(condition), is_negated: true }
  expect negated.passes(Map.of_pairs([("x", value)]), clock) != passes(condition, value, clock)
}
