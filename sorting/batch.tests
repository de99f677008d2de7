import ./matching { Condition }

test "each item matches the rule, or is listed under the first test that it fails" (
  tests: List<(Bool, Condition, Bool)>,
  values: List<Value?>,
  clock: Int,
) {
  // The field "far" comes after all of the columns have been taken.
  var store = Store.new()
  store.push(Map.of_pairs(List.filled_by(40, name => ("{name}", :flag(true)))))
  for value in values {
    store.push(
      if value is some(given) { Map.of_pairs([("0", given), ("far", given)]) } else { Map() }
    )
  }

  rule = Rule {
    name: "",
    bucket: "",
    tests: tests.map(((is_far, condition, is_negated)) => Test {
      field: if is_far { "far" } else { "0" },
      condition: Frozen.of(condition),
      is_negated,
    }),
  }

  var matched = List.filled_by(values.size, offset => u16(offset))
  failed = BatchRule.new(rule, store, clock)
    .run(proof_only(rule), proof_only(clock), store, 1, edit matched)
  expect matched.size + failed.sum(offsets => offsets.size) == values.size
  for offset in 0..values.size {
    first = rule.tests.find_where(test => not test.passes(store.items[1 + offset], clock))
    expect (if first is some(at) { failed[at] } else { matched }).has(u16(offset))
  }
}
