// How a caller writes a test and tries it. sorting/matching.tests covers what each condition means.

import buckets { Fields, Test, must }

test "a test can be written in full, and its condition read back" {
  test = Test { field: "size", condition: Frozen.of(:at_least(100)) }
  expect test == must("size", :at_least(100)) and test.condition.value == :at_least(100)
}

test "a test that's tried on a caller's own fields goes by the clock that it's given" {
  test = must("opened", :age_at_least(240))
  fields: Fields = Map.of_pairs([("opened", :number(700))])
  expect test.passes(fields, each(1000, 940)) and not test.passes(fields, 939)
}
