import ./matching { Test }

// These three edits are proved to run no test when they return none.
test "changing a field that the evidence doesn't mention rechecks nothing" (value: Value) {
  tests: List<Test> = [
    Test { field: "from", condition: Frozen.of(:contains("boss")) },
    Test { field: "size", condition: Frozen.of(:at_least(9)) },
  ]
  var sieve = Sieve.new("Inbox", [Rule { name: "large", bucket: "Large", tests }])
  _ = sieve.push(Map.of_pairs([("size", :number(1))]))

  name: Text = each("size", "other")
  expect sieve.set_field(0, sieve.field(name, value), name, value) is none
  expect sieve.clear_field(0, sieve.field(name, none), name) is none
  expect sieve.replace(0, Map.of_pairs([(name, value)])) is none
}
