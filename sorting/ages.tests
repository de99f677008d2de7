import ./matching { Condition }

test "a test keeps its answer just within its window, even at the ends of the range" {
  numbers = [Int.min_value(), Int.min_value() + 1, -1, 0, 1, Int.max_value() - 1, Int.max_value()]
  bound = each(numbers)
  condition: Condition = each(:age_at_least(bound), :age_at_most(bound))
  test = Test { field: "x", condition: Frozen.of(condition) }
  for time in numbers {
    fields: Fields = Map.of_pairs([("x", :number(time))])
    for now in numbers {
      window = window_of(test, fields, now)
      for clock in numbers {
        expect window.has(clock) == (test.passes(fields, clock) == test.passes(fields, now))
      }
    }
  }
}
