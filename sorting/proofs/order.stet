// Why the order of a rule's tests changes no bucket.

part of order

proof fn stays_in_order(tests: [Test]) {
  require every at in 1..tests.size { tests[at].is_timed() or not tests[at - 1].is_timed() }
  claim in_trial_order(tests) == tests

  count = tests.find_where(test => test.is_timed()) else tests.size
  (others, ages) = (tests[..count], tests[count..])
  filter_all(others, test => not test.is_timed())
  filter_all(ages, test => test.is_timed())
  unfold in_trial_order(tests)
}

pub proof fn keeps_tests(tried: [Rule], written: [Rule]) {
  require are_arranged(tried, written)
  claim every at, rule in written {
    (every test in rule.tests { tried[at].tests.has(test) })
      and every test in tried[at].tests { rule.tests.has(test) }
  }
}

pub proof fn keeps_winner(tried: [Rule], written: [Rule], fields: Fields, clock: Int) {
  require are_arranged(tried, written)
  claim first_match(tried, fields, clock) == first_match(written, fields, clock)

  keeps_tests(tried, written)
}

pub proof fn closing_keeps_order(tried: [Rule], written: [Rule], bucket: Str) {
  require are_arranged(tried, written)
  decreases written.size
  claim are_arranged(without_bucket(tried, bucket), without_bucket(written, bucket))

  if written.size > 0 {
    last = written.size - 1
    closing_keeps_order(tried[..last], written[..last], bucket)
  }
}
