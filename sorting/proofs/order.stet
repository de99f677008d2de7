// Why the order of a rule's tests changes no bucket.

part of order

proof fn stays_in_order(tests: [Test]) {
  require every at in 1..tests.size { tests[at].is_timed() or not tests[at - 1].is_timed() }
  claim in_trial_order(tests) == tests

  count = tests.find_where(test => test.is_timed()) else tests.size
  (others, ages) = (tests[..count], tests[count..])
  prove every test in ages { test.is_timed() }
  prove tests == others + ages
  filter_join(others, ages, test => test.is_timed())
  filter_join(others, ages, test => not test.is_timed())
  filter_all(others, test => not test.is_timed())
  filter_none(ages, test => not test.is_timed())
  filter_all(ages, test => test.is_timed())
  filter_none(others, test => test.is_timed())
  unfold in_trial_order(tests)
}

pub proof fn keeps_tests(tried: [Rule], written: [Rule]) {
  require are_arranged(tried, written)
  claim every at, rule in written {
    (every test in rule.tests { tried[at].tests.has(test) })
      and every test in tried[at].tests { rule.tests.has(test) }
  }

  unfold are_arranged(tried, written)
}

pub proof fn keeps_winner(tried: [Rule], written: [Rule], fields: Fields, clock: Int) {
  require are_arranged(tried, written)
  claim first_match(tried, fields, clock) == first_match(written, fields, clock)

  keeps_tests(tried, written)
  prove every at, rule in written {
    tried[at].matches_at(fields, clock) == rule.matches_at(fields, clock)
  }
}

pub proof fn is_one_arrangement(tried: [Rule], other: [Rule], written: [Rule]) {
  require are_arranged(tried, written), are_arranged(other, written)
  claim tried == other

  unfold are_arranged(tried, written)
  unfold are_arranged(other, written)
}

pub proof fn closing_keeps_order(tried: [Rule], written: [Rule], bucket: Str) {
  require are_arranged(tried, written)
  decreases written.size
  claim are_arranged(without_bucket(tried, bucket), without_bucket(written, bucket))

  unfold are_arranged(tried, written)
  unfold are_arranged(without_bucket(tried, bucket), without_bucket(written, bucket))
  if written.size > 0 {
    last = written.size - 1
    unfold are_arranged(tried[..last], written[..last])
    closing_keeps_order(tried[..last], written[..last], bucket)
    unfold are_arranged(
      without_bucket(tried[..last], bucket),
      without_bucket(written[..last], bucket),
    )
    prove without_bucket(tried, bucket)
      == without_bucket(tried[..last], bucket) + without_bucket(tried[last..], bucket)
    prove without_bucket(written, bucket)
      == without_bucket(written[..last], bucket) + without_bucket(written[last..], bucket)
  }
}
