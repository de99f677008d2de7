// The order that a rule's tests are tried in. The sieve remembers the first that fails, and a
// remembered test of age wakes the caller. So the sieve is given those after a rule's other tests.

part proofs/order

import ./matching { Fields, Rule, Test, first_match, without_bucket }

// Whether a test of age comes before a test of another kind.
fn has_early_age(rule: Rule) -> Bool {
  claim result or in_trial_order(rule.tests) == rule.tests by {
    if not result { stays_in_order(rule.tests) }
  }

  any at in 1..rule.tests.size {
    rule.tests[at - 1].is_timed() and not rule.tests[at].is_timed()
  }
}

pub spec fn in_trial_order(tests: [Test]) -> [Test] {
  opaque

  claim result.size == tests.size and every test: Test { result.has(test) == tests.has(test) }
  claim every later, test in result {
    every at in 0..later { test.is_timed() or not result[at].is_timed() }
  }

  tests.filter(test => not test.is_timed()) + tests.filter(test => test.is_timed())
}

// Whether some rules are the written ones, with their tests in the order that they're tried in.
pub spec fn are_arranged(tried: [Rule], written: [Rule]) -> Bool {
  opaque

  claim if result {
    tried.size == written.size and every at, rule in written {
      tried[at].name == rule.name and tried[at].bucket == rule.bucket
    }
  }

  tried.size == written.size and every at, rule in written {
    tried[at].name == rule.name
      and tried[at].bucket == rule.bucket
      and tried[at].tests == in_trial_order(rule.tests)
  }
}

pub fn arranged(take rules: List<Rule>) -> List<Rule> {
  claim are_arranged(result, old rules)

  for edit rule in rules {
    if has_early_age(rule) {
      rule.tests =
        rule.tests.filter(test => not test.is_timed()) + rule.tests.filter(test => test.is_timed())
    }
  }

  rules
}

// Returns none if arranging the rules would leave them as they are, which saves copying them.
pub fn as_written(rules: [Rule]) -> List<Rule>? {
  claim if result is some(written) { written == rules } else { are_arranged(rules, rules) }

  if rules.any(has_early_age) { copy rules } else { none }
}
