// A rule's tests are tried with their *ages last*: first those that aren't of age, and then those
// that are, each in the written order. The first to fail is remembered, and a remembered test of
// age wakes the caller, which is wasted on an item that fails some other test too.
//
// So a sieve has its rules in two orders. `written()` is what its callers give it and get back.
// `rules` has the ages last, and is private: the evidence and all of the routing go by it. They
// differ in nothing else, so they give every item the same bucket for the same evaluations.

part of sieve

// What's kept of the written rules. Most have their ages last already, and copying them would slow
// every edit. Sharing them by a Frozen would keep even an empty Sorter from being a `const`.
type Original = same | kept(List<Rule>)

pub fn Sieve.written(self) -> [Rule] { @original.or_else(@rules) }

pub fn Revision.written(self) -> [Rule] { @original.or_else(@next.rules) }

fn Original.or_else(self, rules: [Rule]) -> [Rule] {
  if self is :kept(written) { written } else { rules }
}

// Moves each rule's tests of age to its end, and returns what it takes to read them back.
fn put_ages_last(edit rules: List<Rule>) -> Original {
  claim are_ages_last(rules, old rules) and result.or_else(rules) == old rules

  if not rules.any(has_early_age) { return :same }

  written = copy rules
  for edit rule in rules {
    if has_early_age(rule) {
      rule.tests =
        rule.tests.filter(test => not test.is_timed()) + rule.tests.filter(test => test.is_timed())
    }
  }

  :kept(written)
}

// Whether a test of age comes before a test of another kind.
fn has_early_age(rule: Rule) -> Bool {
  claim result or ages_last(rule.tests) == rule.tests by {
    if not result { stays_in_order(rule.tests) }
  }

  any at in 1..rule.tests.size {
    rule.tests[at - 1].is_timed() and not rule.tests[at].is_timed()
  }
}

spec fn ages_last(tests: [Test]) -> [Test] {
  opaque

  claim result.size == tests.size and every test: Test { result.has(test) == tests.has(test) }
  claim every later, test in result {
    every at in 0..later { test.is_timed() or not result[at].is_timed() }
  }

  tests.filter(test => not test.is_timed()) + tests.filter(test => test.is_timed())
}

// Whether some rules are the written ones, with their ages last.
spec fn are_ages_last(rules: [Rule], written: [Rule]) -> Bool {
  opaque

  claim if result {
    rules.size == written.size and every at, rule in written {
      rules[at].name == rule.name and rules[at].bucket == rule.bucket
    }
  }

  rules.size == written.size and every at, rule in written {
    rules[at].name == rule.name
      and rules[at].bucket == rule.bucket
      and rules[at].tests == ages_last(rule.tests)
  }
}

// Whether that's so of a sieve's own rules. Its callers can then reason from the written ones.
pub spec fn Sieve.follows_written(self) -> Bool {
  claim every fields: Fields {
    every clock: Int {
      if result {
        first_match(@rules, fields, clock) == first_match(@written(), fields, clock)
      }
    }
  } by {
    if result { keeps_winner(@rules, @written(), fields, clock) }
  }

  are_ages_last(@rules, @written())
}
