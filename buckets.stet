// Keeps a large collection sorted into buckets by ordered rules, while both the items and the rules
// are edited. Each edit rechecks only what it could affect, and returns the items that moved.

pub module

import ./sorting/matching

pub type Value = matching.Value
pub type Fields = matching.Fields
pub type Condition = matching.Condition
pub type Test = matching.Test
pub type Rule = matching.Rule

// A test that an item passes if it has the field, and the condition is true of its value.
pub fn must(field: Str, take condition: Condition) -> Test { Test { field, condition } }

// The opposite of `must`, so an item that lacks the field passes it.
pub fn must_not(field: Str, take condition: Condition) -> Test {
  Test { field, condition, is_negated: true }
}
