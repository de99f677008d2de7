// Items' fields, and the rules that test them. Nothing here remembers anything.

pub type Value = text(Text) | number(Int) | flag(Bool) | tags(List<Text>)

// An item's values, by the names of their fields.
pub type Fields = Map<Text, Value>

// Something that may be true of a value. It's false of a value of another kind, so no text is
// `at_least(0)`. Texts are compared exactly, with their case.
pub type Condition =
  | exists
  | equals(Value)
  | one_of(List<Value>)
  | at_least(Int)
  | at_most(Int)
  | contains(Text)
  | starts_with(Text)
  | ends_with(Text)
  | has_tag(Text)

// A test reads just one field, which is what lets a failed one outlast edits of all the others.
pub data Test { field: Text, condition: Condition, is_negated: Bool = false }

// A rule matches an item that passes all of its tests, so one with no tests matches every item.
pub data Rule { name: Text, bucket: Text, tests: List<Test> }

fn Condition.is_true_of(self, value: Value) -> Bool {
  match self {
    :exists => true
    :equals(wanted) => value == wanted
    :one_of(choices) => choices.has(value)
    :at_least(low) => value is :number(number) and number >= low
    :at_most(high) => value is :number(number) and number <= high
    :contains(part) => value is :text(text) and text.contains(part)
    :starts_with(prefix) => value is :text(text) and text.starts_with(prefix)
    :ends_with(suffix) => value is :text(text) and text.ends_with(suffix)
    :has_tag(tag) => value is :tags(tags) and tags.has(tag)
  }
}

// No condition is true of a missing field, so an item that lacks it passes only a negated test.
pub fn Test.passes(self, fields: Fields) -> Bool { @passes_value(fields.get(@field)) }

internal fn Test.passes_value(self, found: read Value?) -> Bool {
  is_met = found is some(value) and @condition.is_true_of(value)
  is_met != @is_negated
}

pub spec fn Rule.matches(self, fields: Fields) -> Bool {
  every test in @tests { test.passes(fields) }
}

// A fresh evaluation: the position of the first rule that matches, or the number of rules.
pub spec fn first_match(rules: [Rule], fields: Fields) -> Int {
  opaque

  claim 0 <= result <= rules.size
  claim result == rules.size or rules[result].matches(fields)
  claim every position in 0..result { not rules[position].matches(fields) }

  rules.find_where(rule => rule.matches(fields)) else rules.size
}
