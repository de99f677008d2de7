// Items' fields, and the rules that test them. Nothing here remembers anything.

pub type Value = text(Text) | number(Int) | flag(Bool) | tags(List<Text>)

// An item's values, by the names of their fields.
pub type Fields = Map<Text, Value>

// Whether an edit gave a field this value, or removed it, and left the others alone.
pub spec fn differ_in(before: Fields, after: Fields, field: Str, value: Value?) -> Bool {
  every name: Text {
    after.get(name) == if name == field { value } else { before.get(name) }
  }
}

// Whether two items have the same fields, in the same order.
pub spec fn are_alike(a: Fields, b: Fields) -> Bool {
  a.entry_list() == b.entry_list() and have_same_values(a, b)
}

pub spec fn have_same_values(a: Fields, b: Fields) -> Bool {
  every name: Text { a.get(name) == b.get(name) }
}

// Whether all of the items but one are as they were.
pub spec fn keeps_others(before: [Fields], after: [Fields], slot: Int) -> Bool {
  every other, fields in after {
    other == slot or other < before.size and identical(fields, before[other])
  }
}

// Something that may be true of a value. It's false of a value of another kind, so no text is
// `at_least(0)`. Texts are compared exactly, with their case. A number's *age* is the clock minus
// that number.
pub type Condition =
  | exists
  | equals(Value)
  | one_of(List<Value>)
  | at_least(Int)
  | at_most(Int)
  | contains(Text)
  | starts_with(Text)
  | ends_with(Text)
  | has_tag(Text)
  | age_at_least(Int)
  | age_at_most(Int)

// A test reads just one field, which is what lets a failed one outlast edits of all the others. Its
// copies share its condition, which may be large.
pub data Test { field: Text, condition: Frozen<Condition>, is_negated: Bool = false }

// A rule matches an item that passes all of its tests, so one with no tests matches every item.
pub data Rule { name: Text, bucket: Text, tests: List<Test> }

fn Condition.is_true_of(self, value: Value, clock: Int) -> Bool {
  claim result == @is_met_at(value, clock)

  match self {
    :exists => true
    :equals(wanted) => value == wanted
    :one_of(choices) => choices.has(value)
    :at_least(low) => value is :number(number) and number >= low
    :at_most(high) => value is :number(number) and number <= high
    :contains(part) => value is :text(text) and text.contains(part)
    :starts_with(prefix) => value is :text(text) and text.starts_with(prefix)
    :ends_with(suffix) => value is :text(text) and text.ends_with(suffix)
    :has_tag(tag) => value is :tags(tags) and tags.has(tag)
    :age_at_least(low) => value is :number(time) and i128(clock) - time >= low
    :age_at_most(high) => value is :number(time) and i128(clock) - time <= high
  }
}

// Whether its answer may depend on the clock.
internal fn Test.is_timed(self) -> Bool { @condition is :age_at_least(_) | :age_at_most(_) }

internal fn Rule.is_timed(self) -> Bool { @tests.any(test => test.is_timed()) }

// No condition is true of a missing field, so an item that lacks it passes only a negated test.
pub fn Test.passes(self, fields: Fields, clock: Int) -> Bool {
  claim result == @is_passed_at(fields, clock)

  @passes_value(fields.get(@field), clock)
}

internal fn Test.passes_value(self, found: read Value?, clock: Int) -> Bool {
  claim result == @accepts(found, clock)

  is_met = found is some(value) and @condition.is_true_of(value, clock)
  is_met != @is_negated
}

// What a condition means. Every way of answering one is proved to agree with this.
pub spec fn Condition.is_met_at(self, value: Value, clock: Int) -> Bool {
  match (self, value) {
    (:exists, _) => true
    (:equals(wanted), _) => value == wanted
    (:one_of(choices), _) => any choice in choices { choice == value }
    (:at_least(low), :number(number)) => low <= number
    (:at_most(high), :number(number)) => number <= high
    (:contains(part), :text(text)) => occurs_in(part, text)
    (:starts_with(part), :text(text)) => part.size <= text.size and text.bytes[..part.size] == part
    (:ends_with(part), :text(text)) =>
      part.size <= text.size and text.bytes[text.size - part.size..] == part
    (:has_tag(wanted), :tags(tags)) => any tag in tags { tag == wanted }
    (:age_at_least(low), :number(time)) => low <= clock - time
    (:age_at_most(high), :number(time)) => clock - time <= high
    else => false
  }
}

internal spec fn occurs_in(part: [u8], text: [u8]) -> Bool {
  any at in 0..=text.size { appears_at(text, part, at) }
}

// Whether an item passes a test if its field has this value, or is missing.
internal spec fn Test.accepts(self, found: Value?, clock: Int) -> Bool {
  opaque

  (found is some(value) and @condition.is_met_at(value, clock)) != @is_negated
}

internal proof fn Test.ignores_clock(self, found: Value?, now: Int, clock: Int) {
  claim @is_timed() or @accepts(found, clock) == @accepts(found, now)
}

pub spec fn Test.is_passed_at(self, fields: Fields, clock: Int) -> Bool {
  @accepts(fields.get(@field), clock)
}

pub spec fn Rule.matches_at(self, fields: Fields, clock: Int) -> Bool {
  every test in @tests { test.is_passed_at(fields, clock) }
}

pub spec fn has_unique_names(rules: [Rule]) -> Bool {
  every at, rule in rules {
    every earlier in 0..at { rules[earlier].name != rule.name }
  }
}

// A fresh evaluation: the position of the first rule that matches, or the number of rules.
pub spec fn first_match(rules: [Rule], fields: Fields, clock: Int) -> Int {
  opaque

  claim 0 <= result <= rules.size
  claim result == rules.size or rules[result].matches_at(fields, clock)
  claim every position in 0..result { not rules[position].matches_at(fields, clock) }

  rules.find_where(rule => rule.matches_at(fields, clock)) else rules.size
}

// How many rules a fresh evaluation tries.
pub spec fn tried_count(rules: [Rule], fields: Fields, clock: Int) -> Int {
  min(first_match(rules, fields, clock) + 1, rules.size)
}

pub proof fn same_values_match_alike(rules: [Rule], a: Fields, b: Fields, clock: Int) {
  require have_same_values(a, b)
  claim first_match(rules, a, clock) == first_match(rules, b, clock)
}

// The rules that are left once a bucket is closed.
pub spec fn without_bucket(rules: [Rule], bucket: Str) -> [Rule] {
  rules.filter(rule => rule.bucket != bucket)
}

// Another bucket's item keeps its winner, and meets no new rule on the way.
internal proof fn closing_keeps_winner(rules: [Rule], bucket: Str, fields: Fields, clock: Int) {
  left = without_bucket(rules, bucket)
  (from, to) = (first_match(rules, fields, clock), first_match(left, fields, clock))

  require from == rules.size or rules[from].bucket != bucket

  claim left.get(to) == rules.get(from)
  claim every position in 0..to {
    any earlier in 0..from { rules[earlier] == left[position] }
  }

  prove left == without_bucket(rules[..from], bucket) + without_bucket(rules[from..], bucket)
  prove without_bucket(rules[from..], bucket).first() == rules.get(from)
}
