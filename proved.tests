// Calls each of the promises, so that its claims are checked.

import ./buckets { must }

fn inbox() -> Sorter<Text> {
  large = Rule { name: "a", bucket: "Large", tests: [must("a", :at_least(1))] }
  var sorter = Sorter<Text>.new("Inbox", [large])
  sorter.apply(:put_item("a", Map.of_pairs([("a", :number(1))])))
  sorter.apply(:put_item("b", Map()))
  sorter
}

test "a pin outlasts other changes" (changes: List<Change<Text>>) {
  var sorter = inbox()
  pin_then_change(edit sorter, "a", "Held", changes.filter(change => not ends_pin(change, "a")))
}

test "a preview is what the change then does" (changes: List<Change<Text>>) {
  var sorter = inbox()
  for change in changes {
    expect preview_then_apply(edit sorter, change) catch _ { true }
  }
}

test "a field that an explanation doesn't mention evaluates no rules" (field: Text, value: Value) {
  var sorter = inbox()
  expect explain_then_set(edit sorter, each("a", "b", "c"), field, value)
}

test "an item is in one bucket" {
  expect is_in_one_bucket(inbox(), each("a", "b", "c"), each("Large", "Inbox", "Held"))
}

test "an edit of the rules leaves a pinned item alone" (rule: Rule) {
  var sorter = inbox()
  sorter.apply(:pin("a", "Held"))
  expect edit_rules_around_pin(edit sorter, each("a", "b"), :set_rules([rule]))
}

test "giving a rule another bucket evaluates nothing" {
  var sorter = inbox()
  expect rename_buckets(edit sorter, sorter.rules().map(rule => Rule { ..rule, bucket: "Big" }))
  expect sorter.bucket_of("a") == "Big"
}

fn aging_inbox() -> Sorter<Text> {
  var sorter = inbox()
  sorter.apply(
    :add_rule(Rule { name: "old", bucket: "Old", tests: [must("a", :age_at_least(5))] }, :first)
  )
  sorter
}

test "nothing is missed before the wake time" {
  var sorter = aging_inbox()
  expect sleep_until(edit sorter, each(0..9), each("a", "b", "c"))
}

test "the clock leaves a pinned item alone" (clock: Int) {
  var sorter = aging_inbox()
  sorter.apply(:pin("a", "Held"))
  expect set_clock_around_pin(edit sorter, each("a", "b"), clock)
}

test "closing a bucket loses no item, and leaves the other buckets' items alone" {
  var sorter = aging_inbox()
  expect close_around_item(edit sorter, each("Old", "Large"), each("a", "b", "c"))
}

test "closing a bucket leaves the other rules" {
  var sorter = aging_inbox()
  close_among_rules(edit sorter, "Old")
  expect sorter.rules() == inbox().rules()
}

test "a closed bucket lists only its pinned items" {
  var sorter = inbox()
  sorter.apply(:pin("b", "Large"))
  expect close_then_list(edit sorter, "Large") == ["b"]
}

test "a closed bucket with no pins isn't counted" {
  var sorter = inbox()
  expect close_then_count(edit sorter, "Large") == Map.of_pairs([("Inbox", 2)])
}

test "closing a bucket evaluates rules only for its items" {
  var sorter = aging_inbox()
  sorter.apply(:set_clock(9))
  expect close_for_cost(edit sorter, "Old") == 1
}
