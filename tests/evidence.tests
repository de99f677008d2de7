// Which failed test is remembered for a rule, and for how long.

import buckets { Rule, Sorter, Test }
import ./support/customers { from_customer, late_for, open_for, small_desk }
import ./support/deadlines { deadlines, deadlines_under, food, overdue }
import ./support/outcomes { moved, outcome }

fn failed_tests(sorter: Sorter<Text>, key: Text) -> List<Test>? {
  sorter.explain(key)?.rejections.map(rejection => rejection.failed)
}

test "a test of age is remembered only for a ticket's own customer, though it comes first" {
  var sorter = small_desk()
  expect sorter.items_in("Triage").sorted() == ["A", "B", "C"]
  expect failed_tests(sorter, "A") == [open_for(60), from_customer("bolt")]
  expect failed_tests(sorter, "B") == [from_customer("acme"), open_for(240)]
  expect failed_tests(sorter, "C") == [from_customer("acme"), from_customer("bolt")]
  expect sorter.rules() == [late_for("acme", 60), late_for("bolt", 240)]

  expect sorter.wake_time() == 1050
  expect sorter.apply(:set_clock(1050)) == outcome([moved("A", "Triage", "Late")], evaluated: 1)
  expect sorter.explain("A")?.reason == :won_by(late_for("acme", 60))
  expect sorter.wake_time() == 1220
  expect sorter.apply(:set_clock(1220)) == outcome([moved("B", "Triage", "Late")], evaluated: 1)
  expect sorter.wake_time() is none
}

test "a remembered test of age is kept for as long as it settles its rule" {
  var sorter = small_desk()
  expect sorter.apply(:set_field("A", "customer", :text("core"))) == outcome([], evaluated: 1)
  expect failed_tests(sorter, "A") == [open_for(60), from_customer("bolt")]
  expect sorter.wake_time() == 1050

  expect sorter.apply(:set_clock(1050)) == outcome([], evaluated: 1)
  expect failed_tests(sorter, "A") == [from_customer("acme"), from_customer("bolt")]
  expect sorter.wake_time() == 1220
  expect sorter.apply(:set_field("C", "customer", :text("acme")))
    == outcome([moved("C", "Triage", "Late")], evaluated: 1)
}

fn first_failed_field(sorter: Sorter<Text>, key: Text) -> Text? {
  sorter.explain(key)?.rejections.first()?.failed.field
}

test "a rule's tests of age are remembered in turn, and a negated one counts as one" {
  var sorter = deadlines()
  expect sorter.bucket_of("A") == "Food" and sorter.bucket_of("B") == "Triage"
  expect sorter.bucket_of("C") == "Late"
  expect first_failed_field(sorter, "A") == "opened" and first_failed_field(sorter, "B") == "status"
  expect sorter.wake_time() == 1021

  expect sorter.apply(:set_clock(1021)) == outcome([], evaluated: 1)
  expect first_failed_field(sorter, "A") == "due" and sorter.wake_time() == 1100
  expect sorter.apply(:set_clock(1100)) == outcome([moved("A", "Food", "Late")], evaluated: 1)
  expect sorter.wake_time() is none
}

fn overdue_reversed() -> Rule { Rule { ..overdue(), tests: overdue().tests.reversed() } }

test "reordering a rule's tests keeps the evidence, and the rule reads back as it's written" {
  var sorter = deadlines()
  expect sorter.apply(:replace_rule(overdue_reversed())) == outcome([], evaluated: 0)
  expect sorter.rules() == [overdue_reversed(), food()]
  expect sorter.explain("C")?.reason == :won_by(overdue_reversed())
  expect first_failed_field(sorter, "A") == "opened" and sorter.wake_time() == 1021

  expect sorter.apply(:replace_rule(overdue())) == outcome([], evaluated: 0)
  expect sorter.apply(:remove_rule("food")) == outcome([moved("A", "Food", "Triage")], evaluated: 0)
  expect sorter.rules() == [overdue()]
}

test "a restored sorter may remember another test, and wake at another time" {
  var sorter = deadlines()
  sorter.apply(:replace_rule(overdue_reversed()))
  restored = deadlines_under(sorter.fallback(), sorter.rules())
  expect ["A", "B", "C"].all(key => restored.bucket_of(key) == sorter.bucket_of(key))
  expect first_failed_field(restored, "A") == "due" and restored.wake_time() == 1100
}
