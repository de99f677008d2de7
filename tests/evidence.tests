// Which failed test is remembered for a rule, and for how long.

import buckets { Sorter, Test }
import ./support/customers { from_customer, late_for, open_for, small_desk }
import ./support/outcomes { moved, outcome }

fn failed_tests(sorter: Sorter<Text>, key: Text) -> List<Test>? {
  sorter.explain(key)?.rejections.map(rejection => rejection.failed)
}

test "a test of age is remembered only for a ticket's own customer, though it comes first" {
  var sorter = small_desk()
  expect sorter.items_in("Triage").sorted() == ["A", "B", "C"]
  expect failed_tests(sorter, "A") == [open_for(60), from_customer("bolt")]
  expect failed_tests(sorter, "B") == [from_customer("acme"), open_for(240)]
  expect failed_tests(sorter, "C") == [from_customer("acme"), from_customer("bolt")]
  expect sorter.rules() == [late_for("acme", 60), late_for("bolt", 240)]

  expect sorter.wake_time() == 1050
  expect sorter.apply(:set_clock(1050)) == outcome([moved("A", "Triage", "Late")], evaluated: 1)
  expect sorter.explain("A")?.reason == :won_by(late_for("acme", 60))
  expect sorter.wake_time() == 1220
  expect sorter.apply(:set_clock(1220)) == outcome([moved("B", "Triage", "Late")], evaluated: 1)
  expect sorter.wake_time() is none
}

test "a remembered test of age is kept for as long as it settles its rule" {
  var sorter = small_desk()
  expect sorter.apply(:set_field("A", "customer", :text("core"))) == outcome([], evaluated: 1)
  expect failed_tests(sorter, "A") == [open_for(60), from_customer("bolt")]
  expect sorter.wake_time() == 1050

  expect sorter.apply(:set_clock(1050)) == outcome([], evaluated: 1)
  expect failed_tests(sorter, "A") == [from_customer("acme"), from_customer("bolt")]
  expect sorter.wake_time() == 1220
  expect sorter.apply(:set_field("C", "customer", :text("acme")))
    == outcome([moved("C", "Triage", "Late")], evaluated: 1)
}
