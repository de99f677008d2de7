// Setting the clock, ages and the wake time.

import buckets { Explanation, Fields, Outcome, Rejection, Rule, Sorter, Test, must, must_not }
import ./support/customers { open_for, small_desk }
import ./support/deadlines { deadlines }
import ./support/desk { desk, fresh, late }
import ./support/outcomes { by_key, moved, outcome }

const least = Int.min_value()
const most = Int.max_value()

fn one_rule(bucket: Str, take tests: List<Test>) -> Sorter<Text> {
  Sorter<Text>.new("Triage", [Rule { name: "rule", bucket, tests }])
}

fn stamped(field: Str, time: Int) -> Fields { Map.of_pairs([(copy field, :number(time))]) }

test "no test of age is true of a missing field or a text" {
  sorter = desk()
  expect sorter.items_in("New") == ["A"]
  expect sorter.items_in("Triage").sorted() == ["B", "C", "D", "E"]
  expect sorter.rules() == [late(), fresh()]
}

test "the clock steps from one wake time to the next" {
  var sorter = desk()
  expect sorter.wake_time() == 1031
  expect sorter.apply(:set_clock(1000)) == outcome([], evaluated: 0)
  expect sorter.apply(:set_clock(1030)) == outcome([], evaluated: 0)
  expect sorter.apply(:set_clock(1031)) == outcome([moved("A", "New", "Triage")], evaluated: 1)
  expect sorter.wake_time() == 1140
  expect sorter.apply(:set_clock(1140)) == outcome([moved("B", "Triage", "Late")], evaluated: 1)
  expect sorter.wake_time() == 1240
  expect sorter.explain("A") == Explanation {
    bucket: "Triage",
    reason: :fallback,
    rejections: [
      Rejection { rule: "late", failed: must("opened", :age_at_least(240)) },
      Rejection { rule: "fresh", failed: must("opened", :age_at_most(30)) },
    ],
  }
}

test "the clock jumps over the buckets between, and back" {
  var sorter = desk()
  jump = outcome([moved("A", "New", "Late"), moved("B", "Triage", "Late")], evaluated: 2)
  expect by_key(sorter.preview(:set_clock(1240))) == jump
  expect sorter.clock() == 1000 and sorter.wake_time() == 1031
  expect by_key(sorter.apply(:set_clock(1240))) == jump
  expect sorter.clock() == 1240 and sorter.wake_time() is none
  expect by_key(sorter.apply(:set_clock(920)))
    == outcome([moved("A", "Late", "New"), moved("B", "Late", "New")], evaluated: 4)
  expect sorter.wake_time() == 931
}

test "a pinned item stays as time passes, and wakes nobody" {
  var sorter = desk()
  sorter.apply(:pin("B", "Held"))
  expect sorter.apply(:set_clock(1031)).moves == [moved("A", "New", "Triage")]
  expect sorter.wake_time() == 1240
  expect sorter.apply(:set_clock(1240)) == outcome([moved("A", "Triage", "Late")], evaluated: 1)
  expect sorter.apply(:unpin("B")) == outcome([moved("B", "Held", "Late")], evaluated: 1)
}

test "a preview of the clock reserves nothing" {
  var sorter = deadlines()
  expect sorter.preview(:set_clock(1100)) == outcome([moved("A", "Food", "Late")], evaluated: 1)
  sorter.apply(:pin("A", "Held"))
  expect sorter.apply(:set_clock(1100)) == outcome([], evaluated: 0)
}

test "edits of items go by the clock, and change the wake time" {
  var sorter = desk()
  sorter.apply(:set_clock(1140))
  expect sorter.apply(:set_field("B", "opened", :number(1140)))
    == outcome([moved("B", "Late", "New")], evaluated: 2)
  expect sorter.wake_time() == 1171
  expect sorter.apply(:set_field("C", "status", :text("open")))
    == outcome([moved("C", "Triage", "Late")], evaluated: 1)
  sorter.apply(:remove_item("B"))
  expect sorter.wake_time() == 1240
}

test "edits of rules go by the clock, and change the wake time" {
  var sorter = desk()
  expect sorter.apply(:replace_rule(late(100)))
    == outcome([moved("B", "Triage", "Late")], evaluated: 4)
  expect sorter.wake_time() == 1031
  expect sorter.apply(:remove_rule("fresh")) == outcome([moved("A", "New", "Triage")], evaluated: 0)
  expect sorter.wake_time() == 1100
  sorter.apply(:remove_rule("late"))
  expect sorter.wake_time() is none
}

test "the wake time follows a rule about time that's added and closed" {
  var sorter = small_desk()
  stale = Rule { name: "stale", bucket: "Stale", tests: [open_for(100)] }
  expect sorter.apply(:add_rule(stale, :first)) == outcome([], evaluated: 3)
  expect sorter.wake_time() == 1050
  sorter.apply(:remove_item("A"))
  expect sorter.wake_time() == 1070
  expect sorter.apply(:close_bucket("Stale")) == outcome([], evaluated: 0)
  expect sorter.wake_time() == 1220
}

test "a rule can match for a while before a time" {
  var sorter =
    one_rule("Soon", [must("due", :age_at_least(-60)), must_not("due", :age_at_least(1))])
  sorter.apply(:set_clock(1000))
  sorter.apply(:put_item("F", stamped("due", 1100)))
  expect sorter.bucket_of("F") == "Triage" and sorter.wake_time() == 1040
  expect sorter.preview(:set_clock(1101)) == outcome([], evaluated: 1)
  expect sorter.apply(:set_clock(1040)).moves == [moved("F", "Triage", "Soon")]
  expect sorter.wake_time() == 1101
  expect sorter.apply(:set_clock(1101)).moves == [moved("F", "Soon", "Triage")]
  expect sorter.wake_time() is none
}

test "ages and wake times are exact at the ends of the range" {
  var sorter = one_rule("Old", [must("t", :age_at_least(1))])
  expect sorter.clock() == 0
  sorter.apply(:put_item("X", stamped("t", least)))
  sorter.apply(:put_item("Y", stamped("t", most)))
  expect sorter.bucket_of("X") == "Old" and sorter.bucket_of("Y") == "Triage"
  expect sorter.wake_time() is none
  expect sorter.apply(:set_clock(most)) == outcome([], evaluated: 0)
  expect sorter.apply(:set_clock(least)) == outcome([moved("X", "Old", "Triage")], evaluated: 1)
  expect sorter.wake_time() == least + 1
}

test "the last clock of all can be a wake time" {
  var sorter = one_rule("Old", [must("t", :age_at_least(1))])
  sorter.apply(:put_item("X", stamped("t", most - 1)))
  expect sorter.wake_time() == most
}
