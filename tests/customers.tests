// Desks that give each customer a rule about time, with its test of age written first.

import buckets { Change, Outcome, Rule, Sorter, Test, must }
import tasks { Limits }
import ./support/customers { ancient, busy_desk, follow_wake_time, open_for, ticket }
import ./support/outcomes { moved, outcome }

fn from(name: Str) -> Test { must("customer", :equals(:text(name))) }

fn late(name: Str, age: Int) -> Rule {
  Rule { name, bucket: "Late", tests: [open_for(age), from(name)] }
}

fn desk() -> Sorter<Text> {
  var sorter = Sorter<Text>.new("Triage", [late("acme", 60), late("bolt", 240)])
  sorter.apply(:set_clock(1000))
  sorter.apply(:put_item("A", ticket(:text("acme"), 990)))
  sorter.apply(:put_item("B", ticket(:text("bolt"), 980)))
  sorter.apply(:put_item("C", ticket(:text("core"), 970)))
  sorter
}

fn failed_tests(sorter: Sorter<Text>, key: Text) -> List<Test>? {
  sorter.explain(key)?.rejections.map(rejection => rejection.failed)
}

test "a test of age is remembered only for a ticket's own customer, though it comes first" {
  var sorter = desk()
  expect sorter.items_in("Triage").sorted() == ["A", "B", "C"]
  expect failed_tests(sorter, "A") == [open_for(60), from("bolt")]
  expect failed_tests(sorter, "B") == [from("acme"), open_for(240)]
  expect failed_tests(sorter, "C") == [from("acme"), from("bolt")]
  expect sorter.rules() == [late("acme", 60), late("bolt", 240)]

  expect sorter.wake_time() == 1050
  expect sorter.apply(:set_clock(1050)) == outcome([moved("A", "Triage", "Late")], evaluated: 1)
  expect sorter.explain("A")?.reason == :won_by(late("acme", 60))
  expect sorter.wake_time() == 1220
  expect sorter.apply(:set_clock(1220)) == outcome([moved("B", "Triage", "Late")], evaluated: 1)
  expect sorter.wake_time() is none
}

test "a remembered test of age is kept for as long as it settles its rule" {
  var sorter = desk()
  expect sorter.apply(:set_field("A", "customer", :text("core"))) == outcome([], evaluated: 1)
  expect failed_tests(sorter, "A") == [open_for(60), from("bolt")]
  expect sorter.wake_time() == 1050

  expect sorter.apply(:set_clock(1050)) == outcome([], evaluated: 1)
  expect failed_tests(sorter, "A") == [from("acme"), from("bolt")]
  expect sorter.wake_time() == 1220
  expect sorter.apply(:set_field("C", "customer", :text("acme")))
    == outcome([moved("C", "Triage", "Late")], evaluated: 1)
}

test "the wake time follows a rule about time that's added and closed" {
  var sorter = desk()
  stale = Rule { name: "stale", bucket: "Stale", tests: [open_for(100)] }
  expect sorter.apply(:add_rule(stale, :first)) == outcome([], evaluated: 3)
  expect sorter.wake_time() == 1050
  sorter.apply(:remove_item("A"))
  expect sorter.wake_time() == 1070
  expect sorter.apply(:close_bucket("Stale")) == outcome([], evaluated: 0)
  expect sorter.wake_time() == 1220
}

test "following the wake time evaluates each ticket once, whichever test comes first" {
  var sorter = busy_desk(100, 500, is_age_first: each(false, true))
  totals = follow_wake_time(edit sorter)
  expect (totals.moves, totals.evaluations) == (500, 500)
}

test "one more rule about time is quick to add and to close, beside many customers' rules" {
  sorter = busy_desk(500, 5000, is_age_first: each(false, true))
  wakes = tasks.isolated(Limits { cpu: :total(30ms) }, () => {
    var revised = copy sorter
    expect revised.apply(:add_rule(ancient(), :first))
      == Outcome { moves: [], rules_evaluated: 5000 }
    between = revised.wake_time()
    expect revised.apply(:close_bucket("Ancient")) == Outcome { moves: [], rules_evaluated: 0 }
    [between, revised.wake_time()]
  })

  expect wakes == [2, 2]
}

// Each of these works out every ticket's window again. The limit is enough to read a ticket's
// evidence a word at a time, and not to visit each rule about time that it reaches.
test "no edit takes time for the tests of age that an item's evidence doesn't mention" {
  set_time_limit(120s)
  sorter = busy_desk(500, 5000, is_age_first: true)
  (first, last) = (sorter.rules()[0], sorter.rules()[499])
  change: Change<Int> = each(
    :add_rule(Rule { ..first, name: "new" }, :first),
    :add_rule(Rule { ..first, name: "new" }, :last),
    :replace_rule(Rule { ..last, tests: [open_for(1000), last.tests[1]] }),
    :remove_rule(first.name),
    :close_bucket(last.bucket),
    :set_rules(sorter.rules()[1..499]),
  )

  wake = tasks.isolated(Limits { cpu: :total(30ms) }, () => {
    var revised = copy sorter
    revised.apply(change)
    revised.wake_time()
  })

  expect wake is not none
}
