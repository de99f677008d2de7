// Limits the work that the clock takes, and that rules about time add to an edit of the rules.

import buckets { Change, Outcome, Rule, must, must_not }
import tasks { Limits }
import ../support/bulk_mail { dated_inbox }
import ../support/customers { ancient, busy_desk, follow_wake_time, open_for }

fn older_than(age: Int) -> Rule {
  Rule { name: "old", bucket: "Old", tests: [must("sent", :age_at_least(age))] }
}

test "neither a step of the clock nor the wake time does work for the other items" {
  moved = tasks.isolated(Limits { cpu: :total(1s) }, () => {
    var sorter = dated_inbox([older_than(1)], 20_000), count = 0
    while sorter.wake_time() is some(time) {
      count += sorter.preview(:set_clock(time)).moves.size
      count += sorter.apply(:set_clock(time)).moves.size
    }

    for time in reverse 0..20_000 { count += sorter.apply(:set_clock(time)).moves.size }
    count
  })

  expect moved == 3 * 20_000
}

test "following the wake time evaluates each ticket once, whichever test comes first" {
  var sorter = busy_desk(100, 500, is_age_first: each(false, true))
  totals = follow_wake_time(edit sorter)
  expect (totals.moves, totals.evaluations) == (500, 500)
}

test "an edit of the rules reads no ages of the items that it can't affect" {
  many = Rule { name: "many", bucket: "Many", tests: [must_not("from", :starts_with("user999"))] }
  few = Rule { name: "few", bucket: "Few", tests: [must("sent", :age_at_most(-9990))] }
  sorter = dated_inbox([older_than(1), many, few], 20_000)
  change: Change<Int> = each(
    :add_rule(Rule { ..few, name: "new" }, :after("many")),
    :replace_rule(Rule { ..few, tests: [must("sent", :age_at_most(-9995))] }),
    :move_rule("few", :after("many")),
    :remove_rule("few"),
    :close_bucket("Few"),
  )

  // This is enough to renumber each item's winner, and not to work out its window.
  wake = tasks.isolated(Limits { cpu: :total(50ms) }, () => {
    var revised = copy sorter
    for _ in 0..20 {
      revised.apply(change)
      revised.apply(:set_rules(sorter.rules()))
    }

    revised.wake_time()
  })

  expect wake == 1
}

test "one more rule about time is quick to add and to close, beside many customers' rules" {
  sorter = busy_desk(500, 5000, is_age_first: each(false, true))
  wakes = tasks.isolated(Limits { cpu: :total(30ms) }, () => {
    var revised = copy sorter
    expect revised.apply(:add_rule(ancient(), :first))
      == Outcome { moves: [], rules_evaluated: 5000 }
    between = revised.wake_time()
    expect revised.apply(:close_bucket("Ancient")) == Outcome { moves: [], rules_evaluated: 0 }
    [between, revised.wake_time()]
  })

  expect wakes == [2, 2]
}

// Each of these works out every ticket's window again. The limit is enough to read a ticket's
// evidence a word at a time, and not to visit each rule about time that it reaches.
test "no edit takes time for the tests of age that an item's evidence doesn't mention" {
  set_time_limit(120s)
  sorter = busy_desk(500, 5000, is_age_first: true)
  (first, last) = (sorter.rules()[0], sorter.rules()[499])
  change: Change<Int> = each(
    :add_rule(Rule { ..first, name: "new" }, :first),
    :add_rule(Rule { ..first, name: "new" }, :last),
    :replace_rule(Rule { ..last, tests: [open_for(1000), last.tests[1]] }),
    :remove_rule(first.name),
    :close_bucket(last.bucket),
    :set_rules(sorter.rules()[1..499]),
  )

  wake = tasks.isolated(Limits { cpu: :total(30ms) }, () => {
    var revised = copy sorter
    revised.apply(change)
    revised.wake_time()
  })

  expect wake is not none
}
