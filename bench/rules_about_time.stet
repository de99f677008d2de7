// Times desks that have thousands of rules about time. It fails if it gets a wrong answer, or if
// one more such rule isn't far quicker to add and to close than the tickets were to put in.

import buckets { Outcome, Sorter }
import /tests/support/customers { Totals, ancient, busy_desk, follow_wake_time }
import ./timer { time_within }

// These times are short and uneven, so the evaluations are what's checked.
fn time_wakes(label: Str, is_age_first: Bool) {
  time_within(label, forever, () => {
    var desk = busy_desk(1000, 20_000, is_age_first)
    totals = follow_wake_time(edit desk)
    totals == Totals { steps: 4248, moves: 20_000, evaluations: 20_000 } and desk.clock() == 4320
  })
}

// Loading takes a ticket down all of the rules, so an edit that reads its evidence is far quicker.
fn time_one_more_rule(is_age_first: Bool) {
  var desk = Sorter<Int>.new("Triage")
  label = "put in a million under 2,000, the {if is_age_first { "age" } else { "customer" }} first"
  limit = time_within(label, forever, () => {
    desk = busy_desk(2000, 1_000_000, is_age_first)
    desk.wake_time() == 2
  }) / 3

  time_within("add one more rule about time", limit, () => {
    desk.apply(:add_rule(ancient(), :first)) == Outcome { moves: [], rules_evaluated: 1_000_000 }
      and desk.wake_time() == 2
  })

  time_within("close its bucket", limit, () => {
    desk.apply(:close_bucket("Ancient")) == Outcome { moves: [], rules_evaluated: 0 }
      and desk.wake_time() == 2
  })
}

fn main() {
  time_wakes("follow 20,000 tickets under 1,000 customers' rules", is_age_first: false)
  time_wakes("with the age first", is_age_first: true)
  for is_age_first in [false, true] { time_one_more_rule(is_age_first) }
}
