// Times the clock on a desk of a million tickets. It fails if a step gives a wrong answer, or if
// ten thousand steps take as long as putting the tickets in did.

import buckets { Change, Move, Outcome, Rule, Sorter, must }
import random
import ./timer { report, time_of, time_within }

const ticket_count = 1_000_000
const step_count = 10_000

fn late(age: Int) -> Rule {
  Rule { name: "late", bucket: "Late", tests: [must("opened", :age_at_least(age))] }
}

// A ticket's key is the time that it was opened, so the step is known.
fn steps_rightly(edit desk: Sorter<Int>) -> Bool {
  clock = desk.clock() + 1
  oldest = Move { key: clock - ticket_count, from: "Triage", to: "Late" }
  desk.wake_time() == clock
    and desk.apply(:set_clock(clock)) == Outcome { moves: [oldest], rules_evaluated: 1 }
}

fn main() {
  var times = List.filled_by(ticket_count, opened => opened), rng = random.new(1)
  rng.shuffle(edit times)

  var desk = Sorter<Int>.new("Triage", [late(ticket_count)])
  desk.apply(:set_clock(ticket_count - 1))
  putting = time_within("put the tickets in", forever, () => {
    for opened in times {
      desk.apply(:put_item(opened, Map.of_pairs([("opened", :number(opened))])))
    }

    desk.counts()["Triage"] == ticket_count
  })

  time_within("step to 10,000 wake times", putting, () => {
    for _ in 0..step_count {
      if not steps_rightly(edit desk) { return false }
    }

    true
  })

  owned = Rule { name: "owned", bucket: "Owned", tests: [must("owner", :exists)] }
  changes: List<(Text, Change<Int>)> = [
    ("add a rule with no test of age", :add_rule(owned, :first)),
    ("remove it", :remove_rule("owned")),
    ("change the age of the rule about time", :replace_rule(late(ticket_count + 1))),
    ("jump, so that every ticket is late", :set_clock(3 * ticket_count)),
    ("jump back, so that none is", :set_clock(0)),
  ]

  for (label, change) in changes {
    report(label, time_of(() => { desk.apply(change) }))
  }
}
