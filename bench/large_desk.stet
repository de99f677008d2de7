// Times the clock on a desk of a million tickets. It fails if a step gives a wrong answer, or if
// ten thousand steps take as long as putting the tickets in did.

import buckets { Change, Move, Outcome, Rule, Sorter, must }
import random

const ticket_count = 1_000_000
const step_count = 10_000

data WrongStep { clock: Int }
data TooSlow { stepping_ms: Int, putting_ms: Int }

fn late(age: Int) -> Rule {
  Rule { name: "late", bucket: "Late", tests: [must("opened", :age_at_least(age))] }
}

fn time(label: Str, work: fn() fails buckets.Refusal | WrongStep) -> ignorable Duration {
  start = Clock.monotonic()
  work()
  elapsed = Clock.monotonic() - start
  Console.print("{label.pad_end(44)}{elapsed}")
  elapsed
}

// A ticket's key is the time that it was opened, so the step is known.
fn step(edit desk: Sorter<Int>) {
  clock = desk.clock() + 1
  oldest = Move { key: clock - ticket_count, from: "Triage", to: "Late" }
  if desk.wake_time() != clock
      or desk.apply(:set_clock(clock)) != Outcome { moves: [oldest], rules_evaluated: 1 } {
    fail WrongStep { clock }
  }
}

fn main() {
  var times = List.filled_by(ticket_count, opened => opened), rng = random.new(1)
  rng.shuffle(edit times)

  var desk = Sorter<Int>.new("Triage", [late(ticket_count)])
  desk.apply(:set_clock(ticket_count - 1))
  putting = time("put the tickets in", () => {
    for opened in times {
      desk.apply(:put_item(opened, Map.of_pairs([("opened", :number(opened))])))
    }
  })

  if desk.counts()["Triage"] != ticket_count { fail WrongStep { clock: desk.clock() } }
  stepping = time("step to 10,000 wake times", () => {
    for _ in 0..step_count { step(edit desk) }
  })

  if stepping >= putting {
    fail TooSlow { stepping_ms: stepping.ms(), putting_ms: putting.ms() }
  }

  owned = Rule { name: "owned", bucket: "Owned", tests: [must("owner", :exists)] }
  changes: List<(Text, Change<Int>)> = [
    ("add a rule with no test of age", :add_rule(owned, :first)),
    ("remove it", :remove_rule("owned")),
    ("change the age of the rule about time", :replace_rule(late(ticket_count + 1))),
    ("jump, so that every ticket is late", :set_clock(3 * ticket_count)),
    ("jump back, so that none is", :set_clock(0)),
  ]

  for (label, change) in changes {
    time(label, () => { desk.apply(change) })
  }
}
