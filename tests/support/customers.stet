// Desks that give each customer a rule about time: "open this long, and theirs".

import buckets { Fields, Rule, Sorter, Test, Value, must }

pub fn open_for(age: Int) -> Test { must("opened", :age_at_least(age)) }

pub fn from_customer(name: Str) -> Test { must("customer", :equals(:text(name))) }

pub fn late_for(name: Str, age: Int) -> Rule {
  Rule { name, bucket: "Late", tests: [open_for(age), from_customer(name)] }
}

pub fn ticket(take customer: Value, opened: Int) -> Fields {
  Map.of_pairs([("customer", customer), ("opened", :number(opened))])
}

// Its rules have their tests of age first, and at 1000 its tickets are all in Triage.
pub fn small_desk() -> Sorter<Text> {
  var sorter = Sorter<Text>.new("Triage", [late_for("acme", 60), late_for("bolt", 240)])
  sorter.apply(:set_clock(1000))
  sorter.apply(:put_item("A", ticket(:text("acme"), 990)))
  sorter.apply(:put_item("B", ticket(:text("bolt"), 980)))
  sorter.apply(:put_item("C", ticket(:text("core"), 970)))
  sorter
}

pub fn busy_desk(customers: Int, tickets: Int, is_age_first: Bool) -> Sorter<Int> {
  rules = List.filled_by(customers, number => {
    tests: List<Test> = [
      open_for(60 * (1 + number % 72)),
      must("customer", :equals(:number(number))),
    ]
    Rule {
      name: "{number}",
      bucket: "{number}",
      tests: if is_age_first { tests } else { tests.reversed() },
    }
  })

  var sorter = Sorter<Int>.new("Triage", rules)
  for key in 0..tickets {
    sorter.apply(:put_item(key, ticket(:number(key % customers), -(key % 59))))
  }

  sorter
}

// One more rule about time, which wins none of a busy desk's tickets.
pub fn ancient() -> Rule {
  Rule { name: "ancient", bucket: "Ancient", tests: [open_for(100_000)] }
}

pub data Totals { steps: Int = 0, moves: Int = 0, evaluations: Int = 0 }

// Sets the clock to each wake time in turn, until there is none.
pub fn follow_wake_time(edit desk: Sorter<Int>) -> Totals {
  var totals = Totals {}
  while desk.wake_time() is some(time) {
    step = desk.apply(:set_clock(time))
    totals.steps += 1
    totals.moves += step.moves.size
    totals.evaluations += step.rules_evaluated
  }

  totals
}
