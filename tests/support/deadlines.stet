// A small desk with a rule that has two tests of age, one of them negated, before another test.

import buckets { Fields, Rule, Sorter, must, must_not }

pub fn overdue() -> Rule {
  Rule {
    name: "overdue",
    bucket: "Late",
    tests: [
      must_not("opened", :age_at_most(30)),
      must("due", :age_at_least(0)),
      must("status", :equals(:text("open"))),
    ],
  }
}

pub fn food() -> Rule {
  Rule { name: "food", bucket: "Food", tests: [must("title", :contains("é"))] }
}

fn ticket(status: Str, opened: Int, due: Int, title: Str) -> Fields {
  Map.of_pairs([
    ("status", :text(status)),
    ("opened", :number(opened)),
    ("due", :number(due)),
    ("title", :text(title)),
  ])
}

// At 1000, A is in Food, B is in Triage and C is in Late.
pub fn deadlines() -> Sorter<Text> { deadlines_under("Triage", [overdue(), food()]) }

pub fn deadlines_under(fallback: Str, rules: [Rule]) -> Sorter<Text> {
  var sorter = Sorter<Text>.new(fallback, rules)
  sorter.apply(:set_clock(1000))
  sorter.apply(:put_item("A", ticket("open", 990, 1100, "Café menu")))
  sorter.apply(:put_item("B", ticket("done", 990, 1100, "Printer")))
  sorter.apply(:put_item("C", ticket("open", 900, 950, "Café")))
  sorter
}
