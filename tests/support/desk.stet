// A small desk whose rules speak of time, which the tests of the clock edit.

import buckets { Fields, Rule, Sorter, Value, must }

fn ticket(status: Str, take opened: Value?) -> Fields {
  var fields: Fields = Map.of_pairs([("status", :text(status))])
  if opened is some(value) { fields["opened"] = value }
  fields
}

pub fn late(age: Int = 240) -> Rule {
  tests = [must("status", :equals(:text("open"))), must("opened", :age_at_least(age))]
  Rule { name: "late", bucket: "Late", tests }
}

pub fn fresh() -> Rule {
  Rule { name: "fresh", bucket: "New", tests: [must("opened", :age_at_most(30))] }
}

// At 1000, A is in New, and the others are in Triage.
pub fn desk() -> Sorter<Text> {
  var sorter = Sorter<Text>.new("Triage", [late(), fresh()])
  sorter.apply(:set_clock(1000))
  sorter.apply(:put_item("A", ticket("open", :number(1000))))
  sorter.apply(:put_item("B", ticket("open", :number(900))))
  sorter.apply(:put_item("C", ticket("closed", :number(700))))
  sorter.apply(:put_item("D", ticket("open", none)))
  sorter.apply(:put_item("E", ticket("open", :text("900"))))
  sorter
}
