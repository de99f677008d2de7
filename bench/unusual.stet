// Times some loads that are unlike a help desk's, so that tuning for that one doesn't ruin them.

import buckets { Fields, Rule, Sorter, must, must_not }
import ./timer { report, time_of }

fn report_load(label: Str, work: fn() -> Int fails buckets.Refusal) {
  var evaluated = 0
  elapsed = time_of(() => { evaluated = work() })
  report(label, elapsed, "  {evaluated} evaluated")
}

fn numbered(count: Int, first: Int) -> Fields {
  Map.of_pairs(List.filled_by(count, at => ("field {first + at}", :number(first))))
}

// Each rule tests a field of its own.
fn own_field_rule(number: Int) -> Rule {
  tests: List<buckets.Test> = [must("field {number}", :exists), must_not("field 0", :exists)]
  Rule { name: "rule {number}", bucket: "Bucket {number}", tests }
}

fn load(take rules: List<Rule>, count: Int, item: fn(Int) -> Fields) -> Int {
  var sorter = Sorter<Int>.new("Rest", rules), evaluated = 0
  for key in 0..count {
    evaluated += sorter.apply(:put_item(key, item(key))).rules_evaluated
  }

  evaluated + sorter.apply(:move_rule(rules[0].name, :last)).rules_evaluated
}

fn main() {
  report_load("100,000 sorters of 3 rules and 5 items", () => {
    var evaluated = 0
    for _ in 0..100_000 {
      evaluated += load(List.filled_by(3, own_field_rule), 5, key => numbered(3, key))
    }

    evaluated
  })

  report_load(
    "5,000 rules of a field each, on items of 60 fields",
    () => load(List.filled_by(5000, own_field_rule), 20_000, key => numbered(60, key % 5000)),
  )
  report_load(
    "5,000 rules, of which the first two win it all",
    () => load(List.filled_by(5000, at => own_field_rule(1 + at)), 200_000, _ => numbered(2, 1)),
  )

  report_load("1,000 rules added one by one to 100 items", () => {
    var sorter = Sorter<Int>.new("Rest"), evaluated = 0
    for key in 0..100 { sorter.apply(:put_item(key, numbered(3, key * 10))) }
    for number in 0..1000 {
      evaluated += sorter.apply(:add_rule(own_field_rule(number), :last)).rules_evaluated
    }

    evaluated
  })

  report_load("100 searches of repetitive texts of 100 KB", () => {
    rules = List.filled_by(100, number => Rule {
      name: "rule {number}",
      bucket: "Found",
      tests: [must("body", :contains("{"ab".repeat(20)}{number}"))],
    })

    load(rules, 200, _ => Map.of_pairs([("body", :text("ab".repeat(50_000)))]))
  })
}
