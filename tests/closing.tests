// Closing a bucket.

import buckets { Explanation, Fields, Rejection, Rule, Sorter, must }
import ./support/outcomes { by_key, is_refused, moved, outcome }

fn vip() -> Rule {
  Rule { name: "vip", bucket: "Priority", tests: [must("vip", :equals(:flag(true)))] }
}

fn billing() -> Rule {
  Rule { name: "billing", bucket: "Accounts", tests: [must("tags", :has_tag("billing"))] }
}

fn late() -> Rule {
  Rule { name: "late", bucket: "Priority", tests: [must("opened", :age_at_least(240))] }
}

fn web() -> Rule {
  Rule { name: "web", bucket: "Web", tests: [must("channel", :equals(:text("web")))] }
}

fn ticket(is_vip: Bool, take tags: List<Text>, opened: Int, channel: Str) -> Fields {
  Map.of_pairs([
    ("vip", :flag(is_vip)),
    ("tags", :tags(tags)),
    ("opened", :number(opened)),
    ("channel", :text(channel)),
  ])
}

// A, B and C are in Priority, D is in Accounts, and E is in Web.
fn queues() -> Sorter<Text> {
  var sorter = Sorter<Text>.new("Triage", [vip(), billing(), late(), web()])
  sorter.apply(:set_clock(1000))
  sorter.apply(:put_item("A", ticket(is_vip: true, ["billing"], 900, "email")))
  sorter.apply(:put_item("B", ticket(is_vip: true, [], 700, "web")))
  sorter.apply(:put_item("C", ticket(is_vip: false, [], 700, "email")))
  sorter.apply(:put_item("D", ticket(is_vip: false, ["billing"], 700, "web")))
  sorter.apply(:put_item("E", ticket(is_vip: false, [], 900, "web")))
  sorter
}

test "closing a bucket removes two rules at once" {
  var sorter = queues()
  moves = [
    moved("A", "Priority", "Accounts"),
    moved("B", "Priority", "Web"),
    moved("C", "Priority", "Triage"),
  ]

  expect by_key(sorter.preview(:close_bucket("Priority"))) == outcome(moves, evaluated: 4)
  expect sorter.rules().size == 4 and sorter.wake_time() == 1140
  expect sorter.items_in("Priority").sorted() == ["A", "B", "C"]

  expect by_key(sorter.apply(:close_bucket("Priority"))) == outcome(moves, evaluated: 4)
  expect sorter.rules() == [billing(), web()]
  expect sorter.items_in("Priority") == [] and sorter.wake_time() is none
  expect sorter.counts() == Map.of_pairs([("Accounts", 2), ("Web", 2), ("Triage", 1)])
  expect sorter.explain("C") == Explanation {
    bucket: "Triage",
    reason: :fallback,
    rejections: [
      Rejection { rule: "billing", failed: billing().tests[0] },
      Rejection { rule: "web", failed: web().tests[0] },
    ],
  }
}

test "buckets are closed one after another" {
  var sorter = queues()
  expect sorter.apply(:close_bucket("Accounts"))
    == outcome([moved("D", "Accounts", "Priority")], evaluated: 1)

  moves = [
    moved("A", "Priority", "Triage"),
    moved("B", "Priority", "Web"),
    moved("C", "Priority", "Triage"),
    moved("D", "Priority", "Web"),
  ]

  expect by_key(sorter.apply(:close_bucket("Priority"))) == outcome(moves, evaluated: 4)
  expect by_key(sorter.apply(:close_bucket("Web")))
    == outcome(["B", "D", "E"].map(key => moved(key, "Web", "Triage")), evaluated: 0)
  expect sorter.rules() == [] and sorter.counts() == Map.of_pairs([("Triage", 5)])
}

test "an empty bucket can be closed, but only once" {
  var sorter = queues()
  sorter.apply(:remove_item("E"))
  expect sorter.counts()["Web"] == 0
  expect sorter.apply(:close_bucket("Web")) == outcome([], evaluated: 0)
  expect sorter.counts() == Map.of_pairs([("Priority", 3), ("Accounts", 1), ("Triage", 0)])
  expect is_refused(edit sorter, :close_bucket("Web"), :no_rule_sends_to("Web"))
}

test "a bucket that no rule sends items to can't be closed" {
  var sorter = queues()
  bucket = each("priority", "vip", "Priority ", "")
  expect is_refused(edit sorter, :close_bucket(bucket), :no_rule_sends_to(bucket))
}

test "the fallback can't be closed, even if a rule sends items to it" {
  var sorter = queues()
  expect is_refused(edit sorter, :close_bucket("Triage"), :closes_fallback("Triage"))
  sorter.apply(:add_rule(Rule { name: "rest", bucket: "Triage", tests: [] }, :last))
  expect is_refused(edit sorter, :close_bucket("Triage"), :closes_fallback("Triage"))
}

test "a closed bucket's name can be used again" {
  var sorter = queues()
  sorter.apply(:close_bucket("Priority"))
  expect sorter.apply(:set_clock(2000)) == outcome([], evaluated: 0)
  expect by_key(sorter.apply(:add_rule(vip(), :first)))
    == outcome([moved("A", "Accounts", "Priority"), moved("B", "Web", "Priority")], evaluated: 5)
}

test "a closed bucket's items are sorted at the current clock" {
  var sorter = queues()
  sorter.apply(:set_field("D", "opened", :number(800)))
  expect sorter.apply(:close_bucket("Accounts"))
    == outcome([moved("D", "Accounts", "Web")], evaluated: 2)
  expect sorter.wake_time() == 1040
  expect sorter.apply(:set_clock(1040)) == outcome([moved("D", "Web", "Priority")], evaluated: 1)
}

test "an item that's pinned to a closed bucket stays there until it's unpinned" {
  var sorter = queues()
  sorter.apply(:pin("A", "Priority"))
  expect by_key(sorter.apply(:close_bucket("Priority")))
    == outcome([moved("B", "Priority", "Web"), moved("C", "Priority", "Triage")], evaluated: 3)
  expect sorter.rules() == [billing(), web()] and sorter.pin_of("A") == "Priority"
  expect sorter.items_in("Priority") == ["A"] and sorter.counts()["Priority"] == 1
  expect is_refused(edit sorter, :close_bucket("Priority"), :no_rule_sends_to("Priority"))

  expect sorter.apply(:unpin("A")) == outcome([moved("A", "Priority", "Accounts")], evaluated: 1)
  expect sorter.items_in("Priority") == [] and not sorter.counts().has("Priority")
}
