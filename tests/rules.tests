// Adding, moving, replacing and removing rules.

import buckets { Change, Place, Refusal, Rule, Sorter, must }
import ./support/deadlines { deadlines }
import ./support/mailbox { large, mailbox, urgent, work }
import ./support/outcomes { moved, outcome }

fn family() -> Rule {
  Rule { name: "family", bucket: "Family", tests: [must("from", :starts_with("mum@"))] }
}

fn order_after(take change: Change<Text>) -> Text {
  var sorter = mailbox()
  sorter.apply(change)
  sorter.rules().map(rule => rule.name).join(" ")
}

test "a rule goes where it's put" {
  expect order_after(:add_rule(family(), :first)) == "family urgent work large"
  expect order_after(:add_rule(family(), :before("work"))) == "urgent family work large"
  expect order_after(:add_rule(family(), :after("work"))) == "urgent work family large"
  expect order_after(:add_rule(family(), :last)) == "urgent work large family"
  expect order_after(:move_rule("urgent", each(:after("work"), :before("large"))))
    == "work urgent large"
  expect order_after(:move_rule("large", each(:after("urgent"), :before("work"))))
    == "urgent large work"
  expect order_after(:move_rule("work", each(:before("work"), :after("work"))))
    == "urgent work large"
  expect order_after(:remove_rule("work")) == "urgent large"
}

test "a new rule is tried only on the items that reach it" {
  var sorter = mailbox()
  expect sorter.apply(:add_rule(family(), :last))
    == outcome([moved("note", "Inbox", "Family")], evaluated: 1)
}

test "removing a rule rechecks only the items that it had won" {
  var sorter = mailbox()
  expect sorter.apply(:remove_rule("urgent"))
    == outcome([moved("order", "Urgent", "Work")], evaluated: 1)
  expect sorter.apply(:remove_rule("large"))
    == outcome([moved("photos", "Large", "Inbox")], evaluated: 0)
}

test "a rule that moves up is tried only on the winners of those that it passes" {
  var sorter = mailbox()
  expect sorter.apply(:move_rule("large", :before("work")))
    == outcome([moved("slides", "Work", "Large")], evaluated: 2)
}

test "a rule that moves down has only its own items rechecked" {
  var sorter = mailbox()
  expect sorter.apply(:move_rule("urgent", :last))
    == outcome([moved("order", "Urgent", "Work")], evaluated: 1)
}

test "giving a rule another bucket evaluates nothing" {
  var sorter = mailbox()
  expect sorter.apply(:replace_rule(Rule { ..large(), bucket: "Big" }))
    == outcome([moved("photos", "Large", "Big")], evaluated: 0)
}

test "dropping a test rechecks only the items that are remembered to fail it" {
  var sorter = mailbox()
  looser = Rule { ..urgent(), tests: [urgent().tests[0]] }
  expect sorter.apply(:replace_rule(looser))
    == outcome([moved("memo", "Work", "Urgent")], evaluated: 1)
}

test "adding a test rechecks only the rule's own items" {
  var sorter = mailbox()
  stricter = Rule { ..work(), tests: [must("size", :at_most(9)), work().tests[0]] }

  // Both of its items are tried on it, and the one that it loses is tried on the next rule.
  expect sorter.apply(:replace_rule(stricter))
    == outcome([moved("slides", "Work", "Large")], evaluated: 3)
}

test "a failure is still remembered once its rule has gained very many tests" {
  var sorter = mailbox()
  before = sorter.explain("note")
  tests = List.filled(200, must("size", :exists)) + urgent().tests
  expect sorter.apply(:replace_rule(Rule { ..urgent(), tests })) == outcome([], evaluated: 1)
  expect sorter.explain("note") == before
}

test "an item that another rule wins for the same bucket hasn't moved" {
  var sorter = mailbox()
  expect sorter.apply(:add_rule(Rule { ..work(), name: "office" }, :before("work"))).moves == []
  expect sorter.apply(:remove_rule("office")).moves == []
}

test "a rule that matches everything doesn't move a pinned item, or look at it" {
  var sorter = mailbox()
  sorter.apply(:pin("memo", "Work"))
  result = sorter.apply(:add_rule(Rule { name: "all", bucket: "Bin", tests: [] }, :first))
  expect result.moves.size == 4 and result.rules_evaluated == 4
  sorter.apply(:remove_rule("work"))
  expect sorter.items_in("Work") == ["memo"]
}

test "an edit that names an unknown rule, or adds a name twice, is refused" {
  var sorter = mailbox()
  nowhere: Place = each(:before("family"), :after("family"))
  expect sorter.apply(:add_rule(family(), nowhere)) fails :no_such_rule("family")
  expect sorter.apply(:move_rule("work", nowhere)) fails :no_such_rule("family")
  expect sorter.apply(:move_rule("family", :first)) fails :no_such_rule("family")
  expect sorter.apply(:replace_rule(family())) fails :no_such_rule("family")
  expect sorter.apply(:remove_rule("family")) fails :no_such_rule("family")
  expect sorter.apply(:add_rule(work(), :last)) fails :duplicate_rule("work")
  expect sorter.rules() == [urgent(), work(), large()]
}

test "the same rules again do nothing" {
  var sorter = mailbox()
  expect sorter.apply(:set_rules([urgent(), work(), large()])) == outcome([], evaluated: 0)
}

test "several rules can be edited at once, without the moves of the steps between" {
  var sorter = mailbox()
  result = sorter.apply(:set_rules([large(), Rule { ..work(), name: "office" }]))
  expect result.moves.sorted_by(move => move.key[..])
    == [moved("order", "Urgent", "Work"), moved("slides", "Work", "Large")]
  expect sorter.rules().map(rule => rule.name) == ["large", "office"]
}

test "without rules, all but the pinned items go to the fallback, and they come back" {
  var sorter = mailbox()
  sorter.apply(:pin("photos", "Large"))
  before = copy sorter

  expect sorter.apply(:set_rules([])).moves.size == 3
  expect sorter.items_in("Inbox").sorted() == ["memo", "note", "order", "slides"]
  expect sorter.apply(:set_rules([urgent(), work(), large()])).moves.size == 3
  for key in ["order", "memo", "slides", "photos", "note"] {
    expect sorter.explain(key) == before.explain(key)
  }
}

test "two rules can't start with the same name" {
  expect Sorter<Int>.new("Inbox", [work(), large(), work()]) fails :duplicate_rule("work")
}

test "new rules with the same name twice are refused" {
  var sorter = mailbox()
  expect sorter.apply(:set_rules([large(), large()])) fails :duplicate_rule("large")
  expect sorter.rules() == [urgent(), work(), large()]
}

test "the empty text can name a rule, a bucket and a field" {
  var sorter = deadlines()
  nameless = Rule { name: "", bucket: "", tests: [must("", :exists)] }
  expect sorter.apply(:add_rule(nameless, :first)) == outcome([], evaluated: 3)
  expect sorter.apply(:set_field("B", "", :text("")))
    == outcome([moved("B", "Triage", "")], evaluated: 1)
  expect sorter.apply(:close_bucket("")) == outcome([moved("B", "", "Triage")], evaluated: 2)
}

test "a refusal says what was wrong" {
  expect "{Refusal.no_such_item}" == "there is no item with that key"
  expect "{Refusal.no_such_rule("work")}" == "there is no rule named work"
  expect "{Refusal.duplicate_rule("work")}" == "two rules would be named work"
  expect "{Refusal.closes_fallback("Inbox")}" == "Inbox is the fallback, which can't be closed"
  expect "{Refusal.no_rule_sends_to("Work")}" == "no rule sends items to Work"
}
