import buckets { Rule }
import ./mailbox { large, mailbox, moved, outcome, urgent, work }

test "the same rules again do nothing" {
  var sorter = mailbox()
  expect sorter.apply(:set_rules([urgent(), work(), large()])) == outcome([], evaluated: 0)
}

test "several rules can be edited at once, without the moves of the steps between" {
  var sorter = mailbox()
  result = sorter.apply(:set_rules([large(), Rule { ..work(), name: "office" }]))
  expect result.moves.sorted_by(move => move.key[..])
    == [moved("order", "Urgent", "Work"), moved("slides", "Work", "Large")]
  expect sorter.rules().map(rule => rule.name) == ["large", "office"]
}

test "without rules, all but the pinned items go to the fallback, and they come back" {
  var sorter = mailbox()
  sorter.apply(:pin("photos", "Large"))
  before = copy sorter

  expect sorter.apply(:set_rules([])).moves.size == 3
  expect sorter.items_in("Inbox").sorted() == ["memo", "note", "order", "slides"]
  expect sorter.apply(:set_rules([urgent(), work(), large()])).moves.size == 3
  for key in ["order", "memo", "slides", "photos", "note"] {
    expect sorter.explain(key) == before.explain(key)
  }
}

test "new rules with the same name twice are refused" {
  var sorter = mailbox()
  expect sorter.apply(:set_rules([large(), large()])) fails :duplicate_rule("large")
  expect sorter.rules() == [urgent(), work(), large()]
}
