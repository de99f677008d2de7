// Putting in, editing and removing items.

import ./support/mailbox { mail, mailbox }
import ./support/outcomes { moved, outcome }

test "an item goes to the first rule that it matches, or else to the fallback" {
  sorter = mailbox()
  expect sorter.size() == 5 and sorter.fallback() == "Inbox"
  expect sorter.bucket_of("order") == "Urgent"
  expect sorter.bucket_of(each("memo", "slides")) == "Work"
  expect sorter.bucket_of("photos") == "Large"
  expect sorter.bucket_of("note") == "Inbox"
  expect sorter.bucket_of("unknown") is none and sorter.fields_of("unknown") is none
}

test "a new item is tried on the rules as far as its winner" {
  var sorter = mailbox()
  expect sorter.apply(:put_item("plan", mail("bo@work.example", 1)))
    == outcome([moved("plan", none, "Work")], evaluated: 2)
}

test "a field that the evidence doesn't mention evaluates no rules" {
  var sorter = mailbox()

  // A later rule tests the size, and an earlier one tests "read" but was failed by the sender.
  expect sorter.apply(:set_field("slides", "size", :number(1))) == outcome([], evaluated: 0)
  expect sorter.apply(:set_field("slides", "read", :flag(true))) == outcome([], evaluated: 0)
  expect sorter.apply(:clear_field("slides", "read")) == outcome([], evaluated: 0)
  expect sorter.apply(:put_item("slides", mail("ann@work.example", 7))) == outcome([], evaluated: 0)
  expect sorter.fields_of("slides") == mail("ann@work.example", 7)
}

test "a field that was changed unseen still counts later" {
  var sorter = mailbox()
  sorter.apply(:set_field("slides", "read", :flag(true)))
  expect sorter.apply(:set_field("slides", "from", :text("boss@work.example"))).moves == []
  expect sorter.apply(:set_field("slides", "read", :flag(false))).moves
    == [moved("slides", "Work", "Urgent")]
}

test "a field that keeps its value evaluates no rules" {
  var sorter = mailbox()
  expect sorter.apply(:set_field("note", "size", :number(3))) == outcome([], evaluated: 0)
}

test "only the rules whose evidence mentions the field are tried again" {
  var sorter = mailbox()
  expect sorter.apply(:set_field("note", "size", :number(100)))
    == outcome([moved("note", "Inbox", "Large")], evaluated: 1)
  expect sorter.apply(:clear_field("note", "size"))
    == outcome([moved("note", "Large", "Inbox")], evaluated: 1)
}

test "an item that loses its rule goes on to the later ones" {
  var sorter = mailbox()
  expect sorter.apply(:set_field("order", "read", :flag(true)))
    == outcome([moved("order", "Urgent", "Work")], evaluated: 2)
}

test "a preview gives the outcome, and changes nothing" {
  var sorter = mailbox()
  preview = sorter.preview(:set_field("note", "size", :number(100)))
  expect sorter.bucket_of("note") == "Inbox"
    and sorter.fields_of("note") == mail("mum@home.example", 3)
  expect sorter.apply(:set_field("note", "size", :number(100))) == preview
}

test "a field of an unknown item is refused" {
  var sorter = mailbox()
  expect sorter.apply(
    each(:set_field("x", "size", :number(1)), :clear_field("x", "size"))
  ) fails :no_such_item
  expect sorter.size() == 5
}

test "removing an item leaves the others with their buckets and their evidence" {
  var sorter = mailbox()
  sorter.apply(:pin(each("order", "photos", "note"), "Done"))
  before = copy sorter
  keys = ["order", "memo", "slides", "photos", "note"]
  gone = keys[each(0..5)]

  expect sorter.apply(:remove_item(gone))
    == outcome([moved(gone, before.bucket_of(gone), none)], evaluated: 0)
  expect sorter.size() == 4 and sorter.counts().values().sum() == 4
  for key in keys {
    expect sorter.explain(key) == if key == gone { none } else { before.explain(key) }
  }

  expect sorter.apply(:remove_item(gone)) fails :no_such_item
}

test "a new item inherits nothing from a removed one" {
  var sorter = mailbox()
  sorter.apply(:remove_item("note"))
  expect sorter.apply(:put_item("note", Map()))
    == outcome([moved("note", none, "Inbox")], evaluated: 3)
}
