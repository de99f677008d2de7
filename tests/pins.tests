// Pinning and unpinning items.

import buckets { Explanation }
import ./support/deadlines { deadlines }
import ./support/mailbox { mail, mailbox }
import ./support/outcomes { moved, outcome }

test "a pin moves an item to any bucket" {
  var sorter = mailbox()
  expect sorter.apply(:pin("order", "Done"))
    == outcome([moved("order", "Urgent", "Done")], evaluated: 0)
  expect sorter.apply(:pin("note", "Work")).moves == [moved("note", "Inbox", "Work")]
  expect sorter.items_in("Done") == ["order"] and sorter.items_in(each("Urgent", "Inbox")) == []
  expect sorter.items_in("Work").sorted() == ["memo", "note", "slides"]
  expect sorter.counts()
    == Map.of_pairs([("Urgent", 0), ("Work", 3), ("Large", 1), ("Inbox", 0), ("Done", 1)])
  expect sorter.explain("order") == Explanation { bucket: "Done", reason: :pinned, rejections: [] }
}

test "pinning an item where it is moves nothing, and nor does unpinning it there" {
  var sorter = mailbox()
  expect sorter.apply(:pin("memo", "Work")).moves == []
  expect sorter.apply(:unpin("memo")).moves == []
  expect sorter.apply(:unpin("memo")) == outcome([], evaluated: 0)
}

test "a pinned item's fields can change, and count once it's unpinned" {
  var sorter = mailbox()
  sorter.apply(:pin("order", "Done"))
  expect sorter.apply(:set_field("order", "read", :flag(true))) == outcome([], evaluated: 0)
  expect sorter.apply(:put_item("order", mail("mum@home.example", 100)))
    == outcome([], evaluated: 0)
  expect sorter.apply(:unpin("order")) == outcome([moved("order", "Done", "Large")], evaluated: 3)
}

test "a pin is replaced, and goes with its item" {
  var sorter = deadlines()
  fields = copy try sorter.fields_of("A")
  sorter.apply(:pin("A", "Held"))
  expect sorter.apply(:pin("A", "Done")).moves == [moved("A", "Held", "Done")]
  expect not sorter.counts().has("Held") and sorter.counts()["Done"] == 1
  sorter.apply(:remove_item("A"))
  expect not sorter.counts().has("Done")

  expect sorter.apply(:put_item("A", fields)) == outcome([moved("A", none, "Food")], evaluated: 2)
  expect sorter.pin_of("A") is none and sorter.wake_time() == 1021
}

// Callers aren't promised this order, but `Pins.new_buckets` keeps it.
test "buckets that only pins name are counted last, in the order of their first items" {
  var sorter = mailbox()
  for (key, bucket) in [
    ("photos", "Gone"),
    ("note", "Held"),
    ("slides", "Done"),
    ("memo", "Late"),
  ] {
    sorter.apply(:pin(key, bucket))
  }

  sorter.apply(:unpin("photos"))
  expect sorter.counts().keys() == ["Urgent", "Work", "Large", "Inbox", "Late", "Done", "Held"]
  sorter.apply(:pin("order", "Held"))
  expect sorter.counts().keys()[4..] == ["Held", "Late", "Done"]
}

test "an unknown item can't be pinned or unpinned" {
  var sorter = mailbox()
  expect sorter.apply(each(:pin("x", "Done"), :unpin("x"))) fails :no_such_item
}
