// Reading a sorter: its buckets, its counts and its explanations.

import buckets { Explanation, Rejection, Rule, Sorter }
import ./support/bulk_mail { blocked, inbox, spam }
import ./support/deadlines { deadlines, food, overdue }
import ./support/mailbox { large, mail, mailbox, urgent, work }
import ./support/outcomes { moved, outcome }

test "a bucket lists its items" {
  sorter = mailbox()
  expect sorter.items_in("Work").sorted() == ["memo", "slides"]
  expect sorter.items_in("Inbox") == ["note"]
  expect sorter.items_in("Nowhere") == []
  expect sorter.counts() == Map.of_pairs([("Urgent", 1), ("Work", 2), ("Large", 1), ("Inbox", 1)])
}

test "several rules and the fallback can share a bucket" {
  var sorter = Sorter<Int>.new("Work", [work(), Rule { ..large(), bucket: "Work" }, urgent()])
  sorter.apply(:put_item(1, mail("ann@work.example", 1)))
  sorter.apply(:put_item(2, mail("mum@home.example", 900)))
  sorter.apply(:put_item(3, mail("mum@home.example", 1)))
  expect sorter.items_in("Work").sorted() == [1, 2, 3]
  expect sorter.counts() == Map.of_pairs([("Work", 3), ("Urgent", 0)])

  // It has another winner, but the same bucket.
  expect sorter.apply(:set_field(3, "size", :number(900))).moves == []
}

test "with no rules, everything is in the fallback" {
  var sorter = Sorter<Int>.new("Inbox")
  sorter.apply(:put_item(7, Map()))
  expect sorter.items_in("Inbox") == [7]
  expect sorter.explain(7) == Explanation { bucket: "Inbox", reason: :fallback, rejections: [] }
}

fn new_inbox() -> Sorter<Int> {
  Sorter<Int>.new("Inbox") catch _ { panic("it has no rules to refuse") }
}

const empty_inbox = new_inbox()

test "a sorter with no tests can be a constant" {
  var sorter = copy empty_inbox
  sorter.apply(:put_item(7, Map()))
  expect sorter.size() == 1 and empty_inbox.size() == 0
}

test "an explanation has the winner, and a failed test for each earlier rule" {
  expect mailbox().explain("memo") == Explanation {
    bucket: "Work",
    reason: :won_by(work()),
    rejections: [Rejection { rule: "urgent", failed: urgent().tests[1] }],
  }

  expect mailbox().explain("note")?.rejections.size == 3
  expect mailbox().explain("unknown") is none
}

test "an explanation mentions the fields of the winner and of the failed tests" {
  sorter = mailbox()
  memo = sorter.explain("memo") else panic("it's in the mailbox")
  slides = sorter.explain("slides") else panic("it's in the mailbox")
  expect memo.mentions(each("from", "read")) and not memo.mentions("size")
  expect slides.mentions("from") and not slides.mentions("read")
}

test "an explanation gives the whole of a long list of choices" {
  sorter = inbox([spam()], 7000)
  expect sorter.counts()["Spam"] == 1000
  expect sorter.explain(0)?.reason == :won_by(spam())
  [rejection] = (try sorter.explain(1)).rejections else panic("one rule turned it down")
  expect rejection.rule == "spam"
  expect rejection.failed.condition is :one_of(choices) and choices == blocked()
}

test "an explanation and a copy outlast an edit" {
  var sorter = deadlines()
  explanation = sorter.explain("C")
  kept = copy sorter
  expect sorter.apply(:close_bucket("Late")) == outcome([moved("C", "Late", "Food")], evaluated: 1)
  expect sorter.wake_time() is none

  expect explanation?.reason == :won_by(overdue())
  expect kept.rules() == [overdue(), food()]
  expect kept.bucket_of("C") == "Late" and kept.wake_time() == 1021
}

test "a sorter can be built again from what it shows of itself" {
  var sorter = mailbox()
  sorter.apply(:pin("memo", "Done"))
  sorter.apply(:remove_item("order"))
  expect sorter.all_keys().sorted() == ["memo", "note", "photos", "slides"]
  expect sorter.pin_of("memo") == "Done" and sorter.pin_of(each("note", "order")) is none

  var restored = Sorter<Text>.new(sorter.fallback(), sorter.rules())
  for key in sorter.all_keys() {
    restored.apply(:put_item(key, sorter.fields_of(key) else panic("a listed key has an item")))
    if sorter.pin_of(key) is some(bucket) { restored.apply(:pin(key, bucket)) }
    expect restored.explain(key) == sorter.explain(key)
  }

  expect restored.counts() == sorter.counts()
}
