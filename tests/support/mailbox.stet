// A small mailbox, which the tests of items, rules and pins edit.

import buckets { Fields, Rule, Sorter, must }

pub fn mail(from: Str, size: Int, is_read: Bool = false) -> Fields {
  Map.of_pairs([("from", :text(from)), ("size", :number(size)), ("read", :flag(is_read))])
}

pub fn urgent() -> Rule {
  Rule {
    name: "urgent",
    bucket: "Urgent",
    tests: [must("from", :starts_with("boss@")), must("read", :equals(:flag(false)))],
  }
}

pub fn work() -> Rule {
  Rule { name: "work", bucket: "Work", tests: [must("from", :ends_with("@work.example"))] }
}

pub fn large() -> Rule {
  Rule { name: "large", bucket: "Large", tests: [must("size", :at_least(100))] }
}

// Its items are in Urgent, Work, Work, Large and Inbox.
pub fn mailbox() -> Sorter<Text> {
  var sorter = Sorter<Text>.new("Inbox", [urgent(), work(), large()])
  sorter.apply(:put_item("order", mail("boss@work.example", 1)))
  sorter.apply(:put_item("memo", mail("boss@work.example", 2, is_read: true)))
  sorter.apply(:put_item("slides", mail("ann@work.example", 500)))
  sorter.apply(:put_item("photos", mail("mum@home.example", 900)))
  sorter.apply(:put_item("note", mail("mum@home.example", 3)))
  sorter
}
