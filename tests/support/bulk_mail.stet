// Any amount of mail, each from an address of its own.

import buckets { Condition, Fields, Rule, Sorter, Value, must, must_not }

pub fn address(number: Int) -> Value { :text("user{number}@example.org") }

pub fn mail(key: Int) -> Fields { Map.of_pairs([("from", address(key))]) }

pub fn inbox(take rules: List<Rule>, count: Int) -> Sorter<Int> {
  var sorter = Sorter<Int>.new("Inbox", rules)
  for key in 0..count { sorter.apply(:put_item(key, mail(key))) }
  sorter
}

// The senders of every seventh mail, up to 20,000 of them.
pub fn blocked() -> List<Value> { List.filled_by(20_000, at => address(7 * at)) }

pub fn spam() -> Rule {
  Rule { name: "spam", bucket: "Spam", tests: [must("from", :one_of(blocked()))] }
}

// Each kind of condition that can be large. None of these is true of a mail.
pub fn large_conditions(size: Size) -> List<Condition> {
  text = "user".repeat(size)
  [
    :one_of(List.filled_by(size, at => address(-1 - at))),
    :one_of(List.filled_by(size, at => :number(at))),
    :equals(:text(text)),
    :equals(:tags(List.filled(size, "user"))),
    :contains(text),
    :starts_with(text),
    :ends_with(text),
    :has_tag(text),
  ]
}

// Every mail passes all of its tests.
pub fn not_from_domains(count: Size) -> Rule {
  tests = List.filled_by(count, at => must_not("from", :ends_with("@spam{at}.example")))
  Rule { name: "rule", bucket: "Won", tests }
}

// Each mail was sent at the time that's its key.
pub fn dated_inbox(take rules: List<Rule>, count: Int) -> Sorter<Int> {
  var sorter = Sorter<Int>.new("Inbox", rules)
  for key in 0..count {
    sorter.apply(:put_item(key, Map.of_pairs([("from", address(key)), ("sent", :number(key))])))
  }

  sorter
}
