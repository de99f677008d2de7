// Any amount of mail, each from an address of its own.

import buckets { Fields, Rule, Sorter, Value, must }

pub fn address(number: Int) -> Value { :text("user{number}@example.org") }

pub fn mail(key: Int) -> Fields { Map.of_pairs([("from", address(key))]) }

pub fn inbox(take rules: List<Rule>, count: Int) -> Sorter<Int> {
  var sorter = Sorter<Int>.new("Inbox", rules)
  for key in 0..count { sorter.apply(:put_item(key, mail(key))) }
  sorter
}

// The senders of every seventh mail, up to 20,000 of them.
pub fn blocked() -> List<Value> { List.filled_by(20_000, at => address(7 * at)) }

pub fn spam() -> Rule {
  Rule { name: "spam", bucket: "Spam", tests: [must("from", :one_of(blocked()))] }
}
