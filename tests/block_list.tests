// Explains mail beside a long list of blocked addresses.

import buckets { Rule, Sorter, Test, Value, must }
import tasks { Limits }

fn address(number: Int) -> Value { :text("user{number}@example.org") }

test "mail is explained quickly, and with the whole of the list" {
  blocked = List.filled_by(20_000, at => address(7 * at))
  spam = Rule { name: "spam", bucket: "Spam", tests: [must("from", :one_of(blocked))] }
  var mail = Sorter<Int>.new("Inbox", [spam])
  for key in 0..7000 {
    mail.apply(:put_item(key, Map.of_pairs([("from", address(key))])))
  }

  expect mail.counts()["Spam"] == 1000

  unread = tasks.isolated(Limits { cpu: :total(100ms) }, () => {
    mail.all_keys().count(key => mail.explain(key)?.mentions("read") == false)
  })

  expect unread == 7000
  expect mail.explain(0)?.reason == :won_by(spam)
  [rejection] = (try mail.explain(1)).rejections else panic("one rule turned it down")
  expect rejection.rule == "spam"
  expect rejection.failed.condition is :one_of(choices) and choices == blocked
}

test "a test can be written in full, and its condition read back" {
  test = Test { field: "size", condition: Frozen.of(:at_least(100)) }
  expect test == must("size", :at_least(100)) and test.condition.value == :at_least(100)
}
