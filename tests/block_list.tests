// Explains mail beside a long list of blocked addresses.

import buckets { Test, must }
import tasks { Limits }
import ./support/bulk_mail { blocked, inbox, spam }

test "mail is explained quickly, and with the whole of the list" {
  mail = inbox([spam()], 7000)
  expect mail.counts()["Spam"] == 1000

  unread = tasks.isolated(Limits { cpu: :total(100ms) }, () => {
    mail.all_keys().count(key => mail.explain(key)?.mentions("read") == false)
  })

  expect unread == 7000
  expect mail.explain(0)?.reason == :won_by(spam())
  [rejection] = (try mail.explain(1)).rejections else panic("one rule turned it down")
  expect rejection.rule == "spam"
  expect rejection.failed.condition is :one_of(choices) and choices == blocked()
}

test "a test can be written in full, and its condition read back" {
  test = Test { field: "size", condition: Frozen.of(:at_least(100)) }
  expect test == must("size", :at_least(100)) and test.condition.value == :at_least(100)
}
