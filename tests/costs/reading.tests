// Limits the work and the memory that an explanation takes.

import buckets { Rule, must, must_not }
import tasks { Limits }
import ../support/bulk_mail { inbox, large_conditions, spam }

test "mail is explained quickly beside a long list of blocked addresses" {
  sorter = inbox([spam()], 7000)
  unread = tasks.isolated(Limits { cpu: :total(100ms) }, () => {
    sorter.all_keys().count(key => sorter.explain(key)?.mentions("read") == false)
  })

  expect unread == 7000
}

test "an explanation takes no time or memory for the size of the conditions that it names" {
  condition = each(large_conditions(50_000))
  sorter = inbox(
    [
      Rule { name: "failed", bucket: "Lost", tests: [must("from", condition)] },
      Rule { name: "winner", bucket: "Won", tests: [must_not("from", condition)] },
    ],
    100,
  )

  explained = tasks.isolated(Limits { cpu: :total(5ms), memory: 200_000 }, () => {
    explanations = sorter.all_keys().filter_map(key => sorter.explain(key))
    explanations.count(known => known.mentions("from") and not known.mentions("read"))
  })

  expect explained == 100
}
