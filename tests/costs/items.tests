// Limits the work and the memory that an item takes as it meets the rules.

import buckets { Rule, Sorter, Value, must, must_not }
import tasks { Limits }
import ../support/bulk_mail {
  address, dated_inbox, inbox, large_conditions, mail, not_from_domains, spam,
}

test "an edit of one item does no work for the others" {
  left = tasks.isolated(Limits { cpu: :total(1s) }, () => {
    var sorter = inbox([not_from_domains(1)], 20_000)
    for key in 0..20_000 {
      sorter.apply(:set_field(key, "from", address(-key)))
      sorter.apply(:pin(key, "Held"))
      sorter.apply(:unpin(key))
      sorter.apply(:clear_field(key, "from"))
      sorter.apply(:put_item(key, mail(key)))
      _ = sorter.preview(:set_field(key, "from", address(-key)))
      sorter.apply(:remove_item(key))
    }

    sorter.size()
  })

  expect left == 0
}

test "mail isn't compared with every address on a long list" {
  rule = spam()
  is_rule_first = each(true, false)
  caught = tasks.isolated(limits: Limits { cpu: :total(200ms) }, () => {
    var sorter = Sorter<Int>.new("Inbox", if is_rule_first { [rule] } else { [] })
    for key in 0..3500 { sorter.apply(:put_item(key, mail(key))) }
    sorter.apply(:set_rules([rule]))
    sorter.items_in("Spam").sorted()
  })

  expect caught == List.filled_by(500, at => 7 * at)
}

test "a test of age doesn't keep its field's long list of choices from being looked up" {
  choices = List.filled_by(20_000, at => Value.number(-1 - at))
  tests = [must_not("sent", :one_of(choices)), must("sent", :age_at_most(0))]
  won = tasks.isolated(Limits { cpu: :total(100ms) }, () => {
    dated_inbox([Rule { name: "rule", bucket: "Won", tests }], 3000).counts()["Won"]
  })

  expect won == 3000
}

// The ways that items can come to meet a rule.
type Meeting =
  | items_added
  | items_edited
  | rule_added
  | rule_added_on_rare_field
  | rule_replaced
  | rule_raised
  | rule_uncovered

// Returns how many of some mails the rule wins.
fn meet(meeting: Meeting, rule: Rule, count: Int) -> Int {
  cover = Rule { name: "cover", bucket: "Inbox", tests: [] }
  var sorter = Sorter<Int>.new("Inbox", match meeting {
    :items_added | :items_edited => [rule]
    :rule_added | :rule_added_on_rare_field => []
    :rule_replaced => [Rule { ..rule, tests: [must("to", :exists)] }]
    :rule_raised | :rule_uncovered => [cover, rule]
  })

  // The first fields that a sorter sees take all of its columns.
  if meeting == :rule_added_on_rare_field {
    sorter.apply(:put_item(0, Map.of_pairs(List.filled_by(40, at => ("{at}", :flag(true))))))
  }

  for key in 0..count {
    sorter.apply(:put_item(key, if meeting == :items_edited { Map() } else { mail(key) }))
  }

  match meeting {
    :items_added => {}
    :items_edited => {
      for key in 0..count { sorter.apply(:set_field(key, "from", address(key))) }
    }
    :rule_added | :rule_added_on_rare_field => sorter.apply(:add_rule(rule, :first))
    :rule_replaced => sorter.apply(:replace_rule(rule))
    :rule_raised => sorter.apply(:move_rule(rule.name, :first))
    :rule_uncovered => sorter.apply(:remove_rule(cover.name))
  }

  sorter.counts()[rule.bucket]
}

test "a large condition is paid for once, and not for each item" {
  condition = each(large_conditions(5000))
  rule = Rule { name: "rule", bucket: "Won", tests: [must_not("from", condition)] }
  meeting = each(Meeting.all)
  expect tasks.isolated(limits: Limits { cpu: :total(100ms) }, () => meet(meeting, rule, 3000))
    == 3000
}

// A mail takes up to 600 bytes with its move, whatever the rule. This allows four bits a test.
test "an item takes a few bits for each test of a rule, however it meets it" {
  (mail_count, test_count) = (4000, each(1, 10, 30, 60, 200, 1000))
  (meeting, rule) = (each(Meeting.all), not_from_domains(test_count))
  limits = Limits { memory: mail_count * (600 + test_count / 2) }
  expect tasks.isolated(limits, () => meet(meeting, rule, mail_count)) == mail_count
}
