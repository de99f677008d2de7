// Limits the work that changes really do, whatever they report. A test measures time by counting
// steps, so these limits don't depend on the machine.

import buckets { Fields, Rule, Sorter, Value, must }
import tasks { Limits }

fn address(number: Int) -> Value { :text("user{number}@example.org") }

fn mail(key: Int) -> Fields { Map.of_pairs([("from", address(key))]) }

test "mail isn't compared with every address on a long list" {
  blocked = List.filled_by(20_000, at => address(7 * at))
  spam = Rule { name: "spam", bucket: "Spam", tests: [must("from", :one_of(blocked))] }
  is_rule_first = each(true, false)
  caught = tasks.isolated(limits: Limits { cpu: :total(200ms) }, () => {
    var sorter = Sorter<Int>.new("Inbox", if is_rule_first { [spam] } else { [] })
    for key in 0..3500 { sorter.apply(:put_item(key, mail(key))) }
    sorter.apply(:set_rules([spam]))
    sorter.items_in("Spam").sorted()
  })

  expect caught == List.filled_by(500, at => 7 * at)
}
