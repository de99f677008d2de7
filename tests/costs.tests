// Limits the work that changes really do, whatever they report. A test measures time by counting
// steps, so these limits don't depend on the machine.

import buckets { Change, Condition, Rule, Sorter, Test, Value, must, must_not }
import tasks { Limits }
import ./support/bulk_mail { address, inbox, mail, spam }

test "mail isn't compared with every address on a long list" {
  rule = spam()
  is_rule_first = each(true, false)
  caught = tasks.isolated(limits: Limits { cpu: :total(200ms) }, () => {
    var sorter = Sorter<Int>.new("Inbox", if is_rule_first { [rule] } else { [] })
    for key in 0..3500 { sorter.apply(:put_item(key, mail(key))) }
    sorter.apply(:set_rules([rule]))
    sorter.items_in("Spam").sorted()
  })

  expect caught == List.filled_by(500, at => 7 * at)
}

// The ways that items can come to meet a rule.
type Meeting =
  | items_added
  | items_edited
  | rule_added
  | rule_added_on_rare_field
  | rule_replaced
  | rule_raised
  | rule_uncovered

// Returns how many of some mails the rule wins.
fn meet(meeting: Meeting, rule: Rule, count: Int) -> Int {
  cover = Rule { name: "cover", bucket: "Inbox", tests: [] }
  var sorter = Sorter<Int>.new("Inbox", match meeting {
    :items_added | :items_edited => [rule]
    :rule_added | :rule_added_on_rare_field => []
    :rule_replaced => [Rule { ..rule, tests: [must("to", :exists)] }]
    :rule_raised | :rule_uncovered => [cover, rule]
  })

  // The first fields that a sorter sees take all of its columns.
  if meeting == :rule_added_on_rare_field {
    sorter.apply(:put_item(0, Map.of_pairs(List.filled_by(40, at => ("{at}", :flag(true))))))
  }

  for key in 0..count {
    sorter.apply(:put_item(key, if meeting == :items_edited { Map() } else { mail(key) }))
  }

  match meeting {
    :items_added => {}
    :items_edited => {
      for key in 0..count { sorter.apply(:set_field(key, "from", address(key))) }
    }
    :rule_added | :rule_added_on_rare_field => sorter.apply(:add_rule(rule, :first))
    :rule_replaced => sorter.apply(:replace_rule(rule))
    :rule_raised => sorter.apply(:move_rule(rule.name, :first))
    :rule_uncovered => sorter.apply(:remove_rule(cover.name))
  }

  sorter.counts()[rule.bucket]
}

// Each kind of condition that can be large. None of these is true of a mail.
fn large_conditions(size: Size) -> List<Condition> {
  text = "user".repeat(size)
  [
    :one_of(List.filled_by(size, at => address(-1 - at))),
    :one_of(List.filled_by(size, at => :number(at))),
    :equals(:text(text)),
    :equals(:tags(List.filled(size, "user"))),
    :contains(text),
    :starts_with(text),
    :ends_with(text),
    :has_tag(text),
  ]
}

test "a large condition is paid for once, and not for each item" {
  condition = each(large_conditions(5000))
  rule = Rule { name: "rule", bucket: "Won", tests: [must_not("from", condition)] }
  meeting = each(Meeting.all)
  expect tasks.isolated(limits: Limits { cpu: :total(100ms) }, () => meet(meeting, rule, 3000))
    == 3000
}

test "an explanation takes no time or memory for the size of the conditions that it names" {
  condition = each(large_conditions(50_000))
  sorter = inbox(
    [
      Rule { name: "failed", bucket: "Lost", tests: [must("from", condition)] },
      Rule { name: "winner", bucket: "Won", tests: [must_not("from", condition)] },
    ],
    100,
  )

  explained = tasks.isolated(Limits { cpu: :total(5ms), memory: 200_000 }, () => {
    explanations = sorter.all_keys().filter_map(key => sorter.explain(key))
    explanations.count(known => known.mentions("from") and not known.mentions("read"))
  })

  expect explained == 100
}

// Every mail passes all of its tests.
fn not_from_domains(count: Size) -> Rule {
  tests = List.filled_by(count, at => must_not("from", :ends_with("@spam{at}.example")))
  Rule { name: "rule", bucket: "Won", tests }
}

test "previewing a rule of many tests takes little more memory than its evidence" {
  (sorter, rule) = (inbox([], 10_000), not_from_domains(1000))
  moved = tasks.isolated(
    limits: Limits { memory: 8 << 20 },
    () => sorter.preview(:add_rule(rule, :first)).moves.size,
  )

  expect moved == 10_000
}

// A mail takes up to 600 bytes with its move, whatever the rule. This allows four bits a test.
test "an item takes a few bits for each test of a rule, however it meets it" {
  (mail_count, test_count) = (4000, each(1, 10, 30, 60, 200, 1000))
  (meeting, rule) = (each(Meeting.all), not_from_domains(test_count))
  limits = Limits { memory: mail_count * (600 + test_count / 2) }
  expect tasks.isolated(limits, () => meet(meeting, rule, mail_count)) == mail_count
}

test "adding a test to a long rule doesn't compare each of its tests with every other" {
  (sorter, longer) = (inbox([not_from_domains(5000)], 10), not_from_domains(5001))
  outcome =
    tasks.isolated(Limits { cpu: :total(100ms) }, () => sorter.preview(:replace_rule(longer)))
  expect outcome.moves.is_empty() and outcome.rules_evaluated == 10
}

// The ways that a list of tests, choices or rules can be edited.
type ListEdit = kept | grown | shrunk | reversed | doubled | all_new

fn edited(numbers: [Int], how: ListEdit) -> List<Int> {
  match how {
    :kept => numbers
    :grown => numbers + [-1]
    :shrunk => numbers[1..]
    :reversed => numbers.reversed()
    :doubled => numbers + numbers
    :all_new => numbers.map(number => -1 - number)
  }
}

// The ways that rules can be large.
type Bulk = many_tests | many_fields | many_choices | many_rules

fn bulky_rules(bulk: Bulk, numbers: [Int]) -> List<Rule> {
  tests: List<Test> = match bulk {
    :many_tests | :many_rules => numbers.map(number => must("from", :contains("spam{number}")))
    :many_fields => numbers.map(number => must_not("field {number}", :exists))
    :many_choices => [must("from", :one_of(numbers.map(address)))]
  }

  if bulk != :many_rules { return [Rule { name: "rule", bucket: "Won", tests }] }
  List.filled_by(tests.size, at => Rule { name: "rule {at}", bucket: "Won", tests: [tests[at]] })
}

test "an edit of large rules takes time in proportion to their size" {
  (bulk, numbers) = (each(Bulk.all), List.filled_by(5000, number => number))
  sorter = inbox(bulky_rules(bulk, numbers), 10)
  rules = bulky_rules(bulk, edited(numbers, each(ListEdit.all)))
  counts = tasks.isolated(Limits { cpu: :total(100ms) }, () => {
    var revised = copy sorter
    revised.apply(:set_rules(rules))
    revised.counts()
  })

  expect counts == inbox(rules, 10).counts()
}

// The claims are about the count that's reported, so they'd let an edit route every item again.
test "planning an edit of the rules routes none of the items that it can't affect" {
  many = Rule { name: "many", bucket: "Many", tests: [must_not("from", :starts_with("user999"))] }
  few = Rule { name: "few", bucket: "Few", tests: [must("from", :contains("9@"))] }
  rest = Rule { name: "rest", bucket: "Rest", tests: [] }
  sorter = inbox([many, few, rest], 20_000)
  edits: List<(Change<Int>, Int)> = [
    (:add_rule(Rule { ..rest, name: "new", bucket: "New" }, :after("many")), 11),
    (:move_rule("rest", :before("few")), 2),
    (:replace_rule(Rule { ..few, tests: [] }), 9),
    (:replace_rule(Rule { ..few, tests: few.tests + [must("to", :exists)] }), 2),
    (:replace_rule(Rule { ..few, bucket: "Other" }), 2),
    (:remove_rule("few"), 2),
    (:set_rules([many]), 11),
    (:close_bucket("Few"), 2),
  ]

  (change, moved) = each(edits)

  // This is enough to read each item's winner, and not to route it.
  limits = Limits { memory: 4 * sorter.size(), cpu: :total(2ms) }
  expect tasks.isolated(limits, () => sorter.preview(change).moves.size) == moved
}

test "closing a bucket routes none of the items that its rules turned down" {
  var rules = List<Rule>()
  for key in 0..6 {
    bucket = if key % 2 == 0 { "Even" } else { "Odd" }
    rules.push(Rule { name: "rule {key}", bucket, tests: [must("from", :equals(address(key)))] })
  }

  sorter = inbox(rules, 20_000)
  limits = Limits { memory: 4 * sorter.size(), cpu: :total(2ms) }
  expect tasks.isolated(limits, () => sorter.preview(:close_bucket("Even")).moves.size) == 3
}

test "closing a bucket of many rules takes time in proportion to their number" {
  var rules = bulky_rules(:many_rules, List.filled_by(5000, number => number))
  for position in 0..rules.size by 2 { rules[position].bucket = "Closed" }
  sorter = inbox(rules, 10)
  left = tasks.isolated(Limits { cpu: :total(100ms) }, () => {
    var revised = copy sorter
    revised.apply(:close_bucket("Closed"))
    revised.rules().size
  })

  expect left == 2500
}

test "an edit of one item does no work for the others" {
  left = tasks.isolated(Limits { cpu: :total(1s) }, () => {
    var sorter = inbox([not_from_domains(1)], 20_000)
    for key in 0..20_000 {
      sorter.apply(:set_field(key, "from", address(-key)))
      sorter.apply(:pin(key, "Held"))
      sorter.apply(:unpin(key))
      sorter.apply(:clear_field(key, "from"))
      sorter.apply(:put_item(key, mail(key)))
      _ = sorter.preview(:set_field(key, "from", address(-key)))
      sorter.apply(:remove_item(key))
    }

    sorter.size()
  })

  expect left == 0
}

fn older_than(age: Int) -> Rule {
  Rule { name: "old", bucket: "Old", tests: [must("sent", :age_at_least(age))] }
}

// Each mail was sent at the time that's its key.
fn dated_inbox(take rules: List<Rule>, count: Int) -> Sorter<Int> {
  var sorter = Sorter<Int>.new("Inbox", rules)
  for key in 0..count {
    sorter.apply(:put_item(key, Map.of_pairs([("from", address(key)), ("sent", :number(key))])))
  }

  sorter
}

test "neither a step of the clock nor the wake time does work for the other items" {
  moved = tasks.isolated(Limits { cpu: :total(1s) }, () => {
    var sorter = dated_inbox([older_than(1)], 20_000), count = 0
    while sorter.wake_time() is some(time) {
      count += sorter.preview(:set_clock(time)).moves.size
      count += sorter.apply(:set_clock(time)).moves.size
    }

    for time in reverse 0..20_000 { count += sorter.apply(:set_clock(time)).moves.size }
    count
  })

  expect moved == 3 * 20_000
}

test "a test of age doesn't keep its field's long list of choices from being looked up" {
  choices = List.filled_by(20_000, at => Value.number(-1 - at))
  tests = [must_not("sent", :one_of(choices)), must("sent", :age_at_most(0))]
  won = tasks.isolated(Limits { cpu: :total(100ms) }, () => {
    dated_inbox([Rule { name: "rule", bucket: "Won", tests }], 3000).counts()["Won"]
  })

  expect won == 3000
}

test "an edit of the rules reads no ages of the items that it can't affect" {
  many = Rule { name: "many", bucket: "Many", tests: [must_not("from", :starts_with("user999"))] }
  few = Rule { name: "few", bucket: "Few", tests: [must("sent", :age_at_most(-9990))] }
  sorter = dated_inbox([older_than(1), many, few], 20_000)
  change: Change<Int> = each(
    :add_rule(Rule { ..few, name: "new" }, :after("many")),
    :replace_rule(Rule { ..few, tests: [must("sent", :age_at_most(-9995))] }),
    :move_rule("few", :after("many")),
    :remove_rule("few"),
    :close_bucket("Few"),
  )

  // This is enough to renumber each item's winner, and not to work out its window.
  wake = tasks.isolated(Limits { cpu: :total(50ms) }, () => {
    var revised = copy sorter
    for _ in 0..20 {
      revised.apply(change)
      revised.apply(:set_rules(sorter.rules()))
    }

    revised.wake_time()
  })

  expect wake == 1
}
