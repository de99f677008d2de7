// Limits the work and the memory that an edit of the rules takes, including closing a bucket.

import buckets { Change, Condition, Rule, Test, must, must_not }
import tasks { Limits }
import ../support/bulk_mail { address, inbox, not_from_domains }
import ../support/news { news_desk, story, ticker, watch, watch_tickers }

test "previewing a rule of many tests takes little more memory than its evidence" {
  (sorter, rule) = (inbox([], 10_000), not_from_domains(1000))
  moved = tasks.isolated(
    limits: Limits { memory: 8 << 20 },
    () => sorter.preview(:add_rule(rule, :first)).moves.size,
  )

  expect moved == 10_000
}

test "adding a test to a long rule doesn't compare each of its tests with every other" {
  (sorter, longer) = (inbox([not_from_domains(5000)], 10), not_from_domains(5001))
  outcome =
    tasks.isolated(Limits { cpu: :total(100ms) }, () => sorter.preview(:replace_rule(longer)))
  expect outcome.moves.is_empty() and outcome.rules_evaluated == 10
}

// The ways that a list of tests, choices or rules can be edited.
type ListEdit = kept | grown | shrunk | reversed | doubled | all_new

fn edited(numbers: [Int], how: ListEdit) -> List<Int> {
  match how {
    :kept => numbers
    :grown => numbers + [-1]
    :shrunk => numbers[1..]
    :reversed => numbers.reversed()
    :doubled => numbers + numbers
    :all_new => numbers.map(number => -1 - number)
  }
}

// The ways that rules can be large.
type Bulk = many_tests | many_fields | many_choices | many_rules

fn bulky_rules(bulk: Bulk, numbers: [Int]) -> List<Rule> {
  tests: List<Test> = match bulk {
    :many_tests | :many_rules => numbers.map(number => must("from", :contains("spam{number}")))
    :many_fields => numbers.map(number => must_not("field {number}", :exists))
    :many_choices => [must("from", :one_of(numbers.map(address)))]
  }

  if bulk != :many_rules { return [Rule { name: "rule", bucket: "Won", tests }] }
  List.filled_by(tests.size, at => Rule { name: "rule {at}", bucket: "Won", tests: [tests[at]] })
}

test "an edit of large rules takes time in proportion to their size" {
  (bulk, numbers) = (each(Bulk.all), List.filled_by(5000, number => number))
  sorter = inbox(bulky_rules(bulk, numbers), 10)
  rules = bulky_rules(bulk, edited(numbers, each(ListEdit.all)))
  counts = tasks.isolated(Limits { cpu: :total(100ms) }, () => {
    var revised = copy sorter
    revised.apply(:set_rules(rules))
    revised.counts()
  })

  expect counts == inbox(rules, 10).counts()
}

// The claims are about the count that's reported, so they'd let an edit route every item again.
test "planning an edit of the rules routes none of the items that it can't affect" {
  many = Rule { name: "many", bucket: "Many", tests: [must_not("from", :starts_with("user999"))] }
  few = Rule { name: "few", bucket: "Few", tests: [must("from", :contains("9@"))] }
  rest = Rule { name: "rest", bucket: "Rest", tests: [] }
  sorter = inbox([many, few, rest], 20_000)
  edits: List<(Change<Int>, Int)> = [
    (:add_rule(Rule { ..rest, name: "new", bucket: "New" }, :after("many")), 11),
    (:move_rule("rest", :before("few")), 2),
    (:replace_rule(Rule { ..few, tests: [] }), 9),
    (:replace_rule(Rule { ..few, tests: few.tests + [must("to", :exists)] }), 2),
    (:replace_rule(Rule { ..few, bucket: "Other" }), 2),
    (:remove_rule("few"), 2),
    (:set_rules([many]), 11),
    (:close_bucket("Few"), 2),
  ]

  (change, moved) = each(edits)

  // This is enough to read each item's winner, and not to route it.
  limits = Limits { memory: 4 * sorter.size(), cpu: :total(2ms) }
  expect tasks.isolated(limits, () => sorter.preview(change).moves.size) == moved
}

test "closing a bucket routes none of the items that its rules turned down" {
  var rules = List<Rule>()
  for key in 0..6 {
    bucket = if key % 2 == 0 { "Even" } else { "Odd" }
    rules.push(Rule { name: "rule {key}", bucket, tests: [must("from", :equals(address(key)))] })
  }

  sorter = inbox(rules, 20_000)
  limits = Limits { memory: 4 * sorter.size(), cpu: :total(2ms) }
  expect tasks.isolated(limits, () => sorter.preview(:close_bucket("Even")).moves.size) == 3
}

test "closing a bucket of many rules takes time in proportion to their number" {
  var rules = bulky_rules(:many_rules, List.filled_by(5000, number => number))
  for position in 0..rules.size by 2 { rules[position].bucket = "Closed" }
  sorter = inbox(rules, 10)
  left = tasks.isolated(Limits { cpu: :total(100ms) }, () => {
    var revised = copy sorter
    revised.apply(:close_bucket("Closed"))
    revised.rules().size
  })

  expect left == 2500
}

test "keyword rules are added to 1,000 headlines as quickly as to 1,024" {
  set_time_limit(120s)
  (count, unmatched) = each((1000, 857), (1024, 881))
  left = tasks.isolated(Limits { cpu: :total(3s) }, () => {
    var news = news_desk([], count, count)
    watch_tickers(edit news, 1000)
  })

  expect left == unmatched
}

// The ways that a rule can look for a keyword. No headline has any of these.
type Search = short_part | long_part | prefix | whole

fn search_for(search: Search, number: Int) -> Rule {
  word = ticker(number).lower_ascii() + "!"
  condition: Condition = match search {
    :short_part => :contains(ticker(7 * number + 1))
    :long_part => :contains("Shares of {word}")
    :prefix => :starts_with(word)
    :whole => :equals(:text(word))
  }

  Rule { ..watch(number), tests: [must("headline", condition)] }
}

test "no edit of the rules is much slower for fewer items or values, and nor is the next put" {
  set_time_limit(120s)
  search = each(Search.all)
  rest = Rule { name: "rest", bucket: "Rest", tests: [] }
  rules = List.filled_by(300, number => search_for(search, number)) + [rest]
  (headlines, items) =
    each((1024, 1024), (1023, 1023), (500, 500), (1000, 0), (1000, 10), (1000, 3000), (100, 1600))
  news = news_desk(rules, headlines, items)
  changes: List<Change<Int>> = [
    :add_rule(search_for(search, 300), :first),
    :move_rule("AAA", :before("rest")),
    :replace_rule(Rule { ..search_for(search, 301), name: "AAB" }),
    :remove_rule("AAC"),
    :close_bucket("Rest"),
    :set_rules(rules),
  ]

  size = tasks.isolated(Limits { cpu: :total(40ms) }, () => {
    var revised = copy news
    for change in changes {
      revised.apply(change)
      revised.apply(:put_item(-1, story(0)))
      revised.apply(:remove_item(-1))
    }

    revised.size()
  })

  expect size == items
}
