// A news desk, whose rules look for tickers in headlines.

import buckets { Change, Condition, Rule, must }
import tasks { Limits }
import ./support/news { news_desk, story, ticker, watch, watch_tickers }

test "keyword rules are added to 1,000 headlines as quickly as to 1,024" {
  set_time_limit(120s)
  (count, unmatched) = each((1000, 857), (1024, 881))
  left = tasks.isolated(Limits { cpu: :total(3s) }, () => {
    var news = news_desk([], count, count)
    watch_tickers(edit news, 1000)
  })

  expect left == unmatched
}

// The ways that a rule can look for a keyword. No headline has any of these.
type Search = short_part | long_part | prefix | whole

fn search_for(search: Search, number: Int) -> Rule {
  word = ticker(number).lower_ascii() + "!"
  condition: Condition = match search {
    :short_part => :contains(ticker(7 * number + 1))
    :long_part => :contains("Shares of {word}")
    :prefix => :starts_with(word)
    :whole => :equals(:text(word))
  }

  Rule { ..watch(number), tests: [must("headline", condition)] }
}

test "no edit of the rules is much slower for fewer items or values, and nor is the next put" {
  set_time_limit(120s)
  search = each(Search.all)
  rest = Rule { name: "rest", bucket: "Rest", tests: [] }
  rules = List.filled_by(300, number => search_for(search, number)) + [rest]
  (headlines, items) =
    each((1024, 1024), (1023, 1023), (500, 500), (1000, 0), (1000, 10), (1000, 3000), (100, 1600))
  news = news_desk(rules, headlines, items)
  changes: List<Change<Int>> = [
    :add_rule(search_for(search, 300), :first),
    :move_rule("AAA", :before("rest")),
    :replace_rule(Rule { ..search_for(search, 301), name: "AAB" }),
    :remove_rule("AAC"),
    :close_bucket("Rest"),
    :set_rules(rules),
  ]

  size = tasks.isolated(Limits { cpu: :total(40ms) }, () => {
    var revised = copy news
    for change in changes {
      revised.apply(change)
      revised.apply(:put_item(-1, story(0)))
      revised.apply(:remove_item(-1))
    }

    revised.size()
  })

  expect size == items
}
