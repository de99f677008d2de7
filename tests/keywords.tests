// A news desk, whose rules look for tickers in headlines.

import buckets { Change, Condition, Fields, Rule, Sorter, must }
import tasks { Limits }

// AAA, AAB, AAC and so on.
fn ticker(number: Int) -> Text {
  var letters = ""
  for place in [676, 26, 1] { letters.push_char(Char(u8(65 + number / place % 26))) }
  letters
}

fn story(number: Int) -> Fields {
  Map.of_pairs([("headline", :text("Shares of {ticker(7 * number)} rise after a strong quarter"))])
}

fn watch(number: Int) -> Rule {
  name = ticker(number)
  Rule { name, bucket: name, tests: [must("headline", :contains(name))] }
}

test "keyword rules are added to 1,000 headlines as quickly as to 1,024" {
  set_time_limit(120s)
  (count, unmatched) = each((1000, 857), (1024, 881))
  left = tasks.isolated(Limits { cpu: :total(3s) }, () => {
    var news = Sorter<Int>.new("Other")
    for key in 0..count { news.apply(:put_item(key, story(key))) }
    for number in 0..1000 { news.apply(:add_rule(watch(number), :last)) }
    news.items_in("Other").size
  })

  expect left == unmatched
}

// The ways that a rule can look for a keyword. No headline has any of these.
type Search = short_part | long_part | prefix | whole

fn search_for(search: Search, number: Int) -> Rule {
  word = ticker(number).lower_ascii() + "!"
  condition: Condition = match search {
    :short_part => :contains(ticker(7 * number + 1))
    :long_part => :contains("Shares of {word}")
    :prefix => :starts_with(word)
    :whole => :equals(:text(word))
  }

  Rule { ..watch(number), tests: [must("headline", condition)] }
}

// It has had some different headlines, and now has some items, which repeat them if need be.
fn news_desk(take rules: List<Rule>, headlines: Int, items: Int) -> Sorter<Int> {
  var news = Sorter<Int>.new("Other", rules)
  for key in 0..max(headlines, items) { news.apply(:put_item(key, story(key % headlines))) }
  for key in items..headlines { news.apply(:remove_item(key)) }
  news
}

test "no edit of the rules is much slower for fewer items or values, and nor is the next put" {
  set_time_limit(120s)
  search = each(Search.all)
  rest = Rule { name: "rest", bucket: "Rest", tests: [] }
  rules = List.filled_by(300, number => search_for(search, number)) + [rest]
  (headlines, items) =
    each((1024, 1024), (1023, 1023), (500, 500), (1000, 0), (1000, 10), (1000, 3000), (100, 1600))
  news = news_desk(rules, headlines, items)
  changes: List<Change<Int>> = [
    :add_rule(search_for(search, 300), :first),
    :move_rule("AAA", :before("rest")),
    :replace_rule(Rule { ..search_for(search, 301), name: "AAB" }),
    :remove_rule("AAC"),
    :close_bucket("Rest"),
    :set_rules(rules),
  ]

  size = tasks.isolated(Limits { cpu: :total(40ms) }, () => {
    var revised = copy news
    for change in changes {
      revised.apply(change)
      revised.apply(:put_item(-1, story(0)))
      revised.apply(:remove_item(-1))
    }

    revised.size()
  })

  expect size == items
}
