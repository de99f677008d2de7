// A news desk, whose rules look for tickers in headlines.

import buckets { Fields, Rule, Sorter, must }
import tasks { Limits }

// AAA, AAB, AAC and so on.
fn ticker(number: Int) -> Text {
  var letters = ""
  for place in [676, 26, 1] { letters.push_char(Char(u8(65 + number / place % 26))) }
  letters
}

fn story(number: Int) -> Fields {
  Map.of_pairs([("headline", :text("Shares of {ticker(7 * number)} rise after a strong quarter"))])
}

fn watch(number: Int) -> Rule {
  name = ticker(number)
  Rule { name, bucket: name, tests: [must("headline", :contains(name))] }
}

test "keyword rules are added to 1,000 headlines as quickly as to 1,024" {
  set_time_limit(120s)
  (count, unmatched) = each((1000, 857), (1024, 881))
  left = tasks.isolated(Limits { cpu: :total(3s) }, () => {
    var news = Sorter<Int>.new("Other")
    for key in 0..count { news.apply(:put_item(key, story(key))) }
    for number in 0..1000 { news.apply(:add_rule(watch(number), :last)) }
    news.items_in("Other").size
  })

  expect left == unmatched
}
