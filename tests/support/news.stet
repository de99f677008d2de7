// A news desk, whose rules look for tickers in headlines.

import buckets { Fields, Rule, Sorter, must }

// AAA, AAB, AAC and so on.
pub fn ticker(number: Int) -> Text {
  var letters = ""
  for place in [676, 26, 1] { letters.push_char(Char(u8(65 + number / place % 26))) }
  letters
}

pub fn story(number: Int) -> Fields {
  Map.of_pairs([("headline", :text("Shares of {ticker(7 * number)} rise after a strong quarter"))])
}

pub fn watch(number: Int) -> Rule {
  name = ticker(number)
  Rule { name, bucket: name, tests: [must("headline", :contains(name))] }
}

// It has had some different headlines, and now has some items, which repeat them if need be.
pub fn news_desk(take rules: List<Rule>, headlines: Int, items: Int) -> Sorter<Int> {
  var news = Sorter<Int>.new("Other", rules)
  for key in 0..max(headlines, items) { news.apply(:put_item(key, story(key % headlines))) }
  for key in items..headlines { news.apply(:remove_item(key)) }
  news
}

// Adds the rules one by one, and returns how many items none of them wins.
pub fn watch_tickers(edit news: Sorter<Int>, count: Int) -> Int {
  for number in 0..count { news.apply(:add_rule(watch(number), :last)) }
  news.items_in("Other").size
}
