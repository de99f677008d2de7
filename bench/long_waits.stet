// Times some loads that are easily made slow, at their full sizes. It fails if one gives a wrong
// answer, or takes much longer than a like load that it's compared with.

import buckets { Outcome, Rule, Sorter, Test, Value, must }
import ./timer { time_within }

// AAA, AAB, AAC and so on.
fn ticker(number: Int) -> Text {
  var letters = ""
  for place in [676, 26, 1] { letters.push_char(Char(u8(65 + number / place % 26))) }
  letters
}

// Returns how many of the headlines that are kept no rule wins.
fn watch_tickers(headlines: Int, kept: Int) -> Int {
  var news = Sorter<Int>.new("Other")
  for key in 0..headlines {
    headline = "Shares of {ticker(7 * key)} rise after a strong quarter"
    news.apply(:put_item(key, Map.of_pairs([("headline", :text(headline))])))
  }

  for key in kept..headlines { news.apply(:remove_item(key)) }
  for number in 0..5000 {
    name = ticker(number)
    rule = Rule { name, bucket: name, tests: [must("headline", :contains(name))] }
    news.apply(:add_rule(rule, :last))
  }

  news.items_in("Other").size
}

fn time_keywords() {
  limit = 4 * time_within("add 5,000 keywords to 1,024 headlines", forever, () => {
    watch_tickers(1024, 1024) == 309
  })

  time_within("to 1,000", limit, () => watch_tickers(1000, 1000) == 285)
  time_within("to none, once 1,000 were removed", limit, () => watch_tickers(1000, 0) == 0)
}

fn address(number: Int) -> Value { :text("user{number}@example.org") }

fn time_explanations() {
  blocked = List.filled_by(20_000, at => address(7 * at))
  spam = Rule { name: "spam", bucket: "Spam", tests: [must("from", :one_of(blocked))] }
  var mail = Sorter<Int>.new("Inbox", [spam])
  putting = time_within("put in a million mails, beside 20,000 addresses", forever, () => {
    for key in 0..1_000_000 {
      mail.apply(:put_item(key, Map.of_pairs([("from", address(key))])))
    }

    mail.counts()["Spam"] == 20_000
  })

  time_within("explain them all", 4 * putting, () => {
    mail.all_keys().all(key => mail.explain(key)?.mentions("read") == false)
  })
}

// Each customer has a rule, "open this long, and theirs".
fn busy_desk(customers: Int, tickets: Int, is_age_first: Bool) -> Sorter<Int> {
  rules = List.filled_by(customers, number => {
    age = must("opened", :age_at_least(60 * (1 + number % 72)))
    theirs = must("customer", :equals(:number(number)))
    tests: List<Test> = if is_age_first { [age, theirs] } else { [theirs, age] }
    Rule { name: "{number}", bucket: "{number}", tests }
  })

  var desk = Sorter<Int>.new("Triage", rules)
  for key in 0..tickets {
    (customer, opened) = (key % customers, -(key % 59))
    desk.apply(:put_item(key, Map.of_pairs([
      ("customer", :number(customer)),
      ("opened", :number(opened)),
    ])))
  }

  desk
}

fn follow_wake_time(is_age_first: Bool) -> Bool {
  var desk = busy_desk(1000, 20_000, is_age_first), steps = 0, moves = 0, evaluations = 0
  while desk.wake_time() is some(clock) {
    step = desk.apply(:set_clock(clock))
    steps += 1
    moves += step.moves.size
    evaluations += step.rules_evaluated
  }

  (steps, desk.clock(), moves, evaluations) == (4248, 4320, 20_000, 20_000)
}

// These times are short and uneven, so the evaluations are what's checked.
fn time_wakes() {
  time_within(
    "follow 20,000 tickets under 1,000 customers' rules",
    forever,
    () => follow_wake_time(false),
  )
  time_within("with the age first", forever, () => follow_wake_time(true))
}

// Loading takes a ticket down all of the rules, so an edit that reads its evidence is far quicker.
fn time_one_more_rule(is_age_first: Bool) {
  var desk = Sorter<Int>.new("Triage")
  label = "put in a million under 2,000, the {if is_age_first { "age" } else { "customer" }} first"
  limit = time_within(label, forever, () => {
    desk = busy_desk(2000, 1_000_000, is_age_first)
    desk.wake_time() == 2
  }) / 3

  ancient = Rule {
    name: "ancient",
    bucket: "Ancient",
    tests: [must("opened", :age_at_least(100_000))],
  }

  time_within("add one more rule about time", limit, () => {
    desk.apply(:add_rule(ancient, :first)) == Outcome { moves: [], rules_evaluated: 1_000_000 }
      and desk.wake_time() == 2
  })

  time_within("close its bucket", limit, () => {
    desk.apply(:close_bucket("Ancient")) == Outcome { moves: [], rules_evaluated: 0 }
      and desk.wake_time() == 2
  })
}

fn main() {
  time_keywords()
  time_explanations()
  time_wakes()
  for is_age_first in [false, true] { time_one_more_rule(is_age_first) }
}
