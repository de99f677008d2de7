# Reviews

## 2027-01-08, at 9186f84
I found one bug, which is about time. I saw no wrong bucket, move, count or explanation, and no panic.

### Bug: `explain` takes minutes over a mailbox that has a long `:one_of`
**Input.** A block list of 20,000 addresses, as in tests/costs.tests, and a million mails. Ask once for each mail whether its evidence mentions a field. An export of every item's reason makes the same calls.

```stet
import local/buckets { Rule, Sorter, Value, must }

fn address(number: Int) -> Value { :text("user{number}@example.org") }

fn main() {
  blocked = List.filled_by(20_000, at => address(7 * at))
  spam = Rule { name: "spam", bucket: "Spam", tests: [must("from", :one_of(blocked))] }
  var mail = Sorter<Int>.new("Inbox", [spam])
  for key in 0..1_000_000 { mail.apply(:put_item(key, Map.of_pairs([("from", address(key))]))) }

  var count = 0
  for key in 0..1_000_000 {
    if mail.explain(key)?.mentions("read") == false { count += 1 }
  }

  Console.print("{count}")
}
```

**The right answer** is 1000000, in about a second. `explain` only reads what's remembered, which here is one rule or one failed test. README.md allows a long `:one_of`, and gives its cost as one lookup for an item, and some work at each edit of the rules. It names no cost for each explanation.

**What it did.** The count was right, but the loop of `explain` took **437 s** in an optimized build, where sorting the same mails from scratch took 0.4 s. With one address on the list, the loop takes 0.2 s. To see it quickly, use 10,000 mails, which take 3.5 s.

### For the owner to decide
These are written down in README.md or NOTES.md, so I don't count them as bugs, but each could hurt a user.
- **A closed bucket stays on the screen if it has pins.** Pin an item to Late and close Late. It's still in `counts()` and lists the item, and closing it again is refused with "no rule sends items to Late". TICKET.md says that it's gone from the counts. This is the open question in NOTES.md.
- **Editing a rule about time does work for the other buckets' items.** With a million items and 2,000 such rules, closing an empty bucket whose one rule is first and tests an age took 4.8 s, and reported no evaluations. With 200 rules it took 0.5 s. If that rule tests no age, those are 53 ms and 5 ms.
- **README.md's "a millisecond or two" for an edit of the rules grows with the rules.** With a million items and 5,000 rules, closing an empty bucket whose rule is first took 60 ms.
- **`test.passes(fields)` goes by a clock of 0.** At clock 1000, a ticket opened at 700 wins a rule of `:age_at_least(240)`, yet that call says that it fails the test. Nothing warns a caller who leaves the clock out.
- **A number that's given as text has no age.** A ticket whose `opened` is `:text("700")` never turns late, and nothing refuses it.

### What I tried
- About 320,000 random changes of every kind in an optimized build, against a model of my own. After each I compared the preview, moves, buckets, lists and counts, and one explanation. They had up to 66,000 items, 200 rules, 400 tests in a rule and 50 fields, with repeated tests, empty, repetitive and non-ASCII texts, and numbers and clocks at both ends of the range. Some set the clock to the wake time, after a preview of the moment before.
- Times and memory, changing one thing at a time: 5,000 rules reversed over a million items, 100,000 buckets of pins, a needle of 100 KB in a repetitive text of 1 MB, an item of 100,000 fields, and 20 million items passing through a queue of 1,000.
- As an importer: saving a sorter as JSON and loading it, editing a copy, and a variant as the key. That program releases, and slow/importer.sh passes.
- Two bad indexes planted in a copy, one of them in generic code. `stet prove` refused both.

## 2027-01-08, at 1aa19e7
This looked where the review above didn't. I found one more bug, which is also about time. I saw no wrong answer and no panic. The code hasn't changed since that review, so its findings still stand.

### Bug: adding keyword rules takes minutes with 1,000 items, and seconds with 1,024
**Input.** A news desk has 1,000 short headlines. It imports a watch list of 5,000 three-letter tickers, with one `:add_rule` for each.

```stet
import local/buckets { Rule, Sorter, must }

// AAA, AAB, AAC and so on.
fn ticker(number: Int) -> Text {
  var letters = ""
  for place in [676, 26, 1] { letters.push_char(Char(u8(65 + number / place % 26))) }
  letters
}

fn main() {
  var news = Sorter<Int>.new("Other")
  for key in 0..1000 {
    headline = "Shares of {ticker(7 * key)} rise after a strong quarter"
    news.apply(:put_item(key, Map.of_pairs([("headline", :text(headline))])))
  }

  for number in 0..5000 {
    name = ticker(number)
    rule = Rule { name, bucket: name, tests: [must("headline", :contains(name))] }
    news.apply(:add_rule(rule, :last))
  }

  Console.print("{news.items_in("Other").size}")
}
```

**The right answer** is 285, in seconds. README.md says that `:add_rule` rechecks "the items that reach the new rule", which here is one test on at most 1,000 headlines. None of the costs that it gives for an edit of the rules is higher for fewer items.

**What it did.** The count was right, but it took **197 s** in an optimized build. With 1,024 headlines in place of 1,000, it takes 8 s. To see it quickly, use 1,000 rules, which take 8 s, against 0.5 s with 1,024 headlines.
- Closing a bucket is slow too. Closing one that held a single headline reported 1 evaluation, and took as long as a plain loop that sorts every headline from scratch (0.13 s and 0.12 s, on a busy machine). With 1,024 headlines it took 3 ms.
- It's as slow if all 1,000 headlines are removed before the rules are added, so that the sorter is empty.
- Keywords of eight bytes or more, such as "Order 17 ", didn't show it.

### For the owner to decide
README.md or NOTES.md allows each of these, so I don't count them as bugs, but each could hurt a user.
- **The order of a rule's tests can make the clock 80 times slower.** Give each of 1,000 customers a rule of two tests: `customer` equals theirs, and `opened` has an age of at least their limit, which is from 1 to 72 hours. Put in 20,000 tickets, and follow `wake_time()` until all are late. With the customer first, that takes 0.3 s and 20,000 evaluations. With the age first, it takes 25 s and 14.7 million, for the same moves, and about five minutes with 200,000 tickets. README.md says that the first failed test is the one that's remembered, but doesn't tell users to put tests of age last.
- **`counts()` is slow beside many pins to a bucket that no rule names.** With a million items pinned to Done, each call takes 2.2 ms, against under 1 µs once a rule names Done. So a screen that redraws its counts after each of 100,000 edits would spend over three minutes on them.
- **Searching long texts can be 30 to 40 times slower than a plain loop.** Give each of 128 projects a rule that `project` equals theirs and `log` contains their phrase. Putting in 2,000 logs of 100 KB took 1.0 to 1.3 s, where trying the rules in order took 0.03 s.
- **A preview of `:set_field` takes time for the item's other fields.** Beside a text of 1 MB, previewing a change to a flag that no rule tests takes 130 µs. Beside a short text it takes 0.3 µs.
- **A sorter that was once large stays slow.** With 2,000 rules, after a million items were cut to ten, moving a rule still took 33 ms.

### What I tried
- Other targets. About 20,000 random changes, against tests/model.stet, in sorters that were filled, drained and filled again. A native build and a JavaScript build gave the same digest of moves, evaluations, wake times, counts and explanations. So did a tenth of that run under valgrind, which has no AVX-512.
- 300,000 keys of each of 13 kinds, through pins, removals, a step of the clock and a closing. They included i128s, tuples, arrays, lists, Moments, Frozen texts, optionals, long paths that differ only in the middle, and Ints that differ only in their high bits. All gave the same counts, in about a second or less.
- Eight tasks that edit and preview one shared sorter. A screen that was kept only from the returned moves agreed with it at the end.
- Memory, with a million items and 2,000 rules. It took 0.9 GB when filled, and 1.6 GB at its peak, after two jumps of the clock that moved every item and a reversal of the rules.
