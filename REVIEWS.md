# Reviews

## 2027-01-08, at 9186f84
I found one bug, which is about time. I saw no wrong bucket, move, count or explanation, and no panic.

### Bug: `explain` takes minutes over a mailbox that has a long `:one_of`
**Input.** A block list of 20,000 addresses, as in tests/costs.tests, and a million mails. Ask once for each mail whether its evidence mentions a field. An export of every item's reason makes the same calls.

```stet
import local/buckets { Rule, Sorter, Value, must }

fn address(number: Int) -> Value { :text("user{number}@example.org") }

fn main() {
  blocked = List.filled_by(20_000, at => address(7 * at))
  spam = Rule { name: "spam", bucket: "Spam", tests: [must("from", :one_of(blocked))] }
  var mail = Sorter<Int>.new("Inbox", [spam])
  for key in 0..1_000_000 { mail.apply(:put_item(key, Map.of_pairs([("from", address(key))]))) }

  var count = 0
  for key in 0..1_000_000 {
    if mail.explain(key)?.mentions("read") == false { count += 1 }
  }

  Console.print("{count}")
}
```

**The right answer** is 1000000, in about a second. `explain` only reads what's remembered, which here is one rule or one failed test. README.md allows a long `:one_of`, and gives its cost as one lookup for an item, and some work at each edit of the rules. It names no cost for each explanation.

**What it did.** The count was right, but the loop of `explain` took **437 s** in an optimized build, where sorting the same mails from scratch took 0.4 s. With one address on the list, the loop takes 0.2 s. To see it quickly, use 10,000 mails, which take 3.5 s.

### For the owner to decide
These are written down in README.md or NOTES.md, so I don't count them as bugs, but each could hurt a user.
- **A closed bucket stays on the screen if it has pins.** Pin an item to Late and close Late. It's still in `counts()` and lists the item, and closing it again is refused with "no rule sends items to Late". TICKET.md says that it's gone from the counts. This is the open question in NOTES.md.
- **Editing a rule about time does work for the other buckets' items.** With a million items and 2,000 such rules, closing an empty bucket whose one rule is first and tests an age took 4.8 s, and reported no evaluations. With 200 rules it took 0.5 s. If that rule tests no age, those are 53 ms and 5 ms.
- **README.md's "a millisecond or two" for an edit of the rules grows with the rules.** With a million items and 5,000 rules, closing an empty bucket whose rule is first took 60 ms.
- **`test.passes(fields)` goes by a clock of 0.** At clock 1000, a ticket opened at 700 wins a rule of `:age_at_least(240)`, yet that call says that it fails the test. Nothing warns a caller who leaves the clock out.
- **A number that's given as text has no age.** A ticket whose `opened` is `:text("700")` never turns late, and nothing refuses it.

### What I tried
- About 320,000 random changes of every kind in an optimized build, against a model of my own. After each I compared the preview, moves, buckets, lists and counts, and one explanation. They had up to 66,000 items, 200 rules, 400 tests in a rule and 50 fields, with repeated tests, empty, repetitive and non-ASCII texts, and numbers and clocks at both ends of the range. Some set the clock to the wake time, after a preview of the moment before.
- Times and memory, changing one thing at a time: 5,000 rules reversed over a million items, 100,000 buckets of pins, a needle of 100 KB in a repetitive text of 1 MB, an item of 100,000 fields, and 20 million items passing through a queue of 1,000.
- As an importer: saving a sorter as JSON and loading it, editing a copy, and a variant as the key. That program releases, and slow/importer.sh passes.
- Two bad indexes planted in a copy, one of them in generic code. `stet prove` refused both.
