# buckets
Keeps a large collection sorted into buckets by ordered rules, while the items and the rules are edited and time passes. It's for smart folders and work queues.

An item sits in the bucket that it's pinned to, or else in that of the first rule that it matches, or else in a fallback. The package remembers each item's *evidence*: its winning rule, and one failed test for every earlier rule. So an edit rechecks only what it could affect, and returns just the items that changed buckets.

## Using it
Add it to your project with `stet add PATH/TO/THIS/FOLDER local/buckets`. That counts about 220 guards as unproved, because it's the package's claims that prove them. Your first `stet release` proves many of those claims again, which takes about three minutes on four cores.

```stet
import local/buckets { Change, Rule, Sorter, must }

fn main() {
  work = Rule { name: "work", bucket: "Work", tests: [must("from", :ends_with("@work.example"))] }
  var mail = Sorter<Text>.new("Inbox", [work])
  mail.apply(:put_item("memo", Map.of_pairs([("from", :text("ann@work.example"))])))

  // The memo's evidence doesn't mention its size, so this prints 0.
  outcome = mail.apply(:set_field("memo", "size", :number(500)))
  Console.print("{outcome.rules_evaluated}")

  // This prints "memo would go to Large".
  large = Rule { name: "large", bucket: "Large", tests: [must("size", :at_least(100))] }
  add_large: Change<Text> = :add_rule(large, :first)
  for move in mail.preview(add_large).moves {
    Console.print("{move.key} would go to {move.to else "nowhere"}")
  }

  // A pin holds it where it is, so this prints "Work".
  mail.apply(:pin("memo", "Work"))
  mail.apply(add_large)
  Console.print(mail.bucket_of("memo") else "no such item")

  // This prints 240, which is when the note will be stale.
  stale = Rule { name: "stale", bucket: "Stale", tests: [must("sent", :age_at_least(240))] }
  mail.apply(:add_rule(stale, :first))
  mail.apply(:put_item("note", Map.of_pairs([("sent", :number(mail.clock()))])))
  if mail.wake_time() is some(time) {
    Console.print("{time}")
    mail.apply(:set_clock(time))
  }
}
```

demo/main.stet is a longer example, of a support desk.

A key can be a Text, an Int or any other key of a Map that borrows nothing. A field holds a `:text`, a `:number` (an Int), a `:flag` or `:tags`. A rule matches an item that passes all of its tests. Each test is `must(field, condition)` or `must_not(field, condition)`, where the condition is `:exists`, `:equals`, `:one_of`, `:at_least`, `:at_most`, `:contains`, `:starts_with`, `:ends_with`, `:has_tag`, `:age_at_least` or `:age_at_most`. For "or", give two rules the same bucket.

A test's condition is `Frozen`, so an explanation or a copy of a rule shares it, however large it is. `must` and `must_not` see to that. To write a test in full, use `Test { field: "size", condition: Frozen.of(:at_least(100)) }`. A pattern reads straight through it, as in `rejection.failed.condition is :one_of(choices)`, and `test.condition.value` is the `Condition` itself, which `==` needs. A `const` can't hold a `Frozen`, so return fixed rules from a function.

`apply(change)` makes a change and returns its moves. `preview(change)` returns the same, and changes nothing.

| Change | What it rechecks |
|-|-|
| `:put_item(key, fields)`, `:set_field(key, name, value)`, `:clear_field(key, name)` | That item, on the rules whose evidence mentions a changed field, and on any that it newly reaches |
| `:pin(key, bucket)`, `:remove_item(key)` | Nothing |
| `:unpin(key)` | That item |
| `:add_rule(rule, place)` | The items that reach the new rule |
| `:move_rule(name, place)` | Going up, the items of the rules that it passes. Going down, its own |
| `:replace_rule(rule)` | Its own items if it gains a test, and those remembered to fail a test that it loses |
| `:remove_rule(name)` | Its own items |
| `:close_bucket(bucket)` | That bucket's unpinned items, on the rules that remain |
| `:set_rules(rules)` | Whatever the evidence for the rules of the same names doesn't settle |
| `:set_clock(time)` | The items whose evidence it overturns: a test of the winner now fails, or a remembered failed test now passes |

A place is `:first`, `:last`, `:before(name)` or `:after(name)`. A change fails with a `Refusal` if it names an item or a rule that isn't there, would give two rules one name, or would close the fallback (`:closes_fallback`) or another bucket that no rule sends items to (`:no_rule_sends_to`).

`:close_bucket` removes every rule that sends items to a bucket, so its items go wherever the other rules put them, and it's gone from `counts()`. Its name can be used again. **Items that are pinned to it stay,** and it's listed and counted for as long as it has any. To empty it, `:unpin` each key that `items_in(bucket)` still returns.

| To read | Call |
|-|-|
| An item | `bucket_of(key)`, `fields_of(key)`, `pin_of(key)`, and `explain(key)` for its evidence |
| The buckets | `items_in(bucket)`, `counts()` |
| The time | `clock()`, `wake_time()` |
| The rest | `all_keys()`, `size()`, `rules()`, `fallback()` |

Everything is in memory. To save a sorter, save its rules, fields, pins and clock, and put them in a new one later.

### Time
Each sorter has a clock, which is an Int in a unit of your own. It starts at 0, and only `:set_clock` changes it, forward or back by any amount. The package never reads the real time.

A number's *age* is the clock minus that number, so a time in the future has a negative age. "Open for four hours" is `must("opened", :age_at_least(240))` if the clock counts minutes. "Due within the hour" is `must("due", :age_at_least(-60))` with `must("due", :age_at_most(0))`. To try a test on fields of your own, call `test.passes(fields, sorter.clock())`. The clock can't be left out.

When a rule turns an item down, the first failed test that isn't of age is remembered, or the first test of age if only those fail. So it makes no difference where you write a rule's tests of age among its others, and rules read back as you wrote them.

`wake_time()` is the earliest later clock that would overturn some item's evidence, or none if no Int would. Nothing moves before then, though nothing need move then either. Any change may alter it, so ask again after each.

## What it costs
bench/help_desk.stet measured these on four cores, with a million tickets of a dozen fields and 200 rules. The times include making the tickets and reading the answers. The whole run takes 3.7 s, or 5.1 s on one core.

| Work | Time |
|-|-:|
| Add a ticket | 1.7 µs |
| Edit a ticket that isn't in the cache, and read its bucket | 1.1 µs |
| Preview an edit of one rule, and then apply it | 14 ms |
| Read the counts, one explanation, and a queue of 13,000 keys | 0.42 ms |

It peaks at 2.0 GB, of which about 1.8 GB is the tickets' own Maps. For each item, the package adds its key, a bit for each rule and each test, two bytes for each field, and four for the winner. The tests' bits are allocated for up to a thousand items at a time.

An edit of the rules evaluates only the items that it could affect, but it renumbers every item's winner and shifts its evidence, which takes longer the more rules there are. With a million items, closing an empty bucket whose rule is first takes a millisecond or two with 100 rules, 20 ms with 2,000 and 65 ms with 5,000. Edits of the rules and `items_in` use all cores once a sorter is large. Closing a bucket is one such edit, however many rules it removes. `counts` visits no items, except those pinned to a bucket that no rule names.

The rules are compiled into tables, when a sorter is made and at each edit of them. So a sorter of three rules and five items takes 5 µs to make and fill, and with hundreds of rules, each edit of them takes at least 0.1 ms. A long `:one_of` is one lookup for an item, but each choice takes about 200 bytes of table, and 0.2 µs at every edit of the rules. Adding 5,000 `:contains` rules one by one takes about 6 s, whether there are a thousand headlines or none. bench/unusual.stet and bench/long_waits.stet time such loads, and bench/main.stet times each kind of edit.

Some other costs may surprise you:
- All of a field's tests are run together. So putting in logs of 100 KB, under 128 rules of "this project, and contains this phrase", can take 25 times as long as trying the rules in order.
- A preview of a field's edit takes time for the item's other fields: 150 µs beside a text of 1 MB.
- An explanation takes time for each rule before the winner and each of the winner's tests, but none for the size of their conditions. A million take 0.2 s beside a list of 20,000 addresses.

bench/large_desk.stet times the clock, with a million items and one rule about time. Asking for the wake time and taking a step that moves one item take 3 µs together, and a jump that moves them all takes 0.3 s. Rules that test ages cost 32 to 64 bytes an item, for a tree of the clocks at which each item's evidence is true, and about 40 ns for each test of age in an item's evidence. Editing such a rule works that out again for the items that reach it, which takes 0.1 s a million, or 0.2 s if each has 2,000 rules about time but remembers a test of age for just one. A sorter with no test of age has no tree.

## What's proved
These hold after any changes, for any items and rules. A *fresh sort* tries the rules in order at the current clock, and remembers nothing.

**Buckets**
- Every item sits in exactly one bucket: its pin's, or else the one that a fresh sort would give. `bucket_of`, `items_in` and `counts` all agree with that.
- A pinned item stays in its bucket until it's unpinned, pinned again or removed.
- An explanation is true at the current clock: the item matches the winning rule, which is given as you wrote it, and fails the test that's named for each earlier one.
- An item passes `must` just if it has the field and the condition is true of it, and passes `must_not` otherwise. The package's faster ways of running a test give the same answers.
- `all_keys` lists each key once, and `fields_of` and `pin_of` return what the item was given.

**Changes**
- A change makes the edit that was asked for, and leaves the rest alone. No two rules have one name.
- It returns just the items that changed buckets, each of them once.
- It's refused only for the reasons under "Using it". The `Refusal` is then true of it, and nothing changes.
- A preview changes nothing. It returns what the change would, and is refused just when the change would be.
- None of the package's own indexes is ever out of range.

**Evaluations**
- `rules_evaluated` is exactly the number of rules that a fresh sort would try, less those whose answers the evidence still gives. So an edit that only gives rules other buckets reports none.
- Applying a change to fields that an item's explanation doesn't mention runs no test, and moves nothing.

**Time**
- Setting the clock is never refused. Ages are exact for every clock, number and bound.
- The wake time is the earliest later clock that overturns some item's evidence. Moving the clock forward without reaching it moves nothing, and reports no evaluations. If there's no wake time, that's so however far forward it goes.

**Closing a bucket**
- It loses no item, and moves none that was in another bucket.
- No rule then sends items to it, and the other rules are as they were, in their order.
- It then lists just the items that were pinned to it, and is gone from `counts` if there were none.
- It reports no more evaluations than the bucket's items times the remaining rules.

The claims are on `Sorter` and its functions in buckets.stet, and terms.stet defines their words. Those that span several calls are in proved.stet.

### Where the proofs stop
- Nothing is proved about time or memory, and a change that reports no evaluations may still do work for every item. Only for applying a change to an unmentioned field is it proved that no test really runs. For everything else, including a preview of that change, just the reported count is proved.
- They say what a call does if it returns. Each loop that could run forever is proved to end, but `apply` and `preview` as a whole aren't.
- The claims about one call are proved for keys of Int, of Text and of one record type. Those in proved.stet, which include most of the rules about closing a bucket, are proved for Text keys.
- They assume that the standard library keeps its claims, and that work on several cores gives the result of a plain loop.

## What's checked at run time
The package stops the program if it's given more than 4,294,967,294 rules, if a count or the size of its evidence would overflow, or if memory runs out. It also stops if it finds that a key in use has no slot, or that two slots have one key. The standard library's claims about a Set rule those out.

## What's only tested
Random edits are compared with a plain model that remembers nothing, with texts long enough to reach the fast search for many `:contains` tests, and with clocks, times and ages at both ends of the range. Besides what's proved, that covers:

- Which failed test is remembered: it's a test of age only if the item passed all of the rule's other tests, it's the first of its kind to fail, and it's kept for as long as it settles its rule. The proofs say only that it's a true one.
- Which `Refusal` a change fails with, if it's wrong in two ways.

tests/costs.tests limits the steps and memory that changes really take: with large conditions, with rules of many tests, and beside many items that they can't affect. That includes steps of the clock, asking for the wake time, and explanations. tests/keywords.tests does the same for small and drained sorters, and tests/customers.tests for many rules about time.

test/cores.sh compares 70,000 items with the model on two, three and four cores, with four previews at once. test/help_desk.sh runs the help desk at full size, and compares a digest of its answers with the untuned package's. test/large_desk.sh steps the clock of a million tickets 10,000 times, and checks that this is quicker than putting them in. test/long_waits.sh adds 5,000 keyword rules, explains a million mails, and edits a million tickets' 2,000 rules about time. test/no_clock.sh checks that a program can't try a test without a clock.

slow/importer.sh releases the example above in a project of its own, and then a program with other types of key. It takes minutes, so `stet test --scripts` doesn't run it.

The times and sizes above are only measured, most of them by the programs in bench/.
