# buckets
This package keeps a large collection sorted into buckets by ordered rules, while the items and the rules are edited and time passes. It's meant for smart folders and work queues.

An item sits in the bucket that it's pinned to, or else in that of the first rule that it matches, or else in a fallback. The package remembers each item's *evidence*, which is its winning rule and one failed test for every earlier rule. So a change rechecks only what it could affect, and returns just the items that changed buckets.

## Using it
Add it to your project with `stet add PATH/TO/THIS/FOLDER local/buckets`. Make a `Sorter`, and call `apply` with each change. `preview` returns what `apply` would, and changes nothing.

```stet
import local/buckets { Change, Rule, Sorter, must }

fn main() {
  work = Rule { name: "work", bucket: "Work", tests: [must("from", :ends_with("@work.example"))] }
  var mail = Sorter<Text>.new("Inbox", [work])
  mail.apply(:put_item("memo", Map.of_pairs([("from", :text("ann@work.example"))])))

  // The memo's evidence doesn't mention its size, so this prints 0.
  outcome = mail.apply(:set_field("memo", "size", :number(500)))
  Console.print("{outcome.rules_evaluated}")

  // This prints "memo would go to Large".
  large = Rule { name: "large", bucket: "Large", tests: [must("size", :at_least(100))] }
  add_large: Change<Text> = :add_rule(large, :first)
  for move in mail.preview(add_large).moves {
    Console.print("{move.key} would go to {move.to else "nowhere"}")
  }

  // A pin holds it where it is, so this prints "Work".
  mail.apply(:pin("memo", "Work"))
  mail.apply(add_large)
  Console.print(mail.bucket_of("memo") else "no such item")

  // This prints 240, which is when the note will be stale.
  stale = Rule { name: "stale", bucket: "Stale", tests: [must("sent", :age_at_least(240))] }
  mail.apply(:add_rule(stale, :first))
  mail.apply(:put_item("note", Map.of_pairs([("sent", :number(mail.clock()))])))
  if mail.wake_time() is some(time) {
    Console.print("{time}")
    mail.apply(:set_clock(time))
  }
}
```

demo/main.stet is a longer example, of a support desk.

### Items and rules
A key can be a Text, an Int or any other key of a Map that borrows nothing. A field holds a `:text`, a `:number` (an Int), a `:flag` or `:tags`.

A rule matches an item that passes all of its tests. For "or", give two rules the same bucket. Each test is `must(field, condition)` or `must_not(field, condition)`. The conditions are `:exists`, `:equals`, `:one_of`, `:at_least`, `:at_most`, `:contains`, `:starts_with`, `:ends_with`, `:has_tag`, `:age_at_least` and `:age_at_most`.

### Changes
| Change | What it rechecks |
|-|-|
| `:put_item(key, fields)`, `:set_field(key, name, value)`, `:clear_field(key, name)` | That item, on the rules whose evidence mentions a changed field, and on any that it newly reaches |
| `:pin(key, bucket)`, `:remove_item(key)` | Nothing |
| `:unpin(key)` | That item |
| `:add_rule(rule, place)` | The items that reach the new rule |
| `:move_rule(name, place)` | Going up, the items of the rules that it passes. Going down, its own |
| `:replace_rule(rule)` | Its own items if it gains a test, and those remembered to fail a test that it loses |
| `:remove_rule(name)` | Its own items |
| `:close_bucket(bucket)` | That bucket's unpinned items, on the rules that remain |
| `:set_rules(rules)` | Whatever the evidence for the rules of the same names doesn't settle |
| `:set_clock(time)` | The items whose evidence it overturns: a test of the winner now fails, or a remembered failed test now passes |

A place is `:first`, `:last`, `:before(name)` or `:after(name)`. A change fails with a `Refusal` if it names an item or a rule that isn't there, or would give two rules one name. So does closing the fallback, or a bucket that no rule sends items to.

Closing a bucket removes every rule that sends items to it, and its name can be used again. **Items that are pinned to it stay,** and it's listed and counted until the last of them goes.

### Reading
| To read | Call |
|-|-|
| An item | `bucket_of(key)`, `fields_of(key)`, `pin_of(key)`, and `explain(key)` for its evidence |
| The buckets | `items_in(bucket)`, `counts()` |
| The time | `clock()`, `wake_time()` |
| The rest | `all_keys()`, `size()`, `rules()`, `fallback()` |

Rules read back as you wrote them. Everything is in memory, so to save a sorter, save its fallback, rules, fields, pins and clock, and put them in a new one later.

### Time
Each sorter has a clock, which is an Int in a unit of your own. It starts at 0, and only `:set_clock` changes it, forward or back by any amount.

A number's *age* is the clock minus that number, so a time in the future has a negative age. If the clock counts minutes, "open for four hours" is `must("opened", :age_at_least(240))`. A rule's tests of age are tried after its others, wherever you write them.

`wake_time()` is the earliest later clock that would overturn some item's evidence, or none if no Int would. Nothing moves before then, though nothing need move then either. Any change may alter it, so ask again after each.

### Working with a test
To try a test on fields of your own, call `test.passes(fields, sorter.clock())`, which always needs the clock.

A test's condition is `Frozen`, so that copies share it. To write a test in full, use `Test { field: "size", condition: Frozen.of(:at_least(100)) }`. A pattern reads straight through the condition, but `==` needs `test.condition.value`. A `const` can't hold a `Frozen`, so return fixed rules from a function.

## What's proved
These hold after any changes, for any items and rules. A *fresh sort* tries the rules in order at the current clock, and remembers nothing.

- **Buckets.** Every item sits in exactly one bucket, which is its pin's or else the one that a fresh sort would give. `bucket_of`, `items_in` and `counts` agree with that. A pinned item stays until it's unpinned, pinned again or removed. `all_keys` lists each key once, and `fields_of` and `pin_of` return what the item was given.
- **Tests.** An item passes `must` just if it has the field and the condition is true of it, and passes `must_not` otherwise. The package's faster ways of running a test give the same answers.
- **Explanations.** The item matches the winning rule, and fails the test that's named for each earlier one.
- **Changes.** A change makes the edit that was asked for, and leaves the rest alone. It returns just the items that changed buckets, each of them once. It's refused only for the reasons above, and then the `Refusal` is true of it and nothing changes. A preview returns what the change would, and is refused just when the change would be.
- **Evaluations.** `rules_evaluated` is exactly the number of rules that a fresh sort would try, less those whose answers the evidence still gives. Applying a change to fields that an item's explanation doesn't mention runs no test, and moves nothing.
- **Time.** Setting the clock is never refused, and ages are exact for every clock, number and bound. The wake time is as described above, and moving the clock forward without reaching it moves nothing and reports no evaluations.
- **Closing a bucket.** It loses no item, moves none that was in another bucket, and leaves the other rules as they were. The bucket then has just the items that were pinned to it, and is gone from `counts` if there were none. It reports no more evaluations than the bucket's items times the remaining rules.
- **Indexes.** None of the package's own indexes is ever out of range.

The proofs stop here:
- Nothing is proved about time or memory. Except for applying a change to an unmentioned field, they cover the evaluations that are reported, and not the work that's really done.
- They say what a call does if it returns. Each loop that could run forever is proved to end, but `apply` and `preview` as a whole aren't.
- The claims about one call are proved for keys of Int, of Text and of one record type. Those about several calls, which include most of the rules about closing a bucket, are proved for Text keys.
- They assume that the standard library keeps its claims, and that work on several cores gives the result of a plain loop.

## What's only tested
Random edits are compared with a plain model that remembers nothing, on one core and on several. Only that and the written cases check which failed test is remembered, since the proofs say just that it's a true one. The same goes for which `Refusal` a change fails with if it's wrong in two ways.

Other tests limit the steps and memory that changes and explanations really take, and run the package with a million items. The times and sizes below are only measured.

## Costs and limits
These times are for four cores, a million tickets of a dozen fields, and 200 rules.

| Work | Time |
|-|-:|
| Add a ticket | 1.7 µs |
| Edit a ticket, and read its bucket | 1.1 µs |
| Preview an edit of one rule, and then apply it | 14 ms |
| Read the counts, one explanation, and a queue of 13,000 keys | 0.42 ms |

That run peaks at 2.0 GB, of which about 1.8 GB is the tickets' own Maps. For each item, the package adds its key, a bit for each rule and each test, two bytes for each field, and four for the winner. Rules that test ages add 32 to 64 bytes an item. With a million items, asking for the wake time and taking a step that moves one item take 3 µs together, and a jump that moves them all takes 0.3 s.

The package stops the program if it's given more than 4,294,967,294 rules, if a count or the size of its evidence would overflow, or if memory runs out. It also stops if its Set of keys is inconsistent, which the standard library's claims rule out.

`stet add` counts about 220 guards as unproved, because it's the package's claims that prove them. Your first `stet release` proves many of those claims again, which takes about three minutes on four cores.

### Less common loads
- An edit of the rules renumbers every item's winner and shifts its evidence. With a million items that takes a millisecond or two for 100 rules, 20 ms for 2,000 and 65 ms for 5,000. Editing a rule about time adds 0.1 to 0.2 s for a million items that reach it.
- The rules are compiled again at each edit of them, which takes at least 0.1 ms once there are hundreds. Adding 5,000 `:contains` rules one by one takes about 6 s.
- A long `:one_of` is one lookup for an item, but each choice takes about 200 bytes, and 0.2 µs at every edit of the rules.
- All of a field's tests are run together. So putting in texts of 100 KB, under 128 rules of "this project, and contains this phrase", can take 25 times as long as trying the rules in order.
- A preview of a field's edit takes time for the item's other fields, such as 150 µs beside a text of 1 MB.
- An explanation takes time for each rule before the winner and each of the winner's tests, but none for the size of their conditions.
- `counts` visits the items that are pinned to a bucket that no rule names.

## How it's laid out
| Place | What it holds |
|-|-|
| buckets.stet | All that callers use, with the claims about each call. terms.stet defines their words, and proved.stet has the claims about several calls. |
| sorting/ | The private machinery, which is best read from sieve.stet. A module's own tests are beside it. |
| proofs/, sorting/proofs/ | The lemmas, and the proofs that Stet has saved. |
| tests/ | The tests of what callers see, in a file for each subject, such as pins.tests. |
| tests/costs/ | The limits on steps and memory, by subject too. |
| tests/support/ | The model, the random edits and the sample sorters that tests and benchmarks share. |
| bench/ | The programs that measure times. |
| test/ | The scripts that `stet test --scripts` runs, most of them at full size. |
| slow/importer.sh | A script that releases the example above in a project of its own. |

NOTES.md has the finer rules, such as what a missing field passes.
