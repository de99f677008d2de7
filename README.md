# buckets
Keeps a large collection sorted into buckets by ordered rules, while both the items and the rules are edited. It's for smart folders and work queues.

An item sits in the bucket that it's pinned to, or else in that of the first rule that it matches, or else in a fallback. The package remembers each item's *evidence*: its winning rule, and one failed test for every earlier rule. So an edit rechecks only what it could affect, and returns just the items that changed buckets.

## Using it
Add it to your project with `stet add PATH/TO/THIS/FOLDER local/buckets`.

```stet
import local/buckets { Change, Rule, Sorter, must }

fn main() {
  work = Rule { name: "work", bucket: "Work", tests: [must("from", :ends_with("@work.example"))] }
  var mail = Sorter<Text>.new("Inbox", [work])
  mail.apply(:put_item("memo", Map.of_pairs([("from", :text("ann@work.example"))])))

  // The memo's evidence doesn't mention its size, so this prints 0.
  outcome = mail.apply(:set_field("memo", "size", :number(500)))
  Console.print("{outcome.rules_evaluated}")

  // This prints "memo would go to Large".
  large = Rule { name: "large", bucket: "Large", tests: [must("size", :at_least(100))] }
  add_large: Change<Text> = :add_rule(large, :first)
  for move in mail.preview(add_large).moves {
    Console.print("{move.key} would go to {move.to else "nowhere"}")
  }

  // A pin holds it where it is, so this prints "Work".
  mail.apply(:pin("memo", "Work"))
  mail.apply(add_large)
  Console.print(mail.bucket_of("memo") else "no such item")
}
```

demo/main.stet is a longer example, of a support desk.

A key can be a Text, an Int or any other key of a Map. A field holds a `:text`, a `:number` (an Int), a `:flag` or `:tags`. A rule matches an item that passes all of its tests. Each test is `must(field, condition)` or `must_not(field, condition)`, where the condition is `:exists`, `:equals`, `:one_of`, `:at_least`, `:at_most`, `:contains`, `:starts_with`, `:ends_with` or `:has_tag`. For "or", give two rules the same bucket.

`apply(change)` makes a change and returns its moves. `preview(change)` returns the same, and changes nothing.

| Change | What it rechecks |
|-|-|
| `:put_item(key, fields)`, `:set_field(key, name, value)`, `:clear_field(key, name)` | That item, on the rules whose evidence mentions a changed field, and on any that it newly reaches |
| `:pin(key, bucket)`, `:remove_item(key)` | Nothing |
| `:unpin(key)` | That item |
| `:add_rule(rule, place)` | The items that reach the new rule |
| `:move_rule(name, place)` | Going up, the items of the rules that it passes. Going down, its own |
| `:replace_rule(rule)` | Its own items if it gains a test, and those remembered to fail a test that it loses |
| `:remove_rule(name)` | Its own items |
| `:set_rules(rules)` | Whatever the evidence for the rules of the same names doesn't settle |

A place is `:first`, `:last`, `:before(name)` or `:after(name)`. A change fails with a `Refusal` if it names an item or a rule that isn't there, or would give two rules one name.

| To read | Call |
|-|-|
| An item | `bucket_of(key)`, `fields_of(key)`, `pin_of(key)`, and `explain(key)` for its evidence |
| The buckets | `items_in(bucket)`, `counts()` |
| The rest | `all_keys()`, `size()`, `rules()`, `fallback()` |

Everything is in memory. To save a sorter, save its rules, fields and pins, and put them in a new one later.

## What it costs
bench/main.stet measured these on a million items of five fields, with a hundred rules of three tests. The run peaked at 1.1 GB.

| Edit | Time |
|-|-:|
| Add an item, or set a field that its evidence doesn't mention | 2 µs |
| Set a field that every rule tests | 12 µs |
| Swap the top two rules | 5 ms |
| Remove a rule that had won 8,000 items | 19 ms |
| Add a rule at the top, which every item has to meet | 0.2 s |
| Go from no rules to all of them | 1.7 s |
| For comparison, a fresh evaluation that remembers nothing | 1.2 s |

The evidence takes up to one bit for each item, for each rule and each test. Removing an item visits every rule. `counts` reads one bit of each item for each rule, and both it and `items_in` visit every pinned item. So to keep a screen up to date, use the moves.

## What's proved
The proofs cover the calls that return, and are checked for keys of Int and of Text.

- Every item sits in exactly one bucket, the one that a fresh evaluation would give, by both `bucket_of` and `items_in`.
- A pinned item stays in its bucket through any changes, until it's unpinned, pinned again or removed.
- Changing fields that an item's explanation doesn't mention runs no test of any rule, and moves nothing.
- A change returns just the items that changed buckets, each of them once, with the right `from` and `to`.
- A preview returns what applying the change next would return. It can't change the sorter, since it only reads it.
- An explanation is true: the item matches the winning rule, and fails the test that's named for each earlier one.
- A change makes the edit that was asked for, to the item or the rules, and no other. It's refused only for the reasons above, and then it changes nothing.

## What's only tested
Random edits are compared with a plain model that remembers nothing. That covers the rules above, and these, which aren't proved:

- What each condition means. The proofs' fresh evaluation runs the package's own `Test.passes`.
- That an edit rechecks no more than the table says. The tests expect the exact number of evaluations.
- The answers of `counts`, `all_keys`, `fields_of` and `pin_of`.

Some of the package's own indexes are checked at run time, and aren't proved to be in range.
