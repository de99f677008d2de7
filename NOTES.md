# Notes

## Open questions about the spec
None.

## Rules that must always hold
1. Every item sits in exactly one bucket, the one that a fresh evaluation at the current clock would give.
2. A pinned item never moves because of a rule or the clock.
3. Changing a field that an item's evidence doesn't mention evaluates no rules.
4. An edit returns just the items that changed buckets, each of them once. Setting the clock is an edit too.
5. A preview shows what the edit would do, and changes nothing. Nor does an edit that's refused.
6. An item's evidence is true at the current clock: it matches its winning rule, and fails the test that's named for each earlier one.
7. An edit of the rules rechecks only the items that it could affect.
8. Setting the clock rechecks only the items whose evidence it overturns: a test of the winning rule now fails, or a remembered failed test now passes.
9. The wake time is the earliest later clock that would overturn some item's evidence. So setting the clock forward to any earlier time, or to any time if there's none, moves no item and evaluates no rule.
10. Neither a step of the clock that affects few items nor asking for the wake time visits every item.
11. Closing a bucket loses no item, and moves none that was in another bucket.
12. Once a bucket has been closed, no rule sends items to it, and every other rule is as it was, in the same order.
13. A test of age is newly remembered as failed only if the item passes all of that rule's tests that aren't of age.

## Other rules that a user would notice
- A rule is a list of tests that all have to pass, and each test reads one field, which holds a text, a whole number, a flag or tags. "Or" is two rules with the same bucket.
- An item that no rule matches goes in the sorter's fallback bucket, which is named when it's made.
- A pinned item keeps no evidence. Its pin is the whole reason for its bucket, so no edit evaluates a rule for it, and it sets no wake time, until it's unpinned.
- An edit of the rules may read and renumber every item's winner, though it evaluates rules only for the items that it could affect.
- `fields_of` lends the item's own Map, and not a copy, so each item keeps one.
- No condition is true of a missing field, or of a value of another kind. Such an item fails a `must` and passes a `must_not`.
- Texts, tags and the names of fields, rules and buckets are compared exactly, with their case.
- Two values of tags are equal only if they have the same tags in the same order, with the same repeats.
- `:at_least`, `:at_most`, `:age_at_least` and `:age_at_most` include their bounds.
- A number's age is the clock minus that number. It's exact, even where it's too large for an Int. A number that's given as text has no age.
- The clock starts at 0, and may be set forward or back by any amount. Buckets that an item would have passed through on the way aren't returned.
- A test that's tried on a caller's own fields has to be given the clock, in code and in claims.
- Nothing need move at the wake time. It depends on which failed tests are remembered, so two sorters with the same items, rules and clock may have different ones.
- A rule with no tests matches every item.
- An item that another rule wins for the same bucket hasn't moved, and isn't returned.
- A new item is returned as a move with no `from`, and a removed one as a move with no `to`.
- Moves and listed keys come in no particular order.
- Putting an item whose key is in use replaces all of its fields, and keeps its pin. Removing an item removes its pin.
- A pin can name any bucket, even one that no rule does. Pinning an item again replaces its pin.
- Closing a bucket keeps its pins. It then lists and counts just those items, until the last is unpinned, pinned elsewhere or removed.
- Closing a bucket evaluates only the remaining rules, and only for that bucket's unpinned items.
- The fallback can't be closed, and is refused as the fallback whether or not a rule sends items to it. Nor can a bucket that no rule sends items to, even if items are pinned to it.
- Nothing is remembered of a closed bucket, so a rule or a pin can use its name again.
- Unpinning an item that has no pin, clearing a field that it lacks, or moving a rule next to itself does nothing, and isn't refused.
- When a rule is tried and fails, the first failed test that isn't a test of age is remembered. If only tests of age fail, it's the first of those. A negated test of age is a test of age.
- A remembered test is kept for as long as it settles its rule.
- Rules read back with their tests in the caller's order, from `rules()` and in explanations.
- The failed test that an explanation names for a rule is the remembered one, which may not be the first that the item fails now.
- `counts` includes the fallback and every rule's bucket, even when they're empty.
- `rules_evaluated` counts the rules that an edit needs a new verdict from. All of a field's tests may be answered by one lookup, including those of rules that aren't counted.
- A preview reserves nothing. If another change is applied first, `apply` returns what the change does then.
