# Notes

## Open questions about the spec
None.

## Rules that must always hold
1. Every item sits in exactly one bucket: the one that it's pinned to, or else the one that a fresh evaluation at the current clock would give. So a pinned item never moves because of a rule or the clock.
2. An item's evidence is true at the current clock: it matches its winning rule, and fails the test that's named for each earlier one.
3. When a rule is tried and fails, the first failed test that isn't of age is remembered, or the first test of age if only those fail. A negated test of age is a test of age. The remembered test is kept for as long as it settles its rule, and it's the one that an explanation names, even if the item now fails an earlier one.
4. A change returns just the items that changed buckets, each of them once. Setting the clock is a change too.
5. A preview shows what the change would do, and changes nothing. Nor does a change that's refused.
6. A change rechecks only what it could affect. Changing a field that an item's evidence doesn't mention evaluates no rules. Setting the clock rechecks only the items whose evidence it overturns: a test of the winning rule now fails, or a remembered failed test now passes.
7. The wake time is the earliest later clock that would overturn some item's evidence. So setting the clock forward to any earlier time, or to any time if there's none, moves no item and evaluates no rule.
8. Neither a step of the clock that affects few items nor asking for the wake time visits every item.
9. Closing a bucket removes the rules that send items to it, and leaves the others as they were, in their order. It loses no item, keeps every pin, and moves no item that was in another bucket. It evaluates only the remaining rules, and only for that bucket's unpinned items.

## Other rules that a user would notice
- No condition is true of a missing field, or of a value of another kind, so a number that's given as text has no age. Such an item fails a `must` and passes a `must_not`.
- Texts, tags and the names of fields, rules and buckets are compared exactly, with their case. The empty text is a name like any other.
- Two values of tags are equal only if they have the same tags in the same order, with the same repeats.
- `:at_least`, `:at_most`, `:age_at_least` and `:age_at_most` include their bounds.
- A rule with no tests matches every item.
- A new item is returned as a move with no `from`, and a removed one as a move with no `to`. A jump of the clock doesn't return the buckets that an item would have passed through on the way.
- Moves, listed keys and counts come in no promised order.
- Putting an item whose key is in use replaces all of its fields, and keeps its pin. Removing an item removes its pin.
- A pin can name any bucket, even one that no rule does. Pinning an item again replaces its pin.
- A pinned item keeps no evidence, so no change evaluates a rule for it, and it sets no wake time, until it's unpinned.
- Unpinning an item that has no pin, clearing a field that it lacks, or moving a rule next to itself does nothing, and isn't refused.
- The wake time depends on which failed tests are remembered, so two sorters with the same items, rules and clock may have different ones.
- Closing the fallback is refused as `:closes_fallback`, whether or not a rule sends items to it. Pins don't make any other bucket one that can be closed.
- `counts` includes the fallback and every rule's bucket, even when they're empty.
- `fields_of` lends the item's own Map, and not a copy.
- `rules_evaluated` counts the rules that a change needs a new verdict from. All of a field's tests may be answered by one lookup, including those of rules that aren't counted.
- A preview reserves nothing. If another change is applied first, `apply` returns what the change does then.
