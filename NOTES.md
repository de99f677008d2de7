# Notes

## Open questions about the spec
- **What can a rule test?** The spec doesn't say. Here a rule is a list of tests that all have to pass, and each test reads one field, which holds a text, a whole number, a flag or tags. "Or" is two rules with the same bucket.
- **Where does an item go if no rule matches?** It has to sit in exactly one bucket, so each sorter has a fallback bucket, which is named when it's made.
- **Does a pinned item keep evidence?** Here it doesn't. Its pin is the whole reason for its bucket, so no edit evaluates a rule for it until it's unpinned.
- **May an edit of the rules touch every item?** Here it evaluates rules only for the items that it could affect, but it reads and renumbers every item's winner, which takes a millisecond or two for a million. Lists of items for each test would avoid that, at far more than a bit for each.
- **May `fields_of` return a copy?** It lends the item's own Map, and a caller that passes that borrow on wouldn't compile otherwise, so each item keeps one. Those Maps are about nine tenths of a help desk's memory, and packed fields would take roughly a quarter as much.

## Rules that must always hold
1. Every item sits in exactly one bucket, the one that a fresh evaluation would give.
2. A pinned item never moves because of a rule.
3. Changing a field that an item's evidence doesn't mention evaluates no rules.
4. An edit returns just the items that changed buckets, each of them once.
5. A preview shows what the edit would do, and changes nothing. Nor does an edit that's refused.
6. An item's evidence is true: it matches its winning rule, and fails the test that's named for each earlier one.
7. An edit of the rules rechecks only the items that it could affect.

## Other rules that a user would notice
- No condition is true of a missing field, or of a value of another kind. Such an item fails a `must` and passes a `must_not`.
- Texts, tags and the names of fields, rules and buckets are compared exactly, with their case.
- `:at_least` and `:at_most` include their bounds.
- A rule with no tests matches every item.
- An item that another rule wins for the same bucket hasn't moved, and isn't returned.
- A new item is returned as a move with no `from`, and a removed one as a move with no `to`.
- Moves and listed keys come in no particular order.
- Putting an item whose key is in use replaces all of its fields, and keeps its pin. Removing an item removes its pin.
- A pin can name any bucket, even one that no rule does. Pinning an item again replaces its pin.
- Unpinning an item that has no pin, clearing a field that it lacks, or moving a rule next to itself does nothing, and isn't refused.
- The failed test that an explanation names for a rule is the remembered one, which may not be the first that the item fails now.
- `counts` includes the fallback and every rule's bucket, even when they're empty.
- `rules_evaluated` counts the rules that an edit needs a new verdict from. All of a field's tests may be answered by one lookup, including those of rules that aren't counted.
- A preview reserves nothing. If another change is applied first, `apply` returns what the change does then.
