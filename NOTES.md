# Notes

## Open questions about the spec
- **What can a rule test?** The spec doesn't say. Here a rule is a list of tests that all have to pass, and each test reads one field, which holds a text, a whole number, a flag or tags. "Or" is two rules with the same bucket.
- **Where does an item go if no rule matches?** It has to sit in exactly one bucket, so each sorter has a fallback bucket, which is named when it's made.
- **Does a pinned item keep evidence?** Here it doesn't. Its pin is the whole reason for its bucket, so no edit evaluates a rule for it until it's unpinned.

## Rules that must always hold
1. Every item sits in exactly one bucket, the one that a fresh evaluation would give.
2. A pinned item never moves because of a rule.
3. Changing a field that an item's evidence doesn't mention evaluates no rules.
4. An edit returns just the items that changed buckets, each of them once.
5. A preview shows what the edit would do, and changes nothing. Nor does an edit that's refused.
6. An item's evidence is true: it matches its winning rule, and fails the test that's named for each earlier one.
7. An edit of the rules rechecks only the items that it could affect.
