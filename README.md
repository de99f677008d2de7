# buckets
Keeps a large collection sorted into buckets by ordered rules, while both the items and the rules are edited.
