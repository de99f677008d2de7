// How the sieve's claims about slots become the sorter's about keys.

part of buckets

// Whether the rules and all of the items but one are as they were.
spec fn Sorter.keeps_others(self, before: Sorter<K>, key: K) -> Bool {
  @rules() == before.rules()
    and @sieve.fallback == before.sieve.fallback
    and @sieve.clock == before.sieve.clock
    and every other: K {
      other == key or identical(@item_of(other), before.item_of(other))
    }
}

// Whether these are the moves of an edit of one item.
spec fn are_moves_of<K: Key>(moves: [Move<K>], key: K, from: Str?, to: Str?) -> Bool {
  if from == to { return moves.is_empty() }

  moves.size == 1 and moves[0].key == key and moves[0].from == from and moves[0].to == to
}

// Whether just one item has been edited, with this outcome.
spec fn Sorter.has_edited(self, before: Sorter<K>, key: K, outcome: Outcome<K>) -> Bool {
  @keeps_others(before, key)
    and are_moves_of(outcome.moves, key, before.fresh_bucket_of(key), @fresh_bucket_of(key))
    and before.foresees(key, @item_of(key), outcome)
}

// Whether this is the outcome of an edit that turns an item into another, or removes it.
spec fn Sorter.foresees(self, key: K, after: Item?, outcome: Outcome<K>) -> Bool {
  are_moves_of(outcome.moves, key, @fresh_bucket_of(key), @bucket_for_item(after))
    and outcome.rules_evaluated == @cost_of_item(key, after)
}

spec fn Sorter.bucket_for_item(self, given: Item?) -> Str? {
  item = try given
  if item.pin is some(bucket) { return bucket }
  bucket_for(@rules(), first_match(@rules(), item.fields, @sieve.clock), @sieve.fallback)
}

spec fn Sorter.fares_alike(self, key: K, a: Fields, b: Fields) -> Bool {
  first_match(@rules(), a, @sieve.clock) == first_match(@rules(), b, @sieve.clock)
    and if @keys.position(key) is some(slot) {
      @sieve.cost_of_fields(slot, a) == @sieve.cost_of_fields(slot, b)
    }
}

proof fn Sorter.same_values_fare_alike(self, key: K, a: Fields, b: Fields) {
  require have_same_values(a, b)
  claim @fares_alike(key, a, b)

  same_values_match_alike(@rules(), a, b, @sieve.clock)
  if @keys.position(key) is some(slot) { @sieve.same_values_cost_alike(slot, a, b) }
}

spec fn Outcome.is_nothing(self) -> Bool { @rules_evaluated == 0 and @moves.is_empty() }

spec fn Sorter.has_set_field(
  self,
  before: Sorter<K>,
  key: K,
  name: Str,
  value: Value?,
  outcome: Outcome<K>,
) -> Bool {
  @has_edited(before, key, outcome)
    and before.item_of(key) is some(was)
    and @item_of(key) is some(item)
    and item.pin == was.pin
    and differ_in(was.fields, item.fields, name, value)
    and (before.rests_on(key, name) or outcome.is_nothing())
}

spec fn Sorter.has_set_pin(
  self,
  before: Sorter<K>,
  key: K,
  pin: Text?,
  outcome: Outcome<K>,
) -> Bool {
  @has_edited(before, key, outcome)
    and before.item_of(key) is some(was)
    and @item_of(key) is some(item)
    and item.pin == pin
    and identical(item.fields, was.fields)
}

spec fn Sorter.bucket_under(self, rules: [Rule], clock: Int, key: K) -> Str? {
  @sieve.bucket_under(rules, clock, try @keys.position(key))
}

// Whether these are the items that other rules, or another clock, would put in another bucket, each
// listed once.
spec fn Sorter.are_moves_under(self, rules: [Rule], clock: Int, moves: [Move<K>]) -> Bool {
  (every at, move in moves {
    move.from == @fresh_bucket_of(move.key)
      and move.to == @bucket_under(rules, clock, move.key)
      and move.from != move.to
      and every earlier in 0..at { moves[earlier].key != move.key }
  })
    and every key: K {
      @bucket_under(rules, clock, key) == @fresh_bucket_of(key)
        or any move in moves { move.key == key }
    }
}

spec fn Sorter.is_move_for(self, rules: [Rule], clock: Int, shift: Shift, move: Move<K>) -> Bool {
  @keys.position(move.key) == shift.slot
    and move.from == @fresh_bucket_of(move.key)
    and move.to == @bucket_under(rules, clock, move.key)
    and move.from != move.to
}

proof fn Sorter.shifts_are_moves(
  self,
  rules: [Rule],
  clock: Int,
  shifts: [Shift],
  moves: [Move<K>],
) {
  require shifts.all_distinct(shift => shift.slot), moves.size == shifts.size
  require every at, shift in shifts { @is_move_for(rules, clock, shift, moves[at]) }
  require every slot in 0..@keys.size {
    @sieve.bucket_under(rules, clock, slot) == @sieve.fresh_bucket(slot)
      or any shift in shifts { shift.slot == slot }
  }

  claim @are_moves_under(rules, clock, moves)
}

proof fn Sorter.counts_by_slot(self, bucket: Text) {
  claim @fresh_count_of(bucket) == @sieve.count_of(bucket)

  prove every slot in 0..@keys.size {
    @fresh_bucket_of(@keys.key_at(slot)) == @sieve.fresh_bucket(slot)
  }
}

pub proof fn Sorter.same_tests_cost_nothing(self, rules: [Rule]) {
  require rules.size == @rules().size
  require every at, rule in rules {
    rule.name == @rules()[at].name and rule.tests == @rules()[at].tests
  }

  claim @cost_of_rules(rules) == 0

  prove every slot in 0..@keys.size { @sieve.cost_of_rules(slot, rules) == 0 } by {
    @sieve.settles_same_tests(slot, rules)
  }
}

pub proof fn Sorter.closing_spares(self, key: K, bucket: Text) {
  claim @fresh_bucket_of(key) == bucket
    or @bucket_under(without_bucket(@rules(), bucket), @clock(), key) == @fresh_bucket_of(key)

  if @keys.position(key) is some(slot) and @fresh_bucket_of(key) != bucket {
    @sieve.closing_spares(slot, bucket)
  }
}

pub proof fn Sorter.closing_costs_little(self, bucket: Text) {
  rules = without_bucket(@rules(), bucket)
  claim @cost_of_rules(rules) <= @fresh_count_of(bucket) * rules.size

  @counts_by_slot(bucket)
  @sieve.closing_costs_little(bucket, @keys.size)
}
