// Keeps a large collection sorted into buckets by ordered rules, while both the items and the rules
// are edited. Each edit rechecks only what it could affect, and returns the items that moved.

pub module

part terms

import ./sorting/matching
import ./sorting/sieve { Item, Placement, Revision, Sieve, fresh_bucket }

pub type Value = matching.Value
pub type Fields = matching.Fields
pub type Condition = matching.Condition
pub type Test = matching.Test
pub type Rule = matching.Rule

// A test that an item passes if it has the field, and the condition is true of its value.
pub fn must(field: Str, take condition: Condition) -> Test { Test { field, condition } }

// The opposite of `must`, so an item that lacks the field passes it.
pub fn must_not(field: Str, take condition: Condition) -> Test {
  Test { field, condition, is_negated: true }
}

// An edit, which a Sorter can preview or apply.
pub type Change<K> =
  | put_item(K, Fields)  // Adds an item, or replaces all of its fields and keeps its pin.
  | remove_item(K)
  | set_field(K, Text, Value)
  | clear_field(K, Text)
  | pin(K, Text)  // Holds an item in a bucket, which no rule has to name, until it's unpinned.
  | unpin(K)
  | add_rule(Rule, Place)
  | move_rule(Text, Place)
  | replace_rule(Rule)  // Gives the rule of that name another bucket or other tests.
  | remove_rule(Text)
  | set_rules(List<Rule>)  // Replaces them all. A rule that keeps its name keeps its evidence.

// Where a rule goes among the others, which are named.
pub type Place = first | last | before(Text) | after(Text)

// Why a change can't be made.
pub type Refusal = no_such_item | no_such_rule(Text) | duplicate_rule(Text)

Refusal is Shown {
  fn text(self) -> Text {
    match self {
      :no_such_item => "there is no item with that key"
      :no_such_rule(name) => "there is no rule named {name}"
      :duplicate_rule(name) => "two rules would be named {name}"
    }
  }
}

// An item that changes buckets. `from` is none if it's being added, and `to` if it's being removed.
pub data Move<K> { key: K, from: Text?, to: Text? }

// What a change does. `rules_evaluated` counts each time that a rule is tried on an item.
pub data Outcome<K> { moves: List<Move<K>>, rules_evaluated: Size }

// The evidence for an item's bucket.
pub data Explanation {
  bucket: Text,
  reason: Reason,
  rejections: List<Rejection>,  // There is one for each rule before the winner, in their order.
}

pub type Reason = pinned | won_by(Rule) | fallback

// A rule that turned an item down, and a test of that rule which the item fails.
pub data Rejection { rule: Text, failed: Test }

// If this is false, changing the field evaluates no rules and leaves the item where it is.
pub fn Explanation.mentions(self, field: Str) -> Bool {
  @rejections.any(rejection => rejection.failed.field == field)
    or @reason is :won_by(rule) and rule.tests.any(test => test.field == field)
}

// Items with keys of type K. Each sits in the bucket that it's pinned to, or else in that of the
// first rule that it matches. A key's position in `keys` is its item's slot in the sieve.
pub type Sorter<K: Key + Copy + Owned> { keys: Set<K>, sieve: Sieve }
  claim @keys.size == @sieve.items.size
  claim has_unique_names(@sieve.rules)

// What's left to do for a change once its outcome is known.
type Plan<K> = place(K, Placement) | remove(K, Size) | revise(Revision)

// Items that match no rule go in the fallback bucket.
pub fn Sorter.new(fallback: Str, take rules: List<Rule> = []) -> Sorter<K> fails Refusal {
  claim succeeds == has_unique_names(old rules)
  claim if succeeds {
    result.size() == 0 and result.rules() == old rules and result.fallback() == fallback
  }

  check_names(rules)
  Sorter { keys: Set(), sieve: Sieve.new(fallback, rules) }
}

// Returns what `apply` would, and changes nothing.
pub fn Sorter.preview(self, take change: Change<K>) -> Outcome<K> fails Refusal {
  claim succeeds == @accepts(old change)

  (_, outcome) = @plan(change)
  outcome
}

// Makes a change, and returns the items that it moved. A change that's refused does nothing.
pub fn Sorter.apply(edit self, take change: Change<K>) -> ignorable Outcome<K> fails Refusal {
  claim succeeds == (old self).accepts(old change)
  claim if fails { identical(self, old self) } else { @has_moved(old self, result.moves) }

  // A change edits the rules or the item that it names, and leaves all else alone.
  claim if succeeds { (old change).revises((old self).rules(), @rules()) }
  claim @fallback() == (old self).fallback()
  claim every key: K {
    (old change).item_key() == key or identical(@item_of(key), (old self).item_of(key))
  }

  claim if succeeds and (old change).item_key() is some(key) {
    (old change).makes((old self).item_of(key), @item_of(key))
  }

  claim if succeeds and (old self).is_unmentioned(old change) {
    result.rules_evaluated == 0 and result.moves.is_empty()
  }

  claim if (old self).is_unmentioned(old change) { Test.passes never called }

  (plan, outcome) = @plan(change)
  @commit(plan)
  outcome
}

// The number of items.
pub fn Sorter.size(self) -> Size { @keys.size }

pub fn Sorter.rules(self) -> [Rule] { @sieve.rules }

pub fn Sorter.fallback(self) -> Str { @sieve.fallback }

// Returns none if there is no such item.
pub fn Sorter.bucket_of(self, key: K) -> Str? {
  claim result == @fresh_bucket_of(key)

  @sieve.bucket_of(try @keys.position(key))
}

pub fn Sorter.fields_of(self, key: K) -> read Fields? {
  @sieve.items[try @keys.position(key)].fields
}

// The bucket that an item is pinned to, if there is such an item and it has a pin.
pub fn Sorter.pin_of(self, key: K) -> Str? { try @sieve.items[try @keys.position(key)].pin }

// The keys of all the items, in no particular order.
pub fn Sorter.all_keys(self) -> List<K> { @keys.keys() }

// The keys of a bucket's items, in no particular order.
pub fn Sorter.items_in(self, bucket: Str) -> List<K> {
  claim every key: K { result.has(key) == (@fresh_bucket_of(key) == bucket) }
  claim every at, key in result {
    every earlier in 0..at { result[earlier] != key }
  }

  @sieve.slots_in(bucket).map(slot => copy @keys.key_at(slot))
}

// How many items each bucket has, including the empty buckets of rules and the fallback.
pub fn Sorter.counts(self) -> Map<Text, Int> { @sieve.counts() }

// Returns what's remembered about an item, without evaluating any rule.
pub fn Sorter.explain(self, key: K) -> Explanation? {
  claim (result is not none) == @keys.has(key)
  claim if result is some(found) and @item_of(key) is some(item) {
    found.bucket == @fresh_bucket_of(key) and found.is_true_of(item, @sieve.rules)
  }

  claim if result is some(found) {
    every field: Text { found.mentions(field) == @rests_on(key, field) }
  }

  slot = try @keys.position(key)
  if @sieve.items[slot].pin is some(bucket) {
    return Explanation { bucket, reason: :pinned, rejections: [] }
  }

  var rejections = List<Rejection>()
  failed_tests = @sieve.failed_tests(slot)
  for position, test in failed_tests {
    invariant rejections.size == position
    invariant every done, rejection in rejections {
      rejection.rule == @sieve.rules[done].name
        and rejection.failed == @sieve.rules[done].tests[failed_tests[done]]
    }

    rule = @sieve.rules[position]
    rejections.push(Rejection { rule: rule.name, failed: rule.tests[test] })
  }

  reason: Reason = if @sieve.rules.get(rejections.size) is some(rule) {
    :won_by(rule)
  } else {
    :fallback
  }

  Explanation { bucket: @sieve.bucket_of(slot), reason, rejections }
}

fn Sorter.plan(self, take change: Change<K>) -> (Plan<K>, Outcome<K>) fails Refusal {
  claim if succeeds {
    @can_commit(result.0) and @will_move(result.0, result.1.moves)
  }

  claim succeeds == @accepts(old change)
  claim if succeeds and @is_unmentioned(old change) {
    result.1.rules_evaluated == 0 and result.1.moves.is_empty()
  }

  claim if @is_unmentioned(old change) { Test.passes never called }
  claim if succeeds { (old change).revises(@rules(), @rules_after(result.0)) }
  claim if succeeds { result.0.item_key() == (old change).item_key() }
  claim if succeeds and (old change).item_key() is some(key) {
    (old change).makes(@item_of(key), @item_after(result.0, key))
  }

  match take change {
    :put_item(key, fields) => {
      pin = if @keys.position(key) is some(slot) { @sieve.items[slot].pin } else { none }
      @plan_item(key, Item { fields, pin })
    }
    :remove_item(key) => @plan_removal(key)
    :set_field(key, name, value) => {
      var item = copy @item(key)
      item.fields[name] = value
      @plan_item(key, item)
    }
    :clear_field(key, name) => {
      var item = copy @item(key)
      item.fields.swap_remove(name)
      @plan_item(key, item)
    }
    :pin(key, bucket) => @plan_item(key, Item { fields: @item(key).fields, pin: bucket })
    :unpin(key) => @plan_item(key, Item { fields: @item(key).fields, pin: none })
    :add_rule(rule, place) => @plan_rules(with_added(@rules(), rule, place))
    :move_rule(name, place) => @plan_rules(with_moved(@rules(), name, place))
    :replace_rule(rule) => @plan_rules(with_replaced(@rules(), rule))
    :remove_rule(name) => @plan_rules(with_removed(@rules(), name))
    :set_rules(rules) => @plan_rules(rules)
  }
}

fn Sorter.commit(edit self, take plan: Plan<K>) {
  proved require @can_commit(plan)
  claim @sieve.rules == (old self).rules_after(old plan) and @sieve.fallback == old @sieve.fallback
  claim every key: K {
    identical(@item_of(key), (old self).item_after(old plan, key))
  }

  match take plan {
    :place(key, placement) => {
      @keys.put(key)
      @sieve.place(placement)
    }
    :remove(key, slot) => {
      @keys.swap_remove(key)
      @sieve.swap_remove(slot)
    }
    :revise(revision) => @sieve.revise(revision)
  }
}

fn Sorter.slot_of(self, key: K) -> Size fails Refusal {
  @keys.position(key) else fail :no_such_item
}

fn Sorter.item(self, key: K) -> read Item fails Refusal { @sieve.items[@slot_of(key)] }

fn Sorter.plan_removal(self, take key: K) -> (Plan<K>, Outcome<K>) fails Refusal {
  claim if succeeds {
    @can_commit(result.0) and @will_move(result.0, result.1.moves)
  }

  slot = @slot_of(key)
  moves: List<Move<K>> = [Move { key, from: @sieve.bucket_of(slot), to: none }]
  (:remove(key, slot), Outcome { moves, rules_evaluated: 0 })
}

fn Sorter.plan_item(self, take key: K, take item: Item) -> (Plan<K>, Outcome<K>) {
  spec is_unseen = @keys.position(old key) is some(slot) and @sieve.overlooks(slot, old item)
  claim if is_unseen { result.1.rules_evaluated == 0 and result.1.moves.is_empty() }
  claim if is_unseen { Test.passes never called }

  claim @can_commit(result.0) and @will_move(result.0, result.1.moves)
  claim result.0 is :place(placed, placement)
    and placed == old key
    and identical(placement.item, old item)

  placement = @sieve.plan_placement(@keys.position(key) else @keys.size, item)
  var moves = List<Move<K>>()
  if @sieve.destination(placement) is some(to) {
    moves.push(Move { key, from: @bucket_of(key), to })
  }

  outcome = Outcome { moves, rules_evaluated: placement.rules_evaluated() }
  (:place(key, placement), outcome)
}

fn Sorter.plan_rules(self, take rules: List<Rule>) -> (Plan<K>, Outcome<K>) fails Refusal {
  claim succeeds == has_unique_names(old rules)

  claim if succeeds {
    @can_commit(result.0) and @will_move(result.0, result.1.moves)
  }

  claim if succeeds {
    result.0 is :revise(revision) and revision.rules == old rules
  }

  check_names(rules)
  (revision, effect) = @sieve.plan_revision(rules)
  var moves = List<Move<K>>()
  spec shifts = effect.shifts
  for at, shift in take effect.shifts {
    invariant moves.size == at
    invariant every done, move in moves {
      move.key == @keys.key_at(shifts[done].slot)
        and move.from == shifts[done].from
        and move.to == shifts[done].to
    }

    moves.push(Move { key: @keys.key_at(shift.slot), from: shift.from, to: shift.to })
  }

  (:revise(revision), Outcome { moves, rules_evaluated: effect.rules_evaluated })
}

fn with_added(take rules: List<Rule>, take rule: Rule, place: Place) -> List<Rule> fails Refusal {
  rules.insert(gap_at(rules, place), rule)
  rules
}

// The place is found while the rule is still there, so moving it next to itself does nothing.
fn with_moved(take rules: List<Rule>, name: Str, place: Place) -> List<Rule> fails Refusal {
  from = position_of(rules, name)
  gap = gap_at(rules, place)
  rule = rules.remove(from)
  rules.insert(if gap > from { gap - 1 } else { gap }, rule)
  rules
}

fn with_replaced(take rules: List<Rule>, take rule: Rule) -> List<Rule> fails Refusal {
  position = position_of(rules, rule.name)
  rules[position] = rule
  rules
}

fn with_removed(take rules: List<Rule>, name: Str) -> List<Rule> fails Refusal {
  _ = rules.remove(position_of(rules, name))
  rules
}

// How many of the rules come before a place.
fn gap_at(rules: [Rule], place: Place) -> Size fails Refusal {
  match place {
    :first => 0
    :last => rules.size
    :before(name) => position_of(rules, name)
    :after(name) => position_of(rules, name) + 1
  }
}

fn position_of(rules: [Rule], name: Str) -> Size fails Refusal {
  rules.find_where(rule => rule.name == name) else fail :no_such_rule(name)
}

fn check_names(rules: [Rule]) fails Refusal {
  claim succeeds == has_unique_names(rules)

  var names = Set<Text>()
  for position, rule in rules {
    invariant every name: Text { names.has(name) == has_rule(rules[..position], name) }

    if not names.add(rule.name) { fail :duplicate_rule(rule.name) }
  }
}
