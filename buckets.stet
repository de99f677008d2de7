// Keeps a large collection sorted into buckets by ordered rules, while both the items and the rules
// are edited. Each edit rechecks only what it could affect, and returns the items that moved.

pub module

part terms, proofs/sorter

import ./sorting/matching {
  are_alike, differ_in, first_match, has_unique_names, have_same_values, same_values_match_alike,
  tried_count, without_bucket,
}
import ./sorting/probe
import ./sorting/router
import ./sorting/sieve { Recheck, Revision, Shift, Sieve, Tick, bucket_among, bucket_for }
import ./sorting/spread { spread }

pub type Value = matching.Value
pub type Fields = matching.Fields
pub type Condition = matching.Condition
pub type Test = matching.Test
pub type Rule = matching.Rule

// A test that an item passes if it has the field, and the condition is true of its value.
pub fn must(field: Str, take condition: Condition) -> Test {
  claim every fields: Fields {
    every clock: Int {
      result.is_passed_at(fields, clock) == meets(fields, field, old condition, clock)
    }
  }

  Test { field, condition: Frozen.of(condition) }
}

// The opposite of `must`, so an item that lacks the field passes it.
pub fn must_not(field: Str, take condition: Condition) -> Test {
  claim every fields: Fields {
    every clock: Int {
      result.is_passed_at(fields, clock) != meets(fields, field, old condition, clock)
    }
  }

  Test { field, condition: Frozen.of(condition), is_negated: true }
}

// An edit, which a Sorter can preview or apply.
pub type Change<K> =
  | put_item(K, Fields)  // Adds an item, or replaces all of its fields and keeps its pin.
  | remove_item(K)
  | set_field(K, Text, Value)
  | clear_field(K, Text)
  | pin(K, Text)  // Holds an item in a bucket, which no rule has to name, until it's unpinned.
  | unpin(K)
  | add_rule(Rule, Place)
  | move_rule(Text, Place)
  | replace_rule(Rule)  // Gives the rule of that name another bucket or other tests.
  | remove_rule(Text)
  | set_rules(List<Rule>)  // Replaces them all. A rule that keeps its name keeps its evidence.
  | set_clock(Int)         // It may go forward or back, by any amount.
  | close_bucket(Text)     // Removes every rule that sends items to it. Items pinned to it stay.

// Where a rule goes among the others, which are named.
pub type Place = first | last | before(Text) | after(Text)

// Why a change can't be made.
pub type Refusal =
  | no_such_item
  | no_such_rule(Text)
  | duplicate_rule(Text)
  | closes_fallback(Text)
  | no_rule_sends_to(Text)

Refusal is Shown {
  fn text(self) -> Text {
    match self {
      :no_such_item => "there is no item with that key"
      :no_such_rule(name) => "there is no rule named {name}"
      :duplicate_rule(name) => "two rules would be named {name}"
      :closes_fallback(bucket) => "{bucket} is the fallback, which can't be closed"
      :no_rule_sends_to(bucket) => "no rule sends items to {bucket}"
    }
  }
}

// An item that changes buckets. `from` is none if it's being added, and `to` if it's being removed.
pub data Move<K> { key: K, from: Text?, to: Text? }

// What a change does. `rules_evaluated` counts each time that a rule is tried on an item.
pub data Outcome<K> { moves: List<Move<K>>, rules_evaluated: Size }

// The evidence for an item's bucket.
pub data Explanation {
  bucket: Text,
  reason: Reason,
  rejections: List<Rejection>,  // There is one for each rule before the winner, in their order.
}

pub type Reason = pinned | won_by(Rule) | fallback

// A rule that turned an item down, and a test of that rule which the item fails.
pub data Rejection { rule: Text, failed: Test }

// If this is false, changing the field evaluates no rules and leaves the item where it is.
pub fn Explanation.mentions(self, field: Str) -> Bool {
  @rejections.any(rejection => rejection.failed.field == field)
    or @reason is :won_by(rule) and rule.tests.any(test => test.field == field)
}

// Items with keys of type K. Each sits in the bucket that it's pinned to, or else in that of the
// first rule that it matches. A key's position in `keys` is its item's slot in the sieve.
pub type Sorter<K: Key + Copy + Owned> { keys: Set<K>, sieve: Sieve }
  claim @keys.size == @sieve.items().size
  claim has_unique_names(@rules())
  claim @sieve.is_sound() and @sieve.follows_written()

// Items that match no rule go in the fallback bucket.
pub fn Sorter.new(fallback: Str, take rules: List<Rule> = []) -> Sorter<K> fails Refusal {
  claim succeeds == has_unique_names(old rules)
  claim succeeds or fails :duplicate_rule(name) and repeats_name(old rules, name)
  claim if succeeds {
    result.size() == 0
      and result.rules() == old rules
      and result.fallback() == fallback
      and result.clock() == 0
  }

  check_names(rules)
  Sorter { keys: Set(), sieve: Sieve.new(fallback, rules) }
}

// Returns what `apply` would, and changes nothing.
pub fn Sorter.preview(self, take change: Change<K>) -> Outcome<K> fails Refusal {
  claim succeeds == @accepts(old change)
  claim if fails Refusal(refusal) { @is_reason_against(old change, refusal) }
  claim if succeeds and (old change).item_key() is some(key) {
    every after: Item? {
      if (old change).makes(@item_of(key), after) { @foresees(key, after, result) }
    }
  }

  match take change {
    :put_item(key, fields) => @preview_put(key, fields)
    :remove_item(key) => outcome(key, @sieve.bucket_of(@slot_of(key)), none)
    :set_field(key, name, value) => {
      var fields = copy @sieve.items()[@slot_of(key)]
      fields[name] = value
      @preview_put(key, fields)
    }
    :clear_field(key, name) => {
      var fields = copy @sieve.items()[@slot_of(key)]
      fields.swap_remove(name)
      @preview_put(key, fields)
    }
    :pin(key, bucket) => outcome(key, @sieve.bucket_of(@slot_of(key)), bucket)
    :unpin(key) => @preview_unpin(key)
    :add_rule(rule, place) => @preview_rules(with_added(@rules(), rule, place))
    :move_rule(name, place) => @preview_rules(with_moved(@rules(), name, place))
    :replace_rule(rule) => @preview_rules(with_replaced(@rules(), rule))
    :remove_rule(name) => @preview_rules(with_removed(@rules(), name))
    :set_rules(rules) => @preview_rules(rules)
    :set_clock(clock) => @tick_outcome(@sieve.plan_tick(clock))
    :close_bucket(bucket) => @preview_rules(with_closed(@rules(), bucket, @fallback()))
  }
}

// Makes a change, and returns the items that it moved. A change that's refused does nothing.
pub fn Sorter.apply(edit self, take change: Change<K>) -> ignorable Outcome<K> fails Refusal {
  claim succeeds == (old self).accepts(old change)
  claim if fails { identical(self, old self) }
  claim if fails Refusal(refusal) { (old self).is_reason_against(old change, refusal) }
  claim if succeeds { @has_moved(old self, result.moves) }

  // A change edits the rules, the clock or the item that it names, and leaves all else alone.
  claim if succeeds { (old change).revises((old self).rules(), @rules()) }
  claim @clock() == if old change is :set_clock(clock) { clock } else { (old self).clock() }
  claim @fallback() == (old self).fallback()
  claim every key: K {
    (old change).item_key() == key or identical(@item_of(key), (old self).item_of(key))
  }

  claim if succeeds and (old change).item_key() is some(key) {
    (old change).makes((old self).item_of(key), @item_of(key))
  }

  claim if succeeds and (old self).is_unmentioned(old change) {
    result.rules_evaluated == 0 and result.moves.is_empty()
  }

  // That doesn't rest on the count. It runs no test, whether plainly, by a table or by a shortcut.
  claim before Sieve.reroute { not (old self).is_unmentioned(old change) }
  claim before Sieve.plan_revision { not (old self).is_unmentioned(old change) }
  claim before Sieve.plan_tick { not (old self).is_unmentioned(old change) }
  claim never uses matching.Test.passes_value except [
    Sieve.reroute,
    Sieve.plan_revision,
    Sieve.plan_tick,
  ]
  claim never uses probe.Probe.run except [Sieve.reroute, Sieve.plan_revision, Sieve.plan_tick]
  claim never uses router.Router.complete except [
    Sieve.reroute,
    Sieve.plan_revision,
    Sieve.plan_tick,
  ]

  // A clock that overturns no item's evidence does nothing to the items.
  claim if old change is :set_clock(clock) and not (old self).is_overturned_at(clock) {
    succeeds and result.rules_evaluated == 0 and result.moves.is_empty()
  }

  // It evaluates just the rules that a fresh sort would, less those that the evidence settles.
  claim if succeeds {
    result.rules_evaluated == (old self).cost_of(old change, self)
  }

  // It returns what a preview would have.
  claim if succeeds and (old self).preview(old change) returns previewed { result == previewed }

  match take change {
    :put_item(key, fields) => @put_item(key, fields)
    :remove_item(key) => @remove_item(key)
    :set_field(key, name, value) => @set_field(key, name, value)
    :clear_field(key, name) => @clear_field(key, name)
    :pin(key, bucket) => @pin(key, bucket)
    :unpin(key) => @unpin(key)
    :add_rule(rule, place) => @set_rules(with_added(@rules(), rule, place))
    :move_rule(name, place) => @set_rules(with_moved(@rules(), name, place))
    :replace_rule(rule) => @set_rules(with_replaced(@rules(), rule))
    :remove_rule(name) => @set_rules(with_removed(@rules(), name))
    :set_rules(rules) => @set_rules(rules)
    :set_clock(clock) => @set_clock(clock)
    :close_bucket(bucket) => @set_rules(with_closed(@rules(), bucket, @fallback()))
  }
}

// The number of items.
pub fn Sorter.size(self) -> Size { @keys.size }

pub fn Sorter.rules(self) -> [Rule] { @sieve.written() }

pub fn Sorter.fallback(self) -> Str { @sieve.fallback }

// The time that ages are measured from, in the caller's own unit. It starts at 0.
pub fn Sorter.clock(self) -> Int { @sieve.clock }

// The earliest later clock that would overturn some item's evidence, or none if no Int would.
// Nothing moves before that time, though nothing need move at it.
pub fn Sorter.wake_time(self) -> Int? {
  claim if result is some(time) { time > @clock() and @is_overturned_at(time) }
  claim every clock: Int {
    if clock >= @clock() and @is_overturned_at(clock) { result is some(time) and time <= clock }
  }

  @sieve.wake_time()
}

// Returns none if there is no such item.
pub fn Sorter.bucket_of(self, key: K) -> Str? {
  claim result == @fresh_bucket_of(key)

  @sieve.bucket_of(try @keys.position(key))
}

pub fn Sorter.fields_of(self, key: K) -> read Fields? {
  claim identical(result, @item_of(key)?.fields)

  @sieve.items()[try @keys.position(key)]
}

// The bucket that an item is pinned to, if there is such an item and it has a pin.
pub fn Sorter.pin_of(self, key: K) -> Str? {
  claim result == @item_of(key)?.pin

  @sieve.pin_of(try @keys.position(key))
}

// The keys of all the items, in no particular order.
pub fn Sorter.all_keys(self) -> List<K> {
  claim every key: K { result.has(key) == (@item_of(key) is not none) }
  claim result.size == @size() and result.all_distinct(key => key)

  @keys.keys()
}

// The keys of a bucket's items, in no particular order.
pub fn Sorter.items_in(self, bucket: Str) -> List<K> {
  claim every key: K { result.has(key) == (@fresh_bucket_of(key) == bucket) }
  claim every at, key in result {
    every earlier in 0..at { result[earlier] != key }
  }

  @sieve.list_bucket(bucket, @keys)
}

// How many items each bucket has, including the empty buckets of rules and the fallback.
pub fn Sorter.counts(self) -> Map<Text, Int> {
  claim every bucket: Text {
    is_named = bucket == @fallback() or any rule in @rules() { rule.bucket == bucket }
    count = @fresh_count_of(bucket)
    result.get(bucket) == if is_named or count > 0 { count } else { none }
  }

  prove every bucket: Text { @fresh_count_of(bucket) == @sieve.count_of(bucket) } by {
    @counts_by_slot(bucket)
  }

  @sieve.counts()
}

// Returns what's remembered about an item, without evaluating any rule.
pub fn Sorter.explain(self, key: K) -> Explanation? {
  claim (result is not none) == @keys.has(key)
  claim if result is some(found) and @item_of(key) is some(item) {
    found.bucket == @fresh_bucket_of(key) and found.is_true_of(item, @rules(), @clock())
  }

  claim if result is some(found) {
    every field: Text { found.mentions(field) == @rests_on(key, field) }
  }

  claim if result is some(found) {
    every position, rejection in found.rejections { @remembers(key, position, rejection.failed) }
  }

  slot = try @keys.position(key)
  if @sieve.pin_of(slot) is some(bucket) {
    return Explanation { bucket, reason: :pinned, rejections: [] }
  }

  tests = @sieve.failed_tests(slot)
  rejections =
    List.filled_by(tests.size, at => Rejection { rule: @rules()[at].name, failed: tests[at] })
  reason: Reason = if @rules().get(rejections.size) is some(rule) {
    :won_by(rule)
  } else {
    :fallback
  }

  Explanation { bucket: @sieve.bucket_of(slot), reason, rejections }
}

fn Sorter.slot_of(self, key: K) -> Size fails Refusal {
  @keys.position(key) else fail :no_such_item
}

fn Sorter.preview_put(self, take key: K, fields: Fields) -> Outcome<K> {
  claim every after: Item {
    if have_same_values(fields, after.fields) and after.pin == @item_of(key)?.pin {
      @foresees(key, after, result)
    }
  }

  prove every after: Item {
    if have_same_values(fields, after.fields) { @fares_alike(key, fields, after.fields) }
  } by {
    @same_values_fare_alike(key, fields, after.fields)
  }

  slot = @keys.position(key) else return @preview_fresh(key, none, fields)
  @recheck_outcome(key, @sieve.preview_replace(slot, fields))
}

fn Sorter.preview_fresh(self, take key: K, from: Str?, fields: Fields) -> Outcome<K> {
  route = @sieve.fresh_route(fields)
  outcome(key, from, @sieve.bucket_at(route.winner), route.rules_evaluated)
}

fn Sorter.preview_unpin(self, take key: K) -> Outcome<K> fails Refusal {
  claim succeeds == @keys.has(key)
  claim if succeeds and @item_of(key) is some(item) {
    @foresees(key, Item { ..item, pin: none }, result)
  }

  slot = @slot_of(key)
  proof @sieve.same_fields_cost_nothing(slot)
  bucket = @sieve.pin_of(slot) else return unchanged()
  @preview_fresh(key, bucket, @sieve.items()[slot])
}

fn Sorter.put_item(edit self, take key: K, take fields: Fields) -> Outcome<K> {
  claim @has_edited(old self, key, result)
  claim @item_of(key) is some(item)
    and are_alike(item.fields, fields)
    and item.pin == (old self).item_of(key)?.pin
  claim if (old self).is_unmentioned_put(key, fields) { result.is_nothing() }

  spec (before, given) = (self, key)
  if not @keys.add(key) {
    slot = @keys.position(key) else panic("the key is in use")
    recheck = @sieve.replace(slot, fields)
    proof before.sieve.skips_unmentioned(slot, @sieve.items()[slot], recheck)
    return @recheck_outcome(key, recheck)
  }

  recheck = @sieve.push(fields)
  outcome(key, none, @sieve.bucket_at(recheck.to), recheck.rules_evaluated)
}

inline fn Sorter.set_field(edit self, take key: K, name: Str, take value: Value) -> Outcome<K>
    fails Refusal {
  claim succeeds == (old self).keys.has(key)
  claim if fails {
    identical(self, old self)
  } else {
    @has_set_field(old self, key, name, value, result)
  }

  spec before = self
  field = @sieve.field(name, value)
  slot = @slot_of(key)
  recheck = @sieve.set_field(slot, field, name, value)
  proof before.sieve.skips_unmentioned(slot, @sieve.items()[slot], recheck)
  @recheck_outcome(key, recheck)
}

fn Sorter.clear_field(edit self, take key: K, name: Str) -> Outcome<K> fails Refusal {
  claim succeeds == (old self).keys.has(key)
  claim if fails {
    identical(self, old self)
  } else {
    @has_set_field(old self, key, name, none, result)
  }

  spec before = self
  field = @sieve.field(name, none)
  slot = @slot_of(key)
  recheck = @sieve.clear_field(slot, field, name)
  proof before.sieve.skips_unmentioned(slot, @sieve.items()[slot], recheck)
  @recheck_outcome(key, recheck)
}

fn Sorter.remove_item(edit self, take key: K) -> Outcome<K> fails Refusal {
  claim succeeds == (old self).keys.has(key)
  claim if fails {
    identical(self, old self)
  } else {
    @has_edited(old self, key, result) and @item_of(key) is none
  }

  slot = @slot_of(key)
  @keys.swap_remove(key)
  removed = outcome(key, @sieve.bucket_of(slot), none)
  @sieve.swap_remove(slot)

  removed
}

fn Sorter.pin(edit self, take key: K, take bucket: Text) -> Outcome<K> fails Refusal {
  claim succeeds == (old self).keys.has(key)
  claim if fails { identical(self, old self) } else { @has_set_pin(old self, key, bucket, result) }

  slot = @slot_of(key)
  pinned = outcome(key, @sieve.bucket_of(slot), bucket)
  @sieve.pin(slot, bucket)
  pinned
}

fn Sorter.unpin(edit self, take key: K) -> Outcome<K> fails Refusal {
  claim succeeds == (old self).keys.has(key)
  claim if fails { identical(self, old self) } else { @has_set_pin(old self, key, none, result) }

  slot = @slot_of(key)
  proof @sieve.same_fields_cost_nothing(slot)
  unpinned = @sieve.unpin(slot)
  (bucket, recheck) = unpinned else return unchanged()
  outcome(key, bucket, @sieve.bucket_at(recheck.to), recheck.rules_evaluated)
}

fn unchanged<K>() -> Outcome<K> { Outcome { moves: [], rules_evaluated: 0 } }

// The outcome for one item, which hasn't moved if its buckets are the same.
fn outcome<K>(take key: K, from: Str?, to: Str?, rules_evaluated: Size = 0) -> Outcome<K> {
  Outcome { moves: if from == to { [] } else { [Move { key, from, to }] }, rules_evaluated }
}

fn Sorter.recheck_outcome(self, take key: K, recheck: Recheck?) -> Outcome<K> {
  proved require if recheck is some(known) { max(known.from, known.to) <= @rules().size }

  Recheck { from, to, rules_evaluated } = recheck else return unchanged()
  outcome(key, @sieve.bucket_at(from), @sieve.bucket_at(to), rules_evaluated)
}

fn Sorter.revision_outcome(self, revision: Revision) -> Outcome<K> {
  proved require @sieve.can_follow(revision)
  claim @are_moves_under(revision.written(), @clock(), result.moves)
  claim result.rules_evaluated == revision.rules_evaluated

  moves = @moves_for(@sieve.moving(revision), revision.written(), proof_only(@clock()))
  Outcome { moves, rules_evaluated: revision.rules_evaluated }
}

fn Sorter.tick_outcome(self, tick: Tick) -> Outcome<K> {
  proved require @sieve.can_tick(tick)
  claim @is_overturned_at(tick.clock) or result.moves.is_empty()
  claim @are_moves_under(@rules(), tick.clock, result.moves)
  claim result.rules_evaluated == tick.rules_evaluated

  moves = @moves_for(@sieve.moving_at(tick), @rules(), proof_only(tick.clock))
  Outcome { moves, rules_evaluated: tick.rules_evaluated }
}

// The rules and the clock are those after the change.
fn Sorter.moves_for(self, shifts: [Shift], rules: [Rule], clock: ProofOnly<Int>) -> List<Move<K>> {
  proved require @sieve.are_moving(rules, clock, shifts)
  claim @are_moves_under(rules, clock, result) and result.size == shifts.size

  moves = spread(shifts.size, at => @move_for(shifts[at], rules, clock))
  proof @shifts_are_moves(rules, clock, shifts, moves)
  moves
}

fn Sorter.move_for(self, shift: Shift, rules: [Rule], clock: ProofOnly<Int>) -> Move<K> {
  proved require @sieve.is_move(rules, clock, shift)
  claim @is_move_for(rules, clock, shift, result)

  Move {
    key: @keys.key_at(shift.slot),
    from: @sieve.bucket_at(shift.from),
    to: bucket_among(rules, shift.to, @fallback()),
  }
}

fn Sorter.preview_rules(self, take rules: List<Rule>) -> Outcome<K> fails Refusal {
  claim succeeds == has_unique_names(old rules)

  check_names(rules)
  @revision_outcome(@sieve.plan_revision(rules))
}

fn Sorter.set_rules(edit self, take rules: List<Rule>) -> Outcome<K> fails Refusal {
  claim succeeds == has_unique_names(old rules)
  claim if succeeds { @rules() == old rules } else { identical(self, old self) }
  claim @fallback() == (old self).fallback() and @clock() == (old self).clock()
  claim every key: K { identical(@item_of(key), (old self).item_of(key)) }
  claim if succeeds { result.rules_evaluated == (old self).cost_of_rules(@rules()) }

  claim if succeeds and (old self).preview_rules(rules) returns previewed { result == previewed }
  claim if succeeds { @has_moved(old self, result.moves) }

  check_names(rules)
  revision = @sieve.plan_revision(rules)
  moved = @revision_outcome(revision)
  @sieve.revise(revision)
  prove every key: K {
    @fresh_bucket_of(key) == (old self).bucket_under(@rules(), @clock(), key)
  }

  moved
}

fn Sorter.set_clock(edit self, clock: Int) -> Outcome<K> {
  claim @clock() == clock
    and @rules() == (old self).rules()
    and @fallback() == (old self).fallback()
  claim every key: K { identical(@item_of(key), (old self).item_of(key)) }
  claim result.rules_evaluated == (old self).sieve.cost_of_clock(clock)
  claim (old self).is_overturned_at(clock) or result.is_nothing()
  claim @has_moved(old self, result.moves)

  tick = @sieve.plan_tick(clock)
  moved = @tick_outcome(tick)
  @sieve.set_clock(tick)
  prove every key: K {
    @fresh_bucket_of(key) == (old self).bucket_under(@rules(), clock, key)
  }

  moved
}

fn with_added(take rules: List<Rule>, take rule: Rule, place: Place) -> List<Rule> fails Refusal {
  rules.insert(gap_at(rules, place), rule)
  rules
}

// The place is found while the rule is still there, so moving it next to itself does nothing.
fn with_moved(take rules: List<Rule>, name: Str, place: Place) -> List<Rule> fails Refusal {
  from = position_of(rules, name)
  gap = gap_at(rules, place)
  rule = rules.remove(from)
  rules.insert(if gap > from { gap - 1 } else { gap }, rule)
  rules
}

fn with_replaced(take rules: List<Rule>, take rule: Rule) -> List<Rule> fails Refusal {
  position = position_of(rules, rule.name)
  rules[position] = rule
  rules
}

fn with_removed(take rules: List<Rule>, name: Str) -> List<Rule> fails Refusal {
  _ = rules.remove(position_of(rules, name))
  rules
}

fn with_closed(rules: [Rule], bucket: Str, fallback: Str) -> List<Rule> fails Refusal {
  claim succeeds == (bucket != fallback and sends_to(rules, bucket))
  claim if succeeds { result == without_bucket(rules, bucket) }
  claim if succeeds and has_unique_names(rules) { has_unique_names(result) }

  if bucket == fallback { fail :closes_fallback(bucket) }
  if not rules.any(rule => rule.bucket == bucket) { fail :no_rule_sends_to(bucket) }
  rules.filter(rule => rule.bucket != bucket)
}

// How many of the rules come before a place.
fn gap_at(rules: [Rule], place: Place) -> Size fails Refusal {
  match place {
    :first => 0
    :last => rules.size
    :before(name) => position_of(rules, name)
    :after(name) => position_of(rules, name) + 1
  }
}

fn position_of(rules: [Rule], name: Str) -> Size fails Refusal {
  rules.find_where(rule => rule.name == name) else fail :no_such_rule(name)
}

fn check_names(rules: [Rule]) fails Refusal {
  claim succeeds == has_unique_names(rules)
  claim succeeds or fails :duplicate_rule(repeated) and repeats_name(rules, repeated)

  var names = Set<Text>()
  for position, rule in rules {
    invariant every name: Text { names.has(name) == has_rule(rules[..position], name) }

    if not names.add(rule.name) { fail :duplicate_rule(rule.name) }
  }
}
