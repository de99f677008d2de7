// The terms that the package's claims are written in. None of this is compiled.

part of buckets

// All that a caller has given for an item.
data Item { fields: Fields, pin: Text? }

// Whether an item has a field, and a condition is true of its value.
spec fn meets(fields: Fields, field: Str, condition: Condition, clock: Int) -> Bool {
  fields.get(field) is some(value) and condition.is_met_at(value, clock)
}

// The bucket that a fresh evaluation gives an item. This looks at no evidence.
pub spec fn Sorter.fresh_bucket_of(self, key: K) -> Str? {
  slot = try @keys.position(key)
  if @sieve.pin_at(slot) is some(bucket) { return bucket }
  winner = first_match(@rules(), @sieve.items()[slot], @sieve.clock)
  if winner < @rules().size { @rules()[winner].bucket } else { @sieve.fallback }
}

// How many items a fresh evaluation would put in a bucket.
pub spec fn Sorter.fresh_count_of(self, bucket: Str) -> Int {
  range_list(0, @keys.size)
    .count(at => 0 <= at < @keys.size and @fresh_bucket_of(@keys.key_at(at)) == bucket)
}

spec fn Sorter.item_of(self, key: K) -> Item? {
  slot = try @keys.position(key)
  Item { fields: @sieve.items()[slot], pin: @sieve.pin_at(slot) }
}

pub spec fn Sorter.is_pinned_to(self, key: K, bucket: Str) -> Bool { @item_of(key)?.pin == bucket }

// Whether these are the items that are in another bucket than before, with each listed once.
pub spec fn Sorter.has_moved(self, before: Sorter<K>, moves: [Move<K>]) -> Bool {
  (every at, move in moves {
    move.from == before.fresh_bucket_of(move.key)
      and move.to == @fresh_bucket_of(move.key)
      and move.from != move.to
      and every earlier in 0..at { moves[earlier].key != move.key }
  })
    and every key: K {
      @fresh_bucket_of(key) == before.fresh_bucket_of(key) or any move in moves { move.key == key }
    }
}

// The item that a change is about, or none if it's about the rules or the clock.
pub spec fn Change.item_key(self) -> K? {
  match self {
    :put_item(key, _) | :remove_item(key) | :pin(key, _) | :unpin(key) => key
    :set_field(key, _, _) | :clear_field(key, _) => key
    :add_rule(_, _) | :move_rule(_, _) | :replace_rule(_) | :remove_rule(_) | :set_rules(_) => none
    :set_clock(_) | :close_bucket(_) => none
  }
}

// Whether a change of one item turns it into this. An item that isn't there is none.
spec fn Change.makes(self, before: Item?, after: Item?) -> Bool {
  item = after else return self is :remove_item(_)
  pin = before?.pin
  fields = before?.fields else Map()
  match self {
    :put_item(_, given) => item.pin == pin and are_alike(item.fields, given)
    :set_field(_, name, value) => item.pin == pin and differ_in(fields, item.fields, name, value)
    :clear_field(_, name) => item.pin == pin and differ_in(fields, item.fields, name, none)
    :pin(_, bucket) => item.pin == bucket and identical(item.fields, fields)
    :unpin(_) => item.pin is none and identical(item.fields, fields)
    else => false
  }
}

// Whether a change turns the rules into these.
spec fn Change.revises(self, before: [Rule], after: [Rule]) -> Bool {
  match self {
    :add_rule(rule, place) => any to in 0..after.size {
      after[to] == rule and is_at(after, to, place) and without(after, to) == before
    }
    :move_rule(name, place) if place == :before(name) or place == :after(name) => after == before
    :move_rule(name, place) => any from, rule in before {
      rule.name == name and any to in 0..after.size {
        after[to] == rule
          and is_at(after, to, place)
          and without(after, to) == without(before, from)
      }
    }
    :replace_rule(given) =>
      after == before.map(rule => if rule.name == given.name { given } else { rule })
    :remove_rule(name) => any from, rule in before {
      rule.name == name and after == without(before, from)
    }
    :set_rules(given) => after == given
    :close_bucket(bucket) => after == without_bucket(before, bucket)
    else => after == before
  }
}

// Whether the rule at a position is in that place among the others.
spec fn is_at(rules: [Rule], position: Int, place: Place) -> Bool {
  match place {
    :first => position == 0
    :last => position == rules.size - 1
    :before(name) => rules.get(position + 1)?.name == name
    :after(name) => rules.get(position - 1)?.name == name
  }
}

spec fn without(rules: [Rule], position: Int) -> [Rule] {
  require 0 <= position < rules.size

  rules[..position] + rules[position + 1..]
}

// A change is refused only if it names an item or a rule that isn't there, repeats a rule's name,
// or closes the fallback or a bucket that no rule sends items to.
pub spec fn Sorter.accepts(self, change: Change<K>) -> Bool {
  rules = @rules()
  match change {
    :put_item(_, _) | :set_clock(_) => true
    :remove_item(key) | :pin(key, _) | :unpin(key) => @keys.has(key)
    :set_field(key, _, _) | :clear_field(key, _) => @keys.has(key)
    :add_rule(rule, place) => not has_rule(rules, rule.name) and has_place(rules, place)
    :move_rule(name, place) => has_rule(rules, name) and has_place(rules, place)
    :replace_rule(rule) => has_rule(rules, rule.name)
    :remove_rule(name) => has_rule(rules, name)
    :set_rules(given) => has_unique_names(given)
    :close_bucket(bucket) => bucket != @sieve.fallback and sends_to(rules, bucket)
  }
}

// Whether a refusal says something that's really wrong with a change.
pub spec fn Sorter.is_reason_against(self, change: Change<K>, refusal: Refusal) -> Bool {
  match refusal {
    :no_such_item => change.item_key() is some(key) and not @keys.has(key)
    :no_such_rule(name) => change.needs_rule(name) and not has_rule(@rules(), name)
    :duplicate_rule(name) => match change {
      :add_rule(rule, _) => rule.name == name and has_rule(@rules(), name)
      :set_rules(given) => repeats_name(given, name)
      else => false
    }
    :closes_fallback(bucket) => change.closes(bucket) and bucket == @sieve.fallback
    :no_rule_sends_to(bucket) =>
      change.closes(bucket) and bucket != @sieve.fallback and not sends_to(@rules(), bucket)
  }
}

spec fn Change.needs_rule(self, name: Text) -> Bool {
  match self {
    :add_rule(_, place) => place == :before(name) or place == :after(name)
    :move_rule(moved, place) => moved == name or place == :before(name) or place == :after(name)
    :replace_rule(rule) => rule.name == name
    :remove_rule(removed) => removed == name
    else => false
  }
}

spec fn Change.closes(self, bucket: Str) -> Bool {
  self is :close_bucket(closed) and closed == bucket
}

spec fn sends_to(rules: [Rule], bucket: Str) -> Bool {
  any rule in rules { rule.bucket == bucket }
}

spec fn repeats_name(rules: [Rule], name: Str) -> Bool {
  any at, rule in rules {
    rule.name == name and any earlier in 0..at { rules[earlier].name == name }
  }
}

spec fn has_rule(rules: [Rule], name: Str) -> Bool {
  any rule in rules { rule.name == name }
}

spec fn has_place(rules: [Rule], place: Place) -> Bool {
  match place {
    :first | :last => true
    :before(name) | :after(name) => has_rule(rules, name)
  }
}

// A pinned item's evidence is its pin. Any other's is its winner, if it has one, and a test that it
// fails of each rule before that.
spec fn Explanation.is_true_of(self, item: Item, rules: [Rule], clock: Int) -> Bool {
  if item.pin is not none { return @reason == :pinned and @rejections.is_empty() }

  winner = @rejections.size
  winner <= rules.size
    and (every position, rejection in @rejections {
      rejection.rule == rules[position].name
        and rules[position].tests.has(rejection.failed)
        and not rejection.failed.is_passed_at(item.fields, clock)
    })
    and match @reason {
      :pinned => false
      :won_by(rule) =>
        winner < rules.size and rule == rules[winner] and rule.matches_at(item.fields, clock)
      :fallback => winner == rules.size
    }
}

// Whether an item's remembered evidence mentions a field.
pub spec fn Sorter.rests_on(self, key: K, field: Str) -> Bool {
  @keys.position(key) is some(slot) and @sieve.rests_on(slot, field)
}

// Whether at some clock an unpinned item fails a test of its winner, or passes a remembered one.
pub spec fn Sorter.is_overturned_at(self, clock: Int) -> Bool { @sieve.overturns_any(clock) }

// Whether a change edits only fields that its item's evidence doesn't mention.
pub spec fn Sorter.is_unmentioned(self, change: Change<K>) -> Bool {
  match change {
    :set_field(key, name, _) | :clear_field(key, name) => not @rests_on(key, name)
    :put_item(key, fields) => @is_unmentioned_put(key, fields)
    else => false
  }
}

spec fn Sorter.is_unmentioned_put(self, key: K, fields: Fields) -> Bool {
  @item_of(key) is some(item) and every name: Text {
    item.fields.get(name) == fields.get(name) or not @rests_on(key, name)
  }
}

// Whether this is the one test that an item is remembered to fail, of the rule at a position.
spec fn Sorter.remembers(self, key: K, position: Int, failed: Test) -> Bool {
  @keys.position(key) is some(slot) and @sieve.remembers_only(slot, position, failed)
}

// How many evaluations a change needs, to make one sorter into another.
pub spec fn Sorter.cost_of(self, change: Change<K>, after: Sorter<K>) -> Int {
  if change is :set_clock(clock) { return @sieve.cost_of_clock(clock) }

  key = change.item_key() else return @cost_of_rules(after.rules())
  @cost_of_item(key, after.item_of(key))
}

// For each unpinned item, the new rules up to its winner that its evidence doesn't settle.
spec fn Sorter.cost_of_rules(self, rules: [Rule]) -> Int {
  @sieve.cost_of_slots(0, @keys.size, rules)
}

// The same, for one item that's edited. One that was missing or pinned has no evidence.
spec fn Sorter.cost_of_item(self, key: K, after: Item?) -> Int {
  item = after else return 0
  if item.pin is not none { return 0 }

  if @keys.position(key) is some(slot) and @sieve.pin_at(slot) is none {
    @sieve.cost_of_fields(slot, item.fields)
  } else {
    tried_count(@rules(), item.fields, @sieve.clock)
  }
}
