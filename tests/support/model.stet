// A slow and plain sorter, which remembers nothing. It shares only types with the package.

import buckets { Change, Fields, Place, Refusal, Rule, Test }

pub data Model {
  fallback: Text,
  rules: List<Rule> = [],
  items: Map<Int, Fields> = Map(),
  pins: Map<Int, Text> = Map(),
  clock: Int = 0,
}

pub fn passes(test: Test, fields: Fields, clock: Int) -> Bool {
  value = fields.get(test.field) else return test.is_negated
  holds = match (test.condition, value) {
    (:exists, _) => true
    (:equals(other), _) => other == value
    (:one_of(others), _) => others.any(other => other == value)
    (:at_least(bound), :number(number)) => not number < bound
    (:at_most(bound), :number(number)) => not number > bound
    (:contains(part), :text(text)) => text.find_bytes(part) is not none
    (:starts_with(part), :text(text)) => text.strip_prefix(part) is not none
    (:ends_with(part), :text(text)) => text.strip_suffix(part) is not none
    (:has_tag(tag), :tags(tags)) => tags.any(other => other == tag)
    (:age_at_least(bound), :number(time)) => not i128(clock) < i128(time) + bound
    (:age_at_most(bound), :number(time)) => not i128(clock) > i128(time) + bound
    else => false
  }

  if test.is_negated { not holds } else { holds }
}

pub fn is_of_age(test: Test) -> Bool { test.condition is :age_at_least(_) | :age_at_most(_) }

// The test to remember when a rule is tried on an item, and fails.
pub fn Model.test_to_remember(self, rule: Rule, key: Int) -> Test? {
  failed = rule.tests.filter(test => not passes(test, @items[key], @clock))
  failed.first_where(test => not is_of_age(test)) else failed.first()
}

// The rules that a fresh evaluation tries on an item, and the one that wins it.
pub fn Model.evaluate(self, key: Int) -> ([Rule], read Rule?) {
  if not @items.has(key) or @pins.has(key) { return (@rules[..0], none) }

  fields = @items[key]
  for position, rule in @rules {
    if rule.tests.all(test => passes(test, fields, @clock)) {
      return (@rules[..position + 1], rule)
    }
  }

  (@rules, none)
}

pub fn Model.bucket_of(self, key: Int) -> Text? {
  if not @items.has(key) { return none }
  if @pins.has(key) { return @pins[key] }
  (_, winner) = @evaluate(key)
  if winner is some(rule) { rule.bucket } else { @fallback }
}

pub fn Model.after(self, change: Change<Int>) -> Model fails Refusal {
  var next = copy self
  match change {
    :put_item(key, fields) => next.items[key] = fields
    :remove_item(key) => {
      next.items.swap_remove(@known_key(key))
      next.pins.swap_remove(key)
    }
    :set_field(key, name, value) => next.items[@known_key(key)][name] = value
    :clear_field(key, name) => next.items[@known_key(key)].swap_remove(name)
    :pin(key, bucket) => next.pins[@known_key(key)] = bucket
    :unpin(key) => next.pins.swap_remove(@known_key(key))
    :add_rule(rule, place) => next.rules = @with_placed(rule, place, keep: _ => true)
    :move_rule(name, place) =>
      next.rules = @with_placed(@named(name), place, keep: rule => rule.name != name)
    :replace_rule(new) => {
      replaced = @named(new.name)
      next.rules = @rules.map(rule => if rule == replaced { new } else { rule })
    }
    :remove_rule(name) => {
      removed = @named(name)
      next.rules.retain(rule => rule != removed)
    }
    :set_rules(rules) => next.rules = rules
    :set_clock(clock) => next.clock = clock
    :close_bucket(bucket) => {
      if bucket == @fallback { fail :closes_fallback(bucket) }
      for position, rule in reverse @rules {
        if rule.bucket == bucket { _ = next.rules.remove(position) }
      }

      if next.rules == @rules { fail :no_rule_sends_to(bucket) }
    }
  }

  for position, rule in next.rules {
    if next.rules[..position].any(other => other.name == rule.name) {
      fail :duplicate_rule(rule.name)
    }
  }

  next
}

fn Model.known_key(self, key: Int) -> Int fails Refusal {
  if not @items.has(key) { fail :no_such_item }
  key
}

fn Model.named(self, name: Str) -> Rule fails Refusal {
  @rules.first_where(rule => rule.name == name) else fail :no_such_rule(name)
}

fn Model.with_placed(self, placed: Rule, place: Place, keep: fn(Rule) -> Bool) -> List<Rule>
    fails Refusal {
  if place is :before(name) | :after(name) { _ = @named(name) }

  var rules = List<Rule>()
  if place == :first { rules.push(placed) }
  for rule in @rules {
    if place == :before(rule.name) { rules.push(placed) }
    if keep(rule) { rules.push(rule) }
    if place == :after(rule.name) { rules.push(placed) }
  }

  if place == :last { rules.push(placed) }
  rules
}
