// The promises that span several calls. Each is a function that makes those calls as a user would.
// This file is only here for its claims, and the package's users can't import it.

// This covers the whole package. In a module that users import, it would fail their releases, which
// don't use the claims to prove the guards of generic code.
must only panic explicitly

import ./buckets { Change, Refusal, Rule, Sorter, Value }

// A pinned item stays in its bucket through any changes, but for those that remove it or its pin.
pub fn pin_then_change(edit sorter: Sorter<Text>, key: Text, bucket: Text, changes: [Change<Text>])
    fails Refusal {
  require every change in changes { not ends_pin(change, key) }
  claim succeeds == ((old sorter).bucket_of(key) is not none)
  claim if succeeds { sorter.bucket_of(key) == bucket }

  sorter.apply(:pin(key, bucket))
  for change in changes {
    invariant sorter.is_pinned_to(key, bucket)

    _ = sorter.apply(change) catch _ { continue }
  }
}

fn ends_pin(change: Change<Text>, key: Str) -> Bool {
  change is :unpin(other) | :pin(other, _) | :remove_item(other) and other == key
}

// A preview is just what the change then does.
pub fn preview_then_apply(edit sorter: Sorter<Text>, change: Change<Text>) -> Bool fails Refusal {
  claim succeeds == (old sorter).accepts(change)
  claim if succeeds { result }

  preview = sorter.preview(change)
  sorter.apply(change) == preview
}

// Setting a field that an item's explanation doesn't mention evaluates no rules.
pub fn explain_then_set(edit sorter: Sorter<Text>, key: Text, field: Text, value: Value) -> Bool
    fails Refusal {
  claim succeeds and result

  explanation = sorter.explain(key) else return true
  if explanation.mentions(field) { return true }
  outcome = sorter.apply(:set_field(key, field, value))
  outcome.rules_evaluated == 0 and sorter.bucket_of(key) == explanation.bucket
}

// An item is listed in its own bucket, and in no other.
pub fn is_in_one_bucket(sorter: Sorter<Text>, key: Text, bucket: Text) -> Bool {
  claim result

  (sorter.bucket_of(key) is none) == (sorter.fields_of(key) is none)
    and sorter.items_in(bucket).has(key) == (sorter.bucket_of(key) == bucket)
}

// No edit of the rules moves a pinned item, or says that it has.
pub fn edit_rules_around_pin(edit sorter: Sorter<Text>, key: Text, change: Change<Text>) -> Bool
    fails Refusal {
  require change is :add_rule(_, _)
    | :move_rule(_, _)
    | :replace_rule(_)
    | :remove_rule(_)
    | :set_rules(_)
    | :close_bucket(_)
  claim if succeeds { result }

  bucket: Text = sorter.pin_of(key) else return true
  outcome = sorter.apply(change)
  sorter.bucket_of(key) == bucket and outcome.moves.all(move => move.key != key)
}

// A caller who sleeps until the wake time misses nothing.
pub fn sleep_until(edit sorter: Sorter<Text>, clock: Int, key: Text) -> Bool fails Refusal {
  require clock >= sorter.clock()
  claim succeeds and result

  if sorter.wake_time() is some(time) and time <= clock { return true }
  bucket: Text? = sorter.bucket_of(key)
  outcome = sorter.apply(:set_clock(clock))
  outcome.moves.is_empty() and outcome.rules_evaluated == 0 and sorter.bucket_of(key) == bucket
}

// Setting the clock is never refused. It doesn't move a pinned item, or say that it has.
pub fn set_clock_around_pin(edit sorter: Sorter<Text>, key: Text, clock: Int) -> Bool
    fails Refusal {
  claim succeeds and result and sorter.clock() == clock

  pin: Text? = sorter.pin_of(key)
  outcome = sorter.apply(:set_clock(clock))
  pin is none or sorter.bucket_of(key) == pin and outcome.moves.all(move => move.key != key)
}

// Rules that only send their items to other buckets, or that don't change at all, evaluate nothing.
pub fn rename_buckets(edit sorter: Sorter<Text>, rules: List<Rule>) -> Bool fails Refusal {
  require rules.size == sorter.rules().size and every at, rule in rules {
    rule.name == sorter.rules()[at].name and rule.tests == sorter.rules()[at].tests
  }

  claim succeeds and result

  proof sorter.same_tests_cost_nothing(rules)
  sorter.apply(:set_rules(rules)).rules_evaluated == 0
}

// Closing a bucket loses no item, and moves none that was in another bucket.
pub fn close_around_item(edit sorter: Sorter<Text>, bucket: Text, key: Text) -> Bool fails Refusal {
  claim if succeeds { result }

  proof sorter.closing_spares(key, bucket)
  was: Text = sorter.bucket_of(key) else return true
  outcome = sorter.apply(:close_bucket(bucket))
  now = sorter.bucket_of(key) else return false
  was == bucket or now == was and outcome.moves.all(move => move.key != key)
}

// No rule sends items to a closed bucket, and the other rules are as they were, in their order.
pub fn close_among_rules(edit sorter: Sorter<Text>, bucket: Text) fails Refusal {
  spec rules = (old sorter).rules()
  claim succeeds == (bucket != sorter.fallback() and any rule in rules { rule.bucket == bucket })
  claim if succeeds {
    every rule in sorter.rules() { rule.bucket != bucket }
  }

  claim if succeeds {
    sorter.rules() == rules.filter(rule => rule.bucket != bucket)
  }

  sorter.apply(:close_bucket(bucket))
}

// A closed bucket lists just the items that were pinned to it.
pub fn close_then_list(edit sorter: Sorter<Text>, bucket: Text) -> List<Text> fails Refusal {
  claim if succeeds {
    every key: Text { result.has(key) == (old sorter).is_pinned_to(key, bucket) }
  }

  sorter.apply(:close_bucket(bucket))
  sorter.items_in(bucket)
}

// If none was, it's gone from the counts.
pub fn close_then_count(edit sorter: Sorter<Text>, bucket: Text) -> Map<Text, Int> fails Refusal {
  spec has_no_pins = every key: Text { not (old sorter).is_pinned_to(key, bucket) }
  claim if succeeds and has_no_pins { not result.has(bucket) }

  sorter.apply(:close_bucket(bucket))
  prove if has_no_pins {
    every key: Text { sorter.fresh_bucket_of(key) != bucket }
  }

  sorter.counts()
}

// At worst, closing a bucket tries each remaining rule on each of that bucket's items.
pub fn close_for_cost(edit sorter: Sorter<Text>, bucket: Text) -> Size fails Refusal {
  claim if succeeds {
    result <= (old sorter).fresh_count_of(bucket) * sorter.rules().size
  }

  proof sorter.closing_costs_little(bucket)
  sorter.apply(:close_bucket(bucket)).rules_evaluated
}

// A generic function is proved for the types that it's called with. So these call all of them.
pub fn with_int_keys(change: Change<Int>, key: Int) fails Refusal { call_everything(change, key) }

pub fn with_text_keys(change: Change<Text>, key: Text) fails Refusal {
  call_everything(change, key)
}

pub data CompoundKey { name: Text, version: (u32, Bool), bytes: List<u8>? }

pub fn with_compound_keys(change: Change<CompoundKey>, key: CompoundKey) fails Refusal {
  call_everything(change, key)
}

fn call_everything<K: Key + Copy + Owned>(change: Change<K>, key: K) fails Refusal {
  var sorter = Sorter<K>.new("")
  _ = sorter.preview(change)
  sorter.apply(change)
  _ = (sorter.bucket_of(key), sorter.fields_of(key), sorter.pin_of(key), sorter.explain(key))
  _ = (sorter.items_in(""), sorter.counts(), sorter.all_keys(), sorter.clock(), sorter.wake_time())
}
