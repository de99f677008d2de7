// Items, rules, and the evidence of how the rules sort the items. An item passes down the rules
// until one wins it, and leaves a failed test behind at each of the others.
//
// Each edit has two halves. Planning it only reads, and does all of the evaluating. Committing the
// plan only writes. So a preview is just a plan that's thrown away.

part revision

import bitset { BitSet }
import ./evidence { Evidence }
import ./matching { Fields, Rule, Verdict }

// A pinned item sits in its pin's bucket. It meets no rule, and so it has no evidence.
pub data Item { fields: Fields, pin: Text? }

pub type Sieve {
  pub readonly fallback: Text,
  pub readonly rules: List<Rule>,
  pub readonly items: List<Item>,
  unpinned: BitSet,
  evidence: List<Evidence>,  // There is one for each rule.
}

// An item's way down the rules. It has a failed test for each rule that turns the item down, so the
// rule after those is the winner, if there is one.
type Route { failed_tests: List<u32> = [], rules_evaluated: Size = 0 }

// The plan for adding an item, or for replacing one.
pub type Placement { slot: Size, item: Item, route: Route }

pub fn Sieve.new(take fallback: Text, take rules: List<Rule>) -> Sieve {
  evidence = rules.map(rule => Evidence.new(rule.tests.size))
  Sieve { fallback, rules, items: [], unpinned: BitSet.new(), evidence }
}

pub fn Sieve.bucket_of(self, slot: Size) -> Str {
  if @items[slot].pin is some(bucket) { bucket } else { @bucket_at(@winner_of(slot)) }
}

// The position of the rule that won an unpinned item, or the number of rules if none did. Just the
// rules before that one have rejected it, so a binary search finds it, and no item has to store a
// position that an edit of the rules would shift.
fn Sieve.winner_of(self, slot: Size) -> Size {
  @evidence.partition_point(each => each.has_rejected(slot))
}

fn Sieve.bucket_at(self, winner: Size) -> Str {
  if winner < @rules.size { @rules[winner].bucket } else { @fallback }
}

pub fn Sieve.slots_in(self, bucket: Str) -> List<Size> {
  var slots = if bucket == @fallback { @reaching(@rules.size) } else { BitSet.new() }
  for position, rule in @rules {
    if rule.bucket == bucket { slots.add_all(@evidence[position].won) }
  }

  for slot in @pinned() {
    if @items[slot].pin == bucket { slots.add(slot) }
  }

  slots.list()
}

pub fn Sieve.counts(self) -> Map<Text, Int> {
  var counts = Map<Text, Int>()
  for position, rule in @rules {
    counts.get_or_insert(rule.bucket, 0) += @evidence[position].won.count()
  }

  counts.get_or_insert(@fallback, 0) += @reaching(@rules.size).count()
  for slot in @pinned() { counts.increment(@bucket_of(slot)) }
  counts
}

fn Sieve.pinned(self) -> List<Size> { @unpinned.complement(@items.size).list() }

// The unpinned items that no rule before this position wins.
fn Sieve.reaching(self, position: Size) -> BitSet {
  if position == 0 { @unpinned } else { @evidence[position - 1].rejected() }
}

// The position of the test that an item is remembered to fail, for each rule before its winner.
pub fn Sieve.failed_tests(self, slot: Size) -> List<Size> {
  var failed_tests = List<Size>()
  for each in @evidence {
    some(:failed(test)) = each.recall(slot) else break
    failed_tests.push(test)
  }

  failed_tests
}

// Plans to put an item in a slot. For a new item, that's the slot after the last.
pub fn Sieve.plan_placement(self, slot: Size, take item: Item) -> Placement {
  if item.pin is not none { return Placement { slot, item, route: Route {} } }

  changed = if @items.get(slot) is some(before) {
    changed_fields(before.fields, item.fields)
  } else {
    []
  }

  route = @route(0, slot, item.fields, changed)
  Placement { slot, item, route }
}

pub fn Placement.rules_evaluated(self) -> Size { @route.rules_evaluated }

pub fn Sieve.bucket_after(self, placement: Placement) -> Str {
  if placement.item.pin is some(bucket) {
    bucket
  } else {
    @bucket_at(placement.route.failed_tests.size)
  }
}

pub fn Sieve.place(edit self, take placement: Placement) {
  Placement { slot, item, route } = take placement
  if item.pin is none {
    @unpinned.add(slot)
    record(edit @evidence, slot, route.failed_tests)
  } else {
    @unpinned.remove(slot)
    forget(edit @evidence, slot)
  }

  if slot < @items.size { @items[slot] = item } else { @items.push(item) }
}

// Removes an item. The last one takes over its slot, along with its own evidence.
pub fn Sieve.swap_remove(edit self, slot: Size) {
  last = @items.size - 1
  for edit each in @evidence { each.swap_remove(slot, last) }
  if @unpinned.has(last) { @unpinned.add(slot) } else { @unpinned.remove(slot) }
  @unpinned.remove(last)
  @items.swap_remove(slot)
}

// Follows an item down the rules from a position on. A rule is evaluated only if no verdict is
// remembered, or the verdict rests on a changed field.
fn Sieve.route(self, start: Size, slot: Size, fields: Fields, changed: [Text]) -> Route {
  var route = Route {}
  for position in start..@rules.size {
    rule = @rules[position]
    verdict = if @evidence[position].recall(slot) is some(known)
        and not rule.rests_on(known, changed) {
      known
    } else {
      route.rules_evaluated += 1
      rule.evaluate(fields)
    }

    :failed(test) = verdict else break
    route.failed_tests.push(u32(test))
  }

  route
}

// Replaces what's remembered about a slot with a route's verdicts.
fn record(edit evidence: [Evidence], slot: Size, failed_tests: [u32]) {
  for position, test in failed_tests { evidence[position].remember(slot, :failed(test)) }

  winner = failed_tests.size
  if winner < evidence.size {
    evidence[winner].remember(slot, :matched)
    forget(edit evidence[winner + 1..], slot)
  }
}

// An item that didn't get as far as one rule didn't get to the later ones, so this stops there.
fn forget(edit evidence: [Evidence], slot: Size) {
  for edit each in evidence {
    if not each.forget(slot) { break }
  }
}

// The names of the fields that were added, removed or given another value.
fn changed_fields(before: Fields, after: Fields) -> List<Text> {
  var changed = List<Text>()
  for name, value in after {
    if before.get(name) != value { changed.push(name) }
  }

  for name, _ in before {
    if not after.has(name) { changed.push(name) }
  }

  changed
}
