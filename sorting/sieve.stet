// Items, rules, and the evidence of how the rules sort the items. An item passes down the rules
// until one wins it, and leaves a failed test behind at each of the others.
//
// Each edit has two halves. Planning it only reads, and does all of the evaluating. Committing the
// plan only writes. So a preview is just a plan that's thrown away.

part revision

import bitset { BitSet }
import ./evidence { Evidence }
import ./matching { Fields, Rule, Verdict }

// A pinned item sits in its pin's bucket. It meets no rule, and so it has no evidence.
pub data Item { fields: Fields, pin: Text? }

pub type Sieve {
  pub readonly fallback: Text,
  pub readonly rules: List<Rule>,
  pub readonly items: List<Item>,
  unpinned: BitSet,
  evidence: List<Evidence>,  // There is one for each rule.
  readers: Readers,
}

// For each field, the positions of the rules that test it.
type Readers = Map<Text, List<Size>>

// An item's way down the rules. It has a failed test for each rule that turns the item down, so the
// rule after those is the winner, if there is one.
type Route { failed_tests: List<u32> = [], rules_evaluated: Size = 0 }

// The plan for adding an item, or for replacing one.
pub type Placement { slot: Size, item: Item, update: Update }

// What becomes of the item's evidence.
type Update = keep | drop | replace(Route)

pub fn Sieve.new(take fallback: Text, take rules: List<Rule>) -> Sieve {
  evidence = rules.map(rule => Evidence.new(rule.tests.size))
  readers = readers_of(rules)
  Sieve { fallback, rules, items: [], unpinned: BitSet.new(), evidence, readers }
}

pub fn Sieve.bucket_of(self, slot: Size) -> Str {
  if @items[slot].pin is some(bucket) {
    bucket
  } else {
    bucket_at(@rules, @winner_of(slot), @fallback)
  }
}

// The position of the rule that won an unpinned item, or the number of rules if none did. Just the
// rules before that one have rejected it, so a binary search finds it, and no item has to store a
// position that an edit of the rules would shift.
fn Sieve.winner_of(self, slot: Size) -> Size {
  @evidence.partition_point(each => each.has_rejected(slot))
}

fn bucket_at(rules: [Rule], winner: Size, fallback: Str) -> Str {
  if winner < rules.size { rules[winner].bucket } else { fallback }
}

pub fn Sieve.slots_in(self, bucket: Str) -> List<Size> {
  var slots = if bucket == @fallback { @reaching(@rules.size) } else { BitSet.new() }
  for position, rule in @rules {
    if rule.bucket == bucket { slots.add_all(@evidence[position].won) }
  }

  for slot in @pinned() {
    if @items[slot].pin == bucket { slots.add(slot) }
  }

  slots.list()
}

pub fn Sieve.counts(self) -> Map<Text, Int> {
  var counts = Map<Text, Int>()
  for position, rule in @rules {
    counts.get_or_insert(rule.bucket, 0) += @evidence[position].won.count()
  }

  counts.get_or_insert(@fallback, 0) += @reaching(@rules.size).count()
  for slot in @pinned() { counts.increment(@bucket_of(slot)) }
  counts
}

fn Sieve.pinned(self) -> List<Size> { @unpinned.complement(@items.size).list() }

// The unpinned items that no rule before this position wins.
fn Sieve.reaching(self, position: Size) -> BitSet {
  if position == 0 { @unpinned } else { @evidence[position - 1].rejected() }
}

// The position of the test that an item is remembered to fail, for each rule before its winner.
pub fn Sieve.failed_tests(self, slot: Size) -> List<Size> {
  var failed_tests = List<Size>()
  for each in @evidence {
    some(:failed(test)) = each.recall(slot) else break
    failed_tests.push(test)
  }

  failed_tests
}

// Plans to put an item in a slot. For a new item, that's the slot after the last.
pub fn Sieve.plan_placement(self, slot: Size, take item: Item) -> Placement {
  update = @update_for(slot, item)
  Placement { slot, item, update }
}

fn Sieve.update_for(self, slot: Size, item: Item) -> Update {
  if item.pin is not none { return :drop }
  if not @unpinned.has(slot) { return :replace(fresh_route(@rules, 0, item.fields)) }

  changed = changed_fields(@items[slot].fields, item.fields)
  if not changed.any(field => @mentions(slot, field)) { return :keep }
  :replace(@reroute(slot, item.fields, changed))
}

// Whether an item's evidence mentions a field. This looks only at the rules that test the field.
fn Sieve.mentions(self, slot: Size, field: Str) -> Bool {
  positions = @readers.get(field) else return false
  positions.any(
    position => @evidence[position].recall(slot) is some(known)
      and @rules[position].rests_on(known, field)
  )
}

pub fn Placement.rules_evaluated(self) -> Size {
  if @update is :replace(route) { route.rules_evaluated } else { 0 }
}

// The bucket that a placement moves its item to, if it moves it.
pub fn Sieve.destination(self, placement: Placement) -> Str? {
  bucket: Str = match placement.update {
    :keep => return none
    :drop => try placement.item.pin
    :replace(route) => bucket_at(@rules, route.failed_tests.size, @fallback)
  }

  if placement.slot < @items.size and @bucket_of(placement.slot) == bucket { none } else { bucket }
}

pub fn Sieve.place(edit self, take placement: Placement) {
  Placement { slot, item, update } = take placement
  match update {
    :keep => {}
    :drop => {
      @unpinned.remove(slot)
      forget(edit @evidence, slot)
    }
    :replace(route) => {
      @unpinned.add(slot)
      record(edit @evidence, slot, route.failed_tests)
    }
  }

  if slot < @items.size { @items[slot] = item } else { @items.push(item) }
}

// Removes an item. The last one takes over its slot, along with its own evidence.
pub fn Sieve.swap_remove(edit self, slot: Size) {
  last = @items.size - 1
  for edit each in @evidence { each.swap_remove(slot, last) }
  if @unpinned.has(last) { @unpinned.add(slot) } else { @unpinned.remove(slot) }
  @unpinned.remove(last)
  @items.swap_remove(slot)
}

// Follows an item down the rules from a position on, where nothing is remembered about it.
fn fresh_route(rules: [Rule], start: Size, fields: Fields) -> Route {
  var route = Route {}
  for position in start..rules.size {
    route.rules_evaluated += 1
    :failed(test) = rules[position].evaluate(fields) else break
    route.failed_tests.push(u32(test))
  }

  route
}

// Follows an item down the rules again. A rule is evaluated only if no verdict is remembered, or
// the verdict rests on a changed field.
fn Sieve.reroute(self, slot: Size, fields: Fields, changed: [Text]) -> Route {
  var route = Route {}
  for position, rule in @rules {
    verdict = if @evidence[position].recall(slot) is some(known)
        and not changed.any(field => rule.rests_on(known, field)) {
      known
    } else {
      route.rules_evaluated += 1
      rule.evaluate(fields)
    }

    :failed(test) = verdict else break
    route.failed_tests.push(u32(test))
  }

  route
}

// Replaces what's remembered about a slot with a route's verdicts.
fn record(edit evidence: [Evidence], slot: Size, failed_tests: [u32]) {
  for position, test in failed_tests { evidence[position].remember(slot, :failed(test)) }

  winner = failed_tests.size
  if winner < evidence.size {
    evidence[winner].remember(slot, :matched)
    forget(edit evidence[winner + 1..], slot)
  }
}

// An item that didn't get as far as one rule didn't get to the later ones, so this stops there.
fn forget(edit evidence: [Evidence], slot: Size) {
  for edit each in evidence {
    if not each.forget(slot) { break }
  }
}

fn readers_of(rules: [Rule]) -> Readers {
  var readers: Readers = Map()
  for position, rule in rules {
    for test in rule.tests {
      edit positions = readers.get_or_insert(test.field, [])
      if positions.last() != position { positions.push(position) }
    }
  }

  readers
}

// The names of the fields that were added, removed or given another value.
fn changed_fields(before: Fields, after: Fields) -> List<Text> {
  var changed = List<Text>()
  for name, value in after {
    if before.get(name) != value { changed.push(name) }
  }

  for name, _ in before {
    if not after.has(name) { changed.push(name) }
  }

  changed
}
