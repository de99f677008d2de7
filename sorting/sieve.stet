// Items, rules, and the evidence of how the rules sort the items. An item passes down the rules
// until one wins it, and leaves a failed test behind at each of the others.
//
// Each edit has two halves. Planning it only reads, and does all of the evaluating. Committing the
// plan only writes. So a preview is just a plan that's thrown away.

part revision, terms

import bitset { BitSet }
import ./evidence { Evidence }
import ./matching { Fields, Rule, Test, Verdict, differ_only_in, first_match, verdict_lasts }

// A pinned item sits in its pin's bucket. It meets no rule, and so it has no evidence.
pub data Item { fields: Fields, pin: Text? }

pub type Sieve {
  pub readonly fallback: Text,
  pub readonly rules: List<Rule>,
  pub readonly items: List<Item>,
  unpinned: BitSet,
  evidence: List<Evidence>,  // There is one for each rule.
  readers: Readers,
}
  claim @evidence.size == @rules.size
  claim every slot: Size { @unpinned.has(slot) == is_unpinned(@items, slot) }
  claim every position in 0..@rules.size {
    is_evidence_for(@evidence[position], @rules, position, @items)
  }
  claim are_readers_of(@readers, @rules)

// For each field, the positions of the rules that test it.
type Readers = Map<Text, List<Size>>

// An item's way down the rules. It has a failed test for each rule that turns the item down, so the
// rule after those is the winner, if there is one.
type Route { failed_tests: List<u32> = [], rules_evaluated: Size = 0 }

// The plan for adding an item, or for replacing one.
pub type Placement { pub readonly slot: Size, pub readonly item: Item, update: Update }

// What becomes of the item's evidence.
type Update = keep | drop | replace(Route)

pub fn Sieve.new(take fallback: Text, take rules: List<Rule>) -> Sieve {
  claim result.fallback == fallback and result.rules == rules and result.items.is_empty()

  evidence = rules.map(rule => Evidence.new(rule.tests.size))
  readers = readers_of(rules)
  Sieve { fallback, rules, items: [], unpinned: BitSet.new(), evidence, readers }
}

pub fn Sieve.bucket_of(self, slot: Size) -> Str {
  claim result == fresh_bucket(@items[slot], @rules, @fallback)

  if @items[slot].pin is some(bucket) {
    bucket
  } else {
    bucket_at(@rules, @winner_of(slot), @fallback)
  }
}

// The position of the rule that won an unpinned item, or the number of rules if none did. Just the
// rules before that one have rejected it, so a binary search finds it, and no item has to store a
// position that an edit of the rules would shift.
fn Sieve.winner_of(self, slot: Size) -> Size {
  claim if is_unpinned(@items, slot) { result == depth(@rules, @items, slot) }

  @evidence.partition_point(each => each.has_rejected(slot))
}

fn bucket_at(rules: [Rule], winner: Size, fallback: Str) -> Str {
  if winner < rules.size { rules[winner].bucket } else { fallback }
}

pub fn Sieve.slots_in(self, bucket: Str) -> List<Size> {
  claim every slot: Size {
    result.has(slot)
      == (slot < @items.size and fresh_bucket(@items[slot], @rules, @fallback) == bucket)
  }

  claim every at in 1..result.size { result[at - 1] < result[at] }

  var slots = if bucket == @fallback { @reaching(@rules.size) } else { BitSet.new() }
  for position, rule in @rules {
    invariant every slot: Size {
      slots.has(slot)
        == (is_unpinned(@items, slot)
          and fresh_bucket(@items[slot], @rules, @fallback) == bucket
          and not position <= depth(@rules, @items, slot) < @rules.size)
    }

    if rule.bucket == bucket { slots.add_all(@evidence[position].won) }
  }

  pinned = @pinned()
  for at, slot in pinned {
    invariant every other: Size {
      slots.has(other)
        == ((is_unpinned(@items, other) or pinned[..at].has(other))
          and fresh_bucket(@items[other], @rules, @fallback) == bucket)
    }

    if @items[slot].pin == bucket { slots.add(slot) }
  }

  slots.list()
}

pub fn Sieve.counts(self) -> Map<Text, Int> {
  var counts = Map<Text, Int>()
  for position, rule in @rules {
    counts.get_or_insert(rule.bucket, 0) += @evidence[position].won.count()
  }

  counts.get_or_insert(@fallback, 0) += @reaching(@rules.size).count()
  for slot in @pinned() { counts.increment(@bucket_of(slot)) }
  counts
}

fn Sieve.pinned(self) -> List<Size> { @unpinned.complement(@items.size).list() }

// The unpinned items that no rule before this position wins.
fn Sieve.reaching(self, position: Size) -> BitSet {
  claim every slot: Size {
    result.has(slot) == (position <= depth(@rules, @items, slot))
  }

  if position == 0 { @unpinned } else { @evidence[position - 1].rejected() }
}

// The position of the test that an item is remembered to fail, for each rule before its winner.
pub fn Sieve.failed_tests(self, slot: Size) -> List<Size> {
  claim result.size == max(depth(@rules, @items, slot), 0)
  claim every position, test in result { @evidence[position].recall(slot) == :failed(test) }

  var failed_tests = List<Size>()
  for position, each in @evidence {
    invariant failed_tests.size == position, position <= max(depth(@rules, @items, slot), 0)

    some(:failed(test)) = each.recall(slot) else break
    failed_tests.push(test)
  }

  failed_tests
}

// Plans to put an item in a slot. For a new item, that's the slot after the last.
pub fn Sieve.plan_placement(self, slot: Size, take item: Item) -> Placement {
  proved require slot <= @items.size
  claim result.slot == slot and identical(result.item, old item) and @can_place(result)
  claim if @overlooks(slot, old item) { result.update is not :replace(_) }
  claim if @overlooks(slot, old item) { Test.passes never called }

  update = @update_for(slot, item)
  Placement { slot, item, update }
}

fn Sieve.update_for(self, slot: Size, item: Item) -> Update {
  claim @is_update_for(result, slot, item)
  claim if @overlooks(slot, item) { result is not :replace(_) }
  claim if @overlooks(slot, item) { Test.passes never called }

  if item.pin is not none { return :drop }
  if not @unpinned.has(slot) { return :replace(fresh_route(@rules, 0, item.fields)) }

  changed = changed_fields(@items[slot].fields, item.fields)
  if not changed.any(field => @mentions(slot, field)) {
    proof evidence_lasts(self, slot, item.fields, changed)
    return :keep
  }

  :replace(@reroute(slot, item.fields, changed))
}

// Whether an item's evidence mentions a field. This looks only at the rules that test the field.
fn Sieve.mentions(self, slot: Size, field: Str) -> Bool {
  claim result == @rests_on(slot, field)

  positions = @readers.get(field) else return false
  positions.any(
    position => @evidence[position].recall(slot) is some(known)
      and @rules[position].rests_on(known, field)
  )
}

pub fn Placement.rules_evaluated(self) -> Size {
  if @update is :replace(route) { route.rules_evaluated } else { 0 }
}

// The bucket that a placement moves its item to, if it moves it.
pub fn Sieve.destination(self, placement: Placement) -> Str? {
  proved require @can_place(placement)
  spec to = fresh_bucket(placement.item, @rules, @fallback)
  spec stays =
    placement.slot < @items.size and fresh_bucket(@items[placement.slot], @rules, @fallback) == to
  claim if result is some(bucket) { bucket == to and not stays } else { stays }

  bucket: Str = match placement.update {
    :keep => return none
    :drop => try placement.item.pin
    :replace(route) => bucket_at(@rules, route.failed_tests.size, @fallback)
  }

  if placement.slot < @items.size and @bucket_of(placement.slot) == bucket { none } else { bucket }
}

pub fn Sieve.place(edit self, take placement: Placement) {
  proved require @can_place(placement)
  claim @rules == old @rules and @fallback == old @fallback
  claim @items.size == max(old @items.size, old placement.slot + 1)
  claim every at in 0..@items.size {
    identical(
      @items[at],
      if at == old placement.slot { old placement.item } else { (old @items)[at] },
    )
  }

  Placement { slot, item, update } = take placement
  match update {
    :keep => {}
    :drop => {
      @unpinned.remove(slot)
      forget(edit @evidence, 0, slot)
    }
    :replace(route) => {
      @unpinned.add(slot)
      record(edit @evidence, slot, route.failed_tests)
    }
  }

  if slot < @items.size { @items[slot] = item } else { @items.push(item) }
}

// Removes an item. The last one takes over its slot, along with its own evidence.
pub fn Sieve.swap_remove(edit self, slot: Size) {
  proved require slot < @items.size
  claim @rules == old @rules and @fallback == old @fallback
  claim @items.size == old @items.size - 1
  claim every at in 0..@items.size {
    identical(@items[at], (old @items)[if at == slot { @items.size } else { at }])
  }

  last = @items.size - 1
  for position in 0..@evidence.size {
    invariant every at in 0..position {
      every other: Size {
        @evidence[at].recall(other)
          == if other == last {
            none
          } else {
            (old @evidence)[at].recall(if other == slot { last } else { other })
          }
      }
    }

    @evidence[position].swap_remove(slot, last)
  }

  if @unpinned.has(last) { @unpinned.add(slot) } else { @unpinned.remove(slot) }
  @unpinned.remove(last)
  @items.swap_remove(slot)
}

// Follows an item down the rules from a position on, where nothing is remembered about it.
fn fresh_route(rules: [Rule], start: Size, fields: Fields) -> Route {
  proved require start <= first_match(rules, fields)
  claim is_route(result.failed_tests, rules, start, fields)

  var route = Route {}
  for position in start..rules.size {
    // Each rule so far has turned the item down, and has left one failed test in the route.
    invariant start + route.failed_tests.size == position, position <= first_match(rules, fields)

    route.rules_evaluated += 1
    :failed(test) = rules[position].evaluate(fields) else break
    route.failed_tests.push(u32(test))
  }

  route
}

// Follows an item down the rules again. A rule is evaluated only if no verdict is remembered, or
// the verdict rests on a changed field.
fn Sieve.reroute(self, slot: Size, fields: Fields, changed: [Text]) -> Route {
  proved require is_unpinned(@items, slot), differ_only_in(@items[slot].fields, fields, changed)
  claim is_route(result.failed_tests, @rules, 0, fields)

  var route = Route {}
  for position, rule in @rules {
    invariant route.failed_tests.size == position, position <= first_match(@rules, fields)

    verdict = if @evidence[position].recall(slot) is some(known)
        and not changed.any(field => rule.rests_on(known, field)) {
      proof verdict_lasts(rule, known, @items[slot].fields, fields, changed)
      known
    } else {
      route.rules_evaluated += 1
      rule.evaluate(fields)
    }

    :failed(test) = verdict else break
    route.failed_tests.push(u32(test))
  }

  route
}

// Replaces what's remembered about a slot with a route's verdicts.
fn record(edit evidence: [Evidence], slot: Size, failed_tests: [u32]) {
  proved require has_no_gaps(evidence, 0, slot)
  claim differ_only_at(old evidence, evidence, slot)
  claim every position in 0..evidence.size {
    evidence[position].recall(slot) == verdict_at(failed_tests, position)
  }

  for position, test in failed_tests {
    invariant every at in 0..evidence.size {
      evidence[at].recall(slot)
        == if at < position {
          verdict_at(failed_tests, at)
        } else {
          (old evidence)[at].recall(slot)
        }
    }

    evidence[position].remember(slot, :failed(test))
  }

  winner = failed_tests.size
  if winner < evidence.size {
    evidence[winner].remember(slot, :matched)
    forget(edit evidence, winner + 1, slot)
  }
}

// An item that didn't get as far as one rule didn't get to the later ones, so this stops there.
fn forget(edit evidence: [Evidence], start: Size, slot: Size) {
  proved require has_no_gaps(evidence, start, slot)
  claim differ_only_at(old evidence, evidence, slot)
  claim every at in 0..evidence.size {
    evidence[at].recall(slot) == if at < start { (old evidence)[at].recall(slot) } else { none }
  }

  for position in start..evidence.size {
    if not evidence[position].forget(slot) { break }
  }
}

fn readers_of(rules: [Rule]) -> Readers {
  claim are_readers_of(result, rules)

  var readers: Readers = Map()
  for position, rule in rules {
    invariant are_readers_of(readers, rules[..position])

    for at, test in rule.tests {
      invariant are_readers_of(readers, rules[..position])
      invariant every done in rule.tests[..at] {
        readers.get(done.field) is some(listed) and listed.has(position)
      }

      edit positions = readers.get_or_insert(test.field, [])
      if positions.last() != position { positions.push(position) }
    }
  }

  readers
}

// The names of the fields that were added, removed or given another value.
fn changed_fields(before: Fields, after: Fields) -> List<Text> {
  claim differ_only_in(before, after, result)
  claim every name in result { before.get(name) != after.get(name) }

  var changed = List<Text>()
  for name, value in after {
    if before.get(name) != value { changed.push(name) }
  }

  for name, _ in before {
    if not after.has(name) { changed.push(name) }
  }

  changed
}
