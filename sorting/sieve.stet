// Items, rules, and the evidence of how the rules sort the items. An item passes down the rules
// until one wins it, and leaves a failed test behind at each of the others. A pinned item meets no
// rule, and so it has no evidence.

part ages_last
part challenger
part clock
part revision
part survey
part terms
part proofs/ages_last
part proofs/clock
part proofs/revision
part proofs/sieve

import parallel
import ./ages {
  cites, lasts, only_ages_turn, outlasts_edit, outlasts_revision, stays_true, window_of,
}
import ./batch { BatchRule, fails_first }
import ./bits { is_set, lowest_bit, set_bit }
import ./evidence { Evidence, Rewrite, count_in }
import ./item_edit { ItemEdit, blank_route_is_true }
import ./layout { Layout, Span }
import ./lineage { Heritage, Lineage, has_all, includes }
import ./listing { keys_in }
import ./matching {
  Fields, Rule, Test, Value, are_alike, closing_keeps_winner, differ_in, first_match,
  has_unique_names, have_same_values, keeps_others, tried_count, without_bucket,
}
import ./pins { Pins }
import ./plan {
  TilePlan, are_apart, are_between, fails_any, fails_test, has_slot, is_listed, row_among,
  tile_size,
}
import ./probe { Probe }
import ./route { Route, places_of_failures }
import ./router { Router }
import ./slots { add_slot, add_slots, count_below, is_ascending, is_in_any, push_bits, set_bits }
import ./spread { spread }
import ./store { Coded, Store, loose_item }
import ./transfers { Transfers }
import ./windows { Window, Windows, any_time }
import ./winners { Winners, are_heirs }

// An item's *winner* is the position of the rule that it matches. The position after the last rule
// stands for the fallback, and the one after that for a pin.
pub type Sieve {
  pub readonly fallback: Text,
  pub readonly clock: Int = 0,
  rules: List<Rule>,  // The written rules, with their ages last (ages_last.stet).
  original: Original,
  store: Store,
  winners: Winners,
  evidence: Evidence,
  windows: Windows,
  pins: Pins,
  router: Router,
}

// What routing an unpinned item again does to its winner.
pub data Recheck { from: Size, to: Size, rules_evaluated: Size }

pub fn Sieve.new(take fallback: Text, take rules: List<Rule>) -> Sieve {
  claim result.fallback == fallback and result.written() == old rules and result.items().is_empty()
  claim result.clock == 0 and result.is_sound() and result.follows_written()

  original = put_ages_last(edit rules)
  router = Router.new(rules)
  store = Store.new()
  winners = Winners.new(rules.size + 1)
  evidence = Evidence.new(router.layout.width())
  Sieve {
    fallback,
    rules,
    original,
    store,
    winners,
    evidence,
    windows: Windows.new(),
    pins: Pins.new(),
    router,
  }
}

pub fn Sieve.items(self) -> [Fields] { @store.items }

fn Sieve.pinned(self) -> Size { @winners.pinned() }

fn Sieve.winner_of(self, slot: Size) -> Size {
  require slot < @winners.by_slot.size

  @winners.by_slot[slot]
}

pub fn Sieve.pin_of(self, slot: Size) -> Str? {
  proved require @is_sound() and slot < @items().size
  claim result == @pin_at(slot)

  if @winner_of(slot) == @pinned() { @pins.bucket_of(slot) } else { none }
}

pub fn Sieve.bucket_of(self, slot: Size) -> Str {
  proved require @is_sound() and slot < @items().size
  claim result == @fresh_bucket(slot)

  proof @is_sound_at(slot)
  @pin_of(slot) else @bucket_at(@winner_of(slot))
}

pub fn Sieve.bucket_at(self, winner: Size) -> Str {
  proved require winner <= @rules.size
  claim result == bucket_for(@rules, winner, @fallback)

  bucket_among(@rules, winner, @fallback)
}

pub fn bucket_among(rules: [Rule], winner: Size, fallback: Str) -> Str {
  proved require winner <= rules.size
  claim result == bucket_for(rules, winner, fallback)

  if winner == rules.size { fallback } else { rules[winner].bucket }
}

// The keys of a bucket's items. A key's position in the set is its slot.
pub fn Sieve.list_bucket<K: Key + Copy + Owned>(self, bucket: Str, keys: Set<K>) -> List<K> {
  proved require @is_sound() and keys.size == @items().size
  claim every key: K {
    result.has(key) == (keys.position(key) is some(slot) and @fresh_bucket(slot) == bucket)
  }

  claim result.all_distinct(key => key)

  pinned = @pins.row_of(bucket)
  var rows: List<[u64]> = [pinned]
  for winner, members in @winners.won {
    invariant every slot: Size {
      is_in_any(rows, slot) == (@pin_at(slot) == bucket or @is_won_for(bucket, winner, slot))
    }

    proof members.is_empty_if_uncounted()
    if members.count > 0 and @bucket_at(winner) == bucket { rows.push(members.words) }
  }

  prove every slot in 0..keys.size { is_in_any(rows, slot) == (@fresh_bucket(slot) == bucket) } by {
    @is_sound_at(slot)
  }

  keys_in(keys, rows)
}

// How many items a fresh evaluation would put in a bucket.
pub spec fn Sieve.count_of(self, bucket: Str) -> Int {
  range_list(0, @items().size).count(slot => @fresh_bucket(slot) == bucket)
}

pub fn Sieve.counts(self) -> Map<Text, Int> {
  proved require @is_sound()
  claim every bucket: Text {
    is_named = bucket == @fallback or any rule in @rules { rule.bucket == bucket }
    result.get(bucket) == if is_named or @count_of(bucket) > 0 { @count_of(bucket) } else { none }
  }

  proof unfold @is_sound()
  var counts = Map<Text, Int>()
  for winner, members in @winners.won {
    invariant every bucket: Text {
      (counts.get(bucket) else 0) == @count_won(bucket, winner)
        and counts.has(bucket)
          == any earlier in 0..winner { bucket_for(@rules, earlier, @fallback) == bucket }
    }

    proof @counts_one_more(winner)
    counts.get_or_insert(@bucket_at(winner), 0) += members.count
  }

  prove every bucket: Text {
    counts.has(bucket) == (bucket == @fallback or any rule in @rules { rule.bucket == bucket })
  } by {
    prove bucket_for(@rules, @rules.size, @fallback) == @fallback
    prove every position, rule in @rules { bucket_for(@rules, position, @fallback) == rule.bucket }
  }

  prove every bucket: Text {
    @count_of(bucket) == @count_won(bucket, @pinned()) + @pins.count_in(bucket)
  } by {
    @counts_add_up(bucket)
  }

  @pins.add_counts(edit counts)
  counts
}

// The test that an item is remembered to fail, for each rule before its winner.
pub fn Sieve.failed_tests(self, slot: Size) -> List<read Test> {
  spec fields = @items()[slot]
  proved require @is_sound() and @follows_written()
  proved require slot < @items().size and @pin_at(slot) is none
  claim result.size == first_match(@written(), fields, @clock)
  claim every position, test in result {
    @written()[position].tests.has(test)
      and not test.is_passed_at(fields, @clock)
      and @remembers_only(slot, position, test)
  }

  claim every field: Text {
    @rests_on(slot, field)
      == ((any test in result { test.field == field })
        or @written().get(result.size) is some(winner)
          and any test in winner.tests { test.field == field })
  }

  places = @failed_places(slot)
  var tests = List<read Test>()
  tests.reserve(places.size)
  for position, place in places {
    invariant tests.size == position
      and every at, test in tests { test == @rules[at].tests[places[at]] }

    tests.push(@rules[position].tests[place])
  }

  proof @rests_on_tests(slot, places)
  proof keeps_tests(@rules, @written())

  // Each is one of its rule's own tests, and so one of the written rule's.
  prove every position, test in tests { @rules[position].tests.has(test) }
  tests
}

// Where each of those is among its rule's tests.
fn Sieve.failed_places(self, slot: Size) -> List<Size> {
  spec fields = @items()[slot]
  proved require @is_sound() and slot < @items().size and @pin_at(slot) is none
  claim result.size == first_match(@rules, fields, @clock)
  claim every position, test in result {
    test < @rules[position].tests.size
      and not @rules[position].tests[test].is_passed_at(fields, @clock)
  }

  claim every position, remembered in result {
    every test in 0..@rules[position].tests.size {
      @remembers(slot, position, test) == (test == remembered)
    }
  }

  proof @is_sound_at(slot)
  layout = @router.layout
  winner = @winner_of(slot)
  var row = List.filled(layout.width(), u64(0))
  @evidence.read(slot, layout.span_before(winner), edit row)
  proof layout.explains_alike(@evidence.row(slot), row, winner, fields, @clock)
  tests = places_of_failures(layout, row, winner, proof_only(fields), proof_only(@clock))
  prove every position, test in tests { @remembers(slot, position, test) } by {
    @remembers_truly(slot, position, test)
  }

  tests
}

// What's remembered about an unpinned item.
fn Sieve.recall(self, slot: Size) -> Route {
  spec layout = @router.layout
  spec winner = @winner_at(slot)
  proved require @has_shape() and slot < @items().size and winner != @pinned()
  claim result.has_shape(layout) and result.winner == winner
  claim every bit: Int {
    is_set(result.failed, bit) == (bit < layout.start(winner) and is_set(@evidence.row(slot), bit))
  }

  claim every bit: Int { is_set(result.passed, bit) == layout.is_in_rule(bit, winner) }

  var route = Route.blank(@router.layout)
  @evidence.read(slot, @router.layout.span_before(@winner_of(slot)), edit route.failed)
  route.know_winner(@router.layout, @winner_of(slot))
  route
}

// The way down the rules of an item that has no evidence.
pub fn Sieve.fresh_route(self, fields: Fields) -> Route {
  proved require @is_sound()
  claim result.winner == first_match(@rules, fields, @clock)
  claim result.rules_evaluated == tried_count(@rules, fields, @clock)

  var route = Route.blank(@router.layout)
  proof blank_route_is_true(@router.layout, route, fields, @clock)
  @complete_loosely(edit route, fields)
  route
}

// Completes the route of an item that isn't in the store.
fn Sieve.complete_loosely(self, edit route: Route, fields: Fields) {
  proved require @has_shape() and route.is_true_of(@router.layout, fields, @clock)
  claim route.winner == first_match(@rules, fields, @clock)
  claim route.rules_evaluated == (old route).gaps_up_to(@router.layout, route.winner)

  @router.complete(edit route, loose_item(fields), @clock)
  proof @router.layout.explains_first_match(route.failed, route.winner, fields, @clock)
}

// What's still known about an item once some of the tested fields have changed, or none if its
// evidence doesn't mention them.
inline fn Sieve.outdated(self, slot: Size, changed: [Size], change: ProofOnly<ItemEdit>) -> Route? {
  proved require @has_shape() and slot < @items().size and @winner_at(slot) != @pinned()
  proved require @is_edit_at(change, slot) and @are_changed(changed, change.before, change.after)
  claim (result is not none) == change.is_mentioned()
  claim if result is some(route) { change.leaves(route) }

  var route = @recall(slot), is_mentioned = false
  for done, field in changed {
    invariant @has_forgotten(change, changed[..done], route, is_mentioned)

    spec (before, was_mentioned) = (route, is_mentioned)
    if route.forget(@router.layout, @router.readers, field) { is_mentioned = true }
    prove every bit: Int {
      @reads_any(changed[..done + 1], bit)
        == (@reads_any(changed[..done], bit)
          or @router.layout.reads(bit, @router.readers.name_at(field)))
    }
  }

  prove every bit: Int { @reads_any(changed, bit) == change.changes(bit) }
  if is_mentioned { route } else { none }
}

// The numbers of the tested fields that were added, removed or given another value.
fn Sieve.changed_fields(self, before: Fields, after: Fields) -> List<Size> {
  claim @are_changed(result, before, after)

  var changed = List<Size>()
  for name, value in after {
    invariant every other: Text {
      not after.has(other) or _rest.has(other) or @has_noted(changed, before, after, other)
    }

    if before.get(name) != value { @note_change(edit changed, name) }
  }

  for name, _ in before {
    invariant every other: Text {
      not after.has(other) and _rest.has(other) or @has_noted(changed, before, after, other)
    }

    if not after.has(name) { @note_change(edit changed, name) }
  }

  proof @notes_all_changes(changed, before, after)
  changed
}

fn Sieve.note_change(self, edit changed: List<Size>, name: Text) {
  claim if @router.readers.position_of(name) is some(field) {
    changed == old changed + [field]
      and @router.readers.has_field(field)
      and @router.readers.name_at(field) == name
  } else {
    changed == old changed
  }

  if @router.readers.position_of(name) is some(field) { changed.push(field) }
}

// Returns what `replace` would.
pub fn Sieve.preview_replace(self, slot: Size, fields: Fields) -> Recheck? {
  proved require @is_sound() and slot < @items().size
  claim @rechecks(slot, fields, result)

  proof @is_sound_at(slot)
  if @winner_of(slot) == @pinned() { return none }

  spec change = @edit_at(slot, fields)
  var route = @outdated(slot, @changed_fields(@items()[slot], fields), proof_only(change)) else {
    proof change.leaves_all()
    proof @router.layout.explains_first_match(change.row, change.winner, fields, @clock)
    return none
  }

  proof change.leaves_the_truth(route)
  @complete_loosely(edit route, fields)
  Recheck { from: @winner_of(slot), to: route.winner, rules_evaluated: route.rules_evaluated }
}

// Adds an item in the slot after the last.
pub fn Sieve.push(edit self, take fields: Fields) -> Recheck {
  spec slot = old @items().size
  proved require @is_sound()
  claim @is_sound() and @items().size == slot + 1 and @keeps_other_items(old self, slot)
  claim are_alike(@items()[slot], fields) and @pin_at(slot) is none
  claim @is_fresh(@items()[slot], result)

  @evidence.open(@store.items.size)
  @store.push(fields)
  @winners.push()
  proof @router.still_agrees(old @store, @store)
  @route_afresh(@store.items.size - 1)
}

// Gives an item other fields. Like the next two, this returns none if it rechecks nothing.
pub fn Sieve.replace(edit self, slot: Size, take fields: Fields) -> Recheck? {
  proved require @is_sound() and slot < @items().size
  claim @has_edited(old self, slot, result) and are_alike(@items()[slot], fields)
  claim if result is none { Probe.run never called }

  proof @is_sound_at(slot)
  @prefetch_whole(slot)
  changed = @changed_fields(@items()[slot], fields)
  @store.replace(slot, fields)
  proof @router.still_agrees(old @store, @store)
  @recheck(slot, changed, proof_only(old self))
}

// An edit of a field mostly waits for memory: first for its key, and then for its item. The
// processor can overlap those waits only if there is little to do between them. So this is worked
// out first.
pub type Field { tested: Size?, coded: Coded? }

pub fn Sieve.field(self, name: Str, value: read Value?) -> Field {
  proved require @is_sound()
  claim @is_field(result, name, value)

  Field {
    tested: @router.readers.position_of(name),
    coded: if value is some(given) { @store.coded(name, given) } else { none },
  }
}

pub inline fn Sieve.set_field(
  edit self,
  slot: Size,
  field: Field,
  name: Str,
  take value: Value,
) -> Recheck? {
  proved require @is_sound() and slot < @items().size and @is_field(field, name, value)
  claim @has_edited(old self, slot, result)
  claim differ_in((old self).items()[slot], @items()[slot], name, value)
  claim if result is none { Probe.run never called }

  @prefetch_for(slot, field)
  is_changed = @store.set(slot, name, value, field.coded)
  proof @router.still_agrees(old @store, @store)
  @recheck_field(
    slot,
    if is_changed { field.tested } else { none },
    proof_only(name),
    proof_only(old self),
  )
}

pub fn Sieve.clear_field(edit self, slot: Size, field: Field, name: Str) -> Recheck? {
  proved require @is_sound() and slot < @items().size and @is_field(field, name, none)
  claim @has_edited(old self, slot, result)
  claim differ_in((old self).items()[slot], @items()[slot], name, none)
  claim if result is none { Probe.run never called }

  @prefetch_for(slot, field)
  is_changed = @store.clear(slot, name)
  proof @router.still_agrees(old @store, @store)
  @recheck_field(
    slot,
    if is_changed { field.tested } else { none },
    proof_only(name),
    proof_only(old self),
  )
}

inline fn Sieve.prefetch_for(self, slot: Size, field: Field) {
  proved require slot < @evidence.room

  if field.tested is none { @winners.by_slot.prefetch(slot) } else { @prefetch(slot) }
}

inline fn Sieve.prefetch(self, slot: Size) {
  proved require slot < @evidence.room

  @winners.by_slot.prefetch(slot)
  @store.prefetch(slot)
  @evidence.prefetch(slot)
}

fn Sieve.prefetch_whole(self, slot: Size) {
  proved require slot < @items().size <= @evidence.room

  @prefetch(slot)
  @store.prefetch_fields(slot)
}

// `changed` is the field's number, if it's tested and has a new value.
inline fn Sieve.recheck_field(
  edit self,
  slot: Size,
  changed: Size?,
  name: ProofOnly<Text>,
  before: ProofOnly<Sieve>,
) -> Recheck? {
  spec was = before.items()[slot]
  spec now = (old self).items()[slot]
  proved require name.size <= Size.max_items()
  proved require @has_new_fields(before, slot) and differ_in(was, now, name, now.get(name))
  proved require changed
    == if was.get(name) == now.get(name) { none } else { @router.readers.position_of(name) }
  claim @has_edited(before, slot, result) and identical(@items(), old @items())
  claim if result is none { Probe.run never called }

  proof @router.readers.know_field(@router.layout, name)
  field = changed else {
    proof @needs_no_recheck(before, slot)
    return none
  }

  @recheck(slot, [field], before)
}

// Routes an item again if its evidence mentions a field that has changed.
fn Sieve.recheck(edit self, slot: Size, changed: [Size], before: ProofOnly<Sieve>) -> Recheck? {
  proved require @has_new_fields(before, slot)
  proved require @are_changed(changed, before.items()[slot], @items()[slot])
  claim @has_edited(before, slot, result) and identical(@items(), old @items())
  claim if result is none { Probe.run never called }

  spec change = before.edit_at(slot, @items()[slot])
  proof before.mentions_what_it_rests_on(slot, @items()[slot])
  proof before.is_sound_at(slot)
  left = if @winner_of(slot) == @pinned() {
    none
  } else {
    @outdated(slot, changed, proof_only(change))
  }

  route = left else {
    proof @needs_no_recheck(before, slot)
    return none
  }

  proof change.leaves_the_truth(route)
  proof @router.reads_stored_item(@store, slot)
  proof @others_stay_sound(before, slot)
  @router.prefetch(@store.item(slot))
  @reroute(slot, route)
}

// Routes an item that has no evidence.
inline fn Sieve.route_afresh(edit self, slot: Size) -> Recheck {
  proved require @is_sound_but_for(slot) and @pin_at(slot) is none
  claim @is_sound() and @has_same_contents(old self) and @is_fresh(@items()[slot], result)

  route = Route.blank(@router.layout)
  proof blank_route_is_true(@router.layout, route, @items()[slot], @clock)
  @reroute(slot, route)
}

// Completes an item's route, and remembers it.
fn Sieve.reroute(edit self, slot: Size, take route: Route) -> Recheck {
  spec fields = (old self).items()[slot]
  proved require @is_sound_but_for(slot)
    and @pin_at(slot) is none
    and route.is_true_of(@router.layout, fields, @clock)
  claim @is_sound() and @has_same_contents(old self)
  claim result.from == (old self).winner_at(slot)
    and result.to == first_match(@rules, fields, @clock)
  claim result.rules_evaluated == route.gaps_up_to(@router.layout, result.to)

  @router.learn(@store, items_to_route: 1)
  proof @router.reads_stored_item(@store, slot)
  @router.complete(edit route, @store.item(slot), @clock)
  proof @router.layout.explains_first_match(route.failed, route.winner, fields, @clock)
  from = @winner_of(slot)
  @remember(slot, route)
  @windows.set(slot, @window_for(slot))
  Recheck { from, to: route.winner, rules_evaluated: route.rules_evaluated }
}

// Makes a complete route an item's evidence, and leaves its window to the caller.
inline fn Sieve.remember(edit self, slot: Size, route: Route) {
  spec fields = (old self).items()[slot]
  proved require @has_shape() and @is_route_at(slot, @clock, route)
  claim @has_shape() and @is_explained(slot) and @keeps_other_evidence(old self, slot)

  @evidence.write(slot, route.failed[..@router.layout.span_before(route.winner).end_word()])
  proof @router.layout.explains_alike(
    route.failed,
    @evidence.row(slot),
    route.winner,
    fields,
    @clock,
  )
  @winners.set(slot, route.winner)
}

pub fn Sieve.pin(edit self, slot: Size, take bucket: Text) {
  proved require @is_sound() and slot < @items().size
  claim @is_sound() and @keeps_other_items(old self, slot)
  claim identical(@items(), old @items()) and @pin_at(slot) == bucket

  @pins.add(slot, bucket)
  @winners.set(slot, @pinned())
  @windows.set(slot, any_time)
}

// Returns the bucket that the item was pinned to, and its way down the rules.
pub fn Sieve.unpin(edit self, slot: Size) -> (Text, Recheck)? {
  proved require @is_sound() and slot < @items().size
  claim @is_sound() and @keeps_other_items(old self, slot)
  claim identical(@items(), old @items()) and @pin_at(slot) is none
  claim result?.0 == (old self).pin_at(slot)
  claim if result is some((_, recheck)) { @is_fresh(@items()[slot], recheck) }

  removed = @pins.remove(slot)
  (try removed, @route_afresh(slot))
}

// Removes an item. The last one takes over its slot, along with its own evidence.
pub fn Sieve.swap_remove(edit self, slot: Size) {
  proved require @is_sound() and slot < @items().size
  claim @is_sound() and @keeps_rules(old self) and @clock == old @clock
  claim identical(@items(), (old @items()).swap_removed(slot))
  claim every other in 0..@items().size {
    @pin_at(other) == (old self).pin_at(if other == slot { @items().size } else { other })
  }

  last = @store.items.size - 1
  proof @is_sound_at(slot)
  @prefetch(last)
  @prefetch_whole(slot)
  if @winner_of(slot) == @pinned() { _ = @pins.remove(slot) }
  if @pins.remove(last) is some(bucket) { @pins.add(slot, bucket) }
  @winners.swap_remove(slot)
  @evidence.copy_row(last, slot)
  @windows.set(slot, @windows.get(last))
  @windows.set(last, any_time)
  @store.swap_remove(slot)
  proof @router.still_agrees(old @store, @store)

  // Each item has the evidence that it had, though the last has it in another slot.
  prove every other in 0..last { @is_explained(other) and @has_window(other) }
}
