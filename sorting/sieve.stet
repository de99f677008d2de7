// Items, rules, and the evidence of how the rules sort the items. An item passes down the rules
// until one wins it, and leaves a failed test behind at each of the others. A pinned item meets no
// rule, and so it has no evidence.

part revision, survey, terms

import parallel
import ./bits { set_bit }
import ./challenge { Challenge }
import ./evidence { Evidence, Rewrite }
import ./layout { Layout, Span }
import ./matching { Fields, Rule, Value, first_match }
import ./pins { Pins }
import ./plan { TilePlan, tile_size }
import ./probe { Probe }
import ./route { Route }
import ./router { Router }
import ./slots { Members, add_slots, batch_size, set_bits, slots_in_batch }
import ./store { Coded, Store, loose_item }
import ./transfers { Transfers }

// An item's *winner* is the position of the rule that it matches. The position after the last rule
// stands for the fallback, and the one after that for a pin.
pub type Sieve {
  pub readonly fallback: Text,
  pub readonly rules: List<Rule>,
  store: Store,
  winners: List<u32>,
  won: List<Members>,  // The index of the winners. There is one for each rule, and the fallback.
  evidence: Evidence,
  pins: Pins,
  router: Router,
}

// What routing an unpinned item again does to its winner.
pub data Recheck { from: Size, to: Size, rules_evaluated: Size }

pub fn Sieve.new(take fallback: Text, take rules: List<Rule>) -> Sieve {
  claim result.fallback == fallback and result.rules == rules and result.items().is_empty()

  router = Router.new(rules)
  won = List.filled(rules.size + 1, Members.new())
  evidence = Evidence.new(router.layout.width())
  Sieve {
    fallback,
    rules,
    store: Store.new(),
    winners: [],
    won,
    evidence,
    pins: Pins.new(),
    router,
  }
}

pub fn Sieve.items(self) -> [Fields] { @store.items }

fn Sieve.pinned(self) -> Size { @rules.size + 1 }

pub fn Sieve.pin_of(self, slot: Size) -> Str? {
  if @winners[slot] == @pinned() { @pins.bucket_of(slot) } else { none }
}

pub fn Sieve.bucket_of(self, slot: Size) -> Str { @pin_of(slot) else @bucket_at(@winners[slot]) }

pub fn Sieve.bucket_at(self, winner: Size) -> Str { bucket_among(@rules, winner, @fallback) }

fn bucket_among(rules: [Rule], winner: Size, fallback: Str) -> Str {
  if winner == rules.size { fallback } else { rules[winner].bucket }
}

// Passes a bucket's slots to a function in batches, on several cores, and joins its answers in
// order.
pub fn Sieve.list_bucket<T: Owned>(
  self,
  bucket: Str,
  convert: pure fn([Size]) -> List<T>,
) -> List<T> {
  pinned = @pins.row_of(bucket)
  var sets: List<[u64]> = [pinned]
  for winner, members in @won {
    if members.count > 0 and @bucket_at(winner) == bucket { sets.push(members.words) }
  }

  batches = parallel.filled_by(
    @winners.size.ceil_div(batch_size),
    batch => convert(slots_in_batch(sets, batch)),
  )
  var all = List<T>()
  all.reserve(batches.sum(batch => batch.size))
  for batch in take batches { all.append(batch) }
  all
}

pub fn Sieve.counts(self) -> Map<Text, Int> {
  var counts = Map<Text, Int>()
  for winner, members in @won { counts.get_or_insert(@bucket_at(winner), 0) += members.count }
  @pins.add_counts(edit counts)
  counts
}

// The position of the test that an item is remembered to fail, for each rule before its winner.
pub fn Sieve.failed_tests(self, slot: Size) -> List<Size> {
  if @winners[slot] == @pinned() {
    []
  } else {
    @recall(slot).failed_tests(@router.layout, proof_only(@items()[slot]))
  }
}

// What's remembered about an unpinned item.
fn Sieve.recall(self, slot: Size) -> Route {
  var route = Route.blank(@router.layout)
  @evidence.read(slot, @router.layout.span_before(@winners[slot]), edit route.failed)
  route.know_winner(@router.layout, @winners[slot])
  route
}

// The way down the rules of an item that has no evidence.
pub fn Sieve.fresh_route(self, fields: Fields) -> Route {
  var route = Route.blank(@router.layout)
  @router.complete(edit route, loose_item(fields))
  route
}

// What's still known about an item once it has other fields, or none if its evidence doesn't
// mention any that differ.
fn Sieve.outdated(self, slot: Size, fields: Fields) -> Route? {
  if @winners[slot] == @pinned() { return none }

  var route = @recall(slot), is_mentioned = false
  each_difference(@store.items[slot], fields, name => {
    if @router.readers.position_of(name) is some(field)
        and route.forget(@router.layout, @router.readers, field) {
      is_mentioned = true
    }
  })

  if is_mentioned { route } else { none }
}

// Visits the name of each field that was added, removed or given another value.
fn each_difference(before: Fields, after: Fields, visit: fn(Str)) {
  for name, value in after {
    if before.get(name) != value { visit(name) }
  }

  for name, _ in before {
    if not after.has(name) { visit(name) }
  }
}

// Returns what `replace` would.
pub fn Sieve.preview_replace(self, slot: Size, fields: Fields) -> Recheck? {
  var route = try @outdated(slot, fields)
  @router.complete(edit route, loose_item(fields))
  Recheck { from: @winners[slot], to: route.winner, rules_evaluated: route.rules_evaluated }
}

// Adds an item in the slot after the last.
pub fn Sieve.push(edit self, take fields: Fields) -> Recheck {
  slot = @store.items.size
  @store.push(fields)
  @winners.push(u32(@pinned()))
  @evidence.open(slot)
  @reroute(slot, Route.blank(@router.layout))
}

// Gives an item other fields. Like the next two, this returns none if it rechecks nothing.
pub fn Sieve.replace(edit self, slot: Size, take fields: Fields) -> Recheck? {
  claim if result is none { Probe.run never called }

  @prefetch_whole(slot)
  route = @outdated(slot, fields)
  @store.replace(slot, fields)
  @reroute(slot, try route)
}

// An edit of a field mostly waits for memory: first for its key, and then for its item. The
// processor can overlap those waits only if there is little to do between them. So this is worked
// out first.
pub type Field { tested: Size?, coded: Coded? }

pub fn Sieve.field(self, name: Str, value: read Value?) -> Field {
  Field {
    tested: @router.readers.position_of(name),
    coded: if value is some(given) { @store.coded(name, given) } else { none },
  }
}

pub inline fn Sieve.set_field(
  edit self,
  slot: Size,
  field: Field,
  name: Str,
  take value: Value,
) -> Recheck? {
  claim if result is none { Probe.run never called }

  @prefetch_for(slot, field)
  if @store.set(slot, name, value, field.coded) { @recheck(slot, try field.tested) } else { none }
}

pub fn Sieve.clear_field(edit self, slot: Size, field: Field, name: Str) -> Recheck? {
  claim if result is none { Probe.run never called }

  @prefetch_for(slot, field)
  if @store.clear(slot, name) { @recheck(slot, try field.tested) } else { none }
}

inline fn Sieve.prefetch_for(self, slot: Size, field: Field) {
  if field.tested is none { @winners.prefetch(slot) } else { @prefetch(slot) }
}

inline fn Sieve.prefetch(self, slot: Size) {
  @winners.prefetch(slot)
  @store.prefetch(slot)
  @evidence.prefetch(slot)
}

fn Sieve.prefetch_whole(self, slot: Size) {
  @prefetch(slot)
  @store.prefetch_fields(slot)
}

// Routes an item again if its evidence mentions a field that has changed.
fn Sieve.recheck(edit self, slot: Size, field: Size) -> Recheck? {
  if @winners[slot] == @pinned() { return none }

  var route = @recall(slot)
  if not route.forget(@router.layout, @router.readers, field) { return none }
  @router.prefetch(@store.item(slot))
  @reroute(slot, route)
}

// Completes an item's route, and remembers it.
fn Sieve.reroute(edit self, slot: Size, take route: Route) -> Recheck {
  @router.learn(@store)
  @router.complete(edit route, @store.item(slot))
  @evidence.write(slot, route.failed[..@router.layout.span_before(route.winner).end_word()])
  from = @winners[slot]
  @set_winner(slot, route.winner)
  Recheck { from, to: route.winner, rules_evaluated: route.rules_evaluated }
}

fn Sieve.set_winner(edit self, slot: Size, winner: Size) {
  from = @winners[slot]
  if from == winner { return }

  if from != @pinned() { @won[from].remove(slot) }
  if winner != @pinned() { @won[winner].add(slot) }
  @winners[slot] = u32(winner)
}

pub fn Sieve.pin(edit self, slot: Size, take bucket: Text) {
  @pins.add(slot, bucket)
  @set_winner(slot, @pinned())
}

// Returns the bucket that the item was pinned to, and its way down the rules.
pub fn Sieve.unpin(edit self, slot: Size) -> (Text, Recheck)? {
  bucket = try @pins.remove(slot)
  (bucket, @reroute(slot, Route.blank(@router.layout)))
}

// Removes an item. The last one takes over its slot, along with its own evidence.
pub fn Sieve.swap_remove(edit self, slot: Size) {
  claim @items().size == (old self).items().size - 1

  last = @store.items.size - 1
  @prefetch(last)
  @prefetch_whole(slot)
  if @winners[slot] == @pinned() { _ = @pins.remove(slot) }
  if @pins.remove(last) is some(bucket) { @pins.add(slot, bucket) }
  @set_winner(slot, @winners[last])
  @set_winner(last, @pinned())
  @winners.pop()
  @evidence.copy_row(last, slot)
  @store.swap_remove(slot)
}
