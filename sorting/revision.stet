// Editing the rules. Planning an edit only reads, and does all of the evaluating. Committing the
// plan only writes. So a preview is just a plan that's thrown away.
//
// A plan is made in these steps:
// 1. Each new rule inherits what's still true of the evidence for its namesake (lineage.stet).
// 2. That settles most items just by their old winner (survey.stet).
// 3. A settled item may still have one rule to meet, which is tried in batches (challenger.stet).
// 4. The unsettled items are routed one by one.
// The last two are done a tile at a time, on all cores.

part of sieve

// The new rules, and how they descend from the old.
type Successor { rules: List<Rule>, router: Router, lineage: Lineage, used: Span }

// The plan for replacing the rules.
pub type Revision {
  next: Successor,
  original: Original,
  challenger_bits: Span,  // It's empty if there is no challenger.
  tiles: List<TilePlan>,
  shifts: List<Shift>,  // Those of all the tiles.
  pub readonly rules_evaluated: Size,
}

pub type Shift = plan.Shift

pub fn Sieve.plan_revision(self, take rules: List<Rule>) -> Revision {
  proved require @is_sound() and @follows_written()
  proved require has_unique_names(@written()) and has_unique_names(rules)
  claim result.written() == old rules and @can_follow(result)
  claim result.rules_evaluated == @cost_of_slots(0, @items().size, old rules)

  original = put_ages_last(edit rules)
  proof @keeps_cost(rules, old rules)
  next = @successor(rules)
  survey = @survey(next)
  tiles =
    parallel.filled_by(@items().size.ceil_div(tile_size), tile => @plan_tile(next, survey, tile))
  Revision {
    original,
    challenger_bits: survey.challenger_bits,
    shifts: @all_shifts(proof_only(next), proof_only(survey.challenger_bits), tiles),
    rules_evaluated: @total_cost(proof_only(next), proof_only(survey.challenger_bits), tiles),
    next,
    tiles,
  }
}

fn Sieve.successor(self, take rules: List<Rule>) -> Successor {
  proved require @is_sound() and has_unique_names(@rules) and has_unique_names(rules)
  claim result.rules == rules and @precedes(result)

  var router = Router.new(rules)
  router.learn(@store, items_to_route: @items().size)
  Successor {
    lineage: Lineage.new(@rules, rules, @router.layout, router.layout),
    used: router.layout.span_before(rules.size),
    rules,
    router,
  }
}

fn Sieve.plan_tile(self, next: Successor, survey: Survey, tile: Size) -> TilePlan {
  proved require @precedes(next)
    and @has_surveyed(next, survey)
    and tile * tile_size < @items().size
  claim @is_planned(next, survey.challenger_bits, tile, result)

  start = tile * tile_size
  end = min(start + tile_size, @items().size)
  met = @try_challenger(next, survey, tile, end - start)
  routed = @reroute_unsettled(next, survey, start, end)
  spec (results, rerouted) = (met, routed)
  planned = TilePlan {
    shifts: merged(met.captured, routed.shifts, proof_only(start), proof_only(end)),
    failures: take met.failures,
    rerouted: take routed.shifts,
    rows: take routed.rows,
    rules_evaluated: met.count + routed.rules_evaluated,
  }

  proof @plans_tile(next, survey, tile, results, rerouted, planned)
  planned
}

// The items of a tile that are routed one by one, and their new evidence.
type Rerouted { shifts: List<Shift> = [], rows: List<u64> = [], rules_evaluated: Int = 0 }

fn Sieve.reroute_unsettled(
  self,
  next: Successor,
  survey: Survey,
  start: Size,
  end: Size,
) -> Rerouted {
  proved require @precedes(next) and @has_surveyed(next, survey)
  proved require start < end <= min(start + tile_size, @items().size)
  claim @has_rerouted(next, survey, start, end, result)
  claim 0 <= result.rules_evaluated <= tile_size << 32

  slots = set_bits(survey.unsettled, Span { from: start, to: end })
  proof sum_of_listed(slots, start, end, slot => @rerouting_cost(next, survey, slot))
  var routed = Rerouted {}
  if slots.is_empty() { return routed }

  // The transfers are in small blocks, which may share cache lines with another core's routes.
  transfers = copy next.lineage.transfers
  routed.shifts.reserve(slots.size)
  routed.rows.reserve(slots.size * next.router.layout.width())
  for done, slot in slots {
    invariant routed.shifts.size == done
      and every at, shift in routed.shifts { shift.slot == slots[at] }
    invariant @have_routes(next, routed)
    invariant routed.rules_evaluated
      == slots[..done].sum(each => @rerouting_cost(next, survey, each))
    invariant 0 <= routed.rules_evaluated <= done << 32

    route = @new_route(next, transfers, slot)
    spec before = routed
    routed.shifts.push(Shift { slot, from: @winner_of(slot), to: route.winner })
    routed.rows.extend(route.failed)
    routed.rules_evaluated += route.rules_evaluated
    proof rows_are_kept(before.rows, route.failed, done)
  }

  routed
}

// Routes an item down the new rules, from what its evidence says about them.
fn Sieve.new_route(self, next: Successor, transfers: Transfers, slot: Size) -> Route {
  spec fields = @items()[slot]
  proved require identical(transfers, next.lineage.transfers)
  proved require @precedes(next) and slot < @items().size and @pin_at(slot) is none
  claim result.winner == first_match(next.rules, fields, @clock)
    and result.failed.size == next.router.layout.width()
  claim next.router.layout.explains(result.failed, result.winner, fields, @clock)
  claim result.rules_evaluated == @cost_of_rules(slot, next.rules) <= 1 << 32

  spec heritage = @heritage(next, slot)
  proof @has_heritage(next, slot)
  known = @recall(slot)
  var route = Route {
    failed: transfers.apply(known.failed),
    passed: List.filled(next.router.layout.width(), u64(0)),
    winner: next.lineage.heirs[known.winner] else next.rules.size,
  }

  proof heritage.is_what_is_brought(known.failed)
  proof heritage.leaves_the_truth(route)
  proof next.router.reads_stored_item(@store, slot)
  next.router.complete(edit route, @store.item(slot), @clock)
  proof next.router.layout.explains_first_match(route.failed, route.winner, fields, @clock)
  route
}

fn merged(
  first: [Shift],
  second: [Shift],
  start: ProofOnly<Int>,
  end: ProofOnly<Int>,
) -> List<Shift> {
  proved require are_between(first, start, end) and are_between(second, start, end)
  proved require every shift in first { not has_slot(second, shift.slot) }
  claim are_between(result, start, end) and is_union(result, first, second)

  if second.is_empty() { return copy first }
  if first.is_empty() { return copy second }

  var shifts = copy first
  shifts.extend(second)
  shifts.sort_by(shift => shift.slot)
  shifts
}

fn Sieve.all_shifts(
  self,
  next: ProofOnly<Successor>,
  challenger_bits: ProofOnly<Span>,
  tiles: [TilePlan],
) -> List<Shift> {
  proved require @are_planned(next, challenger_bits, tiles)
  claim @are_shifts(next, result, 0, @items().size)
  claim every tile in tiles {
    every shift in tile.shifts { has_slot(result, shift.slot) }
  }

  var shifts = List<Shift>()
  for done, tile in tiles {
    invariant @are_shifts(next, shifts, 0, min(done * tile_size, @items().size))

    shifts.extend(tile.shifts)
  }

  shifts
}

fn Sieve.total_cost(
  self,
  next: ProofOnly<Successor>,
  challenger_bits: ProofOnly<Span>,
  tiles: [TilePlan],
) -> Size {
  proved require @are_planned(next, challenger_bits, tiles)
  claim result == @cost_of_slots(0, @items().size, next.rules)

  var total: Size = 0
  for done, tile in tiles {
    invariant total == @cost_of_slots(0, min(done * tile_size, @items().size), next.rules)

    total =
      Size.of(total + tile.rules_evaluated) else panic("no edit lasts for so many evaluations")
  }

  total
}

// The items that change buckets. Those that the edited rules win come first, by their winners.
pub fn Sieve.moving(self, revision: Revision) -> List<Shift> {
  proved require @can_follow(revision)
  claim @are_moving(revision.written(), @clock, result)

  rules = revision.next.rules
  proof unfold @can_follow(revision)
  prove every shift in revision.shifts {
    shift.from == first_match(@rules, @items()[shift.slot], @clock)
  } by {
    @is_sound_at(shift.slot)
  }

  prove every slot in 0..@items().size {
    has_slot(revision.shifts, slot) or @bucket_under(rules, @clock, slot) == @fresh_bucket(slot)
  } by {
    @is_sound_at(slot)
  }

  var shifts = List<Shift>()
  for done, shift in revision.shifts {
    invariant are_between(shifts, 0, revision.shifts.get(done)?.slot else @items().size)
    invariant every each in shifts { @is_move(rules, @clock, each) }
    invariant every at in 0..done {
      has_slot(shifts, revision.shifts[at].slot) or not @is_move(rules, @clock, revision.shifts[at])
    }

    if @bucket_at(shift.from) != bucket_among(rules, shift.to, @fallback) { shifts.push(shift) }
  }

  // Callers are promised no order. This is the one that the package gave before it was tuned, and
  // it's kept so that test/help_desk.sh can compare a digest of the answers with that version's.
  edited_end = end_of_edit(@rules, rules)
  shifts.sort_by_int(shift => min(shift.to, edited_end))
  proof @keeps_moves(rules, revision.written(), shifts)
  shifts
}

// The position after the last of the new rules that differs from the old.
fn end_of_edit(before: [Rule], after: [Rule]) -> Int {
  shared = before.common_prefix(after).size
  after.size - before[shared..].common_suffix(after[shared..]).size
}

pub fn Sieve.revise(edit self, take revision: Revision) {
  proved require @can_follow(revision)
  claim @is_sound()
    and @follows_written()
    and @written() == revision.written()
    and @fallback == old @fallback
    and @clock == old @clock
  claim identical(@items(), old @items())
    and every slot: Size { @pin_at(slot) == (old self).pin_at(slot) }

  spec (before, planned) = (self, revision)
  stale = @stale_windows(revision)
  @evidence.revise(revision.next.rewrite(revision.challenger_bits), revision.tiles, @items().size)
  @winners.revise(revision.shifts, revision.next.lineage.heirs, revision.next.rules.size + 1)
  Successor { rules, router, .. } = take revision.next
  @router = router
  @rules = rules
  @original = take revision.original

  // Each item now has the winner and the evidence that were planned for it, which are true.
  prove every slot in 0..@items().size { @is_explained(slot) } by {
    @follows_plan(before, planned, slot)
  }

  if @router.readers.timed.is_empty() {
    @windows = Windows.new()
    prove every slot in 0..@items().size { @has_window(slot) } by { @lasts_forever(slot) }
  } else {
    prove every slot in 0..@items().size {
      if not stale.has(slot) { @has_window(slot) }
    } by {
      @keeps_window(before, planned, slot)
    }

    @retime(stale)
  }
}

// The items whose windows a plan may change. Rules that test no age need no windows at all.
fn Sieve.stale_windows(self, revision: Revision) -> List<Size> {
  proved require @can_follow(revision)
  claim every slot in result { slot < @items().size }
  claim revision.next.router.readers.timed.is_empty()
    or every slot in 0..@items().size { result.has(slot) or @keeps_ages(revision, slot) }

  if revision.next.router.readers.timed.is_empty() { return [] }

  var stale = List<u64>()
  for done, shift in revision.shifts {
    invariant every at in 0..done { is_set(stale, revision.shifts[at].slot) }

    add_slot(edit stale, shift.slot)
  }

  for winner, keeps in revision.next.lineage.winners_keeping_ages(@rules, revision.next.rules) {
    invariant every slot in 0..@items().size {
      is_set(stale, slot)
        or not has_slot(revision.shifts, slot)
          and (@winner_at(slot) >= winner
            or revision.next.lineage.keeps_ages(@rules, revision.next.rules, @winner_at(slot)))
    }

    if not keeps { add_slots(edit stale, @winners.won[winner].words) }
  }

  set_bits(stale, Span { from: 0, to: @items().size })
}

fn Successor.rewrite(self, challenger_bits: Span) -> Rewrite {
  Rewrite { transfers: @lineage.transfers, used: @used, challenger_bits }
}
