// Editing the rules. Planning an edit only reads, and does all of the evaluating. Committing the
// plan only writes. So a preview is just a plan that's thrown away.
//
// A rule inherits what's still true of the evidence for its *namesake*, the old rule of that name.
// That settles most items just by their old winner, and only the rest are looked at (survey.stet).

part of sieve

// The plan for replacing the rules.
pub type Revision {
  pub readonly rules: List<Rule>,
  router: Router,
  lineage: Lineage,
  challenger: Size?,
  tiles: List<TilePlan>,
}

pub type Shift = plan.Shift

pub fn Sieve.plan_revision(self, take rules: List<Rule>) -> Revision {
  claim result.rules == old rules

  var router = Router.new(rules)
  router.learn(@store)
  lineage = Lineage.new(@rules, rules, @router.layout, router.layout)
  survey = @survey(rules, lineage.namesakes, lineage.heirs)
  challenger = survey.challenger?.position
  var revision = Revision { rules, router, lineage, challenger, tiles: [] }
  revision.tiles = parallel.filled_by(
    @items().size.ceil_div(tile_size),
    tile => @plan_tile(revision, survey, tile),
  )
  revision
}

fn Sieve.plan_tile(self, revision: Revision, survey: Survey, tile: Size) -> TilePlan {
  var planned = TilePlan {}
  start = tile * tile_size
  if survey.challenger is some(challenger) {
    var offsets = @challenged(challenger, tile)
    planned.rules_evaluated = offsets.size
    planned.failures = challenger.challenge.run(
      proof_only(revision.rules[challenger.position]),
      @store,
      start,
      edit offsets,
    )
    planned.captured = offsets.map(offset => Shift {
      slot: start + offset,
      from: @winner_of(start + offset),
      to: challenger.position,
    })
  }

  for slot in set_bits(survey.unsettled, Span { from: start, to: start + tile_size }) {
    var route = @inherited_route(revision, slot)
    revision.router.complete(edit route, @store.item(slot))
    planned.rerouted.push(Shift { slot, from: @winner_of(slot), to: route.winner })
    planned.rows.extend(route.failed)
    planned.rules_evaluated += route.rules_evaluated
  }

  planned
}

// What an item's evidence says about the new rules.
fn Sieve.inherited_route(self, revision: Revision, slot: Size) -> Route {
  known = @recall(slot)
  Route {
    failed: revision.lineage.transfers.apply(known.failed),
    passed: List.filled(revision.router.layout.width(), u64(0)),
    winner: revision.lineage.heirs[known.winner] else revision.rules.size,
  }
}

pub fn Revision.bucket_at(self, winner: Size, fallback: Str) -> Str {
  bucket_among(@rules, winner, fallback)
}

fn each_shift(tile: TilePlan, visit: fn(Shift)) {
  for shift in tile.captured { visit(shift) }
  for shift in tile.rerouted { visit(shift) }
}

pub fn Revision.rules_evaluated(self) -> Size { @tiles.sum(tile => tile.rules_evaluated) }

// The items that change buckets. Those that the edited rules win come first, by their winners.
pub fn Sieve.shifts(self, revision: Revision) -> List<Shift> {
  var shifts = List<Shift>()
  for tile in revision.tiles {
    start = shifts.size
    each_shift(tile, shift => {
      if @bucket_at(shift.from) != revision.bucket_at(shift.to, @fallback) { shifts.push(shift) }
    })

    if not tile.rerouted.is_empty() { shifts[start..].sort_by(shift => shift.slot) }
  }

  shared = @rules.common_prefix(revision.rules).size
  edited_end = revision.rules.size - @rules[shared..].common_suffix(revision.rules[shared..]).size
  shifts.sort_by_int(shift => min(shift.to, edited_end))
  shifts
}

pub fn Sieve.revise(edit self, take revision: Revision) {
  claim @rules == old revision.rules and @fallback == old @fallback
  claim identical(@items(), old @items())

  @revise_evidence(revision)
  @revise_winners(revision)
  @router = take revision.router
  @rules = take revision.rules
}

fn Sieve.revise_evidence(edit self, revision: Revision) {
  layout = revision.router.layout
  used = layout.span_before(layout.rule_count())
  challenger = if revision.challenger is some(at) {
    layout.span_of(at)
  } else {
    Span { from: 0, to: 0 }
  }

  @evidence.fit(max(layout.width(), @router.layout.width()))
  @evidence.rewrite(
    Rewrite { transfers: revision.lineage.transfers, used, challenger },
    revision.tiles,
    @items().size,
  )
  @evidence.fit(layout.width())
}

fn Sieve.revise_winners(edit self, revision: Revision) {
  pinned = @pinned()
  for tile in revision.tiles { each_shift(tile, shift => @winners.set(shift.slot, pinned)) }
  @winners.renumber(revision.lineage.heirs, revision.rules.size + 1)
  for tile in revision.tiles {
    each_shift(tile, shift => @winners.set(shift.slot, shift.to))
  }
}
