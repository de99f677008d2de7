// Editing the rules. Planning an edit only reads, and does all of the evaluating. Committing the
// plan only writes. So a preview is just a plan that's thrown away.
//
// A rule inherits what's still true of the evidence for its *namesake*, the old rule of that name.
// That settles most items just by their old winner, and only the rest are looked at (survey.stet).

part of sieve

// The plan for replacing the rules.
pub type Revision {
  pub readonly rules: List<Rule>,
  router: Router,
  heirs: List<Size?>,         // For each old winner, the new one that inherits its items.
  transfers: List<Transfer>,  // The inherited failures, in the order of their new bits.
  challenger: Size?,
  tiles: List<TilePlan>,
}

// What becomes of the items of one tile.
type TilePlan {
  captured: List<Shift> = [],      // The items that the challenger wins.
  failures: List<List<u16>> = [],  // For each of its tests, the offsets of those that fail it.
  rerouted: List<Shift> = [],
  rows: List<u64> = [],  // The new evidence for the rerouted items.
  rules_evaluated: Size = 0,
}

// An item's winner among the old rules, and among the new ones.
pub data Shift { slot: Size, from: Size, to: Size }

pub fn Sieve.plan_revision(self, take rules: List<Rule>) -> Revision {
  claim result.rules == old rules

  namesakes = @namesakes(rules)
  var router = Router.new(rules)
  router.learn(@store)
  heirs = @heirs(rules, namesakes)
  transfers = @transfers(rules, router.layout, namesakes)
  survey = @survey(rules, namesakes, heirs)
  challenger = survey.challenger?.position
  var revision = Revision { rules, router, heirs, transfers, challenger, tiles: [] }
  revision.tiles = parallel.filled_by(
    @items().size.ceil_div(tile_size),
    tile => @plan_tile(revision, survey, tile),
  )
  revision
}

fn Sieve.namesakes(self, rules: [Rule]) -> List<Size?> {
  var positions = Map<Str, Size>()
  for position, rule in @rules { positions[rule.name] = position }
  rules.map(rule => positions.get(rule.name))
}

// An item still matches its winner if that has gained no test.
fn Sieve.heirs(self, rules: [Rule], namesakes: [Size?]) -> List<Size?> {
  var heirs = List<Size?>.filled(@rules.size, none)
  for position, rule in rules {
    if namesakes[position] is some(namesake) and has_all(@rules[namesake], rule) {
      heirs[namesake] = position
    }
  }

  heirs.push(rules.size)
  heirs
}

// Whether a rule has every test that another has.
fn has_all(rule: Rule, other: Rule) -> Bool {
  rule.tests == other.tests or other.tests.all(test => rule.tests.has(test))
}

// A failure holds if its test is still there. Of two equal tests, only the first is ever named.
fn Sieve.transfers(self, rules: [Rule], layout: Layout, namesakes: [Size?]) -> List<Transfer> {
  var transfers = List<Transfer>()
  for position, rule in rules {
    namesake = namesakes[position] else continue
    old_tests = @rules[namesake].tests
    from = @router.layout.span_of(namesake).from
    to = layout.span_of(position).from
    is_same = rule.tests == old_tests
    for at, test in rule.tests {
      if is_same {
        add_transfer(edit transfers, from + at, to + at)
      } else if old_tests.find(test) is some(old_at) and rule.tests.find(test) == at {
        add_transfer(edit transfers, from + old_at, to + at)
      }
    }
  }

  transfers
}

fn Sieve.plan_tile(self, revision: Revision, survey: Survey, tile: Size) -> TilePlan {
  var plan = TilePlan {}
  start = tile * tile_size
  if survey.challenger is some(challenger) {
    var offsets = @challenged(challenger, tile)
    plan.rules_evaluated = offsets.size
    plan.failures = challenger.challenge.run(@store, start, edit offsets)
    plan.captured = offsets.map(offset => Shift {
      slot: start + offset,
      from: @winners[start + offset],
      to: challenger.position,
    })
  }

  for slot in set_bits(survey.unsettled, Span { from: start, to: start + tile_size }) {
    var route = @inherited_route(revision, slot)
    revision.router.complete(edit route, @store.item(slot))
    plan.rerouted.push(Shift { slot, from: @winners[slot], to: route.winner })
    plan.rows.extend(route.failed)
    plan.rules_evaluated += route.rules_evaluated
  }

  plan
}

// What an item's evidence says about the new rules.
fn Sieve.inherited_route(self, revision: Revision, slot: Size) -> Route {
  known = @recall(slot)
  var route = revision.router.blank_route()
  for transfer in revision.transfers {
    route.failed[transfer.to_word] |= transfer.of(known.failed[transfer.from_word])
  }

  route.winner = revision.heirs[known.winner] else revision.rules.size
  route
}

pub fn Revision.bucket_at(self, winner: Size, fallback: Str) -> Str {
  bucket_among(@rules, winner, fallback)
}

fn TilePlan.each_shift(self, visit: fn(Shift)) {
  for shift in @captured { visit(shift) }
  for shift in @rerouted { visit(shift) }
}

pub fn Revision.rules_evaluated(self) -> Size { @tiles.sum(tile => tile.rules_evaluated) }

// The items that change buckets. Those that the edited rules win come first, by their winners.
pub fn Sieve.shifts(self, revision: Revision) -> List<Shift> {
  var shifts = List<Shift>()
  for tile in revision.tiles {
    start = shifts.size
    tile.each_shift(shift => {
      if @bucket_at(shift.from) != revision.bucket_at(shift.to, @fallback) { shifts.push(shift) }
    })

    if not tile.rerouted.is_empty() { shifts[start..].sort_by(shift => shift.slot) }
  }

  shared = @rules.common_prefix(revision.rules).size
  edited_end = revision.rules.size - @rules[shared..].common_suffix(revision.rules[shared..]).size
  shifts.sort_by_int(shift => min(shift.to, edited_end))
  shifts
}

pub fn Sieve.revise(edit self, take revision: Revision) {
  claim @rules == old revision.rules and @fallback == old @fallback
  claim identical(@items(), old @items())

  @revise_evidence(revision)
  @revise_winners(revision)
  @router = take revision.router
  @rules = take revision.rules
}

fn Sieve.revise_evidence(edit self, revision: Revision) {
  layout = revision.router.layout
  width = layout.width()
  columns = changed_columns(layout, revision.transfers)
  size = @items().size
  @evidence.fit(max(width, @router.layout.width()))
  @evidence.edit_tiles((position, edit tile) => {
    plan = revision.tiles.get(position) else return
    rearrange(edit tile, min(size - position * tile_size, tile_size), columns)
    if revision.challenger is some(challenger) {
      span = layout.span_of(challenger)
      for at, offsets in plan.failures { write_failures(edit tile, offsets, span, span.from + at) }
    }

    for at, shift in plan.rerouted {
      write_row(edit tile, shift.slot % tile_size, plan.rows.chunk(at, width))
    }
  })

  @evidence.fit(width)
}

// A column is left alone only if all of its bits are in place. One with no transfers is cleared.
fn changed_columns(layout: Layout, transfers: [Transfer]) -> Map<Size, List<Transfer>> {
  var columns = transfers.group_by(transfer => transfer.to_word)
  used = layout.span_before(layout.rule_count())
  for word in 0..layout.width() {
    in_place = Transfer { from_word: word, to_word: word, bits: used.bits_in(word), rotation: 0 }
    if columns.get_or_insert(word, []) == [in_place] { columns.swap_remove(word) }
  }

  columns
}

fn Sieve.revise_winners(edit self, revision: Revision) {
  for tile in revision.tiles {
    tile.each_shift(shift => @won[shift.from].remove(shift.slot))
  }

  // A winner with no heir has no items left by now.
  var won = List.filled(revision.rules.size + 1, Members.new())
  for winner, heir in revision.heirs {
    if heir is some(position) { swap(edit won[position], edit @won[winner]) }
  }

  pinned = u32(revision.rules.size + 1)
  renumbered = revision.heirs.map(heir => u32(heir else pinned)) + [pinned]
  @winners.parallel_chunks(64 * tile_size, (_, edit winners) => {
    for edit winner in winners { winner = renumbered[winner] }
  })

  for tile in revision.tiles {
    tile.each_shift(shift => {
      won[shift.to].add(shift.slot)
      @winners[shift.slot] = u32(shift.to)
    })
  }

  @won = won
}
