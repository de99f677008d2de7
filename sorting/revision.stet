// Editing the rules. Planning an edit only reads, and does all of the evaluating. Committing the
// plan only writes. So a preview is just a plan that's thrown away.
//
// A rule inherits what's still true of the evidence for its *namesake*, the old rule of that name.
// That settles most items just by their old winner, and only the rest are looked at.

part of sieve

// The plan for replacing the rules.
pub type Revision {
  pub readonly rules: List<Rule>,
  router: Router,
  heirs: List<Size?>,         // For each old winner, the new one that inherits its items.
  transfers: List<Transfer>,  // The inherited failures, in the order of their new bits.
  tiles: List<TilePlan>,
}

// What becomes of the items of one tile.
type TilePlan {
  rerouted: List<Shift> = [],
  rows: List<u64> = [],  // The new evidence for those.
  rules_evaluated: Size = 0,
}

// An item's winner among the old rules, and among the new ones.
pub data Shift { slot: Size, from: Size, to: Size }

pub fn Sieve.plan_revision(self, take rules: List<Rule>) -> Revision {
  claim result.rules == old rules

  namesakes = @namesakes(rules)
  var revision = Revision {
    router: Router.new(rules),
    heirs: @heirs(rules, namesakes),
    transfers: [],
    tiles: [],
    rules,
  }

  revision.router.learn(@store)
  revision.transfers = @transfers(revision, namesakes)
  unsettled = @unsettled(revision, namesakes)
  revision.tiles =
    List.filled_by(@items().size.ceil_div(tile_size), tile => @plan_tile(revision, tile, unsettled))
  revision
}

fn Sieve.namesakes(self, rules: [Rule]) -> List<Size?> {
  var positions = Map<Str, Size>()
  for position, rule in @rules { positions[rule.name] = position }
  rules.map(rule => positions.get(rule.name))
}

// An item still matches its winner if that has gained no test.
fn Sieve.heirs(self, rules: [Rule], namesakes: [Size?]) -> List<Size?> {
  var heirs = List<Size?>.filled(@rules.size, none)
  for position, rule in rules {
    if namesakes[position] is some(namesake) and has_all(@rules[namesake], rule) {
      heirs[namesake] = position
    }
  }

  heirs.push(rules.size)
  heirs
}

// Whether a rule has every test that another has.
fn has_all(rule: Rule, other: Rule) -> Bool {
  rule.tests == other.tests or other.tests.all(test => rule.tests.has(test))
}

// A failure holds if its test is still there. Of two equal tests, only the first is ever named.
fn Sieve.transfers(self, revision: Revision, namesakes: [Size?]) -> List<Transfer> {
  var transfers = List<Transfer>()
  for position, rule in revision.rules {
    namesake = namesakes[position] else continue
    old_tests = @rules[namesake].tests
    from = @router.layout.span_of(namesake).from
    to = revision.router.layout.span_of(position).from
    is_same = rule.tests == old_tests
    for at, test in rule.tests {
      if is_same {
        add_transfer(edit transfers, from + at, to + at)
      } else if old_tests.find(test) is some(old_at) and rule.tests.find(test) == at {
        add_transfer(edit transfers, from + old_at, to + at)
      }
    }
  }

  transfers
}

// The items that may change buckets, or need more evidence. An item is settled if its winner has an
// heir with the same bucket, and it's known to fail every rule before that.
fn Sieve.unsettled(self, revision: Revision, namesakes: [Size?]) -> BitSet {
  // For each new position, the first old winner whose items are known to fail all of the rules
  // before it.
  var first_settled: List<Size> = [0]
  for position, rule in revision.rules {
    rejects_from = match namesakes[position] {
      some(namesake) if has_all(rule, @rules[namesake]) => namesake + 1
      else => @won.size
    }

    first_settled.push(max(first_settled[position], rejects_from))
  }

  var slots = BitSet.new()
  for winner, members in @won {
    is_settled = revision.heirs[winner] is some(heir)
      and winner >= first_settled[heir]
      and @bucket_at(winner) == revision.bucket_at(heir, @fallback)
    if not is_settled { slots.add_all(members.slots) }
  }

  slots
}

fn Sieve.plan_tile(self, revision: Revision, tile: Size, unsettled: BitSet) -> TilePlan {
  var plan = TilePlan {}
  unsettled.each_in(tile * tile_size, (tile + 1) * tile_size, slot => {
    var route = @inherited_route(revision, slot)
    revision.router.complete(edit route, @store.item(slot))
    plan.rerouted.push(Shift { slot, from: @winners[slot], to: route.winner })
    plan.rows.extend(route.failed)
    plan.rules_evaluated += route.rules_evaluated
  })

  plan
}

// What an item's evidence says about the new rules.
fn Sieve.inherited_route(self, revision: Revision, slot: Size) -> Route {
  known = @recall(slot)
  var route = revision.router.blank_route()
  for transfer in revision.transfers {
    route.failed[transfer.to_word] |= transfer.of(known.failed[transfer.from_word])
  }

  route.winner = revision.heirs[known.winner] else revision.rules.size
  route
}

pub fn Revision.bucket_at(self, winner: Size, fallback: Str) -> Str {
  bucket_among(@rules, winner, fallback)
}

pub fn Revision.rules_evaluated(self) -> Size { @tiles.sum(tile => tile.rules_evaluated) }

// The items that change buckets. Those that the edited rules win come first, by their winners.
pub fn Sieve.shifts(self, revision: Revision) -> List<Shift> {
  var shifts = List<Shift>()
  for tile in revision.tiles {
    for shift in tile.rerouted {
      if @bucket_at(shift.from) != revision.bucket_at(shift.to, @fallback) { shifts.push(shift) }
    }
  }

  shared = @rules.common_prefix(revision.rules).size
  edited_end = revision.rules.size - @rules[shared..].common_suffix(revision.rules[shared..]).size
  shifts.sort_by_int(shift => min(shift.to, edited_end))
  shifts
}

pub fn Sieve.revise(edit self, take revision: Revision) {
  claim @rules == old revision.rules and @fallback == old @fallback
  claim identical(@items(), old @items())

  @revise_evidence(revision)
  @revise_winners(revision)
  @router = take revision.router
  @rules = take revision.rules
}

fn Sieve.revise_evidence(edit self, revision: Revision) {
  layout = revision.router.layout
  width = layout.width()

  // A column is left alone if all of the bits that it needs are there already.
  used = layout.span_before(layout.rule_count())
  transfers = revision.transfers.filter(
    transfer => transfer.from_word != transfer.to_word
      or transfer.rotation != 0
      or transfer.bits != used.bits_in(transfer.to_word)
  )

  size = @items().size
  @evidence.fit(max(width, @router.layout.width()))
  @evidence.edit_tiles((position, edit tile) => {
    plan = revision.tiles.get(position) else return
    rearrange(edit tile, min(size - position * tile_size, tile_size), transfers)
    for at, shift in plan.rerouted {
      write_row(edit tile, shift.slot % tile_size, plan.rows.chunk(at, width))
    }
  })

  @evidence.fit(width)
}

fn Sieve.revise_winners(edit self, revision: Revision) {
  for tile in revision.tiles {
    for shift in tile.rerouted { @won[shift.from].remove(shift.slot) }
  }

  // A winner with no heir has no items left by now.
  var won = List.filled(revision.rules.size + 1, Members {})
  for winner, heir in revision.heirs {
    if heir is some(position) { swap(edit won[position], edit @won[winner]) }
  }

  pinned = u32(revision.rules.size + 1)
  renumbered = revision.heirs.map(heir => u32(heir else pinned)) + [pinned]
  for edit winner in @winners { winner = renumbered[winner] }

  for tile in revision.tiles {
    for shift in tile.rerouted {
      won[shift.to].add(shift.slot)
      @winners[shift.slot] = u32(shift.to)
    }
  }

  @won = won
}
