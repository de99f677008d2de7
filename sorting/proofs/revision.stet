// Why a plan for new rules is right, and why committing it keeps the sieve sound.

part of sieve

spec fn Sieve.precedes(self, next: Successor) -> Bool {
  layout = next.router.layout
  @is_sound()
    and @router.layout.rules == @rules
    and layout.rules == next.rules
    and next.used.from == 0
    and next.used.to == layout.bit_count()
    and next.router.agrees_with(@store)
    and next.lineage.leads(@router.layout, layout)
    and are_heirs(next.lineage.heirs, next.rules.size + 1)
}

spec fn Sieve.heritage(self, next: Successor, slot: Size) -> Heritage {
  require slot < @items().size

  Heritage {
    lineage: next.lineage,
    from: @router.layout,
    to: next.router.layout,
    row: @evidence.row(slot),
    winner: @winner_at(slot),
    fields: @items()[slot],
    clock: @clock,
  }
}

proof fn Sieve.settles_as_inherited(self, next: Successor, slot: Size, position: Int) {
  require @precedes(next),
    slot < @items().size,
    @pin_at(slot) is none,
    0 <= position < next.rules.size

  heritage = @heritage(next, slot)
  rule = next.rules[position]
  claim @settles(slot, rule) == (heritage.rejects(position) or heritage.heir() == position)

  unfold heritage.rejects(position)
  layout = @router.layout
  if next.lineage.namesakes[position] is some(was) { layout.has_tests_of(was) }
}

proof fn Sieve.has_heritage(self, next: Successor, slot: Size) {
  require @precedes(next), slot < @items().size, @pin_at(slot) is none

  heritage = @heritage(next, slot)
  claim @has_shape() and @winner_at(slot) < @pinned() and heritage.is_valid()
  claim heritage.cost() == @cost_of_rules(slot, next.rules) <= next.rules.size

  tried = range_list(0, tried_count(next.rules, @items()[slot], @clock))
  prove every position in tried {
    @settles(slot, next.rules[position])
      == (heritage.rejects(position) or heritage.heir() == position)
  } by {
    @settles_as_inherited(next, slot, position)
  }
}

// Whether all the items of an old winner go to its heir, unless they're called up to meet the
// challenger.
spec fn Sieve.settles_winner(
  self,
  next: Successor,
  chosen: Size?,
  is_called_up: Bool,
  winner: Int,
) -> Bool {
  listed = next.lineage.heirs.get(winner) else return false
  heir = listed else return false
  bucket_for(@rules, winner, @fallback) == bucket_for(next.rules, heir, @fallback)
    and (not is_called_up or chosen is some(position) and position < heir)
    and every position in 0..heir {
      is_called_up and chosen == position
        or next.lineage.always_rejects(@router.layout, next.router.layout, position, winner)
    }
}

spec fn Sieve.is_kept(self, rule: Rule, bit: Int) -> Bool {
  @router.layout.test_at(bit) is some(test) and rule.tests.has(test)
}

spec fn Sieve.is_challenger(self, next: Successor, challenger: Challenger) -> Bool {
  rule = next.rules.get(challenger.position) else return false
  challenger.rule.is_for(rule, @store, @clock)
    and next.lineage.namesakes.get(challenger.position) == some(challenger.namesake)
    and challenger.kept_tests.size == @router.layout.width()
    and every bit: Int {
      is_set(challenger.kept_tests, bit)
        == (challenger.namesake is some(was)
          and @router.layout.is_in_rule(bit, was)
          and @is_kept(rule, bit))
    }
}

spec fn Survey.calls_up(self, winner: Int) -> Bool { @called_up.get(winner) == true }

spec fn Sieve.has_surveyed(self, next: Successor, survey: Survey) -> Bool {
  layout = next.router.layout
  survey.called_up.size == @pinned() + 1
    and not survey.calls_up(@pinned())
    and match survey.challenger {
      some(challenger) => @is_challenger(next, challenger)
        and survey.challenger_bits.from == layout.start(challenger.position)
        and survey.challenger_bits.to == layout.start(challenger.position + 1)
      none => survey.challenger_bits.from == 0 and survey.challenger_bits.to == 0
    }
    and every slot in 0..@items().size {
      winner = @winner_at(slot)
      if is_set(survey.unsettled, slot) {
        @pin_at(slot) is none and not survey.calls_up(winner)
      } else {
        @pin_at(slot) is not none
          or @settles_winner(next, survey.challenger?.position, survey.calls_up(winner), winner)
      }
    }
}

// Whether the challenger has to be tried on an item.
spec fn Sieve.meets_challenger(self, next: Successor, survey: Survey, slot: Int) -> Bool {
  challenger = survey.challenger else return false
  0 <= slot < @items().size
    and survey.calls_up(@winner_at(slot))
    and not @heritage(next, slot).rejects(challenger.position)
}

// Whether a row has one of the tests that the challenger keeps, before a word.
spec fn Sieve.has_kept_failure(self, challenger: Challenger, slot: Int, end_word: Int) -> Bool {
  any bit in 0..64 * end_word {
    is_set(challenger.kept_tests, bit) and is_set(@evidence.row(slot), bit)
  }
}

proof fn Sieve.kept_failure_by_words(self, challenger: Challenger, slot: Int, word: Int) {
  require 0 <= word < min(challenger.kept_tests.size, @evidence.stride)

  both = @evidence.row(slot)[word] & challenger.kept_tests[word]
  claim @has_kept_failure(challenger, slot, word + 1)
    == (@has_kept_failure(challenger, slot, word) or both != 0)
}

spec fn Sieve.is_shift(self, next: Successor, shift: Shift) -> Bool {
  shift.slot < @items().size
    and @pin_at(shift.slot) is none
    and shift.from == @winner_at(shift.slot)
    and shift.to == first_match(next.rules, @items()[shift.slot], @clock)
}

// Whether an item is pinned, or goes to its winner's heir, which has the same bucket.
spec fn Sieve.stays(self, next: Successor, slot: Int) -> Bool {
  if not 0 <= slot < @items().size { return false }

  (from, to) = (@winner_at(slot), first_match(next.rules, @items()[slot], @clock))
  @pin_at(slot) is not none
    or next.lineage.heirs.get(from) is some(some(heir))
      and heir == to
      and bucket_for(@rules, from, @fallback) == bucket_for(next.rules, to, @fallback)
}

// Whether these shifts are right, and the other items in a range stay.
spec fn Sieve.are_shifts(self, next: Successor, shifts: [Shift], start: Int, end: Int) -> Bool {
  are_between(shifts, start, end)
    and (every shift in shifts { @is_shift(next, shift) })
    and every slot in start..end { has_slot(shifts, slot) or @stays(next, slot) }
}

spec fn is_union(all: [Shift], first: [Shift], second: [Shift]) -> Bool {
  (every shift in all { first.has(shift) or second.has(shift) })
    and (every shift in first { all.has(shift) })
    and every shift in second { all.has(shift) }
}

spec fn Sieve.are_challenger_results(
  self,
  next: Successor,
  survey: Survey,
  start: Int,
  count: Int,
  met: ChallengerResults,
) -> Bool {
  challenger = survey.challenger
    else return met.captured.is_empty() and met.failures.is_empty() and met.count == 0
  rule = next.rules.get(challenger.position) else return false
  0 <= start <= start + count <= @items().size
    and met.count
      == range_list(start, start + count).count(slot => @meets_challenger(next, survey, slot))
    and are_between(met.captured, start, start + count)
    and are_apart(met.failures, count)
    and met.failures.size == rule.tests.size
    and (every shift in met.captured {
      shift.from == @winner_at(shift.slot) and shift.to == challenger.position
    })
    and every slot in start..start + count {
      is_met = @meets_challenger(next, survey, slot)
      has_slot(met.captured, slot) == (is_met and rule.matches_at(@items()[slot], @clock))
        and every test in 0..rule.tests.size {
          fails_test(met.failures, test, slot - start)
            == (is_met and fails_first(rule, test, @items()[slot], @clock))
        }
    }
}

spec fn Sieve.rerouting_cost(self, next: Successor, survey: Survey, slot: Int) -> Int {
  if is_set(survey.unsettled, slot) { @cost_of_rules(slot, next.rules) } else { 0 }
}

spec fn Sieve.have_routes(self, next: Successor, routed: Rerouted) -> Bool {
  layout = next.router.layout
  routed.rows.size == routed.shifts.size * layout.width() and every at, shift in routed.shifts {
    @is_shift(next, shift)
      and layout.explains(
        row_among(routed.rows, at, layout.width()),
        shift.to,
        @items()[shift.slot],
        @clock,
      )
  }
}

spec fn Sieve.has_rerouted(
  self,
  next: Successor,
  survey: Survey,
  start: Int,
  end: Int,
  routed: Rerouted,
) -> Bool {
  are_between(routed.shifts, start, end)
    and @have_routes(next, routed)
    and (every slot in start..end {
      has_slot(routed.shifts, slot) == is_set(survey.unsettled, slot)
    })
    and routed.rules_evaluated
      == range_list(start, end).sum(slot => @rerouting_cost(next, survey, slot))
}

proof fn rows_are_kept(rows: [u64], row: [u64], count: Int) {
  require count >= 0, rows.size == count * row.size
  claim row_among(rows + row, count, row.size) == row

  claim every at in 0..count {
    row_among(rows + row, at, row.size) == row_among(rows, at, row.size)
  }
}

// A sum over a range is the sum over a list of the numbers in it that count.
proof fn sum_of_listed(numbers: [Int], start: Int, end: Int, amount: fn(Int) -> Int) {
  require is_ascending(numbers), start <= end, every number in numbers { start <= number < end }
  require every number in start..end { numbers.has(number) or amount(number) == 0 }
  decreases end - start
  claim numbers.sum(amount) == range_list(start, end).sum(amount) and numbers.size <= end - start

  if start < end {
    rest = if numbers.last() == end - 1 { numbers[..numbers.size - 1] } else { numbers }
    prove every number in rest { number < end - 1 }
    prove every number in start..end - 1 { rest.has(number) or not numbers.has(number) }
    sum_of_listed(rest, start, end - 1, amount)
  } else {
    prove numbers.size == 0 by {
      if numbers.size > 0 { prove numbers[0] >= start }
    }
  }
}

proof fn count_of_listed(offsets: [u16], start: Int, count: Int, holds: fn(Int) -> Bool) {
  require is_ascending(offsets), 0 <= count <= tile_size
  require every offset: Int {
    is_listed(offsets, offset) == (0 <= offset < count and holds(start + offset))
  }

  decreases count
  claim offsets.size == range_list(start, start + count).count(holds) <= count

  if count > 0 {
    is_last = offsets.size > 0 and offsets[offsets.size - 1] == count - 1
    rest = if is_last { offsets[..offsets.size - 1] } else { offsets }

    // The highest offset can only be listed last.
    prove every offset in rest { offset < count - 1 }

    // So the rest lists just the lower ones.
    prove every offset: Int {
      is_listed(rest, offset) == (offset != count - 1 and is_listed(offsets, offset))
    }

    // And the highest is counted just if it's listed.
    prove is_last == is_listed(offsets, count - 1)

    count_of_listed(rest, start, count - 1, holds)
  }
}

// Whether any row that a plan could give an item is true evidence under the new rules. Unless
// the item is shifted, it keeps the failures that it inherits.
spec fn Sieve.gets_evidence(
  self,
  next: Successor,
  challenger_bits: Span,
  planned: TilePlan,
  slot: Int,
) -> Bool {
  if not 0 <= slot < @items().size { return false }

  fields = @items()[slot]
  @pin_at(slot) is not none or every after: List<u64> {
    if next.rewrite(challenger_bits).makes(planned, slot, @evidence.row(slot), after) {
      next.router.layout.explains(after, first_match(next.rules, fields, @clock), fields, @clock)
        and (has_slot(planned.shifts, slot) or @heritage(next, slot).keeps_rejections(after))
    }
  }
}

spec fn Sieve.is_planned(
  self,
  next: Successor,
  challenger_bits: Span,
  tile: Int,
  planned: TilePlan,
) -> Bool {
  (start, count) = (tile * tile_size, count_in(tile, @items().size))
  next.rewrite(challenger_bits).suits(planned, start, count)
    and @are_shifts(next, planned.shifts, start, start + count)
    and planned.rules_evaluated == @cost_of_slots(start, start + count, next.rules)
    and 0 <= planned.rules_evaluated <= 1 << 50
    and every slot in start..start + count { @gets_evidence(next, challenger_bits, planned, slot) }
}

spec fn Sieve.are_planned(self, next: Successor, challenger_bits: Span, tiles: [TilePlan]) -> Bool {
  tiles.size == @items().size.ceil_div(tile_size)
    and every tile, planned in tiles { @is_planned(next, challenger_bits, tile, planned) }
}

// Whether a plan is right for the sieve as it is.
pub spec fn Sieve.can_follow(self, revision: Revision) -> Bool {
  opaque

  claim if result { @is_sound() }

  @precedes(revision.next)
    and are_ages_last(revision.next.rules, revision.written())
    and @are_planned(revision.next, revision.challenger_bits, revision.tiles)
    and @are_shifts(revision.next, revision.shifts, 0, @items().size)
    and every tile in revision.tiles {
      every shift in tile.shifts { has_slot(revision.shifts, shift.slot) }
    }
}

spec fn Sieve.is_settled(self, next: Successor, survey: Survey, slot: Int) -> Bool {
  @precedes(next)
    and @has_surveyed(next, survey)
    and 0 <= slot < @items().size
    and @pin_at(slot) is none
    and not is_set(survey.unsettled, slot)
}

// A settled item is known to fail all the rules before its heir, but for the challenger.
proof fn Sieve.meets_only_challenger(self, next: Successor, survey: Survey, slot: Int) {
  require @is_settled(next, survey, slot)

  heritage = @heritage(next, slot)
  heir = heritage.heir() else 0
  open = if @meets_challenger(next, survey, slot) { survey.challenger?.position } else { none }
  is_captured =
    open is some(position) and next.rules.get(position)?.matches_at(@items()[slot], @clock) == true
  claim heritage.is_valid() and heritage.heir() == heir and heir <= next.rules.size
  claim every position in 0..heir { heritage.rejects(position) == (open != position) }
  claim if open is some(position) { position < heir }
  claim first_match(next.rules, @items()[slot], @clock) == if is_captured { open } else { heir }
  claim is_captured or @stays(next, slot)
  claim @cost_of_rules(slot, next.rules) == Int(open is not none)

  @has_heritage(next, slot)
  winner = @winner_at(slot)
  prove every position in 0..heir { heritage.rejects(position) == (open != position) } by {
    if next.lineage.always_rejects(@router.layout, next.router.layout, position, winner) {
      heritage.is_rejected(position)
    }
  }

  heritage.is_settled(heir, open)
}

proof fn some_test_fails_first(rule: Rule, fields: Fields, clock: Int) {
  require not rule.matches_at(fields, clock)
  claim any test in 0..rule.tests.size { fails_first(rule, test, fields, clock) }
}

// The first test of a rule that an item fails is true evidence.
proof fn first_failure_is_true(
  layout: Layout,
  row: [u64],
  position: Int,
  fields: Fields,
  clock: Int,
) {
  require 0 <= position < layout.rules.size

  (rule, start, end) = (layout.rules[position], layout.start(position), layout.start(position + 1))

  require not rule.matches_at(fields, clock)
  require every bit in start..end {
    is_set(row, bit) == fails_first(rule, bit - start, fields, clock)
  }

  claim layout.has_failure_of(row, position, fields, clock)

  layout.has_tests_of(position)
  if rule.tests.find_where(test => not test.is_passed_at(fields, clock)) is some(at) {
    prove every bit in start..end { is_set(row, bit) == (bit == start + at) }
    prove is_set(row, start + at) and layout.is_only_failure(row, start + at, fields, clock)
  }
}

proof fn Sieve.settled_row_is_true(
  self,
  next: Successor,
  survey: Survey,
  tile: Int,
  met: ChallengerResults,
  planned: TilePlan,
  slot: Int,
  after: [u64],
) {
  (start, count) = (tile * tile_size, count_in(tile, @items().size))

  require @is_settled(next, survey, slot), start <= slot < start + count
  require @are_challenger_results(next, survey, start, count, met)
  require planned.failures == met.failures, not has_slot(planned.rerouted, slot)
  require next.rewrite(survey.challenger_bits).makes(planned, slot, @evidence.row(slot), after)

  (layout, fields) = (next.router.layout, @items()[slot])
  winner = first_match(next.rules, fields, @clock)
  claim layout.explains(after, winner, fields, @clock)
  claim has_slot(met.captured, slot) or @heritage(next, slot).keeps_rejections(after)

  @meets_only_challenger(next, survey, slot)
  heritage = @heritage(next, slot)
  prove slot % tile_size == slot - start
  prove fails_any(met.failures, slot - start) == false or @meets_challenger(next, survey, slot)
  prove every position in 0..winner {
    if heritage.rejects(position) { heritage.keeps_rejection(after, position) }
  } by {
    layout.has_tests_of(position)
    if survey.challenger is some(challenger) { layout.has_tests_of(challenger.position) }
  }

  prove every position in 0..winner { layout.has_failure_of(after, position, fields, @clock) } by {
    layout.has_tests_of(position)
    if survey.challenger is some(challenger) { layout.has_tests_of(challenger.position) }
    if heritage.rejects(position) {
      prove heritage.keeps_rejection(after, position)
      heritage.rejection_is_true(after, position)
    } else {
      some_test_fails_first(next.rules[position], fields, @clock)
      prove fails_any(met.failures, slot - start)
      first_failure_is_true(layout, after, position, fields, @clock)
    }
  }

  layout.explains_by_rules(after, winner, fields, @clock)
}

proof fn Sieve.rerouted_row_is_true(
  self,
  next: Successor,
  challenger_bits: Span,
  routed: Rerouted,
  planned: TilePlan,
  at: Int,
  after: [u64],
) {
  require @precedes(next), @have_routes(next, routed), 0 <= at < routed.shifts.size
  require planned.rerouted == routed.shifts, planned.rows == routed.rows

  (layout, shift) = (next.router.layout, routed.shifts[at])

  require next.rewrite(challenger_bits).makes(planned, shift.slot, @evidence.row(shift.slot), after)

  claim layout.explains(after, shift.to, @items()[shift.slot], @clock)

  layout.explains_alike(
    row_among(routed.rows, at, layout.width()),
    after,
    shift.to,
    @items()[shift.slot],
    @clock,
  )
}

proof fn Sieve.costs_add_up(self, next: Successor, survey: Survey, start: Int, end: Int) {
  require @precedes(next), @has_surveyed(next, survey), 0 <= start <= end <= @items().size
  decreases end - start

  slots = range_list(start, end)
  claim @cost_of_slots(start, end, next.rules)
    == slots.count(slot => @meets_challenger(next, survey, slot))
      + slots.sum(slot => @rerouting_cost(next, survey, slot))

  if start < end {
    @costs_add_up(next, survey, start, end - 1)
    @cost_splits(next, survey, end - 1)
  }
}

proof fn Sieve.cost_splits(self, next: Successor, survey: Survey, slot: Int) {
  require @precedes(next), @has_surveyed(next, survey), 0 <= slot < @items().size
  claim @cost_of_rules(slot, next.rules)
    == Int(@meets_challenger(next, survey, slot)) + @rerouting_cost(next, survey, slot)
  claim if @meets_challenger(next, survey, slot) { @is_settled(next, survey, slot) }

  if @is_settled(next, survey, slot) { @meets_only_challenger(next, survey, slot) }
}

proof fn Sieve.captures_truly(
  self,
  next: Successor,
  survey: Survey,
  start: Int,
  count: Int,
  met: ChallengerResults,
) {
  require @precedes(next),
    @has_surveyed(next, survey),
    @are_challenger_results(next, survey, start, count, met)
  require 0 <= start <= start + count <= @items().size
  claim every shift in met.captured {
    @is_shift(next, shift) and not is_set(survey.unsettled, shift.slot)
  } by {
    @meets_only_challenger(next, survey, shift.slot)
  }

  claim every slot in start..start + count {
    has_slot(met.captured, slot) or is_set(survey.unsettled, slot) or @stays(next, slot)
  } by {
    if @is_settled(next, survey, slot) { @meets_only_challenger(next, survey, slot) }
  }
}

proof fn Sieve.plans_tile(
  self,
  next: Successor,
  survey: Survey,
  tile: Size,
  met: ChallengerResults,
  routed: Rerouted,
  planned: TilePlan,
) {
  (start, count) = (tile * tile_size, count_in(tile, @items().size))

  require @precedes(next), @has_surveyed(next, survey), count > 0
  require @are_challenger_results(next, survey, start, count, met),
    @has_rerouted(next, survey, start, start + count, routed)
  require are_between(planned.shifts, start, start + count),
    is_union(planned.shifts, met.captured, routed.shifts)
  require planned.failures == met.failures,
    planned.rerouted == routed.shifts,
    planned.rows == routed.rows
  require planned.rules_evaluated == met.count + routed.rules_evaluated
  require 0 <= planned.rules_evaluated <= 1 << 50

  claim @is_planned(next, survey.challenger_bits, tile, planned)

  if survey.challenger is some(challenger) { next.router.layout.has_tests_of(challenger.position) }
  prove next.rewrite(survey.challenger_bits).suits(planned, start, count)
  @captures_truly(next, survey, start, count, met)
  prove @are_shifts(next, planned.shifts, start, start + count)
  @costs_add_up(next, survey, start, start + count)
  prove planned.rules_evaluated == @cost_of_slots(start, start + count, next.rules)
  prove every slot in start..start + count {
    every after: List<u64> {
      if @pin_at(slot) is none
          and next.rewrite(survey.challenger_bits)
            .makes(planned, slot, @evidence.row(slot), after) {
        next.router.layout.explains(
          after,
          first_match(next.rules, @items()[slot], @clock),
          @items()[slot],
          @clock,
        ) and (has_slot(planned.shifts, slot) or @heritage(next, slot).keeps_rejections(after))
      }
    }
  } by {
    if routed.shifts.find_where(shift => shift.slot == slot) is some(at) {
      @rerouted_row_is_true(next, survey.challenger_bits, routed, planned, at, after)
    } else {
      @settled_row_is_true(next, survey, tile, met, planned, slot, after)
    }
  }
}

// Whether an item has been given the winner and the evidence that were planned for it.
spec fn Sieve.has_followed(self, before: Sieve, revision: Revision, slot: Size) -> Bool {
  next = revision.next
  before.can_follow(revision)
    and @has_shape()
    and slot < @items().size
    and identical(@store, before.store)
    and identical(@pins, before.pins)
    and identical(@router, next.router)
    and @clock == before.clock
    and @winners.follow(before.winners, revision.shifts, next.lineage.heirs)
    and revision.tiles.get(slot / tile_size) is some(planned)
    and next.rewrite(revision.challenger_bits)
      .makes(planned, slot, before.evidence.row(slot), @evidence.row(slot))
}

proof fn Sieve.follows_plan(self, before: Sieve, revision: Revision, slot: Size) {
  require @has_followed(before, revision, slot)
  claim @is_explained(slot)

  unfold before.can_follow(revision)
  before.is_sound_at(slot)
  prove @winner_at(slot)
    == if @pin_at(slot) is none { first_match(@rules, @items()[slot], @clock) } else { @pinned() }
}

// Whether an item is pinned, or goes to its winner's heir past the same timed rules.
spec fn Sieve.keeps_ages(self, revision: Revision, slot: Size) -> Bool {
  @pin_at(slot) is not none
    or not has_slot(revision.shifts, slot)
      and revision.next.lineage.keeps_ages(@rules, revision.next.rules, @winner_at(slot))
}

proof fn Sieve.keeps_window(self, before: Sieve, revision: Revision, slot: Size) {
  next = revision.next

  require @has_followed(before, revision, slot), @is_explained(slot)
  require before.keeps_ages(revision, slot), identical(@windows, before.windows)

  claim @has_window(slot)

  unfold before.can_follow(revision)
  before.is_sound_at(slot)
  if @pin_at(slot) is none {
    heritage = before.heritage(next, slot)
    planned = revision.tiles[slot / tile_size]
    prove before.gets_evidence(next, revision.challenger_bits, planned, slot)
      and not has_slot(planned.shifts, slot)
    outlasts_revision(heritage, @evidence.row(slot), @winner_at(slot), @windows.at(slot))
  }
}

pub proof fn Sieve.settles_same_tests(self, slot: Size, rules: [Rule]) {
  require @is_sound(), @follows_written(), slot < @items().size, rules.size == @written().size
  require every at, rule in rules {
    rule.name == @written()[at].name and rule.tests == @written()[at].tests
  }

  claim @cost_of_rules(slot, rules) == 0

  if @pin_at(slot) is none {
    @settles_written(slot)
    prove every position in 0..tried_count(rules, @items()[slot], @clock) {
      @settles(slot, rules[position])
    }
  }
}

pub proof fn Sieve.closing_spares(self, slot: Size, bucket: Str) {
  require @is_sound(), @follows_written(), slot < @items().size, @fresh_bucket(slot) != bucket

  rules = without_bucket(@written(), bucket)
  claim @bucket_under(rules, @clock, slot) == @fresh_bucket(slot)
  claim @cost_of_rules(slot, rules) == 0

  fields = @items()[slot]
  if @pin_at(slot) is none {
    closing_keeps_winner(@written(), bucket, fields, @clock)
    @settles_written(slot)
    prove every position in 0..tried_count(rules, fields, @clock) {
      @settles(slot, rules[position])
    }
  }
}

pub proof fn Sieve.closing_costs_little(self, bucket: Str, end: Size) {
  require @is_sound(), @follows_written(), end <= @items().size
  decreases end

  rules = without_bucket(@written(), bucket)
  claim @cost_of_slots(0, end, rules)
    <= range_list(0, end).count(slot => @fresh_bucket(slot) == bucket) * rules.size

  if end > 0 {
    @closing_costs_little(bucket, end - 1)
    prove @cost_of_rules(end - 1, rules) <= rules.size
    if @fresh_bucket(end - 1) != bucket { @closing_spares(end - 1, bucket) }
  }
}
