// Why the windows are right, and why setting the clock keeps the sieve sound.

part of sieve

spec fn Sieve.cites(self, slot: Size, bit: Int) -> Bool {
  cites(@router.layout, @evidence.row(slot), @winner_at(slot), bit)
}

// Whether an item's evidence cites the test at a bit, which has another answer at some clock.
spec fn Sieve.turns(self, slot: Size, bit: Int, clock: Int) -> Bool {
  require slot < @items().size

  @cites(slot, bit)
    and @router.layout.passes(bit, @items()[slot], clock)
      != @router.layout.passes(bit, @items()[slot], @clock)
}

// Whether these are the tests of age that an item's evidence cites.
spec fn Sieve.are_timed_bits(self, slot: Size, bits: [Size]) -> Bool {
  layout = @router.layout
  (every bit in bits { bit < layout.bit_count() and @cites(slot, bit) })
    and every bit in 0..layout.bit_count() {
      if layout.is_timed(bit) and @cites(slot, bit) { bits.has(bit) }
    }
}

spec fn Sieve.cites_age(self, slot: Size, bit: Int) -> Bool {
  @router.layout.is_timed(bit) and @cites(slot, bit)
}

// The same, for those before a word.
spec fn Sieve.are_timed_bits_before(self, slot: Size, bits: [Size], word: Int) -> Bool {
  (every bit in bits { bit < 64 * word and @cites_age(slot, bit) })
    and every bit in 0..64 * word { bits.has(bit) or not @cites_age(slot, bit) }
}

proof fn Sieve.turns_only_at(self, slot: Size, bits: [Size], clock: Int) {
  require @has_shape(), slot < @items().size, @pin_at(slot) is none, @is_explained(slot)
  require @are_timed_bits(slot, bits)
  claim every bit: Int {
    if @turns(slot, bit, clock) { 0 <= bit < @router.layout.bit_count() and bits.has(bit) }
  }

  claim @router.layout.explains(@evidence.row(slot), @winner_at(slot), @items()[slot], clock)
    == every bit in bits { not @turns(slot, bit, clock) }

  only_ages_turn(@router.layout, @items()[slot], @clock, clock)
  stays_true(@router.layout, @evidence.row(slot), @winner_at(slot), @items()[slot], @clock, clock)
}

proof fn Sieve.lasts_forever(self, slot: Size) {
  require @has_shape(), slot < @items().size, @is_explained(slot), @router.readers.timed.is_empty()
  claim @is_window_of(slot, any_time)

  if @pin_at(slot) is none {
    prove every clock: Int {
      @router.layout.explains(@evidence.row(slot), @winner_at(slot), @items()[slot], clock)
    } by {
      @turns_only_at(slot, [], clock)
    }
  }
}

// Whether a route is an item's remembered one, less what a clock overturns of some tests.
spec fn Sieve.has_forgotten_at(self, slot: Size, clock: Int, bits: [Size], route: Route) -> Bool {
  require slot < @items().size

  (layout, winner) = (@router.layout, @winner_at(slot))
  loses_winner = any bit in bits { layout.is_in_rule(bit, winner) and @turns(slot, bit, clock) }
  route.has_shape(layout)
    and route.winner == (if loses_winner { layout.rules.size } else { winner })
    and (every bit: Int {
      is_set(route.failed, bit)
        == (bit < layout.start(winner)
          and is_set(@evidence.row(slot), bit)
          and not (is_among(bits, bit) and @turns(slot, bit, clock)))
    })
    and every bit: Int {
      is_set(route.passed, bit)
        == (layout.is_in_rule(bit, winner)
          and not (is_among(bits, bit) and @turns(slot, bit, clock)))
    }
}

spec fn is_among(bits: [Size], bit: Int) -> Bool {
  any listed in bits { listed == bit }
}

proof fn Sieve.forgets_what_turns(self, slot: Size, clock: Int, bits: [Size], route: Route) {
  require @is_sound(), slot < @items().size, @pin_at(slot) is none
  require @are_timed_bits(slot, bits), @has_forgotten_at(slot, clock, bits, route)
  claim route.is_true_of(@router.layout, @items()[slot], clock)
  claim route.gaps_up_to(@router.layout, first_match(@rules, @items()[slot], clock))
    == @cost_at(slot, clock)

  change = @clock_edit_at(slot, clock)
  @is_sound_at(slot)
  @turns_only_at(slot, bits, clock)
  prove every bit: Int {
    if @cites(slot, bit) {
      change.changes(bit) == (is_among(bits, bit) and @turns(slot, bit, clock))
    }
  }

  prove change.leaves(route)
  change.leaves_the_truth(route)
}

// Whether a route is complete, and is true of an item at a clock.
spec fn Sieve.is_route_at(self, slot: Size, clock: Int, route: Route) -> Bool {
  slot < @items().size
    and @pin_at(slot) is none
    and route.failed.size == @router.layout.width()
    and @router.layout.explains(route.failed, route.winner, @items()[slot], clock)
}

// Whether a plan is right for the sieve as it is.
pub spec fn Sieve.can_tick(self, tick: Tick) -> Bool {
  opaque

  claim if result { @is_sound() }

  @is_sound()
    and is_ascending(tick.slots)
    and tick.routes.size == tick.slots.size
    and (every at, slot in tick.slots {
      @is_overturned(slot, tick.clock) and @is_route_at(slot, tick.clock, tick.routes[at])
    })
    and every slot in 0..@items().size { tick.slots.has(slot) or @windows.at(slot).has(tick.clock) }
}

// An item whose window has a clock stays where it is then, at no cost.
proof fn Sieve.rests_within_window(self, slot: Size, clock: Int) {
  require @is_sound(), slot < @items().size, @windows.at(slot).has(clock)
  claim @cost_at(slot, clock) == 0 and @bucket_under(@rules, clock, slot) == @fresh_bucket(slot)
  claim @pin_at(slot) is not none
    or @router.layout.explains(@evidence.row(slot), @winner_at(slot), @items()[slot], clock)

  @is_sound_at(slot)
  if @pin_at(slot) is none {
    change = @clock_edit_at(slot, clock)
    unfold lasts(change.layout, change.row, change.winner, change.after, @windows.at(slot))
    stays_true(change.layout, change.row, change.winner, change.after, @clock, clock)
    change.leaves_all()
    change.layout.explains_first_match(change.row, change.winner, change.after, clock)
  }
}

proof fn Sieve.is_overturned_outside_window(self, slot: Size, clock: Int) {
  require @is_sound(), Int.min_value() <= clock <= Int.max_value()
  claim @is_overturned(slot, clock) != @windows.at(slot).has(clock)

  if slot < @items().size {
    @is_sound_at(slot)
    if @pin_at(slot) is none {
      (layout, row, winner, fields) =
        (@router.layout, @evidence.row(slot), @winner_at(slot), @items()[slot])
      unfold lasts(layout, row, winner, fields, @windows.at(slot))
      unfold layout.explains(row, winner, fields, @clock)
      unfold layout.explains(row, winner, fields, clock)
      layout.owns_in_order(winner)
      prove every position, rule in @rules {
        every at, test in rule.tests {
          if @remembers(slot, position, at) and test.is_passed_at(fields, clock) {
            not layout.explains(row, winner, fields, clock)
          }
        }
      } by {
        layout.has_tests_of(position)
      }

      prove every bit in 0..layout.start(winner) {
        if is_set(row, bit) and layout.passes(bit, fields, clock) { @is_overturned(slot, clock) }
      } by {
        prove @remembers(slot, layout.owner(bit), bit - layout.start(layout.owner(bit)))
      }
    }
  }
}

proof fn Sieve.tick_costs_add_up(self, clock: Int, slots: [Size], routes: [Route]) {
  require @is_sound(), is_ascending(slots), routes.size == slots.size
  require every at, slot in slots {
    slot < @items().size and routes[at].rules_evaluated == @cost_at(slot, clock)
  }

  require every slot in 0..@items().size { slots.has(slot) or @windows.at(slot).has(clock) }
  claim routes.sum(route => route.rules_evaluated) == @cost_of_clock(clock)

  prove every slot in 0..@items().size { slots.has(slot) or @cost_at(slot, clock) == 0 } by {
    if not slots.has(slot) { @rests_within_window(slot, clock) }
  }

  sum_of_listed(slots, 0, @items().size, slot => @cost_at(slot, clock))
}

// Whether all is sound but for the windows of some items.
spec fn Sieve.is_sound_but_for_windows(self, slots: [Size]) -> Bool {
  @has_shape()
    and (every slot in slots { slot < @items().size })
    and every slot in 0..@items().size {
      @is_explained(slot) and (slots.has(slot) or @has_window(slot))
    }
}
