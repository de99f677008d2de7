// The passing of time. Each item's evidence is true for a window of clocks, which is worked out
// whenever the evidence is. Setting the clock routes again just the items whose windows lack it. As
// with an edit of the rules, planning that only reads, and committing the plan only writes.

part of sieve

// The plan for setting the clock: the items whose evidence it overturns, and their new routes.
pub type Tick {
  pub readonly clock: Int,
  slots: List<Size>,
  routes: List<Route>,
  pub readonly rules_evaluated: Size,
}

pub fn Sieve.plan_tick(self, clock: Int) -> Tick {
  proved require @is_sound()
  claim result.clock == clock and @can_tick(result)
  claim result.rules_evaluated == @cost_of_clock(clock)
  claim @overturns_any(clock) or result.rules_evaluated == 0

  slots = @windows.lacking(clock)
  prove every slot in slots {
    slot < @items().size and @pin_at(slot) is none and @is_overturned(slot, clock)
  } by {
    @is_overturned_outside_window(slot, clock)
  }

  routes = @routes_at(slots, clock)
  proof @tick_costs_add_up(clock, slots, routes)
  Tick { clock, slots, rules_evaluated: total_evaluated(routes), routes }
}

fn Sieve.routes_at(self, slots: [Size], clock: Int) -> List<Route> {
  proved require @is_sound()
    and every slot in slots { slot < @items().size and @pin_at(slot) is none }
  claim result.size == slots.size
  claim every at, route in result {
    @is_route_at(slots[at], clock, route) and route.rules_evaluated == @cost_at(slots[at], clock)
  }

  spread(slots.size, at => @route_at(slots[at], clock))
}

// Routes an unpinned item at another clock, from what's still true of its evidence.
fn Sieve.route_at(self, slot: Size, clock: Int) -> Route {
  proved require @is_sound() and slot < @items().size and @pin_at(slot) is none
  claim @is_route_at(slot, clock, result) and result.rules_evaluated == @cost_at(slot, clock)

  bits = @timed_bits(slot)
  var route = @recall(slot)
  for done, bit in bits {
    invariant @has_forgotten_at(slot, clock, bits[..done], route)

    if not @window_at(slot, bit).has(clock) { route.forget_test(@router.layout, bit) }
  }

  proof @forgets_what_turns(slot, clock, bits, route)
  proof @router.reads_stored_item(@store, slot)
  @router.complete(edit route, @store.item(slot), clock)
  proof @router.layout.explains_first_match(route.failed, route.winner, @items()[slot], clock)
  route
}

fn total_evaluated(routes: [Route]) -> Size {
  claim result == routes.sum(route => route.rules_evaluated)

  var total: Size = 0
  for route in routes {
    total =
      Size.of(total + route.rules_evaluated) else panic("no edit lasts for so many evaluations")
  }

  total
}

// The items that change buckets.
pub fn Sieve.moving_at(self, tick: Tick) -> List<Shift> {
  proved require @can_tick(tick)
  claim @are_moving(@rules, tick.clock, result)
  claim @overturns_any(tick.clock) or result.is_empty()

  prove every slot in 0..@items().size {
    tick.slots.has(slot) or @bucket_under(@rules, tick.clock, slot) == @fresh_bucket(slot)
  } by {
    if not tick.slots.has(slot) { @rests_within_window(slot, tick.clock) }
  }

  var shifts = List<Shift>()
  for at, slot in tick.slots {
    invariant are_between(shifts, 0, tick.slots.get(at) else @items().size)
    invariant every each in shifts { @is_move(@rules, tick.clock, each) }
    invariant every earlier in tick.slots[..at] {
      has_slot(shifts, earlier)
        or @bucket_under(@rules, tick.clock, earlier) == @fresh_bucket(earlier)
    }

    proof @is_sound_at(slot)
    proof @router.layout.explains_first_match(
      tick.routes[at].failed,
      tick.routes[at].winner,
      @items()[slot],
      tick.clock,
    )
    shift = Shift { slot, from: @winner_of(slot), to: tick.routes[at].winner }
    if @bucket_at(shift.from) != @bucket_at(shift.to) { shifts.push(shift) }
  }

  shifts
}

pub fn Sieve.set_clock(edit self, tick: Tick) {
  proved require @can_tick(tick)
  claim @is_sound() and @clock == tick.clock and @keeps_rules(old self)
  claim identical(@items(), old @items())
    and every slot: Size { @pin_at(slot) == (old self).pin_at(slot) }

  @clock = tick.clock

  // The items that aren't routed again have the new clock in their windows.
  prove every slot in 0..@items().size {
    if not tick.slots.has(slot) { @is_explained(slot) and @has_window(slot) }
  } by {
    (old self).is_sound_at(slot)
    (old self).rests_within_window(slot, tick.clock)
  }

  for at, slot in tick.slots {
    invariant every earlier in 0..at { @is_explained(tick.slots[earlier]) }
    invariant every other in 0..@items().size {
      tick.slots.has(other) or @is_explained(other) and @has_window(other)
    }

    @remember(slot, tick.routes[at])
  }

  @retime(tick.slots)
}

// The earliest later clock that overturns some item's evidence.
pub fn Sieve.wake_time(self) -> Int? {
  proved require @is_sound()
  claim if result is some(time) { time > @clock and @overturns_any(time) }
  claim every clock: Int {
    if clock >= @clock and (result is none or result is some(time) and clock < time) {
      not @overturns_any(clock)
    }
  }

  prove every clock: Int {
    every slot: Size { @is_overturned(slot, clock) != @windows.at(slot).has(clock) }
  } by {
    @is_overturned_outside_window(slot, clock)
  }

  prove every slot: Size { @windows.at(slot).has(@clock) }

  @windows.shared().latest.checked_add(1)
}

// The clocks at which an item's evidence is true.
fn Sieve.window_for(self, slot: Size) -> Window {
  proved require @has_shape() and slot < @items().size and @is_explained(slot)
  claim @is_window_of(slot, result)

  if @router.readers.timed.is_empty() {
    proof @lasts_forever(slot)
    return any_time
  }

  if @winner_of(slot) == @pinned() { return any_time }

  bits = @timed_bits(slot)
  var window = any_time
  for done, bit in bits {
    invariant every clock: Int {
      window.has(clock) == every earlier in 0..done { not @turns(slot, bits[earlier], clock) }
    }

    window = window.overlap(@window_at(slot, bit))
  }

  prove every clock: Int {
    window.has(clock)
      == @router.layout.explains(@evidence.row(slot), @winner_at(slot), @items()[slot], clock)
  } by {
    @turns_only_at(slot, bits, clock)
  }

  window
}

// The tests of age that an unpinned item's evidence cites. It may reach far more than that, so
// they're found a word at a time.
inline fn Sieve.timed_bits(self, slot: Size) -> List<Size> {
  proved require @has_shape() and slot < @items().size and @winner_at(slot) != @pinned()
  claim @are_timed_bits(slot, result)

  won = Span {
    from: @router.layout.span_before(@winner_of(slot)).to,
    to: @router.layout.span_before(min(@winner_of(slot) + 1, @rules.size)).to,
  }

  var bits = List<Size>()
  for done, reading in @router.readers.timed {
    invariant is_ascending(bits)
      and @are_timed_bits_before(
        slot,
        bits,
        @router.readers.timed.get(done)?.word else @router.layout.width(),
      )

    word = reading.word
    if word >= won.end_word() { break }

    var cited = @evidence.word_of(slot, word)
    if word >= won.first_word() {
      cited = (cited | won.bits_in(word)) & Span { ..won, from: 0 }.bits_in(word)
    }

    prove every k in 0..64 {
      has_bit(reading.bits & cited, k) == @cites_age(slot, 64 * word + k)
    }

    push_bits(edit bits, reading.bits & cited, word)
  }

  bits
}

// The clocks that leave alone what an item's evidence says about a test that it cites.
inline fn Sieve.window_at(self, slot: Size, bit: Size) -> Window {
  proved require @has_shape() and slot < @items().size
  proved require bit < @router.layout.bit_count() and @cites(slot, bit)
  claim every clock: Int { result.has(clock) != @turns(slot, bit, clock) }

  test = @router.layout.test_in(@rules, bit) else return any_time
  window_of(test, @items()[slot], @clock)
}

// Works out the windows of some items that have new evidence.
fn Sieve.retime(edit self, slots: [Size]) {
  proved require @is_sound_but_for_windows(slots)
  claim @is_sound() and identical(self, Sieve { ..old self, windows: @windows })

  windows = @windows_for(slots)
  for done, slot in slots {
    invariant every other in 0..@items().size { slots[done..].has(other) or @has_window(other) }

    @windows.set(slot, windows[done])
  }
}

fn Sieve.windows_for(self, slots: [Size]) -> List<Window> {
  proved require @has_shape()
    and every slot in slots { slot < @items().size and @is_explained(slot) }
  claim result.size == slots.size
    and every at, window in result { @is_window_of(slots[at], window) }

  spread(slots.size, at => @window_for(slots[at]))
}
