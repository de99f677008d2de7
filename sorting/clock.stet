// The passing of time. Each item's evidence is true for a window of clocks, which is worked out
// whenever the evidence is. Setting the clock routes again just the items whose windows lack it. As
// with an edit of the rules, planning that only reads, and committing the plan only writes.

part of sieve

// Fewer than this aren't worth waking the other cores for.
const min_parallel_items = 1000

// The plan for setting the clock: the items whose evidence it overturns, and their new routes.
pub type Tick {
  pub readonly clock: Int,
  slots: List<Size>,
  routes: List<Route>,
  pub readonly rules_evaluated: Size,
}

pub fn Sieve.plan_tick(self, clock: Int) -> Tick {
  proved require @is_sound()

  slots = @windows.lacking(clock)
  routes = if slots.size < min_parallel_items {
    slots.map(slot => @route_at(slot, clock))
  } else {
    parallel.map(slots, slot => @route_at(slot, clock))
  }

  Tick { clock, slots, rules_evaluated: total_evaluated(routes), routes }
}

// Routes an unpinned item at another clock, from what's still true of its evidence.
fn Sieve.route_at(self, slot: Size, clock: Int) -> Route {
  var route = @recall(slot)
  for bit in @timed_bits(slot) {
    if not @window_at(slot, bit).has(clock) { route.forget_test(@router.layout, bit) }
  }

  @router.complete(edit route, @store.item(slot), clock)
  route
}

fn total_evaluated(routes: [Route]) -> Size {
  claim result == routes.sum(route => route.rules_evaluated)

  var total: Size = 0
  for route in routes {
    total =
      Size.of(total + route.rules_evaluated) else panic("no edit lasts for so many evaluations")
  }

  total
}

// The items that change buckets.
pub fn Sieve.moving_at(self, tick: Tick) -> List<Shift> {
  var shifts = List<Shift>()
  for at, slot in tick.slots {
    shift = Shift { slot, from: @winner_of(slot), to: tick.routes[at].winner }
    if @bucket_at(shift.from) != @bucket_at(shift.to) { shifts.push(shift) }
  }

  shifts
}

pub fn Sieve.set_clock(edit self, tick: Tick) {
  @clock = tick.clock
  for at, slot in tick.slots { @remember(slot, tick.routes[at]) }
  @retime(tick.slots)
}

// The earliest later clock that overturns some item's evidence.
pub fn Sieve.wake_time(self) -> Int? {
  proved require @is_sound()

  @windows.shared().latest.checked_add(1)
}

// The clocks at which an item's evidence is true.
fn Sieve.window_for(self, slot: Size) -> Window {
  proved require @has_shape() and slot < @items().size and @is_explained(slot)
  claim @is_window_of(slot, result)

  if @winner_of(slot) == @pinned() { return any_time }

  var window = any_time
  for bit in @timed_bits(slot) { window = window.overlap(@window_at(slot, bit)) }

  window
}

// The tests of age in the rules that an unpinned item reaches.
inline fn Sieve.timed_bits(self, slot: Size) -> [Size] {
  end = @router.layout.span_before(min(@winner_of(slot) + 1, @rules.size)).to
  timed = @router.readers.timed[..]
  timed[..timed.partition_point(bit => bit < end)]
}

// The clocks that leave alone what an item's evidence says about the test at a bit, if anything.
inline fn Sieve.window_at(self, slot: Size, bit: Size) -> Window {
  if @router.layout.rule_at(bit) != @winner_of(slot) and not @evidence.has(slot, bit) {
    return any_time
  }

  test = @router.layout.test_in(@rules, bit) else return any_time
  window_of(test, @items()[slot], @clock)
}

// Works out the windows of some items that have new evidence.
fn Sieve.retime(edit self, slots: [Size]) {
  for slot in slots { @windows.set(slot, @window_for(slot)) }
}
