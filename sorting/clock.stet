// The passing of time. Each item's evidence is true for a window of clocks, which is worked out
// whenever the evidence is.

part of sieve

// The earliest later clock that overturns some item's evidence.
pub fn Sieve.wake_time(self) -> Int? {
  proved require @is_sound()

  @windows.shared().latest.checked_add(1)
}

// The clocks at which an item's evidence is true.
fn Sieve.window_for(self, slot: Size) -> Window {
  proved require @has_shape() and slot < @items().size and @is_explained(slot)
  claim @is_window_of(slot, result)

  if @winner_of(slot) == @pinned() { return any_time }

  var window = any_time
  for bit in @router.readers.timed {
    if @router.layout.rule_at(bit) > @winner_of(slot) { break }
    window = window.overlap(@window_at(slot, bit))
  }

  window
}

// The clocks that leave alone what an item's evidence says about the test at a bit, if anything.
inline fn Sieve.window_at(self, slot: Size, bit: Size) -> Window {
  if @router.layout.rule_at(bit) != @winner_of(slot) and not @evidence.has(slot, bit) {
    return any_time
  }

  test = @router.layout.test_in(@rules, bit) else return any_time
  window_of(test, @items()[slot], @clock)
}

// Works out the windows of some items that have new evidence.
fn Sieve.retime(edit self, slots: [Size]) {
  for slot in slots { @windows.set(slot, @window_for(slot)) }
}
