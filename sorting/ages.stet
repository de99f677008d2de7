// How long a test's answer lasts, and how long an item's evidence does. A test of age changes its
// answer at one clock, if any, so both last for a window of clocks.

part proofs/ages

import ./bits { is_set }
import ./item_edit { ItemEdit }
import ./layout { Layout }
import ./lineage { Heritage }
import ./matching { Fields, Test }
import ./windows { Window, any_time }

// The clocks at which a test has the same answer for an item as it has now.
internal fn window_of(test: Test, fields: Fields, now: Int) -> Window {
  claim every clock: Int {
    result.has(clock) == (test.is_passed_at(fields, clock) == test.is_passed_at(fields, now))
  }

  some(:number(time)) = fields.get(test.field) else return any_time

  // The answer at this clock isn't what it was at the one before.
  turn: i128 = match test.condition {
    :age_at_least(low) => i128(time) + low
    :age_at_most(high) => i128(time) + high + 1
    else => return any_time
  }

  if not Int.min_value() < turn <= Int.max_value() { return any_time }
  if now < turn {
    Window { ..any_time, latest: Int(turn) - 1 }
  } else {
    Window { ..any_time, earliest: Int(turn) }
  }
}

// Whether the test at a bit is part of some evidence, as one of the winner's or as a failure.
internal spec fn cites(layout: Layout, row: [u64], winner: Int, bit: Int) -> Bool {
  layout.is_in_rule(bit, winner) or bit < layout.start(winner) and is_set(row, bit)
}

// Whether some evidence is true at just the clocks of a window.
internal spec fn lasts(
  layout: Layout,
  row: [u64],
  winner: Int,
  fields: Fields,
  window: Window,
) -> Bool {
  opaque

  every clock: Int {
    window.has(clock) == layout.explains(row, winner, fields, clock)
  }
}
