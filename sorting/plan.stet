// What an edit of the rules does to the items of one tile, which is a run of slots.

// This isn't a power of two, or the words of one row would compete for one set of the cache.
internal const tile_size = 1000

// An item's winner among the old rules, and among the new ones.
pub data Shift { slot: Size, from: Size, to: Size }

// An item's *offset* is its position in the tile.
internal data TilePlan {
  shifts: List<Shift> = [],  // The items that the challenger wins, and those that are rerouted.
  failures: List<List<u16>> = [],  // For each of its tests, the offsets of those that fail it.
  rerouted: List<Shift> = [],
  rows: List<u64> = [],  // The new evidence for the rerouted items.
  rules_evaluated: Int = 0,
}

// Whether each shift is of a slot in a range, and they're in the order of their slots.
internal spec fn are_between(shifts: [Shift], start: Int, end: Int) -> Bool {
  every at, shift in shifts {
    start <= shift.slot < end and every earlier in 0..at { shifts[earlier].slot < shift.slot }
  }
}

internal spec fn has_slot(shifts: [Shift], slot: Int) -> Bool {
  any shift in shifts { shift.slot == slot }
}

// Whether each offset is in range, and is listed under at most one test.
internal spec fn are_apart(failures: [List<u16>], count: Int) -> Bool {
  every at, offsets in failures {
    every offset in offsets {
      offset < count and every earlier in 0..at { not failures[earlier].has(offset) }
    }
  }
}

internal spec fn is_listed(offsets: [u16], offset: Int) -> Bool {
  any listed in offsets { listed == offset }
}

// Whether an offset is listed under a test.
internal spec fn fails_test(failures: [List<u16>], test: Int, offset: Int) -> Bool {
  0 <= test < failures.size and is_listed(failures[test], offset)
}

internal spec fn fails_any(failures: [List<u16>], offset: Int) -> Bool {
  any test in 0..failures.size { fails_test(failures, test, offset) }
}

// One of some rows that are joined end to end.
internal spec fn row_among(rows: [u64], at: Int, width: Int) -> [u64] {
  opaque

  rows.slice(at * width, at * width + width) else []
}

internal spec fn TilePlan.is_well_formed(self, start: Int, count: Int, width: Int) -> Bool {
  are_between(@rerouted, start, start + count)
    and are_apart(@failures, count)
    and @rows.size == @rerouted.size * width
}
