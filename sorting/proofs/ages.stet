// Why evidence is true for as long as the tests of age that it cites keep their answers.

part of ages

internal proof fn stays_true(
  layout: Layout,
  row: [u64],
  winner: Int,
  fields: Fields,
  now: Int,
  clock: Int,
) {
  require layout.explains(row, winner, fields, now)
  claim layout.explains(row, winner, fields, clock) == every bit in 0..layout.bit_count() {
    not cites(layout, row, winner, bit)
      or layout.passes(bit, fields, clock) == layout.passes(bit, fields, now)
  }

  if winner < layout.rules.size { layout.matches_by_bits(winner, fields, now) }
}

internal proof fn only_ages_turn(layout: Layout, fields: Fields, now: Int, clock: Int) {
  claim every bit: Int {
    layout.is_timed(bit) or layout.passes(bit, fields, clock) == layout.passes(bit, fields, now)
  }
}

// An edit of fields that the evidence doesn't mention leaves its window alone.
internal proof fn outlasts_edit(change: ItemEdit, window: Window) {
  (layout, row, winner) = (change.layout, change.row, change.winner)

  require change.is_valid(),
    not change.is_mentioned(),
    lasts(layout, row, winner, change.before, window)

  claim lasts(layout, row, winner, change.after, window)

  change.leaves_all()
  prove every clock: Int {
    layout.explains(row, winner, change.before, clock)
      == layout.explains(row, winner, change.after, clock)
  } by {
    stays_true(layout, row, winner, change.before, change.old_clock, clock)
    stays_true(layout, row, winner, change.after, change.clock, clock)
  }
}

// Whether some evidence cites every test of age that some other does.
spec fn cites_ages_of(
  layout: Layout,
  row: [u64],
  winner: Int,
  other: Layout,
  other_row: [u64],
  other_winner: Int,
) -> Bool {
  opaque

  every bit in 0..other.bit_count() {
    if other.is_timed(bit) and cites(other, other_row, other_winner, bit) {
      any own in 0..layout.bit_count() {
        cites(layout, row, winner, own) and layout.test_at(own) == other.test_at(bit)
      }
    }
  }
}

// If a rule keeps its tests, an item that it still turns down is remembered to fail the same one.
proof fn keeps_failure(heritage: Heritage, after: [u64], was: Int, position: Int) {
  (from, to) = (heritage.from, heritage.to)

  require heritage.is_valid(), heritage.row.size <= 1 << 48, heritage.keeps_rejections(after)
  require heritage.heir() is some(heir) and 0 <= position < heir, 0 <= was < heritage.winner
  require heritage.lineage.namesakes.get(position) is some(some(namesake)) and namesake == was
  require to.rules.get(position)?.tests == from.rules.get(was)?.tests

  claim not from.is_blank(heritage.row, was) and not to.is_blank(after, position)
  claim every source in from.start(was)..from.start(was + 1) {
    every target in to.start(position)..to.start(position + 1) {
      if is_set(heritage.row, source) and is_set(after, target) {
        from.test_at(source) == to.test_at(target)
      }
    }
  } by {
    heritage.is_brought(position, target)
    heritage.inherits_same_test(source, target)
  }

  unfold from.explains(heritage.row, heritage.winner, heritage.fields, heritage.clock)
  from.has_tests_of(was)
  from.owns_in_order(heritage.winner)
  to.has_tests_of(position)
  heritage.rejection_is_true(after, position)
}

// Whether an item goes to its winner's heir with what it inherits, past the same timed rules.
spec fn passes_same_ages(heritage: Heritage, after: [u64], heir: Int) -> Bool {
  heritage.is_valid()
    and heritage.row.size <= 1 << 48
    and heritage.heir() == heir
    and heritage.keeps_rejections(after)
    and heritage.lineage.keeps_ages(heritage.from.rules, heritage.to.rules, heritage.winner)
}

proof fn loses_no_age(heritage: Heritage, after: [u64], heir: Int, source: Int) {
  (from, to) = (heritage.from, heritage.to)

  require passes_same_ages(heritage, after, heir)
  require from.is_timed(source), cites(from, heritage.row, heritage.winner, source)

  claim any target in 0..to.bit_count() {
    cites(to, after, heir, target) and to.test_at(target) == from.test_at(source)
  }

  was = from.owner(source)
  from.has_tests_of(was)
  from.owns_in_order(heritage.winner)
  prove was <= heritage.winner and from.rules[was].is_timed()
  if heritage.lineage.heirs[was] is some(position) {
    to.has_tests_of(position)
    if was != heritage.winner { keeps_failure(heritage, after, was, position) }
  }
}

proof fn gains_no_age(heritage: Heritage, after: [u64], heir: Int, target: Int) {
  (from, to) = (heritage.from, heritage.to)

  require passes_same_ages(heritage, after, heir)
  require to.is_timed(target), cites(to, after, heir, target)

  claim any source in 0..from.bit_count() {
    cites(from, heritage.row, heritage.winner, source)
      and from.test_at(source) == to.test_at(target)
  }

  position = to.owner(target)
  to.has_tests_of(position)
  from.owns_in_order(heritage.winner)
  to.owns_in_order(heir)
  prove position <= heir and to.rules[position].is_timed()
  if heritage.lineage.namesakes[position] is some(was) {
    from.has_tests_of(was)
    prove heritage.lineage.heirs[was] == position
    if position != heir { keeps_failure(heritage, after, was, position) }
  }
}

proof fn is_true_as_long(
  layout: Layout,
  row: [u64],
  winner: Int,
  other: Layout,
  other_row: [u64],
  other_winner: Int,
  fields: Fields,
  now: Int,
  clock: Int,
) {
  require layout.explains(row, winner, fields, now),
    other.explains(other_row, other_winner, fields, now)
  require cites_ages_of(layout, row, winner, other, other_row, other_winner)
  claim if layout.explains(row, winner, fields, clock) {
    other.explains(other_row, other_winner, fields, clock)
  }

  unfold cites_ages_of(layout, row, winner, other, other_row, other_winner)

  // Each is true while the tests that it cites keep their answers, and only those of age can
  // change.
  stays_true(layout, row, winner, fields, now, clock)
  stays_true(other, other_row, other_winner, fields, now, clock)
  only_ages_turn(other, fields, now, clock)
}

// An edit of the rules leaves an item's window alone if it meets the same timed rules.
internal proof fn outlasts_revision(heritage: Heritage, after: [u64], heir: Int, window: Window) {
  (from, to, row, winner) = (heritage.from, heritage.to, heritage.row, heritage.winner)
  (fields, now) = (heritage.fields, heritage.clock)

  require passes_same_ages(heritage, after, heir), to.explains(after, heir, fields, now)
  require lasts(from, row, winner, fields, window)

  claim lasts(to, after, heir, fields, window)

  prove cites_ages_of(to, after, heir, from, row, winner) by {
    prove every source in 0..from.bit_count() {
      if from.is_timed(source) and cites(from, row, winner, source) {
        any target in 0..to.bit_count() {
          cites(to, after, heir, target) and to.test_at(target) == from.test_at(source)
        }
      }
    } by {
      loses_no_age(heritage, after, heir, source)
    }
  }

  prove cites_ages_of(from, row, winner, to, after, heir) by {
    prove every target in 0..to.bit_count() {
      if to.is_timed(target) and cites(to, after, heir, target) {
        any source in 0..from.bit_count() {
          cites(from, row, winner, source) and from.test_at(source) == to.test_at(target)
        }
      }
    } by {
      gains_no_age(heritage, after, heir, target)
    }
  }

  prove every clock: Int {
    from.explains(row, winner, fields, clock) == to.explains(after, heir, fields, clock)
  } by {
    is_true_as_long(from, row, winner, to, after, heir, fields, now, clock)
    is_true_as_long(to, after, heir, from, row, winner, fields, now, clock)
  }
}
