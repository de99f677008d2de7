// Why the router's tables agree with the rules, and why its carries find the first rule to match.

part of router

// Whether each test that has a bit is in the group that's noted for it, and no others are in any.
spec fn are_grouped(groups: [Group], groups_by_bit: [u16], layout: Layout, first: Int) -> Bool {
  groups.size <= groups_by_bit.size
    and (every group in groups {
      are_in_order(group.placed) and every each in group.placed {
        each.bit < groups_by_bit.size
          and layout.test_at(first + each.bit) == each.test
          and each.test.field == group.field
      }
    })
    and every bit, at in groups_by_bit {
      layout.test_at(first + bit) is none
        or at < groups.size and any each in groups[at].placed { each.bit == bit }
    }
}

// Whether the probes have just the layout's tests, from a bit on.
spec fn PanelTests.agree_with(self, layout: Layout, first: Int) -> Bool {
  @probes_by_bit.size == min(layout.bit_count() - first, mask_size)
    and (every probe in @probes {
      every bit, listed in probe.tests {
        if listed is some(test) {
          layout.test_at(first + bit) == test and test.field == probe.field
        }
      }
    })
    and (every bit, at in @probes_by_bit {
      layout.test_at(first + bit) is none or at < @probes.size and @probes[at].has_test(bit)
    })
    and every bit in 0..mask_size {
      is_set(@untested, bit) == (bit < @probes_by_bit.size and layout.test_at(first + bit) is none)
    }
}

proof fn PanelTests.probe_is_right(
  self,
  layout: Layout,
  first: Int,
  at: Int,
  fields: Fields,
  clock: Int,
) {
  require @agree_with(layout, first), 0 <= at < @probes.size

  probe = @probes[at]
  claim every bit in 0..mask_size {
    probe.accepts(fields.get(probe.field), clock, bit)
      == (probe.has_test(bit) and layout.passes(first + bit, fields, clock))
  }
}

spec fn Panel.is_blank(self) -> Bool {
  @shortcuts.is_empty()
    and @columns.size == @tests.probes.size
    and every column in @columns { column is none }
}

internal spec fn Router.is_blank(self) -> Bool {
  every panel in @panels { panel.is_blank() }
}

spec fn Shortcut.agrees_with(self, probes: [Probe], store: Store) -> Bool {
  @probe < probes.size
    and not probes[@probe].is_timed
    and store.is_column_of(@column, probes[@probe].field)
    and @passed_by.size <= store.columns[@column].code_count()
    and (every bit in 0..mask_size { is_set(@tests, bit) == probes[@probe].has_test(bit) })
    and every code, mask in @passed_by {
      every bit in 0..mask_size {
        is_set(mask, bit) == probes[@probe].accepts(store.columns[@column].meaning_of(code), 0, bit)
      }
    }
}

spec fn Panel.agrees_with(self, store: Store) -> Bool {
  @columns.size == @tests.probes.size
    and (every at, known in @columns {
      if known is some(column) { store.is_column_of(column, @tests.probes[at].field) }
    })
    and every shortcut in @shortcuts { shortcut.agrees_with(@tests.probes, store) }
}

internal proof fn Router.still_agrees(self, before: Store, store: Store) {
  require @agrees_with(before), store.extends(before)
  claim @agrees_with(store)
}

spec fn Shortcut.can_read(self, probes: [Probe], item: Item) -> Bool {
  cell = item.cell_in(@column)
  @probe < probes.size
    and not probes[@probe].is_timed
    and leads_to(cell, item.fields, probes[@probe].field)
    and (code_of(cell) == uncommon
      or code_of(cell) >= @passed_by.size
      or every bit in 0..mask_size {
        is_set(@tests, bit) == probes[@probe].has_test(bit)
          and is_set(@passed_by[code_of(cell)], bit)
            == probes[@probe].accepts(item.fields.get(probes[@probe].field), 0, bit)
      })
}

spec fn Panel.can_read(self, item: Item) -> Bool {
  item.has_cells()
    and @columns.size == @tests.probes.size
    and (every at, column in @columns {
      leads_to(item.cell_in(column), item.fields, @tests.probes[at].field)
    })
    and every shortcut in @shortcuts { shortcut.can_read(@tests.probes, item) }
}

internal proof fn Router.reads_stored_item(self, store: Store, slot: Size) {
  require @agrees_with(store), store.is_sound(), slot < store.items.size

  item = store.item(slot)
  claim @can_read(item)

  unfold @agrees_with(store)
  store.has_all_cells()
}

// Whether the answers that are known, from a bit on, are right for an item. A bit with no test is
// always known.
spec fn are_true(answers: Answers, layout: Layout, first: Int, fields: Fields, clock: Int) -> Bool {
  every bit in 0..mask_size {
    is_set(answers.passed, bit)
        == (is_set(answers.known, bit) and layout.passes(first + bit, fields, clock))
      and (is_set(answers.known, bit)
        or first + bit >= layout.bit_count()
        or layout.test_at(first + bit) is not none)
  }
}

proof fn answers_are_true_in_word(
  answers: Answers,
  layout: Layout,
  first: Int,
  word: Int,
  fields: Fields,
  clock: Int,
) {
  require are_true(answers, layout, 64 * first, fields, clock), first <= word < first + mask_width
  claim every k in 0..64 {
    has_bit(answers.passed[word - first], k)
      == (has_bit(answers.known[word - first], k) and layout.passes(64 * word + k, fields, clock))
  }
}

proof fn knows_more(before: Mask, after: Mask, learned: Int) {
  require 0 <= learned < mask_size, is_set(after, learned), not is_set(before, learned)
  require every bit in 0..mask_size { is_set(after, bit) or not is_set(before, bit) }

  (was, now) = (before[learned / 64], after[learned / 64])
  claim was < now

  lost = was & ~now
  if lost != 0 {
    lowest_bit(lost)
    prove is_set(before, learned / 64 * 64 + lost.trailing_zeros())
  }

  prove lost == 0 and was != now
}

spec fn are_passes(bits: u64, layout: Layout, word: Int, fields: Fields, clock: Int) -> Bool {
  every k in 0..64 {
    if has_bit(bits, k) { layout.passes(64 * word + k, fields, clock) }
  }
}

// Whether each carry enters a word where a rule starts, or at the word's start in a rule.
spec fn are_starts(carries: u64, layout: Layout, word: Int) -> Bool {
  every k in 0..64 {
    if has_bit(carries, k) {
      64 * word + k < layout.bit_count() and (k == 0 or is_set(layout.starts, 64 * word + k))
    }
  }
}

// Whether it's a pass over tests that the item passes, whose failures are all real.
spec fn Pass.is_settled(
  self,
  layout: Layout,
  word: Int,
  carries: u64,
  fields: Fields,
  clock: Int,
) -> Bool {
  self == Pass.new(@passed, layout.ends.get(word) else 0, carries)
    and are_passes(@passed, layout, word, fields, clock)
    and every k in 0..64 {
      if has_bit(@failures, k) { not layout.passes(64 * word + k, fields, clock) }
    }
}

// The bits that a carry comes to.
spec fn visited(passed: u64, ends: u64, carries: u64) -> u64 {
  opaque

  ((passed & ~ends) +% carries) ^ (passed & ~ends)
}

// A carry goes on from each test that's passed to the next, until its rule ends.
proof fn carries_run_in_word(layout: Layout, word: Int, passed: u64, carries: u64) {
  require 0 <= word < layout.width(), are_starts(carries, layout, word)

  ends = layout.ends[word]
  pass = Pass.new(passed, ends, carries)
  active = visited(passed, ends, carries)
  claim every k in 0..64 {
    has_bit(active, k)
      == (has_bit(carries, k)
        or has_bit(active, k - 1) and has_bit(passed, k - 1) and not has_bit(ends, k - 1))
  }

  claim every k in 0..64 {
    has_bit(pass.matches, k) == (has_bit(active, k) and has_bit(passed, k) and has_bit(ends, k))
  }

  claim every k in 0..64 {
    has_bit(pass.reached, k) == (k <= pass.matches.trailing_zeros())
  }

  claim every k in 0..64 {
    has_bit(pass.failures, k)
      == (has_bit(active, k) and not has_bit(passed, k) and has_bit(pass.reached, k))
  }

  claim pass.carry == Int(has_bit(active, 63) and has_bit(passed, 63) and not has_bit(ends, 63))

  prove every k in 1..64 {
    if has_bit(carries, k) { has_bit(ends, k - 1) }
  }

  clashes = carries & (~ends <<% 1)
  prove clashes == 0
}

// A rule starts where another ends.
proof fn rules_adjoin(layout: Layout, bit: Int) {
  require 0 < bit <= layout.bit_count()
  claim is_set(layout.ends, bit - 1) == (bit == layout.bit_count() or is_set(layout.starts, bit))
  claim is_set(layout.ends, bit - 1) or layout.owner(bit) == layout.owner(bit - 1)
}

proof fn carries_stay_in_rules(layout: Layout, word: Int, passed: u64, carries: u64) {
  require 0 <= word < layout.width(), are_starts(carries, layout, word)

  ends = layout.ends[word]
  claim every k in 0..64 {
    if has_bit(Pass.new(passed, ends, carries).failures, k) { 64 * word + k < layout.bit_count() }
  }

  carries_run_in_word(layout, word, passed, carries)
  rules_adjoin(layout, layout.bit_count())
  prove every k in 0..64 {
    if has_bit(visited(passed, ends, carries), k) { 64 * word + k < layout.bit_count() }
  }
}

// The plain way to complete a route: try each rule that it has no verdict of, a test at a time.
spec data Walk { layout: Layout, start: Route, fields: Fields, clock: Int }

spec fn Walk.is_valid(self) -> Bool { @start.is_true_of(@layout, @fields, @clock) }

// Whether a bit's rule has to be tried, unless an earlier one matches.
spec fn Walk.is_open(self, bit: Int) -> Bool {
  0 <= bit < @layout.start(@start.winner) and @layout.is_blank(@start.failed, @layout.owner(bit))
}

spec fn Walk.enters(self, bit: Int) -> Bool {
  opaque

  is_set(@layout.starts, bit) and @is_open(bit)
}

spec fn Walk.reaches(self, bit: Int) -> Bool {
  opaque

  @is_open(bit) and every earlier in @layout.start(@layout.owner(bit))..bit {
    @layout.passes(earlier, @fields, @clock)
  }
}

spec fn Walk.goes_on(self, bit: Int) -> Bool {
  @reaches(bit) and @layout.passes(bit, @fields, @clock) and not is_set(@layout.ends, bit)
}

spec fn Walk.wins(self, bit: Int) -> Bool {
  @reaches(bit) and @layout.passes(bit, @fields, @clock) and is_set(@layout.ends, bit)
}

spec fn Walk.stops(self, bit: Int) -> Bool {
  @reaches(bit) and not @layout.passes(bit, @fields, @clock)
}

// How many rules it enters before a bit.
spec fn Walk.tried(self, end: Int) -> Int {
  claim 0 <= result <= max(end, 0)

  if end <= 0 { 0 } else { @tried(end - 1) + Int(@enters(end - 1)) }
}

// Whether a route has the failures that the walk finds before a bit.
spec fn Walk.has_noted(self, route: Route, end: Int) -> Bool {
  route.failed.size == @layout.width()
    and route.winner == @start.winner
    and route.passed == @start.passed
    and (every bit in 0..end { not @wins(bit) })
    and every bit: Int {
      is_set(route.failed, bit) == (is_set(@start.failed, bit) or bit < end and @stops(bit))
    }
}

spec fn Walk.has_got_to(self, route: Route, carry: u64, word: Int) -> Bool {
  @has_noted(route, 64 * word)
    and route.rules_evaluated == @tried(64 * word)
    and carry == Int(@goes_on(64 * word - 1))
}

proof fn Walk.reaches_in_turn(self, bit: Int) {
  require @is_valid(), 0 <= bit
  claim @reaches(bit) == (@enters(bit) or @goes_on(bit - 1))
  claim if @reaches(bit) { bit < @layout.start(@start.winner) <= @layout.bit_count() }
}

proof fn Walk.begins(self) {
  require @is_valid()
  claim @has_got_to(@start, 0, 0)
}

// The failures that it has noted so far don't change which of the later rules are blank.
proof fn Walk.knows_blanks(self, route: Route, carry: u64, word: Int) {
  require @is_valid(), @has_got_to(route, carry, word), 0 <= word < @layout.width()
  claim every bit in @layout.bit_count()..64 * @layout.width() { not is_set(route.failed, bit) }
  claim every k in 0..64 {
    bit = 64 * word + k
    @enters(bit)
      == (is_set(@layout.starts, bit)
        and @layout.is_blank(route.failed, @layout.owner(bit))
        and bit < @layout.start(@start.winner))
  }

  claim are_passes(route.passed[word], @layout, word, @fields, @clock)
}

proof fn Walk.counts_entries(self, word: Int, entries: u64, end: Int, done: Int) {
  require 0 <= word, 0 <= end, 0 <= done <= 64
  require every k in 0..64 { has_bit(entries, k) == (k < end and @enters(64 * word + k)) }
  decreases done
  claim @tried(64 * word + min(done, end))
    == @tried(64 * word) + range_list(0, done).count(k => has_bit(entries, k))

  if done > 0 { @counts_entries(word, entries, end, done - 1) }
}

proof fn ones_are_counted(word: u64) {
  claim word.count_ones() == range_list(0, 64).count(k => has_bit(word, k))
}

// Up to the first match, the carries come to just the bits that the walk does.
proof fn Walk.follows_carries(self, word: Int, carries: u64, pass: Pass, k: Int) {
  require @is_valid(), 0 <= word < @layout.width(), 0 <= k < 64, k <= pass.matches.trailing_zeros()
  require are_starts(carries, @layout, word),
    pass.is_settled(@layout, word, carries, @fields, @clock)
  require every j in 0..64 {
    has_bit(carries, j) == (@enters(64 * word + j) or j == 0 and @goes_on(64 * word - 1))
  }

  decreases k

  bit = 64 * word + k
  claim has_bit(visited(pass.passed, @layout.ends[word], carries), k) == @reaches(bit)
  claim if @reaches(bit) {
    has_bit(pass.passed, k) == @layout.passes(bit, @fields, @clock)
  }

  carries_run_in_word(@layout, word, pass.passed, carries)
  @reaches_in_turn(bit)
  if k > 0 { @follows_carries(word, carries, pass, k - 1) }
}

proof fn Walk.agrees_with_pass(self, word: Int, carries: u64, pass: Pass) {
  require @is_valid(), 0 <= word < @layout.width()
  require are_starts(carries, @layout, word),
    pass.is_settled(@layout, word, carries, @fields, @clock)
  require every j in 0..64 {
    has_bit(carries, j) == (@enters(64 * word + j) or j == 0 and @goes_on(64 * word - 1))
  }

  stop = pass.matches.trailing_zeros()
  claim every k in 0..64 { has_bit(pass.reached, k) == (k <= stop) }
  claim every k in 0..min(stop + 1, 64) { has_bit(pass.matches, k) == @wins(64 * word + k) }
  claim every k in 0..64 {
    has_bit(pass.failures, k) == (k <= stop and @stops(64 * word + k))
  }

  claim if pass.matches == 0 { pass.carry == Int(@goes_on(64 * word + 63)) }

  carries_run_in_word(@layout, word, pass.passed, carries)

  // Up to the first match, the carries come to just the bits that the walk does.
  prove every k in 0..min(stop + 1, 64) {
    bit = 64 * word + k
    has_bit(visited(pass.passed, @layout.ends[word], carries), k) == @reaches(bit)
      and if @reaches(bit) {
        has_bit(pass.passed, k) == @layout.passes(bit, @fields, @clock)
      }
  } by {
    @follows_carries(word, carries, pass, k)
  }
}

proof fn Walk.takes_word(
  self,
  before: Route,
  after: Route,
  carry: u64,
  word: Int,
  blank: u64,
  pass: Pass,
) {
  require @is_valid(), @has_got_to(before, carry, word), 0 <= word < @layout.width()
  require every k in 0..64 { has_bit(blank, k) == @enters(64 * word + k) }
  require are_starts(blank | carry, @layout, word),
    pass.is_settled(@layout, word, blank | carry, @fields, @clock)
  require after.failed == before.failed.with_item_at(word, before.failed[word] | pass.failures)
  require after.passed == before.passed, after.winner == before.winner
  require after.rules_evaluated == before.rules_evaluated + (blank & pass.reached).count_ones()

  stop = pass.matches.trailing_zeros()
  end = 64 * word + stop
  claim if pass.matches == 0 { @has_got_to(after, pass.carry, word + 1) }
  claim if pass.matches != 0 {
    @has_noted(after, end) and @wins(end) and after.rules_evaluated == @tried(end + 1)
  }

  @agrees_with_pass(word, blank | carry, pass)
  ones_are_counted(blank & pass.reached)
  @counts_entries(word, blank & pass.reached, stop + 1, 64)

  prove every bit in 64 * word..end { not @wins(bit) }

  prove every bit: Int {
    is_set(after.failed, bit)
      == (is_set(before.failed, bit) or 64 * word <= bit < end and @stops(bit))
  }
}

// From a bit that it reaches, it gets to a failure or a win in that bit's rule.
proof fn Walk.leaves_rule(self, position: Int, bit: Int) {
  require @is_valid(), @layout.is_in_rule(bit, position), @reaches(bit)

  end = @layout.start(position + 1)

  decreases @layout.start(position + 1) - bit

  claim any last in bit..end { @stops(last) or @wins(last) }

  if @goes_on(bit) { @leaves_rule(position, bit + 1) }
}

proof fn Walk.notes_true_failures(self, route: Route, end: Int) {
  require @is_valid(), @has_noted(route, end)
  claim @layout.has_failures(route.failed, @layout.bit_count(), @fields, @clock)

  prove every bit in 0..@layout.bit_count() {
    if is_set(route.failed, bit) {
      not @layout.passes(bit, @fields, @clock)
        and @layout.can_name(bit)
        and every earlier in @layout.start(@layout.owner(bit))..bit {
          not is_set(route.failed, earlier)
        }
    }
  } by {
    @layout.has_tests_of(@layout.owner(bit))
  }
}

proof fn Walk.explains(self, route: Route, winner: Int, end: Int) {
  require @is_valid(), @has_noted(route, end), winner <= @start.winner
  require @layout.can_win(winner, @fields, @clock), @layout.start(winner) <= end
  claim @layout.explains(route.failed, winner, @fields, @clock)

  @notes_true_failures(route, end)
  prove every position in 0..winner { not @layout.is_blank(route.failed, position) } by {
    first = @layout.start(position)
    @leaves_rule(position, first)
  }

  unfold @layout.explains(route.failed, winner, @fields, @clock)
}

proof fn Walk.enters_none(self, from: Int, to: Int) {
  require 0 <= from <= to, every bit in from..to { not @enters(bit) }
  decreases to - from
  claim @tried(to) == @tried(from)

  if from < to { @enters_none(from, to - 1) }
}

proof fn Walk.tries_blank_rules(self, count: Int) {
  require @is_valid(), 0 <= count <= @start.winner
  decreases count
  claim @tried(@layout.start(count)) == @start.gaps_up_to(@layout, count - 1)

  if count > 0 {
    first = @layout.start(count - 1)
    @tries_blank_rules(count - 1)

    @enters_none(first + 1, @layout.start(count))
    prove @enters(first) == @layout.is_blank(@start.failed, count - 1)
  }
}

proof fn Walk.ends_in_a_win(self, route: Route, bit: Int) {
  require @is_valid(), @has_noted(route, bit), @wins(bit)

  winner = @layout.owner(bit)
  claim 0 <= bit < @layout.bit_count() and @layout.explains(route.failed, winner, @fields, @clock)
  claim @tried(bit + 1) == @start.gaps_up_to(@layout, winner)

  unfold @reaches(bit)
  @layout.matches_by_bits(winner, @fields, @clock)
  @explains(route, winner, bit)
  @tries_blank_rules(winner + 1)
}

proof fn Walk.ends_where_known(self, route: Route, end: Int) {
  require @is_valid(), @has_noted(route, end), @layout.start(@start.winner) <= end
  claim @layout.explains(route.failed, @start.winner, @fields, @clock)
  claim @tried(end) == @start.gaps_up_to(@layout, @start.winner)

  @explains(route, @start.winner, end)
  @tries_blank_rules(@start.winner)
}
