// Takes an item down the rules, a word of their tests at a time.
//
// Adding a rule's first bit to the tests that the item passes makes a carry, which runs through
// them and stops at the first that it fails, or else at the rule's last bit. So one addition finds
// the first failed test of every rule in a word, and the rules that match. A test whose answer
// isn't known yet counts as failed, and its field is probed only if a carry stops at it.

part proofs/router

import ./bits { Mask, add_mask, is_set, lowest_bit, mask_size, mask_width, no_tests, set_bit }
import ./layout { Layout }
import ./matching { Fields, Rule, Test }
import ./probe { Answers, PlacedTest, Probe, are_in_order, are_placed }
import ./readers { Readers }
import ./route { Route }
import ./store {
  Item, Store, code_of, leads_to, loose_item, max_common_values, prefetch_value, uncommon, value_in,
}

// Working out a code's answers costs as much as probing an item, and saves time only if several
// items have that code. So a router learns one code of each column for this many items.
const items_per_code = 16

internal type Router {
  internal readonly layout: Layout,
  internal readonly readers: Readers,
  panels: List<Panel>,
  columns_learned: Size = 0,  // How many columns the store had when it was last looked at.
  codes_learned: Int = 0,     // The same, for its `codes_made`.
  items_expected: Size = 0,   // How many it has been told of, until that's enough for every code.
}
  claim @readers.agree_with(@layout) and @readers.time_below(@layout, @layout.bit_count())
  claim @panels.size == @layout.width().ceil_div(mask_width)
  claim every number, panel in @panels { panel.tests.agree_with(@layout, number * mask_size) }

// The tests of as many words as a mask has. An item that an early rule wins never meets the later
// panels.
type Panel {
  tests: PanelTests,
  columns: List<Size?>,  // For each probe, the store's column, if it's known to have one.
  shortcuts: List<Shortcut>,
}

type PanelTests {
  probes: List<Probe>,
  probes_by_bit: List<u16>,
  untested: Mask,  // The bits of the rules that have no tests.
}

// A probe's answers for the codes of its column. Any code beyond these has to be probed. A timed
// probe has no shortcut, so these are the same at every clock.
type Shortcut { probe: Size, column: Size, tests: Mask, passed_by: List<Mask> = [] }

internal fn Router.new(rules: [Rule]) -> Router {
  claim result.layout.rules == rules and result.is_blank()

  layout = Layout.new(rules)
  var panels = List<Panel>()
  for number in 0..layout.width().ceil_div(mask_width) {
    invariant panels.size == number

    tests = PanelTests.new(layout, rules, number * mask_size)
    panels.push(Panel { columns: List.filled(tests.probes.size, none), tests, shortcuts: [] })
  }

  Router { readers: Readers.new(layout, rules), layout, panels }
}

// The tests of one field. Its tests of age have a group to themselves, so that the others still get
// tables and a shortcut.
type Group { field: Str, placed: List<PlacedTest> }

fn PanelTests.new(layout: Layout, rules: [Rule], first: Size) -> PanelTests {
  proved require layout.rules == rules and first < layout.bit_count()
  claim result.agree_with(layout, first)

  var groups = List<Group>(), positions = Map<(Str, Bool), Size>()
  var probes_by_bit = List<u16>(), untested = no_tests
  for bit in 0..min(layout.span_before(rules.size).to - first, mask_size) {
    invariant probes_by_bit.size == bit and are_grouped(groups, probes_by_bit, layout, first)
    invariant every kind, at in positions { at < groups.size and groups[at].field == kind.0 }

    test = layout.test_in(rules, first + bit) else {
      set_bit(edit untested, bit)
      probes_by_bit.push(0)
      continue
    }

    at: Size = positions.get_or_insert((test.field[..], test.is_timed()), groups.size)
    if at == groups.size { groups.push(Group { field: test.field, placed: [] }) }
    groups[at].placed.push(PlacedTest { bit, test })
    probes_by_bit.push(u16(at))
  }

  var probes = List<Probe>()
  for done, group in groups {
    invariant probes.size == done

    probes.push(Probe.new(group.field, group.placed))
  }

  PanelTests { probes, probes_by_bit, untested }
}

// Whether its shortcuts give the probes' answers for the values that a store's codes stand for.
internal spec fn Router.agrees_with(self, store: Store) -> Bool {
  opaque

  every panel in @panels { panel.agrees_with(store) }
}

// Gets ready to route some more items. It works out the answers for a store's codes in advance, but
// only for as many as it has items to use them on.
internal fn Router.learn(edit self, store: Store, items_to_route: Size) {
  proved require store.is_sound() and @agrees_with(store)
  claim @agrees_with(store)
  claim identical(@layout, old @layout) and identical(@readers, old @readers)

  old_limit = @items_expected / items_per_code
  @items_expected = min(@items_expected + items_to_route, items_per_code * max_common_values)
  code_limit = @items_expected / items_per_code
  if @codes_learned == store.codes_made and code_limit == old_limit { return }

  teach(edit @panels, store, @columns_learned != store.columns.size, code_limit)
  @columns_learned = store.columns.size
  @codes_learned = store.codes_made
}

fn teach(edit panels: [Panel], store: Store, has_new_columns: Bool, code_limit: Size) {
  proved require store.is_sound() and every panel in panels { panel.agrees_with(store) }
  claim every at, panel in panels {
    panel.agrees_with(store) and identical(panel.tests, (old panels)[at].tests)
  }

  for number in 0..panels.size {
    invariant every at, panel in panels {
      panel.agrees_with(store) and identical(panel.tests, (old panels)[at].tests)
    }

    if has_new_columns { panels[number].learn_columns(store) }
    panels[number].learn_codes(store, code_limit)
  }
}

fn Panel.learn_columns(edit self, store: Store) {
  proved require store.is_sound() and @agrees_with(store)
  claim @agrees_with(store) and identical(@tests, old @tests)

  for at, probe in @tests.probes {
    if @columns[at] is none and store.column_of(probe.field) is some(column) {
      @columns[at] = column
      if probe.is_timed { continue }
      @shortcuts.push(Shortcut { probe: at, column, tests: probe.answers_for(none, 0).known })
    }
  }
}

fn Panel.learn_codes(edit self, store: Store, code_limit: Size) {
  proved require @agrees_with(store)
  claim @agrees_with(store) and identical(@tests, old @tests)

  for at in 0..@shortcuts.size { @shortcuts[at].learn_codes(@tests.probes, store, code_limit) }
}

inline fn Shortcut.learn_codes(edit self, probes: [Probe], store: Store, code_limit: Size) {
  proved require @agrees_with(probes, store)
  claim @agrees_with(probes, store)

  column = store.columns[@column]
  for code in @passed_by.size..column.useful_codes(code_limit) {
    invariant @passed_by.size == code and @agrees_with(probes, store)

    @passed_by.push(probes[@probe].answers_for(column.value_of(code), 0).passed)
  }
}

// Whether its columns and its shortcuts are right for an item's cells.
internal spec fn Router.can_read(self, item: Item) -> Bool {
  opaque

  every panel in @panels { panel.can_read(item) }
}

// Starts to fetch the values that the first panel has no answers for.
internal fn Router.prefetch(self, item: Item) {
  proved require @can_read(item)

  panel = @panels.first() else return
  for shortcut in panel.shortcuts {
    cell = item.cell(shortcut.column)
    if code_of(cell) == uncommon
        and value_in(item.fields, cell, panel.tests.probes[shortcut.probe].field) is some(value) {
      prefetch_value(value)
    }
  }
}

// Completes a route, by evaluating the rules that it reaches and has no verdict of. What it holds
// for the rules after its winner then means nothing.
internal simd fn Router.complete(self, edit route: Route, item: Item, clock: Int) {
  proved require route.is_true_of(@layout, item.fields, clock) and @can_read(item)
  claim terminates
  claim route.failed.size == @layout.width()
  claim @layout.explains(route.failed, route.winner, item.fields, clock)
  claim route.rules_evaluated == (old route).gaps_up_to(@layout, route.winner)

  spec walk = Walk { layout: @layout, start: route, fields: item.fields, clock }
  ahead = @layout.span_before(route.winner)
  var carry: u64 = 0
  proof walk.begins()
  for number, panel in @panels {
    invariant walk.has_got_to(route, carry, min(number * mask_width, ahead.end_word()))

    first = number * mask_width
    if first >= ahead.end_word() { break }

    var answers = panel.shortcut_answers(item, proof_only(@layout), first, proof_only(clock))
    for word in first..min(first + mask_width, ahead.end_word()) {
      // The route is what trying the rules one by one would have found, up to this word.
      invariant walk.has_got_to(route, carry, word)

      proof walk.knows_blanks(route, carry, word)
      blank = @layout.blank_rules(route.failed, word) & ahead.bits_in(word)
      pass = panel.settle(
        @layout,
        item,
        clock,
        first,
        word,
        route.passed[word],
        blank | carry,
        edit answers,
      )
      spec before = route
      route.failed[word] |= pass.failures
      route.rules_evaluated += (blank & pass.reached).count_ones()
      proof walk.takes_word(before, route, carry, word, blank, pass)
      if pass.matches != 0 {
        bit = word * 64 + pass.matches.trailing_zeros()
        proof walk.ends_in_a_win(route, bit)
        route.winner = @layout.rule_at(bit)
        return
      }

      carry = pass.carry
    }
  }

  proof walk.ends_where_known(route, 64 * ahead.end_word())
}

// What's known of an item without running any probe.
inline fn Panel.shortcut_answers(
  self,
  item: Item,
  layout: ProofOnly<Layout>,
  first: Size,
  clock: ProofOnly<Int>,
) -> Answers {
  proved require @can_read(item) and @tests.agree_with(layout, 64 * first)
  claim are_true(result, layout, 64 * first, item.fields, clock)

  var answers = Answers { known: @tests.untested, passed: @tests.untested }
  for shortcut in @shortcuts {
    code = code_of(item.cell(shortcut.column))
    if code != uncommon and code < shortcut.passed_by.size {
      add_mask(edit answers.passed, shortcut.passed_by[code])
      add_mask(edit answers.known, shortcut.tests)

      // A shortcut holds its probe's answers, and those are the tests' own.
      proof @tests.probes[shortcut.probe].ignores_clock(
        item.fields.get(@tests.probes[shortcut.probe].field),
        clock,
      )
      proof @tests.probe_is_right(layout, 64 * first, shortcut.probe, item.fields, clock)
    }
  }

  answers
}

// Runs the carries through a word, and probes fields until none stops at an unknown answer.
inline fn Panel.settle(
  self,
  layout: Layout,
  item: Item,
  clock: Int,
  first: Size,
  word: Size,
  known_passes: u64,
  carries: u64,
  edit answers: Answers,
) -> Pass {
  proved require first <= word < min(first + mask_width, layout.width())
  proved require @can_read(item) and @tests.agree_with(layout, 64 * first)
  proved require are_true(answers, layout, 64 * first, item.fields, clock)
  proved require are_passes(known_passes, layout, word, item.fields, clock)
    and are_starts(carries, layout, word)
  claim are_true(answers, layout, 64 * first, item.fields, clock)
  claim result.is_settled(layout, word, carries, item.fields, clock)

  ends = layout.ends[word]
  loop {
    invariant are_true(answers, layout, 64 * first, item.fields, clock)
    decreases u64.max_value() - answers.known[word - first]

    passed = answers.passed[word - first] | known_passes
    pass = Pass.new(passed, ends, carries)
    unknown = pass.failures & ~answers.known[word - first]
    if unknown == 0 {
      proof answers_are_true_in_word(answers, layout, first, word, item.fields, clock)
      prove are_passes(passed, layout, word, item.fields, clock)

      return pass
    }

    bit = (word - first) * 64 + unknown.trailing_zeros()
    proof carries_stay_in_rules(layout, word, passed, carries)
    prove 64 * first + bit < layout.bit_count()
    at = @tests.probes_by_bit[bit]
    probe = @tests.probes[at]
    value = value_in(item.fields, item.cell(@columns[at]), probe.field)
    prove value == item.fields.get(probe.field)
    spec known = answers.known
    probe.run(value, clock, edit answers)
    proof knows_more(known, answers.known, bit)
    proof @tests.probe_is_right(layout, 64 * first, at, item.fields, clock)
  }
}

// What becomes of the carries in one word, up to the first rule that matches.
type Pass { matches: u64, reached: u64, failures: u64, carry: u64, passed: ProofOnly<u64> }

inline fn Pass.new(passed: u64, ends: u64, carries: u64) -> Pass {
  runs = passed & ~ends
  sum = runs +% carries
  matches = sum & passed & ends
  reached = matches ^ (matches -% 1)
  Pass {
    matches,
    reached,
    failures: sum & ~passed & reached,
    carry: u64(Int(sum < runs)),
    passed: proof_only(passed),
  }
}
