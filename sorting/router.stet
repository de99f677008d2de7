// Takes an item down the rules, a word of their tests at a time.
//
// Adding a rule's first bit to the tests that the item passes makes a carry, which runs through
// them and stops at the first that it fails, or else at the rule's last bit. So one addition finds
// the first failed test of every rule in a word, and the rules that match. A test whose answer
// isn't known yet counts as failed, and its field is probed only if a carry stops at it.

import ./bits { Mask, add_mask, mask_width, no_tests, set_bit }
import ./layout { Layout }
import ./matching { Rule }
import ./probe { Answers, PlacedTest, Probe }
import ./store { Item, Store, code_of, prefetch_value, uncommon, value_in }

internal type Router {
  internal readonly layout: Layout,
  panels: List<Panel>,
  readers: Map<Text, List<Reading>>,
  columns_learned: Size = 0,  // How many columns the store had when it was last looked at.
  codes_learned: Int = 0,     // The same, for its `codes_made`.
}

const panel_size = mask_width * 64

// The tests of as many words as a mask has. An item that an early rule wins never meets the later
// panels.
type Panel {
  probes: List<Probe>,
  columns: List<Size?>,  // For each probe, the store's column, if it's known to have one.
  probes_by_bit: List<u16>,
  untested: Mask,  // The bits of the rules that have no tests.
  shortcuts: List<Shortcut>,
}

// A probe's answers for the codes of its column. Any code beyond these has to be probed.
type Shortcut { probe: Size, column: Size, tests: Mask, passed_by: List<Mask> = [] }

// The tests of one field, in one word of a row.
internal data Reading { word: Size, bits: u64 }

// What's known of an item's way down the rules. A complete route has a failed test for just the
// rules before its winner.
pub data Route {
  failed: List<u64>,  // At most one test of each rule.
  passed: List<u64>,  // Tests that needn't be run, though nothing is remembered of their rule.
  winner: Size,       // A rule that it's known to match, or the number of rules.
  rules_evaluated: Size = 0,
}

internal fn Router.new(rules: [Rule]) -> Router {
  layout = Layout.new(rules)
  var readers = Map<Text, List<Reading>>()
  var placed = List.filled(layout.width().ceil_div(mask_width), Map<Str, List<PlacedTest>>())
  for position, rule in rules {
    for at, test in rule.tests {
      bit = layout.span_of(position).from + at
      add_reading(edit readers.get_or_insert(test.field, []), bit)
      placed[bit / panel_size].get_or_insert(test.field, [])
        .push(PlacedTest { bit: bit % panel_size, test })
    }
  }

  var panels = placed.map(tests => Panel.new(tests))
  for position, rule in rules {
    bit = layout.span_of(position).from
    if rule.tests.is_empty() {
      set_bit(edit panels[bit / panel_size].untested, bit % panel_size)
    }
  }

  Router { layout, panels, readers }
}

fn Panel.new(tests: Map<Str, List<PlacedTest>>) -> Panel {
  var probes = List<Probe>(), probes_by_bit = List<u16>()
  for field, placed in tests {
    for each in placed {
      probes_by_bit.grow_to(each.bit + 1, 0)
      probes_by_bit[each.bit] = u16(probes.size)
    }

    probes.push(Probe.new(field, placed))
  }

  Panel {
    columns: List.filled(probes.size, none),
    probes,
    probes_by_bit,
    untested: no_tests,
    shortcuts: [],
  }
}

fn add_reading(edit readings: List<Reading>, bit: Size) {
  if readings.last()?.word != bit / 64 { readings.push(Reading { word: bit / 64, bits: 0 }) }
  readings[readings.size - 1].bits |= u64(1) << (bit % 64)
}

// Works out the answers for the common values that are new in a store.
internal fn Router.learn(edit self, store: Store) {
  if @codes_learned == store.codes_made { return }

  for edit panel in @panels {
    if @columns_learned != store.columns.size { panel.learn_columns(store) }
    panel.learn_codes(store)
  }

  @columns_learned = store.columns.size
  @codes_learned = store.codes_made
}

fn Panel.learn_columns(edit self, store: Store) {
  for at, probe in @probes {
    if @columns[at] is none and store.column_of(probe.field) is some(column) {
      @columns[at] = column
      @shortcuts.push(Shortcut { probe: at, column, tests: probe.answers_for(none).known })
    }
  }
}

fn Panel.learn_codes(edit self, store: Store) {
  for edit shortcut in @shortcuts {
    column = store.columns[shortcut.column]
    for code in shortcut.passed_by.size..column.useful_codes() {
      shortcut.passed_by.push(@probes[shortcut.probe].answers_for(column.value_of(code)).passed)
    }
  }
}

// The number of a field among those that the rules test, if it's one of them.
internal fn Router.tested_field(self, name: Str) -> Size? { @readers.position(name) }

internal fn Router.readings_of(self, field: Size) -> [Reading] { @readers.value_at(field) }

// The route of an item that nothing is known about.
internal fn Router.blank_route(self) -> Route {
  Route {
    failed: List.filled(@layout.width(), u64(0)),
    passed: List.filled(@layout.width(), u64(0)),
    winner: @layout.rule_count(),
  }
}

// Notes that the item matches a rule, and so passes all of its tests.
internal fn Route.know_winner(edit self, layout: Layout, winner: Size) {
  @winner = winner
  if winner == layout.rule_count() { return }

  span = layout.span_of(winner)
  for word in span.first_word()..span.end_word() { @passed[word] = span.bits_in(word) }
}

// Forgets the verdicts that rest on a field, and returns whether there were any.
internal fn Route.forget(edit self, layout: Layout, readings: [Reading]) -> Bool {
  var failures: u64 = 0, passes: u64 = 0
  for reading in readings {
    failures |= @failed[reading.word] & reading.bits
    passes |= @passed[reading.word] & reading.bits
    @failed[reading.word] &= ~reading.bits
    @passed[reading.word] &= ~reading.bits
  }

  if passes != 0 { @winner = layout.rule_count() }
  failures | passes != 0
}

// Starts to fetch the values that the first panel has no answers for.
internal fn Router.prefetch(self, item: Item) {
  panel = @panels.first() else return
  for shortcut in panel.shortcuts {
    cell = item.cell(shortcut.column)
    if code_of(cell) == uncommon
        and value_in(item.fields, cell, panel.probes[shortcut.probe].field) is some(value) {
      prefetch_value(value)
    }
  }
}

// Completes a route, by evaluating the rules that it reaches and has no verdict of. What it holds
// for the rules after its winner then means nothing.
internal simd fn Router.complete(self, edit route: Route, item: Item) {
  ahead = @layout.span_before(route.winner)
  var carry: u64 = 0
  for number, panel in @panels {
    first = number * mask_width
    if first >= ahead.end_word() { return }

    var answers = Answers { known: panel.untested, passed: panel.untested }
    for shortcut in panel.shortcuts {
      code = code_of(item.cell(shortcut.column))
      if code != uncommon and code < shortcut.passed_by.size {
        add_mask(edit answers.passed, shortcut.passed_by[code])
        add_mask(edit answers.known, shortcut.tests)
      }
    }

    for word in first..min(first + mask_width, ahead.end_word()) {
      ends = @layout.ends[word]
      blank = @layout.blank_rules(route.failed, word) & ahead.bits_in(word)
      loop {
        passed = answers.passed[word - first] | route.passed[word]
        runs = passed & ~ends
        sum = runs +% (blank | carry)
        matches = sum & passed & ends
        reached = matches ^ (matches -% 1)
        failures = sum & ~passed & reached
        unknown = failures & ~answers.known[word - first]
        if unknown != 0 {
          at = panel.probes_by_bit[(word - first) * 64 + unknown.trailing_zeros()]
          probe = panel.probes[at]
          value = value_in(item.fields, item.cell(panel.columns[at]), probe.field)
          probe.run(value, edit answers)
          continue
        }

        route.failed[word] |= failures
        route.rules_evaluated += (blank & reached).count_ones()
        if matches != 0 {
          route.winner = @layout.rule_at(word * 64 + matches.trailing_zeros())
          return
        }

        carry = u64(Int(sum < runs))
        break
      }
    }
  }
}

// The position among its rule's tests of each failure before the winner.
internal fn Route.failed_tests(self, layout: Layout) -> List<Size> {
  var tests = List<Size>()
  ahead = layout.span_before(@winner)
  for word in 0..ahead.end_word() {
    var bits = @failed[word] & ahead.bits_in(word)
    while bits != 0 {
      tests.push(word * 64 + bits.trailing_zeros() - layout.span_of(tests.size).from)
      bits &= bits - 1
    }
  }

  tests
}
