// Matches the rules before an edit with those after it. A rule inherits what's still true of the
// evidence for its *namesake*, the old rule of that name.

part proofs/lineage

import ./bits { is_set }
import ./layout { Layout }
import ./matching { Fields, Rule, Test, first_match, has_unique_names, tried_count }
import ./route { Route }
import ./transfers { Transfers }
import ./winners { are_heirs }

internal data Lineage {
  namesakes: List<Size?>,  // For each new rule, its namesake's position.
  heirs: List<Size?>,      // For each old winner, the new one that inherits its items.
  transfers: Transfers,    // The inherited failures.
}

// Whether a rule has every test that another has.
internal spec fn includes(rule: Rule, other: Rule) -> Bool {
  every test in other.tests { rule.tests.has(test) }
}

internal fn has_all(rule: Rule, other: Rule) -> Bool {
  claim result == includes(rule, other)

  if rule.tests == other.tests { return true }

  positions = first_positions(rule.tests)
  other.tests.all(test => positions.has(test))
}

// A rule may have too many tests to search them for each of another's.
fn first_positions(tests: [Test]) -> Map<Test, Size> {
  claim every test: Test { result.get(test) == tests.find(test) }

  var positions = Map<Test, Size>()
  for at, each in tests { _ = positions.get_or_insert(each, at) }

  positions
}

internal spec fn Lineage.leads(self, from: Layout, to: Layout) -> Bool {
  are_namesakes(@namesakes, from.rules, to.rules)
    and are_heirs_of(@heirs, @namesakes, from.rules, to.rules)
    and are_transfers(@transfers, @namesakes, from, to, to.rules.size)
}

internal fn Lineage.new(before: [Rule], after: [Rule], from: Layout, to: Layout) -> Lineage {
  proved require from.rules == before and to.rules == after
  proved require has_unique_names(before) and has_unique_names(after)
  claim result.leads(from, to) and are_heirs(result.heirs, after.size + 1)

  namesakes = namesakes_of(before, after)
  heirs = heirs_of(before, after, namesakes)
  Lineage { transfers: transfers_of(before, after, from, to, namesakes), heirs, namesakes }
}

fn namesakes_of(before: [Rule], after: [Rule]) -> List<Size?> {
  proved require has_unique_names(before) and has_unique_names(after)
  claim are_namesakes(result, before, after)

  var positions = Map<Str, Size>()
  for position, rule in before {
    invariant every name, at in positions { at < position and before[at].name == name }
    invariant every at in 0..position { positions.get(before[at].name) == at }

    positions[rule.name] = position
  }

  after.map(rule => positions.get(rule.name))
}

// An item still matches its winner if that has gained no test.
fn heirs_of(before: [Rule], after: [Rule], namesakes: [Size?]) -> List<Size?> {
  proved require are_namesakes(namesakes, before, after)
  claim are_heirs_of(result, namesakes, before, after) and are_heirs(result, after.size + 1)

  var heirs = List<Size?>.filled(before.size, none)
  for position, rule in after {
    if namesakes[position] is some(namesake) and has_all(before[namesake], rule) {
      heirs[namesake] = position
    }
  }

  heirs.push(after.size)
  heirs
}

// A failure holds if its test is still there.
fn transfers_of(
  before: [Rule],
  after: [Rule],
  from: Layout,
  to: Layout,
  namesakes: [Size?],
) -> Transfers {
  proved require from.rules == before
    and to.rules == after
    and are_namesakes(namesakes, before, after)
  claim are_transfers(result, namesakes, from, to, after.size)

  var transfers = Transfers.new(from.width(), to.width())
  for position, rule in after {
    spec earlier = transfers
    if namesakes[position] is some(namesake) {
      (source, target) = (from.span_of(namesake).from, to.span_of(position).from)
      add_tests(edit transfers, before[namesake].tests, rule.tests, source, target)
    }

    proof one_more_rule(earlier, transfers, namesakes, from, to, position)
  }

  transfers
}

// Of two equal tests, only the first is ever named.
fn add_tests(
  edit transfers: Transfers,
  old_tests: [Test],
  tests: [Test],
  source: Size,
  target: Size,
) {
  proved require source + old_tests.size <= 64 * transfers.old_width <= 1 << 56
  proved require target + tests.size <= 64 * transfers.columns.size
  claim adds_tests(old transfers, transfers, old_tests, tests, source, target, tests.size)

  if tests == old_tests {
    for at in 0..tests.size { transfers.add(source + at, target + at) }
    return
  }

  (old_positions, positions) = (first_positions(old_tests), first_positions(tests))
  for at, test in tests {
    if old_positions.get(test) is some(old_at) and positions.get(test) == at {
      transfers.add(source + old_at, target + at)
    }
  }
}

// Whether each timed rule up to a position is linked to one with the same tests, up to another.
internal spec fn have_twins(
  rules: [Rule],
  last: Int,
  links: [Size?],
  others: [Rule],
  other_last: Int,
) -> Bool {
  every position in 0..min(last + 1, rules.size) {
    not rules[position].is_timed()
      or links.get(position) is some(some(twin))
        and twin <= other_last
        and others.get(twin)?.tests == rules[position].tests
  }
}

// Whether an old winner's items meet the same timed rules on their way to its heir.
internal spec fn Lineage.keeps_ages(self, before: [Rule], after: [Rule], winner: Int) -> Bool {
  @heirs.get(winner) is some(some(heir))
    and have_twins(before, winner, @heirs, after, heir)
    and have_twins(after, heir, @namesakes, before, winner)
}

// For each old winner, whether its items keep all that their evidence says about ages.
internal fn Lineage.winners_keeping_ages(self, before: [Rule], after: [Rule]) -> List<Bool> {
  proved require @heirs.size == before.size + 1 and are_heirs(@heirs, after.size + 1)
  proved require @namesakes.size == after.size
  claim result.size == @heirs.size
  claim every winner, keeps in result {
    if keeps { @keeps_ages(before, after, winner) }
  }

  new_reach = furthest_twins(before, @heirs, after)
  old_reach = furthest_twins(after, @namesakes, before)
  List.filled_by(@heirs.size, winner => {
    @heirs[winner] is some(heir) and new_reach[winner] <= heir and old_reach[heir] <= winner
  })
}

// For each rule and then the fallback, how far down the others the twins of the timed rules up to
// it go. That's beyond the fallback if one has no twin.
fn furthest_twins(rules: [Rule], links: [Size?], others: [Rule]) -> List<Int> {
  proved require rules.size <= links.size
  claim result.size == rules.size + 1
  claim every last, reach in result {
    reach > others.size or have_twins(rules, last, links, others, reach)
  }

  var reaches = List<Int>(), furthest = 0
  for position, rule in rules {
    if rule.is_timed() {
      reach = if links[position] is some(twin)
          and others.get(twin) is some(other)
          and other.tests == rule.tests {
        twin
      } else {
        others.size + 1
      }

      furthest = max(furthest, reach)
    }

    reaches.push(furthest)
  }

  reaches.push(furthest)
  reaches
}

// An unpinned item, with its evidence from before the edit.
internal spec data Heritage {
  lineage: Lineage,
  from: Layout,
  to: Layout,
  row: List<u64>,
  winner: Int,
  fields: Fields,
  clock: Int,
}

internal spec fn Heritage.is_valid(self) -> Bool {
  @lineage.leads(@from, @to) and @from.explains(@row, @winner, @fields, @clock)
}

internal spec fn Heritage.heir(self) -> Size? { try @lineage.heirs.get(@winner) }

// Whether the item is remembered to fail a test that the new rule at a position still has.
internal spec fn Heritage.rejects(self, position: Int) -> Bool {
  opaque

  namesake = @lineage.namesakes.get(position) else return false
  was = namesake else return false
  was < @winner
    and position < @to.rules.size
    and any bit in @from.start(was)..@from.start(was + 1) {
      is_set(@row, bit) and @from.test_at(bit) is some(test) and @to.rules[position].tests.has(test)
    }
}

// How many of the rules that a fresh evaluation would try aren't settled by the evidence.
internal spec fn Heritage.cost(self) -> Int {
  opaque

  range_list(0, tried_count(@to.rules, @fields, @clock))
    .count(position => not (@rejects(position) or @heir() == position))
}
