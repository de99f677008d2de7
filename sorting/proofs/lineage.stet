// Why what an item inherits is true of the new rules.

part of lineage

internal spec fn are_namesakes(namesakes: [Size?], before: [Rule], after: [Rule]) -> Bool {
  namesakes.size == after.size and every position, listed in namesakes {
    (if listed is some(was) {
      was < before.size and every other in 0..position { namesakes[other] != was }
    }) and every was, rule in before { (listed == was) == (rule.name == after[position].name) }
  }
}

// Whether the old rules have just their heirs among the first few new ones.
spec fn have_heirs(
  heirs: [Size?],
  namesakes: [Size?],
  before: [Rule],
  after: [Rule],
  done: Int,
) -> Bool {
  before.size <= heirs.size
    and done <= after.size == namesakes.size
    and every winner, rule in before {
      (if heirs[winner] is some(heir) { heir < done }) and every position in 0..done {
        (heirs[winner] == position)
          == (namesakes[position] == winner and includes(rule, after[position]))
      }
    }
}

internal spec fn are_heirs_of(
  heirs: [Size?],
  namesakes: [Size?],
  before: [Rule],
  after: [Rule],
) -> Bool {
  heirs.size == before.size + 1
    and heirs[before.size] == after.size
    and have_heirs(heirs, namesakes, before, after, after.size)
}

// Whether the test at one position of an old rule goes to another of its namesake.
spec fn goes_to(old_tests: [Test], tests: [Test], old_at: Int, at: Int) -> Bool {
  0 <= at < tests.size
    and 0 <= old_at < old_tests.size
    and if tests == old_tests {
      old_at == at
    } else {
      old_tests.find(tests[at]) == old_at and tests.find(tests[at]) == at
    }
}

spec fn adds_tests(
  before: Transfers,
  after: Transfers,
  old_tests: [Test],
  tests: [Test],
  source: Int,
  target: Int,
  done: Int,
) -> Bool {
  after.old_width == before.old_width
    and after.columns.size == before.columns.size
    and every from: Int {
      every to: Int {
        after.carries(from, to)
          == (before.carries(from, to)
            or to - target < done and goes_to(old_tests, tests, from - source, to - target))
      }
    }
}

// Whether two bits are the same test, of an old rule and its namesake.
spec fn is_same_test(
  namesakes: [Size?],
  from: Layout,
  to: Layout,
  source: Int,
  target: Int,
) -> Bool {
  to.test_at(target) is not none
    and to.test_at(target) == from.test_at(source)
    and namesakes.get(to.owner(target)) is some(some(was))
    and was == from.owner(source)
}

spec fn is_transfer(
  transfers: Transfers,
  namesakes: [Size?],
  from: Layout,
  to: Layout,
  done: Int,
  source: Int,
  target: Int,
) -> Bool {
  if to.owner(target) < done and is_same_test(namesakes, from, to, source, target) {
    not from.can_name(source) or transfers.carries(source, target) == to.can_name(target)
  } else {
    not transfers.carries(source, target)
  }
}

// Whether each failure that can be named goes to the one that can in its rule's namesake, if that's
// among the first few.
internal spec fn are_transfers(
  transfers: Transfers,
  namesakes: [Size?],
  from: Layout,
  to: Layout,
  done: Int,
) -> Bool {
  opaque

  claim if result {
    transfers.old_width == from.width() and transfers.columns.size == to.width()
  }

  transfers.old_width == from.width()
    and transfers.columns.size == to.width()
    and every source: Int {
      every target: Int {
        is_transfer(transfers, namesakes, from, to, done, source, target)
      }
    }
}

// A test can be named just if a search of its rule finds it first.
proof fn names_first(layout: Layout, position: Int, at: Int) {
  require 0 <= position < layout.rules.size, 0 <= at < layout.rules[position].tests.size

  tests = layout.rules[position].tests
  claim layout.can_name(layout.start(position) + at) == (tests.find(tests[at]) == at)

  layout.has_tests_of(position)
}

proof fn one_more_rule(
  before: Transfers,
  after: Transfers,
  namesakes: [Size?],
  from: Layout,
  to: Layout,
  position: Int,
) {
  require are_transfers(before, namesakes, from, to, position),
    0 <= position < to.rules.size == namesakes.size
  require if namesakes[position] is some(was) {
    tests = to.rules[position].tests
    was < from.rules.size
      and adds_tests(
        before,
        after,
        from.rules[was].tests,
        tests,
        from.start(was),
        to.start(position),
        tests.size,
      )
  } else {
    identical(after, before)
  }

  claim are_transfers(after, namesakes, from, to, position + 1)

  unfold are_transfers(before, namesakes, from, to, position)
  to.has_tests_of(position)
  prove every source: Int {
    every target: Int {
      is_transfer(after, namesakes, from, to, position + 1, source, target)
    }
  } by {
    if namesakes[position] is some(was) {
      (old_at, at) = (source - from.start(was), target - to.start(position))
      if 0 <= at < to.rules[position].tests.size and 0 <= old_at < from.rules[was].tests.size {
        names_first(from, was, old_at)
        names_first(to, position, at)
      }
    }
  }
}

// Whether the item has a failure that goes to a bit of the new row.
internal spec fn Heritage.inherits(self, target: Int) -> Bool {
  opaque

  any source in 0..@from.start(@winner) {
    @lineage.transfers.carries(source, target) and is_set(@row, source)
  }
}

proof fn Heritage.follows_transfer(self, source: Int, target: Int) {
  require @is_valid(),
    0 <= source < @from.start(@winner),
    is_set(@row, source),
    0 <= target < 1 << 60
  claim @lineage.transfers.carries(source, target)
    == (is_same_test(@lineage.namesakes, @from, @to, source, target) and @to.can_name(target))
  claim not @from.passes(source, @fields, @clock) and @from.owner(source) < @winner
}

proof fn Heritage.remembers_one(self, a: Int, b: Int) {
  require @is_valid(), 0 <= a < @from.start(@winner), 0 <= b < @from.start(@winner)
  require is_set(@row, a), is_set(@row, b), @from.owner(a) == @from.owner(b)
  claim a == b
}

// What it inherits is a failure, and the only one of its rule.
internal proof fn Heritage.inherits_truly(self, target: Int) {
  require @is_valid(), @inherits(target), 0 <= target < 1 << 60
  claim not @to.passes(target, @fields, @clock)
    and @to.can_name(target)
    and @rejects(@to.owner(target))
  claim every earlier in @to.start(@to.owner(target))..target { not @inherits(earlier) }

  unfold @inherits(target)
  if range_list(0, @from.start(@winner))
        .first_where(source => @lineage.transfers.carries(source, target) and is_set(@row, source))
      is some(source) {
    @follows_transfer(source, target)
    prove every earlier in @to.start(@to.owner(target))..target {
      every other in 0..@from.start(@winner) {
        not (@lineage.transfers.carries(other, earlier) and is_set(@row, other))
      }
    } by {
      @follows_transfer(other, earlier)
      @remembers_one(source, other)
    }
  }
}

internal proof fn Heritage.inherits_same_test(self, source: Int, target: Int) {
  require @is_valid(), @inherits(target), 0 <= target < 1 << 60
  require 0 <= source < @from.start(@winner), is_set(@row, source)
  require @lineage.namesakes.get(@to.owner(target)) is some(some(was))
    and was == @from.owner(source)
  claim @from.test_at(source) == @to.test_at(target)

  unfold @inherits(target)
  if range_list(0, @from.start(@winner))
        .first_where(other => @lineage.transfers.carries(other, target) and is_set(@row, other))
      is some(other) {
    @follows_transfer(other, target)
    @remembers_one(source, other)
  }
}

internal proof fn Heritage.inherits_rejection(self, position: Int) {
  require @is_valid(), 0 <= position < @to.rules.size

  (start, end) = (@to.start(position), @to.start(position + 1))
  claim @rejects(position) == any target in start..end { @inherits(target) }

  @to.has_tests_of(position)
  prove every target in start..end {
    if @inherits(target) { @rejects(position) }
  } by {
    @inherits_truly(target)
  }

  if @lineage.namesakes[position] is some(was) and was < @winner {
    tests = @to.rules[position].tests
    prove every source in @from.start(was)..@from.start(was + 1) {
      if is_set(@row, source) and @from.test_at(source) is some(test) and tests.has(test) {
        any target in start..end { @inherits(target) }
      }
    } by {
      if @from.test_at(source) is some(test) and tests.find(test) is some(at) {
        @follows_transfer(source, start + at)
        prove @inherits(start + at)
      }
    }
  }
}

// If a rule has lost no test, all the items that got past its namesake are known to fail it.
internal spec fn Lineage.always_rejects(
  self,
  from: Layout,
  to: Layout,
  position: Int,
  winner: Int,
) -> Bool {
  0 <= position < to.rules.size
    and @namesakes.get(position) is some(some(was))
    and was < min(winner, from.rules.size)
    and includes(to.rules[position], from.rules[was])
}

internal proof fn Heritage.is_rejected(self, position: Int) {
  require @is_valid(), @lineage.always_rejects(@from, @to, position, @winner)
  claim @rejects(position)

  unfold @from.explains(@row, @winner, @fields, @clock)
  if @lineage.namesakes[position] is some(was) { @from.has_tests_of(was) }
}

internal proof fn Heritage.matches_heir(self) {
  require @is_valid()
  claim if @heir() is some(heir) { @to.can_win(heir, @fields, @clock) }
}

// Whether a route has just what the item inherits.
internal spec fn Heritage.leaves(self, route: Route) -> Bool {
  route.has_shape(@to)
    and route.winner == (@heir() else @to.rules.size)
    and (every bit in 0..64 * @to.width() { is_set(route.failed, bit) == @inherits(bit) })
    and every bit in 0..64 * @to.width() { not is_set(route.passed, bit) }
}

internal proof fn Heritage.leaves_the_truth(self, route: Route) {
  require @is_valid(), @leaves(route)
  claim route.is_true_of(@to, @fields, @clock)
  claim route.gaps_up_to(@to, first_match(@to.rules, @fields, @clock)) == @cost()

  @matches_heir()
  prove every bit in 0..64 * @to.width() {
    if is_set(route.failed, bit) {
      not @to.passes(bit, @fields, @clock)
        and @to.can_name(bit)
        and every earlier in @to.start(@to.owner(bit))..bit { not is_set(route.failed, earlier) }
    }
  } by {
    @inherits_truly(bit)
  }

  last = first_match(@to.rules, @fields, @clock)
  prove every position in 0..min(last + 1, route.winner) {
    @to.is_blank(route.failed, position) != @rejects(position)
  } by {
    @inherits_rejection(position)
  }

  count_same(
    range_list(0, min(last + 1, route.winner)),
    position => @to.is_blank(route.failed, position),
    position => not (@rejects(position) or @heir() == position),
  )
}

internal proof fn Heritage.is_what_is_brought(self, known: [u64]) {
  require @is_valid(), known.size == @from.width()
  require every bit: Int {
    is_set(known, bit) == (bit < @from.start(@winner) and is_set(@row, bit))
  }

  claim every bit in 0..64 * @to.width() { @lineage.transfers.brings(known, bit) == @inherits(bit) }
}

// What a row has after the winner can't get into a rule that's known to reject the item.
internal proof fn Heritage.is_brought(self, position: Int, target: Int) {
  require @is_valid(), @rejects(position), @to.is_in_rule(target, position), @row.size <= 1 << 48
  claim @lineage.transfers.brings(@row, target) == @inherits(target)

  @to.has_tests_of(position)
  @from.owns_in_order(@winner)
}

// Whether a new row has what's inherited of a rule that rejects the item.
internal spec fn Heritage.keeps_rejection(self, after: [u64], position: Int) -> Bool {
  @rejects(position) and every bit in @to.start(position)..@to.start(position + 1) {
    is_set(after, bit) == @lineage.transfers.brings(@row, bit)
  }
}

// The same, for each such rule before its heir.
internal spec fn Heritage.keeps_rejections(self, after: [u64]) -> Bool {
  opaque

  every position in 0..(@heir() else 0) {
    if @rejects(position) { @keeps_rejection(after, position) }
  }
}

internal proof fn Heritage.rejection_is_true(self, after: [u64], position: Int) {
  require @is_valid(),
    0 <= position < @to.rules.size,
    @keeps_rejection(after, position),
    @row.size <= 1 << 48
  claim @to.has_failure_of(after, position, @fields, @clock)

  @inherits_rejection(position)
  (start, end) = (@to.start(position), @to.start(position + 1))
  prove every bit in start..end { is_set(after, bit) == @inherits(bit) } by {
    @is_brought(position, bit)
  }

  prove every bit in start..end {
    if is_set(after, bit) { @to.is_only_failure(after, bit, @fields, @clock) }
  } by {
    @inherits_truly(bit)
  }
}

// An item that's known to fail all but one of the rules before its heir meets just that one.
internal proof fn Heritage.is_settled(self, heir: Int, open: Int?) {
  require @is_valid(), @heir() == heir
  require every position in 0..heir { @rejects(position) == (open != position) }
  require if open is some(position) { 0 <= position < heir }
  claim first_match(@to.rules, @fields, @clock)
    == if open is some(position) and @to.rules[position].matches_at(@fields, @clock) {
      position
    } else {
      heir
    }

  claim @cost() == Int(open is not none)

  @matches_heir()
  prove every position in 0..heir {
    open == position or not @to.rules[position].matches_at(@fields, @clock)
  }

  tried = range_list(0, tried_count(@to.rules, @fields, @clock))
  if open is some(position) {
    count_differs_at(tried, position, other => false, other => open == other)
  }
}
