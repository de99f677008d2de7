// What's remembered about one rule: the items that it won, and for each of its tests, the items
// that are known to fail it. These sets are both the items' evidence and the index on it, so the
// two can't disagree. An item is named by its slot, which is its position in the list of items.

import bitset { BitSet }
import ./matching { Test, Verdict }

// A slot is in none of the sets if its item never gets as far as this rule.
internal type Evidence { internal readonly won: BitSet, failed: List<BitSet> }
  // No slot is in two of them.
  claim every slot: Size {
    every test in 0..@failed.size {
      if @failed[test].has(slot) {
        not @won.has(slot) and every earlier in 0..test { not @failed[earlier].has(slot) }
      }
    }
  }

internal spec fn Evidence.test_count(self) -> Int { @failed.size }

internal fn Evidence.new(test_count: Size) -> Evidence {
  claim result.test_count() == test_count
  claim every slot: Size { result.recall(slot) is none }

  Evidence { won: BitSet.new(), failed: List.filled(test_count, BitSet.new()) }
}

internal fn Evidence.recall(self, slot: Size) -> Verdict? {
  claim (result == :matched) == @won.has(slot)
  claim if result is some(:failed(test)) { test < @test_count() }

  if @won.has(slot) { return :matched }
  :failed(try @failed.find_where(slots => slots.has(slot)))
}

internal fn Evidence.has_rejected(self, slot: Size) -> Bool {
  claim result == (@recall(slot) is some(:failed(_)))

  @failed.any(slots => slots.has(slot))
}

// The items that fail the rule, and so go on to the next one.
internal fn Evidence.rejected(self) -> BitSet {
  claim every slot: Size { result.has(slot) == @has_rejected(slot) }

  var all = BitSet.new()
  for slots in @failed { all.add_all(slots) }
  all
}

// Replaces whatever was remembered about the slot.
internal fn Evidence.remember(edit self, slot: Size, verdict: Verdict) {
  claim @test_count() == (old self).test_count()
  claim @recall(slot) == verdict
  claim every other: Size { other == slot or @recall(other) == (old self).recall(other) }

  _ = @forget(slot)
  match verdict {
    :matched => @won.add(slot)
    :failed(test) => @failed[test].add(slot)
  }
}

// Returns false if there was nothing to forget.
internal fn Evidence.forget(edit self, slot: Size) -> Bool {
  claim @test_count() == (old self).test_count()
  claim result == ((old self).recall(slot) is not none)
  claim @recall(slot) is none
  claim every other: Size { other == slot or @recall(other) == (old self).recall(other) }

  match @recall(slot) {
    some(:matched) => @won.remove(slot)
    some(:failed(test)) => @failed[test].remove(slot)
    none => false
  }
}

// Forgets a slot's verdict, and moves that of the last slot into its place.
internal fn Evidence.swap_remove(edit self, slot: Size, last: Size) {
  claim @test_count() == (old self).test_count()
  claim @recall(last) is none
  claim every other: Size {
    other == last or @recall(other) == (old self).recall(if other == slot { last } else { other })
  }

  if @recall(last) is some(verdict) { @remember(slot, verdict) } else { _ = @forget(slot) }
  _ = @forget(last)
}

// Returns the evidence that still holds once the rule has other tests. A failure holds if its test
// is still there, and a match holds if no test is new.
internal fn Evidence.carry_over(self, old_tests: [Test], tests: [Test]) -> Evidence {
  claim result.test_count() == tests.size
  claim every slot: Size {
    match result.recall(slot) {
      some(:matched) => @recall(slot) == :matched and every test in tests { old_tests.has(test) }
      some(:failed(test)) => @recall(slot) is some(:failed(old_test))
        and old_test < old_tests.size
        and old_tests[old_test] == tests[test]
      none => true
    }
  }

  var failed = List<BitSet>()
  for position, test in tests {
    invariant failed.size == position
    invariant every at in 0..position {
      every slot: Size {
        if failed[at].has(slot) {
          @recall(slot) is some(:failed(old_test))
            and old_test < old_tests.size
            and old_tests[old_test] == tests[at]
            and every earlier in 0..at { tests[earlier] != tests[at] }
        }
      }
    }

    if old_tests.find(test) is some(old_position) and not tests[..position].has(test) {
      failed.push(@failed[old_position])
    } else {
      failed.push(BitSet.new())
    }
  }

  won = if tests.all(test => old_tests.has(test)) { @won } else { BitSet.new() }
  Evidence { won, failed }
}

// Forgets all but these slots.
internal fn Evidence.retain(edit self, kept: BitSet) {
  claim @test_count() == (old self).test_count()
  claim every slot: Size {
    @recall(slot) == if kept.has(slot) { (old self).recall(slot) } else { none }
  }

  @won.retain_all(kept)
  for edit slots in @failed { slots.retain_all(kept) }
}

// Those of the slots that have no verdict.
internal fn Evidence.unsettled(self, among: BitSet) -> List<Size> {
  claim every slot in result { among.has(slot) }
  claim every slot: Size {
    if among.has(slot) and @recall(slot) is none { result.has(slot) }
  }

  var rest = copy among
  rest.remove_all(@won)
  for test, slots in @failed {
    invariant every slot: Size {
      rest.has(slot)
        == (among.has(slot)
          and not @won.has(slot)
          and every done in 0..test { not @failed[done].has(slot) })
    }

    rest.remove_all(slots)
  }

  rest.list()
}
