// What's remembered about one rule: the items that it won, and for each of its tests, the items
// that are known to fail it. These sets are both the items' evidence and the index on it, so the
// two can't disagree. An item is named by its slot, which is its position in the list of items.

import bitset { BitSet }
import ./matching { Test, Verdict }

// A slot is in at most one of the sets, and in none if its item never gets as far as this rule.
internal type Evidence { internal readonly won: BitSet, failed: List<BitSet> }

internal fn Evidence.new(test_count: Size) -> Evidence {
  Evidence { won: BitSet.new(), failed: List.filled(test_count, BitSet.new()) }
}

internal fn Evidence.recall(self, slot: Size) -> Verdict? {
  if @won.has(slot) { return :matched }
  :failed(try @failed.find_where(slots => slots.has(slot)))
}

internal fn Evidence.has_rejected(self, slot: Size) -> Bool {
  @failed.any(slots => slots.has(slot))
}

// The items that fail the rule, and so go on to the next one.
internal fn Evidence.rejected(self) -> BitSet {
  var all = BitSet.new()
  for slots in @failed { all.add_all(slots) }
  all
}

// Replaces whatever was remembered about the slot.
internal fn Evidence.remember(edit self, slot: Size, verdict: Verdict) {
  _ = @forget(slot)
  match verdict {
    :matched => @won.add(slot)
    :failed(test) => @failed[test].add(slot)
  }
}

// Returns false if there was nothing to forget.
internal fn Evidence.forget(edit self, slot: Size) -> Bool {
  match @recall(slot) {
    some(:matched) => @won.remove(slot)
    some(:failed(test)) => @failed[test].remove(slot)
    none => false
  }
}

// Forgets a slot's verdict, and moves that of the last slot into its place.
internal fn Evidence.swap_remove(edit self, slot: Size, last: Size) {
  if @recall(last) is some(verdict) { @remember(slot, verdict) } else { _ = @forget(slot) }
  _ = @forget(last)
}

// Returns the evidence that still holds once the rule has other tests. A failure holds if its test
// is still there, and a match holds if no test is new.
internal fn Evidence.carry_over(self, old_tests: [Test], tests: [Test]) -> Evidence {
  var failed = List<BitSet>()
  for position, test in tests {
    if old_tests.find(test) is some(old_position) and not tests[..position].has(test) {
      failed.push(@failed[old_position])
    } else {
      failed.push(BitSet.new())
    }
  }

  won = if tests.all(test => old_tests.has(test)) { @won } else { BitSet.new() }
  Evidence { won, failed }
}

// Forgets all but these slots.
internal fn Evidence.retain(edit self, kept: BitSet) {
  @won.retain_all(kept)
  for edit slots in @failed { slots.retain_all(kept) }
}

// Those of the slots that have no verdict.
internal fn Evidence.unsettled(self, among: BitSet) -> List<Size> {
  var rest = copy among
  rest.remove_all(@won)
  for slots in @failed { rest.remove_all(slots) }
  rest.list()
}
