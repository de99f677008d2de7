// What's remembered about one rule: the items that it won, and for each of its tests, the items
// that are known to fail it. These sets are both the items' evidence and the index on it, so the
// two can't disagree. An item is named by its slot, which is its position in the list of items.

import bitset { BitSet }
import ./matching { Test, Verdict }

// A slot is in at most one of the sets, and in none if its item never gets as far as this rule.
internal type Evidence { internal readonly won: BitSet, failed: List<BitSet> }

internal fn Evidence.new(test_count: Size) -> Evidence {
  Evidence { won: BitSet.new(), failed: List.filled(test_count, BitSet.new()) }
}

internal fn Evidence.recall(self, slot: Size) -> Verdict? {
  if @won.has(slot) { return :matched }
  :failed(try @failed.find_where(slots => slots.has(slot)))
}

internal fn Evidence.has_rejected(self, slot: Size) -> Bool {
  @failed.any(slots => slots.has(slot))
}

// The items that fail the rule, and so go on to the next one.
internal fn Evidence.rejected(self) -> BitSet {
  var all = BitSet.new()
  for slots in @failed { all.add_all(slots) }
  all
}

// Replaces whatever was remembered about the slot.
internal fn Evidence.remember(edit self, slot: Size, verdict: Verdict) {
  _ = @forget(slot)
  match verdict {
    :matched => @won.add(slot)
    :failed(test) => @failed[test].add(slot)
  }
}

// Returns false if there was nothing to forget.
internal fn Evidence.forget(edit self, slot: Size) -> Bool {
  match @recall(slot) {
    some(:matched) => @won.remove(slot)
    some(:failed(test)) => @failed[test].remove(slot)
    none => false
  }
}

// Forgets a slot's verdict, and moves that of the last slot into its place.
internal fn Evidence.swap_remove(edit self, slot: Size, last: Size) {
  if @recall(last) is some(verdict) { @remember(slot, verdict) } else { _ = @forget(slot) }
  _ = @forget(last)
}

// Returns the evidence that still holds for some items once the rule has other tests, and takes the
// items that it settles out of `unsettled`. A failure holds if its test is still there, and a match
// holds if no test is new.
internal fn Evidence.carry_over(
  self,
  old_tests: [Test],
  tests: [Test],
  edit unsettled: BitSet,
) -> Evidence {
  var failed = List<BitSet>()
  for test in tests {
    failed.push(match old_tests.find(test) {
      some(position) => extract(edit unsettled, @failed[position])
      none => BitSet.new()
    })
  }

  won = if tests.all(test => old_tests.has(test)) {
    extract(edit unsettled, @won)
  } else {
    BitSet.new()
  }

  Evidence { won, failed }
}

// Removes the wanted slots from a set, and returns those that were there.
fn extract(edit slots: BitSet, wanted: BitSet) -> BitSet {
  var found = copy wanted
  found.retain_all(slots)
  slots.remove_all(found)
  found
}
