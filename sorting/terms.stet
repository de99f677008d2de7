// The terms that the sieve's claims are written in. None of this is compiled.

part of sieve

// The bucket that an item belongs in, worked out from nothing but the item and the rules.
pub spec fn fresh_bucket(item: Item, rules: [Rule], fallback: Str) -> Str {
  if item.pin is some(bucket) { return bucket }
  winner = first_match(rules, item.fields)
  if winner < rules.size { rules[winner].bucket } else { fallback }
}

spec fn is_unpinned(items: [Item], slot: Size) -> Bool {
  slot < items.size and items[slot].pin is none
}

// The position where a slot's item stops on its way down the rules, or -1 if it never sets out.
spec fn depth(rules: [Rule], items: [Item], slot: Size) -> Int {
  if is_unpinned(items, slot) { first_match(rules, items[slot].fields) } else { -1 }
}

// The rule at a position has a true verdict on an item that reaches it, and none on any other.
spec fn is_right(
  verdict: Verdict?,
  rules: [Rule],
  position: Int,
  items: [Item],
  slot: Size,
) -> Bool {
  match verdict {
    some(known) => 0 <= position <= depth(rules, items, slot)
      and position < rules.size
      and rules[position].deserves(known, items[slot].fields)
    none => position > depth(rules, items, slot)
  }
}

spec fn is_evidence_for(evidence: Evidence, rules: [Rule], position: Int, items: [Item]) -> Bool {
  every slot: Size {
    is_right(evidence.recall(slot), rules, position, items, slot)
  }
}

spec fn are_readers_of(readers: Readers, rules: [Rule]) -> Bool {
  every position in 0..rules.size {
    every test in rules[position].tests {
      readers.get(test.field) is some(positions) and positions.has(position)
    }
  }
}

// An item fails these tests of the rules from `start` on, and the rule after those is its winner.
spec fn is_route(failed_tests: [u32], rules: [Rule], start: Int, fields: Fields) -> Bool {
  start + failed_tests.size == first_match(rules, fields)
    and are_failures(failed_tests, rules, start, fields)
}

spec fn are_failures(failed_tests: [u32], rules: [Rule], start: Int, fields: Fields) -> Bool {
  0 <= start and start + failed_tests.size <= rules.size and every step in 0..failed_tests.size {
    rules[start + step].deserves(:failed(failed_tests[step]), fields)
  }
}

// The verdict that a route has for the rule so many steps along it.
spec fn verdict_at(failed_tests: [u32], step: Int) -> Verdict? {
  if 0 <= step < failed_tests.size {
    :failed(failed_tests[step])
  } else if step == failed_tests.size {
    :matched
  } else {
    none
  }
}

// The rules that have no verdict on a slot all come after those that have one.
spec fn has_no_gaps(evidence: [Evidence], start: Size, slot: Size) -> Bool {
  every later in 0..evidence.size {
    every earlier in start..later {
      evidence[later].recall(slot) is none or evidence[earlier].recall(slot) is not none
    }
  }
}

spec fn differ_only_at(before: [Evidence], after: [Evidence], slot: Size) -> Bool {
  after.size == before.size and every position in 0..after.size {
    every other: Size {
      other == slot or after[position].recall(other) == before[position].recall(other)
    }
  }
}

// Whether an item's evidence mentions a field.
pub spec fn Sieve.rests_on(self, slot: Size, field: Str) -> Bool {
  any position in 0..@rules.size {
    @evidence[position].recall(slot) is some(known) and @rules[position].rests_on(known, field)
  }
}

// Whether an item differs from the one in a slot only in fields that the evidence doesn't mention.
pub spec fn Sieve.overlooks(self, slot: Size, item: Item) -> Bool {
  slot < @items.size and item.pin == @items[slot].pin and every name: Text {
    @items[slot].fields.get(name) == item.fields.get(name) or not @rests_on(slot, name)
  }
}

// Whether an item's evidence is still true, now that it has these fields.
spec fn Sieve.still_explains(self, slot: Size, fields: Fields) -> Bool {
  first_match(@rules, fields) == depth(@rules, @items, slot) and every position in 0..@rules.size {
    if @evidence[position].recall(slot) is some(known) { @rules[position].deserves(known, fields) }
  }
}

spec fn Sieve.is_update_for(self, update: Update, slot: Size, item: Item) -> Bool {
  match update {
    :keep => item.pin is none and @still_explains(slot, item.fields)
    :drop => item.pin is not none
    :replace(route) => item.pin is none and is_route(route.failed_tests, @rules, 0, item.fields)
  }
}

// Whether a plan fits the sieve as it is now.
pub spec fn Sieve.can_place(self, placement: Placement) -> Bool {
  placement.slot <= @items.size and @is_update_for(placement.update, placement.slot, placement.item)
}

// Each verdict is true, though some may be missing, or about items that don't reach the rule.
spec fn is_true(evidence: Evidence, rule: Rule, items: [Item]) -> Bool {
  every slot: Size {
    if evidence.recall(slot) is some(known) {
      slot < items.size and rule.deserves(known, items[slot].fields)
    }
  }
}

spec fn are_true(window: [Evidence], rules: [Rule], items: [Item]) -> Bool {
  window.size == rules.size
    and every step in 0..rules.size { is_true(window[step], rules[step], items) }
}

spec fn differ_in_window(
  before: [Rule],
  after: [Rule],
  start: Int,
  old_end: Int,
  new_end: Int,
) -> Bool {
  0 <= start <= old_end <= before.size
    and start <= new_end <= after.size
    and before[..start] == after[..start]
    and before[old_end..] == after[new_end..]
}

spec fn are_routes(routes: Routes, rules: [Rule], start: Int, items: [Item]) -> Bool {
  every slot: Size {
    if routes.get(slot) is some(route) {
      is_unpinned(items, slot) and is_route(route, rules, start, items[slot].fields)
    }
  }
}

pub spec fn Sieve.can_revise(self, revision: Revision) -> Bool {
  new_end = revision.start + revision.window.size
  differ_in_window(@rules, revision.rules, revision.start, revision.old_end, new_end)
    and are_routes(revision.released, revision.rules, new_end, @items)
    and (every step in 0..revision.window.size {
      is_evidence_for(revision.window[step], revision.rules, revision.start + step, @items)
    })
    and every slot: Size {
      used_to_pass = revision.old_end <= depth(@rules, @items, slot)
      passes = new_end <= depth(revision.rules, @items, slot)
      revision.captured.has(slot) == (used_to_pass and not passes)
        and revision.released.has(slot) == (passes and not used_to_pass)
    }
}

// Whether an item belongs in another bucket under new rules.
pub spec fn Sieve.moves_under(self, rules: [Rule], slot: Size) -> Bool {
  slot < @items.size
    and fresh_bucket(@items[slot], rules, @fallback)
      != fresh_bucket(@items[slot], @rules, @fallback)
}

pub spec fn has_shift(shifts: [Shift], slot: Size) -> Bool {
  any shift in shifts { shift.slot == slot }
}

// Each shift is one that the new rules cause, and no two are of the same item.
spec fn Sieve.are_true_shifts(self, shifts: [Shift], rules: [Rule]) -> Bool {
  every at, shift in shifts {
    @moves_under(rules, shift.slot)
      and shift.from == fresh_bucket(@items[shift.slot], @rules, @fallback)
      and shift.to == fresh_bucket(@items[shift.slot], rules, @fallback)
      and every earlier in 0..at { shifts[earlier].slot != shift.slot }
  }
}

pub spec fn Sieve.lists_shifts(self, shifts: [Shift], rules: [Rule]) -> Bool {
  @are_true_shifts(shifts, rules)
    and every slot: Size { has_shift(shifts, slot) == @moves_under(rules, slot) }
}

// The same, for just the items that the new rules before a position win.
spec fn Sieve.lists_shifts_before(self, shifts: [Shift], rules: [Rule], position: Int) -> Bool {
  @are_true_shifts(shifts, rules) and every slot: Size {
    has_shift(shifts, slot) == (@moves_under(rules, slot) and depth(rules, @items, slot) < position)
  }
}

// An item keeps its winner if that's before the window, or if it passes through both windows.
spec fn lines_up(before: Int, after: Int, start: Int, old_end: Int, new_end: Int) -> Bool {
  min(before, start) == min(after, start)
    and (before < old_end or after < new_end or before - old_end == after - new_end)
}

proof fn windows_line_up(before: [Rule], after: [Rule], start: Int, old_end: Int, new_end: Int) {
  require differ_in_window(before, after, start, old_end, new_end)
  claim every fields: Fields {
    lines_up(first_match(before, fields), first_match(after, fields), start, old_end, new_end)
  }
}

proof fn evidence_lasts(sieve: Sieve, slot: Size, fields: Fields, changed: [Text]) {
  require is_unpinned(sieve.items, slot)
  require differ_only_in(sieve.items[slot].fields, fields, changed)
  require every position in 0..sieve.rules.size {
    if sieve.evidence[position].recall(slot) is some(known) {
      every field in changed { not sieve.rules[position].rests_on(known, field) }
    }
  }

  claim sieve.still_explains(slot, fields)

  prove every position in 0..sieve.rules.size {
    if sieve.evidence[position].recall(slot) is some(known) {
      sieve.rules[position].deserves(known, fields)
    }
  }
}
