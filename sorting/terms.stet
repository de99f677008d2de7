// The terms that the sieve's claims are written in. None of this is compiled.

part of sieve

// Whether all of its parts agree with each other, and each item's evidence is true and has its
// window.
pub spec fn Sieve.is_sound(self) -> Bool {
  opaque

  @has_shape() and every slot in 0..@store.items.size { @is_explained(slot) and @has_window(slot) }
}

// The router's, the winners' and the pins' own tables agree by the claims on their types.
spec fn Sieve.has_shape(self) -> Bool {
  size = @store.items.size
  @router.layout.rules == @rules
    and @store.is_sound()
    and @router.agrees_with(@store)
    and @winners.by_slot.size == size
    and @winners.won.size == @rules.size + 1
    and @evidence.room >= size
    and @evidence.stride >= @router.layout.width()
    and every slot: Size {
      slot < size or @pin_at(slot) is none and @windows.at(slot) == any_time
    }
}

spec fn Sieve.is_explained(self, slot: Size) -> Bool {
  if @pin_at(slot) is not none { return @winner_at(slot) == @pinned() }

  slot < @store.items.size
    and @router.layout.explains(@evidence.row(slot), @winner_at(slot), @store.items[slot], @clock)
}

spec fn Sieve.has_window(self, slot: Size) -> Bool { @is_window_of(slot, @windows.at(slot)) }

spec fn Sieve.is_window_of(self, slot: Size, window: Window) -> Bool {
  if @pin_at(slot) is not none { return window == any_time }

  slot < @store.items.size
    and lasts(@router.layout, @evidence.row(slot), @winner_at(slot), @store.items[slot], window)
}

spec fn Sieve.winner_at(self, slot: Int) -> Int { Int(@winners.by_slot.get(slot) else 0) }

pub spec fn Sieve.pin_at(self, slot: Size) -> Str? { @pins.bucket_of(slot) }

pub spec fn bucket_for(rules: [Rule], winner: Int, fallback: Str) -> Str {
  if 0 <= winner < rules.size { rules[winner].bucket } else { fallback }
}

// The bucket that a fresh evaluation of some rules at some clock gives an item. This looks at no
// evidence.
pub spec fn Sieve.bucket_under(self, rules: [Rule], clock: Int, slot: Size) -> Str {
  if slot >= @store.items.size { return @fallback }

  @pin_at(slot) else bucket_for(rules, first_match(rules, @store.items[slot], clock), @fallback)
}

pub spec fn Sieve.fresh_bucket(self, slot: Size) -> Str { @bucket_under(@rules, @clock, slot) }

// Whether a shift is of an item that some other rules, or another clock, put in another bucket.
pub spec fn Sieve.is_move(self, rules: [Rule], clock: Int, shift: Shift) -> Bool {
  shift.slot < @items().size
    and shift.from <= @rules.size
    and shift.to <= rules.size
    and bucket_for(@rules, shift.from, @fallback) == @fresh_bucket(shift.slot)
    and bucket_for(rules, shift.to, @fallback) == @bucket_under(rules, clock, shift.slot)
    and @bucket_under(rules, clock, shift.slot) != @fresh_bucket(shift.slot)
}

// Whether these are the shifts of just those items, each listed once.
pub spec fn Sieve.are_moving(self, rules: [Rule], clock: Int, shifts: [Shift]) -> Bool {
  shifts.all_distinct(shift => shift.slot)
    and (every shift in shifts { @is_move(rules, clock, shift) })
    and every slot in 0..@items().size {
      has_slot(shifts, slot) or @bucket_under(rules, clock, slot) == @fresh_bucket(slot)
    }
}

// Whether an item is remembered to fail a test of a rule, by their positions.
spec fn Sieve.remembers(self, slot: Size, position: Int, test: Int) -> Bool {
  0 <= position < min(@winner_at(slot), @rules.size)
    and 0 <= test < @rules[position].tests.size
    and is_set(@evidence.row(slot), @router.layout.start(position) + test)
}

// Whether this is the one test that an item is remembered to fail, of the rule at a position.
pub spec fn Sieve.remembers_only(self, slot: Size, position: Int, failed: Test) -> Bool {
  rule = @rules.get(position) else return false
  (any at in 0..rule.tests.size { @remembers(slot, position, at) })
    and every at, test in rule.tests { test == failed or not @remembers(slot, position, at) }
}

// Whether at some clock an item fails a test of its winner, or passes one that it's remembered to
// fail.
pub spec fn Sieve.is_overturned(self, slot: Size, clock: Int) -> Bool {
  opaque

  slot < @items().size and @pin_at(slot) is none and any position, rule in @rules {
    any at, test in rule.tests {
      if test.is_passed_at(@items()[slot], clock) {
        @remembers(slot, position, at)
      } else {
        position == @winner_at(slot)
      }
    }
  }
}

pub spec fn Sieve.overturns_any(self, clock: Int) -> Bool {
  any slot in 0..@items().size { @is_overturned(slot, clock) }
}

// Whether an item's evidence mentions a field.
pub spec fn Sieve.rests_on(self, slot: Size, field: Str) -> Bool {
  @pin_at(slot) is none and any position, rule in @rules {
    any at, test in rule.tests {
      test.field == field and (position == @winner_at(slot) or @remembers(slot, position, at))
    }
  }
}

// Whether other fields differ from an item's only in those that its evidence doesn't mention.
pub spec fn Sieve.ignores(self, slot: Size, after: Fields) -> Bool {
  slot < @items().size and every name: Text {
    @items()[slot].get(name) == after.get(name) or not @rests_on(slot, name)
  }
}

// Whether an item's evidence for the rule of that name says what a new rule makes of it. Either it
// won and has gained no test, or it still has the test that the item is remembered to fail.
pub spec fn Sieve.settles(self, slot: Size, rule: Rule) -> Bool {
  any position, known in @rules {
    known.name == rule.name
      and if position == @winner_at(slot) {
        every test in rule.tests { known.tests.has(test) }
      } else {
        any at, test in known.tests { @remembers(slot, position, at) and rule.tests.has(test) }
      }
  }
}

// How many of some new rules a fresh evaluation would try on an item, less those that are settled.
pub spec fn Sieve.cost_of_rules(self, slot: Int, rules: [Rule]) -> Int {
  opaque

  if not 0 <= slot < @items().size or @pin_at(slot) is not none { return 0 }

  range_list(0, tried_count(rules, @items()[slot], @clock))
    .count(position => rules.get(position) is some(rule) and not @settles(slot, rule))
}

pub spec fn Sieve.cost_of_slots(self, start: Int, end: Int, rules: [Rule]) -> Int {
  range_list(start, end).sum(slot => @cost_of_rules(slot, rules))
}

// Whether an edit has left the rules and the fallback alone.
pub spec fn Sieve.keeps_rules(self, before: Sieve) -> Bool {
  @rules == before.rules and @original == before.original and @fallback == before.fallback
}

// Whether an edit of one item has left the rules and the other items alone.
pub spec fn Sieve.keeps_other_items(self, before: Sieve, slot: Size) -> Bool {
  @keeps_rules(before)
    and @clock == before.clock
    and keeps_others(before.items(), @items(), slot)
    and every other: Size { other == slot or @pin_at(other) == before.pin_at(other) }
}

// Whether an item has been routed from the first rule on.
pub spec fn Sieve.is_fresh(self, fields: Fields, recheck: Recheck) -> Bool {
  recheck.to == first_match(@rules, fields, @clock)
    and recheck.rules_evaluated == tried_count(@rules, fields, @clock)
}

spec fn Sieve.edit_at(self, slot: Int, after: Fields) -> ItemEdit {
  ItemEdit {
    layout: @router.layout,
    row: @evidence.row(slot),
    winner: @winner_at(slot),
    before: @store.items.get(slot) else after,
    after,
    old_clock: @clock,
    clock: @clock,
  }
}

// How many rules an unpinned item needs a new verdict from, once it has other fields.
pub spec fn Sieve.cost_of_fields(self, slot: Size, after: Fields) -> Int {
  @edit_at(slot, after).cost()
}

spec fn Sieve.clock_edit_at(self, slot: Size, clock: Int) -> ItemEdit {
  require slot < @items().size

  ItemEdit { ..@edit_at(slot, @items()[slot]), clock }
}

// How many rules an item needs a new verdict from at another clock.
spec fn Sieve.cost_at(self, slot: Int, clock: Int) -> Int {
  if not 0 <= slot < @items().size or @pin_at(slot) is not none { return 0 }

  @clock_edit_at(slot, clock).cost()
}

pub spec fn Sieve.cost_of_clock(self, clock: Int) -> Int {
  range_list(0, @items().size).sum(slot => @cost_at(slot, clock))
}

// Whether this is what other fields do to an item's winner.
pub spec fn Sieve.rechecks(self, slot: Size, after: Fields, outcome: Recheck?) -> Bool {
  if slot >= @items().size or @pin_at(slot) is not none { return outcome is none }

  (from, to) = (first_match(@rules, @items()[slot], @clock), first_match(@rules, after, @clock))
  cost = @cost_of_fields(slot, after)
  recheck = outcome else return from == to and cost == 0
  @edit_at(slot, after).is_mentioned()
    and recheck.from == from
    and recheck.to == to
    and recheck.rules_evaluated == cost
}

// Whether an item's fields have been edited, with this outcome.
pub spec fn Sieve.has_edited(self, before: Sieve, slot: Size, outcome: Recheck?) -> Bool {
  @is_sound()
    and slot < @items().size == before.items().size
    and @keeps_other_items(before, slot)
    and @pin_at(slot) == before.pin_at(slot)
    and before.rechecks(slot, @items()[slot], outcome)
}

pub spec fn Sieve.is_field(self, field: Field, name: Str, value: Value?) -> Bool {
  field.tested == @router.readers.position_of(name)
    and if value is some(given) { @store.is_coded(name, given, field.coded) }
}
