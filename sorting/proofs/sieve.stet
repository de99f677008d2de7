// Why an edit of one item keeps the sieve sound.

part of sieve

spec fn Sieve.is_sound_but_for(self, slot: Size) -> Bool {
  @has_shape() and slot < @items().size and every other in 0..@items().size {
    other == slot or @is_explained(other) and @has_window(other)
  }
}

spec fn Sieve.has_same_contents(self, before: Sieve) -> Bool {
  @keeps_rules(before)
    and @clock == before.clock
    and identical(@store, before.store)
    and identical(@pins, before.pins)
    and identical(@router.layout, before.router.layout)
}

// Whether nothing has changed but one item's winner and evidence.
spec fn Sieve.keeps_other_evidence(self, before: Sieve, slot: Size) -> Bool {
  identical(self, Sieve { ..before, winners: @winners, evidence: @evidence })
    and every other in 0..@items().size {
      other == slot
        or @winner_at(other) == before.winner_at(other)
          and @evidence.row(other) == before.evidence.row(other)
    }
}

proof fn Sieve.is_sound_at(self, slot: Size) {
  require @is_sound(), slot < @items().size
  claim @is_sound_but_for(slot) and @is_explained(slot) and @has_window(slot)
  claim (@winner_at(slot) == @pinned()) == (@pin_at(slot) is not none)
  claim @pin_at(slot) is not none or @winner_at(slot) == first_match(@rules, @items()[slot], @clock)

  if @pin_at(slot) is none {
    @router.layout.explains_first_match(
      @evidence.row(slot),
      @winner_at(slot),
      @items()[slot],
      @clock,
    )
  }
}

proof fn Sieve.others_stay_sound(self, before: Sieve, slot: Size) {
  require @has_shape(), before.has_shape(), slot < @items().size, @keeps_other_items(before, slot)
  require identical(@router.layout, before.router.layout)
  require every other in 0..@items().size {
    other == slot
      or before.is_explained(other)
        and before.has_window(other)
        and @windows.at(other) == before.windows.at(other)
        and @winner_at(other) == before.winner_at(other)
        and @evidence.row(other) == before.evidence.row(other)
  }

  claim @is_sound_but_for(slot)
}

// Whether one item's fields have been edited in the store, and nothing else has been yet.
spec fn Sieve.has_new_fields(self, before: Sieve, slot: Size) -> Bool {
  before.is_sound()
    and @has_shape()
    and identical(self, Sieve { ..before, store: @store })
    and slot < @items().size == before.items().size
    and keeps_others(before.items(), @items(), slot)
}

proof fn Sieve.needs_no_recheck(self, before: Sieve, slot: Size) {
  require @has_new_fields(before, slot)

  change = before.edit_at(slot, @items()[slot])

  require @pin_at(slot) is not none or not change.is_mentioned()

  claim @has_edited(before, slot, none)

  before.is_sound_at(slot)
  if @pin_at(slot) is none {
    change.leaves_all()
    outlasts_edit(change, @windows.at(slot))
    @router.layout.explains_first_match(change.row, change.winner, change.after, @clock)
  }
}

spec fn Sieve.is_edit_at(self, change: ItemEdit, slot: Size) -> Bool {
  identical(change.layout, @router.layout)
    and change.row == @evidence.row(slot)
    and change.winner == @winner_at(slot)
    and change.old_clock == change.clock == @clock
}

// Whether the test at a bit is of one of some fields, which are given by their numbers.
spec fn Sieve.reads_any(self, fields: [Size], bit: Int) -> Bool {
  any field in fields { @router.layout.reads(bit, @router.readers.name_at(field)) }
}

// Whether these are the numbers of the tested fields that differ.
spec fn Sieve.are_changed(self, fields: [Size], before: Fields, after: Fields) -> Bool {
  (every field in fields { @router.readers.has_field(field) }) and every bit: Int {
    @reads_any(fields, bit)
      == (@router.layout.test_at(bit) is some(test)
        and before.get(test.field) != after.get(test.field))
  }
}

spec fn Sieve.are_among_changed(self, fields: [Size], before: Fields, after: Fields) -> Bool {
  every field in fields {
    name = @router.readers.name_at(field)
    @router.readers.has_field(field) and before.get(name) != after.get(name)
  }
}

spec fn Sieve.has_noted(self, fields: [Size], before: Fields, after: Fields, name: Text) -> Bool {
  field = @router.readers.position_of(name) else return true
  before.get(name) == after.get(name) or fields.has(field)
}

proof fn Sieve.notes_all_changes(self, fields: [Size], before: Fields, after: Fields) {
  require @are_among_changed(fields, before, after),
    every name: Text { @has_noted(fields, before, after, name) }
  claim @are_changed(fields, before, after)
}

// Whether a route is an item's remembered one, less what rests on some fields.
spec fn Sieve.has_forgotten(
  self,
  change: ItemEdit,
  fields: [Size],
  route: Route,
  is_mentioned: Bool,
) -> Bool {
  layout = @router.layout
  loses_winner = any bit in 0..layout.bit_count() {
    layout.is_in_rule(bit, change.winner) and @reads_any(fields, bit)
  }

  route.has_shape(layout)
    and route.winner == (if loses_winner { layout.rules.size } else { change.winner })
    and (every bit: Int {
      is_set(route.failed, bit) == (change.remembers(bit) and not @reads_any(fields, bit))
    })
    and (every bit: Int {
      is_set(route.passed, bit)
        == (layout.is_in_rule(bit, change.winner) and not @reads_any(fields, bit))
    })
    and is_mentioned
      == (loses_winner
        or any bit in 0..layout.bit_count() { change.remembers(bit) and @reads_any(fields, bit) })
}

// A test that's remembered is one that the item fails, and the only one of its rule.
proof fn Sieve.remembers_truly(self, slot: Size, position: Int, test: Int) {
  require @is_sound(), slot < @items().size, @pin_at(slot) is none
  claim if @remembers(slot, position, test) {
    not @rules[position].tests[test].is_passed_at(@items()[slot], @clock)
      and every other in 0..@rules[position].tests.size {
        other == test or not @remembers(slot, position, other)
      }
  }

  layout = @router.layout
  if @remembers(slot, position, test) {
    unfold layout.explains(@evidence.row(slot), @winner_at(slot), @items()[slot], @clock)
    layout.has_tests_of(position)
  }
}

// An edit of fields that the evidence doesn't mention rechecks nothing.
pub proof fn Sieve.skips_unmentioned(self, slot: Size, after: Fields, outcome: Recheck?) {
  require @is_sound(), slot < @items().size, @rechecks(slot, after, outcome)
  claim if @ignores(slot, after) { outcome is none }

  @mentions_what_it_rests_on(slot, after)
}

proof fn Sieve.mentions_what_it_rests_on(self, slot: Size, after: Fields) {
  require @is_sound(), slot < @items().size
  claim if @ignores(slot, after) and @pin_at(slot) is none {
    not @edit_at(slot, after).is_mentioned()
  }

  change = @edit_at(slot, after)
  layout = @router.layout
  if @pin_at(slot) is none {
    prove every bit in 0..layout.bit_count() {
      if layout.test_at(bit) is some(test)
          and (change.remembers(bit) or layout.is_in_rule(bit, change.winner)) {
        @rests_on(slot, test.field)
      }
    }
  }
}

pub proof fn Sieve.same_fields_cost_nothing(self, slot: Size) {
  require @is_sound(), slot < @items().size
  claim @pin_at(slot) is not none or @cost_of_fields(slot, @items()[slot]) == 0

  if @pin_at(slot) is none { @edit_at(slot, @items()[slot]).leaves_all() }
}

pub proof fn Sieve.same_values_cost_alike(self, slot: Size, a: Fields, b: Fields) {
  require slot < @items().size, have_same_values(a, b)
  claim @cost_of_fields(slot, a) == @cost_of_fields(slot, b)

  @edit_at(slot, a).costs_the_same(b)
}

// The evidence mentions the fields of the failed tests, and of the winner's.
proof fn Sieve.rests_on_tests(self, slot: Size, failed: [Size]) {
  require @is_sound(), slot < @items().size, @pin_at(slot) is none
  require failed.size == first_match(@rules, @items()[slot], @clock)
  require every position, remembered in failed {
    remembered < @rules[position].tests.size and every test in 0..@rules[position].tests.size {
      @remembers(slot, position, test) == (test == remembered)
    }
  }

  claim every field: Text {
    @rests_on(slot, field)
      == ((any position, test in failed { @rules[position].tests[test].field == field })
        or @rules.get(failed.size) is some(winner)
          and any test in winner.tests { test.field == field })
  }

  @is_sound_at(slot)
}

// Whether one of the first few winners has an item, and has a given bucket.
spec fn Sieve.is_won_for(self, bucket: Str, count: Int, slot: Int) -> Bool {
  0 <= slot < @winners.by_slot.size
    and @winner_at(slot) < count
    and bucket_for(@rules, @winner_at(slot), @fallback) == bucket
}

spec fn Sieve.count_won(self, bucket: Str, count: Int) -> Int {
  claim 0 <= result <= @items().size

  range_list(0, @items().size).count(slot => @is_won_for(bucket, count, slot))
}

proof fn count_splits(
  end: Int,
  either: fn(Int) -> Bool,
  first: fn(Int) -> Bool,
  second: fn(Int) -> Bool,
) {
  require every n in 0..end { Int(either(n)) == Int(first(n)) + Int(second(n)) }
  decreases max(end, 0)
  claim range_list(0, end).count(either)
    == range_list(0, end).count(first) + range_list(0, end).count(second)

  if end > 0 { count_splits(end - 1, either, first, second) }
}

proof fn Sieve.counts_one_more(self, winner: Size) {
  require @has_shape(), winner < @pinned()

  members = @winners.won[winner]
  own = bucket_for(@rules, winner, @fallback)
  claim every bucket: Text {
    @count_won(bucket, winner + 1)
      == @count_won(bucket, winner) + if bucket == own { members.count } else { 0 }
  } by {
    members.counts_slots(@items().size)
    if bucket == own {
      count_splits(
        @items().size,
        slot => @is_won_for(bucket, winner + 1, slot),
        slot => @is_won_for(bucket, winner, slot),
        slot => @winners.won.get(winner) is some(set) and set.has(slot),
      )
    } else {
      count_same(
        range_list(0, @items().size),
        slot => @is_won_for(bucket, winner + 1, slot),
        slot => @is_won_for(bucket, winner, slot),
      )
    }
  }
}

proof fn Sieve.counts_add_up(self, bucket: Text) {
  require @is_sound()
  claim @count_of(bucket) == @count_won(bucket, @pinned()) + @pins.count_in(bucket)

  @pins.counts_slots(bucket, @items().size)
  prove every slot in 0..@items().size {
    Int(@fresh_bucket(slot) == bucket)
      == Int(@is_won_for(bucket, @pinned(), slot)) + Int(@pins.bucket_of(slot) == bucket)
  } by {
    @is_sound_at(slot)
  }
}
