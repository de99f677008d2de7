// Why having the ages last changes no bucket, and no count of evaluations.

part of sieve

proof fn stays_in_order(tests: [Test]) {
  require every at in 1..tests.size { tests[at].is_timed() or not tests[at - 1].is_timed() }
  claim ages_last(tests) == tests

  count = tests.find_where(test => test.is_timed()) else tests.size
  (others, ages) = (tests[..count], tests[count..])
  filter_all(others, test => not test.is_timed())
  filter_all(ages, test => test.is_timed())
  unfold ages_last(tests)
}

proof fn keeps_tests(rules: [Rule], written: [Rule]) {
  require are_ages_last(rules, written)
  claim every at, rule in written {
    (every test in rule.tests { rules[at].tests.has(test) })
      and every test in rules[at].tests { rule.tests.has(test) }
  }
}

proof fn keeps_winner(rules: [Rule], written: [Rule], fields: Fields, clock: Int) {
  require are_ages_last(rules, written)
  claim first_match(rules, fields, clock) == first_match(written, fields, clock)

  keeps_tests(rules, written)
}

proof fn Sieve.keeps_moves(self, rules: [Rule], written: [Rule], shifts: [Shift]) {
  require are_ages_last(rules, written), @are_moving(rules, @clock, shifts)
  claim @are_moving(written, @clock, shifts)

  prove every slot in 0..@items().size {
    @bucket_under(rules, @clock, slot) == @bucket_under(written, @clock, slot)
  } by {
    keeps_winner(rules, written, @items()[slot], @clock)
  }
}

proof fn Sieve.keeps_cost(self, rules: [Rule], written: [Rule]) {
  require are_ages_last(rules, written)
  claim @cost_of_slots(0, @items().size, rules) == @cost_of_slots(0, @items().size, written)

  prove every slot in 0..@items().size {
    @cost_of_rules(slot, rules) == @cost_of_rules(slot, written)
  } by {
    @keeps_cost_at(slot, rules, written)
  }
}

proof fn Sieve.keeps_cost_at(self, slot: Size, rules: [Rule], written: [Rule]) {
  require are_ages_last(rules, written), slot < @items().size
  claim @cost_of_rules(slot, rules) == @cost_of_rules(slot, written)

  keeps_tests(rules, written)
  keeps_winner(rules, written, @items()[slot], @clock)
  prove every at, rule in written { @settles(slot, rules[at]) == @settles(slot, rule) }
}

// An item's evidence settles each of the written rules that it reaches.
proof fn Sieve.settles_written(self, slot: Size) {
  require @is_sound(), @follows_written(), slot < @items().size, @pin_at(slot) is none

  reached = tried_count(@written(), @items()[slot], @clock)
  claim every position in 0..reached { @settles(slot, @written()[position]) }

  @is_sound_at(slot)
  layout = @router.layout
  prove every position in 0..reached { @settles(slot, @rules[position]) } by {
    layout.has_tests_of(position)
    if position < @winner_at(slot) { prove not layout.is_blank(@evidence.row(slot), position) }
  }

  keeps_tests(@rules, @written())
}
