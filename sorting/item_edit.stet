// What an edit of an item's fields, or of the clock, leaves of its evidence. None of this is
// compiled.

import ./bits { is_set }
import ./layout { Layout }
import ./matching { Fields, first_match, have_same_values, same_values_match_alike, tried_count }
import ./route { Route }

// An unpinned item's evidence, and its fields and the clock before and after an edit.
pub spec data ItemEdit {
  layout: Layout,
  row: List<u64>,
  winner: Int,
  before: Fields,
  after: Fields,
  old_clock: Int,
  clock: Int,
}

internal spec fn ItemEdit.is_valid(self) -> Bool {
  @layout.explains(@row, @winner, @before, @old_clock)
}

// Whether the item is remembered to fail the test at a bit.
internal spec fn ItemEdit.remembers(self, bit: Int) -> Bool {
  bit < @layout.start(@winner) and is_set(@row, bit)
}

// Whether the edit changes the field of the test at a bit, or its answer.
internal spec fn ItemEdit.changes(self, bit: Int) -> Bool {
  @layout.test_at(bit) is some(test)
    and (@before.get(test.field) != @after.get(test.field)
      or test.is_passed_at(@before, @old_clock) != test.is_passed_at(@after, @clock))
}

internal spec fn ItemEdit.unsettles_winner(self) -> Bool {
  any bit in 0..@layout.bit_count() { @layout.is_in_rule(bit, @winner) and @changes(bit) }
}

// Whether it changes a test that the evidence mentions.
internal spec fn ItemEdit.is_mentioned(self) -> Bool {
  @unsettles_winner() or any bit in 0..@layout.bit_count() { @remembers(bit) and @changes(bit) }
}

// Whether the evidence still says what the rule at a position makes of the item.
internal spec fn ItemEdit.settles(self, position: Int) -> Bool {
  if position == @winner { return not @unsettles_winner() }

  any bit in @layout.start(position)..@layout.start(position + 1) {
    @remembers(bit) and not @changes(bit)
  }
}

// How many of the rules that a fresh evaluation would try aren't settled.
internal spec fn ItemEdit.cost(self) -> Int {
  opaque

  range_list(0, tried_count(@layout.rules, @after, @clock))
    .count(position => not @settles(position))
}

// Whether a route has just what's still known.
internal spec fn ItemEdit.leaves(self, route: Route) -> Bool {
  route.has_shape(@layout)
    and route.winner == (if @unsettles_winner() { @layout.rules.size } else { @winner })
    and (every bit: Int {
      is_set(route.failed, bit) == (@remembers(bit) and not @changes(bit))
    })
    and every bit: Int {
      is_set(route.passed, bit) == (@layout.is_in_rule(bit, @winner) and not @changes(bit))
    }
}

proof fn ItemEdit.keeps_answers(self) {
  claim every bit in 0..64 * @layout.width() {
    @changes(bit) or @layout.passes(bit, @before, @old_clock) == @layout.passes(bit, @after, @clock)
  }
}

proof fn ItemEdit.keeps_winner(self) {
  require @is_valid()
  claim @unsettles_winner() or @layout.can_win(@winner, @after, @clock)
  claim every bit: Int {
    if @layout.is_in_rule(bit, @winner) { @layout.passes(bit, @before, @old_clock) }
  }

  if @winner < @layout.rules.size { @layout.has_tests_of(@winner) }
}

internal proof fn ItemEdit.leaves_the_truth(self, route: Route) {
  require @is_valid(), @leaves(route)
  claim route.is_true_of(@layout, @after, @clock)
  claim route.gaps_up_to(@layout, first_match(@layout.rules, @after, @clock)) == @cost()

  unfold @layout.explains(@row, @winner, @before, @old_clock)
  @keeps_answers()
  @keeps_winner()
  last = first_match(@layout.rules, @after, @clock)
  prove last <= route.winner
  @layout.owns_in_order(@winner)
  prove every position in 0..min(last + 1, route.winner) {
    @layout.is_blank(route.failed, position) != @settles(position)
  }

  count_same(
    range_list(0, min(last + 1, route.winner)),
    position => @layout.is_blank(route.failed, position),
    position => not @settles(position),
  )
  unfold @cost()
}

internal proof fn ItemEdit.leaves_all(self) {
  require @is_valid(), not @is_mentioned()
  claim @layout.explains(@row, @winner, @after, @clock) and @cost() == 0

  unfold @layout.explains(@row, @winner, @before, @old_clock)
  @keeps_winner()
  prove every position in 0..tried_count(@layout.rules, @after, @clock) { @settles(position) } by {
    if position < @winner { prove not @layout.is_blank(@row, position) }
  }
}

// The order of an item's fields makes no difference.
internal proof fn ItemEdit.costs_the_same(self, other: Fields) {
  require have_same_values(@after, other)

  alike = ItemEdit { ..self, after: other }
  claim alike.cost() == @cost()

  same_values_match_alike(@layout.rules, @after, other, @clock)
  count_same(
    range_list(0, tried_count(@layout.rules, @after, @clock)),
    position => not alike.settles(position),
    position => not @settles(position),
  )
}

// With no evidence, each rule that's reached is evaluated.
internal proof fn blank_route_is_true(layout: Layout, route: Route, fields: Fields, clock: Int) {
  require route.has_shape(layout), route.winner == layout.rules.size
  require every bit: Int {
    not is_set(route.failed, bit) and not is_set(route.passed, bit)
  }

  claim route.is_true_of(layout, fields, clock)
  claim route.gaps_up_to(layout, first_match(layout.rules, fields, clock))
    == tried_count(layout.rules, fields, clock)
}
