// The terms that the sieve's claims are written in. None of this is compiled.

part of sieve

// Whether the winners are a fresh evaluation's, the evidence is true, and the index agrees with it.
pub spec fn Sieve.is_sound(self) -> Bool {
  identical(@router.layout, Layout.new(@rules))
    and @store.is_sound()
    and @winners.size == @store.items.size
    and @won.size == @rules.size + 1
    and @evidence.room >= @store.items.size
    and @evidence.stride >= @router.layout.width()
    and (every slot in 0..@store.items.size { @is_explained(slot) })
    and every winner, members in @won {
      members.count == @winners.count(each => each == winner)
        and every slot in 0..64 * members.words.size {
          members.has(slot) == (@winners.get(slot) == winner)
        }
    }
}

spec fn Sieve.is_explained(self, slot: Size) -> Bool {
  if @pins.bucket_of(slot) is not none { return @winners[slot] == @pinned() }

  @winners[slot] == first_match(@rules, @store.items[slot])
    and @failed_tests(slot).size == @winners[slot]
    and every position, test in @failed_tests(slot) {
      @rules[position].tests.get(test)?.passes(@store.items[slot]) == false
    }
}

// Whether an item's evidence mentions a field.
pub spec fn Sieve.rests_on(self, slot: Size, field: Str) -> Bool {
  if @winners[slot] == @pinned() { return false }

  (any position, test in @failed_tests(slot) { @rules[position].tests[test].field == field })
    or @rules.get(@winners[slot]) is some(winner) and winner.tests.any(test => test.field == field)
}
