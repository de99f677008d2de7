// The *challenger* of an edit of the rules. An edit of one rule leaves most items with just that
// rule to meet, so it's tried on a whole tile of them at once, which is far quicker than routing
// each. This chooses it, finds the items that have to meet it, and tries it on them.

part of sieve

// A batch takes a pass and two bytes an item for each test. The items that meet a longer rule are
// routed, which runs all of a field's tests at once, and takes a bit for each.
const max_challenger_tests = 32

type Challenger {
  position: Size,  // Among the new rules.
  rule: BatchRule,
  namesake: Size?,        // The position of the old rule that has its name.
  kept_tests: List<u64>,  // A row of the namesake's tests that it still has.
}

// What the challenger makes of a tile's items, and how many it was tried on.
type ChallengerResults {
  captured: List<Shift> = [],
  failures: List<List<u16>> = [],
  count: Size = 0,
}

// `Sieve.rejects_from` rises from one rule to the next, except after a rule that's new, looser or
// further up. Any rule would do as the challenger, but that one saves the most.
fn choose_challenger(rules: [Rule], rejects_from: [Size]) -> Size? {
  proved require rejects_from.size == rules.size + 1
  claim if result is some(position) { position < rules.size }

  for position, rule in rules {
    if rule.tests.size > max_challenger_tests { continue }
    if rejects_from[position] >= rejects_from[position + 1] { return position }
  }

  none
}

fn Sieve.new_challenger(self, next: Successor, position: Size) -> Challenger {
  proved require @precedes(next) and position < next.rules.size
  claim result.position == position and @is_challenger(next, result)

  rule = next.rules[position]
  namesake = next.lineage.namesakes[position]
  var kept_tests = List.filled(@router.layout.width(), u64(0))
  if namesake is some(old_position) {
    first_bit = @router.layout.span_of(old_position).from
    proof @router.layout.has_tests_of(old_position)
    for at, test in @rules[old_position].tests {
      invariant every bit: Int {
        is_set(kept_tests, bit) == (first_bit <= bit < first_bit + at and @is_kept(rule, bit))
      }

      if rule.tests.has(test) { set_bit(edit kept_tests, first_bit + at) }
    }
  }

  Challenger { position, rule: BatchRule.new(rule, @store, @clock), namesake, kept_tests }
}

fn Sieve.try_challenger(
  self,
  next: Successor,
  survey: Survey,
  tile: Size,
  count: Size,
) -> ChallengerResults {
  spec start = tile * tile_size
  proved require @precedes(next)
    and @has_surveyed(next, survey)
    and 0 < count == count_in(tile, @items().size)
  claim @are_challenger_results(next, survey, start, count, result) and result.count <= count

  challenger = survey.challenger else return ChallengerResults {}
  var offsets = @offsets_to_try(proof_only(next), survey, challenger, tile, count)
  spec given = offsets
  tried = offsets.size
  proof count_of_listed(offsets, start, count, slot => @meets_challenger(next, survey, slot))
  spec rule = next.rules[challenger.position]
  failures = challenger.rule.run(
    proof_only(rule),
    proof_only(@clock),
    @store,
    tile * tile_size,
    edit offsets,
  )
  prove every offset in offsets { is_listed(given, offset) and offset < count }
  captured = offsets.map(offset => Shift {
    slot: tile * tile_size + offset,
    from: @winner_of(tile * tile_size + offset),
    to: challenger.position,
  })

  prove every slot in start..start + count {
    has_slot(captured, slot) == is_listed(offsets, slot - start)
  }

  prove every test, listed in failures {
    every offset in listed {
      offset < count and every earlier in 0..test { not failures[earlier].has(offset) }
    }
  } by {
    prove fails_test(failures, test, offset)
    prove every earlier in 0..test { not fails_test(failures, earlier, offset) }
  }

  ChallengerResults { captured, failures, count: tried }
}

// The offsets of a tile's items that the challenger has to be tried on.
fn Sieve.offsets_to_try(
  self,
  next: ProofOnly<Successor>,
  survey: Survey,
  challenger: Challenger,
  tile: Size,
  count: Size,
) -> List<u16> {
  spec start = tile * tile_size
  proved require @precedes(next)
    and @has_surveyed(next, survey)
    and 0 < count == count_in(tile, @items().size)
  proved require survey.challenger is some(own) and identical(own, challenger)
  claim is_ascending(result)
  claim every offset: Int {
    is_listed(result, offset)
      == (0 <= offset < count and @meets_challenger(next, survey, start + offset))
  }

  winners = @winners.by_slot[tile * tile_size..tile * tile_size + count]
  var offsets = select(winners, survey.called_up)

  // An item that met the namesake may be remembered to fail a test that's still there.
  if challenger.namesake is some(namesake) {
    span = @router.layout.span_of(namesake)
    for word in span.first_word()..span.end_word() {
      invariant every offset: Int {
        is_listed(offsets, offset)
          == (0 <= offset < count
            and survey.called_up[winners[offset]]
            and not (winners[offset] > namesake
              and @has_kept_failure(challenger, start + offset, word)))
      }

      failed = @evidence.column(tile, word, count)
      drop_failing(edit offsets, winners, namesake, failed, challenger.kept_tests[word])
      prove every offset in 0..count {
        @has_kept_failure(challenger, start + offset, word + 1)
          == (@has_kept_failure(challenger, start + offset, word)
            or failed[offset] & challenger.kept_tests[word] != 0)
      } by {
        @kept_failure_by_words(challenger, start + offset, word)
      }
    }
  }

  offsets
}

// The offsets of the winners that are marked. Like the next, this avoids branches.
inline fn select(winners: [u32], marked: [Bool]) -> List<u16> {
  proved require winners.size <= tile_size and every winner in winners { winner < marked.size }
  claim is_ascending(result)
  claim every offset: Int {
    is_listed(result, offset) == (0 <= offset < winners.size and marked[winners[offset]])
  }

  var offsets = List.filled(winners.size, u16(0)), count: Size = 0
  for at, winner in winners {
    spec so_far = offsets[..count]
    prove every earlier in so_far { is_listed(so_far, earlier) }
    offsets[count] = u16(at)
    count += Int(marked[winner])
  }

  offsets.truncate(count)
  offsets
}

// Drops the items that got past a rule by failing one of some tests.
inline fn drop_failing(
  edit offsets: List<u16>,
  winners: [u32],
  rule: Size,
  failed: [u64],
  tests: u64,
) {
  proved require is_ascending(offsets) and failed.size == winners.size
  proved require every offset in offsets { offset < winners.size }
  claim is_ascending(offsets)
  claim every offset: Int {
    is_listed(offsets, offset)
      == (is_listed(old offsets, offset)
        and (winners[offset] <= rule or failed[offset] & tests == 0))
  }

  var count: Size = 0
  for at in 0..offsets.size {
    spec so_far = offsets[..count]
    next = offsets[at]
    prove every earlier in so_far { is_listed(so_far, earlier) and earlier < next }
    is_kept = (winners[next] <= rule) | (failed[next] & tests == 0)
    offsets[count] = next
    count += Int(is_kept)
  }

  offsets.truncate(count)
}
