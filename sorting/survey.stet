// Finds the items that an edit of the rules could affect, from their evidence alone.
//
// An item is settled if its winner has an heir with the same bucket, and it's known to fail every
// rule before that. An edit of one rule leaves most of the others with just that rule to meet. It's
// called the *challenger*, and is tried on them in batches. The rest are routed one by one.

part of sieve

// A batch takes a pass and two bytes an item for each test. The items that meet a longer rule are
// routed, which runs all of a field's tests at once, and takes a bit for each.
const max_challenger_tests = 32

type Survey {
  unsettled: List<u64>,    // A bit for each slot.
  challenges: List<Bool>,  // Whether the items of each old winner have to meet the challenger.
  challenger: Challenger?,
  span: Span,  // The challenger's bits. It's empty if there is none.
}

type Challenger {
  position: Size,
  challenge: Challenge,
  namesake: Size?,
  kept_tests: List<u64>,  // A row of the namesake's tests that it still has.
}

fn Sieve.survey(self, next: Successor) -> Survey {
  proved require @precedes(next)
  claim @has_surveyed(next, result)

  rejects_from = @rejects_from(next)
  chosen = choose_challenger(next.rules, rejects_from)
  first_settled = first_settled_for(rejects_from, chosen)

  var unsettled = List<u64>(), challenges = List.filled(@pinned() + 1, false)
  spec var settled = List<Bool>()
  for winner, members in @winners.won {
    invariant challenges.size == @pinned() + 1 and settled.size == winner
    invariant every other, is_challenged in challenges {
      if settled.get(other) == true {
        @settles_winner(next, chosen, is_challenged, other)
      } else {
        not is_challenged
      }
    }

    invariant every slot: Int {
      is_set(unsettled, slot)
        == (0 <= slot < @items().size and settled.get(@winner_at(slot)) == false)
    }

    if next.lineage.heirs[winner] is some(heir)
        and winner >= first_settled[heir]
        and @bucket_at(winner) == bucket_among(next.rules, heir, @fallback) {
      challenges[winner] =
        chosen is some(position) and position < heir and winner < rejects_from[position]
      spec settled = settled + [true]
    } else {
      add_slots(edit unsettled, members.words)
      spec settled = settled + [false]
    }
  }

  position = chosen
    else return Survey { unsettled, challenges, challenger: none, span: Span { from: 0, to: 0 } }
  Survey {
    unsettled,
    challenges,
    challenger: @challenger(next, position),
    span: next.router.layout.span_of(position),
  }
}

// For each new rule, the first old winner whose items are all known to fail it. The fallback's
// comes last.
fn Sieve.rejects_from(self, next: Successor) -> List<Size> {
  proved require @precedes(next)
  claim result.size == next.rules.size + 1
  claim every position in 0..next.rules.size {
    every winner in result[position]..@pinned() {
      next.lineage.always_rejects(@router.layout, next.router.layout, position, winner)
    }
  }

  var firsts = List.filled(next.rules.size + 1, @pinned())
  for position, rule in next.rules {
    if next.lineage.namesakes[position] is some(namesake) and has_all(rule, @rules[namesake]) {
      firsts[position] = namesake + 1
    }
  }

  firsts
}

// Those rise from one rule to the next, except after a rule that's new, looser or further up. Any
// rule would do as the challenger, but that one saves the most.
fn choose_challenger(rules: [Rule], rejects_from: [Size]) -> Size? {
  proved require rejects_from.size == rules.size + 1
  claim if result is some(position) { position < rules.size }

  for position, rule in rules {
    if rule.tests.size > max_challenger_tests { continue }
    if rejects_from[position] >= rejects_from[position + 1] { return position }
  }

  none
}

// For each new position, the same for all of the rules before it but the challenger.
fn first_settled_for(rejects_from: [Size], chosen: Size?) -> List<Size> {
  claim result.size == rejects_from.size + 1
  claim every position, first in result {
    every earlier in 0..position { earlier == chosen or rejects_from[earlier] <= first }
  }

  var firsts: List<Size> = [0]
  for done, own in rejects_from {
    firsts.push(if done == chosen { firsts[done] } else { max(firsts[done], own) })
  }

  firsts
}

fn Sieve.challenger(self, next: Successor, position: Size) -> Challenger {
  proved require @precedes(next) and position < next.rules.size
  claim result.position == position and @is_challenger(next, result)

  rule = next.rules[position]
  namesake = next.lineage.namesakes[position]
  var kept_tests = List.filled(@router.layout.width(), u64(0))
  if namesake is some(old_position) {
    first_bit = @router.layout.span_of(old_position).from
    proof @router.layout.has_tests_of(old_position)
    for at, test in @rules[old_position].tests {
      invariant every bit: Int {
        is_set(kept_tests, bit) == (first_bit <= bit < first_bit + at and @is_kept(rule, bit))
      }

      if rule.tests.has(test) { set_bit(edit kept_tests, first_bit + at) }
    }
  }

  Challenger { position, challenge: Challenge.new(rule, @store, @clock), namesake, kept_tests }
}

// The offsets of a tile's items that the challenger has to be tried on.
fn Sieve.challenged(
  self,
  next: ProofOnly<Successor>,
  survey: Survey,
  challenger: Challenger,
  tile: Size,
  count: Size,
) -> List<u16> {
  spec start = tile * tile_size
  proved require @precedes(next)
    and @has_surveyed(next, survey)
    and 0 < count == count_in(tile, @items().size)
  proved require survey.challenger is some(own) and identical(own, challenger)
  claim is_ascending(result)
  claim every offset: Int {
    is_listed(result, offset)
      == (0 <= offset < count and @is_challenged(next, survey, start + offset))
  }

  winners = @winners.by_slot[tile * tile_size..tile * tile_size + count]
  var offsets = select(winners, survey.challenges)

  // An item that met the namesake may be remembered to fail a test that's still there.
  if challenger.namesake is some(namesake) {
    span = @router.layout.span_of(namesake)
    for word in span.first_word()..span.end_word() {
      invariant every offset: Int {
        is_listed(offsets, offset)
          == (0 <= offset < count
            and survey.challenges[winners[offset]]
            and not (winners[offset] > namesake
              and @has_kept_failure(challenger, start + offset, word)))
      }

      failed = @evidence.column(tile, word, count)
      drop_failing(edit offsets, winners, namesake, failed, challenger.kept_tests[word])
      prove every offset in 0..count {
        @has_kept_failure(challenger, start + offset, word + 1)
          == (@has_kept_failure(challenger, start + offset, word)
            or failed[offset] & challenger.kept_tests[word] != 0)
      } by {
        @kept_failure_by_words(challenger, start + offset, word)
      }
    }
  }

  offsets
}

// The offsets of the winners that are marked. Like the next, this avoids branches.
inline fn select(winners: [u32], marked: [Bool]) -> List<u16> {
  proved require winners.size <= tile_size and every winner in winners { winner < marked.size }
  claim is_ascending(result)
  claim every offset: Int {
    is_listed(result, offset) == (0 <= offset < winners.size and marked[winners[offset]])
  }

  var offsets = List.filled(winners.size, u16(0)), count: Size = 0
  for at, winner in winners {
    spec so_far = offsets[..count]
    prove every earlier in so_far { is_listed(so_far, earlier) }
    offsets[count] = u16(at)
    count += Int(marked[winner])
  }

  offsets.truncate(count)
  offsets
}

// Drops the items that got past a rule by failing one of some tests.
inline fn drop_failing(
  edit offsets: List<u16>,
  winners: [u32],
  rule: Size,
  failed: [u64],
  tests: u64,
) {
  proved require is_ascending(offsets) and failed.size == winners.size
  proved require every offset in offsets { offset < winners.size }
  claim is_ascending(offsets)
  claim every offset: Int {
    is_listed(offsets, offset)
      == (is_listed(old offsets, offset)
        and (winners[offset] <= rule or failed[offset] & tests == 0))
  }

  var count: Size = 0
  for at in 0..offsets.size {
    spec so_far = offsets[..count]
    next = offsets[at]
    prove every earlier in so_far { is_listed(so_far, earlier) and earlier < next }
    is_kept = (winners[next] <= rule) | (failed[next] & tests == 0)
    offsets[count] = next
    count += Int(is_kept)
  }

  offsets.truncate(count)
}
