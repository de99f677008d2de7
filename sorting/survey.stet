// Finds the items that an edit of the rules could affect, from their evidence alone.
//
// An item is settled if its winner has an heir with the same bucket, and it's known to fail every
// rule before that. An edit of one rule leaves most of the others with just that rule to meet. It's
// called the *challenger*, and is tried on them in batches. The rest are routed one by one.

part of sieve

type Survey { unsettled: List<u64>, challenger: Challenger? }

type Challenger {
  position: Size,
  challenge: Challenge,
  challenges: List<Bool>,  // Whether the items of each old winner have to meet it.
  namesake: Size?,
  kept_tests: List<u64>,  // A row of the namesake's tests that it still has.
}

fn Sieve.survey(self, rules: [Rule], namesakes: [Size?], heirs: [Size?]) -> Survey {
  // For each new rule, the first old winner whose items are all known to fail it.
  var rejects_from = List.filled_by(rules.size, position => match namesakes[position] {
    some(namesake) if has_all(rules[position], @rules[namesake]) => namesake + 1
    else => @pinned()
  })

  // Those rise from one rule to the next, except after a rule that's new, looser or further up. Any
  // rule would do as the challenger, but that one saves the most.
  rejects_from.push(@pinned())
  var chosen: Size? = none
  for position in reverse 0..rules.size {
    if rejects_from[position] >= rejects_from[position + 1] { chosen = position }
  }

  // For each new position, the same for all of the rules before it but the challenger.
  var first_settled: List<Size> = [0]
  for position in 0..rules.size {
    own = if position == chosen { 0 } else { rejects_from[position] }
    first_settled.push(max(first_settled[position], own))
  }

  var unsettled = List<u64>(), challenges = List.filled(@pinned() + 1, false)
  for winner, members in @winners.won {
    if heirs[winner] is some(heir)
        and winner >= first_settled[heir]
        and @bucket_at(winner) == bucket_among(rules, heir, @fallback) {
      challenges[winner] =
        chosen is some(position) and position < heir and winner < rejects_from[position]
    } else {
      add_slots(edit unsettled, members.words)
    }
  }

  challenger = chosen.map(at => @challenger(rules[at], at, namesakes[at], challenges))
  Survey { unsettled, challenger }
}

fn Sieve.challenger(
  self,
  rule: Rule,
  position: Size,
  namesake: Size?,
  take challenges: List<Bool>,
) -> Challenger {
  var kept_tests = List.filled(@router.layout.width(), u64(0))
  if namesake is some(old_position) {
    first_bit = @router.layout.span_of(old_position).from
    for at, test in @rules[old_position].tests {
      if rule.tests.has(test) { set_bit(edit kept_tests, first_bit + at) }
    }
  }

  Challenger { position, challenge: Challenge.new(rule, @store), challenges, namesake, kept_tests }
}

// The offsets of a tile's items that the challenger has to be tried on.
fn Sieve.challenged(self, challenger: Challenger, tile: Size) -> List<u16> {
  winners = @winners.by_slot.chunk_up_to(tile, tile_size)
  var offsets = List.filled(winners.size, u16(0)), count: Size = 0
  for offset, winner in winners {
    offsets[count] = u16(offset)
    count += Int(challenger.challenges[winner])
  }

  // An item that met the namesake may be remembered to fail a test that's still there.
  if challenger.namesake is some(namesake) {
    span = @router.layout.span_of(namesake)
    for word in span.first_word()..span.end_word() {
      failed = @evidence.column(tile, word, winners.size)
      kept = challenger.kept_tests[word]
      for at in 0..replace(edit count, 0) {
        offset = offsets[at]
        offsets[count] = offset
        count += Int((winners[offset] < namesake) | (failed[offset] & kept == 0))
      }
    }
  }

  offsets.truncate(count)
  offsets
}
