// Finds the items that an edit of the rules could affect, from their evidence alone.
//
// An item is settled if its winner has an heir with the same bucket, and it's known to fail every
// rule before that, except perhaps for the challenger (challenger.stet).

part of sieve

type Survey {
  unsettled: List<u64>,   // A bit for each slot.
  called_up: List<Bool>,  // Whether the items of each old winner have to meet the challenger.
  challenger: Challenger?,
  challenger_bits: Span,  // It's empty if there is no challenger.
}

fn Sieve.survey(self, next: Successor) -> Survey {
  proved require @precedes(next)
  claim @has_surveyed(next, result)

  rejects_from = @rejects_from(next)
  chosen = choose_challenger(next.rules, rejects_from)
  first_settled = first_settled_for(rejects_from, chosen)

  var unsettled = List<u64>(), called_up = List.filled(@pinned() + 1, false)
  spec var settled = List<Bool>()
  for winner, members in @winners.won {
    invariant called_up.size == @pinned() + 1 and settled.size == winner
    invariant every other, is_called_up in called_up {
      if settled.get(other) == true {
        @settles_winner(next, chosen, is_called_up, other)
      } else {
        not is_called_up
      }
    }

    invariant every slot: Int {
      is_set(unsettled, slot)
        == (0 <= slot < @items().size and settled.get(@winner_at(slot)) == false)
    }

    if next.lineage.heirs[winner] is some(heir)
        and winner >= first_settled[heir]
        and @bucket_at(winner) == bucket_among(next.rules, heir, @fallback) {
      called_up[winner] =
        chosen is some(position) and position < heir and winner < rejects_from[position]
      spec settled = settled + [true]
    } else {
      add_slots(edit unsettled, members.words)
      spec settled = settled + [false]
    }
  }

  position = chosen else return Survey {
    unsettled,
    called_up,
    challenger: none,
    challenger_bits: Span { from: 0, to: 0 },
  }

  Survey {
    unsettled,
    called_up,
    challenger: @new_challenger(next, position),
    challenger_bits: next.router.layout.span_of(position),
  }
}

// For each new rule, the first old winner whose items are all known to fail it. The fallback's
// comes last.
fn Sieve.rejects_from(self, next: Successor) -> List<Size> {
  proved require @precedes(next)
  claim result.size == next.rules.size + 1
  claim every position in 0..next.rules.size {
    every winner in result[position]..@pinned() {
      next.lineage.always_rejects(@router.layout, next.router.layout, position, winner)
    }
  }

  var firsts = List.filled(next.rules.size + 1, @pinned())
  for position, rule in next.rules {
    if next.lineage.namesakes[position] is some(namesake) and has_all(rule, @rules[namesake]) {
      firsts[position] = namesake + 1
    }
  }

  firsts
}

// For each new position, the same for all of the rules before it but the challenger.
fn first_settled_for(rejects_from: [Size], chosen: Size?) -> List<Size> {
  claim result.size == rejects_from.size + 1
  claim every position, first in result {
    every earlier in 0..position { earlier == chosen or rejects_from[earlier] <= first }
  }

  var firsts: List<Size> = [0]
  for done, own in rejects_from {
    firsts.push(if done == chosen { firsts[done] } else { max(firsts[done], own) })
  }

  firsts
}
