// What a test expects of a change: its outcome, or its refusal.

import buckets { Change, Move, Outcome, Refusal, Sorter }

pub fn moved(key: Str, from: Str?, to: Str?) -> Move<Text> { Move { key, from, to } }

pub fn outcome(take moves: List<Move<Text>>, evaluated: Size) -> Outcome<Text> {
  Outcome { moves, rules_evaluated: evaluated }
}

pub fn by_key(given: Outcome<Text>) -> Outcome<Text> {
  Outcome { ..given, moves: given.moves.sorted_by(move => move.key[..]) }
}

// Whether a change and its preview are both refused for this reason, and change nothing.
pub fn is_refused<K: Key + Copy + Owned>(
  edit sorter: Sorter<K>,
  change: Change<K>,
  refusal: Refusal,
) -> Bool {
  before = copy sorter
  var refusals = List<Refusal>()
  _ = sorter.preview(change) catch e { refusals.push(e) }
  _ = sorter.apply(change) catch e { refusals.push(e) }
  refusals == [refusal, refusal]
    and sorter.rules() == before.rules()
    and sorter.counts() == before.counts()
    and sorter.wake_time() == before.wake_time()
    and before.all_keys().all(key => sorter.explain(key) == before.explain(key))
}
