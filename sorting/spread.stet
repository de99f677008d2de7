// Does the same work for each of some items, on one core or on all of them.

import parallel

// Fewer than this aren't worth waking the other cores for.
const min_parallel_items = 1000

// Returns `work(0)` to `work(count - 1)`.
//
// An importer's release proves the package's claims again, and can't prove a `proved require` about
// each item through `map`. So this takes positions in place of a list, and has a loop of its own.
pub inline fn spread<T: Owned>(count: Size, work: pure fn(Int) -> T) -> List<T> {
  if count >= min_parallel_items { return parallel.filled_by(count, work) }

  var results = List<T>()
  results.reserve(count)
  for at in 0..count { results.push(work(at)) }

  results
}
