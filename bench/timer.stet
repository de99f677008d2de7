// The timer that the benchmarks share.

import buckets { Refusal }

pub data WrongAnswer { label: Text }
pub data TooSlow { label: Text, ms: Int, limit_ms: Int }

pub fn time_of<E>(work: fn() fails E) -> Duration fails E {
  start = Clock.monotonic()
  work()
  Clock.monotonic() - start
}

pub fn report(label: Str, elapsed: Duration, detail: Str = "") {
  Console.print("{label.pad_end(56)}{"{elapsed}".pad_start(12)}{detail}")
}

// Times and reports some work, which returns whether its answers were right. It fails if they
// weren't, or if the work reached its limit.
pub fn time_within(
  label: Str,
  limit: Duration,
  work: fn() -> Bool fails Refusal,
) -> ignorable Duration {
  var is_right = false
  elapsed = time_of(() => { is_right = work() })
  if not is_right { fail WrongAnswer { label } }
  report(label, elapsed)
  if elapsed >= limit {
    fail TooSlow { label, ms: elapsed.ms(), limit_ms: limit.ms() }
  }

  elapsed
}
