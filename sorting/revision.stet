// Editing the rules. Whatever the edit, the new list of rules is the old one with a window of it
// replaced. The evidence before the window stays as it is, and that inside it is rebuilt from
// what's still true. After it, only the items that newly pass through it, or no longer do, are
// touched.

part of sieve

// The plan for replacing the rules.
pub type Revision {
  rules: List<Rule>,
  start: Size,    // Where the window starts, in both lists of rules.
  old_end: Size,  // Where it ends in the old one.
  window: List<Evidence>,
  captured: BitSet,  // The items that used to pass through the window, and are now won inside it.
  released: List<Release>,
}

// An item that used to be won inside the window, and its route down the rules after it.
type Release { slot: Size, failed_tests: List<u32> }

// What a revision does to the items.
pub data Effect { shifts: List<Shift> = [], rules_evaluated: Size = 0 }
pub data Shift { slot: Size, from: Text, to: Text }

pub fn Sieve.plan_revision(self, take rules: List<Rule>) -> (Revision, Effect) {
  start = shared_start(@rules, rules)
  kept = shared_end(@rules[start..], rules[start..])
  old_end = @rules.size - kept

  var old_positions = Map<Text, Size>()
  for position in start..old_end { old_positions[@rules[position].name] = position }

  var effect = Effect {}, window = List<Evidence>(), passing = @reaching(start)
  for rule in rules[start..rules.size - kept] {
    evidence = @sift(rule, old_positions.get(rule.name), passing, edit effect)
    passing.remove_all(evidence.won)
    window.push(evidence)
  }

  used_to_pass = @reaching(old_end)
  captured = difference(used_to_pass, passing)
  released = @release(difference(passing, used_to_pass), old_end, edit effect)
  (Revision { rules, start, old_end, window, captured, released }, effect)
}

pub fn Sieve.revise(edit self, take revision: Revision) {
  Revision { rules, start, old_end, window, captured, released } = take revision
  var later = @evidence.split_off(old_end)
  for slot in captured.list() { forget(edit later, slot) }
  for release in released { record(edit later, release.slot, release.failed_tests) }

  @evidence.truncate(start)
  @evidence.append(window)
  @evidence.append(later)
  @readers = readers_of(rules)
  @rules = rules
}

// Builds a rule's evidence for the items that reach it. If it takes the place of an old rule, it's
// evaluated only for the items that the old one's evidence doesn't settle.
fn Sieve.sift(
  self,
  rule: Rule,
  old_position: Size?,
  reaching: BitSet,
  edit effect: Effect,
) -> Evidence {
  var unsettled = copy reaching
  var evidence = match old_position {
    some(position) =>
      @evidence[position].carry_over(@rules[position].tests, rule.tests, edit unsettled)
    none => Evidence.new(rule.tests.size)
  }

  for slot in unsettled.list() {
    evidence.remember(slot, rule.evaluate(@items[slot].fields))
    effect.rules_evaluated += 1
  }

  var newcomers = copy evidence.won
  if old_position is some(position) and @rules[position].bucket == rule.bucket {
    newcomers.remove_all(@evidence[position].won)
  }

  for slot in newcomers.list() { @note_arrival(slot, rule.bucket, edit effect.shifts) }
  evidence
}

// Routes items down the rules from this position on, which they haven't met before.
fn Sieve.release(self, slots: BitSet, start: Size, edit effect: Effect) -> List<Release> {
  var released = List<Release>()
  for slot in slots.list() {
    route = @route(start, slot, @items[slot].fields, [])
    effect.rules_evaluated += route.rules_evaluated
    @note_arrival(slot, @bucket_at(start + route.failed_tests.size), edit effect.shifts)
    released.push(Release { slot, failed_tests: route.failed_tests })
  }

  released
}

// An item with a new winner hasn't moved if the old one had the same bucket.
fn Sieve.note_arrival(self, slot: Size, bucket: Str, edit shifts: List<Shift>) {
  from = @bucket_of(slot)
  if from != bucket { shifts.push(Shift { slot, from, to: bucket }) }
}

// How many rules the two lists have in common at their start.
fn shared_start(a: [Rule], b: [Rule]) -> Size {
  var count = 0
  while count < min(a.size, b.size) and a[count] == b[count] { count += 1 }
  count
}

fn shared_end(a: [Rule], b: [Rule]) -> Size {
  var count = 0
  while count < min(a.size, b.size) and a[a.size - 1 - count] == b[b.size - 1 - count] {
    count += 1
  }

  count
}

fn difference(slots: BitSet, excluded: BitSet) -> BitSet {
  var rest = copy slots
  rest.remove_all(excluded)
  rest
}
