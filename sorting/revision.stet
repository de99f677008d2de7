// Editing the rules. Whatever the edit, the new list of rules is the old one with a window of it
// replaced. The evidence before the window stays as it is, and that inside it is rebuilt from
// what's still true. After it, only the items that newly pass through it, or no longer do, are
// touched.

part of sieve

// The plan for replacing the rules.
pub type Revision {
  rules: List<Rule>,
  start: Size,    // Where the window starts, in both lists of rules.
  old_end: Size,  // Where it ends in the old one.
  window: List<Evidence>,
  captured: BitSet,  // The items that used to pass through the window, and are now won inside it.
  released: List<Release>,
}

// An item that used to be won inside the window, and its route down the rules after it.
type Release { slot: Size, failed_tests: List<u32> }

// What a revision does to the items.
pub data Effect { shifts: List<Shift> = [], rules_evaluated: Size = 0 }
pub data Shift { slot: Size, from: Text, to: Text }

pub fn Sieve.plan_revision(self, take rules: List<Rule>) -> (Revision, Effect) {
  start = shared_start(@rules, rules)
  kept = shared_end(@rules[start..], rules[start..])
  old_end = @rules.size - kept
  edited = rules[start..rules.size - kept]
  namesakes = @namesakes(edited, start, old_end)

  var window = List<Evidence>()
  for position, rule in edited { window.push(@inherited_evidence(rule, namesakes[position])) }

  var effect = Effect {}, passing = @reaching(start)
  for position, rule in edited {
    window[position].retain(passing)
    for slot in window[position].unsettled(passing) {
      effect.rules_evaluated += evaluate_onward(
        edit window[position..],
        edited[position..],
        slot,
        @items[slot].fields,
      )
    }

    @note_arrivals(rule, namesakes[position], window[position].won, edit effect.shifts)
    passing.remove_all(window[position].won)
  }

  used_to_pass = @reaching(old_end)
  captured = difference(used_to_pass, passing)
  released = @release(difference(passing, used_to_pass), old_end, edit effect)
  (Revision { rules, start, old_end, window, captured, released }, effect)
}

pub fn Sieve.revise(edit self, take revision: Revision) {
  Revision { rules, start, old_end, window, captured, released } = take revision
  var later = @evidence.split_off(old_end)
  for slot in captured.list() { forget(edit later, slot) }
  for release in released { record(edit later, release.slot, release.failed_tests) }

  @evidence.truncate(start)
  @evidence.append(window)
  @evidence.append(later)
  @readers = readers_of(rules)
  @rules = rules
}

// For each of the edited rules, the position of the old one in the window that has its name.
fn Sieve.namesakes(self, edited: [Rule], start: Size, old_end: Size) -> List<Size?> {
  var positions = Map<Text, Size>()
  for position in start..old_end { positions[@rules[position].name] = position }
  edited.map(rule => positions.get(rule.name))
}

fn Sieve.inherited_evidence(self, rule: Rule, namesake: Size?) -> Evidence {
  position = namesake else return Evidence.new(rule.tests.size)
  @evidence[position].carry_over(@rules[position].tests, rule.tests)
}

// Tries rules on an item until one matches it or already has a verdict, and returns how many it
// tried. Going on while the item is in the cache is far faster than coming back for each rule.
fn evaluate_onward(edit window: [Evidence], rules: [Rule], slot: Size, fields: Fields) -> Size {
  for position, rule in rules {
    if window[position].recall(slot) is not none { return position }
    verdict = rule.evaluate(fields)
    window[position].remember(slot, verdict)
    if verdict == :matched { return position + 1 }
  }

  rules.size
}

// Adds a shift for each item that a rule wins from another bucket.
fn Sieve.note_arrivals(self, rule: Rule, namesake: Size?, won: BitSet, edit shifts: List<Shift>) {
  var newcomers = copy won
  if namesake is some(position) and @rules[position].bucket == rule.bucket {
    newcomers.remove_all(@evidence[position].won)
  }

  for slot in newcomers.list() { @note_arrival(slot, rule.bucket, edit shifts) }
}

// Routes items down the rules from this position on, which they haven't met before.
fn Sieve.release(self, slots: BitSet, start: Size, edit effect: Effect) -> List<Release> {
  var released = List<Release>()
  for slot in slots.list() {
    route = @route(start, slot, @items[slot].fields, [])
    effect.rules_evaluated += route.rules_evaluated
    @note_arrival(slot, @bucket_at(start + route.failed_tests.size), edit effect.shifts)
    released.push(Release { slot, failed_tests: route.failed_tests })
  }

  released
}

// An item with a new winner hasn't moved if the old one had the same bucket.
fn Sieve.note_arrival(self, slot: Size, bucket: Str, edit shifts: List<Shift>) {
  from = @bucket_of(slot)
  if from != bucket { shifts.push(Shift { slot, from, to: bucket }) }
}

// How many rules the two lists have in common at their start.
fn shared_start(a: [Rule], b: [Rule]) -> Size {
  var count = 0
  while count < min(a.size, b.size) and a[count] == b[count] { count += 1 }
  count
}

fn shared_end(a: [Rule], b: [Rule]) -> Size {
  var count = 0
  while count < min(a.size, b.size) and a[a.size - 1 - count] == b[b.size - 1 - count] {
    count += 1
  }

  count
}

fn difference(slots: BitSet, excluded: BitSet) -> BitSet {
  var rest = copy slots
  rest.remove_all(excluded)
  rest
}
