// Editing the rules. Whatever the edit, the new list of rules is the old one with a window of it
// replaced. The evidence before the window stays as it is, and that inside it is rebuilt from
// what's still true. After it, only the items that newly pass through it, or no longer do, are
// touched.

part of sieve

// The plan for replacing the rules.
pub type Revision {
  pub readonly rules: List<Rule>,
  start: Size,    // Where the window starts, in both lists of rules.
  old_end: Size,  // Where it ends in the old one.
  window: List<Evidence>,
  captured: BitSet,  // The items that used to pass through the window, and are now won inside it.
  released: Routes,  // Those that used to be won inside it, and their ways down the later rules.
}

// The failed tests of a route, for each of some slots.
type Routes = Map<Size, List<u32>>

// What a revision does to the items.
pub data Effect { shifts: List<Shift> = [], rules_evaluated: Size = 0 }
pub data Shift { slot: Size, from: Text, to: Text }

pub fn Sieve.plan_revision(self, take rules: List<Rule>) -> (Revision, Effect) {
  claim result.0.rules == old rules and @can_revise(result.0)
  claim @lists_shifts(result.1.shifts, old rules)

  start = shared_start(@rules, rules)
  kept = shared_end(@rules[start..], rules[start..])
  old_end = @rules.size - kept
  new_end = rules.size - kept

  // An item can change its winner only if the old window or the new one wins it.
  proof windows_line_up(@rules, rules, start, old_end, new_end)

  var effect = Effect {}
  (window, passing) = @rebuild_window(rules, start, old_end, new_end, edit effect)
  used_to_pass = @reaching(old_end)
  captured = difference(used_to_pass, passing)
  released = @release(difference(passing, used_to_pass), rules, new_end, edit effect)
  (Revision { rules, start, old_end, window, captured, released }, effect)
}

pub fn Sieve.revise(edit self, take revision: Revision) {
  proved require @can_revise(revision)
  claim @rules == old revision.rules
    and @fallback == old @fallback
    and identical(@items, old @items)

  Revision { rules, start, old_end, window, captured, released } = take revision
  spec new_end = start + window.size
  proof windows_line_up(@rules, rules, start, old_end, new_end)

  var later = @evidence.split_off(old_end)
  forget_all(edit later, captured)
  record_all(edit later, released)
  prove every step in 0..later.size { is_evidence_for(later[step], rules, new_end + step, @items) }
  prove every position in 0..start {
    is_evidence_for(@evidence[position], rules, position, @items)
  }

  @evidence.truncate(start)
  @evidence.append(window)
  @evidence.append(later)
  @readers = readers_of(rules)
  @rules = rules
}

// Returns the evidence for the new rules in the window, and the items that pass through it.
fn Sieve.rebuild_window(
  self,
  rules: [Rule],
  start: Size,
  old_end: Size,
  new_end: Size,
  edit effect: Effect,
) -> (List<Evidence>, BitSet) {
  proved require differ_in_window(@rules, rules, start, old_end, new_end)
  proved require effect.shifts.is_empty()
  claim @lists_shifts_before(effect.shifts, rules, new_end)
  claim result.0.size == new_end - start
  claim every step in 0..result.0.size {
    is_evidence_for(result.0[step], rules, start + step, @items)
  }

  claim every slot: Size {
    result.1.has(slot) == (new_end <= depth(rules, @items, slot))
  }

  proof windows_line_up(@rules, rules, start, old_end, new_end)

  edited = rules[start..new_end]
  namesakes = @namesakes(edited, start, old_end)
  var window = List<Evidence>()
  for step, rule in edited {
    invariant window.size == step
    invariant every done in 0..step { is_true(window[done], edited[done], @items) }

    window.push(@inherited_evidence(rule, namesakes[step]))
  }

  var passing = @reaching(start)
  for step in 0..edited.size {
    invariant are_true(window, edited, @items)
    invariant @lists_shifts_before(effect.shifts, rules, start + step)
    invariant every done in 0..step { is_evidence_for(window[done], rules, start + done, @items) }
    invariant every slot: Size {
      passing.has(slot) == (start + step <= depth(rules, @items, slot))
    }

    effect.rules_evaluated += settle(edit window, edited, step, passing, @items)
    prove is_evidence_for(window[step], rules, start + step, @items)
    @note_arrivals(rules, start + step, namesakes[step], window[step].won, edit effect.shifts)
    passing.remove_all(window[step].won)
  }

  (window, passing)
}

// For each of the edited rules, the position of the old one in the window that has its name.
fn Sieve.namesakes(self, edited: [Rule], start: Size, old_end: Size) -> List<Size?> {
  var positions = Map<Text, Size>()
  for position in start..old_end { positions[@rules[position].name] = position }
  edited.map(rule => positions.get(rule.name))
}

fn Sieve.inherited_evidence(self, rule: Rule, namesake: Size?) -> Evidence {
  claim is_true(result, rule, @items)

  position = namesake else return Evidence.new(rule.tests.size)
  @evidence[position].carry_over(@rules[position].tests, rule.tests)
}

// Gives one of the rules a verdict on just the items that reach it, and returns how many
// evaluations that took.
fn settle(
  edit window: [Evidence],
  rules: [Rule],
  step: Size,
  reaching: BitSet,
  items: [Item],
) -> Size {
  proved require are_true(window, rules, items)
  claim are_true(window, rules, items)
  claim every done in 0..step { identical(window[done], (old window)[done]) }
  claim every slot: Size {
    (window[step].recall(slot) is not none) == reaching.has(slot)
  }

  window[step].retain(reaching)
  var evaluated = 0
  unsettled = window[step].unsettled(reaching)
  for at, slot in unsettled {
    invariant are_true(window, rules, items)
    invariant every done in 0..step { identical(window[done], (old window)[done]) }
    invariant every other: Size {
      if window[step].recall(other) is not none { reaching.has(other) }
    }

    invariant every other: Size {
      if reaching.has(other) and window[step].recall(other) is none { unsettled[at..].has(other) }
    }

    evaluated += evaluate_onward(edit window, rules, step, slot, items)
  }

  evaluated
}

// Tries rules on an item until one matches it or already has a verdict, and returns how many it
// tried. Going on while the item is in the cache is far faster than coming back for each rule.
fn evaluate_onward(
  edit window: [Evidence],
  rules: [Rule],
  first: Size,
  slot: Size,
  items: [Item],
) -> Size {
  proved require are_true(window, rules, items), first < rules.size
  claim are_true(window, rules, items), differ_only_at(old window, window, slot)
  claim every done in 0..first { identical(window[done], (old window)[done]) }
  claim window[first].recall(slot) is not none

  var step = first
  while step < rules.size and window[step].recall(slot) is none {
    verdict = rules[step].evaluate(items[slot].fields)
    window[step].remember(slot, verdict)
    step += 1
    if verdict == :matched { break }
  }

  step - first
}

// Adds a shift for each item that the rule at a position wins from another bucket.
fn Sieve.note_arrivals(
  self,
  rules: [Rule],
  position: Size,
  namesake: Size?,
  won: BitSet,
  edit shifts: List<Shift>,
) {
  proved require every slot: Size { won.has(slot) == (depth(rules, @items, slot) == position) }
  proved require @lists_shifts_before(shifts, rules, position)
  claim @lists_shifts_before(shifts, rules, position + 1)

  var newcomers = copy won
  if namesake is some(old_position) and @rules[old_position].bucket == rules[position].bucket {
    newcomers.remove_all(@evidence[old_position].won)
  }

  listed = newcomers.list()
  for at, slot in listed {
    invariant @are_true_shifts(shifts, rules)
    invariant every other: Size {
      has_shift(shifts, other)
        == (has_shift(old shifts, other) or @moves_under(rules, other) and listed[..at].has(other))
    }

    prove not listed[..at].has(slot)
    @note_arrival(slot, rules, position, edit shifts)
  }
}

// Routes items down the new rules from a position on, which they haven't met before.
fn Sieve.release(self, slots: BitSet, rules: [Rule], start: Size, edit effect: Effect) -> Routes {
  proved require every slot: Size {
    if slots.has(slot) { start <= depth(rules, @items, slot) }
  }

  proved require @lists_shifts_before(effect.shifts, rules, start)
  claim @are_true_shifts(effect.shifts, rules)
  claim every slot: Size {
    has_shift(effect.shifts, slot)
      == (has_shift(old effect.shifts, slot) or @moves_under(rules, slot) and slots.has(slot))
  }

  claim every slot: Size { result.has(slot) == slots.has(slot) }
  claim are_routes(result, rules, start, @items)

  var routes: Routes = Map()
  listed = slots.list()
  for at, slot in listed {
    invariant every other: Size { routes.has(other) == listed[..at].has(other) }
    invariant every other: Size {
      has_shift(effect.shifts, other)
        == (has_shift(old effect.shifts, other)
          or @moves_under(rules, other) and listed[..at].has(other))
    }

    prove not listed[..at].has(slot)
    route = fresh_route(rules, start, @items[slot].fields)
    effect.rules_evaluated += route.rules_evaluated
    @note_arrival(slot, rules, start + route.failed_tests.size, edit effect.shifts)
    routes[slot] = route.failed_tests
  }

  routes
}

// An item with a new winner hasn't moved if the old one had the same bucket.
fn Sieve.note_arrival(self, slot: Size, rules: [Rule], winner: Size, edit shifts: List<Shift>) {
  proved require winner == depth(rules, @items, slot)
  proved require @are_true_shifts(shifts, rules), not has_shift(shifts, slot)
  claim @are_true_shifts(shifts, rules)
  claim every other: Size {
    has_shift(shifts, other)
      == (has_shift(old shifts, other) or other == slot and @moves_under(rules, slot))
  }

  from = @bucket_of(slot)
  to = bucket_at(rules, winner, @fallback)
  if from != to { shifts.push(Shift { slot, from, to }) }
}

fn forget_all(edit evidence: [Evidence], slots: BitSet) {
  proved require every slot: Size { has_no_gaps(evidence, 0, slot) }
  claim every position in 0..evidence.size {
    every slot: Size {
      evidence[position].recall(slot)
        == if slots.has(slot) { none } else { (old evidence)[position].recall(slot) }
    }
  }

  listed = slots.list()
  for at, slot in listed {
    invariant every position in 0..evidence.size {
      every other: Size {
        evidence[position].recall(other)
          == if listed[..at].has(other) { none } else { (old evidence)[position].recall(other) }
      }
    }

    forget(edit evidence, 0, slot)
  }
}

fn record_all(edit evidence: [Evidence], routes: Routes) {
  proved require every slot: Size { has_no_gaps(evidence, 0, slot) }
  claim every position in 0..evidence.size {
    every slot: Size {
      evidence[position].recall(slot)
        == if routes.get(slot) is some(route) {
          verdict_at(route, position)
        } else {
          (old evidence)[position].recall(slot)
        }
    }
  }

  for slot, failed_tests in routes {
    invariant every position in 0..evidence.size {
      every other: Size {
        evidence[position].recall(other)
          == if routes.get(other) is some(route) and not _rest.has(other) {
            verdict_at(route, position)
          } else {
            (old evidence)[position].recall(other)
          }
      }
    }

    record(edit evidence, slot, failed_tests)
  }
}

// How many rules the two lists have in common at their start.
fn shared_start(a: [Rule], b: [Rule]) -> Size {
  claim result <= min(a.size, b.size)
  claim every position in 0..result { a[position] == b[position] }

  var count = 0
  while count < min(a.size, b.size) and a[count] == b[count] { count += 1 }
  count
}

fn shared_end(a: [Rule], b: [Rule]) -> Size {
  claim result <= min(a.size, b.size)
  claim a[a.size - result..] == b[b.size - result..]

  var count = 0
  while count < min(a.size, b.size) and a[a.size - 1 - count] == b[b.size - 1 - count] {
    count += 1
  }

  count
}

fn difference(slots: BitSet, excluded: BitSet) -> BitSet {
  var rest = copy slots
  rest.remove_all(excluded)
  rest
}
