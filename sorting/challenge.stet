// Tries one rule on many items of a tile, a test at a time. An item is named by its offset in the
// tile. The loops avoid branches, and fetch what they'll need from memory a whole batch ahead.

import ./matching { Rule, Test, Value }
import ./store { Store, code_of, prefetch_value, uncommon, value_in }

internal type Challenge { trials: List<Trial> }

// A test, and its answer for each code of its field's column.
type Trial { test: Test, column: Size?, answers: List<u8> }

const failing: u8 = 0
const passing: u8 = 1
const undecided: u8 = 2

internal fn Challenge.new(rule: Rule, store: Store) -> Challenge {
  Challenge { trials: rule.tests.map(test => Trial.new(test, store)) }
}

fn Trial.new(test: Test, store: Store) -> Trial {
  at = store.column_of(test.field) else return Trial { test, column: none, answers: [] }
  column = store.columns[at]
  answers = List.filled_by(column.code_count(), code => {
    if code == uncommon { undecided } else { answer(test.passes_value(column.value_of(code))) }
  })

  Trial { test, column: at, answers }
}

fn answer(passes: Bool) -> u8 {
  if passes { passing } else { failing }
}

// Leaves the items that match the rule, and returns those for which each test is the first to fail.
internal fn Challenge.run(
  self,
  store: Store,
  start: Size,
  edit offsets: List<u16>,
) -> List<List<u16>> {
  @trials.map(trial => split_off_failing(edit offsets, trial.answers_for(store, start, offsets)))
}

fn Trial.answers_for(self, store: Store, start: Size, offsets: [u16]) -> List<u8> {
  column =
    @column else return offsets.map(offset => answer(@test.passes(store.items[start + offset])))

  cells = store.columns[column].cells[start..]
  items = store.items[start..]
  var answers = List.filled(offsets.size, failing), seen: u8 = 0
  for at, offset in offsets {
    answers[at] = @answers[code_of(cells[offset])]
    seen |= answers[at]
  }

  if seen & undecided == 0 { return answers }

  var values = List<(Size, read Value)>()
  values.reserve(offsets.size)
  for at, offset in offsets {
    if answers[at] == undecided
        and value_in(items[offset], cells[offset], @test.field) is some(value) {
      values.push((at, value))
    }
  }

  for (_, value) in values { prefetch_value(value) }
  for (_, value) in values {
    if value is :tags(tags) {
      for tag in tags { tag.bytes.prefetch(0) }
    }
  }

  for (at, value) in values { answers[at] = answer(@test.passes_value(value)) }
  answers
}

fn split_off_failing(edit offsets: List<u16>, answers: [u8]) -> List<u16> {
  var failed = List.filled(offsets.size, u16(0)), kept: Size = 0
  for at, result in answers {
    offset = offsets[at]
    offsets[kept] = offset
    failed[at - kept] = offset
    kept += result
  }

  failed.truncate(offsets.size - kept)
  offsets.truncate(kept)
  failed
}
