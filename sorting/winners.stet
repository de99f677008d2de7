// Each item's winner, and the items of each winner.

import ./plan { Shift, are_between, has_slot, tile_size }
import ./slots { Members }

// The winner after the last of `won` stands for a pin, and has no index.
internal type Winners { internal readonly by_slot: List<u32>, internal readonly won: List<Members> }
  claim 1 <= @won.size <= u32.max_value() and every winner in @by_slot { winner <= @won.size }
  claim is_index(@won, @by_slot)

spec fn is_index(won: [Members], by_slot: [u32]) -> Bool {
  every winner, members in won {
    every slot: Int {
      members.has(slot) == (0 <= slot < by_slot.size and by_slot[slot] == winner)
    }
  }
}

// The count is of the rules and the fallback.
internal fn Winners.new(count: Size) -> Winners {
  proved require 1 <= count <= u32.max_value()
  claim result.by_slot.is_empty() and result.won.size == count

  Winners { by_slot: [], won: List.filled(count, Members.new()) }
}

internal fn Winners.pinned(self) -> Size { @won.size }

// Adds a slot, which starts with no winner, as a pinned one has.
internal fn Winners.push(edit self) {
  claim @won.size == old @won.size and @by_slot == old @by_slot + [u32(@won.size)]

  @by_slot.push(u32(@pinned()))
}

internal fn Winners.set(edit self, slot: Size, winner: Size) {
  proved require slot < @by_slot.size and winner <= @pinned()
  claim @won.size == old @won.size and @by_slot == (old @by_slot).with_item_at(slot, u32(winner))

  from = @by_slot[slot]
  if from == winner { return }

  if from != @won.size { @won[from].remove(slot) }
  if winner != @won.size { @won[winner].add(slot) }
  @by_slot[slot] = u32(winner)
}

internal fn Winners.swap_remove(edit self, slot: Size) {
  proved require slot < @by_slot.size
  claim @won.size == old @won.size and @by_slot == (old @by_slot).swap_removed(slot)

  last = @by_slot.size - 1
  @set(slot, @by_slot[last])
  @set(last, @pinned())
  @by_slot.pop()
}

// Whether each winner has at most one heir among a number of others, and no two have the same.
internal spec fn are_heirs(heirs: [Size?], count: Int) -> Bool {
  every winner, listed in heirs {
    if listed is some(heir) {
      heir < count and every other in 0..winner { heirs[other] != heir }
    }
  }
}

// Whether each shifted item has its new winner, and each of the others its old one's heir.
internal spec fn Winners.follow(self, before: Winners, shifts: [Shift], heirs: [Size?]) -> Bool {
  @by_slot.size == before.by_slot.size
    and heirs.size == before.won.size
    and (every shift in shifts {
      shift.slot < @by_slot.size and @by_slot[shift.slot] == shift.to
    })
    and every slot, winner in before.by_slot {
      has_slot(shifts, slot)
        or if winner == heirs.size {
          @by_slot[slot] == @won.size
        } else {
          heirs[winner] == Int(@by_slot[slot])
        }
    }
}

// The count is of the new rules and the fallback.
internal fn Winners.revise(edit self, shifts: [Shift], heirs: [Size?], count: Size) {
  proved require 1 <= count <= u32.max_value()
    and heirs.size == @won.size
    and are_heirs(heirs, count)
  proved require are_between(shifts, 0, @by_slot.size)
    and every shift in shifts { shift.to < count }
  proved require every slot, winner in @by_slot {
    has_slot(shifts, slot) or winner == @pinned() or heirs[winner] is not none
  }

  claim @won.size == count and @follow(old self, shifts, heirs)

  for done, shift in shifts {
    invariant every at in 0..done { @by_slot[shifts[at].slot] == heirs.size }
    invariant every slot, winner in @by_slot {
      has_slot(shifts, slot) or winner == (old @by_slot)[slot]
    }

    @set(shift.slot, @pinned())
  }

  @renumber(heirs, count)
  for done, shift in shifts {
    invariant every at in 0..done { @by_slot[shifts[at].slot] == shifts[at].to }

    @set(shift.slot, shift.to)
  }
}

// Gives each winner's items to its heir. One that has no heir must have no items.
fn Winners.renumber(edit self, heirs: [Size?], count: Size) {
  require 1 <= count <= u32.max_value()
  proved require heirs.size == @won.size and are_heirs(heirs, count)
  proved require every winner in @by_slot { winner == @pinned() or heirs[winner] is not none }
  claim @won.size == count and @by_slot.size == old @by_slot.size
  claim every slot, winner in old @by_slot {
    if winner == heirs.size {
      @by_slot[slot] == count
    } else {
      heirs[winner] == Int(@by_slot[slot])
    }
  }

  @won = inherit(edit @won, heirs, count)
  look_up(edit @by_slot, table_of(heirs, count))
}

fn table_of(heirs: [Size?], pinned: Size) -> List<u32> {
  require pinned <= u32.max_value()
  proved require are_heirs(heirs, pinned)
  claim result.size == heirs.size + 1 and result[heirs.size] == pinned
  claim every winner, heir in heirs { result[winner] == (heir else pinned) }

  var table = List.filled(heirs.size + 1, u32(pinned))
  for winner, heir in heirs {
    if heir is some(position) { table[winner] = u32(position) }
  }

  table
}

fn inherit(edit won: [Members], heirs: [Size?], count: Size) -> List<Members> {
  proved require heirs.size == won.size and are_heirs(heirs, count)
  claim result.size == count and have_inherited(result, old won, heirs, heirs.size)

  var inherited = List.filled(count, Members.new())
  for winner, heir in heirs {
    invariant inherited.size == count and have_inherited(inherited, old won, heirs, winner)
    invariant every later in winner..won.size { identical(won[later], (old won)[later]) }

    if heir is some(position) { swap(edit inherited[position], edit won[winner]) }
  }

  inherited
}

spec fn have_inherited(after: [Members], before: [Members], heirs: [Size?], done: Int) -> Bool {
  done <= heirs.size
    and done <= before.size
    and (every winner in 0..done {
      if heirs[winner] is some(heir) {
        heir < after.size and identical(after[heir], before[winner])
      }
    })
    and every heir, members in after {
      members.words.is_empty() or any winner in 0..done { heirs[winner] == heir }
    }
}

fn look_up(edit numbers: [u32], table: [u32]) {
  proved require every number in numbers { number < table.size }
  claim every at, number in numbers { number == table[(old numbers)[at]] }

  numbers.parallel_chunks(64 * tile_size, (start, edit chunk) => {
    invariant every at in start..numbers.size { numbers[at] == (old numbers)[at] }
    invariant every at in 0..min(start, numbers.size) { numbers[at] == table[(old numbers)[at]] }

    for done in 0..chunk.size {
      invariant every at in done..chunk.size { chunk[at] == (old numbers)[start + at] }
      invariant every at in 0..done { chunk[at] == table[(old numbers)[start + at]] }

      chunk[done] = table[chunk[done]]
    }
  })
}
