// For each slot, the clocks at which its evidence is true. They're kept in a tree, so the slots
// that a clock overturns are found without visiting the others.

part proofs/windows

import ./slots { is_ascending }

// Some neighboring clocks, including both ends.
internal data Window { earliest: Int, latest: Int }

internal const any_time = Window { earliest: Int.min_value(), latest: Int.max_value() }

internal fn Window.has(self, clock: Int) -> Bool { @earliest <= clock <= @latest }

internal fn Window.overlap(self, other: Window) -> Window {
  Window { earliest: max(@earliest, other.earliest), latest: min(@latest, other.latest) }
}

// The first level has the slots' own windows, and each later one has the overlaps of its pairs. A
// slot that's beyond the tree has any time, so a sorter with no test of age has no tree.
internal type Windows { levels: List<List<Window>> = [] }
  claim is_tree(@levels)

spec fn is_tree(levels: [List<Window>]) -> Bool {
  has_shape(levels) and every level in 1..levels.size {
    every index in 0..levels[level].size { is_overlap(levels, level, index) }
  }
}

spec fn has_shape(levels: [List<Window>]) -> Bool {
  every level, nodes in levels {
    nodes.size >= 1
      and nodes.size == if level + 1 < levels.size { 2 * levels[level + 1].size } else { 1 }
  }
}

spec fn node(levels: [List<Window>], level: Int, index: Int) -> Window {
  if 0 <= level < levels.size and 0 <= index < levels[level].size {
    levels[level][index]
  } else {
    any_time
  }
}

spec fn is_overlap(levels: [List<Window>], level: Int, index: Int) -> Bool {
  node(levels, level, index)
    == node(levels, level - 1, 2 * index).overlap(node(levels, level - 1, 2 * index + 1))
}

internal spec fn Windows.at(self, slot: Int) -> Window { node(@levels, 0, slot) }

internal fn Windows.new() -> Windows {
  claim every slot: Int { result.at(slot) == any_time }

  Windows {}
}

internal fn Windows.get(self, slot: Size) -> Window {
  claim result == @at(slot)

  @levels.first()?.get(slot) else any_time
}

internal fn Windows.set(edit self, slot: Size, window: Window) {
  claim terminates
  claim every other: Int {
    @at(other) == if other == slot { window } else { (old self).at(other) }
  }

  if @get(slot) == window { return }

  if @levels.is_empty() { @levels.push([any_time]) }
  while slot >= @levels[0].size {
    decreases slot + 1 - @levels[0].size

    double(edit @levels)
  }

  set_leaf(edit @levels, slot, window)
}

// Makes the tree the left half of a new one.
fn double(edit levels: List<List<Window>>) {
  proved require is_tree(levels) and levels.size > 0
  claim is_tree(levels) and levels.size > 0 and levels[0].size == 2 * (old levels)[0].size
  claim every slot: Int { node(levels, 0, slot) == node(old levels, 0, slot) }

  root = levels[levels.size - 1][0]
  for level in 0..levels.size { levels[level].grow_by(levels[level].size, any_time) }

  levels.push([root])
}

fn set_leaf(edit levels: [List<Window>], slot: Size, window: Window) {
  proved require is_tree(levels) and levels.size > 0 and slot < levels[0].size
  claim is_tree(levels)
  claim every other: Int {
    node(levels, 0, other) == if other == slot { window } else { node(old levels, 0, other) }
  }

  levels[0][slot] = window
  var index = slot
  for level in 1..levels.size {
    invariant has_shape(levels)
      and levels.size == old levels.size
      and 0 <= index < levels[level - 1].size
    invariant levels[0] == (old levels)[0].with_item_at(slot, window)

    // Only the node above the last that was written may be out of date.
    invariant every at in 1..levels.size {
      every other in 0..levels[at].size {
        at == level and other == index / 2 or is_overlap(levels, at, other)
      }
    }

    index /= 2
    overlap = levels[level - 1][2 * index].overlap(levels[level - 1][2 * index + 1])
    if levels[level][index] == overlap { return }
    levels[level][index] = overlap
  }
}

// The clocks that are in every slot's window.
internal fn Windows.shared(self) -> Window {
  claim every clock: Int {
    result.has(clock) == every slot: Size { @at(slot).has(clock) }
  } by {
    root_is_shared(@levels, clock)
  }

  top = @levels.last() else return any_time
  top[0]
}

// The slots whose windows lack a clock.
internal fn Windows.lacking(self, clock: Int) -> List<Size> {
  claim is_ascending(result)
  claim every slot: Size { result.has(slot) != @at(slot).has(clock) }

  if @shared().has(clock) { return [] }

  var found: List<Size> = [0]
  for level in reverse 0..@levels.size - 1 {
    invariant every index: Size { found.has(index) != node(@levels, level, index).has(clock) }

    found = children_lacking(@levels[level], found, clock)
  }

  found
}

fn children_lacking(nodes: [Window], parents: [Size], clock: Int) -> List<Size> {
  proved require is_ascending(parents) and every parent in parents { 2 * parent + 1 < nodes.size }
  claim is_ascending(result)
  claim every index: Size {
    result.has(index)
      == (index < nodes.size and parents.has(index / 2) and not nodes[index].has(clock))
  }

  var children = List<Size>()
  for parent in parents {
    if not nodes[2 * parent].has(clock) { children.push(2 * parent) }
    if not nodes[2 * parent + 1].has(clock) { children.push(2 * parent + 1) }
  }

  children
}
