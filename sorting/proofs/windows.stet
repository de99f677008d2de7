// Why the root of the tree has just the clocks that every slot's window has.

part of windows

// Whether every window of a level has a clock.
spec fn all_have(levels: [List<Window>], level: Int, clock: Int) -> Bool {
  0 <= level < levels.size and every window in levels[level] { window.has(clock) }
}

proof fn levels_agree(levels: [List<Window>], level: Int, clock: Int) {
  require is_tree(levels), 0 <= level < levels.size, Int.min_value() <= clock <= Int.max_value()
  decreases level
  claim all_have(levels, level, clock) == all_have(levels, 0, clock)

  if level > 0 { levels_agree(levels, level - 1, clock) }
}

proof fn root_is_shared(levels: [List<Window>], clock: Int) {
  require is_tree(levels), Int.min_value() <= clock <= Int.max_value()
  claim levels.is_empty()
    or node(levels, levels.size - 1, 0).has(clock) == all_have(levels, 0, clock)

  if levels.size > 0 { levels_agree(levels, levels.size - 1, clock) }
}
