test "the tree finds what a search of every slot would" (edits: List<(u8, Window?)>, clock: Int) {
  var windows = Windows.new(), plain = List.filled(256, any_time)
  for (slot, given) in edits {
    plain[slot] = given else any_time
    windows.set(slot, plain[slot])
  }

  slots = List.filled_by(plain.size, slot => slot)
  expect slots.map(slot => windows.get(slot)) == plain
  expect windows.lacking(clock) == slots.filter(slot => not plain[slot].has(clock))
  expect windows.shared().earliest == plain.map(window => window.earliest).max()
  expect windows.shared().latest == plain.map(window => window.latest).min()
}

test "the shared window opens up again when the narrowest does" {
  var windows = Windows.new()
  for slot in 0..100 { windows.set(slot, Window { earliest: -slot, latest: slot }) }
  for slot in 0..100 {
    expect windows.shared() == Window { earliest: -slot, latest: slot }
    expect windows.lacking(slot + 1) == [slot] and windows.lacking(-slot - 1) == [slot]
    windows.set(slot, any_time)
  }
}

test "slots that have any time take no memory" {
  var windows = Windows.new()
  windows.set(1_000_000, any_time)
  expect windows.levels.is_empty() and windows.shared() == any_time
}
