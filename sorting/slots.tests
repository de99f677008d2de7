test "a set of slots follows a plain one" (steps: List<(u16, Bool)>) {
  var members = Members.new(), model = Set<Size>()
  for (number, is_near) in steps {
    slot = if is_near { Int(number) % 70 } else { Int(number) }
    if model.add(slot) {
      members.add(slot)
    } else {
      model.swap_remove(slot)
      members.remove(slot)
    }
  }

  slots = model.keys().sorted()
  expect members.count == slots.size
  expect set_bits(members.words, Span { from: 3, to: 66 }) == slots.filter(slot => 3 <= slot < 66)
  expect List.filled_by(5, batch => slots_in_batch([members.words[..]], batch)).flatten() == slots
}
