type Slot = Int where 0 <= it < 70
type Position = Int where 0 <= it < 3
type Step = win(Slot) | lose(Slot, Position) | forget(Slot)

test "it recalls the latest verdict on each slot" (steps: List<Step>) {
  var evidence = Evidence.new(3), model = Map<Int, Verdict>()
  for step in steps {
    match step {
      :win(slot) => {
        evidence.remember(slot, :matched)
        model[slot] = :matched
      }
      :lose(slot, position) => {
        evidence.remember(slot, :failed(position))
        model[slot] = :failed(position)
      }
      :forget(slot) => expect evidence.forget(slot) == (model.swap_remove(slot) is not none)
    }
  }

  for slot in 0..70 {
    expect evidence.recall(slot) == model.get(slot)
    expect evidence.rejected().has(slot) == evidence.has_rejected(slot)
    expect evidence.has_rejected(slot) == (model.get(slot) is some(:failed(_)))
  }
}
