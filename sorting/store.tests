type Slot = Int where 0 <= it < 3
type Name = Int where 0 <= it < 45

type Step =
  | put(Slot, List<(Name, Value)>)
  | set(Slot, Name, Value)
  | clear(Slot, Name)
  | remove(Slot)

fn Store.set_plainly(edit self, slot: Size, name: Str, value: Value) -> Bool {
  @set(slot, name, value, @coded(name, value))
}

// Whether each cell leads to its value, and has that value's code if it has a common one.
fn Store.has_true_cells(self) -> Bool {
  if @names.size != @columns.size { return false }

  for at, column in @columns {
    if column.cells.size != @items.size { return false }
    for slot, cell in column.cells {
      value = @items[slot].get(@names.key_at(at))
      if value_in(@items[slot], cell, @names.key_at(at)) != value { return false }
      if code_of(cell) != uncommon and column.value_of(code_of(cell)) != value { return false }
    }
  }

  true
}

fn expect_agreement(store: Store, model: [Fields]) {
  expect store.items.map(fields => fields.entry_list()) == model.map(fields => fields.entry_list())
  expect store.has_true_cells()
}

test "the cells follow the items' edits" (steps: List<Step>) {
  first: Fields = Map.of_pairs(List.filled_by(each(1, 40), name => ("{name}", :number(0))))
  var store = Store.new(), model = List.filled(3, first)
  for fields in model { store.push(fields) }
  for step in steps {
    match step {
      :put(slot, pairs) => {
        model[slot] = Map.of(pairs, ((name, value)) => ("{name}", value))
        store.replace(slot, model[slot])
      }
      :set(slot, name, value) => expect store.set_plainly(slot, "{name}", value)
        == (model[slot].put("{name}", value) != value)
      :clear(slot, name) =>
        expect store.clear(slot, "{name}") == (model[slot].swap_remove("{name}") is not none)
      :remove(slot) => {
        store.swap_remove(slot)
        store.push(first)
        model.swap_remove(slot)
        model.push(first)
      }
    }

    expect_agreement(store, model)
  }
}

test "a value is still known to be unchanged once the field has had too many to give them codes" {
  var store = Store.new()
  for number in 0..max_common_values + 5 { store.push(Map.of_pairs([("n", :number(number))])) }
  slot = each(0, max_common_values + 1)
  expect not store.set_plainly(slot, "n", :number(slot))
    and store.set_plainly(slot, "n", :number(7))
  expect not store.set_plainly(slot, "n", :number(7))
  expect store.has_true_cells()
}
