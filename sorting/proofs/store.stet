// What it means for the cells to agree with the items, and why edits keep that true.

part of store

spec fn listed_code(
  texts: Map<Text, Size>,
  numbers: Map<Int, Size>,
  flags: [Size?; 2],
  tags: Map<List<Text>, Size>,
  value: Value,
) -> Size? {
  match value {
    :text(text) => texts.get(text)
    :number(number) => numbers.get(number)
    :flag(flag) => flags[Int(flag)]
    :tags(listed) => tags.get(listed)
  }
}

// The value that a code stands for, if it's a common value's.
internal spec fn Column.meaning_of(self, code: Int) -> Value? { @common.get(code - first_common) }

internal spec fn Column.is_code_of(self, code: Int, found: Value?) -> Bool {
  0 <= code < first_common + @common.size
    and if code == uncommon { found is not none } else { @meaning_of(code) == found }
}

// Whether `value_in` finds a field by a cell.
internal spec fn leads_to(cell: Cell, fields: Fields, name: Str) -> Bool {
  if code_of(cell) == missing { return not fields.has(name) }
  position_of(cell) == far_position or fields.position(name) == position_of(cell)
}

internal spec fn Column.describes(self, slot: Int, fields: Fields, name: Str) -> Bool {
  0 <= slot < @cells.size
    and leads_to(@cells[slot], fields, name)
    and @is_code_of(code_of(@cells[slot]), fields.get(name))
}

spec fn Store.has_shape(self) -> Bool {
  @names.size == @columns.size
    and @names.size <= max_columns
    and every column in @columns { column.cells.size == @items.size }
}

// Whether a name has a column, or else there is no room for one.
spec fn Store.has_seen(self, name: Str) -> Bool { @names.size == max_columns or @names.has(name) }

spec fn Store.is_sound_at(self, slot: Int) -> Bool {
  0 <= slot < @items.size
    and @names.size == @columns.size
    and (every name: Text { not @items[slot].has(name) or @has_seen(name) })
    and every at, column in @columns { column.describes(slot, @items[slot], @names.key_at(at)) }
}

// Whether each cell leads to its value, and has that value's code if it has a common one.
internal spec fn Store.is_sound(self) -> Bool {
  opaque

  @has_shape() and every slot in 0..@items.size { @is_sound_at(slot) }
}

spec fn Store.is_sound_but_for(self, slot: Int) -> Bool {
  @has_shape()
    and 0 <= slot < @items.size
    and every other in 0..@items.size { other == slot or @is_sound_at(other) }
}

// Whether a slot has cells for the first few of some fields, and for no others.
spec fn Store.has_filled(self, slot: Int, fields: Fields, count: Int) -> Bool {
  @names.size == @columns.size
    and (every name: Text {
      if fields.position(name) is some(at) and at < count { @has_seen(name) }
    })
    and every at, column in @columns {
      if fields.position(@names.key_at(at)) is some(position) and position < count {
        column.describes(slot, fields, @names.key_at(at))
      } else {
        column.cells.get(slot) == u16(missing)
      }
    }
}

internal spec fn Store.is_column_of(self, column: Int, name: Str) -> Bool {
  0 <= column < @columns.size and column < @names.size and @names.key_at(column) == name
}

internal spec fn Store.is_coded(self, name: Str, value: Value, coded: Coded?) -> Bool {
  known = coded else return true
  @is_column_of(known.column, name) and @columns[known.column].is_code_of(known.code, value)
}

// Whether the columns and the codes that there were still mean the same.
internal spec fn Store.extends(self, before: Store) -> Bool {
  before.columns.size <= @columns.size
    and before.names.size <= @names.size
    and (every at in 0..before.names.size { @names.key_at(at) == before.names.key_at(at) })
    and every at, column in before.columns {
      column.common.size <= @columns[at].common.size
        and every code, value in column.common { @columns[at].common[code] == value }
    }
}

// Whether there are only new codes, and new columns that no item has a field for.
spec fn Store.only_gains(self, before: Store) -> Bool {
  @extends(before) and identical(@items, before.items) and every at, column in @columns {
    if at < before.columns.size {
      column.cells == before.columns[at].cells
    } else {
      every cell in column.cells { cell == missing }
    }
  }
}

proof fn Store.gains_keep_soundness(self, before: Store) {
  require @has_shape(), before.is_sound(), @only_gains(before)
  claim @is_sound()
}

proof fn Store.gains_keep_cells(self, before: Store, slot: Int, fields: Fields, count: Int) {
  require @has_shape(), @only_gains(before)
  require before.is_sound_but_for(slot), before.has_filled(slot, fields, count)
  claim @is_sound_but_for(slot) and @has_filled(slot, fields, count)
}

// Whether one item was given these fields, and the others were left alone.
internal spec fn Store.puts_item(self, before: Store, slot: Int, given: Fields) -> Bool {
  0 <= slot < @items.size
    and are_alike(@items[slot], given)
    and keeps_others(before.items, @items, slot)
}

// Whether one field of one item was given this value, or removed, and all else left alone.
internal spec fn Store.edits_item(
  self,
  before: Store,
  slot: Int,
  name: Str,
  value: Value?,
) -> Bool {
  @items.size == before.items.size
    and 0 <= slot < @items.size
    and differ_in(before.items[slot], @items[slot], name, value)
    and keeps_others(before.items, @items, slot)
}

// Whether a field was given a value, and the others were left in their places.
spec fn sets_field(before: Fields, after: Fields, name: Str, value: Value) -> Bool {
  differ_in(before, after, name, value) and every other: Text {
    not before.has(other) or after.position(other) == before.position(other)
  }
}

proof fn Store.setting_keeps_soundness(self, before: Store, slot: Int, name: Str, value: Value) {
  require before.is_sound(), before.has_seen(name), @edits_item(before, slot, name, value)
  require sets_field(before.items[slot], @items[slot], name, value)
  require identical(@names, before.names), @has_shape(), before.has_shape()
  require every at, column in @columns {
    was = before.columns[at]
    column.common == was.common
      and if @names.key_at(at) == name {
        column.describes(slot, @items[slot], name)
          and column.cells == was.cells.with_item_at(slot, column.cells[slot])
      } else {
        column.cells == was.cells
      }
  }

  claim @is_sound()
}

// What the rest of the package needs to know of a sound store.
internal proof fn Store.has_all_cells(self) {
  require @is_sound()
  claim every column in @columns { column.cells.size == @items.size }
}

internal spec fn Item.has_cells(self) -> Bool {
  every column in @columns { @slot < column.cells.size }
}

internal spec fn Item.cell_in(self, column: Size?) -> Cell {
  if column is some(at) and @columns.get(at)?.cells.get(@slot) is some(cell) {
    cell
  } else {
    cell_for(uncommon, far_position)
  }
}
