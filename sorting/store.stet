// The items' fields. Callers can borrow an item's Map, so each item has one, but finding a value in
// it takes four trips to memory. So each field also has a column, with a two-byte *cell* for each
// slot. That says where the value is in the Map, and which it is if it's one of the common ones.

import ./matching { Fields, Value }

// These only bound the memory for shortcuts. Any other field or value is found in the Map.
const max_columns = 32
const max_common_values = 1024
const max_common_size = 64

// The processor fetches the rest of a longer text by itself.
const max_prefetch = 320

// The allocator has no block smaller than this.
const max_reused_size = 16

// A *code* is a common value's number, or one of these.
internal const missing = 0
internal const uncommon = 1
const first_common = 2

// The low bits of a cell are the value's position in the Map, and the others are its code.
internal type Cell = u16
const far_position = 31

internal fn code_of(cell: Cell) -> Size { cell / (far_position + 1) }

fn position_of(cell: Cell) -> Size { cell % (far_position + 1) }

fn cell_for(code: Size, position: Size) -> Cell {
  u16(code * (far_position + 1) + min(position, far_position))
}

internal type Column {
  internal readonly cells: List<Cell>,
  common: List<Value>,
  // The codes of those, by kind, since a whole Value is slower to hash and compare.
  texts: Map<Text, Size> = Map(),
  numbers: Map<Int, Size> = Map(),
  flags: [Size?; 2] = [none, none],
  tags: Map<List<Text>, Size> = Map(),
}

// A name has a column from when it's first seen, if there is room.
internal type Store {
  internal readonly items: List<Fields>,
  internal readonly columns: List<Column>,
  names: Set<Text>,
  internal readonly codes_made: Size,  // This grows with each new column and each new common value.
}

internal fn Store.new() -> Store {
  Store { items: [], columns: [], names: Set(), codes_made: 0 }
}

internal fn Store.column_of(self, name: Str) -> Size? { @names.position(name) }

internal fn Column.code_count(self) -> Size { first_common + @common.size }

// How many of the codes are worth an answer in advance. Few items have any one value of a field
// that has had too many.
internal fn Column.useful_codes(self) -> Size {
  if @common.size == max_common_values { first_common } else { @code_count() }
}

// The value that a code stands for. It's none unless the code is a common value's.
internal fn Column.value_of(self, code: Size) -> read Value? {
  if code < first_common { none } else { @common[code - first_common] }
}

// An item's fields, and its cells if it's in a store.
internal data Item { fields: read Fields, columns: [Column], slot: Size }

internal fn Store.item(self, slot: Size) -> Item {
  Item { fields: @items[slot], columns: @columns, slot }
}

internal fn loose_item(fields: Fields) -> Item { Item { fields, columns: [], slot: 0 } }

internal fn Item.cell(self, column: Size?) -> Cell {
  if column is some(at) and at < @columns.size {
    @columns[at].cells[@slot]
  } else {
    cell_for(uncommon, far_position)
  }
}

// The value of the field that a cell is for.
internal fn value_in(fields: Fields, cell: Cell, name: Str) -> edit Value? {
  if code_of(cell) == missing {
    none
  } else if position_of(cell) == far_position {
    fields.get(name)
  } else {
    fields.value_at(position_of(cell))
  }
}

internal inline fn Store.prefetch(self, slot: Size) {
  @items.prefetch(slot)
  for column in @columns { column.cells.prefetch(slot) }
}

// Starts to fetch what a value holds.
internal inline fn prefetch_value(value: Value) {
  match value {
    :text(text) => {
      for at in 0..min(text.size, max_prefetch) by 64 { text.bytes.prefetch(at) }
    }
    :tags(tags) => tags.prefetch(0)
    :number(_) | :flag(_) => {}
  }
}

// Starts to fetch all of an item's names and values.
internal fn Store.prefetch_fields(self, slot: Size) {
  for name, value in @items[slot] {
    name.bytes.prefetch(0)
    prefetch_value(value)
  }
}

internal fn Store.push(edit self, take fields: Fields) {
  for edit column in @columns { column.cells.push(missing) }
  @items.push(Map())
  @fill(@items.size - 1, fields)
}

internal fn Store.replace(edit self, slot: Size, take fields: Fields) {
  for edit column in @columns { column.cells[slot] = missing }
  @fill(slot, fields)
}

fn Store.fill(edit self, slot: Size, take fields: Fields) {
  // Items tend to have their fields in the same order, which saves hashing the names.
  var expected: Size = 0
  for position in 0..fields.size {
    name = fields.key_at(position)
    is_expected = expected < @names.size and @names.key_at(expected) == name
    column = if is_expected { expected } else { @claim_column(name) else continue }
    code = @claim_code(column, fields.value_at(position))
    @columns[column].cells[slot] = cell_for(code, position)
    expected = column + 1
  }

  fields.shrink_to_fit()
  @items[slot] = fields
}

// A full Map doubles its room, which would mostly go unused. A large one has to keep it, or each
// new field would copy all the others.
fn add_field(edit fields: Fields, name: Str, take value: Value) {
  fields[name] = value
  if fields.size <= far_position { fields.shrink_to_fit() }
}

fn Store.claim_column(edit self, name: Str) -> Size? {
  if @names.position(name) is some(column) { return column }
  if @names.size == max_columns { return none }

  @names.add(name)
  @columns.push(Column { cells: List.filled(@items.size, u16(missing)), common: [] })
  @codes_made += 1
  @names.size - 1
}

fn Store.claim_code(edit self, column: Size, value: Value) -> Size {
  if @columns[column].code_for(value) is some(code) { return code }

  @codes_made += 1
  @columns[column].add_common(value)
}

fn Column.add_common(edit self, value: Value) -> Size {
  code = @code_count()
  @common.push(value)
  match value {
    :text(text) => @texts[text] = code
    :number(number) => @numbers[number] = code
    :flag(flag) => @flags[Int(flag)] = code
    :tags(tags) => @tags[tags] = code
  }

  code
}

// Returns none if the value has yet to be given its code. A field that has had too many values
// isn't worth looking any up for.
inline fn Column.code_for(self, value: Value) -> Size? {
  if @common.size == max_common_values { return uncommon }

  match value {
    :text(text) => if text.size > max_common_size { uncommon } else { @texts.get(text) }
    :number(number) => @numbers.get(number)
    :flag(flag) => @flags[Int(flag)]
    :tags(tags) => if tags.sum(tag => tag.size + 1) > max_common_size {
      uncommon
    } else {
      @tags.get(tags)
    }
  }
}

// What can be worked out about a field's new value before its item has been found.
internal data Coded { column: Size, code: Size }

// Returns none if the field has no column, or the value no code.
internal fn Store.coded(self, name: Str, value: Value) -> Coded? {
  column = try @column_of(name)
  Coded { column, code: try @columns[column].code_for(value) }
}

fn Store.claim(edit self, name: Str, value: Value) -> Coded? {
  column = try @claim_column(name)
  Coded { column, code: @claim_code(column, value) }
}

// Returns false if the field had that value already.
internal inline fn Store.set(
  edit self,
  slot: Size,
  name: Str,
  take value: Value,
  coded: Coded?,
) -> Bool {
  Coded { column, code } = (coded else @claim(name, value)) else {
    if @items[slot].get(name) == value { return false }
    @items[slot][name] = value
    return true
  }

  edit cell = @columns[column].cells[slot]
  edit fields = @items[slot]
  if edit value_in(edit fields, cell, name) is some(held) {
    are_common = min(code, code_of(cell)) >= first_common
    is_same = if are_common { code == code_of(cell) } else { held == value }
    if is_same { return false }
    overwrite(edit held, value)
    cell = cell_for(code, position_of(cell))
  } else {
    cell = cell_for(code, fields.size)
    add_field(edit fields, name, value)
  }

  true
}

// Reusing a short text's memory keeps an item's parts together, and hands the allocator back a
// block that's in the cache.
inline fn overwrite(edit held: Value, take value: Value) {
  if edit held is :text(text)
      and value is :text(given)
      and max(text.size, given.size) <= max_reused_size {
    text.clear()
    text.add(given)
  } else {
    held = value
  }
}

// Returns false if the item didn't have the field.
internal fn Store.clear(edit self, slot: Size, name: Str) -> Bool {
  edit fields = @items[slot]
  position = fields.position(name) else return false
  fields.swap_remove(name)
  if @names.position(name) is some(column) { @columns[column].cells[slot] = missing }

  // The last field has moved into the gap.
  if position < fields.size and @names.position(fields.key_at(position)) is some(column) {
    edit cell = @columns[column].cells[slot]
    cell = cell_for(code_of(cell), position)
  }

  true
}

internal fn Store.swap_remove(edit self, slot: Size) {
  for edit column in @columns { column.cells.swap_remove(slot) }
  @items.swap_remove(slot)
}

// Whether each cell leads to its value, and has that value's code if it has a common one.
internal fn Store.is_sound(self) -> Bool {
  if @names.size != @columns.size { return false }

  for at, column in @columns {
    if column.cells.size != @items.size { return false }
    for slot, cell in column.cells {
      value = @items[slot].get(@names.key_at(at))
      if value_in(@items[slot], cell, @names.key_at(at)) != value { return false }
      if code_of(cell) != uncommon and column.value_of(code_of(cell)) != value { return false }
    }
  }

  true
}
