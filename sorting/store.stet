// The items' fields. Callers can borrow an item's Map, so each item has one, but finding a value in
// it takes four trips to memory. So each field also has a column, with a two-byte *cell* for each
// slot. That says where the value is in the Map, and which it is if it's one of the common ones.

part proofs/store

import ./matching { Fields, Value, are_alike, differ_in, keeps_others }

// These only bound the memory for shortcuts. Any other field or value is found in the Map.
const max_columns = 32
internal const max_common_values = 1024
const max_common_size = 64

// The processor fetches the rest of a longer text by itself.
const max_prefetch = 320

// The allocator has no block smaller than this.
const max_reused_size = 16

// A *code* is a common value's number, or one of these.
internal const missing = 0
internal const uncommon = 1
const first_common = 2

// The low bits of a cell are the value's position in the Map, and the others are its code.
internal type Cell = u16
const far_position = 31

internal fn code_of(cell: Cell) -> Size { cell / (far_position + 1) }

fn position_of(cell: Cell) -> Size { cell % (far_position + 1) }

fn cell_for(code: Size, position: Size) -> Cell {
  require code < first_common + max_common_values
  claim code_of(result) == code and position_of(result) == min(position, far_position)

  u16(code * (far_position + 1) + min(position, far_position))
}

internal type Column {
  internal readonly cells: List<Cell>,
  internal readonly common: List<Value>,
  // The codes of those, by kind, since a whole Value is slower to hash and compare.
  texts: Map<Text, Size> = Map(),
  numbers: Map<Int, Size> = Map(),
  flags: [Size?; 2] = [none, none],
  tags: Map<List<Text>, Size> = Map(),
}
  // Each common value has one code, which leads back to it.
  claim @common.size <= max_common_values
  claim every at, value in @common {
    listed_code(@texts, @numbers, @flags, @tags, value) == first_common + at
  }
  claim every value: Value {
    if listed_code(@texts, @numbers, @flags, @tags, value) is some(code) {
      @common.get(code - first_common) == value
    }
  }

// A name has a column from when it's first seen, if there is room.
internal type Store {
  internal readonly items: List<Fields>,
  internal readonly columns: List<Column>,
  names: Set<Text>,
  internal readonly codes_made: Int,  // This grows with each new column and each new common value.
}

internal fn Store.new() -> Store {
  claim result.is_sound() and result.items.is_empty() and result.columns.is_empty()

  Store { items: [], columns: [], names: Set(), codes_made: 0 }
}

internal fn Store.column_of(self, name: Str) -> Size? {
  proved require @is_sound()
  claim if result is some(column) { @is_column_of(column, name) }

  @names.position(name)
}

internal fn Column.code_count(self) -> Size { first_common + @common.size }

// How many of the codes are worth an answer in advance, with a limit on those of common values. Few
// items have any one value of a field that has had too many.
internal fn Column.useful_codes(self, limit: Size) -> Size {
  first_common + if @common.size == max_common_values { 0 } else { min(@common.size, limit) }
}

// The value that a code stands for. It's none unless the code is a common value's.
internal fn Column.value_of(self, code: Size) -> read Value? {
  proved require code < @code_count()
  claim result == @meaning_of(code)

  if code < first_common { none } else { @common[code - first_common] }
}

// An item's fields, and its cells if it's in a store.
internal data Item { fields: read Fields, columns: [Column], slot: Size }

internal fn Store.item(self, slot: Size) -> Item {
  proved require slot < @items.size

  Item { fields: @items[slot], columns: @columns, slot }
}

internal fn loose_item(fields: Fields) -> Item { Item { fields, columns: [], slot: 0 } }

internal fn Item.cell(self, column: Size?) -> Cell {
  proved require @has_cells()
  claim result == @cell_in(column)

  if column is some(at) and at < @columns.size {
    @columns[at].cells[@slot]
  } else {
    cell_for(uncommon, far_position)
  }
}

// The value of the field that a cell is for.
internal fn value_in(fields: Fields, cell: Cell, name: Str) -> edit Value? {
  require code_of(cell) == missing
    or position_of(cell) == far_position
    or position_of(cell) < fields.size

  if code_of(cell) == missing {
    none
  } else if position_of(cell) == far_position {
    fields.get(name)
  } else {
    fields.value_at(position_of(cell))
  }
}

internal inline fn Store.prefetch(self, slot: Size) {
  @items.prefetch(slot)
  for column in @columns { column.cells.prefetch(slot) }
}

// Starts to fetch what a value holds.
internal inline fn prefetch_value(value: Value) {
  match value {
    :text(text) => {
      for at in 0..min(text.size, max_prefetch) by 64 { text.bytes.prefetch(at) }
    }
    :tags(tags) => tags.prefetch(0)
    :number(_) | :flag(_) => {}
  }
}

// Starts to fetch all of an item's names and values.
internal fn Store.prefetch_fields(self, slot: Size) {
  proved require slot < @items.size

  for name, value in @items[slot] {
    name.bytes.prefetch(0)
    prefetch_value(value)
  }
}

internal fn Store.push(edit self, take fields: Fields) {
  proved require @is_sound()
  claim @is_sound() and @extends(old self)
  claim @items.size == old @items.size + 1 and @puts_item(old self, old @items.size, fields)

  for edit column in @columns { column.cells.push(missing) }
  @items.push(Map())
  @fill(@items.size - 1, fields)
}

internal fn Store.replace(edit self, slot: Size, take fields: Fields) {
  proved require @is_sound() and slot < @items.size
  claim @is_sound() and @extends(old self)
  claim @items.size == old @items.size and @puts_item(old self, slot, fields)

  for edit column in @columns { column.cells[slot] = missing }
  @fill(slot, fields)
}

fn Store.fill(edit self, slot: Size, take fields: Fields) {
  proved require @is_sound_but_for(slot) and @has_filled(slot, fields, 0)
  claim @is_sound() and @extends(old self)
  claim @items.size == old @items.size and @puts_item(old self, slot, fields)

  // Items tend to have their fields in the same order, which saves hashing the names.
  var expected: Size = 0
  for position in 0..fields.size { expected = @fill_cell(slot, fields, position, expected) }

  fields.shrink_to_fit()
  @items[slot] = fields
}

// Returns the column that the next field is likely to have.
inline fn Store.fill_cell(
  edit self,
  slot: Size,
  fields: Fields,
  position: Size,
  expected: Size,
) -> Size {
  proved require position < fields.size
  proved require @is_sound_but_for(slot) and @has_filled(slot, fields, position)
  claim identical(@items, old @items) and @extends(old self)
  claim @is_sound_but_for(slot) and @has_filled(slot, fields, position + 1)

  name = fields.key_at(position)
  is_expected = expected < @names.size and @names.key_at(expected) == name
  column = if is_expected { expected } else { @claim_column(name) else return expected }
  proof @gains_keep_cells(old self, slot, fields, position)
  code = @claim_code(column, fields.value_at(position))
  @columns[column].cells[slot] = cell_for(code, position)
  column + 1
}

// A full Map doubles its room, which would mostly go unused. A large one has to keep it, or each
// new field would copy all the others.
fn add_field(edit fields: Fields, name: Str, take value: Value) {
  proved require not fields.has(name)
  claim sets_field(old fields, fields, name, value) and fields.position(name) == (old fields).size

  fields[name] = value
  if fields.size <= far_position { fields.shrink_to_fit() }
}

fn Store.claim_column(edit self, name: Str) -> Size? {
  proved require @has_shape()
  claim @has_shape() and @only_gains(old self)
  claim if result is some(column) {
    @is_column_of(column, name)
  } else {
    identical(self, old self) and @names.size == max_columns and not @names.has(name)
  }

  if @names.position(name) is some(column) { return column }
  if @names.size == max_columns { return none }

  @names.add(name)
  @columns.push(Column { cells: List.filled(@items.size, u16(missing)), common: [] })
  @codes_made += 1
  @names.size - 1
}

fn Store.claim_code(edit self, column: Size, value: Value) -> Size {
  proved require @has_shape() and column < @columns.size
  claim @has_shape() and @only_gains(old self) and @columns[column].is_code_of(result, value)

  if @columns[column].code_for(value) is some(code) { return code }

  @codes_made += 1
  @columns[column].add_common(value)
}

fn Column.add_common(edit self, value: Value) -> Size {
  proved require @common.size < max_common_values and not @common.has(value)
  claim @cells == old @cells and @common == old @common + [value] and @is_code_of(result, value)

  code = @code_count()
  @common.push(value)
  match value {
    :text(text) => @texts[text] = code
    :number(number) => @numbers[number] = code
    :flag(flag) => @flags[Int(flag)] = code
    :tags(tags) => @tags[tags] = code
  }

  code
}

// Returns none if the value has yet to be given its code. A field that has had too many values
// isn't worth looking any up for.
inline fn Column.code_for(self, value: Value) -> Size? {
  claim if result is some(code) {
    @is_code_of(code, value)
  } else {
    @common.size < max_common_values and not @common.has(value)
  }

  if @common.size == max_common_values { return uncommon }

  match value {
    :text(text) => if text.size > max_common_size { uncommon } else { @texts.get(text) }
    :number(number) => @numbers.get(number)
    :flag(flag) => @flags[Int(flag)]
    :tags(tags) => if is_large(tags) { uncommon } else { @tags.get(tags) }
  }
}

fn is_large(tags: [Text]) -> Bool {
  var size = 0
  for tag in tags {
    size += tag.size + 1
    if size > max_common_size { return true }
  }

  false
}

// What can be worked out about a field's new value before its item has been found.
internal data Coded { column: Size, code: Size }

// Returns none if the field has no column, or the value no code.
internal fn Store.coded(self, name: Str, value: Value) -> Coded? {
  proved require @is_sound()
  claim @is_coded(name, value, result)

  column = try @column_of(name)
  Coded { column, code: try @columns[column].code_for(value) }
}

fn Store.claim(edit self, name: Str, value: Value) -> Coded? {
  proved require @is_sound()
  claim @is_sound() and @only_gains(old self) and @is_coded(name, value, result)
  claim result is not none or @names.size == max_columns and not @names.has(name)

  column = try @claim_column(name)
  proof @gains_keep_soundness(old self)
  code = @claim_code(column, value)
  Coded { column, code }
}

// Returns false if the field had that value already.
internal inline fn Store.set(
  edit self,
  slot: Size,
  name: Str,
  take value: Value,
  coded: Coded?,
) -> Bool {
  proved require @is_sound() and slot < @items.size and @is_coded(name, value, coded)
  claim @is_sound() and @extends(old self) and @edits_item(old self, slot, name, value)
  claim result == ((old @items)[slot].get(name) != value)

  claimed = coded else @claim(name, value)
  spec (before, given) = (self, value)
  Coded { column, code } = claimed else {
    if @items[slot].get(name) == value { return false }
    @items[slot][name] = value
    prove sets_field(before.items[slot], @items[slot], name, given)
    proof @setting_keeps_soundness(before, slot, name, given)
    return true
  }

  prove @columns[column].describes(slot, @items[slot], name)
  is_new = @columns[column].set(slot, edit @items[slot], name, value, code)
  proof @setting_keeps_soundness(before, slot, name, given)
  is_new
}

inline fn Column.set(
  edit self,
  slot: Size,
  edit fields: Fields,
  name: Str,
  take value: Value,
  code: Size,
) -> Bool {
  proved require @describes(slot, fields, name) and @is_code_of(code, value)
  claim @describes(slot, fields, name) and sets_field(old fields, fields, name, value)
  claim @common == old @common and @cells == (old @cells).with_item_at(slot, @cells[slot])
  claim result == ((old fields).get(name) != value)

  cell = @cells[slot]
  if edit value_in(edit fields, cell, name) is some(held) {
    are_common = min(code, code_of(cell)) >= first_common
    is_same = if are_common { code == code_of(cell) } else { held == value }
    if is_same { return false }
    overwrite(edit held, value)
    @cells[slot] = cell_for(code, position_of(cell))
  } else {
    @cells[slot] = cell_for(code, fields.size)
    add_field(edit fields, name, value)
  }

  true
}

// Reusing a short text's memory keeps an item's parts together, and hands the allocator back a
// block that's in the cache.
inline fn overwrite(edit held: Value, take value: Value) {
  claim held == value

  if edit held is :text(text)
      and value is :text(given)
      and max(text.size, given.size) <= max_reused_size {
    text.clear()
    text.add(given)
  } else {
    held = value
  }
}

// Returns false if the item didn't have the field.
internal fn Store.clear(edit self, slot: Size, name: Str) -> Bool {
  proved require @is_sound() and slot < @items.size
  claim @is_sound() and @extends(old self) and @edits_item(old self, slot, name, none)
  claim result == (old @items)[slot].has(name)

  position = remove_field(edit @items[slot], name) else return false
  if @names.position(name) is some(column) { @columns[column].cells[slot] = missing }

  // The last field has moved into the gap.
  fields = @items[slot]
  if position < fields.size and @names.position(fields.key_at(position)) is some(column) {
    edit cell = @columns[column].cells[slot]
    cell = cell_for(code_of(cell), position)
  }

  prove every at, column in @columns { column.describes(slot, @items[slot], @names.key_at(at)) }

  true
}

// Returns where the field was.
inline fn remove_field(edit fields: Fields, name: Str) -> Size? {
  claim result == (old fields).position(name) and differ_in(old fields, fields, name, none)
  claim result is not none or identical(fields, old fields)
  claim every other: Text {
    other == name
      or fields.position(other) == (old fields).position(other)
      or result is some(gap) and fields.position(other) == gap
  }

  position = try fields.position(name)
  fields.swap_remove(name)
  position
}

internal fn Store.swap_remove(edit self, slot: Size) {
  proved require @is_sound() and slot < @items.size
  claim @is_sound() and @extends(old self)
  claim identical(@items, (old @items).swap_removed(slot))

  for edit column in @columns { column.cells.swap_remove(slot) }
  @items.swap_remove(slot)
}
