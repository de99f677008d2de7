// For each item, the test that it's remembered to fail of each rule before its winner, as a row of
// bits. What a row holds for the winner and the later rules means nothing. An item is named by its
// slot, which is its position in the list of items.
//
// The rows are stored by column, a tile of slots at a time. So the evidence is also an index: the
// items that fail a test are read from one column, and an edit of the rules writes just the columns
// whose bits it moves.

import ./layout { Span, Transfer }

// This isn't a power of two, or the words of one row would compete for one set of the cache.
internal const tile_size = 1000

// An item often has no use for the end of a long row.
const max_prefetch = 16

// `stride` is how many columns each tile has room for.
internal type Evidence { words: List<u64>, stride: Size }

internal fn Evidence.new(width: Size) -> Evidence { Evidence { words: [], stride: max(width, 1) } }

internal spec fn Evidence.has_room(self, slot_count: Size, width: Size) -> Bool {
  max(width, 1) <= @stride
    and (slot_count == 0 or @index(slot_count - 1, @stride - 1) < @words.size)
}

fn Evidence.index(self, slot: Size, word: Size) -> Size {
  (slot / tile_size * @stride + word) * tile_size + slot % tile_size
}

// Makes room for the slot after the last. So the last tile's last column may be short.
internal fn Evidence.open(edit self, slot: Size) {
  @words.grow_to(@index(slot, @stride - 1) + 1, 0)
}

internal inline fn Evidence.prefetch(self, slot: Size) {
  start = @index(slot, 0)
  for word in 0..min(@stride, max_prefetch) { @words.prefetch(start + word * tile_size) }
}

// Copies the start of a slot's row, as far as the end of a span.
internal fn Evidence.read(self, slot: Size, span: Span, edit row: [u64]) {
  start = @index(slot, 0)
  for word in 0..span.end_word() { row[word] = @words[start + word * tile_size] }
  if span.end_word() > 0 {
    row[span.end_word() - 1] &= span.bits_in(span.end_word() - 1)
  }
}

internal fn Evidence.write(edit self, slot: Size, row: [u64]) {
  start = @index(slot, 0)
  for word, bits in row { @words[start + word * tile_size] = bits }
}

// One word of each row of a tile.
internal fn Evidence.column(self, tile: Size, word: Size) -> [u64] {
  @words.chunk_up_to(tile * @stride + word, tile_size)
}

internal fn Evidence.copy_row(edit self, from: Size, to: Size) {
  for word in 0..@stride { @words[@index(to, word)] = @words[@index(from, word)] }
}

// Gives the tiles room for rows of a width. They give up room only once half of it is spare.
internal fn Evidence.fit(edit self, width: Size) {
  stride = max(width, 1)
  if stride <= @stride < 2 * stride { return }

  (old_size, new_size) = (@stride * tile_size, stride * tile_size)
  tile_count = @words.size.ceil_div(old_size)
  if stride > @stride {
    @words.grow_to(tile_count * new_size, 0)
    for tile in reverse 0..tile_count {
      @words.copy_items(tile * old_size, tile * new_size, old_size)
    }
  } else {
    for tile in 0..tile_count {
      @words.copy_items(tile * old_size, tile * new_size, new_size)
    }

    @words.truncate(tile_count * new_size)
    @words.shrink_to_fit()
  }

  @stride = stride
}

// Passes the position and the words of each tile to a function, on several cores.
internal fn Evidence.edit_tiles(edit self, edit_tile: pure fn(Size, edit [u64])) {
  size = @stride * tile_size
  @words.parallel_chunks(size, (start, edit tile) => edit_tile(start / size, edit tile))
}

// Rebuilds some columns from the transfers that lead to each, for a tile's first few slots.
internal fn rearrange(edit tile: [u64], count: Size, columns: Map<Size, List<Transfer>>) {
  var rebuilt = List.filled(columns.size * count, u64(0))
  for at in 0..columns.size {
    for transfer in columns.value_at(at) {
      from = column(tile, transfer.from_word, count)
      transfer_column(from, transfer, edit rebuilt.chunk(at, count))
    }
  }

  for at in 0..columns.size {
    start = columns.key_at(at) * tile_size
    tile[start..start + count].copy_from(rebuilt.chunk(at, count))
  }
}

fn column(tile: [u64], word: Size, count: Size) -> [u64] {
  tile[word * tile_size..word * tile_size + count]
}

simd fn transfer_column(from: [u64], transfer: Transfer, edit to: [u64]) {
  require from.size == to.size

  for at in 0..to.size { to[at] |= transfer.of(from[at]) }
}

// Replaces the row of the slot at an offset in a tile.
internal fn write_row(edit tile: [u64], offset: Size, row: [u64]) {
  for word, bits in row { tile[word * tile_size + offset] = bits }
}

// Has some slots of a tile fail the test at a bit, and no other of its rule's span.
internal fn write_failures(edit tile: [u64], offsets: [u16], span: Span, bit: Size) {
  for word in span.first_word()..span.end_word() {
    others = ~span.bits_in(word)
    failure = if word == bit / 64 { u64(1) << (bit % 64) } else { 0 }
    edit words = tile.chunk_up_to(word, tile_size)
    for offset in offsets { words[offset] = (words[offset] & others) | failure }
  }
}
