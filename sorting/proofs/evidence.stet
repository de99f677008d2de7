// Where each word of each row is, and why writing one leaves the others alone.

part of evidence

spec fn place(stride: Int, slot: Int, word: Int) -> Int {
  (slot / tile_size * stride + word) * tile_size + slot % tile_size
}

// Whether an index is that of one of the first few words of the row that starts at another.
spec fn is_in_row(at: Int, start: Int, count: Int) -> Bool {
  at >= start and (at - start) % tile_size == 0 and (at - start) / tile_size < count
}

spec fn has_written(before: [u64], after: [u64], start: Int, row: [u64], count: Int) -> Bool {
  count <= row.size and after.size == before.size and every at, bits in after {
    bits == if is_in_row(at, start, count) { row[(at - start) / tile_size] } else { before[at] }
  }
}

proof fn rows_are_apart(stride: Int, slot: Int, other: Int, word: Int) {
  require 0 <= slot, 0 <= other, 0 <= word < stride
  claim is_in_row(place(stride, other, word), place(stride, slot, 0), stride) == (other == slot)
}

proof fn Evidence.writing_keeps_rows(self, before: Evidence, slot: Int, row: [u64]) {
  require @stride == before.stride, @room == before.room, 0 <= slot < @room, row.size <= @stride
  require has_written(before.words, @words, place(@stride, slot, 0), row, row.size)
  claim @keeps_other_rows(before, slot)
  claim every word, bits in row { @row(slot)[word] == bits }

  prove every other in 0..@room { other == slot or @row(other) == before.row(other) } by {
    prove every word in 0..@stride { @row(other)[word] == before.row(other)[word] } by {
      rows_are_apart(@stride, slot, other, word)
    }
  }
}

// Whether a tile's words have been copied to where it starts among tiles of another size.
spec fn has_tile(before: [u64], after: [u64], tile: Int, old_size: Int, new_size: Int) -> Bool {
  (from, to) = (tile * old_size, tile * new_size)
  0 <= from and 0 <= to and every at in 0..min(min(old_size, new_size), before.size - from) {
    to + at < after.size and after[to + at] == before[from + at]
  }
}

spec fn tile_of(words: [u64], stride: Int, tile: Int) -> [u64] {
  start = tile * (stride * tile_size)
  words.slice(start, min(start + stride * tile_size, words.size)) else []
}

// Whether a tile has some columns, for its first few slots.
spec fn has_columns(tile: [u64], count: Int, width: Int) -> Bool {
  (width - 1) * tile_size + count <= tile.size
}

spec fn is_whole(words: [u64], stride: Int, tile: Int, count: Int) -> Bool {
  tile * (stride * tile_size) + (stride - 1) * tile_size + count <= words.size
}

// The row of the slot at an offset in a tile.
spec fn row_in(tile: [u64], offset: Int) -> [u64] {
  opaque

  claim if 0 <= offset < tile_size {
    result.size == (tile.size - offset + tile_size - 1) / tile_size
  }

  claim every word, bits in result { bits == (tile.get(word * tile_size + offset) else 0) }

  range_list(0, (tile.size - offset + tile_size - 1) / tile_size)
    .map(word => tile.get(word * tile_size + offset) else 0)
}

spec fn marks(tile: [u64], offset: Int, bit: Int) -> Bool {
  bit >= 0 and has_bit(tile.get(bit / 64 * tile_size + offset) else 0, bit % 64)
}

proof fn row_has_marks(tile: [u64], offset: Int) {
  require 0 <= offset < tile_size
  claim every bit: Int {
    is_set(row_in(tile, offset), bit) == marks(tile, offset, bit)
  }
}

proof fn Evidence.row_is_in_tile(self, slot: Int, count: Int) {
  require 0 <= slot, slot % tile_size < count <= tile_size
  require is_whole(@words, @stride, slot / tile_size, count)

  tile = tile_of(@words, @stride, slot / tile_size)
  claim @row(slot) == row_in(tile, slot % tile_size)
}

spec fn Rewrite.makes_tile(
  self,
  plan: TilePlan,
  number: Int,
  count: Int,
  before: [u64],
  after: [u64],
) -> Bool {
  every offset in 0..count {
    @makes(plan, number * tile_size + offset, row_in(before, offset), row_in(after, offset))
  }
}

// The spare words at the ends of the rows make no difference.
proof fn Rewrite.makes_alike(
  self,
  plan: TilePlan,
  slot: Int,
  before: [u64],
  after: [u64],
  other_before: [u64],
  other_after: [u64],
) {
  require @makes(plan, slot, before, after)
  require every bit in 0..64 * @transfers.old_width {
    is_set(other_before, bit) == is_set(before, bit)
  }

  require every bit in 0..@used.to { is_set(other_after, bit) == is_set(after, bit) }
  claim @makes(plan, slot, other_before, other_after)
}

spec fn new_word(column: List<u64>?, tile: [u64], word: Int, offset: Int) -> u64 {
  (if column is some(words) { words.get(offset) } else { tile.get(word * tile_size + offset) })
    else 0
}

spec fn is_rebuilt(
  column: List<u64>?,
  tile: [u64],
  count: Int,
  transfers: Transfers,
  used: Span,
  word: Int,
) -> Bool {
  (column is none or column?.size == count) and every offset in 0..count {
    every bit in 64 * word..min(64 * word + 64, used.to) {
      has_bit(new_word(column, tile, word, offset), bit % 64)
        == transfers.brings(row_in(tile, offset), bit)
    }
  }
}

// Whether some items fail just one test of a span, in its words before a given one.
spec fn has_failure(
  before: [u64],
  after: [u64],
  count: Int,
  offsets: [u16],
  span: Span,
  failed: Int,
  end_word: Int,
) -> Bool {
  every offset in 0..count {
    every bit in 0..64 * after.size {
      marks(after, offset, bit)
        == if span.from <= bit < min(span.to, 64 * end_word) and is_listed(offsets, offset) {
          bit == failed
        } else {
          marks(before, offset, bit)
        }
    }
  }
}

// Whether the first few of the rerouted items have their new rows, and the rest their old ones.
spec fn has_rows(
  before: [u64],
  after: [u64],
  start: Int,
  count: Int,
  plan: TilePlan,
  width: Int,
  done: Int,
) -> Bool {
  done <= plan.rerouted.size
    and (every at in 0..done {
      every bit in 0..64 * width {
        marks(after, plan.rerouted[at].slot - start, bit)
          == is_set(row_among(plan.rows, at, width), bit)
      }
    })
    and every offset in 0..count {
      (any at in 0..done { plan.rerouted[at].slot == start + offset })
        or every bit in 0..64 * width { marks(after, offset, bit) == marks(before, offset, bit) }
    }
}
