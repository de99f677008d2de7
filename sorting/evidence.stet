// For each item, the test that it's remembered to fail of each rule before its winner, as a row of
// bits. What a row holds for the winner and the later rules means nothing. An item is named by its
// slot, which is its position in the list of items.
//
// The rows are stored by column, a tile of slots at a time. So the evidence is also an index: the
// items that fail a test are read from one column, and an edit of the rules writes just the columns
// whose bits it moves.

part proofs/evidence

import parallel
import ./bits { is_set }
import ./layout { Span }
import ./plan {
  TilePlan, are_apart, are_between, fails_any, fails_test, has_slot, is_listed, row_among,
  tile_size,
}
import ./transfers { Transfer, Transfers, sets }

// An item often has no use for the end of a long row.
const max_prefetch = 16

// A list of bits is no longer than this many words.
internal type Width = Int where 0 <= it <= 1 << 42

internal type Evidence {
  words: List<u64>,
  internal readonly stride: Width,  // How many columns each tile has room for.
  internal readonly room: Size,     // How many slots have a row.
}
  claim @stride >= 1 and (@room == 0 or place(@stride, @room - 1, @stride - 1) < @words.size)

internal fn Evidence.new(width: Width) -> Evidence {
  claim result.stride >= width

  Evidence { words: [], stride: max(width, 1), room: 0 }
}

internal spec fn Evidence.row(self, slot: Int) -> [u64] {
  opaque

  claim result.size == @stride
  claim every word, bits in result { bits == (@words.get(place(@stride, slot, word)) else 0) }

  range_list(0, @stride).map(word => @words.get(place(@stride, slot, word)) else 0)
}

// Whether all of the rows but one are as they were.
internal spec fn Evidence.keeps_other_rows(self, before: Evidence, slot: Int) -> Bool {
  @stride == before.stride
    and before.room <= @room
    and every other in 0..before.room { other == slot or @row(other) == before.row(other) }
}

inline fn Evidence.index(self, slot: Size, word: Size) -> Int {
  proved require slot < @room and word < @stride
  claim result == place(@stride, slot, word) and 0 <= result < @words.size

  (slot / tile_size * @stride + word) * tile_size + slot % tile_size
}

// Makes room for the slot after the last. So the last tile's last column may be short.
internal fn Evidence.open(edit self, slot: Size) {
  proved require slot <= @room
  claim slot < @room and @keeps_other_rows(old self, slot)

  if slot < @room { return }

  @words.grow_to((slot / tile_size + 1) * @stride * tile_size - tile_size + slot % tile_size + 1, 0)
  @room += 1
}

internal inline fn Evidence.prefetch(self, slot: Size) {
  proved require slot < @room

  start = @index(slot, 0)
  for word in 0..min(@stride, max_prefetch) { @words.prefetch(start + word * tile_size) }
}

// Copies the start of a slot's row, as far as the end of a span.
internal fn Evidence.read(self, slot: Size, span: Span, edit row: [u64]) {
  proved require slot < @room and span.from == 0 and span.end_word() <= min(row.size, @stride)
  proved require every word in row { word == 0 }
  claim every bit: Int {
    is_set(row, bit) == (bit < span.to and is_set(@row(slot), bit))
  }

  start = @index(slot, 0)
  for word in 0..span.end_word() {
    invariant every at, bits in row {
      bits == if at < word { @row(slot)[at] } else { 0 }
    }

    row[word] = @words[start + word * tile_size]
  }

  if span.end_word() > 0 {
    row[span.end_word() - 1] &= span.bits_in(span.end_word() - 1)
  }
}

internal inline fn Evidence.word_of(self, slot: Size, word: Size) -> u64 {
  proved require slot < @room and word < @stride
  claim result == @row(slot)[word]

  @words[@index(slot, word)]
}

internal fn Evidence.write(edit self, slot: Size, row: [u64]) {
  proved require slot < @room and row.size <= @stride
  claim @keeps_other_rows(old self, slot)
  claim every bit in 0..64 * row.size { is_set(@row(slot), bit) == is_set(row, bit) }

  start = @index(slot, 0)
  write_row(edit @words, start, row)
}

// Writes a row's words a column apart.
inline fn write_row(edit words: [u64], start: Int, row: [u64]) {
  proved require start >= 0 and start + (row.size - 1) * tile_size < words.size
  claim has_written(old words, words, start, row, row.size)

  for word, bits in row { words[start + word * tile_size] = bits }
}

// One word of each row of a tile.
internal fn Evidence.column(self, tile: Size, word: Size, count: Size) -> [u64] {
  proved require 0 < count <= tile_size and tile * tile_size + count <= @room and word < @stride
  claim result.size == count
  claim every offset, bits in result { bits == @row(tile * tile_size + offset)[word] }

  start = @index(tile * tile_size, word)

  @words[start..start + count]
}

internal fn Evidence.copy_row(edit self, from: Size, to: Size) {
  proved require from < @room and to < @room
  claim @keeps_other_rows(old self, to) and @row(to) == (old self).row(from)

  (source, target) = (@index(from, 0), @index(to, 0))
  spec row = @row(from)
  for word in 0..@stride {
    invariant has_written(old @words, @words, target, row, word)

    @words[target + word * tile_size] = @words[source + word * tile_size]
  }

  proof @writing_keeps_rows(old self, to, row)
}

// Gives the tiles room for rows of a width. They give up room only once half of it is spare.
internal fn Evidence.fit(edit self, width: Width) {
  claim @stride >= width and @room == old @room
  claim every slot in 0..@room {
    every bit in 0..64 * min(width, old @stride) {
      is_set(@row(slot), bit) == is_set((old self).row(slot), bit)
    }
  }

  stride = max(width, 1)
  if stride <= @stride < 2 * stride { return }

  tile_count = @room.ceil_div(tile_size)
  if stride > @stride {
    widen(edit @words, tile_count, @stride * tile_size, stride * tile_size)
  } else {
    narrow(edit @words, tile_count, @stride * tile_size, stride * tile_size)
  }

  @stride = stride
  prove every slot in 0..@room {
    every word in 0..min(stride, old @stride) { @row(slot)[word] == (old self).row(slot)[word] }
  } by {
    prove has_tile(
      old @words,
      @words,
      slot / tile_size,
      old @stride * tile_size,
      stride * tile_size,
    )
  }
}

fn widen(edit words: List<u64>, tile_count: Size, old_size: Size, new_size: Size) {
  proved require old_size < new_size
  claim words.size >= tile_count * new_size
  claim every tile in 0..tile_count { has_tile(old words, words, tile, old_size, new_size) }

  words.grow_to(tile_count.checked_mul(new_size) else panic("the evidence fits in memory"), 0)
  spec grown = words
  for tile in reverse 0..tile_count {
    // Going from the last tile down, none is overwritten before it has moved.
    invariant every at in 0..tile * old_size { words[at] == grown[at] }

    words.copy_items(tile * old_size, tile * new_size, old_size)
  }
}

fn narrow(edit words: List<u64>, tile_count: Size, old_size: Size, new_size: Size) {
  proved require new_size < old_size and (tile_count - 1) * old_size + new_size <= words.size
  claim words.size >= tile_count * new_size
  claim every tile in 0..tile_count { has_tile(old words, words, tile, old_size, new_size) }

  for tile in 0..tile_count {
    // Going from the first tile up, none is overwritten before it has moved.
    invariant every at in tile * new_size..words.size { words[at] == (old words)[at] }

    words.copy_items(tile * old_size, tile * new_size, new_size)
  }

  words.truncate(tile_count * new_size)
  words.shrink_to_fit()
}

// What an edit of the rules does to all of the tiles.
internal data Rewrite {
  transfers: read Transfers,
  used: Span,             // The bits of a new row.
  challenger_bits: Span,  // Those of the rule that the plans' failures are of.
}

internal spec fn Rewrite.suits(self, plan: TilePlan, start: Int, count: Int) -> Bool {
  @used.from == 0
    and @transfers.columns.size == @used.end_word()
    and @challenger_bits.to <= @used.to
    and @challenger_bits.from + plan.failures.size <= @challenger_bits.to
    and plan.is_well_formed(start, count, @used.end_word())
}

// Whether a slot's row is the one that its plan gives it.
internal spec fn Rewrite.makes(
  self,
  plan: TilePlan,
  slot: Int,
  before: [u64],
  after: [u64],
) -> Bool {
  opaque

  offset = slot % tile_size
  if has_slot(plan.rerouted, slot) {
    return every at, shift in plan.rerouted {
      shift.slot != slot or every bit in 0..@used.to {
        is_set(after, bit) == is_set(row_among(plan.rows, at, @used.end_word()), bit)
      }
    }
  }

  every bit in 0..@used.to {
    is_set(after, bit)
      == if @challenger_bits.from <= bit < @challenger_bits.to
          and fails_any(plan.failures, offset) {
            fails_test(plan.failures, bit - @challenger_bits.from, offset)
          } else {
            @transfers.brings(before, bit)
          }
  }
}

// Gives the first few slots their rows for the new rules.
internal fn Evidence.revise(edit self, rewrite: Rewrite, plans: [TilePlan], count: Size) {
  proved require count <= @room and plans.size == count.ceil_div(tile_size)
  proved require rewrite.transfers.old_width <= @stride
    and rewrite.transfers.columns.size <= 1 << 42
  proved require every tile, plan in plans {
    rewrite.suits(plan, tile * tile_size, count_in(tile, count))
  }

  claim @stride >= rewrite.transfers.columns.size and @room == old @room
  claim every slot in 0..count {
    rewrite.makes(plans[slot / tile_size], slot, (old self).row(slot), @row(slot))
  }

  width = rewrite.transfers.columns.size
  @fit(max(width, rewrite.transfers.old_width))
  spec widened = self
  @rewrite(rewrite, plans, count)
  spec rewritten = self
  @fit(width)
  prove every slot in 0..count {
    rewrite.makes(plans[slot / tile_size], slot, (old self).row(slot), @row(slot))
  } by {
    rewrite.makes_alike(
      plans[slot / tile_size],
      slot,
      widened.row(slot),
      rewritten.row(slot),
      (old self).row(slot),
      @row(slot),
    )
  }
}

// Rewrites their rows in place, on several cores.
fn Evidence.rewrite(edit self, rewrite: Rewrite, plans: [TilePlan], count: Size) {
  proved require count <= @room and plans.size == count.ceil_div(tile_size)
  proved require max(rewrite.transfers.old_width, rewrite.transfers.columns.size) <= @stride
  proved require every tile, plan in plans {
    rewrite.suits(plan, tile * tile_size, count_in(tile, count))
  }

  claim @stride == old @stride and @room == old @room
  claim every slot in 0..count {
    rewrite.makes(plans[slot / tile_size], slot, (old self).row(slot), @row(slot))
  }

  rewrite_tiles(edit @words, @stride, rewrite, plans, count)
  prove every slot in 0..count {
    rewrite.makes(plans[slot / tile_size], slot, (old self).row(slot), @row(slot))
  } by {
    tile = slot / tile_size
    @row_is_in_tile(slot, count_in(tile, count))
  }
}

// How many of the first few slots a tile has.
internal spec fn count_in(tile: Int, count: Int) -> Int { min(count - tile * tile_size, tile_size) }

fn rewrite_tiles(
  edit words: [u64],
  stride: Width,
  rewrite: Rewrite,
  plans: [TilePlan],
  count: Size,
) {
  proved require stride >= 1 and plans.size == count.ceil_div(tile_size)
  proved require max(rewrite.transfers.old_width, rewrite.transfers.columns.size) <= stride
  proved require every tile, plan in plans {
    rewrite.suits(plan, tile * tile_size, count_in(tile, count))
  }

  proved require every tile in 0..plans.size {
    is_whole(words, stride, tile, count_in(tile, count))
  }

  claim every tile, plan in plans {
    rewrite.makes_tile(
      plan,
      tile,
      count_in(tile, count),
      tile_of(old words, stride, tile),
      tile_of(words, stride, tile),
    )
  }

  size = stride * tile_size
  parallel.each_index(plans.size, tile => {
    invariant every other in 0..plans.size {
      if other < tile {
        rewrite.makes_tile(
          plans[other],
          other,
          count_in(other, count),
          tile_of(old words, stride, other),
          tile_of(words, stride, other),
        )
      } else {
        tile_of(words, stride, other) == tile_of(old words, stride, other)
      }
    }

    rewrite_tile(
      edit words.chunk_up_to(tile, size),
      tile,
      min(count - tile * tile_size, tile_size),
      rewrite,
      plans[tile],
    )
  })
}

fn rewrite_tile(edit tile: [u64], number: Size, count: Size, rewrite: Rewrite, plan: TilePlan) {
  proved require 0 < count <= tile_size and rewrite.suits(plan, number * tile_size, count)
  proved require has_columns(
    tile,
    count,
    max(rewrite.transfers.old_width, rewrite.transfers.columns.size),
  )
  claim rewrite.makes_tile(plan, number, count, old tile, tile)

  rearrange(edit tile, count, rewrite.transfers, rewrite.used)
  spec rearranged = tile
  write_failures(edit tile, count, plan.failures, rewrite.challenger_bits)
  spec with_failures = tile
  write_rows(edit tile, number, count, plan, rewrite.used.end_word())
  prove every offset in 0..count {
    rewrite.makes(plan, number * tile_size + offset, row_in(old tile, offset), row_in(tile, offset))
  } by {
    row_has_marks(tile, offset)
  }
}

// Rebuilds the columns whose bits aren't all in place. One with no transfers is cleared.
fn rearrange(edit tile: [u64], count: Size, transfers: Transfers, used: Span) {
  proved require count <= tile_size and used.from == 0 and transfers.columns.size == used.end_word()
  proved require has_columns(tile, count, max(transfers.old_width, transfers.columns.size))
  claim every offset in 0..count {
    every bit in 0..used.to {
      marks(tile, offset, bit) == transfers.brings(row_in(old tile, offset), bit)
    }
  }

  var rebuilt = List<List<u64>?>()
  rebuilt.reserve(transfers.columns.size)
  for word in 0..transfers.columns.size {
    invariant rebuilt.size == word
    invariant every at, column in rebuilt { is_rebuilt(column, tile, count, transfers, used, at) }

    rebuilt.push(rebuild(tile, count, transfers, used, word))
  }

  for word, changed in rebuilt {
    invariant every at in word * tile_size..tile.size { tile[at] == (old tile)[at] }
    invariant every at in 0..word {
      every offset in 0..count {
        tile[at * tile_size + offset] == new_word(rebuilt[at], old tile, at, offset)
      }
    }

    if changed is some(column) {
      tile[word * tile_size..word * tile_size + count].copy_from(column)
    }
  }

  prove every offset in 0..count {
    every bit in 0..used.to {
      marks(tile, offset, bit) == transfers.brings(row_in(old tile, offset), bit)
    }
  } by {
    prove is_rebuilt(rebuilt[bit / 64], old tile, count, transfers, used, bit / 64)
  }
}

// Returns none if the column is right as it is.
fn rebuild(tile: [u64], count: Size, transfers: Transfers, used: Span, word: Size) -> List<u64>? {
  proved require count <= tile_size
    and used.from == 0
    and word < transfers.columns.size == used.end_word()
  proved require has_columns(tile, count, max(transfers.old_width, transfers.columns.size))
  claim is_rebuilt(result, tile, count, transfers, used, word)

  if transfers.keeps_in_place(word, used.bits_in(word)) { return none }

  var column = List.filled(count, u64(0))
  spec listed = transfers.columns[word]
  for done, transfer in transfers.columns[word] {
    invariant every offset in 0..count {
      every k in 0..64 {
        has_bit(column[offset], k) == sets(listed, done, row_in(tile, offset), k)
      }
    }

    start = transfer.from_word * tile_size

    transfer_column(tile[start..start + count], transfer, edit column)
  }

  prove every offset in 0..count {
    every bit in 64 * word..64 * word + 64 {
      has_bit(column[offset], bit % 64) == transfers.brings(row_in(tile, offset), bit)
    }
  } by {
    transfers.word_has_what_is_brought(row_in(tile, offset), word)
  }

  column
}

simd fn transfer_column(from: [u64], transfer: Transfer, edit to: [u64]) {
  require from.size == to.size
  claim every at, word in to { word == (old to)[at] | transfer.of(from[at]) }

  for at in 0..to.size { to[at] |= transfer.of(from[at]) }
}

// Has each listed item fail its test, and no other of its rule's span.
fn write_failures(edit tile: [u64], count: Size, failures: [List<u16>], span: Span) {
  proved require count <= tile_size
    and are_apart(failures, count)
    and span.from + failures.size <= span.to
  proved require has_columns(tile, count, span.end_word())
  claim every offset in 0..count {
    every bit in 0..64 * tile.size {
      marks(tile, offset, bit)
        == if span.from <= bit < span.to and fails_any(failures, offset) {
          fails_test(failures, bit - span.from, offset)
        } else {
          marks(old tile, offset, bit)
        }
    }
  }

  for done, offsets in failures {
    invariant every offset in 0..count {
      every bit in 0..64 * tile.size {
        is_done = any test in 0..done { fails_test(failures, test, offset) }
        marks(tile, offset, bit)
          == if span.from <= bit < span.to and is_done {
            fails_test(failures, bit - span.from, offset)
          } else {
            marks(old tile, offset, bit)
          }
      }
    }

    write_failure(edit tile, count, offsets, span, span.from + done)
  }
}

fn write_failure(edit tile: [u64], count: Size, offsets: [u16], span: Span, failed: Size) {
  proved require count <= tile_size and span.from <= failed < span.to
  proved require has_columns(tile, count, span.end_word())
    and every offset in offsets { offset < count }
  claim has_failure(old tile, tile, count, offsets, span, failed, span.end_word())

  for word in span.first_word()..span.end_word() {
    others = ~span.bits_in(word)
    failure = if word == failed / 64 { u64(1) << (failed % 64) } else { 0 }
    write_bits(edit tile[word * tile_size..word * tile_size + count], offsets, others, failure)

    prove every k in 0..64 { has_bit(failure, k) == (64 * word + k == failed) }
  }
}

inline fn write_bits(edit words: [u64], offsets: [u16], kept: u64, added: u64) {
  proved require every offset in offsets { offset < words.size }
  claim every at, word in words {
    word == if is_listed(offsets, at) { ((old words)[at] & kept) | added } else { (old words)[at] }
  }

  for offset in offsets { words[offset] = (words[offset] & kept) | added }
}

// Replaces the rows of the rerouted items.
fn write_rows(edit tile: [u64], number: Size, count: Size, plan: TilePlan, width: Size) {
  spec start = number * tile_size
  proved require count <= tile_size and are_between(plan.rerouted, start, start + count)
  proved require has_columns(tile, count, width) and plan.rows.size == plan.rerouted.size * width
  claim has_rows(old tile, tile, start, count, plan, width, plan.rerouted.size)

  for at, shift in plan.rerouted {
    invariant has_rows(old tile, tile, start, count, plan, width, at)

    offset = shift.slot - number * tile_size
    row = plan.rows[at * width..at * width + width]
    write_row(edit tile, offset, row)
  }
}
