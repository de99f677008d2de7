// Takes the bits of a row in one layout to their places in another.

import ./bits { is_set }

// For each word of the new row, where its bits come from.
internal type Transfers {
  internal readonly columns: List<List<Transfer>>,
  internal readonly old_width: Size,
}
  claim every column in @columns {
    every transfer in column { transfer.from_word < @old_width }
  }

// Some bits of one word of the old row, which all go the same way.
internal data Transfer { from_word: Size, bits: u64, rotation: Rotation }

type Rotation = Int where 0 <= it < 64

internal fn Transfer.of(self, word: u64) -> u64 { (word & @bits).rotate_left(@rotation) }

spec fn Transfer.carries(self, from: Int, to: Int) -> Bool {
  from >= 0
    and from / 64 == @from_word
    and has_bit(@bits, from % 64)
    and (from + @rotation) % 64 == to
}

// Whether a bit of the old row goes to one of the new.
internal spec fn Transfers.carries(self, from: Int, to: Int) -> Bool {
  opaque

  0 <= to < 64 * @columns.size
    and any transfer in @columns[to / 64] { transfer.carries(from, to % 64) }
}

// Whether a bit is set in what becomes of a row.
internal spec fn Transfers.brings(self, row: [u64], to: Int) -> Bool {
  opaque

  any from in 0..64 * row.size { @carries(from, to) and is_set(row, from) }
}

internal fn Transfers.new(old_width: Size, width: Size) -> Transfers {
  claim result.old_width == old_width and result.columns.size == width
  claim every from: Int {
    every to: Int { not result.carries(from, to) }
  }

  Transfers { columns: List.filled(width, List<Transfer>()), old_width }
}

// Neighbors that go the same way share a transfer.
internal fn Transfers.add(edit self, source: Size, target: Size) {
  proved require source < 64 * @old_width and target < 64 * @columns.size
  claim @old_width == old @old_width and @columns.size == old @columns.size
  claim every from: Int {
    every to: Int {
      @carries(from, to) == (from == source and to == target or (old self).carries(from, to))
    }
  }

  add_to_column(edit @columns[target / 64], source, target % 64, proof_only(@old_width))
}

fn add_to_column(
  edit column: List<Transfer>,
  source: Size,
  target: Rotation,
  width: ProofOnly<Size>,
) {
  proved require source < 64 * width and every transfer in column { transfer.from_word < width }
  claim every transfer in column { transfer.from_word < width }
  claim every from: Int {
    every to in 0..64 {
      (any transfer in column { transfer.carries(from, to) })
        == (from == source and to == target
          or any transfer in old column { transfer.carries(from, to) })
    }
  }

  bit = u64(1) << (source % 64)
  rotation = (target - source).floor_mod(64)
  at = column.size - 1
  if at >= 0 and column[at].from_word == source / 64 and column[at].rotation == rotation {
    column[at].bits |= bit
  } else {
    column.push(Transfer { from_word: source / 64, bits: bit, rotation })
  }
}

// Whether the first few transfers to a word set one of its bits.
internal spec fn sets(column: [Transfer], count: Int, row: [u64], k: Int) -> Bool {
  any at in 0..min(count, column.size) {
    has_bit(column[at].of(row.get(column[at].from_word) else 0), k)
  }
}

internal fn Transfers.apply(self, row: [u64]) -> List<u64> {
  proved require row.size == @old_width
  claim result.size == @columns.size
  claim every bit: Int { is_set(result, bit) == @brings(row, bit) }

  var moved = List.filled(@columns.size, u64(0))
  for word, column in @columns {
    invariant every bit in 0..64 * word { is_set(moved, bit) == @brings(row, bit) }

    moved[word] = gather(column, row)
    proof @word_has_what_is_brought(row, word)
  }

  moved
}

inline fn gather(column: [Transfer], row: [u64]) -> u64 {
  proved require every transfer in column { transfer.from_word < row.size }
  claim every k in 0..64 { has_bit(result, k) == sets(column, column.size, row, k) }

  var word: u64 = 0
  for done, transfer in column {
    invariant every k in 0..64 { has_bit(word, k) == sets(column, done, row, k) }

    word |= transfer.of(row[transfer.from_word])
  }

  word
}

// Whether a word's transfers just keep some of its bits where they are.
internal fn Transfers.keeps_in_place(self, word: Size, bits: u64) -> Bool {
  proved require word < @columns.size
  claim if result {
    every bit in 64 * word..64 * word + 64 {
      every from: Int {
        @carries(from, bit) == (from == bit and has_bit(bits, bit % 64))
      }
    }
  }

  @columns[word] == [Transfer { from_word: word, bits, rotation: 0 }]
}

proof fn Transfer.moves_bit(self, word: u64, k: Int) {
  require 0 <= k < 64
  claim has_bit(@of(word), k)
    == (has_bit(word, (k + 64 - @rotation) % 64) and has_bit(@bits, (k + 64 - @rotation) % 64))
}

proof fn Transfer.sets_what_it_carries(self, row: [u64], k: Int) {
  require 0 <= k < 64
  claim has_bit(@of(row.get(@from_word) else 0), k)
    == any from in 0..64 * row.size { @carries(from, k) and is_set(row, from) }

  @moves_bit(row.get(@from_word) else 0, k)
  source = 64 * @from_word + (k + 64 - @rotation) % 64
  prove has_bit(@of(row.get(@from_word) else 0), k) == (@carries(source, k) and is_set(row, source))
}

internal proof fn Transfers.word_has_what_is_brought(self, row: [u64], word: Int) {
  require 0 <= word < @columns.size

  column = @columns[word]
  claim every bit in 64 * word..64 * word + 64 {
    @brings(row, bit) == sets(column, column.size, row, bit % 64)
  } by {
    prove every transfer in column {
      has_bit(transfer.of(row.get(transfer.from_word) else 0), bit % 64)
        == any from in 0..64 * row.size { transfer.carries(from, bit % 64) and is_set(row, from) }
    } by {
      transfer.sets_what_it_carries(row, bit % 64)
    }
  }
}
