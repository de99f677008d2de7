import ./layout { add_transfer }

const slot_count = 2100

fn row_for(slot: Size) -> List<u64> { [u64(slot), u64(slot) << 20] }

fn filled() -> Evidence {
  var evidence = Evidence.new(2)
  for slot in 0..slot_count {
    evidence.open(slot)
    evidence.write(slot, row_for(slot))
  }

  evidence
}

fn Evidence.row(self, slot: Size, bit_count: Size) -> List<u64> {
  var row = List.filled(bit_count.ceil_div(64), u64(0))
  @read(slot, Span { from: 0, to: bit_count }, edit row)
  row
}

test "a row is read only as far as it's asked for" {
  var evidence = filled()
  evidence.copy_row(2047, 3)
  expect evidence.row(3, 128) == row_for(2047) and evidence.row(3, 86) == [2047, 3 << 20]
  expect evidence.row(3, 0) == []
}

test "rows outlast a change of the room for them" {
  var evidence = filled()
  evidence.fit(each(3, 7))
  evidence.fit(2)
  for slot in 0..slot_count { expect evidence.row(slot, 128) == row_for(slot) }
}

test "two columns can trade places" {
  var evidence = filled(), transfers = List<Transfer>()
  for bit in 0..128 { add_transfer(edit transfers, (bit + 64) % 128, bit) }
  columns = transfers.group_by(transfer => transfer.to_word)
  evidence.edit_tiles(
    (at, edit tile) => rearrange(edit tile, min(slot_count - at * tile_size, tile_size), columns)
  )
  for slot in 0..slot_count { expect evidence.row(slot, 128) == row_for(slot).reversed() }
}
