const slot_count = 2100

fn row_for(slot: Size) -> List<u64> { [u64(slot), u64(slot) << 20] }

fn filled() -> Evidence {
  var evidence = Evidence.new(2)
  for slot in 0..slot_count {
    evidence.open(slot)
    evidence.write(slot, row_for(slot))
  }

  evidence
}

fn Evidence.bits(self, slot: Size, bit_count: Size) -> List<u64> {
  var row = List.filled(bit_count.ceil_div(64), u64(0))
  @read(slot, Span { from: 0, to: bit_count }, edit row)
  row
}

test "a row is read only as far as it's asked for" {
  var evidence = filled()
  evidence.copy_row(2047, 3)
  expect evidence.bits(3, 128) == row_for(2047) and evidence.bits(3, 86) == [2047, 3 << 20]
  expect evidence.bits(3, 0) == []
}

test "rows outlast a change of the room for them" {
  var evidence = filled()
  evidence.fit(each(3, 7))
  evidence.fit(2)
  for slot in 0..slot_count { expect evidence.bits(slot, 128) == row_for(slot) }
}

test "two columns can trade places" {
  var evidence = filled(), transfers = Transfers.new(2, 2)
  for bit in 0..128 { transfers.add((bit + 64) % 128, bit) }
  rewrite = Rewrite {
    transfers,
    used: Span { from: 0, to: 128 },
    challenger_bits: Span { from: 0, to: 0 },
  }

  evidence.rewrite(rewrite, List.filled(3, TilePlan {}), slot_count)
  for slot in 0..slot_count { expect evidence.bits(slot, 128) == row_for(slot).reversed() }
}
