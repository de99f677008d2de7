import ./bits { set_bit }

test "transfers take each bit to its place" (row: [u64; 4], from: u8, to: u8, count: u8) {
  var transfers = Transfers.new(4, 4), expected = List.filled(4, u64(0))
  for step in 0..count {
    (source, target) = ((Int(from) + step) % 256, (Int(to) + step) % 256)
    transfers.add(source, target)
    if (row[source / 64] >> (source % 64)) & 1 == 1 { set_bit(edit expected, target) }
  }

  expect transfers.apply(row) == expected and transfers.columns.sum(column => column.size) <= 9
}
