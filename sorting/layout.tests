import ./matching { Test }

fn layout_of(test_counts: [u8]) -> Layout {
  test = Test { field: "x", condition: Frozen.of(:exists) }
  Layout.new(test_counts.map(count => Rule {
    name: "",
    bucket: "",
    tests: List.filled(count, test),
  }))
}

fn has_bit(row: [u64], bit: Size) -> Bool { (row[bit / 64] >> (bit % 64)) & 1 == 1 }

test "the rules' bits follow each other, and a rule with no tests has one" {
  layout = layout_of([2, 0, 70])
  expect layout.width() == 2 and layout.rule_count() == 3
  expect layout.span_of(1) == Span { from: 2, to: 3 } and layout.span_before(3).to == 73
  expect layout.starts == [0b1101, 0] and layout.ends == [0b0110, 1 << 8]
  expect layout.rule_at(each(3, 72)) == 2
}

test "a span has just its own bits" (from: u8, size: u8) {
  span = Span { from, to: Int(from) + size + 1 }
  var row = List.filled(8, u64(0))
  for word in span.first_word()..span.end_word() { row[word] = span.bits_in(word) }
  for bit in 0..512 { expect has_bit(row, bit) == (span.from <= bit < span.to) }
}

test "a rule is blank if none of its bits is set" (counts: List<u8>, bits: List<u16>) {
  divisor = each(u8(1), 50)
  layout = layout_of(counts.map(count => count / divisor) + [1])
  bit_count = layout.span_before(layout.rule_count()).to
  var row = List.filled(layout.width(), u64(0))
  for bit in bits { set_bit(edit row, bit % bit_count) }

  var blank = copy layout.starts
  for bit in bits {
    first = layout.span_of(layout.rule_at(bit % bit_count)).from
    blank[first / 64] &= ~(u64(1) << (first % 64))
  }

  expect List.filled_by(layout.width(), word => layout.blank_rules(row, word)) == blank
}
