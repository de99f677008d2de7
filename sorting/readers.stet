// Which bits of a row are tests of each field, and which are tests of age.

import ./layout { Layout }
import ./matching { Rule }

internal type Readers { readings: Map<Text, List<Reading>>, internal readonly timed: List<Reading> }

// The tests of one field, or those of age, in one word of a row.
internal data Reading { word: Size, bits: u64 }

internal spec fn have_bit(readings: [Reading], bit: Int) -> Bool {
  bit >= 0
    and any reading in readings { reading.word == bit / 64 and has_bit(reading.bits, bit % 64) }
}

internal spec fn are_within(readings: [Reading], width: Int) -> Bool {
  every reading in readings { reading.word < width }
}

// Whether each word comes once, in order, and none is after that of a bit.
spec fn rise_to(readings: [Reading], bit: Int) -> Bool {
  every at, reading in readings {
    reading.word <= bit / 64 and every earlier in 0..at { readings[earlier].word < reading.word }
  }
}

// Whether it has the tests below a bit, and no others.
spec fn Readers.agree_below(self, layout: Layout, end: Int) -> Bool {
  (every field: Text {
    if @readings.get(field) is some(listed) { are_within(listed, layout.width()) }
  })
    and every field: Text {
      every bit: Int {
        (@readings.get(field) is some(listed) and have_bit(listed, bit))
          == (bit < end and layout.reads(bit, field))
      }
    }
}

internal spec fn Readers.agree_with(self, layout: Layout) -> Bool {
  opaque

  @agree_below(layout, layout.bit_count())
}

// Whether it lists the tests of age below a bit, in order, and no others.
internal spec fn Readers.time_below(self, layout: Layout, end: Int) -> Bool {
  rise_to(@timed, end) and are_within(@timed, layout.width()) and every bit: Int {
    have_bit(@timed, bit) == (bit < end and layout.is_timed(bit))
  }
}

internal fn Readers.new(layout: Layout, rules: [Rule]) -> Readers {
  proved require layout.rules == rules
  claim result.agree_with(layout) and result.time_below(layout, layout.bit_count())

  var readers = Readers { readings: Map(), timed: [] }
  for bit in 0..layout.span_before(rules.size).to {
    invariant readers.agree_below(layout, bit) and readers.time_below(layout, bit)

    test = layout.test_in(rules, bit) else continue
    if test.is_timed() {
      add_reading(edit readers.timed, bit, proof_only(layout.width()))
    }

    add_reading(
      edit readers.readings.get_or_insert(test.field, []),
      bit,
      proof_only(layout.width()),
    )
  }

  readers
}

fn add_reading(edit readings: List<Reading>, added: Size, width: ProofOnly<Size>) {
  proved require are_within(readings, width) and added < 64 * width
  claim are_within(readings, width)
  claim if rise_to(old readings, added) { rise_to(readings, added) }
  claim every bit: Int {
    have_bit(readings, bit) == (bit == added or have_bit(old readings, bit))
  }

  if readings.last()?.word != added / 64 { readings.push(Reading { word: added / 64, bits: 0 }) }
  last = readings.size - 1
  readings[last].bits |= u64(1) << (added % 64)
}

// The number of a field among those that the rules test, if it's one of them.
internal fn Readers.position_of(self, name: Str) -> Size? { @readings.position(name) }

internal spec fn Readers.name_at(self, field: Int) -> Str {
  if 0 <= field < @readings.size { @readings.key_at(field) } else { "" }
}

internal spec fn Readers.has_field(self, field: Int) -> Bool { 0 <= field < @readings.size }

internal fn Readers.of(self, field: Size) -> [Reading] {
  proved require @has_field(field)

  @readings.value_at(field)
}

internal proof fn Readers.know_field(self, layout: Layout, name: Text) {
  require @agree_with(layout)
  claim if @position_of(name) is some(field) {
    @has_field(field) and @name_at(field) == name
  } else {
    every bit: Int { not layout.reads(bit, name) }
  }
}
