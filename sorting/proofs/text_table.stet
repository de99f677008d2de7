// Why looking up a text's pieces misses nothing.

part of text_table

spec fn TextTable.finds_between(self, text: Str, from: Int, to: Int, bit: Int) -> Bool {
  text.slice(from, to) is some(part) and @masks.get(part) is some(mask) and is_set(mask, bit)
}

internal spec fn TextTable.finds_start(self, text: Str, bit: Int) -> Bool {
  any at in 0..@sizes.size { @finds_between(text, 0, @sizes.key_at(at), bit) }
}

internal spec fn TextTable.finds_end(self, text: Str, bit: Int) -> Bool {
  any at in 0..@sizes.size {
    @finds_between(text, text.size - @sizes.key_at(at), text.size, bit)
  }
}

spec fn TextTable.finds_sized(self, text: Str, size: Int, bit: Int) -> Bool {
  any at in 0..text.size + 1 { @finds_between(text, at, at + size, bit) }
}

// A part that's in a text is between its characters, and its size is looked for.
proof fn TextTable.finds_part(self, text: Text, part: Text, bit: Int) {
  require leads_to(@masks, part, bit), occurs_in(part, text)
  claim any at in 0..@sizes.size { @finds_sized(text, @sizes.key_at(at), bit) }

  if part.is_empty() {
    prove @finds_between(text, 0, 0, bit)
  } else if range_list(0, text.size + 1).first_where(at => appears_at(text, part, at)) is some(at) {
    utf8_match(text, part, at)
    prove text.bytes[at..at + part.size] == part
  }
}

proof fn TextTable.finds_by_size(self, text: Text, bit: Int) {
  is_found = any at in 0..@sizes.size { @finds_sized(text, @sizes.key_at(at), bit) }
  claim finds_within(@masks, text, bit) == is_found

  prove every part: Text {
    if leads_to(@masks, part, bit) and occurs_in(part, text) { is_found }
  } by {
    @finds_part(text, part, bit)
  }
}

// An affix that's in a text starts and ends between its characters, and its size is looked for.
internal proof fn TextTable.finds_affix(self, text: Text, affix: Text, from: Int, bit: Int) {
  require leads_to(@masks, affix, bit), from == 0 or from == text.size - affix.size
  require affix.size <= text.size, text.bytes[from..from + affix.size] == affix
  claim if from == 0 { @finds_start(text, bit) }
  claim if from == text.size - affix.size { @finds_end(text, bit) }

  utf8_match(text, affix, from)
}
