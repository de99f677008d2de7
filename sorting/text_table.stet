// Texts that tests look for, each with the mask of those tests. Another text is searched for them
// by looking up its pieces, which takes a lookup for each of their sizes, however many they are.

part proofs/text_table

import ./bits { Mask, add_mask, file_under, is_set, leads_to, mask_size }
import ./matching { occurs_in }

internal type TextTable { sizes: Set<Size>, internal readonly masks: Map<Text, Mask> }
  claim every text: Text { not @masks.has(text) or @sizes.has(text.size) }

internal fn TextTable.new() -> TextTable {
  claim every text: Text { not result.masks.has(text) }

  TextTable { sizes: Set(), masks: Map() }
}

// Whether some part that occurs in a text has a bit in its mask.
internal spec fn finds_within(parts: Map<Text, Mask>, text: [u8], bit: Int) -> Bool {
  any part: Text { leads_to(parts, part, bit) and occurs_in(part, text) }
}

internal fn TextTable.add(edit self, text: Text, bit: Size) {
  proved require bit < mask_size
  claim every other: Text {
    every at in 0..mask_size {
      leads_to(@masks, other, at)
        == (other == text and at == bit or leads_to(old @masks, other, at))
    }
  }

  @sizes.add(text.size)
  file_under(edit @masks, text, bit)
}

internal inline fn TextTable.add_starts(self, text: Str, edit met: Mask) {
  claim every bit in 0..mask_size {
    is_set(met, bit) == (is_set(old met, bit) or @finds_start(text, bit))
  }

  for done in 0..@sizes.size {
    invariant every bit in 0..mask_size {
      is_set(met, bit)
        == (is_set(old met, bit)
          or any at in 0..done { @finds_between(text, 0, @sizes.key_at(at), bit) })
    }

    @add_between(text, 0, @sizes.key_at(done), edit met)
  }
}

internal inline fn TextTable.add_ends(self, text: Str, edit met: Mask) {
  claim every bit in 0..mask_size {
    is_set(met, bit) == (is_set(old met, bit) or @finds_end(text, bit))
  }

  for done in 0..@sizes.size {
    invariant every bit in 0..mask_size {
      is_set(met, bit)
        == (is_set(old met, bit) or any at in 0..done {
          @finds_between(text, text.size - @sizes.key_at(at), text.size, bit)
        })
    }

    @add_between(text, text.size - @sizes.key_at(done), text.size, edit met)
  }
}

internal fn TextTable.add_within(self, text: Str, edit met: Mask) {
  claim every bit in 0..mask_size {
    is_set(met, bit) == (is_set(old met, bit) or finds_within(@masks, text, bit))
  }

  for done in 0..@sizes.size {
    invariant every bit in 0..mask_size {
      is_set(met, bit)
        == (is_set(old met, bit)
          or any at in 0..done { @finds_sized(text, @sizes.key_at(at), bit) })
    }

    @add_sized(text, @sizes.key_at(done), edit met)
  }

  prove every bit in 0..mask_size {
    finds_within(@masks, text, bit)
      == any at in 0..@sizes.size { @finds_sized(text, @sizes.key_at(at), bit) }
  } by {
    @finds_by_size(text, bit)
  }
}

inline fn TextTable.add_sized(self, text: Str, size: Size, edit met: Mask) {
  claim every bit in 0..mask_size {
    is_set(met, bit) == (is_set(old met, bit) or @finds_sized(text, size, bit))
  }

  for from in 0..text.size + 1 { @add_between(text, from, from + size, edit met) }
}

inline fn TextTable.add_between(self, text: Str, from: Int, to: Int, edit met: Mask) {
  claim every bit in 0..mask_size {
    is_set(met, bit) == (is_set(old met, bit) or @finds_between(text, from, to, bit))
  }

  if text.slice(from, to) is some(part) and @masks.get(part) is some(mask) {
    add_mask(edit met, mask)
  }
}
