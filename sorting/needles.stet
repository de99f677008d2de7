// The search for `:contains`. It finds which of many texts, the *needles*, occur in another, and
// answers with the bits of their tests.
//
// The plain way is to search for each needle in turn. Many long needles are found faster by their
// grams (grams.stet), and many short ones by looking up each piece of the text (text_table.stet).

import ./bits { Mask, add_mask, file_under, is_set, leads_to, mask_size }
import ./grams { GramIndex, gram_size }
import ./matching { occurs_in }
import ./text_table { TextTable, finds_within }

// A text that a test looks for, and that test's bit.
internal data Needle { text: read Text, bit: Size }

// A short needle is one that has no room for a gram.
internal type Needles { short: TextTable, long: GramIndex }

// Whether the test at a bit looks for a text.
internal spec fn Needles.has(self, part: Text, bit: Int) -> Bool {
  leads_to(@short.masks, part, bit) or leads_to(@long.masks, part, bit)
}

// Whether the test at a bit looks for something that occurs in a text.
internal spec fn Needles.finds(self, text: Str, bit: Int) -> Bool {
  finds_within(@short.masks, text, bit) or finds_within(@long.masks, text, bit)
}

spec fn lists(needles: [Needle], part: Text, bit: Int) -> Bool {
  any needle in needles { needle.text == part and needle.bit == bit }
}

internal fn Needles.new(needles: [Needle]) -> Needles {
  proved require every needle in needles { needle.bit < mask_size }
  claim every part: Text {
    every bit in 0..mask_size { result.has(part, bit) == lists(needles, part, bit) }
  }

  var short = TextTable.new(), long = Map<Text, Mask>()
  for done, needle in needles {
    invariant every part: Text {
      every bit in 0..mask_size {
        (leads_to(short.masks, part, bit) or leads_to(long, part, bit))
          == lists(needles[..done], part, bit)
      }
    }

    if needle.text.size < gram_size {
      short.add(needle.text, needle.bit)
    } else {
      file_under(edit long, needle.text, needle.bit)
    }
  }

  Needles { short, long: GramIndex.new(long) }
}

// Adds the bit of each needle that occurs in the text.
internal fn Needles.add_found(self, text: Str, edit met: Mask) {
  claim terminates
  claim every bit in 0..mask_size {
    is_set(met, bit) == (is_set(old met, bit) or @finds(text, bit))
  }

  // Looking up the text's pieces is quicker only if it has fewer places than there are needles.
  if text.size < @short.masks.size {
    @short.add_within(text, edit met)
  } else {
    search_for_each(@short.masks, text, edit met)
  }

  if not @long.add_found(text, edit met) { search_for_each(@long.masks, text, edit met) }
}

inline fn search_for_each(needles: Map<Text, Mask>, text: Str, edit met: Mask) {
  claim every bit in 0..mask_size {
    is_set(met, bit) == (is_set(old met, bit) or finds_within(needles, text, bit))
  }

  for needle, mask in needles {
    invariant every bit in 0..mask_size {
      is_set(met, bit)
        == (is_set(old met, bit) or any done: Text {
          not _rest.has(done) and leads_to(needles, done, bit) and occurs_in(done, text)
        })
    }

    if text.contains(needle) { add_mask(edit met, mask) }
  }
}
