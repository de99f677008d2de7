// Why the search misses no needle.

part of grams

// The groups that a gram of these bytes may belong to.
spec fn groups_of(filter: Filter, a: u8, b: u8, c: u8, d: u8) -> u8 {
  filter[0][pair_hash(a, b)]
    & filter[1][pair_hash(b, c)]
    & filter[2][pair_hash(c, d)]
    & filter[3][pair_hash(d, a)]
}

// Whether the filter lets through the gram at a place.
spec fn admits(filter: Filter, text: [u8], at: Int) -> Bool {
  0 <= at <= text.size - gram_size
    and groups_of(filter, text[at], text[at + 1], text[at + 2], text[at + 3]) != 0
}

spec fn has_more_bits(before: Filter, after: Filter) -> Bool {
  every k in 0..gram_size { has_more_groups(before[k], after[k]) }
}

spec fn has_more_groups(before: [u8; 64], after: [u8; 64]) -> Bool {
  opaque

  every hash in 0..64 { before[hash] & ~after[hash] == 0 }
}

proof fn still_admits(before: Filter, after: Filter, text: [u8], at: Int) {
  require has_more_bits(before, after), admits(before, text, at)
  claim admits(after, text, at)
}

// Whether the filter and the hash table know a needle by its gram at an offset.
spec fn is_filed(
  text: [u8],
  needle: Int,
  offset: Int,
  filter: Filter,
  chains: [List<Gram>],
) -> Bool {
  chains.size > 0
    and admits(filter, text, offset)
    and any gram in chains[chain_of(text.load_le32(offset), chains.size)] {
      gram.needle == needle and gram.offset == offset and gram.bytes == text.load_le32(offset)
    }
}

// Whether each of the first few needles can be found, and no others are named.
spec fn is_index(masks: Map<Text, Mask>, count: Int, filter: Filter, chains: [List<Gram>]) -> Bool {
  count <= masks.size
    and (every chain in chains {
      every gram in chain { gram.needle < count }
    })
    and every needle in 0..count {
      text = masks.entry_list()[needle].key
      any offset in 0..text.size { is_filed(text, needle, offset, filter, chains) }
    }
}

internal spec fn GramIndex.adds_only_found(self, text: [u8], before: Mask, after: Mask) -> Bool {
  every bit in 0..mask_size {
    if is_set(before, bit) {
      is_set(after, bit)
    } else {
      not is_set(after, bit) or finds_within(@masks, text, bit)
    }
  }
}

// Whether a needle's mask has been added, if the needle has its gram at a place.
spec fn GramIndex.has_compared(self, text: [u8], place: Int, gram: Gram, met: Mask) -> Bool {
  not (gram.needle < @masks.size
      and 0 <= place <= text.size - gram_size
      and gram.bytes == text.load_le32(place)
      and appears_at(text, @masks.key_at(gram.needle), place - gram.offset))
    or every bit in 0..mask_size {
      is_set(met, bit) or not is_set(@masks.value_at(gram.needle), bit)
    }
}

spec fn GramIndex.has_searched(self, text: [u8], place: Int, met: Mask) -> Bool {
  @chains.size == 0
    or not admits(@filter, text, place)
    or every gram in @chains[chain_of(text.load_le32(place), @chains.size)] {
      @has_compared(text, place, gram, met)
    }
}

// A needle that occurs in a text has its gram there too.
proof fn gram_occurs(filter: Filter, text: [u8], part: [u8], at: Int, offset: Int) {
  require appears_at(text, part, at), admits(filter, part, offset)
  claim admits(filter, text, at + offset)
  claim text.load_le32(at + offset) == part.load_le32(offset)
}

proof fn GramIndex.search_is_complete(self, text: [u8], met: Mask) {
  require @chains.size > 0, every place in 0..text.size { @has_searched(text, place, met) }
  claim every bit in 0..mask_size { is_set(met, bit) or not finds_within(@masks, text, bit) }

  prove every needle in 0..@masks.size {
    every offset in 0..@masks.key_at(needle).size {
      every at in 0..=text.size {
        if appears_at(text, @masks.key_at(needle), at)
            and is_filed(@masks.key_at(needle), needle, offset, @filter, @chains) {
          every bit in 0..mask_size { is_set(met, bit) or not is_set(@masks.value_at(needle), bit) }
        }
      }
    }
  } by {
    gram_occurs(@filter, text, @masks.key_at(needle), at, offset)
  }
}
