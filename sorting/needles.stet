// Finds which of many texts, the *needles*, occur in another, in one pass over it.
//
// Each needle is known by a *gram*, which is four bytes of it. A vector filter rules out nearly all
// of the places in the text, and the gram at each of the others is looked up in a hash table.

const gram_size = 4
const block_size = 64

// The filter reads this far from the start of a block.
const block_reach = block_size + gram_size - 1

// With fewer needles than this, it's faster to search for each alone.
const min_filtered = 3

internal type Needles {
  texts: List<Text>,
  unfiltered: List<Size>,  // The positions of those that are searched for alone.
  filter: Filter,
  chains: List<List<Gram>>,  // The hash table. Its size is a power of two.
}

type Gram { bytes: u32, offset: Size, needle: Size }

// The needles are dealt into eight groups, which each have a bit in these four tables. A gram may
// belong to a group only if each table has that bit for the hash of one pair of its bytes.
type Filter = [[u8; 64]; gram_size]

internal fn Needles.new(take texts: List<Text>) -> Needles {
  is_worth_it = texts.count(text => text.size >= gram_size) >= min_filtered
  chain_count = if is_worth_it { 2 << texts.size.bit_width() } else { 0 }
  var unfiltered = List<Size>(), filter: Filter = [[0; 64]; gram_size]
  var chains = List.filled(chain_count, List<Gram>())
  for needle, text in texts {
    if not is_worth_it or text.size < gram_size {
      unfiltered.push(needle)
      continue
    }

    gram = least_shared_gram(chains, text, needle)
    chains[chain_of(gram.bytes, chains.size)].push(gram)
    bytes = gram.bytes.le_bytes()
    for k in 0..gram_size {
      filter[k][pair_hash(bytes[k], bytes[(k + 1) % gram_size])] |= u8(1) << (needle % 8)
    }
  }

  Needles { texts, unfiltered, filter, chains }
}

// Needles often start alike, and so each is known by a part that the others don't use.
fn least_shared_gram(chains: [List<Gram>], text: [u8], needle: Size) -> Gram {
  var best = Gram { bytes: 0, offset: 0, needle }, shortest = Int.max_value()
  for offset in reverse 0..=text.size - gram_size {
    bytes = text.load_le32(offset)
    length = chains[chain_of(bytes, chains.size)].size
    if length < shortest { (best, shortest) = (Gram { bytes, offset, needle }, length) }
    if length == 0 { break }
  }

  best
}

fn chain_of(gram: u32, chain_count: Size) -> Size {
  Int((u64(gram) *% 0x9e37_79b9_7f4a_7c15) >> 40) & (chain_count - 1)
}

inline fn pair_hash(first: u8, second: u8) -> Int { Int((first +% second *% 5) & 63) }

// Visits the position of each needle that occurs in the text, at least once.
internal fn Needles.each_in(self, text: [u8], visit: fn(Size)) {
  for needle in @unfiltered {
    if text.contains(@texts[needle]) { visit(needle) }
  }

  if @chains.is_empty() { return }

  // A repetitive text could have a long needle compared at each place, so it's searched plainly.
  var comparisons_left = 2 * @texts.size + block_size
  var start: Size = 0
  while start + gram_size <= text.size {
    (block, found) = next_places(@filter, text, start)
    var places = found
    while places != 0 {
      place = block + places.trailing_zeros()
      places &= places - 1
      bytes = text.load_le32(place)
      for gram in @chains[chain_of(bytes, @chains.size)] {
        if gram.bytes != bytes or gram.offset > place { continue }
        if text[place - gram.offset..].starts_with(@texts[gram.needle]) { visit(gram.needle) }
        comparisons_left -= 1
      }

      if comparisons_left < 0 { return @each_plainly(text, visit) }
    }

    start = block + block_size
  }
}

fn Needles.each_plainly(self, text: [u8], visit: fn(Size)) {
  for needle, part in @texts {
    if text.contains(part) { visit(needle) }
  }
}

// Returns where a block starts, and a bit for each place in it that the filter lets through. No
// place between `start` and that block gets through.
simd fn next_places(filter: Filter, text: [u8], start: Size) -> (Size, u64) {
  require start + gram_size <= text.size

  if text.size < block_reach {
    var padded = [u8(0); block_reach]
    padded[..text.size].copy_from(text)
    return (0, places_in(filter, padded) & ((u64(1) << (text.size - gram_size + 1)) - 1))
  }

  var block = start
  last = text.size - block_reach
  while block < last {
    places = places_in(filter, text[block..block + block_reach])
    if places != 0 { return (block, places) }
    block += block_size
  }

  // The last block overlaps the one before.
  (last, places_in(filter, text[last..]) & (u64.max_value() <<% (block - last)))
}

inline fn places_in(filter: Filter, bytes: [u8]) -> u64 {
  require bytes.size == block_reach

  (first, second, third, fourth) = (filter[0], filter[1], filter[2], filter[3])
  var groups = [u8(0); block_size]
  for at in 0..block_size {
    groups[at] = first[pair_hash(bytes[at], bytes[at + 1])]
      & second[pair_hash(bytes[at + 1], bytes[at + 2])]
      & third[pair_hash(bytes[at + 2], bytes[at + 3])]
      & fourth[pair_hash(bytes[at + 3], bytes[at])]
  }

  var places: u64 = 0
  for at in 0..block_size {
    places |= if groups[at] != 0 { u64(1) << at } else { 0 }
  }

  places
}
