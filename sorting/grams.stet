// Finds which of many long needles occur in a text, in one pass over it.
//
// Each needle is known by a *gram*, which is four bytes of it. A vector filter rules out nearly all
// of the places in the text, and the gram at each of the others is looked up in a hash table.

part proofs/grams

import ./bits { Mask, add_mask, is_set, leads_to, lowest_bit, mask_size }
import ./matching { occurs_in }
import ./text_table { finds_within }

internal const gram_size = 4
const block_size = 64

// The filter reads this far from the start of a block.
const block_reach = block_size + gram_size - 1

// With fewer needles than this, it's faster to search for each alone.
const min_filtered = 3

internal type GramIndex {
  internal readonly masks: Map<Text, Mask>,  // A needle's number is its position in this.
  filter: Filter,
  // The hash table. Its size is a power of two, or 0 for too few needles.
  chains: List<List<Gram>>,
}
  claim @chains.size == 0 or is_index(@masks, @masks.size, @filter, @chains)

type Gram { bytes: u32, offset: Size, needle: Size }

// The needles are dealt into eight groups, which each have a bit in these four tables. A gram may
// belong to a group only if each table has that bit for the hash of one pair of its bytes.
type Filter = [[u8; 64]; gram_size]

internal fn GramIndex.new(take masks: Map<Text, Mask>) -> GramIndex {
  proved require every text: Text { not masks.has(text) or text.size >= gram_size }
  claim identical(result.masks, masks)

  var filter: Filter = [[0; 64]; gram_size]
  if masks.size < min_filtered { return GramIndex { masks, filter, chains: [] } }

  chain_count = 2 << masks.size.bit_width()
  var chains = List.filled(chain_count, List<Gram>())
  for needle in 0..masks.size {
    invariant chains.size == chain_count and is_index(masks, needle, filter, chains)

    spec (old_filter, old_chains) = (filter, chains)
    text = masks.key_at(needle)
    offset = least_shared_offset(chains, text)
    bytes = text.bytes.load_le32(offset)
    chains[chain_of(bytes, chains.size)].push(Gram { bytes, offset, needle })
    admit(edit filter, text, offset, needle % 8)
    prove is_filed(text, needle, offset, filter, chains)
    prove every other in 0..needle {
      every at in 0..masks.key_at(other).size {
        if is_filed(masks.key_at(other), other, at, old_filter, old_chains) {
          is_filed(masks.key_at(other), other, at, filter, chains)
        }
      }
    } by {
      still_admits(old_filter, filter, masks.key_at(other), at)
    }
  }

  GramIndex { masks, filter, chains }
}

// Has the filter let through the gram at a place.
fn admit(edit filter: Filter, text: [u8], at: Size, group: Size) {
  proved require at + gram_size <= text.size and group < 8
  claim admits(filter, text, at)
  claim has_more_bits(old filter, filter)

  bit = u8(1) << group
  admit_pair(edit filter[0], pair_hash(text[at], text[at + 1]), bit)
  admit_pair(edit filter[1], pair_hash(text[at + 1], text[at + 2]), bit)
  admit_pair(edit filter[2], pair_hash(text[at + 2], text[at + 3]), bit)
  admit_pair(edit filter[3], pair_hash(text[at + 3], text[at]), bit)
}

fn admit_pair(edit groups: [u8; 64], hash: Int, bit: u8) {
  proved require 0 <= hash < 64
  claim groups[hash] & bit == bit and has_more_groups(old groups, groups)

  groups[hash] |= bit
}

// Needles often start alike, and so each is known by a part that the others don't use.
fn least_shared_offset(chains: [List<Gram>], text: [u8]) -> Size {
  proved require chains.size > 0 and text.size >= gram_size
  claim result + gram_size <= text.size

  var best: Size = 0, shortest = Int.max_value()
  for offset in reverse 0..=text.size - gram_size {
    length = chains[chain_of(text.load_le32(offset), chains.size)].size
    if length < shortest { (best, shortest) = (offset, length) }
    if length == 0 { break }
  }

  best
}

fn chain_of(gram: u32, chain_count: Size) -> Size {
  require chain_count > 0
  claim result < chain_count

  Int((u64(gram) *% 0x9e37_79b9_7f4a_7c15) >> 40) & (chain_count - 1)
}

inline fn pair_hash(first: u8, second: u8) -> Int { Int((first +% second *% 5) & 63) }

// Adds the mask of each needle that occurs in the text, or else gives up and returns false. It does
// that if it has too few needles, or if a repetitive text has a needle compared at too many places.
internal inline fn GramIndex.add_found(self, text: [u8], edit met: Mask) -> Bool {
  claim terminates
  claim @adds_only_found(text, old met, met)
  claim if result {
    every bit in 0..mask_size { is_set(met, bit) or not finds_within(@masks, text, bit) }
  }

  if @chains.is_empty() { return false }

  var comparisons_left = 2 * @masks.size + block_size
  var start: Size = 0
  while start + gram_size <= text.size {
    invariant every place in 0..start { @has_searched(text, place, met) }

    (block, found) = next_places(@filter, text, start)
    var places = found
    while places != 0 {
      invariant comparisons_left >= 0 and @adds_only_found(text, old met, met)
      invariant every k in 0..64 {
        if has_bit(places, k) { block + k + gram_size <= text.size }
      }

      invariant every place in 0..block + block_size {
        has_bit(places, place - block) or @has_searched(text, place, met)
      }

      place = block + places.trailing_zeros()
      proof lowest_bit(places)
      places &= places - 1
      comparisons_left -= @add_at(text, place, edit met)
      if comparisons_left < 0 { return false }
    }

    start = block + block_size
  }

  proof @search_is_complete(text, met)
  true
}

// Adds the needles that have their gram at a place, and returns how many it compared.
inline fn GramIndex.add_at(self, text: [u8], place: Size, edit met: Mask) -> Size {
  proved require @chains.size > 0 and place + gram_size <= text.size
  claim @adds_only_found(text, old met, met) and @has_searched(text, place, met)

  bytes = text.load_le32(place)
  chain = @chains[chain_of(bytes, @chains.size)]
  var compared: Size = 0
  for gram in chain {
    if gram.bytes != bytes or gram.offset > place { continue }
    proof appears_at_starts_with(text, @masks.key_at(gram.needle), place - gram.offset)
    if text[place - gram.offset..].starts_with(@masks.key_at(gram.needle)) {
      add_mask(edit met, @masks.value_at(gram.needle))
    }

    compared += 1
  }

  compared
}

// Returns where a block starts, and a bit for each place in it that the filter lets through. No
// place between `start` and that block gets through.
simd fn next_places(filter: Filter, text: [u8], start: Size) -> (Size, u64) {
  require start + gram_size <= text.size
  claim result.0 <= text.size
  claim every k in 0..64 {
    if has_bit(result.1, k) { result.0 + k + gram_size <= text.size }
  }

  claim every place in start..result.0 + block_size {
    if admits(filter, text, place) { has_bit(result.1, place - result.0) }
  }

  if text.size < block_reach {
    var padded = [u8(0); block_reach]
    padded[..text.size].copy_from(text)
    return (0, places_in(filter, padded, 0) & ((u64(1) << (text.size - gram_size + 1)) - 1))
  }

  var block = start
  last = text.size - block_reach
  while block < last {
    // No place that's been skipped could get through the filter.
    invariant every place in start..block { not admits(filter, text, place) }

    places = places_in(filter, text, block)
    if places != 0 { return (block, places) }
    block += block_size
  }

  // The last block overlaps the one before.
  (last, places_in(filter, text, last) & (u64.max_value() <<% (block - last)))
}

inline fn places_in(filter: Filter, text: [u8], block: Size) -> u64 {
  require block + block_reach <= text.size
  claim every place in block..block + block_size {
    has_bit(result, place - block) == admits(filter, text, place)
  }

  bytes = text[block..block + block_reach]
  (first, second, third, fourth) = (filter[0], filter[1], filter[2], filter[3])
  var groups = [u8(0); block_size]
  for at in 0..block_size {
    groups[at] = first[pair_hash(bytes[at], bytes[at + 1])]
      & second[pair_hash(bytes[at + 1], bytes[at + 2])]
      & third[pair_hash(bytes[at + 2], bytes[at + 3])]
      & fourth[pair_hash(bytes[at + 3], bytes[at])]
  }

  var places: u64 = 0
  for at in 0..block_size {
    invariant every k in 0..64 { has_bit(places, k) == (k < at and groups[k] != 0) }

    places |= if groups[at] != 0 { u64(1) << at } else { 0 }
  }

  places
}
