// The bucket of each pinned slot, and the pinned slots of each bucket that has any.

import ./bits { is_set }
import ./slots { add_slot }

internal type Pins { buckets: Map<Size, Text> = Map(), slots: Map<Text, Set<Size>> = Map() }
  // The two maps agree.
  claim every slot: Size {
    every bucket: Text {
      (@buckets.get(slot) == bucket) == (@slots.get(bucket) is some(slots) and slots.has(slot))
    }
  }
  claim every bucket: Text { @slots.get(bucket)?.size != 0 }

internal fn Pins.new() -> Pins {
  claim every slot: Size { result.bucket_of(slot) is none }

  Pins {}
}

internal fn Pins.bucket_of(self, slot: Size) -> Str? { try @buckets.get(slot) }

// A row with the slots that are pinned to a bucket.
internal fn Pins.row_of(self, bucket: Str) -> List<u64> {
  claim every slot: Size { is_set(result, slot) == (@bucket_of(slot) == bucket) }

  var row = List<u64>()
  slots = @slots.get(bucket) else return row
  for pinned in slots {
    invariant every slot: Size {
      is_set(row, slot) == (slots.has(slot) and not _rest.has(slot))
    }

    add_slot(edit row, pinned)
  }

  row
}

// Replaces any pin that the slot has.
internal fn Pins.add(edit self, slot: Size, take bucket: Text) {
  claim every other: Size {
    @bucket_of(other) == if other == slot { bucket } else { (old self).bucket_of(other) }
  }

  _ = @remove(slot)
  @slots.get_or_insert(bucket, Set()).add(slot)
  @buckets[slot] = bucket
}

internal fn Pins.remove(edit self, slot: Size) -> Text? {
  claim result == (old self).bucket_of(slot) and @bucket_of(slot) is none
  claim every other: Size {
    other == slot or @bucket_of(other) == (old self).bucket_of(other)
  }

  bucket = try @buckets.swap_remove(slot)
  @slots[bucket].swap_remove(slot)
  if @slots[bucket].is_empty() { @slots.swap_remove(bucket) }
  bucket
}

internal spec fn Pins.count_in(self, bucket: Str) -> Int { @slots.get(bucket)?.size else 0 }

// Adds the pins to the buckets' counts. New buckets go at the end, by their first slots.
internal fn Pins.add_counts(self, edit counts: Map<Text, Int>) {
  proved require every bucket: Text { (counts.get(bucket) else 0) <= 1 << 56 }
  claim every bucket: Text {
    counts.get(bucket)
      == if @count_in(bucket) == 0 {
        (old counts).get(bucket)
      } else {
        ((old counts).get(bucket) else 0) + @count_in(bucket)
      }
  }

  // Only the order of the new buckets is settled here, and not the counts.
  for (_, bucket) in @new_buckets(counts) {
    invariant every name: Text {
      counts.get(name) == (old counts).get(name)
        or not (old counts).has(name) and counts.get(name) == 0 and @slots.has(name)
    }

    counts[bucket] = 0
  }

  spec placed = counts
  for bucket, slots in @slots {
    invariant every name: Text {
      counts.get(name)
        == if _rest.has(name) or not @slots.has(name) {
          placed.get(name)
        } else {
          (placed.get(name) else 0) + @count_in(name)
        }
    }

    counts.get_or_insert(bucket, 0) += slots.size
  }
}

// The buckets that have pins and no count, in the order of their first slots. Callers are promised
// no order, but this is the one that the counts had before the package was tuned. That of `slots`
// is shuffled whenever a bucket loses its last pin, and so a screen's list of buckets would be too.
fn Pins.new_buckets(self, counts: Map<Text, Int>) -> List<(Size, Str)> {
  from self
  claim every each in result { @slots.has(each.1) and not counts.has(each.1) }

  var buckets = List<(Size, Str)>()
  for bucket, slots in @slots {
    if counts.has(bucket) { continue }
    var first = slots.key_at(0)
    for slot in slots { first = min(first, slot) }
    buckets.push((first, bucket))
  }

  buckets.sort()
  buckets
}

internal proof fn Pins.counts_slots(self, bucket: Text, end: Size) {
  require every slot: Size { slot < end or @bucket_of(slot) is none }
  claim @count_in(bucket) == range_list(0, end).count(slot => @bucket_of(slot) == bucket)

  if @slots.get(bucket) is some(slots) {
    listed = slots.keys()
    prove every slot in listed { slots.has(slot) and @bucket_of(slot) == bucket }
    distinct_slots_count(listed, end)
    count_same(range_list(0, end), slot => listed.has(slot), slot => @bucket_of(slot) == bucket)
  }
}

proof fn distinct_slots_count(slots: [Int], end: Int) {
  require slots.all_distinct(slot => slot), every slot in slots { 0 <= slot < end }
  claim range_list(0, end).count(slot => slots.has(slot)) == slots.size

  if slots.last() is some(last) {
    rest = slots[..slots.size - 1]
    distinct_slots_count(rest, end)
    count_differs_at(range_list(0, end), last, slot => rest.has(slot), slot => slots.has(slot))
  }
}
