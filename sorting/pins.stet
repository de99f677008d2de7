// The bucket of each pinned slot, and the pinned slots of each bucket that has any.

internal type Pins { buckets: Map<Size, Text> = Map(), slots: Map<Text, Set<Size>> = Map() }

internal fn Pins.new() -> Pins { Pins {} }

internal fn Pins.bucket_of(self, slot: Size) -> Str? { try @buckets.get(slot) }

internal fn Pins.each_in(self, bucket: Str, visit: fn(Size)) {
  for slot in @slots.get(bucket) else return { visit(slot) }
}

// Replaces any pin that the slot has.
internal fn Pins.add(edit self, slot: Size, take bucket: Text) {
  _ = @remove(slot)
  @slots.get_or_insert(bucket, Set()).add(slot)
  @buckets[slot] = bucket
}

internal fn Pins.remove(edit self, slot: Size) -> Text? {
  bucket = try @buckets.swap_remove(slot)
  @slots[bucket].swap_remove(slot)
  if @slots[bucket].is_empty() { @slots.swap_remove(bucket) }
  bucket
}

// Adds the pins to the buckets' counts. New buckets go at the end, by their first slots.
internal fn Pins.add_counts(self, edit counts: Map<Text, Int>) {
  var others = List<(Size, Str, Size)>()
  for bucket, slots in @slots {
    if edit counts.get(bucket) is some(count) {
      count += slots.size
    } else {
      var first = slots.key_at(0)
      for slot in slots { first = min(first, slot) }
      others.push((first, bucket, slots.size))
    }
  }

  others.sort()
  for (_, bucket, count) in others { counts[bucket] = count }
}
