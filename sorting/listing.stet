// Lists the keys of some slots, in batches on several cores.

import parallel
import ./slots { batch_size, is_in_any, slots_in_batch }

// Whether these are the keys of the slots in a range that any of some rows has, in order.
internal spec fn lists_keys<K: Key>(
  listed: [K],
  keys: Set<K>,
  rows: [[u64]],
  start: Int,
  end: Int,
) -> Bool {
  (every at, key in listed {
    keys.position(key) is some(slot)
      and start <= slot < end
      and is_in_any(rows, slot)
      and every earlier in 0..at { (keys.position(listed[earlier]) else slot) < slot }
  })
    and every slot in max(start, 0)..min(end, keys.size) {
      listed.has(keys.key_at(slot)) or not is_in_any(rows, slot)
    }
}

// A key's position in the set is its slot.
internal fn keys_in<K: Key + Copy + Owned>(keys: Set<K>, rows: [[u64]]) -> List<K> {
  proved require every slot: Size { slot < keys.size or not is_in_any(rows, slot) }
  claim every key: K {
    result.has(key) == (keys.position(key) is some(slot) and is_in_any(rows, slot))
  }

  claim result.all_distinct(key => key)

  batches =
    parallel.filled_by(keys.size.ceil_div(batch_size), batch => keys_in_batch(keys, rows, batch))
  var all = List<K>()
  all.reserve(total_size(batches))
  for done, batch in take batches {
    invariant lists_keys(all, keys, rows, 0, done * batch_size)

    all.append(batch)
  }

  all
}

fn total_size<K>(batches: [List<K>]) -> Size {
  var total: Size = 0
  for batch in batches {
    total = Size.of(total + batch.size) else panic("the keys fit in memory")
  }

  total
}

fn keys_in_batch<K: Key + Copy + Owned>(keys: Set<K>, rows: [[u64]], batch: Size) -> List<K> {
  proved require batch * batch_size < keys.size
  proved require every slot: Size { slot < keys.size or not is_in_any(rows, slot) }
  claim lists_keys(result, keys, rows, batch * batch_size, (batch + 1) * batch_size)

  slots = slots_in_batch(rows, batch)

  // No two keys are equal, but comparing them brings them into the cache many at a time. Copying
  // them would wait for just a few at once, and there is no way to prefetch a K.
  for at in 1..slots.size by 2 {
    if keys.key_at(slots[at - 1]) == keys.key_at(slots[at]) { panic("each slot has its own key") }
  }

  slots.map(slot => copy keys.key_at(slot))
}
