// A sorted map keeps the room of what's removed from it. This gives that back.
import sorted
import ./market { Timestamp }

// The entries move one at a time, since there may be no room for a copy.
pub fn repack<V: Equal + Copy>(edit map: sorted.SortedMap<Timestamp, V>) {
  proved require map.is_valid()
  claim map.is_valid()
  claim every time: Timestamp { map.get(time) == (old map).get(time) }

  var packed = sorted.SortedMap.new<Timestamp, V>()
  loop {
    invariant map.is_valid() and packed.is_valid()
    invariant every time: Timestamp { (old map).get(time) == (map.get(time) else packed.get(time)) }

    entry = map.pop_first() else break
    _ = packed.put(entry.key, entry.value)
  }

  map = packed
}
