// A sorted map keeps the room of what's removed from it. This gives that back.
import sorted
import ./market { Timestamp }

// The entries move this many at a time, since there may be no room for a copy of them all.
const step = 2_048

pub fn repack<V: Equal + Copy>(edit map: sorted.SortedMap<Timestamp, V>) {
  proved require map.is_valid()
  claim map.is_valid()
  claim every time: Timestamp { map.get(time) == (old map).get(time) }

  var packed = sorted.SortedMap.new<Timestamp, V>()
  loop {
    invariant map.is_valid() and packed.is_valid()
    invariant every time: Timestamp { (old map).get(time) == (map.get(time) else packed.get(time)) }

    last = last_of_step(map) else break
    for entry in map.iter().at_most(last) { _ = packed.put(entry.key, entry.value) }

    map.remove_range(0, last)
    _ = map.remove(last)
  }

  map = packed
}

fn last_of_step<V>(map: sorted.SortedMap<Timestamp, V>) -> Timestamp? {
  claim (result is none) == (map.size == 0)

  var count = 0
  for entry in map.iter() {
    count += 1
    if count == step { return entry.key }
  }

  map.last()?.key
}
