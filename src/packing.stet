// A sorted map keeps the room of what's removed from it. This gives that back.
import sorted
import ./market { Timestamp }

type ByTime<V> = sorted.SortedMap<Timestamp, V>

// The entries move this many at a time, since there may be no room for a copy of them all.
const step = 2_048

pub fn repack<V: Equal + Plain>(edit map: sorted.SortedMap<Timestamp, V>) {
  proved require map.is_valid()
  claim map.is_valid()
  claim every time: Timestamp { map.get(time) == (old map).get(time) }

  var packed = sorted.SortedMap.new<Timestamp, V>()
  loop {
    invariant every time: Timestamp { (old map).get(time) == (map.get(time) else packed.get(time)) }

    last = last_of_step(map) else break
    copy_through(last, map, edit packed)
    remove_through(last, edit map)
  }

  map = packed
}

fn last_of_step<V>(map: ByTime<V>) -> Timestamp? {
  claim if result is none { map.last() is none }

  var count = 0
  for entry in map.iter() {
    count += 1
    if count == step { return entry.key }
  }

  map.last()?.key
}

fn copy_through<V: Equal + Plain>(last: Timestamp, map: ByTime<V>, edit target: ByTime<V>) {
  proved require map.is_valid() and target.is_valid()
  claim target.is_valid()
  claim every time: Timestamp {
    target.get(time)
      == if time <= last and map.has(time) { map.get(time) } else { (old target).get(time) }
  }

  for entry in map.iter().at_most(last) {
    invariant target.is_valid()
    invariant every each in _rest.entries() { each.key <= last and map.get(each.key) == each.value }
    invariant every time: Timestamp {
      if time <= last and map.has(time) {
        target.get(time) == map.get(time) or _rest.entries().any(each => each.key == time)
      } else {
        target.get(time) == (old target).get(time)
      }
    }

    _ = target.put(entry.key, entry.value)
  }
}

fn remove_through<V: Equal + Plain>(last: Timestamp, edit map: ByTime<V>) {
  proved require map.is_valid()
  claim map.is_valid()
  claim every time: Timestamp {
    map.get(time) == if time <= last { none } else { (old map).get(time) }
  }

  map.remove_range(0, last)
  _ = map.remove(last)
}
