// The rare quotes of a book whose prices don't fit their slots.
import sorted
import ./market { Price, Quote, Timestamp }
import ./packing

data Prices { bid: Price?, offer: Price? }

// Most books have none, so the map is behind a pointer.
pub type LargeQuotes { by_time: Box<sorted.SortedMap<Timestamp, Prices>>? = none }
  claim if @by_time is some(map) { map.value.is_valid() }

pub LargeQuotes is Equal

pub fn LargeQuotes.new() -> LargeQuotes { LargeQuotes {} }

pub fn LargeQuotes.count(self) -> Int { @by_time?.value.size else 0 }

pub fn LargeQuotes.get(self, time: Timestamp) -> Quote? {
  prices = try @by_time?.value.get(time)
  Quote { time, bid: prices.bid, offer: prices.offer }
}

pub fn LargeQuotes.put(edit self, quote: Quote) {
  claim every time: Timestamp {
    @get(time) == if time == quote.time { some(quote) } else { (old self).get(time) }
  }

  var map = @by_time.take() else Box.of(sorted.SortedMap.new<Timestamp, Prices>())
  _ = map.value.put(quote.time, Prices { bid: quote.bid, offer: quote.offer })
  @by_time = map
}

pub fn LargeQuotes.remove(edit self, removed: Timestamp) {
  claim every time: Timestamp {
    @get(time) == if time == removed { none } else { (old self).get(time) }
  }

  var map = @by_time.take() else return
  _ = map.value.remove(removed)
  if not map.value.is_empty() { @by_time = map }
}

pub fn LargeQuotes.remove_range(edit self, start: Timestamp, end: Timestamp) {
  claim every time: Timestamp {
    @get(time) == if start <= time < end { none } else { (old self).get(time) }
  }

  var map = @by_time.take() else return
  map.value.remove_range(start, end)
  if not map.value.is_empty() { @by_time = map }
}

pub fn LargeQuotes.repack(edit self) {
  claim every time: Timestamp { @get(time) == (old self).get(time) }

  if edit @by_time is some(map) { packing.repack(edit map.value) }
}
