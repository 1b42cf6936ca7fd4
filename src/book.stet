// The history of one venue's quotes for one symbol.
import sorted
import ./market { Execution, Price, Quote, Timestamp }

// A quote, apart from its time. One that's cited is some alert's evidence, and is kept for good.
pub data Prices { bid: Price?, offer: Price?, is_cited: Bool = false }

pub fn Prices.quoted_at(self, time: Timestamp) -> Quote { Quote { time, bid: @bid, offer: @offer } }

pub type Book { pub readonly quotes: sorted.SortedMap<Timestamp, Prices> = sorted.SortedMap.new() }
  claim @quotes.is_valid()

pub fn Book.new() -> Book { Book {} }

// The quote that's stamped with exactly this time.
pub spec fn Book.get(self, time: Timestamp) -> Quote? { @quotes.get(time)?.quoted_at(time) }

// Whether `quote` takes the place of `standing` as the quote at `time`.
pub spec fn supersedes(quote: Quote, standing: Quote?, time: Timestamp) -> Bool {
  quote.time <= time and if standing is some(earlier) { earlier.time <= quote.time }
}

// Quotes may come in any order. Of two with the same timestamp, the one that's recorded last
// stands.
pub fn Book.record(edit self, quote: Quote, is_cited: Bool = false) {
  claim @get(quote.time) == quote
  claim every other: Timestamp {
    other == quote.time or @quotes.get(other) == (old @quotes).get(other)
  }

  claim every time: Timestamp {
    @at(time)
      == if supersedes(quote, (old self).at(time), time) { quote } else { (old self).at(time) }
  }

  _ = @quotes.put(quote.time, Prices { bid: quote.bid, offer: quote.offer, is_cited })
}

// Returns the quote as it stood at `time`, however old it was by then.
pub fn Book.at(self, time: Timestamp) -> Quote? {
  claim if result is some(quote) { quote.time <= time and @get(quote.time) == quote }
  claim every entry in @quotes.entries() {
    if entry.key <= time { result is some(quote) and entry.key <= quote.time }
  }

  entry = try @quotes.iter().at_most(time).descending().first()
  entry.value.quoted_at(entry.key)
}

// Searches back from the execution for a quote that allows its price, and returns the one where the
// search ends. If there's no such quote, that's the one that stood a second before the execution.
pub fn Book.look_back(self, execution: Execution) -> Quote? {
  start = market.second_before(execution.time)
  for entry in @quotes.iter().at_most(execution.time).descending() {
    quote = entry.value.quoted_at(entry.key)
    if quote.allows(execution) or quote.time <= start { return quote }
  }

  none
}

// Keeps one of this book's quotes for good.
pub fn Book.cite(edit self, quote: Quote) { @record(quote, is_cited: true) }

// Drops the quotes that had been replaced by `horizon`, unless they're cited. That has already been
// done as far as `done_before`, so the evidence that has built up there needn't be searched again.
pub fn Book.forget_before(edit self, horizon: Timestamp, done_before: Timestamp) {
  claim every time: Timestamp {
    if time >= horizon { @at(time) == (old self).at(time) }
  }

  end = @at(horizon)?.time else return
  var start: Timestamp = @at(done_before)?.time else 0
  while @first_time(start, end, is_cited: false) is some(first) {
    start = @first_time(first, end, is_cited: true) else end
    @quotes.remove_range(first, start)
  }
}

fn Book.first_time(self, start: Timestamp, end: Timestamp, is_cited: Bool) -> Timestamp? {
  for entry in @quotes.iter().at_least(start).less_than(end) {
    if entry.value.is_cited == is_cited { return entry.key }
  }

  none
}

// Counts the quotes, apart from those that `horizon` leaves only as evidence.
pub fn Book.working_count(self, horizon: Timestamp) -> Int {
  var count: Int = @quotes.size
  for entry in @quotes.iter().less_than(@at(horizon)?.time else 0) {
    if entry.value.is_cited { count -= 1 }
  }

  count
}
