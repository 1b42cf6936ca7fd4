// The history of one venue's quotes for one symbol.
import sorted
import ./market { Execution, Quote, Timestamp }

pub type Book { pub readonly quotes: sorted.SortedMap<Int, Quote> = sorted.SortedMap.new() }
  claim @quotes.is_valid()
  claim every entry in @quotes.entries() { entry.value.time == entry.key }

pub fn Book.new() -> Book { Book {} }

// Whether `quote` takes the place of `standing` as the quote at `time`.
pub spec fn supersedes(quote: Quote, standing: Quote?, time: Timestamp) -> Bool {
  quote.time <= time and if standing is some(earlier) { earlier.time <= quote.time }
}

// Quotes may come in any order. Of two with the same timestamp, the one that's recorded last
// stands.
pub fn Book.record(edit self, quote: Quote) {
  claim @quotes.get(quote.time) == quote
  claim every other: Int {
    other == quote.time or @quotes.get(other) == (old @quotes).get(other)
  }

  claim every time: Timestamp {
    @at(time)
      == if supersedes(quote, (old self).at(time), time) { quote } else { (old self).at(time) }
  }

  _ = @quotes.put(quote.time, quote)
}

// Returns the quote as it stood at `time`, however old it was by then.
pub fn Book.at(self, time: Timestamp) -> Quote? {
  claim if result is some(quote) { quote.time <= time and @quotes.get(quote.time) == quote }
  claim every entry in @quotes.entries() {
    if entry.value.time <= time { result is some(quote) and entry.value.time <= quote.time }
  }

  @quotes.iter().at_most(time).descending().first()?.value
}

// Searches back from the execution for a quote that allows its price, and returns the one where the
// search ends. If there's no such quote, that's the one that stood a second before the execution.
pub fn Book.look_back(self, execution: Execution) -> Quote? {
  start = market.second_before(execution.time)
  for entry in @quotes.iter().at_most(execution.time).descending() {
    if entry.value.allows(execution) or entry.key <= start { return entry.value }
  }

  none
}

// Drops the quotes that had been replaced by `horizon`.
pub fn Book.forget_before(edit self, horizon: Timestamp) {
  claim every time: Timestamp {
    if time >= horizon { @at(time) == (old self).at(time) }
  }

  if @at(horizon) is some(standing) { @quotes.remove_range(0, standing.time) }
}
