// The history of one venue's quotes for one symbol.
part book_memory

import sorted
import ./large_quotes { LargeQuotes }
import ./market { Execution, Price, Quote, Timestamp }
import ./packing
import ./sizes
import ./slot { Slot }

type Slots = sorted.SortedMap<Timestamp, Slot>

fn unpack(time: Timestamp, packed: Slot, large: LargeQuotes) -> Quote {
  large.get(time) else packed.quoted_at(time)
}

// Sums up the quotes that come after one time, as far as `widest.time`, by their lowest bid and
// their highest offer.
data Run { after: Timestamp, widest: Quote }

const run_size = 128

pub type Book {
  quotes: Slots = sorted.SortedMap.new(),
  large: LargeQuotes = LargeQuotes.new(),

  // Without these, each of a burst of alerts would search a whole second of quotes. They're a
  // cache, and aren't saved.
  runs: List<Run> = [],

  pub readonly waste: Waste = Waste {},
}
  claim @quotes.is_valid()
  claim every run in @runs {
    run.widest.time <= @runs_end() and covers(run, @quotes, @large)
  }

spec fn covers(run: Run, quotes: Slots, large: LargeQuotes) -> Bool {
  every entry in quotes.entries() {
    if run.after < entry.key <= run.widest.time {
      is_within(unpack(entry.key, entry.value, large), run.widest)
    }
  }
}

spec fn is_within(quote: Quote, widest: Quote) -> Bool {
  (if quote.bid is some(bid) { widest.bid is some(lowest) and lowest <= bid })
    and (if quote.offer is some(offer) { widest.offer is some(highest) and offer <= highest })
}

pub fn Book.new() -> Book { Book {} }

// The quote that's stamped with exactly this time.
pub spec fn Book.get(self, time: Timestamp) -> Quote? {
  unpack(time, try @quotes.get(time), @large)
}

fn Book.quote_in(self, entry: sorted.Entry<Timestamp, Slot>) -> Quote {
  unpack(entry.key, entry.value, @large)
}

pub spec fn Book.is_cited(self, time: Timestamp) -> Bool { @quotes.get(time)?.is_cited() == true }

spec fn Book.has_same_quote_at(self, time: Timestamp, other: Book) -> Bool {
  @quotes.get(time) == other.quotes.get(time) and @large.get(time) == other.large.get(time)
}

// Forgetting can't change this answer, since it's none or a cited quote.
pub spec fn Book.keeps(self, answer: Quote?) -> Bool {
  if answer is some(quote) { @is_cited(quote.time) }
}

// Every search has the same answer, and what was cited still is.
pub spec fn has_same_quotes(before: Book, after: Book) -> Bool {
  (every time: Timestamp { after.at(time) == before.at(time) })
    and (every time: Timestamp {
      if before.is_cited(time) { after.is_cited(time) }
    })
    and every execution: Execution { after.look_back(execution) == before.look_back(execution) }
}

// Whether `quote` takes the place of `standing` as the quote at `time`.
pub spec fn supersedes(quote: Quote, standing: Quote?, time: Timestamp) -> Bool {
  quote.time <= time and if standing is some(earlier) { earlier.time <= quote.time }
}

// Quotes may come in any order. Of two with the same timestamp, the one that's recorded last
// stands.
pub fn Book.record(edit self, quote: Quote, is_cited: Bool = false) {
  claim @get(quote.time) == quote
  claim every other: Timestamp { other == quote.time or @has_same_quote_at(other, old self) }

  claim every time: Timestamp {
    @at(time)
      == if supersedes(quote, (old self).at(time), time) { quote } else { (old self).at(time) }
  }

  claim every execution: Execution {
    if execution.time < quote.time { @look_back(execution) == (old self).look_back(execution) }
  }

  if quote.time <= @runs_end() { @runs.clear() }
  is_earlier = quote.time < @last_time()
  is_new = @quotes.put(quote.time, Slot.new(quote, is_cited)) is none
  if is_earlier and is_new { @waste.is_disordered = true }
  if slot.fits(quote) { @large.remove(quote.time) } else { @large.put(quote) }
}

// Returns the quote as it stood at `time`, however old it was by then.
pub fn Book.at(self, time: Timestamp) -> Quote? {
  claim if result is some(quote) { quote.time <= time and @get(quote.time) == quote }
  claim every entry in @quotes.entries() {
    if entry.key <= time { result is some(quote) and entry.key <= quote.time }
  }

  entry = try @quotes.iter().at_most(time).descending().first()
  @quote_in(entry)
}

// Returns the latest quote in the second before the execution that allows its price. If none was
// made in that second, it returns the one that stood when the second began, whatever its price.
pub fn Book.look_back(self, execution: Execution) -> Quote? {
  claim if result is some(quote) { @get(quote.time) == quote and ends_search(execution, quote) }
  claim every time: Timestamp {
    if @get(time) is some(stamped) and ends_search(execution, stamped) {
      result is some(quote) and time <= quote.time
    }
  }

  start = market.second_before(execution.time)
  var end = execution.time
  for run in reverse @runs[..@runs.partition_point(run => run.widest.time <= execution.time)] {
    invariant end <= execution.time and @allows_none(execution, end, execution.time)

    if run.widest.time <= start or run.widest.allows(execution) { break }
    if run.widest.time < end and @last_allowing(execution, run.widest.time, end) is some(quote) {
      return quote
    }

    end = min(end, run.after)
  }

  @last_allowing(execution, start, end) else @at(start)
}

spec fn ends_search(execution: Execution, quote: Quote) -> Bool {
  quote.time <= execution.time
    and (quote.allows(execution) or quote.time <= market.second_before(execution.time))
}

spec fn Book.allows_none(self, execution: Execution, after: Timestamp, end: Timestamp) -> Bool {
  every entry in @quotes.entries() {
    if after < entry.key <= end { not @quote_in(entry).allows(execution) }
  }
}

fn Book.last_allowing(self, execution: Execution, after: Timestamp, end: Timestamp) -> Quote? {
  claim @allows_none(execution, result?.time else after, end)
  claim if result is some(quote) {
    after < quote.time <= end and @get(quote.time) == quote and quote.allows(execution)
  }

  for entry in @quotes.iter().greater_than(after).at_most(end).descending() {
    invariant every each in @quotes.entries() {
      if after < each.key <= end and @quote_in(each).allows(execution) { _rest.entries().has(each) }
    }

    quote = @quote_in(entry)
    if quote.allows(execution) { return quote }
  }

  none
}

// Speeds up `look_back` as far as `time`, and changes no answer.
pub fn Book.add_runs(edit self, time: Timestamp) {
  claim has_same_quotes(old self, self)

  while @next_run(time) is some(run) { @runs.push(run) }
}

// Returns none if there aren't enough quotes for one by `time`.
fn Book.next_run(self, time: Timestamp) -> Run? {
  claim if result is some(run) {
    run.widest.time >= @runs_end() and covers(run, @quotes, @large)
  }

  after = @runs_end()
  var widest = Quote { time: after, bid: none, offer: none }, count = 0
  for entry in @quotes.iter().greater_than(after).at_most(time) {
    invariant after <= widest.time and covers(Run { after, widest }, @quotes, @large)
    invariant every each in _rest.entries() { each.key > widest.time }
    invariant every each in @quotes.entries() {
      if widest.time < each.key <= time { _rest.entries().has(each) }
    }

    widest = widened(widest, @quote_in(entry))
    count += 1
    if count == run_size { return Run { after, widest } }
  }

  none
}

fn widened(widest: Quote, next: Quote) -> Quote {
  Quote {
    time: next.time,
    bid: if next.bid is some(bid) { min(bid, widest.bid else bid) } else { widest.bid },
    offer: if next.offer is some(offer) {
      max(offer, widest.offer else offer)
    } else {
      widest.offer
    },
  }
}

fn Book.last_time(self) -> Timestamp { @quotes.last()?.key else 0 }

fn Book.runs_end(self) -> Timestamp { @runs.last()?.widest.time else 0 }

// Keeps the quote that has this timestamp for good.
pub fn Book.cite(edit self, time: Timestamp) {
  claim has_same_quotes(old self, self)
  claim if (old self).get(time) is not none { @is_cited(time) }

  if edit @quotes.get(time) is some(packed) { packed.cite() }
}

pub fn Book.has_just_one_cited_quote(self) -> Bool {
  claim if result {
    every entry in @quotes.entries() { entry.value.is_cited() }
  }

  @quotes.size == 1 and @quotes.first()?.value.is_cited() == true
}

// Drops the quotes that had been replaced by `oldest_needed`, unless they're cited. That has
// already been done as far as `done_before`, so the evidence that has built up there needn't be
// searched again.
pub fn Book.forget_before(edit self, oldest_needed: Timestamp, done_before: Timestamp) {
  claim every time: Timestamp {
    if time >= oldest_needed or (old self).keeps((old self).at(time)) {
      @at(time) == (old self).at(time)
    }
  }

  claim every execution: Execution {
    found = (old self).look_back(execution)
    if (old self).keeps(found) { @look_back(execution) == found }
  }

  claim every time: Timestamp { @is_cited(time) == (old self).is_cited(time) }

  last_kept = min(oldest_needed, @runs_end())  // The last run says where the next begins.
  @runs.retain(run => run.widest.time >= last_kept)

  end = @at(oldest_needed)?.time else return
  size_before = @quotes.size
  var start: Timestamp = @at(done_before)?.time else 0
  while @first_time(start, end, is_cited: false) is some(first) {
    invariant every time: Timestamp {
      @has_same_quote_at(time, old self)
        or (@quotes.get(time) is none and time < end and not (old self).is_cited(time))
    }

    start = @first_time(first, end, is_cited: true) else end
    @quotes.remove_range(first, start)
    @large.remove_range(first, start)
  }

  @waste.gaps += size_before - @quotes.size
  if @waste.gaps * quotes_per_gap > @quotes.size { @repack() }
  prove every execution: Execution {
    found = (old self).look_back(execution)
    if (old self).keeps(found) { @look_back(execution) == found }
  } by {
    looks_back_alike(old self, self, execution)
  }
}

// A search that ends at a quote which is still there ends there again, if no quote has been added.
proof fn looks_back_alike(before: Book, after: Book, execution: Execution) {
  require every time: Timestamp {
    after.get(time) is none or after.get(time) == before.get(time)
  }

  claim if (if before.look_back(execution) is some(found) { after.get(found.time) == found }) {
    after.look_back(execution) == before.look_back(execution)
  }
}

fn Book.first_time(self, start: Timestamp, end: Timestamp, is_cited: Bool) -> Timestamp? {
  claim if result is some(time) { start <= time < end }
  claim every entry in @quotes.entries() {
    if start <= entry.key < (result else end) { entry.value.is_cited() != is_cited }
  }

  for entry in @quotes.iter().at_least(start).less_than(end) {
    if entry.value.is_cited() == is_cited { return entry.key }
  }

  none
}

pub fn Book.each_quote(self, visit: fn(Quote, Bool)) {
  for entry in @quotes.iter() { visit(@quote_in(entry), entry.value.is_cited()) }
}

pub fn Book.quote_count(self) -> Int { @quotes.size }

// Counts the quotes, apart from those that `oldest_needed` leaves only as evidence.
pub fn Book.working_count(self, oldest_needed: Timestamp) -> Int {
  var count: Int = @quotes.size
  for entry in @quotes.iter().less_than(@at(oldest_needed)?.time else 0) {
    if entry.value.is_cited() { count -= 1 }
  }

  count
}
