// Follows the feeds, and keeps each venue's quotes.
import ./book { Book }
import ./market { Code, Timestamp, VenueQuote }
import ./progress { Progress }
import ./refusal { Refusal }

pub data Settings { quote_feeds: List<Text> }

pub type Monitor {
  books: Map<Code, Map<Code, Book>> = Map(),  // by symbol, and then by venue
  pub readonly quote_feeds: Progress = Progress.new(),
}

pub fn Monitor.new() -> Monitor { Monitor {} }

pub fn Monitor.configure(edit self, settings: Settings) {
  @quote_feeds.set_feeds(settings.quote_feeds)
}

// ## Quotes

pub fn Monitor.add_quote(edit self, feed: Str, quoted: VenueQuote) {
  // No quote is taken for an instant that's already complete.
  claim if quoted.quote.time < old @quote_feeds.complete_before { fails }
  claim fails == (quoted.quote.time < (old @quote_feeds).mark(feed))
  claim if fails { identical(self, old self) }

  if quoted.quote.time < @quote_feeds.mark(feed) { fail Refusal.late }
  @record(quoted)
}

fn Monitor.record(edit self, quoted: VenueQuote) {
  edit venues = @books.get_or_insert_by(quoted.symbol, () => Map())
  venues.get_or_insert_by(quoted.venue, () => Book.new()).record(quoted.quote)
}

pub fn Monitor.complete_quotes(edit self, feed: Str, before: Timestamp) {
  @quote_feeds.advance(feed, before)
}

pub fn Monitor.quote_count(self) -> Int {
  var count = 0
  for _, venues in @books {
    for _, book in venues { count += book.quotes.size }
  }

  count
}

// ## Snapshots

pub type Row = quote_feeds(Progress) | quote(VenueQuote)

pub fn Monitor.each_row(self, save: fn(take Row)) {
  save(:quote_feeds(@quote_feeds))
  for symbol, venues in @books {
    for venue, book in venues {
      for entry in book.quotes.iter() {
        save(:quote(VenueQuote { symbol, venue, quote: entry.value }))
      }
    }
  }
}

pub fn Monitor.restore(edit self, row: Row) {
  match row {
    :quote_feeds(progress) => @quote_feeds = progress
    :quote(quoted) => @record(quoted)
  }
}
