// Follows the feeds, and keeps each venue's quotes.
import ./book { Book }
import ./market { Code, VenueQuote }

pub type Monitor {
  books: Map<Code, Map<Code, Book>> = Map(),  // by symbol, and then by venue
}

pub fn Monitor.new() -> Monitor { Monitor {} }

pub fn Monitor.add_quote(edit self, quoted: VenueQuote) {
  edit venues = @books.get_or_insert_by(quoted.symbol, () => Map())
  venues.get_or_insert_by(quoted.venue, () => Book.new()).record(quoted.quote)
}

pub fn Monitor.quote_count(self) -> Int {
  var count = 0
  for _, venues in @books {
    for _, book in venues { count += book.quotes.size }
  }

  count
}

// ## Snapshots

pub type Row = quote(VenueQuote)

pub fn Monitor.each_row(self, save: fn(take Row)) {
  for symbol, venues in @books {
    for venue, book in venues {
      for entry in book.quotes.iter() {
        save(:quote(VenueQuote { symbol, venue, quote: entry.value }))
      }
    }
  }
}

pub fn Monitor.restore(edit self, row: Row) {
  match row {
    :quote(quoted) => @add_quote(quoted)
  }
}
