// Takes quotes into their books.
part of monitor

pub fn Monitor.add_quote(edit self, feed: Str, quoted: VenueQuote) {
  // No quote is taken for an instant that's already complete.
  claim if quoted.quote.time < old @quote_feeds.complete_before { fails }
  claim fails == (quoted.quote.time < (old @quote_feeds).mark(feed))
  claim if fails { identical(self, old self) }
  claim if succeeds { adds_quote(old self, self, quoted) }

  if quoted.quote.time < @quote_feeds.mark(feed) { fail Refusal.late }
  @record(quoted)
}

fn Monitor.record(edit self, quoted: VenueQuote, is_cited: Bool = false) {
  claim adds_quote(old self, self, quoted)
  claim if quoted.quote.time >= @quote_feeds.complete_before { keeps_evidence(old self, self) }

  symbol_count = @books.size
  edit venues = @books.get_or_insert_by(quoted.symbol, () => Map())
  venue_count = venues.size
  edit book = venues.get_or_insert_by(quoted.venue, () => Book.new())
  change_book(edit book, edit @counted, (edit changed) => changed.record(quoted.quote, is_cited))
  if venues.size > venue_count {
    @counted.kept += sizes.venues.growth(venue_count, 1)
      + sizes.symbols.growth(symbol_count, @books.size - symbol_count)
  }
}

// Leaves out the quotes that are kept only as evidence.
pub fn Monitor.quote_count(self) -> Int {
  oldest_needed = oldest_needed_at(@horizon())
  var count = 0
  for _, venues in @books {
    for _, book in venues { count += book.working_count(oldest_needed) }
  }

  count
}
