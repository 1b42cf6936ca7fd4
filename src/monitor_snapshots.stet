// Saves the Monitor as rows, and loads it from them.
part of monitor

pub type Row =
  | settings(Settings)
  | quote_feeds(Progress)
  | execution_feeds(Progress)
  | quote(VenueQuote)
  | cited_quote(VenueQuote)
  | waste(symbol: Code, venue: Code, waste: Waste)  // after that book's quotes
  | execution(Execution)

pub fn Monitor.each_row(self, save: fn(take Row)) {
  save(:settings(@settings))
  save(:quote_feeds(@quote_feeds))
  save(:execution_feeds(@execution_feeds))
  for entry in @executions.iter() { save(:execution(execution_in(entry))) }

  for symbol, venues in @books {
    for venue, book in venues {
      book.each_quote((quote, is_cited) => {
        quoted = VenueQuote { symbol, venue, quote }
        save(if is_cited { :cited_quote(quoted) } else { :quote(quoted) })
      })

      if book.waste != (Waste {}) { save(:waste(symbol, venue, book.waste)) }
    }
  }
}

pub fn Monitor.restore(edit self, row: Row) {
  match row {
    :settings(settings) => @settings = settings
    :quote_feeds(progress) => @quote_feeds = progress
    :execution_feeds(progress) => @execution_feeds = progress
    :quote(quoted) => @record(quoted)
    :cited_quote(quoted) => @record(quoted, is_cited: true)
    :waste(symbol, venue, waste) => {
      change_book(
        edit @books[symbol][venue],
        edit @counted,
        (edit changed) => changed.restore_waste(waste),
      )
    }
    :execution(execution) => @remember(key_of(execution), details_of(execution))
  }
}
