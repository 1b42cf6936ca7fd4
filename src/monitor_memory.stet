// How much memory the Monitor can take, and how much more it can after some reports.
part of monitor

// A mark can turn every waiting execution into an alert at once, and is never refused for memory.
// So each counts for this much more, which allows for the copies that are made meanwhile.
const waiting_footprint = 2 * sizes.largest_alert

pub fn Monitor.footprint(self) -> Footprint {
  reserved = @waiting_count() * waiting_footprint
  @counted.plus(Footprint { passing: reserved, reserved })
}

// Whatever can change a book's footprint goes through here, so that the total follows it.
fn change_book(edit book: Book, edit counted: Footprint, change: fn(edit Book)) {
  before = book.footprint()
  change(edit book)
  counted.passing += book.footprint() - before
}

// The most that these reports can add. It counts each as new, and as if no mark came between them.
pub fn Monitor.growth(self, reports: [Report]) -> Footprint {
  var growth = @quotes_growth(reports)
  for report in reports {
    :execution(Execution { symbol, venue, id, .. }) = report else continue
    growth.passing += execution_footprint(symbol, venue, id) + waiting_footprint
  }

  growth
}

fn Monitor.quotes_growth(self, reports: [Report]) -> Footprint {
  no_book = Book.new()
  var forecasts = Map<(Str, Str), book.Forecast>(), new_venues = Map<Str, Int>()
  for report in reports {
    :quote(VenueQuote { symbol, venue, quote }) = report else continue
    known = @book(symbol, venue)
    if known is none and not forecasts.has((symbol, venue)) { new_venues.increment(symbol) }

    its_book = known else no_book
    forecasts
      .get_or_insert_by((symbol, venue), () => its_book.start_forecast())
      .add(quote, its_book)
  }

  new_symbols = new_venues.count((symbol, _) => not @books.has(symbol))
  var growth = Footprint { kept: sizes.symbols.growth(@books.size, new_symbols) }
  for symbol, count in new_venues {
    growth.kept += sizes.venues.growth(@books.get(symbol)?.size else 0, count)
  }

  for _, forecast in forecasts { growth.passing += forecast.growth() }

  growth
}

fn Monitor.book(self, symbol: Code, venue: Code) -> read Book? {
  (try @books.get(symbol)).get(venue)
}

fn execution_footprint(symbol: Str, venue: Str, id: Str) -> Int {
  sizes.execution + sizes.of_text(symbol) + sizes.of_text(venue) + sizes.of_text(id)
}
