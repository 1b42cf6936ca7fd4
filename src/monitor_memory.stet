// How much memory the Monitor can take, and how much more it can after some reports.
part of monitor

// A mark can turn every waiting execution into an alert at once, and is never refused for memory.
// So each counts for this much more, which allows for the copies that are made meanwhile.
const waiting_footprint = 2 * sizes.largest_alert

pub fn Monitor.footprint(self) -> Footprint {
  reserved = @waiting_count() * waiting_footprint
  Footprint { kept: @books_footprint, passing: @reports_footprint + reserved, reserved }
}

// The most that these reports can add. It counts each as new, and as if no mark came between them.
pub fn Monitor.growth(self, reports: [Report]) -> Footprint {
  var growth = @quotes_growth(reports)
  for report in reports {
    :execution(Execution { symbol, venue, id, .. }) = report else continue
    growth.passing += execution_footprint(symbol, venue, id) + waiting_footprint
  }

  growth
}

fn Monitor.quotes_growth(self, reports: [Report]) -> Footprint {
  no_book = Book.new()
  var growth = Footprint {}, extents = Map<(Str, Str), book.Extent>(), new_venues = Map<Str, Int>()
  for report in reports {
    :quote(VenueQuote { symbol, venue, quote }) = report else continue
    known = @book(symbol, venue)
    if known is none and not extents.has((symbol, venue)) { new_venues.increment(symbol) }

    its_book = known else no_book
    edit extent = extents.get_or_insert_by((symbol, venue), () => its_book.extent())
    growth.passing -= extent.footprint()
    its_book.plan(edit extent, quote)
    growth.passing += extent.footprint()
  }

  for symbol, count in new_venues {
    growth.kept += sizes.venues.growth(@books.get(symbol)?.size else 0, count)
  }

  growth.kept += sizes.symbols.growth(
    @books.size,
    new_venues.count((symbol, _) => not @books.has(symbol)),
  )
  growth
}

fn Monitor.book(self, symbol: Code, venue: Code) -> read Book? {
  (try @books.get(symbol)).get(venue)
}

fn execution_footprint(symbol: Str, venue: Str, id: Str) -> Int {
  sizes.execution + sizes.of_text(symbol) + sizes.of_text(venue) + sizes.of_text(id)
}
