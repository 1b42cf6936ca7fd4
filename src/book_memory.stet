// How much memory a book can take, and how it gives back what it no longer needs.
part of book

// What has happened to a book since it was last repacked. It's saved, so that a reload repacks at
// the same points, and gives the same footprint.
pub data Waste {
  gaps: Int = 0,                // how many quotes have been dropped
  is_disordered: Bool = false,  // whether one has come out of order
}

// A book is repacked once it has dropped more than one quote for this many that it holds.
const quotes_per_gap = 16

pub fn Book.restore_waste(edit self, waste: Waste) { @waste = waste }

// The footprint of its quotes, in bytes.
pub fn Book.footprint(self) -> Int {
  sizes.of_quotes(@quotes.size, @large.count(), @waste.is_disordered)
}

// The most that a book could hold if some quotes were recorded in it.
pub type Forecast {
  footprint_now: Int,
  count: Int,
  large_count: Int,
  last_time: Timestamp,
  is_disordered: Bool,
}

pub fn Book.start_forecast(self) -> Forecast {
  Forecast {
    footprint_now: @footprint(),
    count: @quotes.size,
    large_count: @large.count(),
    last_time: @last_time(),
    is_disordered: @waste.is_disordered,
  }
}

// Counts the quote as new, even if it would replace another. `book` is the one that's forecast.
pub fn Forecast.add(edit self, quote: Quote, book: Book) {
  @count += 1
  @large_count += Int(not slot.fits(quote))
  if quote.time < @last_time and not book.quotes.has(quote.time) { @is_disordered = true }
  @last_time = max(@last_time, quote.time)
}

pub fn Forecast.growth(self) -> Int {
  sizes.of_quotes(@count, @large_count, @is_disordered) - @footprint_now
}

fn Book.repack(edit self) {
  claim every time: Timestamp { @has_same_quote_at(time, old self) }

  packing.repack(edit @quotes)
  @large.repack()
  @runs.shrink_to_fit()
  @waste = Waste {}
}
