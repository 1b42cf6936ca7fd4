// How much memory a book can take, and how it gives back what it no longer needs.
part of book

// What has happened to a book since it was last repacked. It's saved, so that a reload repacks at
// the same points, and gives the same footprint.
pub data Waste {
  gaps: Int = 0,                // how many quotes have been dropped
  is_disordered: Bool = false,  // whether one has come out of order
}

// A book is repacked once it has dropped more than one quote for this many that it holds.
const quotes_per_gap = 16

pub fn Book.restore_waste(edit self, waste: Waste) { @waste = waste }

// All that a book's footprint depends on.
pub type Extent { count: Int, large_count: Int, last_time: Timestamp, is_disordered: Bool }

pub fn Book.extent(self) -> Extent {
  Extent {
    count: @quotes.size,
    large_count: @large.count(),
    last_time: @last_time(),
    is_disordered: @waste.is_disordered,
  }
}

// What recording the quote would do at most to `extent`, which is this book's or follows from it.
pub fn Book.plan(self, edit extent: Extent, quote: Quote) {
  extent.count += 1
  extent.large_count += Int(not slot.fits(quote))
  if quote.time < extent.last_time and not @quotes.has(quote.time) { extent.is_disordered = true }
  extent.last_time = max(extent.last_time, quote.time)
}

pub fn Extent.footprint(self) -> Int { sizes.of_quotes(@count, @large_count, @is_disordered) }

fn Book.repack(edit self) {
  claim every time: Timestamp { @has_same_quote_at(time, old self) }

  packing.repack(edit @quotes)
  @large.repack()
  @runs.shrink_to_fit()
  @waste = Waste {}
}
