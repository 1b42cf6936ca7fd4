// How much memory a book can take, and how it gives back what it no longer needs.
part of book

// What has happened to a book since it was last repacked. It's saved, so that a reload repacks at
// the same points, and gives the same footprint.
pub data Waste {
  gaps: Int = 0,                // how many quotes have been dropped
  is_disordered: Bool = false,  // whether one has come out of order
}

// A book is repacked once it has dropped more than one quote for this many that it holds.
const quotes_per_gap = 16

pub fn Book.restore_waste(edit self, waste: Waste) { @waste = waste }

// All that a book's footprint depends on.
pub type Extent { count: Int, large_count: Int, last_time: Timestamp, is_disordered: Bool }

pub fn Book.extent(self) -> Extent {
  Extent {
    count: @quotes.size,
    large_count: @large.count(),
    last_time: @last_time(),
    is_disordered: @waste.is_disordered,
  }
}

// What recording the quote would do at most to `extent`, which is this book's or follows from it.
pub fn Book.plan(self, edit extent: Extent, quote: Quote) {
  extent.count += 1
  extent.large_count += Int(not slot.fits(quote))
  if quote.time < extent.last_time and not @quotes.has(quote.time) { extent.is_disordered = true }
  extent.last_time = max(extent.last_time, quote.time)
}

// In bytes, with the runs. Even a map whose keys came in order may have room for twice as many. If
// they didn't, it has split its blocks too.
pub fn Extent.footprint(self) -> Int {
  (slot_size, large_size) = if @is_disordered { (44, 76) } else { (36, 62) }
  slots = @padded(@count) * slot_size
  if @large_count == 0 { slots } else { slots + 100 + @padded(@large_count) * large_size }
}

// A small map splits its blocks until they hold 64 entries or fewer, which wastes more.
fn Extent.padded(self, count: Int) -> Int {
  if @is_disordered and count > 64 { count + min(count, 420) * 4 / 7 } else { count }
}

fn Book.repack(edit self) {
  claim every time: Timestamp { @has_same_quote_at(time, old self) }

  packing.repack(edit @quotes)
  @large.repack()
  @runs.shrink_to_fit()
  @waste = Waste {}
}
