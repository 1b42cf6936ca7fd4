import ./market { Side }

// A venue, a time, a bid and an offer.
type Quoted = (Code, Timestamp, Price?, Price?)

const cutoff = 500_000

fn books_of(quotes: [Quoted]) -> Map<Code, Book> {
  var books = Map<Code, Book>()
  for (venue, time, bid, offer) in quotes {
    books.get_or_insert(venue, Book.new()).record(Quote { time, bid, offer })
  }

  books
}

// At a price of 50, on IEX.
fn execution_at(time: Timestamp, side: Side) -> Execution {
  Execution { time, symbol: "ACME", venue: "IEX", side, price: 50, id: "e1" }
}

fn lines_of(side: Side, quotes: [Quoted]) -> List<Line> {
  lines_after(execution_at(5_000_000, side), cutoff, books_of(quotes), "", 100)
}

test "a line has the first state that fits" {
  lines = lines_of(:buy, [
    ("A", 4_499_999, 48, 49),
    ("B", 4_500_000, 48, 49),
    ("C", 5_000_000, 48, 50),
    ("D", 5_000_000, 51, none),
    ("E", 5_000_001, 48, 49),
    ("IEX", 5_000_000, 48, 49),
  ])
  expect lines.map(line => line.state) == [:stale, :through, :clear, :clear, :own]
  expect lines_of(:buy, [("IEX", 1, 48, 49)])[0].state == :stale
  expect lines_of(:sell, [("A", 5_000_000, 51, 52), ("B", 5_000_000, 50, 49)])
      .map(line => line.state)
    == [:through, :clear]
}

// Returns the flicker of a venue that showed these offers, and then 49 as a buy at 50 took place.
fn flicker_of(offers: [(Timestamp, Price?)]) -> Flicker? {
  quotes: List<Quoted> = offers.map(((time, offer)) => ("NYSE", time, 60, offer))
  lines_of(:buy, quotes + [("NYSE", 5_000_000, 48, 49)])[0].flicker
}

test "a flicker is the latest quote that allowed the price, back to the one that stood a second before" {
  expect flicker_of([]) is none
  expect flicker_of([(1, 50)]) == Flicker { time: 1, price: 50 }
  expect flicker_of([(1, 50), (4_000_001, 49)]) == Flicker { time: 1, price: 50 }
  expect flicker_of([(1, 50), (4_000_000, 49)]) is none
  expect flicker_of([(4_100_000, 60), (4_200_000, 51), (4_300_000, none)])
    == Flicker { time: 4_200_000, price: 51 }
}

test "an empty side, a replaced quote and a later one don't flicker" {
  expect flicker_of([(4_500_000, none)]) is none
  expect flicker_of([(4_500_000, 50), (4_500_000, 49)]) is none
  expect flicker_of([(5_000_000, 50), (5_000_001, 50)]) is none
}

test "an execution in the first second looks back to time 0" {
  book = books_of([("NYSE", 0, 50, 52), ("NYSE", 1, 51, 52)])["NYSE"]
  expect line_for(execution_at(1, :sell), cutoff, "NYSE", book)?.flicker
    == Flicker { time: 0, price: 50 }
}

// Returns the exceptions for a buy at 50, where NYSE flickered from 50 to 49.
fn exceptions_with(others: [Quoted]) -> List<Exception> {
  nyse: List<Quoted> = [("NYSE", 4_800_000, 48, 50), ("NYSE", 4_900_000, 48, 49)]
  summarize(
    execution_at(5_000_000, :buy),
    cutoff,
    books_of(nyse + others),
    Notices.new(),
    1,
  ).exceptions
}

test "a market is crossed when a fresh bid is above a fresh offer, whoever shows them" {
  expect exceptions_with([("IEX", 4_500_000, 50, none)]) == [:crossed, :flicker]
  expect exceptions_with([("IEX", 4_500_000, 47, 46)]) == [:crossed, :flicker]
  expect exceptions_with([("IEX", 4_500_000, 49, none)]) == [:flicker]
  expect exceptions_with([("IEX", 4_499_999, 50, 40)]) == [:flicker]
}

test "the flicker exception needs every through venue to have flickered" {
  expect exceptions_with([("ARCA", 4_500_000, 48, 49)]) == []
  expect exceptions_with([("ARCA", 4_499_999, 48, 49), ("BATS", 5_000_000, 48, 50)]) == [:flicker]
}

test "pages of any size give each venue once, in byte order" {
  limit = each(1..8)
  venues: List<Code> = ["B", "_", "A1", "9", "A", "10", "A.", "Z"]
  books = books_of(venues.map(venue => (venue, if venue == "A1" { 2 } else { 1 }, 48, 49)))
  execution = execution_at(1, :buy)
  var seen = List<Text>()
  loop {
    page = lines_after(execution, cutoff, books, seen.last() else "", limit)
    expect page.size == min(limit, 7 - seen.size)
    if page.is_empty() { break }
    for line in page { seen.push(line.venue) }
  }

  expect seen == ["10", "9", "A", "A.", "B", "Z", "_"]
  expect summarize(execution, cutoff, books, Notices.new(), 1).line_count == 7
}
