// Judges an execution at IEX at time 1,000, with a cutoff of 100. A quote is its venue, time, bid
// and offer.
fn judge(side: Side, price: Price, quotes: [(Code, Timestamp, Price?, Price?)]) -> Protected? {
  var books = Map<Code, Book>()
  for (venue, time, bid, offer) in quotes {
    books.get_or_insert(venue, Book.new()).record(Quote { time, bid, offer })
  }

  execution = Execution { time: 1_000, symbol: "ACME", venue: "IEX", side, price, id: "e1" }
  find(execution, books, 100)?.best
}

test "a buy is flagged above the best offer, and a sell below the best bid" {
  quotes: List<(Code, Timestamp, Price?, Price?)> = [("NYSE", 990, 49, 52), ("ARCA", 980, 48, 51)]
  expect judge(:buy, 51, quotes) is none
  expect judge(:buy, 52, quotes) == Protected { venue: "ARCA", price: 51, time: 980 }
  expect judge(:buy, 60, quotes) == Protected { venue: "ARCA", price: 51, time: 980 }
  expect judge(:sell, 49, quotes) is none
  expect judge(:sell, 40, quotes) == Protected { venue: "NYSE", price: 49, time: 990 }
}

test "a quote counts from its own microsecond until its age exceeds the cutoff" {
  expect judge(:buy, 52, [("NYSE", 1_001, 49, 51)]) is none
  expect judge(:buy, 52, [("NYSE", 1_000, 49, 51)]) is not none
  expect judge(:buy, 52, [("NYSE", 900, 49, 51)]) is not none
  expect judge(:buy, 52, [("NYSE", 899, 49, 51)]) is none
}

test "a stale quote doesn't hide a fresh one" {
  expect judge(:buy, 52, [("NYSE", 899, 49, 50), ("ARCA", 950, 49, 51)])?.venue == "ARCA"
}

test "a price that was replaced or withdrawn isn't protected" {
  expect judge(:buy, 52, [("NYSE", 950, 49, 51), ("NYSE", 960, 49, 52)]) is none
  expect judge(:buy, 52, [("NYSE", 950, 49, 51), ("NYSE", 960, 49, none)]) is none
}

test "only another venue can be traded through" {
  expect judge(:buy, 52, []) is none
  expect judge(:buy, 52, [("IEX", 990, 49, 50)]) is none
  expect judge(:buy, 52, [("IEX", 990, 49, 50), ("NYSE", 990, 49, 51)])?.venue == "NYSE"
}
