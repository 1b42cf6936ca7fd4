fn offer_at(time: Timestamp, offer: market.Price) -> Quote { Quote { time, bid: none, offer } }

test "a book gives the latest quote at or before a time, in whatever order they came" {
  var book = Book.new()
  for quote in [offer_at(30, 3), offer_at(10, 1), offer_at(20, 2)] { book.record(quote) }

  expect book.at(9) is none
  expect book.at(10) == offer_at(10, 1)
  expect book.at(19) == offer_at(10, 1)
  expect book.at(20) == offer_at(20, 2)
  expect book.at(1 << 59) == offer_at(30, 3)
}

test "of two quotes with one timestamp, the last to arrive stands" {
  var book = Book.new()
  book.record(offer_at(10, 1))
  book.record(offer_at(10, 2))
  expect book.at(10) == offer_at(10, 2)
}
