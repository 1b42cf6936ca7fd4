fn offer_at(time: Timestamp, offer: market.Price) -> Quote { Quote { time, bid: none, offer } }

test "a book gives the latest quote at or before a time, in whatever order they came" {
  var book = Book.new()
  for quote in [offer_at(30, 3), offer_at(10, 1), offer_at(20, 2)] { book.record(quote) }

  expect book.at(9) is none
  expect book.at(10) == offer_at(10, 1)
  expect book.at(19) == offer_at(10, 1)
  expect book.at(20) == offer_at(20, 2)
  expect book.at(1 << 59) == offer_at(30, 3)
}

test "of two quotes with one timestamp, the last to arrive stands" {
  var book = Book.new()
  book.record(offer_at(10, 1))
  book.record(offer_at(10, 2))
  expect book.at(10) == offer_at(10, 2)
}

test "forgetting keeps the quote that stands, the later ones and the cited ones" {
  var book = Book.new()
  for time in 1..=9 { book.record(offer_at(time * 10, 1)) }

  for time in [20, 30, 50, 80] { book.cite(offer_at(time, 1)) }

  book.forget_before(45, done_before: 0)
  expect book.quotes.keys() == [20, 30, 40, 50, 60, 70, 80, 90]
  book.forget_before(80, done_before: 45)
  expect book.quotes.keys() == [20, 30, 50, 80, 90]
  expect book.working_count(80) == 2
}
