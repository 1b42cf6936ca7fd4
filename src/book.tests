import random

fn offer_at(time: Timestamp, offer: market.Price) -> Quote { Quote { time, bid: none, offer } }

test "a book gives the latest quote at or before a time, in whatever order they came" {
  var book = Book.new()
  for quote in [offer_at(30, 3), offer_at(10, 1), offer_at(20, 2)] { book.record(quote) }

  expect book.at(9) is none
  expect book.at(10) == offer_at(10, 1)
  expect book.at(19) == offer_at(10, 1)
  expect book.at(20) == offer_at(20, 2)
  expect book.at(1 << 59) == offer_at(30, 3)
}

test "of two quotes with one timestamp, the last to arrive stands" {
  var book = Book.new()
  book.record(offer_at(10, 1))
  book.record(offer_at(10, 2))
  expect book.at(10) == offer_at(10, 2)
}

test "forgetting keeps the quote that stands, the later ones and the cited ones" {
  var book = Book.new()
  for time in 1..=9 { book.record(offer_at(time * 10, 1)) }

  for time in [20, 30, 50, 80] { book.cite(time) }

  book.forget_before(45, done_before: 0)
  expect book.quotes.keys() == [20, 30, 40, 50, 60, 70, 80, 90]
  book.forget_before(80, done_before: 45)
  expect book.quotes.keys() == [20, 30, 50, 80, 90]
  expect book.working_count(80) == 2
}

// Most quotes are at 20, so that the others are often several runs away.
fn rare_price(edit rng: random.Rng) -> Price? {
  if rng.below(40) == 0 { Price.of(rng.below(41)) } else { 20 }
}

test "runs don't change what a search finds, as quotes are added and dropped" {
  var rng = random.new(each(0..4)), book = Book.new(), plain = Book.new(), oldest_needed = 0
  for _ in 0..6 {
    for _ in 0..1_500 {
      time = oldest_needed + 1_000 * rng.below(2_500)
      quote = Quote { time, bid: rare_price(edit rng), offer: rare_price(edit rng) }
      book.record(quote)
      plain.record(quote)
    }

    book.add_runs(oldest_needed + 2_000_000)
    expect book.runs.size >= 5
    oldest_needed += 1_000 * rng.below(500)
    book.forget_before(oldest_needed, done_before: 0)
    for _ in 0..200 {
      execution = Execution {
        time: oldest_needed + 1_000_000 + 1_000 * rng.below(1_500),
        symbol: "ACME",
        venue: "IEX",
        side: market.Side.all[rng.below(2)],
        price: 1 + rng.below(41),
        id: "e1",
      }

      expect book.look_back(execution) == plain.look_back(execution)
    }
  }
}

test "a price of any size is kept, replaced, cited and dropped" {
  prices: List<Price?> = [none, 1, (1 << 31) - 1, 1 << 31, 1 << 32, Int.max_value()]
  first = Quote { time: 10, bid: each(prices), offer: each(prices) }
  second = Quote { time: 10, bid: each(prices), offer: 7 }
  var book = Book.new()
  book.record(first)
  expect book.at(10) == first

  book.record(second)
  book.cite(10)
  for time in [20, 30] { book.record(Quote { ..first, time }) }

  book.forget_before(30, done_before: 0)
  expect book.at(29) == second and book.at(30) == Quote { ..first, time: 30 }
  expect book.large.get(20) is none
}
