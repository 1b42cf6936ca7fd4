// The terms that the claims about evidence are written in. None of this is built. It states the
// rules again on purpose, so don't have it call the code that works out a state or a flicker.
part of evidence

pub spec fn shown_price(execution: Execution, quote: Quote) -> Price? {
  if execution.side is :buy { quote.offer } else { quote.bid }
}

spec fn due_state(execution: Execution, cutoff: Cutoff, venue: Code, quote: Quote) -> State {
  if execution.time - quote.time > cutoff { return :stale }
  if venue == execution.venue { return :own }
  is_through = match execution.side {
    :buy => quote.offer is some(offer) and offer < execution.price
    :sell => quote.bid is some(bid) and bid > execution.price
  }

  if is_through { :through } else { :clear }
}

// The quote that stood at `instant`, if that's in the second before the execution, and it didn't
// have a better price or an empty side.
spec fn flicker_at(execution: Execution, book: Book, instant: Timestamp) -> Flicker? {
  if not (execution.time - 1_000_000 <= instant <= execution.time) { return none }
  quote = try book.at(instant)
  price = try shown_price(execution, quote)
  is_flicker = if execution.side is :buy {
    price >= execution.price
  } else {
    price <= execution.price
  }

  if is_flicker { Flicker { time: quote.time, price } } else { none }
}

spec fn is_latest_flicker(found: Flicker?, execution: Execution, book: Book) -> Bool {
  (if found is some(flicker) {
    flicker_at(execution, book, max(flicker.time, execution.time - 1_000_000)) == flicker
  })
    and every instant: Timestamp {
      if flicker_at(execution, book, instant) is some(other) {
        found is some(flicker) and other.time <= flicker.time
      }
    }
}

// The venue's quote at the execution, unless it's stale.
spec fn fresh_quote(execution: Execution, cutoff: Cutoff, book: Book) -> Quote? {
  quote = try book.at(execution.time)
  if execution.time - quote.time > cutoff { none } else { quote }
}

// The quotes that the venue's line is worked out from are cited.
pub spec fn is_kept(execution: Execution, cutoff: Cutoff, venue: Code, book: Book) -> Bool {
  if book.at(execution.time) is some(quote) {
    book.is_cited(quote.time)
      and if due_state(execution, cutoff, venue, quote) is :through {
        book.keeps(book.look_back(execution))
      }
  }
}
