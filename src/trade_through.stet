// The rule that says whether an execution traded through a protected quote.
import ./book { Book }
import ./market { Code, Execution, Price, Quote, Side, Timestamp }

// The greatest age at which a quote is still fresh, in microseconds.
pub type Cutoff = Int where it >= 0

// The price that a venue showed to the execution's side: its offer to a buy, or its bid to a sell.
pub data Protected { venue: Code, price: Price, time: Timestamp }

pub data TradeThrough {
  execution: Execution,
  best: Protected,
  cutoff: Cutoff? = none,  // It's none if an earlier build found this, and kept no evidence.
}

// `books` has each venue's book for the execution's symbol.
pub fn find(execution: Execution, books: Map<Code, Book>, cutoff: Cutoff) -> TradeThrough? {
  // It's flagged exactly when another venue's fresh quote had a better price.
  claim (result is not none) == any venue, book in books {
    venue != execution.venue
      and book.at(execution.time) is some(quote)
      and execution.time - quote.time <= cutoff
      and match execution.side {
        :buy => quote.offer is some(offer) and execution.price > offer
        :sell => quote.bid is some(bid) and execution.price < bid
      }
  }

  // Nobody is accused on a quote that's made up, from the future, stale or their own venue's.
  claim if result is some(found) {
    found.execution == execution
      and found.cutoff == cutoff
      and found.best.venue != execution.venue
      and 0 <= execution.time - found.best.time <= cutoff
      and books.get(found.best.venue) is some(book)
      and book.at(execution.time) is some(quote)
      and quote.time == found.best.time
      and match execution.side {
        :buy => quote.offer == found.best.price and execution.price > found.best.price
        :sell => quote.bid == found.best.price and execution.price < found.best.price
      }
  }

  // The price that it reports is the best of them.
  claim every venue, book in books {
    if result is some(found)
        and venue != execution.venue
        and book.at(execution.time) is some(quote)
        and execution.time - quote.time <= cutoff {
      match execution.side {
        :buy => if quote.offer is some(offer) { found.best.price <= offer }
        :sell => if quote.bid is some(bid) { found.best.price >= bid }
      }
    }
  }

  var best: Protected? = none
  for venue, book in books {
    invariant every seen, seen_book in books {
      if not _rest.has(seen) and protected(execution, seen, seen_book, cutoff) is some(shown) {
        not is_better(execution.side, shown.price, best?.price else execution.price)
      }
    }

    shown = protected(execution, venue, book, cutoff) else continue
    if is_better(execution.side, shown.price, best?.price else execution.price) { best = shown }
  }

  TradeThrough { execution, best: try best, cutoff }
}

fn protected(execution: Execution, venue: Code, book: Book, cutoff: Cutoff) -> Protected? {
  if venue == execution.venue { return none }
  quote = try book.at(execution.time)
  if is_stale(quote, execution.time, cutoff) { return none }
  Protected { venue, price: try price_for(execution.side, quote), time: quote.time }
}

pub fn is_stale(quote: Quote, time: Timestamp, cutoff: Cutoff) -> Bool {
  time - quote.time > cutoff
}

pub fn price_for(side: Side, quote: Quote) -> Price? {
  match side {
    :buy => quote.offer
    :sell => quote.bid
  }
}

pub fn is_better(side: Side, price: Price, other: Price) -> Bool {
  match side {
    :buy => price < other
    :sell => price > other
  }
}
