// What the market showed at an execution, and the exceptions that it suggests.
//
// An alert has no copy of its evidence. It cites quotes in the books, which then keep them, and the
// evidence is worked out from those on request. So raising one takes no memory for its venues.
import sorted
import ./book { Book, has_same_quotes }
import ./market { Code, Execution, Price, Quote, Timestamp }
import ./trade_through { Cutoff }

pub type State = stale | own | through | clear

// The latest price that the execution didn't trade through, in the second before it.
pub data Flicker { time: Timestamp, price: Price }

// A venue's quote as it stood at the execution. Only a `through` line has a flicker.
pub data Line { venue: Code, quote: Quote, state: State, flicker: Flicker? }

// Returns none if the venue hadn't quoted the symbol by then.
pub fn line_for(execution: Execution, cutoff: Cutoff, venue: Code, book: Book) -> Line? {
  quote = try book.at(execution.time)
  state = state_of(execution, cutoff, venue, quote)
  flicker = if state is :through { find_flicker(execution, book) } else { none }
  Line { venue, quote, state, flicker }
}

fn state_of(execution: Execution, cutoff: Cutoff, venue: Code, quote: Quote) -> State {
  if trade_through.is_stale(quote, execution.time, cutoff) { return :stale }
  if venue == execution.venue { return :own }
  price = trade_through.price_for(execution.side, quote) else return :clear
  if trade_through.is_better(execution.side, price, execution.price) { :through } else { :clear }
}

fn find_flicker(execution: Execution, book: Book) -> Flicker? {
  quote = try book.look_back(execution)
  if not quote.allows(execution) { return none }
  Flicker { time: quote.time, price: try trade_through.price_for(execution.side, quote) }
}

// Has the book keep the quotes that `line_for` stops at, which are at most two. It then gives the
// same line when any others are dropped.
pub fn cite(execution: Execution, cutoff: Cutoff, venue: Code, edit book: Book) {
  claim has_same_quotes(old book, book)

  quote = book.at(execution.time) else return
  book.cite(quote.time)
  if state_of(execution, cutoff, venue, quote) is :through {
    book.add_runs(execution.time)
    book.cite(book.look_back(execution)?.time else return)
  }
}

// Returns the first `limit` lines whose venues come after `after`, in byte order. `books` has each
// venue's book for the execution's symbol.
pub fn lines_after(
  execution: Execution,
  cutoff: Cutoff,
  books: Map<Code, Book>,
  after: Str,
  limit: Size,
) -> List<Line> {
  var page = sorted.SortedMap.new<Text, Line>()
  for venue, book in books {
    is_too_late = page.size == limit and page.last() is some(last) and venue > last.key
    if venue <= after or is_too_late { continue }
    _ = page.put(venue, line_for(execution, cutoff, venue, book) else continue)
    if page.size > limit { _ = page.pop_last() }
  }

  page.values()
}

pub type Exception = sweep | crossed | flicker

pub data Summary { line_count: Int, cutoff: Cutoff, exceptions: List<Exception> }

pub fn summarize(execution: Execution, cutoff: Cutoff, books: Map<Code, Book>) -> Summary {
  var line_count = 0, all_flickered = true
  var highest_bid: Price? = none, lowest_offer: Price? = none
  for venue, book in books {
    line = line_for(execution, cutoff, venue, book) else continue
    line_count += 1
    if line.state is :stale { continue }
    if line.state is :through and line.flicker is none { all_flickered = false }
    if line.quote.bid is some(bid) { highest_bid = max(bid, highest_bid else bid) }
    if line.quote.offer is some(offer) { lowest_offer = min(offer, lowest_offer else offer) }
  }

  is_crossed = highest_bid is some(bid) and lowest_offer is some(offer) and bid > offer
  var exceptions = List<Exception>()
  if execution.is_sweep { exceptions.push(:sweep) }
  if is_crossed { exceptions.push(:crossed) }
  if all_flickered { exceptions.push(:flicker) }
  Summary { line_count, cutoff, exceptions }
}
