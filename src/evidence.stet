// What the market showed at an execution, and the exceptions that it suggests.
//
// An alert has no copy of its evidence. It cites quotes in the books, which then keep them, and the
// evidence is worked out from those on request. So raising one takes no memory for its venues.
part evidence_terms

import sorted
import ./book { Book, has_same_quotes }
import ./market { Code, Execution, Price, Quote, Timestamp }
import ./self_help { Notices }
import ./trade_through { Cutoff }

pub type State = stale | own | through | clear

// The latest price that the execution didn't trade through, in the second before it.
pub data Flicker { time: Timestamp, price: Price }

// A venue's quote as it stood at the execution. Only a `through` line has a flicker, or the time
// since which its venue was under self-help.
pub data Line {
  venue: Code,
  quote: Quote,
  state: State,
  flicker: Flicker?,
  self_help: Timestamp? = none,
}

// Returns none if the venue hadn't quoted the symbol by then.
pub fn line_for(execution: Execution, cutoff: Cutoff, venue: Code, book: Book) -> Line? {
  claim result?.quote == book.at(execution.time)
  claim if result is some(line) {
    line.venue == venue
      and line.self_help is none
      and line.state == due_state(execution, cutoff, venue, line.quote)
      and if line.state is :through {
        is_latest_flicker(line.flicker, execution, book)
      } else {
        line.flicker is none
      }
  }

  quote = try book.at(execution.time)
  state = state_of(execution, cutoff, venue, quote)
  flicker = if state is :through { find_flicker(execution, book) } else { none }
  Line { venue, quote, state, flicker }
}

fn state_of(execution: Execution, cutoff: Cutoff, venue: Code, quote: Quote) -> State {
  if trade_through.is_stale(quote, execution.time, cutoff) { return :stale }
  if venue == execution.venue { return :own }
  price = trade_through.price_for(execution.side, quote) else return :clear
  if trade_through.is_better(execution.side, price, execution.price) { :through } else { :clear }
}

fn find_flicker(execution: Execution, book: Book) -> Flicker? {
  claim is_latest_flicker(result, execution, book)

  quote = try book.look_back(execution)
  if not quote.allows(execution) { return none }
  Flicker { time: quote.time, price: try trade_through.price_for(execution.side, quote) }
}

// Completes a line from the books with the notices that its alert sees. It's a step of its own so
// that they aren't searched for the lines that a page leaves out.
pub fn with_self_help(line: Line, execution: Execution, notices: Notices, alert_id: Int) -> Line {
  claim result == Line { ..line, self_help: result.self_help }
  claim result.self_help
    == if line.state is :through {
      notices.since(line.venue, execution.time, alert_id)
    } else {
      line.self_help
    }

  if line.state is not :through { return line }
  Line { ..line, self_help: notices.since(line.venue, execution.time, alert_id) }
}

// Has the book keep the quotes that `line_for` stops at, which are at most two. It then gives the
// same line when any others are dropped.
pub fn cite(execution: Execution, cutoff: Cutoff, venue: Code, edit book: Book) {
  claim has_same_quotes(old book, book) and is_kept(execution, cutoff, venue, book)

  // A quiet venue is then cheap for a burst of alerts.
  if book.has_just_one_cited_quote() { return }
  quote = book.at(execution.time) else return
  book.cite(quote.time)
  if state_of(execution, cutoff, venue, quote) is :through {
    book.add_runs(execution.time)
    book.cite(book.look_back(execution)?.time else return)
  }
}

// Returns the first `limit` lines whose venues come after `after`, in byte order. `books` has each
// venue's book for the execution's symbol.
pub fn lines_after(
  execution: Execution,
  cutoff: Cutoff,
  books: Map<Code, Book>,
  after: Str,
  limit: Size,
) -> List<Line> {
  claim result.size <= limit
  claim every i in 1..result.size { result[i - 1].venue < result[i].venue }
  claim every line in result {
    line.venue > after
      and books.get(line.venue) is some(book)
      and line_for(execution, cutoff, line.venue, book) == line
  }

  // A line is left out only if it belongs to another page.
  claim every venue, book in books {
    if venue > after and line_for(execution, cutoff, venue, book) is some(line) {
      result.has(line) or (result.size == limit and every shown in result { shown.venue < venue })
    }
  }

  var page = sorted.SortedMap.new<Text, Line>()
  for venue, book in books {
    invariant page.is_valid() and page.size <= limit
    invariant every entry in page.entries() {
      entry.key == entry.value.venue
        and entry.key > after
        and not _rest.has(entry.value.venue)
        and books.get(entry.value.venue) is some(its_book)
        and line_for(execution, cutoff, entry.value.venue, its_book) == entry.value
    }

    invariant every seen, seen_book in books {
      if not _rest.has(seen) and seen > after and seen_book.at(execution.time) is not none {
        page.has(seen)
          or (page.size == limit and every entry in page.entries() { entry.key < seen })
      }
    }

    is_too_late = page.size == limit and page.last() is some(last) and venue > last.key
    if venue <= after or is_too_late { continue }
    _ = page.put(venue, line_for(execution, cutoff, venue, book) else continue)
    if page.size > limit { _ = page.pop_last() }
  }

  spec entries = page.entries()
  proof page.is_ascending_when_valid()
  prove every i in 1..entries.size { entries[i - 1].key < entries[i].key }
  prove every i in 0..entries.size { entries[i].key == entries[i].value.venue }
  page.values()
}

pub type Exception = sweep | crossed | flicker | self_help

pub data Summary { line_count: Int, cutoff: Cutoff, exceptions: List<Exception> }

pub fn summarize(
  execution: Execution,
  cutoff: Cutoff,
  books: Map<Code, Book>,
  notices: Notices,
  alert_id: Int,
) -> Summary {
  claim result.cutoff == cutoff
  claim result.line_count == books.values().count(book => book.at(execution.time) is not none)
  claim result.exceptions.has(:sweep) == execution.is_sweep
  claim result.exceptions.has(:crossed) == any _, bidder in books {
    any _, offerer in books {
      fresh_quote(execution, cutoff, bidder)?.bid is some(bid)
        and fresh_quote(execution, cutoff, offerer)?.offer is some(offer)
        and bid > offer
    }
  }

  claim result.exceptions.has(:flicker) == every venue, book in books {
    if line_for(execution, cutoff, venue, book) is some(line) and line.state is :through {
      line.flicker is not none
    }
  }

  claim result.exceptions.has(:self_help) == every venue, book in books {
    if line_for(execution, cutoff, venue, book)?.state is some(:through) {
      notices.since(venue, execution.time, alert_id) is not none
    }
  }

  var line_count = 0, all_flickered = true, all_under_self_help = true
  var highest_bid: Price? = none, lowest_offer: Price? = none
  for venue, book in books {
    invariant all_flickered or any seen, seen_book in books {
      line_for(execution, cutoff, seen, seen_book) is some(shown)
        and shown.state is :through
        and shown.flicker is none
    }

    invariant highest_bid is none
      or any _, seen in books { fresh_quote(execution, cutoff, seen)?.bid == highest_bid }
    invariant lowest_offer is none
      or any _, seen in books { fresh_quote(execution, cutoff, seen)?.offer == lowest_offer }

    invariant every seen, seen_book in books {
      if not _rest.has(seen) and fresh_quote(execution, cutoff, seen_book) is some(quote) {
        (if quote.bid is some(bid) { highest_bid is some(highest) and bid <= highest })
          and (if quote.offer is some(offer) { lowest_offer is some(lowest) and lowest <= offer })
      }
    }

    invariant every seen, seen_book in books {
      if all_flickered
          and not _rest.has(seen)
          and line_for(execution, cutoff, seen, seen_book) is some(shown)
          and shown.state is :through {
        shown.flicker is not none
      }
    }

    invariant all_under_self_help == every seen, seen_book in books {
      if not _rest.has(seen)
          and line_for(execution, cutoff, seen, seen_book)?.state is some(:through) {
        notices.since(seen, execution.time, alert_id) is not none
      }
    }

    line = line_for(execution, cutoff, venue, book) else continue
    line_count += 1
    if line.state is :stale { continue }
    if line.state is :through and line.flicker is none { all_flickered = false }
    if all_under_self_help and line.state is :through {
      all_under_self_help = notices.since(venue, execution.time, alert_id) is not none
    }

    if line.quote.bid is some(bid) { highest_bid = max(bid, highest_bid else bid) }
    if line.quote.offer is some(offer) { lowest_offer = min(offer, lowest_offer else offer) }
  }

  is_crossed = highest_bid is some(bid) and lowest_offer is some(offer) and bid > offer
  var exceptions = List<Exception>()
  if execution.is_sweep { exceptions.push(:sweep) }
  if is_crossed { exceptions.push(:crossed) }
  if all_flickered { exceptions.push(:flicker) }
  if all_under_self_help { exceptions.push(:self_help) }
  Summary { line_count, cutoff, exceptions }
}
