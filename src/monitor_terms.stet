// The terms that the Monitor's claims are written in. None of this is built. It states the rules
// again on purpose, so don't have it call the code that judges an execution.
part of monitor

// ## Quotes

pub spec fn Monitor.quote_at(self, symbol: Code, venue: Code, time: Timestamp) -> Quote? {
  @books.get(symbol)?.get(venue)?.at(time)
}

// The quotes are the same at every instant that an execution may still need, which includes the
// second before it.
pub spec fn keeps_quotes(before: Monitor, after: Monitor) -> Bool {
  every symbol: Code, venue: Code, time: Timestamp {
    if time >= after.horizon() - 1_000_000 {
      after.quote_at(symbol, venue, time) == before.quote_at(symbol, venue, time)
    }
  }
}

// The quote now stands until its venue's next for that symbol, and no other answer has changed.
pub spec fn adds_quote(before: Monitor, after: Monitor, quoted: VenueQuote) -> Bool {
  every symbol: Code, venue: Code, time: Timestamp {
    after.quote_at(symbol, venue, time)
      == if symbol == quoted.symbol
          and venue == quoted.venue
          and book.supersedes(quoted.quote, before.quote_at(symbol, venue, time), time) {
            quoted.quote
          } else {
            before.quote_at(symbol, venue, time)
          }
  }
}

// ## Executions

spec fn is_well_formed(key: ExecutionKey) -> Bool {
  Timestamp.of(key.time) is not none
    and Code.of(key.venue) is not none
    and ExecutionId.of(key.id) is not none
}

spec fn holds(entry: ExecutionEntry, execution: Execution) -> Bool {
  entry.key == key_of(execution) and entry.value == details_of(execution)
}

spec fn copies(entries: [ExecutionEntry], execution: Execution) -> Int {
  entries.count(entry => holds(entry, execution))
}

pub spec fn Monitor.has(self, execution: Execution) -> Bool {
  @executions.get(key_of(execution)) == details_of(execution)
}

// A different execution has the same time, venue and id.
pub spec fn Monitor.has_rival(self, execution: Execution) -> Bool {
  key = ExecutionKey { time: execution.time, venue: execution.venue, id: execution.id }
  @executions.get(key) is some(known) and known != details_of(execution)
}

// Every quote for its instant has arrived.
pub spec fn Monitor.can_judge(self, execution: Execution) -> Bool {
  execution.time < @quote_feeds.complete_before
}

// Every feed of both kinds is past it.
pub spec fn Monitor.is_past(self, execution: Execution) -> Bool {
  @can_judge(execution) and execution.time < @execution_feeds.complete_before
}

pub spec fn Monitor.is_waiting(self, execution: Execution) -> Bool {
  @has(execution) and not @can_judge(execution)
}

// It has been judged, or it's too late for it to be accepted.
pub spec fn Monitor.is_settled(self, execution: Execution) -> Bool {
  @is_past(execution) or (@has(execution) and @can_judge(execution))
}

// No execution is made up, and none is dropped until every feed is past it.
pub spec fn keeps_executions(before: Monitor, after: Monitor) -> Bool {
  every execution: Execution {
    after.has(execution) == before.has(execution)
      or (before.has(execution) and after.is_past(execution))
  }
}

// ## Judging

// The venue's price at the execution's instant, if it's another venue's, fresh and better.
spec fn Monitor.better_price(self, execution: Execution, venue: Code, cutoff: Cutoff) -> Price? {
  quote = try @quote_at(execution.symbol, venue, execution.time)
  if venue == execution.venue or execution.time - quote.time > cutoff { return none }
  match execution.side {
    :buy => if quote.offer is some(offer) and execution.price > offer { offer } else { none }
    :sell => if quote.bid is some(bid) and execution.price < bid { bid } else { none }
  }
}

pub spec fn Monitor.trades_through(self, execution: Execution, cutoff: Cutoff) -> Bool {
  any venue: Code { @better_price(execution, venue, cutoff) is not none }
}

// The quote that it names is a real one, and has the best of the better prices.
pub spec fn Monitor.bears_out(self, found: TradeThrough, cutoff: Cutoff) -> Bool {
  execution = found.execution
  found.cutoff == cutoff
    and @better_price(execution, found.best.venue, cutoff) == found.best.price
    and @quote_at(execution.symbol, found.best.venue, execution.time)?.time == found.best.time
    and every venue: Code {
      if @better_price(execution, venue, cutoff) is some(price) {
        if execution.side is :buy { found.best.price <= price } else { found.best.price >= price }
      }
    }
}

pub spec fn times_flagged(found: [TradeThrough], execution: Execution) -> Int {
  found.count(each => each.execution == execution)
}

// `found` has one trade-through for each execution that stopped waiting and traded through, by the
// cutoff that's now set, and it has nothing else.
pub spec fn releases(before: Monitor, after: Monitor, found: [TradeThrough]) -> Bool {
  cutoff = after.settings.cutoff
  (every each in found { before.bears_out(each, cutoff) }) and every execution: Execution {
    times_flagged(found, execution) == Int(
      before.is_waiting(execution)
        and after.can_judge(execution)
        and before.trades_through(execution, cutoff)
    )
  }
}

// ## Evidence

spec fn line_in(
  venues: Map<Code, Book>,
  execution: Execution,
  cutoff: Cutoff,
  venue: Code,
) -> evidence.Line? {
  evidence.line_for(execution, cutoff, venue, try venues.get(venue))
}

spec fn is_kept_in(
  venues: Map<Code, Book>,
  execution: Execution,
  cutoff: Cutoff,
  venue: Code,
) -> Bool {
  if venues.get(venue) is some(book) { evidence.is_kept(execution, cutoff, venue, book) }
}

// The venue's line, as the books give it now.
pub spec fn Monitor.line(
  self,
  execution: Execution,
  cutoff: Cutoff,
  venue: Code,
) -> evidence.Line? {
  line_in(try @books.get(execution.symbol), execution, cutoff, venue)
}

// No quote can still come for the execution's instant, and those that make the line are cited.
pub spec fn Monitor.holds_line(self, execution: Execution, cutoff: Cutoff, venue: Code) -> Bool {
  @can_judge(execution)
    and if @books.get(execution.symbol) is some(venues) {
      is_kept_in(venues, execution, cutoff, venue)
    }
}

// Each line that was held still is, and reads the same. That includes a venue's lack of one.
pub spec fn keeps_evidence(before: Monitor, after: Monitor) -> Bool {
  every execution: Execution, cutoff: Cutoff, venue: Code {
    if before.holds_line(execution, cutoff, venue) {
      captures_line(before, after, execution, cutoff, venue)
    }
  }
}

spec fn captures_line(
  before: Monitor,
  after: Monitor,
  execution: Execution,
  cutoff: Cutoff,
  venue: Code,
) -> Bool {
  after.holds_line(execution, cutoff, venue)
    and after.line(execution, cutoff, venue) == before.line(execution, cutoff, venue)
}

// `after` holds every line of the trade-through's evidence, as the books gave it `before`.
pub spec fn captures(before: Monitor, after: Monitor, found: TradeThrough) -> Bool {
  found.cutoff is some(cutoff)
    and every venue: Code { captures_line(before, after, found.execution, cutoff, venue) }
}

// The best venue has a `through` line with that price and time, and no such line has a better
// price.
pub spec fn Monitor.lines_agree(self, found: TradeThrough, cutoff: Cutoff) -> Bool {
  TradeThrough { execution, best, .. } = found
  @line(execution, cutoff, best.venue) is some(line)
    and line.state is :through
    and line.quote.time == best.time
    and evidence.shown_price(execution, line.quote) == best.price
    and every venue: Code {
      if @line(execution, cutoff, venue) is some(other) and other.state is :through {
        evidence.shown_price(execution, other.quote) is some(price)
          and if execution.side is :buy { best.price <= price } else { best.price >= price }
      }
    }
}

// Unless an earlier build saved it without any, all of its evidence is held, and agrees with it.
pub spec fn Monitor.backs(self, found: TradeThrough) -> Bool {
  if found.cutoff is some(cutoff) {
    @lines_agree(found, cutoff)
      and every venue: Code { @holds_line(found.execution, cutoff, venue) }
  }
}

// No quote and no line has changed, and no line has stopped being held.
spec fn only_cites(before: Monitor, after: Monitor) -> Bool {
  (every symbol: Code, venue: Code, time: Timestamp {
    after.quote_at(symbol, venue, time) == before.quote_at(symbol, venue, time)
  })
    and every execution: Execution, cutoff: Cutoff, venue: Code {
      after.line(execution, cutoff, venue) == before.line(execution, cutoff, venue)
        and if before.holds_line(execution, cutoff, venue) {
          after.holds_line(execution, cutoff, venue)
        }
    }
}
