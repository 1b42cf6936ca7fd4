// The terms that the Monitor's claims are written in. None of this is built. It states the rules
// again on purpose, so don't have it call the code that judges an execution.
part of monitor

// ## Quotes

pub spec fn Monitor.quote_at(self, symbol: Code, venue: Code, time: Timestamp) -> Quote? {
  @books.get(symbol)?.get(venue)?.at(time)
}

// The quotes are the same at every instant that an execution may still need, which includes the
// second before it.
pub spec fn keeps_quotes(before: Monitor, after: Monitor) -> Bool {
  every symbol: Code, venue: Code, time: Timestamp {
    if time >= after.horizon() - 1_000_000 {
      after.quote_at(symbol, venue, time) == before.quote_at(symbol, venue, time)
    }
  }
}

spec fn only_cites(before: Monitor, after: Monitor) -> Bool {
  every symbol: Code, venue: Code, time: Timestamp {
    after.quote_at(symbol, venue, time) == before.quote_at(symbol, venue, time)
  }
}

// The quote now stands until its venue's next for that symbol, and no other answer has changed.
pub spec fn adds_quote(before: Monitor, after: Monitor, quoted: VenueQuote) -> Bool {
  every symbol: Code, venue: Code, time: Timestamp {
    after.quote_at(symbol, venue, time)
      == if symbol == quoted.symbol
          and venue == quoted.venue
          and book.supersedes(quoted.quote, before.quote_at(symbol, venue, time), time) {
            quoted.quote
          } else {
            before.quote_at(symbol, venue, time)
          }
  }
}

// ## Executions

pub spec fn Monitor.has(self, execution: Execution) -> Bool {
  @executions.get(key_of(execution)) == execution
}

// A different execution has the same time, venue and id.
pub spec fn Monitor.has_rival(self, execution: Execution) -> Bool {
  @executions.get((execution.time, execution.venue, execution.id)) is some(known)
    and known != execution
}

// Every quote for its instant has arrived.
pub spec fn Monitor.can_judge(self, execution: Execution) -> Bool {
  execution.time < @quote_feeds.complete_before
}

// Every feed of both kinds is past it.
pub spec fn Monitor.is_past(self, execution: Execution) -> Bool {
  @can_judge(execution) and execution.time < @execution_feeds.complete_before
}

pub spec fn Monitor.is_waiting(self, execution: Execution) -> Bool {
  @has(execution) and not @can_judge(execution)
}

// It has been judged, or it's too late for it to be accepted.
pub spec fn Monitor.is_settled(self, execution: Execution) -> Bool {
  @is_past(execution) or (@has(execution) and @can_judge(execution))
}

// No execution is made up, and none is dropped until every feed is past it.
pub spec fn keeps_executions(before: Monitor, after: Monitor) -> Bool {
  every execution: Execution {
    after.has(execution) == before.has(execution)
      or (before.has(execution) and after.is_past(execution))
  }
}

// ## Judging

// The venue's price at the execution's instant, if it's another venue's, fresh and better.
spec fn Monitor.better_price(self, execution: Execution, venue: Code, cutoff: Cutoff) -> Price? {
  quote = try @quote_at(execution.symbol, venue, execution.time)
  if venue == execution.venue or execution.time - quote.time > cutoff { return none }
  match execution.side {
    :buy => if quote.offer is some(offer) and execution.price > offer { offer } else { none }
    :sell => if quote.bid is some(bid) and execution.price < bid { bid } else { none }
  }
}

pub spec fn Monitor.trades_through(self, execution: Execution, cutoff: Cutoff) -> Bool {
  any venue: Code { @better_price(execution, venue, cutoff) is not none }
}

// The quote that it names is a real one, and has the best of the better prices.
pub spec fn Monitor.bears_out(self, found: TradeThrough, cutoff: Cutoff) -> Bool {
  execution = found.execution
  found.cutoff == cutoff
    and @better_price(execution, found.best.venue, cutoff) == found.best.price
    and @quote_at(execution.symbol, found.best.venue, execution.time)?.time == found.best.time
    and every venue: Code {
      if @better_price(execution, venue, cutoff) is some(price) {
        if execution.side is :buy { found.best.price <= price } else { found.best.price >= price }
      }
    }
}

pub spec fn times_flagged(found: [TradeThrough], execution: Execution) -> Int {
  found.count(each => each.execution == execution)
}

// `found` has one trade-through for each execution that stopped waiting and traded through, by the
// cutoff that's now set, and it has nothing else.
pub spec fn releases(before: Monitor, after: Monitor, found: [TradeThrough]) -> Bool {
  cutoff = after.settings.cutoff
  (every each in found { before.bears_out(each, cutoff) }) and every execution: Execution {
    times_flagged(found, execution) == Int(
      before.is_waiting(execution)
        and after.can_judge(execution)
        and before.trades_through(execution, cutoff)
    )
  }
}
