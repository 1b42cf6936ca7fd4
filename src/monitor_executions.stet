// Takes executions, holds them, and judges them.
part of monitor

// What an execution is known by, in order of time. The fields are plain, and not a Timestamp, a
// Code and an ExecutionId, so that `first_key_at` can mark the start of a range with empty texts. A
// key that's stored does fit those types, which `is_well_formed` claims.
data ExecutionKey { time: Int, venue: Text, id: Text }

ExecutionKey is Ordered

// The rest of an execution, so that nothing is held twice.
data Details { symbol: Code, side: Side, price: Price, is_sweep: Bool }

type ExecutionEntry = sorted.Entry<ExecutionKey, Details>

fn key_of(execution: Execution) -> ExecutionKey {
  ExecutionKey { time: execution.time, venue: execution.venue, id: execution.id }
}

fn details_of(execution: Execution) -> Details {
  // The claims about executions rest on this, so it has to lose nothing.
  claim execution_in(sorted.Entry { key: key_of(execution), value: result }) == execution

  Execution { symbol, side, price, is_sweep, .. } = execution
  Details { symbol, side, price, is_sweep }
}

fn execution_in(entry: ExecutionEntry) -> Execution {
  ExecutionKey { time, venue, id } = entry.key
  Details { symbol, side, price, is_sweep } = entry.value
  Execution { time, symbol, venue, side, price, id, is_sweep }
}

fn first_key_at(time: Timestamp) -> ExecutionKey { ExecutionKey { time, venue: "", id: "" } }

// ## Taking and judging

// Returns its trade-through, if it's new, can be judged already, and has one.
pub fn Monitor.add_execution(edit self, execution: Execution) -> TradeThrough? {
  // No execution is flagged while a quote for its instant may still come.
  claim if succeeds and result is not none { execution.time < @quote_feeds.complete_before }
  claim keeps_quotes(old self, self)
  claim fails == ((old self).is_past(execution) or (old self).has_rival(execution))
  claim if fails { identical(self, old self) }
  claim if succeeds {
    every other: Execution { @has(other) == (other == execution or (old self).has(other)) }
  }

  // It's flagged exactly when it's new, needn't wait, and traded through.
  claim if succeeds {
    (result is not none)
      == (not (old self).has(execution)
        and @can_judge(execution)
        and @trades_through(execution, @settings.cutoff))
  }

  claim if succeeds and result is some(found) {
    found.execution == execution and @bears_out(found, @settings.cutoff)
  }

  claim if succeeds and result is some(found) { captures(old self, self, found) and @backs(found) }

  if execution.time < @horizon() { fail Refusal.late }
  key = key_of(execution)
  if @executions.get(key) is some(known) {
    if known != details_of(execution) { fail Refusal.conflict }
    return none
  }

  @remember(key, details_of(execution))
  if execution.time >= @quote_feeds.complete_before { return none }
  found = try @judge(execution)
  @cite(execution)
  found
}

fn Monitor.remember(edit self, take key: ExecutionKey, take details: Details) {
  proved require is_well_formed(key)

  @counted.passing += execution_footprint(details.symbol, key.venue, key.id)
  _ = @executions.put(key, details)
}

pub fn Monitor.waiting_count(self) -> Int {
  @executions.iter().at_least(first_key_at(@quote_feeds.complete_before)).count()
}

// Judges the executions from `start` up to where the quotes are complete, earliest first.
fn Monitor.judge_since(self, start: Timestamp) -> List<TradeThrough> {
  claim every execution: Execution {
    times_flagged(result, execution) == Int(
      @has(execution)
        and execution.time >= start
        and @can_judge(execution)
        and @trades_through(execution, @settings.cutoff)
    )
  }

  claim every found in result { @bears_out(found, @settings.cutoff) }

  due = @executions.iter()
    .at_least(first_key_at(start))
    .less_than(first_key_at(@quote_feeds.complete_before))
  spec entries = due.entries()
  prove sorted.has_distinct_keys(entries)
  prove every entry in entries {
    @has(execution_in(entry)) and start <= entry.key.time < @quote_feeds.complete_before
  }

  prove every execution: Execution {
    if @has(execution) and start <= execution.time < @quote_feeds.complete_before {
      entries.any(entry => holds(entry, execution))
    }
  }

  // The keys are distinct, so the loop meets no execution twice.
  prove every execution: Execution { copies(entries, execution) <= 1 }

  var found = List<TradeThrough>()
  for entry in due {
    invariant every execution: Execution {
      times_flagged(found, execution)
        == if @trades_through(execution, @settings.cutoff) {
          copies(entries, execution) - copies(_rest.entries(), execution)
        } else {
          0
        }
    }

    found.push(@judge(execution_in(entry)) else continue)
  }

  found
}

fn Monitor.judge(self, execution: Execution) -> TradeThrough? {
  claim (result is not none) == @trades_through(execution, @settings.cutoff)
  claim if result is some(found) {
    found.execution == execution and @bears_out(found, @settings.cutoff)
  }

  trade_through.find(execution, try @books.get(execution.symbol), @settings.cutoff)
}
