// Drops the quotes and executions that nothing can need any more.
part of monitor

// Forgetting visits every book, so it's done only when the horizon passes a multiple of this many
// microseconds.
const sweep_interval = 1_000_000

// The earliest instant whose quotes are still needed, since an execution at the horizon looks back
// a second for a flicker.
fn oldest_needed_at(horizon: Timestamp) -> Timestamp { market.second_before(horizon) }

// If the quotes' marks have moved, call `release_since` instead.
fn Monitor.forget_since(edit self, old_horizon: Timestamp) {
  claim keeps_quotes(old self, self) and keeps_executions(old self, self)
  claim keeps_evidence(old self, self)

  horizon = @horizon()
  if horizon / sweep_interval == old_horizon / sweep_interval { return }

  for entry in @executions.iter().less_than(first_key_at(horizon)) {
    @counted.passing -= execution_footprint(entry.value.symbol, entry.key.venue, entry.key.id)
  }

  forget_executions(edit @executions, horizon)
  last_sweep = old_horizon - old_horizon % sweep_interval  // or somewhat later
  for _, edit venues in @books {
    forget_quotes(
      edit venues,
      edit @counted,
      oldest_needed_at(horizon),
      done_before: oldest_needed_at(last_sweep),
    )
  }
}

fn forget_executions(edit executions: sorted.SortedMap<ExecutionKey, Details>, horizon: Timestamp) {
  proved require executions.is_valid()
  claim executions.is_valid()
  claim every entry in executions.entries() { (old executions).entries().has(entry) }
  claim every entry in (old executions).entries() {
    entry.key.time < horizon or executions.entries().has(entry)
  }

  executions.remove_range(first_key_at(0), first_key_at(horizon))
}

fn forget_quotes(
  edit venues: Map<Code, Book>,
  edit counted: Footprint,
  oldest_needed: Timestamp,
  done_before: Timestamp,
) {
  claim every venue: Code, time: Timestamp {
    if time >= oldest_needed {
      venues.get(venue)?.at(time) == (old venues).get(venue)?.at(time)
    }
  }

  claim every execution: Execution, cutoff: Cutoff, venue: Code {
    if is_kept_in(old venues, execution, cutoff, venue) {
      is_kept_in(venues, execution, cutoff, venue)
        and line_in(venues, execution, cutoff, venue)
          == line_in(old venues, execution, cutoff, venue)
    }
  }

  for _, edit book in venues {
    if book.quote_count() <= 1 { continue }
    change_book(
      edit book,
      edit counted,
      (edit changed) => changed.forget_before(oldest_needed, done_before),
    )
  }
}
