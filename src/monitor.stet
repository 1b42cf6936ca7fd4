// Follows the feeds, and judges each execution once, as soon as the quotes for its instant are
// complete. This file has the state, and what happens when the feeds' marks move.
part monitor_quotes, monitor_executions, monitor_evidence, monitor_forgetting
part monitor_memory, monitor_snapshots, monitor_terms

import sorted
import ./book { Book, Waste }
import ./evidence
import ./footprint { Footprint }
import ./market {
  Code, Execution, ExecutionId, FeedKind, Price, Quote, Report, Side, Timestamp, VenueQuote,
}
import ./progress { Progress }
import ./refusal { Refusal }
import ./self_help { Notices }
import ./sizes
import ./trade_through { Cutoff, TradeThrough }

pub data Settings {
  cutoff: Cutoff = 0,
  quote_feeds: List<Text> = [],
  execution_feeds: List<Text> = [],
}

pub type Monitor {
  pub readonly settings: Settings = Settings {},
  pub readonly quote_feeds: Progress = Progress.new(),
  pub readonly execution_feeds: Progress = Progress.new(),
  books: Map<Code, Map<Code, Book>> = Map(),  // by symbol, and then by venue

  // Those before `quote_feeds.complete_before` have been judged, and the rest are waiting. The
  // judged ones stay until the horizon passes them, so that a repeat raises no second alert.
  executions: sorted.SortedMap<ExecutionKey, Details> = sorted.SortedMap.new(),

  counted: Footprint = Footprint {},  // a running total for the books and the executions
}
  claim @executions.is_valid()
  claim every entry in @executions.entries() { is_well_formed(entry.key) }

  // An execution that has been judged is never judged again.
  claim every pub method except [restore] {
    every execution: Execution {
      if (old self).is_settled(execution) { @is_settled(execution) }
    }
  }

  // What stood at an instant that's complete never changes while an execution may still need it.
  claim every pub method except [restore] {
    every symbol: Code, venue: Code, time: Timestamp {
      if @horizon() - 1_000_000 <= time < old @quote_feeds.complete_before {
        @quote_at(symbol, venue, time) == (old self).quote_at(symbol, venue, time)
      }
    }
  }

  // Evidence never changes.
  claim every pub method except [restore] { keeps_evidence(old self, self) }

pub fn Monitor.new() -> Monitor { Monitor {} }

// Removing a slow feed can release executions, so this returns their trade-throughs.
pub fn Monitor.configure(edit self, settings: Settings) -> List<TradeThrough> {
  claim @settings == settings
  claim releases(old self, self, result)
  claim every found in result { captures(old self, self, found) and @backs(found) }
  claim keeps_quotes(old self, self) and keeps_executions(old self, self)

  judged_before = @quote_feeds.complete_before
  old_horizon = @horizon()
  @settings = settings
  @quote_feeds.set_feeds(settings.quote_feeds)
  @execution_feeds.set_feeds(settings.execution_feeds)
  @release_since(judged_before, old_horizon)
}

// Returns the trade-throughs among the executions that were waiting for this.
pub fn Monitor.complete_quotes(edit self, feed: Str, before: Timestamp) -> List<TradeThrough> {
  claim releases(old self, self, result)
  claim every found in result { captures(old self, self, found) and @backs(found) }
  claim keeps_quotes(old self, self) and keeps_executions(old self, self)

  judged_before = @quote_feeds.complete_before
  old_horizon = @horizon()
  @quote_feeds.advance(feed, before)
  @release_since(judged_before, old_horizon)
}

pub fn Monitor.complete_executions(edit self, feed: Str, before: Timestamp) {
  claim keeps_quotes(old self, self) and keeps_executions(old self, self)

  old_horizon = @horizon()
  @execution_feeds.advance(feed, before)
  @forget_since(old_horizon)
}

// Follows a move of the marks, and returns the trade-throughs among the executions that it
// releases. They're judged and their evidence is cited first, since forgetting could drop the
// quotes for both.
fn Monitor.release_since(
  edit self,
  judged_before: Timestamp,
  old_horizon: Timestamp,
) -> List<TradeThrough> {
  claim every execution: Execution {
    times_flagged(result, execution) == Int(
      (old self).has(execution)
        and execution.time >= judged_before
        and @can_judge(execution)
        and (old self).trades_through(execution, @settings.cutoff)
    )
  }

  claim every found in result { (old self).bears_out(found, @settings.cutoff) }
  claim every found in result { captures(old self, self, found) and @backs(found) }
  claim keeps_quotes(old self, self) and keeps_executions(old self, self)
  claim keeps_evidence(old self, self)

  found = @judge_since(judged_before)
  @cite_all(found)
  @forget_since(old_horizon)
  found
}

// Every execution before this time has arrived and been judged.
fn Monitor.horizon(self) -> Timestamp {
  min(@quote_feeds.complete_before, @execution_feeds.complete_before)
}

// Whether the horizon can't move until this feed does.
pub fn Monitor.is_slowest(self, kind: FeedKind, feed: Str) -> Bool {
  mark = match kind {
    :quotes => @quote_feeds.mark(feed)
    :executions => @execution_feeds.mark(feed)
  }

  mark == @horizon()
}
