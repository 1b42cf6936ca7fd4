// Follows the feeds, and judges each execution once, as soon as the quotes for its instant are
// complete.
part monitor_memory, monitor_terms

import sorted
import ./book { Book, Waste }
import ./evidence
import ./footprint { Footprint }
import ./market {
  Code, Execution, ExecutionId, FeedKind, Price, Quote, Report, Side, Timestamp, VenueQuote,
}
import ./progress { Progress }
import ./refusal { Refusal }
import ./self_help { Notices }
import ./sizes
import ./trade_through { Cutoff, TradeThrough }

// Forgetting visits every book, so it's done only when the horizon passes a multiple of this many
// microseconds.
const sweep_interval = 1_000_000

pub data Settings {
  cutoff: Cutoff = 0,
  quote_feeds: List<Text> = [],
  execution_feeds: List<Text> = [],
}

// What an execution is known by, in order of time. The fields are plain, and not a Timestamp, a
// Code and an ExecutionId, so that `first_key_at` can mark the start of a range with empty texts. A
// key that's stored does fit those types, which `is_well_formed` claims.
data ExecutionKey { time: Int, venue: Text, id: Text }

ExecutionKey is Ordered

// The rest of an execution, so that nothing is held twice.
data Details { symbol: Code, side: Side, price: Price, is_sweep: Bool }

type ExecutionEntry = sorted.Entry<ExecutionKey, Details>

pub type Monitor {
  pub readonly settings: Settings = Settings {},
  pub readonly quote_feeds: Progress = Progress.new(),
  pub readonly execution_feeds: Progress = Progress.new(),
  books: Map<Code, Map<Code, Book>> = Map(),  // by symbol, and then by venue

  // Those before `quote_feeds.complete_before` have been judged, and the rest are waiting. The
  // judged ones stay until the horizon passes them, so that a repeat raises no second alert.
  executions: sorted.SortedMap<ExecutionKey, Details> = sorted.SortedMap.new(),

  counted: Footprint = Footprint {},  // a running total for the books and the executions
}
  claim @executions.is_valid()
  claim every entry in @executions.entries() { is_well_formed(entry.key) }

  // An execution that has been judged is never judged again.
  claim every pub method except [restore] {
    every execution: Execution {
      if (old self).is_settled(execution) { @is_settled(execution) }
    }
  }

  // What stood at an instant that's complete never changes while an execution may still need it.
  claim every pub method except [restore] {
    every symbol: Code, venue: Code, time: Timestamp {
      if @horizon() - 1_000_000 <= time < old @quote_feeds.complete_before {
        @quote_at(symbol, venue, time) == (old self).quote_at(symbol, venue, time)
      }
    }
  }

  // Evidence never changes.
  claim every pub method except [restore] { keeps_evidence(old self, self) }

pub fn Monitor.new() -> Monitor { Monitor {} }

// Removing a slow feed can release executions, so this returns their trade-throughs.
pub fn Monitor.configure(edit self, settings: Settings) -> List<TradeThrough> {
  claim @settings == settings
  claim releases(old self, self, result)
  claim every found in result { captures(old self, self, found) and @backs(found) }
  claim keeps_quotes(old self, self) and keeps_executions(old self, self)

  judged_before = @quote_feeds.complete_before
  old_horizon = @horizon()
  @settings = settings
  @quote_feeds.set_feeds(settings.quote_feeds)
  @execution_feeds.set_feeds(settings.execution_feeds)
  @release_since(judged_before, old_horizon)
}

// ## Quotes

pub fn Monitor.add_quote(edit self, feed: Str, quoted: VenueQuote) {
  // No quote is taken for an instant that's already complete.
  claim if quoted.quote.time < old @quote_feeds.complete_before { fails }
  claim fails == (quoted.quote.time < (old @quote_feeds).mark(feed))
  claim if fails { identical(self, old self) }
  claim if succeeds { adds_quote(old self, self, quoted) }

  if quoted.quote.time < @quote_feeds.mark(feed) { fail Refusal.late }
  @record(quoted)
}

fn Monitor.record(edit self, quoted: VenueQuote, is_cited: Bool = false) {
  claim adds_quote(old self, self, quoted)
  claim if quoted.quote.time >= @quote_feeds.complete_before { keeps_evidence(old self, self) }

  symbol_count = @books.size
  edit venues = @books.get_or_insert_by(quoted.symbol, () => Map())
  venue_count = venues.size
  edit book = venues.get_or_insert_by(quoted.venue, () => Book.new())
  change_book(edit book, edit @counted, (edit changed) => changed.record(quoted.quote, is_cited))
  if venues.size > venue_count {
    @counted.kept += sizes.venues.growth(venue_count, 1)
      + sizes.symbols.growth(symbol_count, @books.size - symbol_count)
  }
}

// Returns the trade-throughs among the executions that were waiting for this.
pub fn Monitor.complete_quotes(edit self, feed: Str, before: Timestamp) -> List<TradeThrough> {
  claim releases(old self, self, result)
  claim every found in result { captures(old self, self, found) and @backs(found) }
  claim keeps_quotes(old self, self) and keeps_executions(old self, self)

  judged_before = @quote_feeds.complete_before
  old_horizon = @horizon()
  @quote_feeds.advance(feed, before)
  @release_since(judged_before, old_horizon)
}

// Follows a move of the marks, and returns the trade-throughs among the executions that it
// releases. They're judged and their evidence is cited first, since forgetting could drop the
// quotes for both.
fn Monitor.release_since(
  edit self,
  judged_before: Timestamp,
  old_horizon: Timestamp,
) -> List<TradeThrough> {
  claim every execution: Execution {
    times_flagged(result, execution) == Int(
      (old self).has(execution)
        and execution.time >= judged_before
        and @can_judge(execution)
        and (old self).trades_through(execution, @settings.cutoff)
    )
  }

  claim every found in result { (old self).bears_out(found, @settings.cutoff) }
  claim every found in result { captures(old self, self, found) and @backs(found) }
  claim keeps_quotes(old self, self) and keeps_executions(old self, self)
  claim keeps_evidence(old self, self)

  found = @judge_since(judged_before)
  @cite_all(found)
  @forget_since(old_horizon)
  found
}

// Leaves out the quotes that are kept only as evidence.
pub fn Monitor.quote_count(self) -> Int {
  oldest_needed = oldest_needed_at(@horizon())
  var count = 0
  for _, venues in @books {
    for _, book in venues { count += book.working_count(oldest_needed) }
  }

  count
}

// ## Executions

// Returns its trade-through, if it's new, can be judged already, and has one.
pub fn Monitor.add_execution(edit self, execution: Execution) -> TradeThrough? {
  // No execution is flagged while a quote for its instant may still come.
  claim if succeeds and result is not none { execution.time < @quote_feeds.complete_before }
  claim keeps_quotes(old self, self)
  claim fails == ((old self).is_past(execution) or (old self).has_rival(execution))
  claim if fails { identical(self, old self) }
  claim if succeeds {
    every other: Execution { @has(other) == (other == execution or (old self).has(other)) }
  }

  // It's flagged exactly when it's new, needn't wait, and traded through.
  claim if succeeds {
    (result is not none)
      == (not (old self).has(execution)
        and @can_judge(execution)
        and @trades_through(execution, @settings.cutoff))
  }

  claim if succeeds and result is some(found) {
    found.execution == execution and @bears_out(found, @settings.cutoff)
  }

  claim if succeeds and result is some(found) { captures(old self, self, found) and @backs(found) }

  if execution.time < @horizon() { fail Refusal.late }
  if @executions.get(key_of(execution)) is some(known) {
    if known != details_of(execution) { fail Refusal.conflict }
    return none
  }

  @remember(execution)
  if execution.time >= @quote_feeds.complete_before { return none }
  found = try @judge(execution)
  @cite(execution)
  found
}

fn Monitor.remember(edit self, execution: Execution) {
  _ = @executions.put(key_of(execution), details_of(execution))
  @counted.passing += execution_footprint(execution.symbol, execution.venue, execution.id)
}

pub fn Monitor.complete_executions(edit self, feed: Str, before: Timestamp) {
  claim keeps_quotes(old self, self) and keeps_executions(old self, self)

  old_horizon = @horizon()
  @execution_feeds.advance(feed, before)
  @forget_since(old_horizon)
}

pub fn Monitor.waiting_count(self) -> Int {
  @executions.iter().at_least(first_key_at(@quote_feeds.complete_before)).count()
}

// Judges the executions from `start` up to where the quotes are complete, earliest first.
fn Monitor.judge_since(self, start: Timestamp) -> List<TradeThrough> {
  claim every execution: Execution {
    times_flagged(result, execution) == Int(
      @has(execution)
        and execution.time >= start
        and @can_judge(execution)
        and @trades_through(execution, @settings.cutoff)
    )
  }

  claim every found in result { @bears_out(found, @settings.cutoff) }

  due = @executions.iter()
    .at_least(first_key_at(start))
    .less_than(first_key_at(@quote_feeds.complete_before))
  spec entries = due.entries()
  prove sorted.has_distinct_keys(entries)
  prove every entry in entries { is_well_formed(entry.key) }
  prove every entry in entries {
    @has(execution_in(entry)) and start <= entry.key.time < @quote_feeds.complete_before
  }

  prove every execution: Execution {
    if @has(execution) and start <= execution.time < @quote_feeds.complete_before {
      entries.any(entry => holds(entry, execution))
    }
  }

  // The keys are distinct, so the loop meets no execution twice.
  prove every execution: Execution { copies(entries, execution) <= 1 }

  var found = List<TradeThrough>()
  for entry in due {
    invariant every execution: Execution {
      times_flagged(found, execution)
        == if @trades_through(execution, @settings.cutoff) {
          copies(entries, execution) - copies(_rest.entries(), execution)
        } else {
          0
        }
    }

    found.push(@judge(execution_in(entry)) else continue)
  }

  found
}

spec fn copies(entries: [ExecutionEntry], execution: Execution) -> Int {
  entries.count(entry => holds(entry, execution))
}

fn Monitor.judge(self, execution: Execution) -> TradeThrough? {
  claim (result is not none) == @trades_through(execution, @settings.cutoff)
  claim if result is some(found) {
    found.execution == execution and @bears_out(found, @settings.cutoff)
  }

  trade_through.find(execution, try @books.get(execution.symbol), @settings.cutoff)
}

fn key_of(execution: Execution) -> ExecutionKey {
  ExecutionKey { time: execution.time, venue: execution.venue, id: execution.id }
}

fn details_of(execution: Execution) -> Details {
  // The claims about executions rest on this, so it has to lose nothing.
  claim execution_in(sorted.Entry { key: key_of(execution), value: result }) == execution

  Execution { symbol, side, price, is_sweep, .. } = execution
  Details { symbol, side, price, is_sweep }
}

fn execution_in(entry: ExecutionEntry) -> Execution {
  ExecutionKey { time, venue, id } = entry.key
  Details { symbol, side, price, is_sweep } = entry.value
  Execution { time, symbol, venue, side, price, id, is_sweep }
}

fn first_key_at(time: Timestamp) -> ExecutionKey { ExecutionKey { time, venue: "", id: "" } }

// ## Evidence

// Keeps the evidence for an execution that has just been flagged.
fn Monitor.cite(edit self, execution: Execution) {
  claim only_cites(old self, self)
  claim every venue: Code {
    @holds_line(execution, @settings.cutoff, venue) == @can_judge(execution)
  }

  edit venues = @books.get(execution.symbol) else return
  cite_quotes(edit venues, execution, @settings.cutoff)
}

fn Monitor.cite_all(edit self, found: [TradeThrough]) {
  claim only_cites(old self, self)
  claim every each in found {
    every venue: Code {
      @holds_line(each.execution, @settings.cutoff, venue) == @can_judge(each.execution)
    }
  }

  for each in found { @cite(each.execution) }
}

fn cite_quotes(edit venues: Map<Code, Book>, execution: Execution, cutoff: Cutoff) {
  claim every venue: Code, time: Timestamp {
    venues.get(venue)?.at(time) == (old venues).get(venue)?.at(time)
  }

  claim every venue: Code { is_kept_in(venues, execution, cutoff, venue) }
  claim every other: Execution, its_cutoff: Cutoff, venue: Code {
    line_in(venues, other, its_cutoff, venue) == line_in(old venues, other, its_cutoff, venue)
      and if is_kept_in(old venues, other, its_cutoff, venue) {
        is_kept_in(venues, other, its_cutoff, venue)
      }
  }

  for venue, edit book in venues { evidence.cite(execution, cutoff, venue, edit book) }
}

// A page of the evidence for a trade-through. Returns none if it was saved without any.
pub fn Monitor.evidence_lines(
  self,
  found: TradeThrough,
  after: Str,
  limit: Size,
) -> List<evidence.Line>? {
  claim (result is none) == (found.cutoff is none)
  claim if result is some(lines) and found.cutoff is some(cutoff) {
    every line in lines { @line(found.execution, cutoff, line.venue) == line }
  }

  evidence.lines_after(
    found.execution,
    try found.cutoff,
    @books[found.execution.symbol],
    after,
    limit,
  )
}

pub fn Monitor.evidence_summary(
  self,
  found: TradeThrough,
  notices: Notices,
  alert_id: Int,
) -> evidence.Summary? {
  evidence.summarize(
    found.execution,
    try found.cutoff,
    @books[found.execution.symbol],
    notices,
    alert_id,
  )
}

// ## Forgetting

// Every execution before this time has arrived and been judged.
fn Monitor.horizon(self) -> Timestamp {
  min(@quote_feeds.complete_before, @execution_feeds.complete_before)
}

// The earliest instant whose quotes are still needed, since an execution at the horizon looks back
// a second for a flicker.
fn oldest_needed_at(horizon: Timestamp) -> Timestamp { market.second_before(horizon) }

// Whether the horizon can't move until this feed does.
pub fn Monitor.is_slowest(self, kind: FeedKind, feed: Str) -> Bool {
  mark = match kind {
    :quotes => @quote_feeds.mark(feed)
    :executions => @execution_feeds.mark(feed)
  }

  mark == @horizon()
}

// Drops what no execution can need any more. Judge the released executions first, and cite their
// evidence.
fn Monitor.forget_since(edit self, old_horizon: Timestamp) {
  claim keeps_quotes(old self, self) and keeps_executions(old self, self)
  claim keeps_evidence(old self, self)

  horizon = @horizon()
  if horizon / sweep_interval == old_horizon / sweep_interval { return }

  for entry in @executions.iter().less_than(first_key_at(horizon)) {
    @counted.passing -= execution_footprint(entry.value.symbol, entry.key.venue, entry.key.id)
  }

  forget_executions(edit @executions, horizon)
  last_sweep = old_horizon - old_horizon % sweep_interval  // or somewhat later
  for _, edit venues in @books {
    forget_quotes(
      edit venues,
      edit @counted,
      oldest_needed_at(horizon),
      done_before: oldest_needed_at(last_sweep),
    )
  }
}

fn forget_executions(edit executions: sorted.SortedMap<ExecutionKey, Details>, horizon: Timestamp) {
  proved require executions.is_valid()
  claim executions.is_valid()
  claim every entry in executions.entries() { (old executions).entries().has(entry) }
  claim every entry in (old executions).entries() {
    entry.key.time < horizon or executions.entries().has(entry)
  }

  executions.remove_range(first_key_at(0), first_key_at(horizon))
}

fn forget_quotes(
  edit venues: Map<Code, Book>,
  edit counted: Footprint,
  oldest_needed: Timestamp,
  done_before: Timestamp,
) {
  claim every venue: Code, time: Timestamp {
    if time >= oldest_needed {
      venues.get(venue)?.at(time) == (old venues).get(venue)?.at(time)
    }
  }

  claim every execution: Execution, cutoff: Cutoff, venue: Code {
    if is_kept_in(old venues, execution, cutoff, venue) {
      is_kept_in(venues, execution, cutoff, venue)
        and line_in(venues, execution, cutoff, venue)
          == line_in(old venues, execution, cutoff, venue)
    }
  }

  for _, edit book in venues {
    if book.quote_count() <= 1 { continue }
    change_book(
      edit book,
      edit counted,
      (edit changed) => changed.forget_before(oldest_needed, done_before),
    )
  }
}

// ## Snapshots

pub type Row =
  | settings(Settings)
  | quote_feeds(Progress)
  | execution_feeds(Progress)
  | quote(VenueQuote)
  | cited_quote(VenueQuote)
  | waste(symbol: Code, venue: Code, waste: Waste)  // after that book's quotes
  | execution(Execution)

pub fn Monitor.each_row(self, save: fn(take Row)) {
  save(:settings(@settings))
  save(:quote_feeds(@quote_feeds))
  save(:execution_feeds(@execution_feeds))
  for entry in @executions.iter() { save(:execution(execution_in(entry))) }

  for symbol, venues in @books {
    for venue, book in venues {
      book.each_quote((quote, is_cited) => {
        quoted = VenueQuote { symbol, venue, quote }
        save(if is_cited { :cited_quote(quoted) } else { :quote(quoted) })
      })

      if book.waste != (Waste {}) { save(:waste(symbol, venue, book.waste)) }
    }
  }
}

pub fn Monitor.restore(edit self, row: Row) {
  match row {
    :settings(settings) => @settings = settings
    :quote_feeds(progress) => @quote_feeds = progress
    :execution_feeds(progress) => @execution_feeds = progress
    :quote(quoted) => @record(quoted)
    :cited_quote(quoted) => @record(quoted, is_cited: true)
    :waste(symbol, venue, waste) => {
      change_book(
        edit @books[symbol][venue],
        edit @counted,
        (edit changed) => changed.restore_waste(waste),
      )
    }
    :execution(execution) => @remember(execution)
  }
}
