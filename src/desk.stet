// All that the server saves, with the commands that change it and the queries that read it. A
// restart runs the logged commands again, so nothing here may use the clock or any other port.
part desk_terms

import bytes { Bytes }
import server/state_machine
import ./alerts { Alert, Alerts, Closing, Disposition, Person, Search, Tally }
import ./evidence
import ./footprint { Footprint }
import ./market { Code, Execution, FeedKind, Report, Timestamp }
import ./memory
import ./monitor { Monitor }
import ./progress
import ./refusal { Refusal }
import ./self_help { Notice, Notices }
import ./trade_through { TradeThrough }

// How far a client's time may be ahead of the server's clock. Without a limit, one mark in the
// wrong unit would make everything after it late, for good.
const max_clock_lead = 1m

pub type Desk {
  monitor: Monitor = Monitor.new(),
  alerts: Alerts = Alerts.new(),
  notices: Notices = Notices.new(),
}
  // No command, including one that's added later, undoes a review or flags an execution again.
  claim every pub method except [restore] { alerts.keeps_alerts(old @alerts, @alerts) }
  claim every pub method except [restore] {
    if (old self).flags_none_twice() { @flags_none_twice() }
  }

  // Nor does it change any alert's evidence.
  claim every pub method except [restore] {
    if (old self).backs_alerts() { @backs_alerts() and keeps_evidence(old self, self) }
  }
  claim every pub method except [restore] { keeps_self_help(old self, self) }

  // A new alert sees every notice so far.
  claim every pub method except [restore] {
    if (old self).shows_next_alert_all_notices() { @shows_next_alert_all_notices() }
  }

pub fn Desk.new() -> Desk {
  claim result.flags_none_twice()
    and result.backs_alerts()
    and result.shows_next_alert_all_notices()

  Desk {}
}

// ## Commands

pub type Command =
  | configure(settings: monitor.Settings, now: Moment)
  | report(feed: Text, reports: List<Report>, now: Moment)
  | assign(analyst: Text)
  | close(analyst: Text, id: Size, disposition: Disposition)
  | close_as_supervisor(supervisor: Text, id: Size, disposition: Disposition)
  | self_help(notice: Notice, now: Moment)

pub Command is Bytes

// Saved logs had `close` before a supervisor could close an alert, so that has a case of its own.
// This function and the next convert to and from the two.
pub fn close_command(take closing: Closing) -> Command {
  claim closing_in(result) == old closing

  Closing { closer, id, disposition } = take closing
  match take closer {
    :analyst(name) => :close(name, id, disposition)
    :supervisor(name) => :close_as_supervisor(name, id, disposition)
  }
}

fn closing_in(command: Command) -> Closing {
  proved require command is :close(_, _, _) | :close_as_supervisor(_, _, _)

  match command {
    :close(name, id, disposition) => Closing { closer: :analyst(name), id, disposition }
    :close_as_supervisor(name, id, disposition) => Closing {
      closer: :supervisor(name),
      id,
      disposition,
    }
    else => panic("it's proved to be one of those")
  }
}

// When memory is full, these commands are refused. Marks go on, since they free it.
pub fn needs_room(command: Command) -> Bool {
  match command {
    :report(_, reports, _) => reports.any(report => report is :quote(_) | :execution(_))
    :close(_, _, _) | :close_as_supervisor(_, _, _) | :self_help(_, _) => true
    :assign(_) => false  // An analyst gets no second alert until the first is closed.
    :configure(_, _) => false
  }
}

pub fn Desk.has_room_for(self, command: Command, usage: memory.Usage) -> Bool {
  not needs_room(command)
    or memory.has_room(@writer(command), usage, @footprint(), @growth(command))
}

fn Desk.writer(self, command: Command) -> memory.Writer {
  :report(feed, reports, _) = command else return :person
  kind: FeedKind = if reports[0] is :quote(_) | :quotes_complete(_) { :quotes } else { :executions }
  if @monitor.is_slowest(kind, feed) { :slowest_feed } else { :feed }
}

fn Desk.footprint(self) -> Footprint {
  @monitor.footprint().plus(@alerts.footprint()).plus(@notices.footprint())
}

// The most that the command can add to the footprint.
fn Desk.growth(self, command: Command) -> Footprint {
  match command {
    :report(_, reports, _) => @monitor.growth(reports)
    :close(_, _, _) | :close_as_supervisor(_, _, _) => @alerts.closing_growth(closing_in(command))
    :self_help(_, _) => self_help.notice_growth
    :assign(_) | :configure(_, _) => Footprint {}
  }
}

pub type Answer =
  | done
  | reported(refusals: List<Refusal?>)
  | assigned(Alert?, Tally)
  | closed(analyst: Text)

pub fn Desk.execute(edit self, command: Command) -> Answer fails Refusal {
  // New settings take effect at once, even for the executions that they release.
  claim if command is :configure(settings, now) {
    @monitor.settings == settings
      and progress.has_feeds(old @monitor.quote_feeds, @monitor.quote_feeds, settings.quote_feeds)
      and progress.has_feeds(
        old @monitor.execution_feeds,
        @monitor.execution_feeds,
        settings.execution_feeds,
      )
      and judges(old self, self, none)
      and only_raises(old self, self, now)
      and monitor.keeps_quotes(old @monitor, @monitor)
  }

  // Each report is taken once, in order.
  claim if command is :report(_, reports, _) { Desk.take_report.calls.size == reports.size }
  claim before Desk.take_report(_, from, report, at) {
    command is :report(feed, reports, now)
      and from == feed
      and at == now
      and reports.get(Desk.take_report.calls.size) == report
  }

  // The record says truly who closed an alert: it's closed only by a command that names it, and
  // in that command's name and role.
  claim every i, alert in @alerts.all {
    if (old @alerts).all.get(i) != alert {
      match alert.stage {
        :unassigned | :assigned(_) => true
        :closed(analyst, disposition) => command == :close(analyst, i + 1, disposition)
        :closed_by_supervisor(_, supervisor, disposition) =>
          command == :close_as_supervisor(supervisor, i + 1, disposition.value)
      }
    }
  }

  // No alert is stuck with its analyst, whoever they are: any supervisor can close it.
  claim if command is :close_as_supervisor(_, id, _)
      and (old @alerts).all.get(id - 1)?.stage is some(:assigned(_)) {
    succeeds and @alerts.all[id - 1].stage is :closed_by_supervisor(_, _, _)
  }

  // A review raises no alert, and doesn't affect how any execution is judged.
  claim if command is :assign(_) | :close(_, _, _) | :close_as_supervisor(_, _, _) {
    identical(@monitor, old @monitor) and @alerts.all.size == (old @alerts).all.size
  }

  // A notice is refused only if it's from the future. Otherwise it counts for all later alerts.
  claim if command is :self_help(notice, now) {
    fails == (notice.time > (now + 60s).micros())
      and if succeeds and (old self).shows_next_alert_all_notices() {
        self_help.adds_notice(old @notices, @notices, notice, @alerts.all.size + 1)
      }
  }

  claim if fails or command is not :self_help(_, _) { identical(@notices, old @notices) }

  // It only advises: it raises no alert, and affects no judgment and no review.
  claim if command is :self_help(_, _) {
    identical(@monitor, old @monitor) and identical(@alerts, old @alerts)
  }

  match command {
    :configure(settings, now) => @raise_all(@monitor.configure(settings), now)
    :report(feed, reports, now) => {
      refusals: List<Refusal?> = reports.map(report => {
        @take_report(feed, report, now) catch reason { return some(reason) }
        none
      })

      return :reported(refusals)
    }
    :assign(analyst) => {
      alert = @alerts.assign(analyst)
      return :assigned(alert, @alerts.tally())
    }
    :close(_, _, _) | :close_as_supervisor(_, _, _) => {
      return :closed(@alerts.close(closing_in(command)))
    }
    :self_help(notice, now) => {
      refuse_if_future(notice.time, now)
      @notices.enter(notice, next_alert: @alerts.all.size + 1)
    }
  }

  :done
}

fn refuse_if_future(time: Timestamp, now: Moment) {
  if time > (now + max_clock_lead).micros() { fail Refusal.future }
}

fn Desk.take_report(edit self, feed: Str, report: Report, now: Moment) {
  claim if (old self).flags_none_twice() { @flags_none_twice() }
  claim if (old self).backs_alerts() { @backs_alerts() }
  claim monitor.keeps_evidence(old @monitor, @monitor)
  claim @monitor.settings == old @monitor.settings and identical(@notices, old @notices)

  // These are the only reasons to refuse a report, and one that's refused changes nothing.
  claim if fails { identical(self, old self) }
  claim fails
    == (report.time() > (now + 60s).micros() or match report {
      :quote(quoted) =>
        (old @monitor).quote_feeds.marks.get(feed) is some(mark) and quoted.quote.time < mark
      :execution(execution) =>
        (old @monitor).is_past(execution) or (old @monitor).has_rival(execution)
      :quotes_complete(_) | :executions_complete(_) => false
    })

  claim if succeeds {
    judges(old self, self, if report is :execution(execution) { execution } else { none })
      and only_raises(old self, self, now)
  }

  // Only a quote changes the quotes, and only a feed's own mark moves that mark.
  claim if succeeds and report is :quote(quoted) {
    monitor.adds_quote(old @monitor, @monitor, quoted)
  } else {
    monitor.keeps_quotes(old @monitor, @monitor)
  }

  claim if succeeds and report is :quotes_complete(before) {
    progress.moves_mark(old @monitor.quote_feeds, @monitor.quote_feeds, feed, before)
  } else {
    identical(@monitor.quote_feeds, old @monitor.quote_feeds)
  }

  claim if succeeds and report is :executions_complete(before) {
    progress.moves_mark(old @monitor.execution_feeds, @monitor.execution_feeds, feed, before)
  } else {
    identical(@monitor.execution_feeds, old @monitor.execution_feeds)
  }

  refuse_if_future(report.time(), now)
  match report {
    :quote(quoted) => @monitor.add_quote(feed, quoted)
    :quotes_complete(before) => @raise_all(@monitor.complete_quotes(feed, before), now)
    :execution(execution) => {
      if @monitor.add_execution(execution) is some(found) { @alerts.raise(found, now) }
    }
    :executions_complete(before) => @monitor.complete_executions(feed, before)
  }
}

fn Desk.raise_all(edit self, trade_throughs: [TradeThrough], now: Moment) {
  claim identical(@monitor, old @monitor) and identical(@notices, old @notices)
  claim (old @alerts).all.is_prefix_of(@alerts.all)
  claim every alert in @alerts.all[(old @alerts).all.size..] {
    alert.stage is :unassigned
      and alert.raised_at == now
      and trade_throughs.has(alert.trade_through)
  }

  claim every execution: Execution {
    @alerts_for(execution)
      == (old self).alerts_for(execution) + monitor.times_flagged(trade_throughs, execution)
  }

  for found in trade_throughs { @alerts.raise(found, now) }
}

// ## Queries

pub type Query =
  | settings
  | status
  | alert(reader: Person, id: Size)
  | evidence_summary(reader: Person, id: Size)
  | evidence_lines(reader: Person, id: Size, after: Text, limit: Size)
  | tally
  | raised_after(id: Size, limit: Size)
  | held_by(analyst: Text)
  | open(search: Search, now: Moment, limit: Size)

pub type Finding =
  | settings(monitor.Settings)
  | status(Status)
  | alert(Alert)
  | evidence_summary(evidence.Summary)
  | evidence_lines(List<evidence.Line>)
  | refused(Refusal)
  | tally(Tally)
  | raised(List<Alert>, Tally)
  | held(Alert?, Tally)
  | alerts(List<Alert>)

pub data Status {
  quotes: Int,
  quotes_complete: Timestamp,
  executions_complete: Timestamp,
  waiting_executions: Int,
  alerts: Int,
}

pub fn Desk.look_up(self, query: Query) -> Finding {
  @find(query) catch reason { :refused(reason) }
}

fn Desk.find(self, query: Query) -> Finding fails Refusal {
  match query {
    :settings => :settings(@monitor.settings)
    :status => :status(@status())
    :alert(reader, id) => :alert(@alerts.show(reader, id))
    :evidence_summary(reader, id) => {
      :evidence_summary(@evidence_summary(@alerts.show(reader, id)) else fail Refusal.no_evidence)
    }
    :evidence_lines(reader, id, after, limit) => {
      alert = @alerts.show(reader, id)
      :evidence_lines(@evidence_lines(alert, after, limit) else fail Refusal.no_evidence)
    }
    :open(search, now, limit) => :alerts(@alerts.find_open(search, now, limit))
    :tally => :tally(@alerts.tally())
    :raised_after(id, limit) => {
      :raised(@alerts.raised_after(id).first_items(limit), @alerts.tally())
    }
    :held_by(analyst) => :held(@alerts.held_by(analyst), @alerts.tally())
  }
}

fn Desk.evidence_summary(self, alert: Alert) -> evidence.Summary? {
  @monitor.evidence_summary(alert.trade_through, @notices, alert.id)
}

fn Desk.evidence_lines(self, alert: Alert, after: Str, limit: Size) -> List<evidence.Line>? {
  // Each line is as the books give it, and only a `through` one has the alert's self-help.
  claim if result is some(lines) and alert.trade_through.cutoff is some(cutoff) {
    execution = alert.trade_through.execution
    every line in lines {
      @monitor.line(execution, cutoff, line.venue) == evidence.Line { ..line, self_help: none }
        and line.self_help
          == if line.state is :through { @self_help_for(alert, line.venue) } else { none }
    }
  }

  found = alert.trade_through
  lines = try @monitor.evidence_lines(found, after, limit)
  lines.map(line => evidence.with_self_help(line, found.execution, @notices, alert.id))
}

fn Desk.status(self) -> Status {
  Status {
    quotes: @monitor.quote_count(),
    quotes_complete: @monitor.quote_feeds.complete_before,
    executions_complete: @monitor.execution_feeds.complete_before,
    waiting_executions: @monitor.waiting_count(),
    alerts: @alerts.all.size,
  }
}

// ## Snapshots

pub type SavedRow = monitor(monitor.Row) | alert(Alert) | notice(self_help.Row)
pub SavedRow is Bytes

pub Desk is state_machine.InRows {
  Row = SavedRow

  fn each_row(self, save: fn(take SavedRow)) {
    @monitor.each_row(row => save(:monitor(row)))
    for alert in @alerts.all { save(:alert(alert)) }
    @notices.each_row(row => save(:notice(row)))
  }

  fn restore(edit self, row: SavedRow) {
    match row {
      :monitor(part) => @monitor.restore(part)
      :alert(alert) => alerts.restore(edit @alerts, alert)
      :notice(part) => @notices.restore(part)
    }
  }
}
