// All that the server saves, with the commands that change it and the queries that read it. A
// restart runs the logged commands again, so nothing here may use the clock or any other port.
import bytes { Bytes }
import server/state_machine
import ./alerts { Alert, Alerts, Disposition, Search, Tally }
import ./market { Report, Timestamp }
import ./monitor { Monitor }
import ./refusal { Refusal }
import ./trade_through { TradeThrough }

// How far a feed's clock may be ahead of the server's. Without a limit, one mark in the wrong unit
// would make everything after it late, for good.
const max_clock_lead = 1m

pub type Desk { monitor: Monitor = Monitor.new(), alerts: Alerts = Alerts.new() }

pub fn Desk.new() -> Desk { Desk {} }

// ## Commands

pub type Command =
  | configure(settings: monitor.Settings, now: Moment)
  | report(feed: Text, reports: List<Report>, now: Moment)
  | assign(analyst: Text)
  | close(analyst: Text, id: Size, disposition: Disposition)

pub Command is Bytes

// When memory is short, these commands are refused. Reviews go on, and so do marks, which free it.
pub fn may_grow(command: Command) -> Bool {
  command is :report(_, reports, _) and reports.any(report => report is :quote(_) | :execution(_))
}

pub type Answer = done | reported(refusals: List<Refusal?>) | assigned(Alert?, Tally)

pub fn Desk.execute(edit self, command: Command) -> Answer fails Refusal {
  match command {
    :configure(settings, now) => @raise_all(@monitor.configure(settings), now)
    :report(feed, reports, now) => return :reported(reports.map(report => {
      @take_report(feed, report, now) catch reason { return some(reason) }
      none
    }))
    :assign(analyst) => {
      alert = @alerts.assign(analyst)
      return :assigned(alert, @alerts.tally())
    }
    :close(analyst, id, disposition) => @alerts.close(analyst, id, disposition)
  }

  :done
}

fn Desk.take_report(edit self, feed: Str, report: Report, now: Moment) {
  if report.time() > (now + max_clock_lead).micros() { fail Refusal.future }
  match report {
    :quote(quoted) => @monitor.add_quote(feed, quoted)
    :quotes_complete(before) => @raise_all(@monitor.complete_quotes(feed, before), now)
    :execution(execution) => {
      if @monitor.add_execution(execution) is some(found) { @alerts.raise(found, now) }
    }
    :executions_complete(before) => @monitor.complete_executions(feed, before)
  }
}

fn Desk.raise_all(edit self, trade_throughs: [TradeThrough], now: Moment) {
  for found in trade_throughs { @alerts.raise(found, now) }
}

// ## Queries

pub type Query =
  | settings
  | status
  | alert(id: Size)
  | tally
  | raised_after(id: Size, limit: Size)
  | held_by(analyst: Text)
  | open(search: Search, now: Moment, limit: Size)

pub type Finding =
  | settings(monitor.Settings)
  | status(Status)
  | alert(Alert?)
  | tally(Tally)
  | raised(List<Alert>, Tally)
  | held(Alert?, Tally)
  | alerts(List<Alert>)

pub data Status {
  quotes: Int,
  quotes_complete: Timestamp,
  executions_complete: Timestamp,
  waiting_executions: Int,
  alerts: Int,
}

pub fn Desk.look_up(self, query: Query) -> Finding {
  match query {
    :settings => :settings(@monitor.settings)
    :status => :status(@status())
    :alert(id) => :alert(@alerts.get(id))
    :open(search, now, limit) => :alerts(@alerts.find_open(search, now, limit))
    :tally => :tally(@alerts.tally())
    :raised_after(id, limit) => {
      :raised(@alerts.raised_after(id).first_items(limit), @alerts.tally())
    }
    :held_by(analyst) => :held(@alerts.held_by(analyst), @alerts.tally())
  }
}

fn Desk.status(self) -> Status {
  Status {
    quotes: @monitor.quote_count(),
    quotes_complete: @monitor.quote_feeds.complete_before,
    executions_complete: @monitor.execution_feeds.complete_before,
    waiting_executions: @monitor.waiting_count(),
    alerts: @alerts.all.size,
  }
}

// ## Snapshots

pub type SavedRow = monitor(monitor.Row) | alert(Alert)
pub SavedRow is Bytes

pub Desk is state_machine.InRows {
  Row = SavedRow

  fn each_row(self, save: fn(take SavedRow)) {
    @monitor.each_row(row => save(:monitor(row)))
    for alert in @alerts.all { save(:alert(alert)) }
  }

  fn restore(edit self, row: SavedRow) {
    match row {
      :monitor(part) => @monitor.restore(part)
      :alert(alert) => alerts.restore(edit @alerts, alert)
    }
  }
}
