// All that the server saves, with the commands that change it and the queries that read it. A
// restart runs the logged commands again, so nothing here may use the clock or any other port.
import bytes { Bytes }
import server/state_machine
import ./market { Report, Timestamp }
import ./monitor { Monitor }
import ./refusal { Refusal }

// How far a feed's clock may be ahead of the server's. Without a limit, one mark in the wrong unit
// would make everything after it late, for good.
const max_clock_lead = 1m

pub shared port Engine = state_machine.Machine<Desk, Command, Query, Answer, Refusal, Finding>

pub type Desk { monitor: Monitor = Monitor.new() }

pub fn Desk.new() -> Desk { Desk {} }

// ## Commands

pub type Command = configure(monitor.Settings) | report(feed: Text, report: Report, now: Moment)

pub Command is Bytes

pub type Answer = done

pub fn Desk.execute(edit self, command: Command) -> Answer fails Refusal {
  match command {
    :configure(settings) => @monitor.configure(settings)
    :report(feed, report, now) => @take_report(feed, report, now)
  }

  :done
}

fn Desk.take_report(edit self, feed: Str, report: Report, now: Moment) {
  if report.time() > (now + max_clock_lead).micros() { fail Refusal.future }
  match report {
    :quote(quoted) => @monitor.add_quote(feed, quoted)
    :quotes_complete(before) => @monitor.complete_quotes(feed, before)
  }
}

// ## Queries

pub type Query = status
pub type Finding = status(Status)
pub data Status { quotes: Int, quotes_complete: Timestamp }

pub fn Desk.look_up(self, query: Query) -> Finding {
  match query {
    :status => :status(@status())
  }
}

fn Desk.status(self) -> Status {
  Status { quotes: @monitor.quote_count(), quotes_complete: @monitor.quote_feeds.complete_before }
}

// ## Snapshots

pub type SavedRow = monitor(monitor.Row)
pub SavedRow is Bytes

pub Desk is state_machine.InRows {
  Row = SavedRow

  fn each_row(self, save: fn(take SavedRow)) { @monitor.each_row(row => save(:monitor(row))) }

  fn restore(edit self, row: SavedRow) {
    match row {
      :monitor(part) => @monitor.restore(part)
    }
  }
}
