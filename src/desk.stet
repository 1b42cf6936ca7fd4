// All that the server saves, with the commands that change it and the queries that read it. A
// restart runs the logged commands again, so nothing here may use the clock or any other port.
import bytes { Bytes }
import server/state_machine
import ./market { VenueQuote }
import ./monitor { Monitor }

pub shared port Engine = state_machine.Machine<Desk, Command, Query, Answer, Refusal, Finding>

pub type Desk { monitor: Monitor = Monitor.new() }

pub fn Desk.new() -> Desk { Desk {} }

// ## Commands

pub type Command = add_quote(VenueQuote)
pub Command is Bytes

pub type Answer = done
pub data Refusal {}

pub fn Desk.execute(edit self, command: Command) -> Answer fails Refusal {
  match command {
    :add_quote(quoted) => @monitor.add_quote(quoted)
  }

  :done
}

// ## Queries

pub type Query = status
pub type Finding = status(Status)
pub data Status { quotes: Int }

pub fn Desk.look_up(self, query: Query) -> Finding {
  match query {
    :status => :status(Status { quotes: @monitor.quote_count() })
  }
}

// ## Snapshots

pub type SavedRow = monitor(monitor.Row)
pub SavedRow is Bytes

pub Desk is state_machine.InRows {
  Row = SavedRow

  fn each_row(self, save: fn(take SavedRow)) { @monitor.each_row(row => save(:monitor(row))) }

  fn restore(edit self, row: SavedRow) {
    match row {
      :monitor(part) => @monitor.restore(part)
    }
  }
}
