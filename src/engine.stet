// The port through which connections reach the Desk. Each call returns only once what it changed or
// saw is on disk.
import bytes { Bytes }
import error
import server/state_machine
import ./desk { Answer, Command, Desk, Finding, Query }
import ./memory
import ./refusal { Refusal }

pub shared port Engine = state_machine.Machine<Desk, Order, Query, Answer, Rejection, Finding>

// The library has one type for both reasons not to run a command. `execute` tells them apart again.
pub type Rejection = refused(Refusal) | no_room

// There's no memory for the command, so it wasn't run.
pub data NoRoom {}

pub NoRoom is Shown {
  fn text(self) -> LogLine {
    "memory is full, apart from the room that's kept for other work"
  }
}

// A command, and how full memory was when it was sent. Only the command is saved.
pub data Order { command: Command, usage: memory.Usage? = none }

pub Order is Bytes, StandIn {
  fn stand_in(self) -> Command { @command }

  fn from_stand_in(take command: Command) -> Order? { Order { command } }
}

// Loads the Desk from the folder, and answers calls for as long as `serve` runs.
pub fn run(folder: Path, serve: concurrent fn() fails error.Error) {
  state_machine.run(
    Engine,
    folder,
    Desk.new,
    config: state_machine.Config { may_grow: adds_reports },
    execute: carry_out,
    look_up: Desk.look_up,
    serve,
    precheck: check_room,
  )
}

// The library refuses the orders that this picks once 70% of memory is in use. That's too soon for
// a note or a notice, so those are left to `check_room`.
fn adds_reports(order: Order) -> Bool {
  order.command is :report(_, _, _) and desk.needs_room(order.command)
}

// No other command runs between this and its own, so two can't be promised the same room.
fn check_room(state: Desk, order: Order) fails Rejection {
  if order.usage is some(usage) and not state.has_room_for(order.command, usage) {
    fail Rejection.no_room
  }
}

fn carry_out(edit state: Desk, order: Order) -> Answer fails Rejection {
  state.execute(order.command) catch reason { fail Rejection.refused(reason) }
}

pub fn execute(take command: Command) -> Answer fails Refusal | NoRoom | error.Error {
  order = Order { command, usage: memory.measure() }
  state_machine.execute(Engine, order) catch Rejection(rejection) {
    match rejection {
      :refused(reason) => fail reason
      :no_room => fail NoRoom {}
    }
  }
}

// For a command that needs no room, and that the Desk has no reason to refuse.
pub fn execute_unrefused(take command: Command) -> Answer {
  execute(command) catch Refusal(_) | NoRoom(_) { panic("this command is never refused") }
}

pub fn look_up(query: Query) -> Finding { state_machine.look_up(Engine, query) }

pub fn mismatch() -> never { panic("each command and query has its own kind of result") }
