// The port through which connections reach the Desk. Each call returns only once what it changed or
// saw is on disk.
import bytes { Bytes }
import error
import server/state_machine
import ./desk { Answer, Command, Desk, Finding, Query }
import ./memory
import ./refusal { Refusal }

pub shared port Engine = state_machine.Machine<Desk, Order, Query, Answer, Refusal, Finding>

// A command, and how full memory was when it was sent. Only the command is saved.
pub data Order { command: Command, usage: memory.Usage? = none }

pub Order is Bytes, StandIn {
  fn stand_in(self) -> Command { @command }

  fn from_stand_in(take command: Command) -> Order? { Order { command } }
}

// Loads the Desk from the folder, and answers calls for as long as `serve` runs.
pub fn run(folder: Path, serve: concurrent fn() fails error.Error) {
  state_machine.run(
    Engine,
    folder,
    Desk.new,
    config: state_machine.Config { may_grow },
    execute: (edit state, order) => state.execute(order.command),
    look_up: Desk.look_up,
    serve,
    precheck: check_room,
  )
}

// The library refuses these once 70% of memory is in use, which is too soon for a note or a notice.
fn may_grow(order: Order) -> Bool {
  order.command is :report(_, _, _) and desk.may_grow(order.command)
}

// No other command runs between this and its own, so two can't be promised the same room.
fn check_room(state: Desk, order: Order) fails Refusal {
  if order.usage is some(usage) and not state.has_room_for(order.command, usage) {
    fail Refusal.no_room
  }
}

pub fn execute(take command: Command) -> Answer {
  state_machine.execute(Engine, Order {
    command,
    usage: memory.measure(),
  }) catch Refusal(:no_room) {
    fail error.new(507, "memory is full, apart from the room that's kept for other work")
  }
}

// For a command that the Desk has no reason to refuse.
pub fn execute_unrefused(take command: Command) -> Answer {
  execute(command) catch Refusal(_) { panic("this command is never refused") }
}

pub fn look_up(query: Query) -> Finding { state_machine.look_up(Engine, query) }

pub fn mismatch() -> never { panic("each command and query has its own kind of result") }
