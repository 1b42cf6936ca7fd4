// The port through which connections reach the Desk. Each call returns only once what it changed or
// saw is on disk.
import server/state_machine
import ./desk { Answer, Command, Desk, Finding, Query }
import ./refusal { Refusal }

pub shared port Engine = state_machine.Machine<Desk, Command, Query, Answer, Refusal, Finding>

pub fn execute(command: Command) -> Answer { state_machine.execute(Engine, command) }

// For a command that the Desk has no reason to refuse.
pub fn execute_unrefused(command: Command) -> Answer {
  execute(command) catch Refusal(_) { panic("this command is never refused") }
}

pub fn look_up(query: Query) -> Finding { state_machine.look_up(Engine, query) }

pub fn mismatch() -> never { panic("each command and query has its own kind of result") }
