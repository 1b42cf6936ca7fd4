// The line of analysts who are waiting for an alert. It only decides whose turn it is to ask. The
// Desk makes each assignment, so an outdated count here can't give an alert to two people.
import server/listener
import server/waiters
import ./alerts { Tally }

const key = "alerts"

pub shared port WaitingLine = Line { observe, answer_waiter }

pub type Line {
  waiting: waiters.Waiters = waiters.Waiters.new(),
  raised: Size = 0,
  assigned: Size = 0,
}

pub fn Line.new() -> Line { Line {} }

// Both counts only grow, so tasks can report them in any order.
fn Line.observe(edit self, tally: Tally) {
  @raised = max(@raised, tally.raised)
  @assigned = max(@assigned, tally.assigned)
  @waiting.wake(key, @open_turns())
}

fn Line.answer_waiter(edit self, query: waiters.Query) -> waiters.Reply {
  turns = @open_turns()
  @waiting.answer(query, _ => turns)
}

// Analysts go one at a time, so that whoever has waited longest gets the oldest alert.
fn Line.open_turns(self) -> Size {
  if @raised > @assigned { 1 } else { 0 }
}

// Calls `take_turn` once this connection is first in line and an alert is free. If that returns
// none, the connection keeps its place. Returns none at the timeout, or when the server stops.
pub fn wait<T: Owned>(
  edit connection: listener.Connection,
  timeout: Duration,
  take_turn: concurrent fn() -> T?,
) -> T? {
  waiters.wait_in_queue(
    edit connection,
    [key],
    timeout,
    waiters.WaitOptions {},
    query => WaitingLine.answer_waiter(query),
    _ => take_turn(),
  )
}
