// The line of analysts who are waiting for an alert. It only decides whose turn it is to ask. The
// Desk makes each assignment, so an outdated tally here can't give an alert to two people.
import server/listener
import server/waiters
import ./alerts { Tally }

// A connection waits under this key, and under its analyst's name, which can't be empty.
const line_key = ""

pub shared port WaitingLine = Line { observe, answer_waiter }

pub type Line {
  waiting: waiters.Waiters = waiters.Waiters.new(),
  latest: Tally = Tally { raised: 0, assigned: 0, holders: [] },
}

pub fn Line.new() -> Line { Line {} }

// Tasks can report their tallies in any order.
fn Line.observe(edit self, tally: Tally) {
  if tally.events() <= @latest.events() { return }
  @latest = tally
  @waiting.wake(line_key, open_turns(tally, line_key))
  for analyst in tally.holders { @waiting.wake(analyst, open_turns(tally, analyst)) }
}

fn Line.answer_waiter(edit self, query: waiters.Query) -> waiters.Reply {
  @waiting.answer(query, key => open_turns(@latest, key))
}

// Connections go one at a time, so that whoever has waited longest gets the oldest alert.
fn open_turns(tally: Tally, key: [u8]) -> Size {
  is_open = if key == line_key.bytes {
    tally.raised > tally.assigned
  } else {
    tally.holders.any(analyst => analyst.bytes == key)
  }

  if is_open { 1 } else { 0 }
}

pub type Turn =
  | first_in_line  // and an alert is free
  | holding        // The analyst has been given an alert on another connection.

// Calls `take_turn` once this connection has a turn. If that returns none, the connection keeps its
// place. Returns none at the timeout, or when the server stops.
pub fn wait<T: Owned>(
  edit connection: listener.Connection,
  analyst: Str,
  timeout: Duration,
  take_turn: concurrent fn(Turn) -> T?,
) -> T? {
  waiters.wait_in_queue(
    edit connection,
    [line_key, analyst],
    timeout,
    waiters.WaitOptions { max_keys: 2 },
    query => WaitingLine.answer_waiter(query),
    key => take_turn(if key == line_key.bytes { :first_in_line } else { :holding }),
  )
}
