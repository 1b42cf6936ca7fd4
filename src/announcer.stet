// Announces new alerts to the analysts who are waiting. It watches the Desk, and doesn't rely on
// the feed's connection, which may have ended by the time that its report is saved.
import logging
import tasks
import server/state_machine
import ./engine
import ./waiting_line { WaitingLine }

const retry_delay = 1s

// Runs until it's canceled.
pub fn run() {
  while not tasks.is_canceled() {
    state_machine.on_change().watch(watch => {
      _ = watch.wait(if catch_up() { forever } else { retry_delay })
    })
  }
}

// Returns false if the Desk couldn't be read.
fn catch_up() -> Bool {
  finding = engine.look_up(:tally) catch e {
    if not tasks.is_canceled() {
      logging.warn("can't look for new alerts", [("cause", "{e}")])
    }

    return false
  }

  :tally(tally) = finding else engine.mismatch()
  WaitingLine.observe(tally)
  true
}
