// Announces new alerts to the log, and to the analysts who are waiting. It watches the Desk, and
// doesn't rely on the feed's connection, which may have ended by the time that its report is saved.
import logging
import tasks
import server/state_machine
import ./alerts { Alert }
import ./engine
import ./waiting_line { WaitingLine }

const retry_delay = 1s
const batch_size = 1_000

pub fn alerts_so_far() -> Size {
  :tally(tally) = engine.look_up(:tally) else engine.mismatch()
  tally.raised
}

// Announces the alerts that come after the first `already_announced`, until it's canceled.
pub fn run(already_announced: Size) {
  var announced = already_announced
  while not tasks.is_canceled() {
    state_machine.on_change().watch(watch => {
      _ = watch.wait(if catch_up(edit announced) { forever } else { retry_delay })
    })
  }

  _ = as_cleanup(() => catch_up(edit announced))
}

// Announces the alerts after the first `announced`, and counts them in. Returns false if the Desk
// couldn't be read.
pub fn catch_up(edit announced: Size) -> Bool {
  loop {
    finding = engine.look_up(:raised_after(announced, batch_size)) catch e {
      if not tasks.is_canceled() {
        logging.warn("can't look for new alerts", [("cause", "{e}")])
      }

      return false
    }

    :raised(alerts, tally) = finding else engine.mismatch()
    WaitingLine.observe(tally)
    for alert in alerts { log_raised(alert) }

    announced += alerts.size
    if announced >= tally.raised { return true }
  }
}

fn log_raised(alert: Alert) {
  execution = alert.trade_through.execution
  best = alert.trade_through.best
  logging.log(
    :info,
    "alert raised",
    fields: [
      ("execution", "{execution.id}"),
      ("symbol", "{execution.symbol}"),
      ("venue", "{execution.venue}"),
      ("side", "{execution.side.name}"),
      ("best_venue", "{best.venue}"),
    ],
    numbers: [("alert", alert.id), ("price", execution.price), ("best_price", best.price)],
  )
}
