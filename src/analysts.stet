// Serves an analyst who has signed in.
import error
import server/listener
import ./alerts { Alert }
import ./dispositions
import ./engine
import ./lookups
import ./replies
import ./requests
import ./waiting_line { Turn, WaitingLine }

pub fn serve(edit connection: listener.Connection, analyst: Str) {
  loop {
    reply = match requests.read(edit connection, requests.parse_analyst) {
      :next(timeout) => match next_alert(edit connection, analyst, timeout) {
        some(alert) => replies.alert_line(alert)
        none => "NONE\n"
      }
      :show(id) => lookups.show(:analyst(analyst), id)
      :evidence(id) => lookups.send_evidence(edit connection, :analyst(analyst), id)
      :close(request) => dispositions.record(:analyst(analyst), request)
    }

    connection.send(reply)
  }
}

fn next_alert(edit connection: listener.Connection, analyst: Str, timeout: Duration) -> Alert? {
  connection.flush()
  if held_alert(analyst) is some(alert) { return alert }
  match try waiting_line.wait(edit connection, analyst, timeout, turn => take_turn(analyst, turn)) {
    :assigned(alert) => alert
    :failed(failure) => fail failure
  }
}

type Outcome = assigned(Alert) | failed(error.Error)

fn take_turn(analyst: Str, turn: Turn) -> Outcome? {
  alert = {
    match turn {
      :first_in_line => assign(analyst)
      :holding => held_alert(analyst)
    }
  } catch failure {
    return :failed(failure)
  }

  :assigned(try alert)
}

fn held_alert(analyst: Str) -> Alert? {
  :held(alert, tally) = engine.look_up(:held_by(analyst)) else engine.mismatch()
  WaitingLine.observe(tally)  // The announcer may not have caught up yet.
  alert
}

fn assign(analyst: Str) -> Alert? {
  :assigned(alert, tally) = engine.execute_unrefused(:assign(analyst)) else engine.mismatch()
  WaitingLine.observe(tally)
  alert
}
