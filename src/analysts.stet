// Serves an analyst who has signed in.
import error
import logging
import server/listener
import ./alerts { Alert, Disposition }
import ./engine
import ./memory
import ./refusal { Refusal }
import ./replies
import ./requests
import ./waiting_line { WaitingLine }

pub fn serve(edit connection: listener.Connection, analyst: Str) {
  loop {
    reply = match requests.read(edit connection, requests.parse_analyst) {
      :next(timeout) => match next_alert(edit connection, analyst, timeout) {
        some(alert) => replies.alert_line(alert)
        none => "NONE\n"
      }
      :close(id, verdict, note) => {
        close(analyst, id, Disposition { verdict, note, recorded_at: Clock.now() })
      }
    }

    connection.send(reply)
  }
}

fn next_alert(edit connection: listener.Connection, analyst: Str, timeout: Duration) -> Alert? {
  connection.flush()
  :held(held, tally) = engine.look_up(:held_by(analyst)) else engine.mismatch()
  if held is not none { return held }

  WaitingLine.observe(tally)  // The announcer may not have caught up yet.
  match try waiting_line.wait(edit connection, timeout, () => take_turn(analyst)) {
    :assigned(alert) => alert
    :failed(failure) => fail failure
  }
}

type Turn = assigned(Alert) | failed(error.Error)

fn take_turn(analyst: Str) -> Turn? {
  answer = engine.execute_unrefused(:assign(analyst)) catch failure { return :failed(failure) }
  :assigned(alert, tally) = answer else engine.mismatch()
  WaitingLine.observe(tally)
  :assigned(try alert)
}

fn close(analyst: Str, id: Size, disposition: Disposition) -> Text {
  memory.check_room(:analyst)
  _ = engine.execute(:close(analyst, id, disposition)) catch Refusal(reason) {
    return replies.refusal_line(reason)
  }

  // The note may name a customer, so it stays out of the log.
  logging.log(
    :info,
    "disposition recorded",
    fields: [("analyst", "{analyst}"), ("verdict", "{disposition.verdict.name}")],
    numbers: [("alert", id)],
  )
  "OK\n"
}
