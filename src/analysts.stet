// Serves an analyst who has signed in.
import server/listener
import ./alerts { Alert, Disposition }
import ./engine
import ./refusal { Refusal }
import ./replies
import ./requests

pub fn serve(edit connection: listener.Connection, analyst: Str) {
  loop {
    reply = match requests.read(edit connection, requests.parse_analyst) {
      :next => assign(analyst).map(alert => replies.alert_line(alert)) else "NONE\n"
      :close(id, verdict, note) => {
        close(analyst, id, Disposition { verdict, note, recorded_at: Clock.now() })
      }
    }

    connection.send(reply)
  }
}

fn assign(analyst: Str) -> Alert? {
  :assigned(alert) = engine.execute_unrefused(:assign(analyst)) else engine.mismatch()
  alert
}

fn close(analyst: Str, id: Size, disposition: Disposition) -> Text {
  _ = engine.execute(:close(analyst, id, disposition)) catch Refusal(reason) {
    return replies.refusal_line(reason)
  }

  "OK\n"
}
