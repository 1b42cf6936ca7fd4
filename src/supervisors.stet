// Serves a supervisor who has signed in.
import server/listener
import ./engine
import ./replies
import ./requests

pub fn serve(edit connection: listener.Connection) {
  loop {
    reply = match requests.read(edit connection, requests.parse_supervisor) {
      :status => status()
      :show(id) => show(id)
    }

    connection.send(reply)
  }
}

fn status() -> Text {
  :status(found) = engine.look_up(:status) else engine.mismatch()
  fields = [
    "quotes={found.quotes} quotes_complete={found.quotes_complete}",
    "waiting_executions={found.waiting_executions} alerts={found.alerts}",
  ]

  "OK {fields.join(" ")}\n"
}

fn show(id: Size) -> Text {
  :alert(found) = engine.look_up(:alert(id)) else engine.mismatch()
  replies.alert_line(found else return replies.refusal_line(:unknown))
}
