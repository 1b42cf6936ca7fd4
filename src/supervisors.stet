// Serves a supervisor who has signed in.
import server/listener
import server/state_machine
import ./desk { Engine }
import ./requests

pub fn serve(edit connection: listener.Connection) {
  loop {
    reply = match requests.read(edit connection, requests.parse_supervisor) {
      :status => status()
    }

    connection.send(reply)
  }
}

fn status() -> Text {
  :status(found) = state_machine.look_up(Engine, :status)
  "OK quotes={found.quotes} quotes_complete={found.quotes_complete}\n"
}
