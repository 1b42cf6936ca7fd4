// Serves a feed that has signed in.
import server/listener
import server/state_machine
import ./desk { Engine }
import ./requests

pub fn serve(edit connection: listener.Connection) {
  loop {
    quoted = requests.read(edit connection, requests.parse_quote)
    _ = state_machine.execute(Engine, :add_quote(quoted)) catch desk.Refusal(_) {
      panic("a quote is never refused")
    }

    connection.send("OK\n")
  }
}
