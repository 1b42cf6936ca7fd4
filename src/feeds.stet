// Serves a feed that has signed in.
import server/listener
import server/state_machine
import ./desk { Engine }
import ./refusal { Refusal }
import ./requests

pub fn serve(edit connection: listener.Connection, feed: Str) {
  loop {
    report = requests.read(edit connection, requests.parse_quote_feed)
    _ = state_machine.execute(Engine, :report(feed, report, Clock.now())) catch Refusal(reason) {
      connection.send("ERR {reason.name}\n")
      continue
    }

    connection.send("OK\n")
  }
}
