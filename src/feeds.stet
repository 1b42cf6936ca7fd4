// Serves a feed that has signed in.
import server/listener
import ./engine
import ./market { Report }
import ./refusal { Refusal }
import ./replies
import ./requests

pub fn serve(edit connection: listener.Connection, feed: Str, parse: fn(Str) -> Report?) {
  loop {
    report = requests.read(edit connection, parse)
    _ = engine.execute(:report(feed, report, Clock.now())) catch Refusal(reason) {
      connection.send(replies.refusal_line(reason))
      continue
    }

    connection.send("OK\n")
  }
}
