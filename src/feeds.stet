// Serves a feed that has signed in.
import logging
import server/listener
import ./engine
import ./market { Report }
import ./refusal { Refusal }
import ./replies
import ./requests

const max_batch_size = 1_000

// Lines that have arrived together are saved as one command. So they share a wait for the disk, and
// a mark is never saved without the reports that came before it.
pub fn serve(edit connection: listener.Connection, feed: Str, parse: fn(Str) -> Report?) {
  loop {
    var batch: List<Report> = [requests.read(edit connection, parse)]
    while batch.size < max_batch_size {
      batch.push(requests.read_if_ready(edit connection, parse) else break)
    }

    :reported(refusals) =
      engine.execute_unrefused(:report(feed, batch, Clock.now())) else engine.mismatch()
    warn_of_refusals(feed, refusals)
    connection.send(refusals.map(reply_line).join(""))
  }
}

fn reply_line(refusal: Refusal?) -> Text { replies.refusal_line(refusal else return "OK\n") }

// A refused report may be a gap in the review, so the operator hears of it as well as the feed.
fn warn_of_refusals(feed: Str, refusals: [Refusal?]) {
  for reason in Refusal.all {
    count = refusals.count(refusal => refusal == reason)
    if count == 0 { continue }
    logging.log(
      :warn,
      "reports refused",
      fields: [("feed", "{feed}"), ("reason", "{reason.name}")],
      numbers: [("count", count)],
    )
  }
}
