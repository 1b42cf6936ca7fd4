// Serves a feed that has signed in.
import logging
import server/listener
import ./desk { Command }
import ./engine
import ./market { FeedKind, Report }
import ./memory
import ./refusal { Refusal }
import ./replies
import ./requests { BadRequest }

const max_batch_size = 1_000

// Lines that have arrived together are saved as one command. So they share a wait for the disk, and
// a mark is never saved without the reports that came before it.
pub fn serve(
  edit connection: listener.Connection,
  kind: FeedKind,
  feed: Str,
  parse: fn(Str) -> Report?,
) {
  var last_reserve: Size? = none
  loop {
    var batch: List<Report> = [read_report(edit connection, feed, parse)]
    while batch.size < max_batch_size {
      batch.push(requests.read_if_ready(edit connection, parse) else break)
    }

    command: Command = :report(feed, batch, Clock.now())
    if desk.may_grow(command) { check_memory(kind, feed, last_reserve) }
    :reported(refusals, reserve) = engine.execute_unrefused(command) else engine.mismatch()
    last_reserve = reserve
    warn_of_refusals(feed, refusals)
    connection.send(refusals.map(reply_line).join(""))
  }
}

fn read_report(
  edit connection: listener.Connection,
  feed: Str,
  parse: fn(Str) -> Report?,
) -> Report {
  requests.read(edit connection, parse) catch e {
    if e is BadRequest(_) { warn(feed, "syntax", count: 1) }
    if e is listener.EndReason(:too_long) { warn(feed, "too_long", count: 1) }
    fail e
  }
}

// Fails unless there's room for more reports. A query can wait for other feeds' writes, so the
// reserve in this feed's last answer is used for as long as that fits.
fn check_memory(kind: FeedKind, feed: Str, last_reserve: Size?) {
  if last_reserve is some(reserve) and memory.has_room(:feed, reserve) { return }
  :is_slowest(is_slowest) = engine.look_up(:is_slowest(kind, feed)) else engine.mismatch()
  memory.check_room(if is_slowest { :slowest_feed } else { :feed })
}

fn reply_line(refusal: Refusal?) -> Text { replies.refusal_line(refusal else return "OK\n") }

fn warn_of_refusals(feed: Str, refusals: [Refusal?]) {
  for reason in Refusal.all {
    count = refusals.count(refusal => refusal == reason)
    if count > 0 { warn(feed, reason.name, count) }
  }
}

// A refused report may be a gap in the review, so the operator hears of it as well as the feed. The
// line stays out of the log, since it could hold a token.
fn warn(feed: Str, reason: Str, count: Int) {
  logging.log(
    :warn,
    "reports refused",
    fields: [("feed", "{feed}"), ("reason", "{reason}")],
    numbers: [("count", count)],
  )
}
