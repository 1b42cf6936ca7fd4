// Serves a feed that has signed in.
import logging
import semaphore
import tasks
import server/listener
import ./engine
import ./market { Report }
import ./refusal { Refusal }
import ./replies
import ./requests { BadRequest }

const max_batch_size = 1_000

// A batch is held in memory while it waits for the disk. Each connection may hold a small one, and
// takes turns with the others for a larger one.
const small_batch_size = 10
pub const max_large_batches = 4
pub shared port LargeBatches = semaphore.Semaphore

// Lines that have arrived together are saved as one command. So they share a wait for the disk, and
// a mark is never saved without the reports that came before it.
pub fn serve(edit connection: listener.Connection, feed: Str, parse: fn(Str) -> Report?) {
  loop {
    var batch: List<Report> = [read_report(edit connection, feed, parse)]
    add_ready(edit batch, small_batch_size, edit connection, parse)
    refusals = if batch.size < small_batch_size {
      save(feed, batch)
    } else {
      semaphore.with_permit(LargeBatches, () => {
        add_ready(edit batch, max_batch_size, edit connection, parse)
        save(feed, batch.take())
      }) catch tasks.CancelReason(_) {
        fail listener.EndReason.aborted
      }
    }

    warn_of_refusals(feed, refusals)
    connection.send(refusals.map(reply_line).join(""))
  }
}

fn add_ready(
  edit batch: List<Report>,
  max_size: Size,
  edit connection: listener.Connection,
  parse: fn(Str) -> Report?,
) {
  while batch.size < max_size {
    batch.push(requests.read_if_ready(edit connection, parse) else return)
  }
}

// Fails if there's no room for the whole batch. Otherwise it returns each line's refusal, if any.
fn save(feed: Str, take batch: List<Report>) -> List<Refusal?> {
  answer = engine.execute(:report(feed, batch, Clock.now())) catch Refusal(_) {
    panic("the Desk refuses a feed's lines one by one, in its answer")
  }

  :reported(refusals) = answer else engine.mismatch()
  refusals
}

fn read_report(
  edit connection: listener.Connection,
  feed: Str,
  parse: fn(Str) -> Report?,
) -> Report {
  requests.read(edit connection, parse) catch BadRequest(reason) {
    warn(feed, reason.name, count: 1)
    fail reason
  }
}

fn reply_line(refusal: Refusal?) -> Text { replies.refusal_line(refusal else return "OK\n") }

fn warn_of_refusals(feed: Str, refusals: [Refusal?]) {
  reasons: List<Refusal> = refusals.filter_map(refusal => refusal)
  for reason in Refusal.all {
    count = reasons.count(each => each == reason)
    if count > 0 { warn(feed, reason.name, count) }
  }
}

// A refused report may be a gap in the review, so the operator hears of it as well as the feed. The
// line stays out of the log, since it could hold a token.
fn warn(feed: Str, reason: Str, count: Int) {
  logging.log(
    :warn,
    "reports refused",
    fields: [("feed", "{feed}"), ("reason", "{reason}")],
    numbers: [("count", count)],
  )
}
