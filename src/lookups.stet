// Serves `SHOW` and `EVIDENCE`, for an analyst or a supervisor.
import server/listener
import ./alerts { Person }
import ./engine
import ./evidence { Line, Summary }
import ./market { Price }
import ./replies

// Each reader holds a page in memory for as long as they take over it, even when memory is short.
const page_size = 250

// Returns the reply.
pub fn show(reader: Person, id: Size) -> Text {
  match engine.look_up(:alert(reader, id)) {
    :alert(alert) => replies.alert_line(alert)
    :refused(reason) => replies.refusal_line(reason)
    else => engine.mismatch()
  }
}

// Returns the end of the reply. An alert can have more lines than memory has room for, so all but
// the last page of them are sent from here. The pages fit together because evidence never changes.
pub fn send_evidence(edit connection: listener.Connection, reader: Person, id: Size) -> Text {
  finding = engine.look_up(:evidence_summary(reader, id))
  if finding is :refused(reason) { return replies.refusal_line(reason) }
  :evidence_summary(summary) = finding else engine.mismatch()

  var reply = summary_line(summary), after = ""
  loop {
    :evidence_lines(lines) =
      engine.look_up(:evidence_lines(reader, id, after, page_size)) else engine.mismatch()
    for line in lines { reply.add(market_line(line)) }
    if lines.size < page_size { return reply }

    connection.send(reply)
    reply.clear()
    after = lines[page_size - 1].venue
  }
}

fn summary_line(summary: Summary) -> Text {
  names = summary.exceptions.map(exception => exception.name)
  exceptions = if names.is_empty() { "none" } else { names.join(",") }
  "OK {summary.line_count} cutoff={summary.cutoff} exceptions={exceptions}\n"
}

fn market_line(line: Line) -> Text {
  Line { venue, quote, state, flicker, self_help } = line
  var ending = ""
  if flicker is some(shown) {
    ending.add(" flicker_time={shown.time} flicker_price={shown.price}")
  }

  if self_help is some(since) { ending.add(" self_help={since}") }

  "MARKET venue={venue} time={quote.time} bid={price_field(quote.bid)} "
    + "offer={price_field(quote.offer)} state={state.name}{ending}\n"
}

fn price_field(price: Price?) -> Text { "{price else return "-"}" }
