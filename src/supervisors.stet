// Serves a supervisor who has signed in.
import logging
import server/listener
import ./alerts { Search }
import ./dispositions
import ./engine
import ./lookups
import ./refusal { Refusal }
import ./replies
import ./requests
import ./self_help { Notice }

const page_size = 100

pub fn serve(edit connection: listener.Connection, supervisor: Str) {
  loop {
    reply = match requests.read(edit connection, requests.parse_supervisor) {
      :status => status()
      :show(id) => lookups.show(:supervisor(supervisor), id)
      :evidence(id) => lookups.send_evidence(edit connection, :supervisor(supervisor), id)
      :open(search) => list_open(search)
      :self_help(notice) => enter_notice(supervisor, notice)
      :close(request) => dispositions.record(:supervisor(supervisor), request)
    }

    connection.send(reply)
  }
}

fn status() -> Text {
  :status(found) = engine.look_up(:status) else engine.mismatch()
  fields = [
    "quotes={found.quotes} quotes_complete={found.quotes_complete}",
    "executions_complete={found.executions_complete}",
    "waiting_executions={found.waiting_executions} alerts={found.alerts}",
  ]

  "OK {fields.join(" ")}\n"
}

fn list_open(search: Search) -> Text {
  // One extra alert shows whether there's another page.
  :alerts(found) = engine.look_up(:open(search, Clock.now(), page_size + 1)) else engine.mismatch()
  lines = found.first_items(page_size).map(alert => replies.alert_line(alert))
  "OK {lines.size}{if found.size > page_size { " more" } else { "" }}\n{lines.join("")}"
}

fn enter_notice(supervisor: Str, notice: Notice) -> Text {
  _ = engine.execute(:self_help(notice, Clock.now())) catch Refusal(reason) {
    return replies.refusal_line(reason)
  }

  logging.log(
    :info,
    "self-help notice entered",
    fields: [
      ("supervisor", "{supervisor}"),
      ("venue", "{notice.venue}"),
      ("state", if notice.is_on { "on" } else { "off" }),
    ],
    numbers: [("notice_time", notice.time)],
  )
  "OK\n"
}
