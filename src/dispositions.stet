// Serves `CLOSE`, for an analyst or a supervisor.
import logging
import ./alerts { Closing, Disposition, Person, Verdict }
import ./desk
import ./engine
import ./refusal { Refusal }
import ./replies
import ./requests { Close }

// Returns the reply.
pub fn record(closer: Person, request: Close) -> Text {
  Close { id, verdict, note } = request
  disposition = Disposition { verdict, note, recorded_at: Clock.now() }
  command = desk.close_command(Closing { closer, id, disposition })
  answer = engine.execute(command) catch Refusal(reason) { return replies.refusal_line(reason) }
  :closed(analyst) = answer else engine.mismatch()
  log_recorded(id, analyst, closer, verdict)
  "OK\n"
}

// The note may name a customer, so it stays out of the log.
fn log_recorded(id: Size, analyst: Str, closer: Person, verdict: Verdict) {
  var fields: List<(LogLine, LogLine)> = [("analyst", "{analyst}")]
  if closer is :supervisor(name) { fields.push(("supervisor", "{name}")) }
  fields.push(("verdict", "{verdict.name}"))
  logging.log(:info, "disposition recorded", fields, numbers: [("alert", id)])
}
