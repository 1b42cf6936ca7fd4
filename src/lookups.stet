// Serves `SHOW`, for an analyst or a supervisor.
import ./alerts { Person }
import ./engine
import ./replies

// Returns the reply.
pub fn show(reader: Person, id: Size) -> Text {
  match engine.look_up(:alert(reader, id)) {
    :alert(alert) => replies.alert_line(alert)
    :refused(reason) => replies.refusal_line(reason)
    else => engine.mismatch()
  }
}
