// Decides who may still add to the Desk when memory is short.
import error
import runtime
import server/config
import ./engine

// Nothing may be added once 70% of the memory limit is in use or reserved. A writer is refused this
// much of the limit sooner, which leaves room for those below it.
pub table Writer | percent_left: Int {
  feed           | 10
  slowest_feed   | 5  // Nothing can be freed until its backlog has been taken.
  person         | 0  // an analyst or a supervisor, with a note or a notice
}

// `reserve` is the room that the Desk needs for the alerts that are still to be raised.
pub fn has_room(writer: Writer, reserve: Size) -> Bool {
  limit = runtime.read(:memory_limit) else 0  // With no limit, there's always room.
  config.has_memory_for_growth(reserve + limit / 100 * writer.percent_left)
}

pub fn check_room(writer: Writer) {
  :memory_reserve(reserve) = engine.look_up(:memory_reserve) else engine.mismatch()
  if not has_room(writer, reserve) {
    fail error.new(507, "memory is full, apart from the room that's kept for other work")
  }
}
