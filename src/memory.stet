// Decides who may still add to the Desk when memory is short.
import runtime

// How much of the memory limit each may fill, which leaves room for those below it.
pub table Writer | percent: Int {
  feed           | 60
  slowest_feed   | 65  // Nothing can be freed until its backlog has been taken.
  person         | 70  // an analyst or a supervisor, with a note or a notice
}

// The process's memory, in bytes. What's in use includes the connections' and a snapshot's.
pub data Usage { limit: Int, in_use: Int }

// Returns none if there's no limit.
pub fn measure() -> Usage? {
  Usage { limit: try runtime.read(:memory_limit), in_use: try runtime.read(:memory_long_lived) }
}

// `reserve` is the room that the Desk needs for the alerts that are still to be raised.
pub fn has_room(writer: Writer, usage: Usage, reserve: Int) -> Bool {
  usage.in_use + reserve <= usage.limit / 100 * writer.percent
}
