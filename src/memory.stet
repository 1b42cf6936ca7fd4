// Decides who may still add to the Desk when memory is short.
import runtime
import ./footprint { Footprint }
import ./sizes

// How much of the memory limit each may fill, which leaves room for those below it.
pub table Writer | percent: Int {
  feed           | 60
  slowest_feed   | 65  // Nothing can be freed until its backlog has been taken.
  person         | 70  // an analyst or a supervisor, with a note or a notice
}

// The process's memory, in bytes. What's in use includes the connections' and a snapshot's.
pub data Usage { limit: Int, in_use: Int }

// Returns none if there's no limit.
pub fn measure() -> Usage? {
  Usage { limit: try runtime.read(:memory_limit), in_use: try runtime.read(:memory_long_lived) }
}

// What's in use may go this much of the limit beyond a writer's share. No footprint covers the
// connections, or the pages that the old data leaves partly used in a reload after a failed write.
const leeway_percent = 5

fn Writer.share(self, limit: Int) -> Int { limit / 100 * @percent }

// The 5% between two writers covers the partly used pages, unless the limit is small.
fn Writer.max_footprint(self, limit: Int) -> Int {
  @share(limit) - max(sizes.partly_used_pages - limit / 20, 0)
}

// A feed that's ahead can't free what it adds. So it may use only three fifths of the room that the
// slowest has for quotes and executions, and leaves the rest for alerts, notes and notices.
fn Writer.may_hold(self, footprint: Footprint, limit: Int) -> Bool {
  room = Writer.slowest_feed.max_footprint(limit) - footprint.kept
  footprint.total() <= @max_footprint(limit)
    and (self is not :feed or footprint.passing <= room / 5 * 3)
}

// README.md's rule for catching up. However much a feed that's ahead was allowed, the slowest feed
// and people may add a quarter of the limit, less two fifths of what's kept and 1 MB.
pub proof fn leaves_room_to_catch_up(limit: Size, ahead: Footprint, later: Footprint) {
  require limit >= 16 << 20
  claim if Writer.feed.may_hold(ahead, limit)
      and later.total() - ahead.total() + ahead.kept * 2 / 5 + 1_000_000 <= limit / 4 {
    Writer.slowest_feed.may_hold(later, limit) and Writer.person.may_hold(later, limit)
  }
}

// Keeping that room doesn't shut out a feed that's ahead.
pub proof fn lets_feeds_get_ahead(limit: Size, footprint: Footprint) {
  require limit >= 32 << 20 and footprint.kept >= 0 and footprint.passing >= 0
  claim if footprint.kept + footprint.passing * 5 / 3 <= limit / 2 {
    Writer.feed.may_hold(footprint, limit)
  }
}

// Whether `growth` may be added to what's `held`. The sum has to fit by itself, so that it can
// always be reloaded, and also beside whatever else is in memory now.
pub fn has_room(writer: Writer, usage: Usage, held: Footprint, growth: Footprint) -> Bool {
  claim if result {
    held.total() + growth.total() <= max(usage.limit, 0) * 70 / 100
  }

  leeway = usage.limit / 100 * leeway_percent
  writer.may_hold(held.plus(growth), usage.limit)
    and usage.in_use + held.reserved + growth.total() <= writer.share(usage.limit) + leeway
}
