// The notices that say when the desk could trade through a venue's quotes.
//
// A notice may be entered long after it took effect, but an alert's evidence never changes. So each
// is kept with the id of the next alert to be raised, and the earlier alerts don't see it.
import sorted
import ./market { Code, Timestamp }

// Self-help against the venue was declared or lifted, from `time` on.
pub data Notice { venue: Code, is_on: Bool, time: Timestamp }

// A notice's venue and time, and the first alert that sees it.
type Key = (Code, Timestamp, Int)

pub type Notices { is_on: sorted.SortedMap<Key, Bool> = sorted.SortedMap.new() }

pub fn Notices.new() -> Notices { Notices {} }

// Notices may come in any order. Of two with the same venue and time, the one that's entered last
// stands. A repeat takes no memory.
pub fn Notices.enter(edit self, notice: Notice, next_alert: Int) {
  if @latest(notice.venue, notice.time, next_alert) == notice { return }
  _ = @is_on.put((notice.venue, notice.time, next_alert), notice.is_on)
}

// Returns the venue's latest notice at or before `time`, of those that the alert sees.
pub fn Notices.latest(self, venue: Code, time: Timestamp, alert_id: Int) -> Notice? {
  for entry in @is_on.iter().at_most((venue, time, alert_id)).descending() {
    (its_venue, its_time, first_alert) = entry.key
    if its_venue != venue { break }
    if first_alert <= alert_id { return Notice { venue, is_on: entry.value, time: its_time } }
  }

  none
}

// If the venue was under self-help at `time`, returns the time of the notice that says so.
pub fn Notices.since(self, venue: Code, time: Timestamp, alert_id: Int) -> Timestamp? {
  notice = try @latest(venue, time, alert_id)
  if notice.is_on { notice.time } else { none }
}

// ## Snapshots

pub data Row { notice: Notice, first_alert: Int }

pub fn Notices.each_row(self, save: fn(take Row)) {
  for entry in @is_on.iter() {
    (venue, time, first_alert) = entry.key
    save(Row { notice: Notice { venue, is_on: entry.value, time }, first_alert })
  }
}

pub fn Notices.restore(edit self, row: Row) {
  _ = @is_on.put((row.notice.venue, row.notice.time, row.first_alert), row.notice.is_on)
}
