// The notices that say when the desk could trade through a venue's quotes.
//
// A notice may be entered long after it took effect, but an alert's evidence never changes. So each
// is kept with the id of the next alert to be raised, and the earlier alerts don't see it.
import sorted
import ./footprint { Footprint }
import ./market { Code, Timestamp }
import ./sizes

// Self-help against the venue was declared or lifted, from `time` on.
pub data Notice { venue: Code, is_on: Bool, time: Timestamp }

// A notice's venue and time, and the first alert that sees it.
type Key = (Code, Timestamp, Int)

pub type Notices { is_on: sorted.SortedMap<Key, Bool> = sorted.SortedMap.new() }
  claim @is_on.is_valid()

pub fn Notices.new() -> Notices {
  claim result.are_seen_by(1)
  claim every venue: Code, time: Timestamp, id: Int { result.latest(venue, time, id) is none }

  Notices {}
}

// None of them was entered after this alert was raised.
pub spec fn Notices.are_seen_by(self, alert_id: Int) -> Bool {
  every entry in @is_on.entries() { entry.key.2 <= alert_id }
}

// For the alerts from `next_alert` on, the notice stands until its venue's next, and no other
// answer has changed.
pub spec fn adds_notice(before: Notices, after: Notices, notice: Notice, next_alert: Int) -> Bool {
  every venue: Code, time: Timestamp, id: Int {
    standing = before.latest(venue, time, id)
    is_replaced = id >= next_alert
      and venue == notice.venue
      and notice.time <= time
      and if standing is some(earlier) { earlier.time <= notice.time }
    after.latest(venue, time, id) == if is_replaced { some(notice) } else { standing }
  }
}

// Notices may come in any order. Of two with the same venue and time, the one that's entered last
// stands. A repeat takes no memory.
pub fn Notices.enter(edit self, notice: Notice, next_alert: Int) {
  claim if (old self).are_seen_by(next_alert) {
    @are_seen_by(next_alert) and adds_notice(old self, self, notice, next_alert)
  }

  claim every venue: Code, time: Timestamp, id: Int {
    if id < next_alert {
      @latest(venue, time, id) == (old self).latest(venue, time, id)
    }
  }

  if @latest(notice.venue, notice.time, next_alert) == notice { return }
  _ = @is_on.put((notice.venue, notice.time, next_alert), notice.is_on)
}

// Returns the venue's latest notice at or before `time`, of those that the alert sees.
pub fn Notices.latest(self, venue: Code, time: Timestamp, alert_id: Int) -> Notice? {
  claim (result is not none)
    == any entry in @is_on.entries() { applies(entry.key, venue, time, alert_id) }
  claim if result is some(notice) {
    any entry in @is_on.entries() {
      applies(entry.key, venue, time, alert_id)
        and notice == Notice { venue, is_on: entry.value, time: entry.key.1 }
        and every other in @is_on.entries() {
          if applies(other.key, venue, time, alert_id) { other.key <= entry.key }
        }
    }
  }

  for entry in @is_on.iter().at_most((venue, time, alert_id)).descending() {
    invariant _rest.is_valid() and _rest.is_reversed()
    invariant every each in _rest.entries() {
      @is_on.entries().has(each) and each.key <= (venue, time, alert_id)
    }

    invariant every each in @is_on.entries() {
      if applies(each.key, venue, time, alert_id) { _rest.entries().has(each) }
    }

    (its_venue, its_time, first_alert) = entry.key
    if its_venue != venue { break }
    if first_alert <= alert_id { return Notice { venue, is_on: entry.value, time: its_time } }
  }

  none
}

spec fn applies(key: Key, venue: Code, time: Timestamp, alert_id: Int) -> Bool {
  key.0 == venue and key.1 <= time and key.2 <= alert_id
}

// If the venue was under self-help at `time`, returns the time of the notice that says so.
pub fn Notices.since(self, venue: Code, time: Timestamp, alert_id: Int) -> Timestamp? {
  claim match @latest(venue, time, alert_id) {
    some(notice) if notice.is_on => result == notice.time
    else => result is none
  }

  notice = try @latest(venue, time, alert_id)
  if notice.is_on { notice.time } else { none }
}

pub fn Notices.footprint(self) -> Footprint { Footprint { kept: @is_on.size * sizes.notice } }

// The most that `enter` can add.
pub const notice_growth = Footprint { kept: sizes.notice }

// ## Snapshots

pub data Row { notice: Notice, first_alert: Int }

pub fn Notices.each_row(self, save: fn(take Row)) {
  for entry in @is_on.iter() {
    (venue, time, first_alert) = entry.key
    save(Row { notice: Notice { venue, is_on: entry.value, time }, first_alert })
  }
}

pub fn Notices.restore(edit self, row: Row) {
  _ = @is_on.put((row.notice.venue, row.notice.time, row.first_alert), row.notice.is_on)
}
