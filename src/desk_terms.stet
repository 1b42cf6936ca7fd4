// The terms that the Desk's claims are written in. None of this is built.
part of desk

spec fn Desk.alerts_for(self, execution: Execution) -> Int {
  @alerts.all.count(alert => alert.trade_through.execution == execution)
}

// No execution has two alerts, and one that has an alert can't be judged again.
pub spec fn Desk.flags_none_twice(self) -> Bool {
  every execution: Execution {
    @alerts_for(execution) <= Int(@monitor.is_settled(execution))
  }
}

pub spec fn Desk.backs_alerts(self) -> Bool {
  every alert in @alerts.all { @monitor.backs(alert.trade_through) }
}

// Each alert that had evidence has the same line for every venue.
spec fn keeps_evidence(before: Desk, after: Desk) -> Bool {
  every alert in before.alerts.all {
    if alert.trade_through.cutoff is not none {
      monitor.captures(before.monitor, after.monitor, alert.trade_through)
    }
  }
}

spec fn Desk.self_help_for(self, alert: Alert, venue: Code) -> Timestamp? {
  @notices.since(venue, alert.trade_through.execution.time, alert.id)
}

pub spec fn keeps_self_help(before: Desk, after: Desk) -> Bool {
  every alert in before.alerts.all {
    every venue: Code {
      after.self_help_for(alert, venue) == before.self_help_for(alert, venue)
    }
  }
}

pub spec fn Desk.shows_next_alert_all_notices(self) -> Bool {
  @notices.are_seen_by(@alerts.all.size + 1)
}

// The earlier alerts are as they were, and the new ones are unassigned and dated `now`. Their
// evidence is what the books showed before any quotes were dropped.
spec fn only_raises(before: Desk, after: Desk, now: Moment) -> Bool {
  before.alerts.all.is_prefix_of(after.alerts.all)
    and every alert in after.alerts.all[before.alerts.all.size..] {
      alert.stage is :unassigned
        and alert.raised_at == now
        and before.monitor.bears_out(alert.trade_through, after.monitor.settings.cutoff)
        and monitor.captures(before.monitor, after.monitor, alert.trade_through)
    }
}

// An execution that was waiting, or has just `arrived` for the first time, goes on waiting while
// its quotes are incomplete. Otherwise it gets one alert if it traded through. No other gets any.
spec fn judges(before: Desk, after: Desk, arrived: Execution?) -> Bool {
  every execution: Execution {
    is_unjudged = before.monitor.is_waiting(execution)
      or (arrived == execution and not before.monitor.has(execution))
    is_flagged = is_unjudged
      and after.monitor.can_judge(execution)
      and before.monitor.trades_through(execution, after.monitor.settings.cutoff)
    after.alerts_for(execution) == before.alerts_for(execution) + Int(is_flagged)
      and after.monitor.is_waiting(execution)
        == (is_unjudged and not after.monitor.can_judge(execution))
  }
}
