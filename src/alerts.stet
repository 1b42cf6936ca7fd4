// Every alert that has been raised, and its review.
import ./trade_through { TradeThrough }

pub data Alert {
  id: Int,  // They count up from 1.
  trade_through: TradeThrough,
  raised_at: Moment,
}

pub type Alerts { pub readonly all: List<Alert> = [] }
  claim every i, alert in @all { alert.id == i + 1 }

pub fn Alerts.new() -> Alerts { Alerts {} }

pub fn Alerts.get(self, id: Size) -> Alert? { @all.get(id - 1) }

pub fn Alerts.raise(edit self, trade_through: TradeThrough, now: Moment) {
  @all.push(Alert { id: @all.size + 1, trade_through, raised_at: now })
}
