import bytes
import ./market { Execution }
import ./trade_through { Protected }

test "an alert with the longest names fits in the memory that's kept for it" {
  code: Code = "A".repeat(32)
  execution = Execution {
    time: 1,
    symbol: code,
    venue: code,
    side: :buy,
    price: 2,
    id: "e".repeat(64),
  }

  trade_through = TradeThrough { execution, best: Protected { venue: code, price: 1, time: 1 } }
  alert = Alert { id: 1, trade_through, raised_at: Moment.epoch() }
  expect bytes.memory_size(alert) is some(size) and size <= sizes.largest_alert

  // which a waiting execution counts for
  expect alert.footprint().total() <= 2 * sizes.largest_alert
}
