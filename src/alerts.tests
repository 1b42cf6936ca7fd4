import bytes
import ./market { Execution }
import ./trade_through { Protected }

test "an alert with the longest names fits in the memory that's kept for it" {
  code: Code = "A".repeat(32)
  execution = Execution {
    time: 1,
    symbol: code,
    venue: code,
    side: :buy,
    price: 2,
    id: "e".repeat(64),
  }

  trade_through = TradeThrough { execution, best: Protected { venue: code, price: 1, time: 1 } }
  var alerts = Alerts.new()
  alerts.raise(trade_through, Moment.epoch())
  expect bytes.memory_size(alerts.all[0]) is some(size) and size <= sizes.largest_alert

  // A waiting execution counts for this much.
  expect alerts.footprint().total() <= 2 * sizes.largest_alert
}
