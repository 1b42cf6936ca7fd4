// The lines that several kinds of client are sent.
import ./alerts { Alert }
import ./refusal { Refusal }

pub fn refusal_line(reason: Refusal) -> Text { "ERR {reason.name}\n" }

pub fn alert_line(alert: Alert) -> Text {
  execution = alert.trade_through.execution
  best = alert.trade_through.best
  fields = [
    "ALERT {alert.id}",
    "execution={execution.id} time={execution.time} symbol={execution.symbol}",
    "venue={execution.venue} side={execution.side.name} price={execution.price}",
    "best_venue={best.venue} best_price={best.price} best_time={best.time}",
    "raised={alert.raised_at.micros()}",
  ]

  "{fields.join(" ")}\n"
}
