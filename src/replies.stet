// The lines that several kinds of client are sent.
import ./alerts { Alert, Disposition, Stage }
import ./refusal { Refusal }

pub fn refusal_line(reason: Refusal) -> Text { "ERR {reason.name}\n" }

pub fn alert_line(alert: Alert) -> Text {
  execution = alert.trade_through.execution
  best = alert.trade_through.best
  fields = [
    "ALERT {alert.id}",
    "execution={execution.id} time={execution.time} symbol={execution.symbol}",
    "venue={execution.venue} side={execution.side.name} price={execution.price}",
    "best_venue={best.venue} best_price={best.price} best_time={best.time}",
    "raised={alert.raised_at.micros()}",
    stage_fields(alert.stage),
  ]

  "{fields.join(" ")}\n"
}

fn stage_fields(stage: Stage) -> Text {
  match stage {
    :unassigned => "stage=unassigned"
    :assigned(analyst) => "stage=assigned analyst={analyst}"
    :closed(analyst, disposition) => {
      "stage=closed analyst={analyst} {disposition_fields(disposition)}"
    }
    :closed_by_supervisor(analyst, supervisor, disposition) => {
      "stage=closed analyst={analyst} supervisor={supervisor} {disposition_fields(disposition)}"
    }
  }
}

fn disposition_fields(disposition: Disposition) -> Text {
  "closed={disposition.recorded_at.micros()} "
    + "verdict={disposition.verdict.name} note={disposition.note}"
}
