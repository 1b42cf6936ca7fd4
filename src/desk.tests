// Compares the Desk with a plain model, which keeps everything and judges only in hindsight.
import random
import ./alerts { Stage, Verdict }
import ./market { Code, Execution, Quote, Side, VenueQuote }

// With times this far apart, a short run both outlives the cutoff and makes the Desk forget.
const tick = 400_000
const cutoff = 2 * tick
const now = Moment.from_seconds(1_000_000)

table Feed | mark_index: Int {
  a        | 0
  b        | 1
}

table Venue | code: Code {
  nyse      | "NYSE"
  arca      | "ARCA"
  iex       | "IEX"
}

table Symbol | code: Code {
  acme       | "ACME"
  bolt       | "BOLT"
}

type Analyst = ann | bob | cy

// A step's time is this many ticks from its feed's mark, so that some are late and most aren't.
type Offset = Int where -2 <= it <= 3
type SmallPrice = Int where 1 <= it <= 4

type Line =
  | quote(Offset, Symbol, Venue, bid: SmallPrice?, offer: SmallPrice?)
  | execution(Offset, Symbol, Venue, Side, SmallPrice)
  | quotes_complete(Offset)
  | executions_complete(Offset)

type Step =
  | send(Feed, Line)
  | next(Analyst)
  | close(Analyst, Offset, Verdict)  // The id is this far from the last that they were given.
  | restart

data Model {
  quotes: List<VenueQuote> = [],
  executions: List<Execution> = [],
  quote_marks: [Int; 2] = [0, 0],
  execution_marks: [Int; 2] = [0, 0],
  stages: List<Stage> = [],  // of the alerts that have been assigned, in order
}

fn slowest(marks: [Int; 2]) -> Int { min(marks[0], marks[1]) }

// Returns why the report should be refused, if it should.
fn Model.take_report(edit self, feed: Feed, report: Report) -> Refusal? {
  i = feed.mark_index
  match report {
    :quote(quoted) => {
      if quoted.quote.time < @quote_marks[i] { return :late }
      @quotes.push(quoted)
    }
    :execution(new) => {
      if new.time < slowest(@quote_marks) and new.time < slowest(@execution_marks) { return :late }
      if @executions.has(new) { return none }
      if @executions.any(
        known => (known.time, known.venue, known.id) == (new.time, new.venue, new.id)
      ) {
        return :conflict
      }

      @executions.push(new)
    }
    :quotes_complete(before) => @quote_marks[i] = max(@quote_marks[i], before)
    :executions_complete(before) => @execution_marks[i] = max(@execution_marks[i], before)
  }

  none
}

// Returns the best fresh price at another venue, if the execution's was worse.
fn Model.better_price(self, execution: Execution) -> Int? {
  var bids = List<Int>(), offers = List<Int>()
  for venue in Venue.all {
    if venue.code == execution.venue { continue }
    history = @quotes.filter(quoted => {
      quoted.symbol == execution.symbol
        and quoted.venue == venue.code
        and quoted.quote.time <= execution.time
    })

    latest = history.sorted_by(quoted => quoted.quote.time).last()?.quote else continue
    if execution.time - latest.time > cutoff { continue }
    if latest.bid is some(bid) { bids.push(bid) }
    if latest.offer is some(offer) { offers.push(offer) }
  }

  match execution.side {
    :buy => offers.filter(offer => offer < execution.price).min()
    :sell => bids.filter(bid => bid > execution.price).max()
  }
}

fn Model.alerts(self) -> List<(Execution, Int)> {
  @executions
    .filter(execution => execution.time < slowest(@quote_marks))
    .filter_map(execution => (execution, try @better_price(execution)))
}

fn time_from(mark: Int, offset: Offset) -> Timestamp { max(mark + offset * tick, 0) }

fn Model.report_for(self, feed: Feed, line: Line) -> Report {
  quote_mark = @quote_marks[feed.mark_index]
  execution_mark = @execution_marks[feed.mark_index]
  match line {
    :quote(offset, symbol, venue, bid, offer) => {
      quote = Quote { time: time_from(quote_mark, offset), bid, offer }
      :quote(VenueQuote { symbol: symbol.code, venue: venue.code, quote })
    }
    :execution(offset, symbol, venue, side, price) => :execution(Execution {
      time: time_from(execution_mark, offset),
      symbol: symbol.code,
      venue: venue.code,
      side,
      price,
      id: feed.name,
    })
    :quotes_complete(offset) => :quotes_complete(time_from(quote_mark, offset))
    :executions_complete(offset) => :executions_complete(time_from(execution_mark, offset))
  }
}

// Returns the id of the analyst's alert, out of the `raised` that there are.
fn Model.assign(edit self, analyst: Str, raised: Size) -> Int? {
  if @stages.find(:assigned(analyst)) is some(i) { return i + 1 }
  if @stages.size == raised { return none }
  @stages.push(:assigned(analyst))
  @stages.size
}

// Returns why the disposition should be refused, if it should.
fn Model.close(
  edit self,
  analyst: Str,
  id: Size,
  disposition: Disposition,
  raised: Size,
) -> Refusal? {
  if id == 0 or id > raised { return :unknown }
  if @stages.get(id - 1) is some(:closed(closer, _)) and closer == analyst { return :closed }
  if @stages.get(id - 1) != :assigned(analyst) { return :not_yours }
  @stages[id - 1] = :closed(analyst, disposition)
  none
}

fn Model.id_near_last(self, analyst: Str, offset: Offset) -> Size {
  last = @stages.find_last_where(stage => {
    stage is :assigned(name) | :closed(name, _) and name == analyst
  })

  max((last else -1) + 1 + offset, 0)
}

fn reloaded(desk: Desk) -> Desk {
  var loaded = Desk.new()
  desk.each_row(row => {
    loaded.restore(bytes.try_decode<SavedRow>(bytes.encode(row)) else panic("a row was damaged"))
  })

  expect loaded == desk
  loaded
}

fn refusal_of(edit desk: Desk, feed: Feed, report: Report) -> Refusal? {
  :reported(refusals) = desk.execute(:report(feed.name, [report], now)) else panic("wrong answer")
  refusals[0]
}

fn assigned_id(edit desk: Desk, analyst: Str) -> Int? {
  :assigned(alert, _) = desk.execute(:assign(analyst)) else panic("wrong answer")
  alert?.id
}

fn refusal_to_close(edit desk: Desk, analyst: Str, id: Size, disposition: Disposition) -> Refusal? {
  _ = desk.execute(:close(analyst, id, disposition)) catch reason { return reason }
  none
}

fn take_step(edit desk: Desk, edit model: Model, step: Step) {
  raised = desk.alerts.all.size
  match step {
    :send(feed, line) => {
      report = model.report_for(feed, line)
      expect refusal_of(edit desk, feed, report) == model.take_report(feed, report)
    }
    :next(analyst) => {
      expect assigned_id(edit desk, analyst.name) == model.assign(analyst.name, raised)
    }
    :close(analyst, offset, verdict) => {
      id = model.id_near_last(analyst.name, offset)
      disposition = Disposition { verdict, note: "about {id}", recorded_at: now }
      expect refusal_to_close(edit desk, analyst.name, id, disposition)
        == model.close(analyst.name, id, disposition, raised)
    }
    :restart => desk = reloaded(desk)
  }
}

// Returns the alerts.
fn compare_with_model(steps: [Step]) -> List<Alert> {
  var desk = Desk.new(), model = Model {}
  settings = monitor.Settings { cutoff, quote_feeds: ["a", "b"], execution_feeds: ["a", "b"] }
  _ = desk.execute(:configure(settings, now))
  for step in steps { take_step(edit desk, edit model, step) }

  for i, alert in desk.alerts.all { expect alert.stage == (model.stages.get(i) else :unassigned) }

  raised = desk.alerts.all.map(alert => {
    (alert.trade_through.execution, Int(alert.trade_through.best.price))
  })

  expected = model.alerts()
  expect raised.size == expected.size and expected.all(alert => raised.has(alert))
  desk.alerts.all
}

test "the alerts are those that hindsight gives, however the feeds interleave" (steps: List<Step>) {
  _ = compare_with_model(steps + [:send(:a, :quotes_complete(3)), :send(:b, :quotes_complete(3))])
}

// Generated lists are short, and seldom get as far as an alert that follows a sweep.
test "the same holds for long, busy runs" {
  var rng = random.new(each(0..20))
  raised = compare_with_model(List.filled_by(1_250, _ => random_step(edit rng)))
  expect raised.size >= 10
  expect raised.count(alert => alert.stage is :closed(_, _)) >= 5
}

fn random_step(edit rng: random.Rng) -> Step {
  analyst = Analyst.all[rng.below(3)]
  match rng.below(25) {
    0 => :restart
    1 | 2 => :next(analyst)
    3..=5 => :close(analyst, rng.below(3) - 1, Verdict.all[rng.below(3)])
    else => :send(Feed.all[rng.below(2)], random_line(edit rng))
  }
}

fn random_line(edit rng: random.Rng) -> Line {
  offset = rng.below(6) - 2
  symbol = Symbol.all[rng.below(2)]
  venue = Venue.all[rng.below(3)]
  match rng.below(19) {
    0 | 1 => :quotes_complete(offset)
    2 | 3 => :executions_complete(offset)
    4..=8 => :execution(offset, symbol, venue, Side.all[rng.below(2)], rng.below(4) + 1)
    else => :quote(offset, symbol, venue, SmallPrice.of(rng.below(5)), SmallPrice.of(rng.below(5)))
  }
}
