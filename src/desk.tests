// Compares the Desk with a plain model, which keeps everything and judges only in hindsight.
import random
import ./market { Code, Execution, Quote, Side, VenueQuote }

// With times this far apart, a short run both outlives the cutoff and makes the Desk forget.
const tick = 400_000
const cutoff = 2 * tick
const now = Moment.from_seconds(1_000_000)

table Feed | mark_index: Int {
  a        | 0
  b        | 1
}

table Venue | code: Code {
  nyse      | "NYSE"
  arca      | "ARCA"
  iex       | "IEX"
}

table Symbol | code: Code {
  acme       | "ACME"
  bolt       | "BOLT"
}

// A step's time is this many ticks from its feed's mark, so that some are late and most aren't.
type Offset = Int where -2 <= it <= 3
type SmallPrice = Int where 1 <= it <= 4

type Step =
  | quote(Feed, Offset, Symbol, Venue, bid: SmallPrice?, offer: SmallPrice?)
  | execution(Feed, Offset, Symbol, Venue, Side, SmallPrice)
  | quotes_complete(Feed, Offset)
  | executions_complete(Feed, Offset)
  | restart

data Model {
  quotes: List<VenueQuote> = [],
  executions: List<Execution> = [],
  quote_marks: [Int; 2] = [0, 0],
  execution_marks: [Int; 2] = [0, 0],
}

fn slowest(marks: [Int; 2]) -> Int { min(marks[0], marks[1]) }

// Returns why the report should be refused, if it should.
fn Model.take_report(edit self, feed: Feed, report: Report) -> Refusal? {
  i = feed.mark_index
  match report {
    :quote(quoted) => {
      if quoted.quote.time < @quote_marks[i] { return :late }
      @quotes.push(quoted)
    }
    :execution(new) => {
      if new.time < slowest(@quote_marks) and new.time < slowest(@execution_marks) { return :late }
      if @executions.has(new) { return none }
      if @executions.any(
        known => (known.time, known.venue, known.id) == (new.time, new.venue, new.id)
      ) {
        return :conflict
      }

      @executions.push(new)
    }
    :quotes_complete(before) => @quote_marks[i] = max(@quote_marks[i], before)
    :executions_complete(before) => @execution_marks[i] = max(@execution_marks[i], before)
  }

  none
}

// Returns the best fresh price at another venue, if the execution's was worse.
fn Model.better_price(self, execution: Execution) -> Int? {
  var bids = List<Int>(), offers = List<Int>()
  for venue in Venue.all {
    if venue.code == execution.venue { continue }
    history = @quotes.filter(quoted => {
      quoted.symbol == execution.symbol
        and quoted.venue == venue.code
        and quoted.quote.time <= execution.time
    })

    latest = history.sorted_by(quoted => quoted.quote.time).last()?.quote else continue
    if execution.time - latest.time > cutoff { continue }
    if latest.bid is some(bid) { bids.push(bid) }
    if latest.offer is some(offer) { offers.push(offer) }
  }

  match execution.side {
    :buy => offers.filter(offer => offer < execution.price).min()
    :sell => bids.filter(bid => bid > execution.price).max()
  }
}

fn Model.alerts(self) -> List<(Execution, Int)> {
  @executions
    .filter(execution => execution.time < slowest(@quote_marks))
    .filter_map(execution => (execution, try @better_price(execution)))
}

fn time_from(mark: Int, offset: Offset) -> Timestamp { max(mark + offset * tick, 0) }

// Returns none for a restart.
fn Model.report_for(self, step: Step) -> (Feed, Report)? {
  match step {
    :quote(feed, offset, symbol, venue, bid, offer) => {
      quote = Quote { time: time_from(@quote_marks[feed.mark_index], offset), bid, offer }
      (feed, :quote(VenueQuote { symbol: symbol.code, venue: venue.code, quote }))
    }
    :execution(feed, offset, symbol, venue, side, price) => {
      time = time_from(@execution_marks[feed.mark_index], offset)
      execution = Execution {
        time,
        symbol: symbol.code,
        venue: venue.code,
        side,
        price,
        id: feed.name,
      }

      (feed, :execution(execution))
    }
    :quotes_complete(feed, offset) => {
      (feed, :quotes_complete(time_from(@quote_marks[feed.mark_index], offset)))
    }
    :executions_complete(feed, offset) => {
      (feed, :executions_complete(time_from(@execution_marks[feed.mark_index], offset)))
    }
    :restart => none
  }
}

fn reloaded(desk: Desk) -> Desk {
  var loaded = Desk.new()
  desk.each_row(row => {
    loaded.restore(bytes.try_decode<SavedRow>(bytes.encode(row)) else panic("a row was damaged"))
  })

  loaded
}

fn refusal_of(edit desk: Desk, feed: Feed, report: Report) -> Refusal? {
  :reported(refusals) = desk.execute(:report(feed.name, [report], now)) else panic("wrong answer")
  refusals[0]
}

// Returns the number of alerts.
fn compare_with_model(steps: [Step]) -> Int {
  var desk = Desk.new(), model = Model {}
  settings = monitor.Settings { cutoff, quote_feeds: ["a", "b"], execution_feeds: ["a", "b"] }
  _ = desk.execute(:configure(settings, now))
  for step in steps {
    (feed, report) = model.report_for(step) else {
      desk = reloaded(desk)
      continue
    }

    expect refusal_of(edit desk, feed, report) == model.take_report(feed, report)
  }

  raised = desk.alerts.all.map(alert => {
    (alert.trade_through.execution, Int(alert.trade_through.best.price))
  })

  expected = model.alerts()
  expect raised.size == expected.size and expected.all(alert => raised.has(alert))
  raised.size
}

test "the alerts are those that hindsight gives, however the feeds interleave" (steps: List<Step>) {
  _ = compare_with_model(steps + [:quotes_complete(:a, 3), :quotes_complete(:b, 3)])
}

// Generated lists are short, and seldom get as far as an alert that follows a sweep.
test "the same holds for long, busy runs" {
  var rng = random.new(each(0..20))
  expect compare_with_model(List.filled_by(1_000, _ => random_step(edit rng))) >= 10
}

fn random_step(edit rng: random.Rng) -> Step {
  feed = Feed.all[rng.below(2)]
  offset = rng.below(6) - 2
  symbol = Symbol.all[rng.below(2)]
  venue = Venue.all[rng.below(3)]
  match rng.below(20) {
    0 => :restart
    1 | 2 => :quotes_complete(feed, offset)
    3 | 4 => :executions_complete(feed, offset)
    5..=9 => :execution(feed, offset, symbol, venue, Side.all[rng.below(2)], rng.below(4) + 1)
    else =>
      :quote(feed, offset, symbol, venue, SmallPrice.of(rng.below(5)), SmallPrice.of(rng.below(5)))
  }
}
