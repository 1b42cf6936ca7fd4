// Compares the Desk with a plain model, which keeps everything and judges only in hindsight.
import random
import ./alerts { Person, Stage, Verdict }
import ./evidence
import ./market { Code, Execution, Quote, Side, VenueQuote }

const now = Moment.from_seconds(1_000_000)

// A run's times are within a microsecond of a multiple of its tick, so that they often tie, or miss
// by one. Long ticks make even a short run forget, and some of them land just where it does so.
table Tick | micros: Int {
  tiny     | 1
  odd      | 333_337
  short    | 400_000
  half     | 500_000
  long     | 3_000_000
}

type Nudge = Int where -1 <= it <= 1

type Feed = a | b

table Feeds | names: List<Text> {
  both      | ["a", "b"]
  only_a    | ["a"]
  only_b    | ["b"]
}

table Venue | code: Code {
  nyse      | "NYSE"
  arca      | "ARCA"
  iex       | "IEX"
}

table Symbol | code: Code {
  acme       | "ACME"
  bolt       | "BOLT"
}

type Analyst = ann | bob | cy

// Ann has both roles.
type Supervisor = sue | ann

type Offset = Int where -2 <= it <= 3
type SmallPrice = Int where 1 <= it <= 4

// A line's time is this far from its feed's mark, so that some are late and most aren't.
data Distance { ticks: Offset, nudge: Nudge = 0 }

type Line =
  | quote(Distance, Symbol, Venue, bid: SmallPrice?, offer: SmallPrice?)
  | execution(Distance, Symbol, Venue, Side, SmallPrice, is_sweep: Bool)
  | quotes_complete(Distance)
  | executions_complete(Distance)

type Step =
  | send(Feed, batch: List<Line>)
  | next(Analyst)
  | close(Analyst, Offset, Verdict)  // The id is this far from the last that they were given.
  | close_for(Supervisor, Analyst, Offset, Verdict)  // The same, by a supervisor.
  | configure(cutoff: Distance?, quote_feeds: Feeds, execution_feeds: Feeds)  // none is no limit
  | self_help(Venue, is_on: Bool, Distance)  // from the slowest execution feed's mark
  | restart

// The feeds of one kind.
data Group { marks: Map<Text, Int> = Map() }

fn Group.slowest(self) -> Int { @marks.values().min() else 0 }

fn Group.set_feeds(edit self, names: [Text]) {
  @marks = Map.of(names, name => (name, @marks.get(name) else @slowest()))
}

// What was set and entered when an execution stopped waiting.
data Judging { cutoff: Int, notice_count: Size }

data Model {
  tick: Int,
  cutoff: Int = 0,
  quote_feeds: Group = Group {},
  execution_feeds: Group = Group {},
  quotes: List<VenueQuote> = [],
  waiting: List<Execution> = [],
  judged: List<(Execution, Judging)> = [],
  stages: List<Stage> = [],    // of the alerts that have been assigned, in order
  notices: List<Notice> = [],  // as they were entered
}

fn Model.release(edit self) {
  complete = @quote_feeds.slowest()
  for execution in @waiting {
    if execution.time < complete {
      @judged.push((execution, Judging { cutoff: @cutoff, notice_count: @notices.size }))
    }
  }

  @waiting.retain(execution => execution.time >= complete)
}

fn Model.configure(edit self, settings: monitor.Settings) {
  @cutoff = settings.cutoff
  @quote_feeds.set_feeds(settings.quote_feeds)
  @execution_feeds.set_feeds(settings.execution_feeds)
  @release()
}

// Returns why the report should be refused, if it should.
fn Model.take_report(edit self, feed: Str, report: Report) -> Refusal? {
  match report {
    :quote(quoted) => {
      if quoted.quote.time < @quote_feeds.marks[feed] { return :late }
      @quotes.push(quoted)
    }
    :execution(new) => {
      if new.time < @quote_feeds.slowest() and new.time < @execution_feeds.slowest() {
        return :late
      }

      accepted = @waiting + @judged.map(((execution, _)) => execution)
      if accepted.has(new) { return none }
      if accepted.any(
        known => (known.time, known.venue, known.id) == (new.time, new.venue, new.id)
      ) {
        return :conflict
      }

      @waiting.push(new)
    }
    :quotes_complete(before) => @quote_feeds.marks[feed] = max(@quote_feeds.marks[feed], before)
    :executions_complete(before) =>
      @execution_feeds.marks[feed] = max(@execution_feeds.marks[feed], before)
  }

  @release()
  none
}

// Returns the best fresh price at another venue, if the execution's was worse.
fn Model.better_price(self, execution: Execution, cutoff: Int) -> Int? {
  var bids = List<Int>(), offers = List<Int>()
  for venue in Venue.all {
    if venue.code == execution.venue { continue }
    history = @quotes.filter(quoted => {
      quoted.symbol == execution.symbol
        and quoted.venue == venue.code
        and quoted.quote.time <= execution.time
    })

    latest = history.sorted_by(quoted => quoted.quote.time).last()?.quote else continue
    if execution.time - latest.time > cutoff { continue }
    if latest.bid is some(bid) { bids.push(bid) }
    if latest.offer is some(offer) { offers.push(offer) }
  }

  match execution.side {
    :buy => offers.filter(offer => offer < execution.price).min()
    :sell => bids.filter(bid => bid > execution.price).max()
  }
}

fn Model.alerts(self) -> List<(Execution, Int)> {
  @judged.filter_map(
    ((execution, judging)) => (execution, try @better_price(execution, judging.cutoff))
  )
}

// A venue's quotes up to the execution, in order, without those that another of their time
// replaced.
fn Model.history(self, execution: Execution, venue: Code) -> List<Quote> {
  var by_time = Map<Int, Quote>()
  for quoted in @quotes {
    if quoted.symbol == execution.symbol
        and quoted.venue == venue
        and quoted.quote.time <= execution.time {
      by_time[quoted.quote.time] = quoted.quote
    }
  }

  by_time.values().sorted_by(quote => quote.time)
}

fn Model.self_help(self, execution: Execution, judging: Judging, venue: Code) -> Timestamp? {
  latest = try @notices[..judging.notice_count]
    .filter(notice => notice.venue == venue and notice.time <= execution.time)
    .sorted_by(notice => notice.time)
    .last()
  if latest.is_on { latest.time } else { none }
}

fn Model.line(self, execution: Execution, judging: Judging, venue: Code) -> evidence.Line? {
  history = @history(execution, venue)
  quote = try history.last()
  is_through = match execution.side {
    :buy => quote.offer is some(offer) and offer < execution.price
    :sell => quote.bid is some(bid) and bid > execution.price
  }

  state: evidence.State = if execution.time - quote.time > judging.cutoff {
    :stale
  } else if venue == execution.venue {
    :own
  } else if is_through {
    :through
  } else {
    :clear
  }

  first = history.find_last_where(each => each.time <= execution.time - 1_000_000) else 0
  flickers: List<evidence.Flicker> = history[first..].filter_map(each => {
    price = try if execution.side is :buy { each.offer } else { each.bid }
    is_flicker = if execution.side is :buy {
      price >= execution.price
    } else {
      price <= execution.price
    }

    if is_flicker { evidence.Flicker { time: each.time, price } } else { none }
  })

  evidence.Line {
    venue,
    quote,
    state,
    flicker: if state is :through { flickers.last() } else { none },
    self_help: if state is :through { @self_help(execution, judging, venue) } else { none },
  }
}

fn exceptions_in(execution: Execution, lines: [evidence.Line]) -> List<evidence.Exception> {
  fresh = lines.filter(line => line.state is not :stale).map(line => line.quote)
  evidence.Exception.all.filter(exception => match exception {
    :sweep => execution.is_sweep
    :crossed =>
      fresh.any(a => fresh.any(b => a.bid is some(bid) and b.offer is some(offer) and bid > offer))
    :flicker => lines.all(line => line.state is not :through or line.flicker is not none)
    :self_help => lines.all(line => line.state is not :through or line.self_help is not none)
  })
}

// Returns the lines.
fn check_evidence(desk: Desk, model: Model, alert: Alert) -> List<evidence.Line> {
  TradeThrough { execution, best, .. } = alert.trade_through
  (_, judging) =
    model.judged.first_where(((judged, _)) => judged == execution) else panic("it was judged")
  venues: List<Code> = ["ARCA", "IEX", "NYSE"]
  lines: List<evidence.Line> = venues.filter_map(venue => model.line(execution, judging, venue))
  expect desk.evidence_lines(alert, "", 9) == lines
  expect desk.evidence_summary(alert) == evidence.Summary {
    line_count: lines.size,
    cutoff: judging.cutoff,
    exceptions: exceptions_in(execution, lines),
  }

  through = lines.filter(line => line.state is :through).map(line => {
    (
      line.venue,
      line.quote.time,
      if execution.side is :buy { line.quote.offer } else { line.quote.bid },
    )
  })

  expect through.has((best.venue, best.time, best.price))
  lines
}

fn Model.time_from(self, mark: Int, distance: Distance) -> Timestamp {
  nearest_tick = (mark + @tick / 2) / @tick
  max((nearest_tick + distance.ticks) * @tick + distance.nudge, 0)
}

// Returns none if that feed isn't listed now, since it couldn't sign in.
fn Model.report_for(self, feed: Str, line: Line) -> Report? {
  quote_mark = @quote_feeds.marks.get(feed)
  execution_mark = @execution_feeds.marks.get(feed)
  match line {
    :quote(distance, symbol, venue, bid, offer) => {
      quote = Quote { time: @time_from(try quote_mark, distance), bid, offer }
      :quote(VenueQuote { symbol: symbol.code, venue: venue.code, quote })
    }
    :execution(distance, symbol, venue, side, price, is_sweep) => :execution(Execution {
      time: @time_from(try execution_mark, distance),
      symbol: symbol.code,
      venue: venue.code,
      side,
      price,
      id: feed,
      is_sweep,
    })
    :quotes_complete(distance) => :quotes_complete(@time_from(try quote_mark, distance))
    :executions_complete(distance) => :executions_complete(@time_from(try execution_mark, distance))
  }
}

// Returns the id of the analyst's alert, out of the `raised` that there are.
fn Model.assign(edit self, analyst: Str, raised: Size) -> Int? {
  if @stages.find(:assigned(analyst)) is some(i) { return i + 1 }
  if @stages.size == raised { return none }
  @stages.push(:assigned(analyst))
  @stages.size
}

// Returns why the disposition should be refused, if it should.
fn Model.close(
  edit self,
  closer: Person,
  id: Size,
  disposition: Disposition,
  raised: Size,
) -> Refusal? {
  if id == 0 or id > raised { return :unknown }
  if id > @stages.size { return :not_yours }
  @stages[id - 1] = match (closer, @stages[id - 1]) {
    (:analyst(name), :assigned(holder)) if name == holder => :closed(name, disposition)
    (:analyst(name), :closed(holder, _) | :closed_by_supervisor(holder, _, _)) if name == holder =>
      return :closed
    (:analyst(_), _) => return :not_yours
    (:supervisor(name), :assigned(holder)) =>
      :closed_by_supervisor(holder, name, Frozen.of(disposition))
    (:supervisor(_), _) => return :closed
  }

  none
}

fn Model.id_near_last(self, analyst: Str, offset: Offset) -> Size {
  last = @stages.find_last_where(stage => {
    stage is :assigned(name) | :closed(name, _) | :closed_by_supervisor(name, _, _)
      and name == analyst
  })

  max((last else -1) + 1 + offset, 0)
}

fn reloaded(desk: Desk) -> Desk {
  var loaded = Desk.new()
  desk.each_row(row => {
    loaded.restore(bytes.try_decode<SavedRow>(bytes.encode(row)) else panic("a row was damaged"))
  })

  expect loaded == desk
  loaded
}

// Runs the command, which mustn't add more to the footprint than there was checked to be room for.
fn Desk.execute_within_growth(edit self, command: Command) -> Answer {
  most = @footprint().plus(@growth(command)).total()
  answer = @execute(command)
  expect @footprint().total() <= most
  answer
}

fn assigned_id(edit desk: Desk, analyst: Str) -> Int? {
  :assigned(alert, _) = desk.execute_within_growth(:assign(analyst)) else panic("wrong answer")
  alert?.id
}

fn refusal_to_close(
  edit desk: Desk,
  closer: Person,
  id: Size,
  disposition: Disposition,
) -> Refusal? {
  command = close_command(Closing { closer, id, disposition })
  _ = desk.execute_within_growth(command) catch reason { return reason }
  none
}

fn take_step(edit desk: Desk, edit model: Model, step: Step) {
  raised = desk.alerts.all.size
  match step {
    :send(feed, lines) => {
      var reports = List<Report>(), refusals = List<Refusal?>()
      for line in lines {
        report = model.report_for(feed.name, line) else continue
        refusals.push(model.take_report(feed.name, report))
        reports.push(report)
      }

      expect desk.execute_within_growth(:report(feed.name, reports, now)) is :reported(given)
        and given == refusals
    }
    :next(analyst) => {
      expect assigned_id(edit desk, analyst.name) == model.assign(analyst.name, raised)
    }
    :close(analyst, offset, verdict) | :close_for(_, analyst, offset, verdict) => {
      closer: Person = if step is :close_for(supervisor, _, _, _) {
        :supervisor(supervisor.name)
      } else {
        :analyst(analyst.name)
      }

      id = model.id_near_last(analyst.name, offset)
      disposition = Disposition { verdict, note: "about {id}", recorded_at: now }
      expect refusal_to_close(edit desk, closer, id, disposition)
        == model.close(closer, id, disposition, raised)
    }
    :configure(cutoff, quote_feeds, execution_feeds) => {
      settings = monitor.Settings {
        cutoff: cutoff.map(distance => Int(model.time_from(model.tick, distance)))
          else Int.max_value(),
        quote_feeds: quote_feeds.names,
        execution_feeds: execution_feeds.names,
      }

      _ = desk.execute_within_growth(:configure(settings, now))
      model.configure(settings)
    }
    :self_help(venue, is_on, distance) => {
      time = model.time_from(model.execution_feeds.slowest(), distance)
      notice = Notice { venue: venue.code, is_on, time }
      expect desk.execute_within_growth(:self_help(notice, now)) is :done
      model.notices.push(notice)
    }
    :restart => desk = reloaded(desk)
  }

  status = desk.status()
  expect status.waiting_executions == model.waiting.size
  expect status.quotes_complete == model.quote_feeds.slowest()
  expect status.executions_complete == model.execution_feeds.slowest()

  slowest = min(model.quote_feeds.slowest(), model.execution_feeds.slowest())
  for feed, mark in model.quote_feeds.marks {
    expect desk.monitor.is_slowest(:quotes, feed) == (mark == slowest)
  }

  for feed, mark in model.execution_feeds.marks {
    expect desk.monitor.is_slowest(:executions, feed) == (mark == slowest)
  }
}

// Moves every feed far past all that it has sent, which leaves only the evidence and the latest
// quotes.
fn complete_everything(edit desk: Desk, edit model: Model) {
  take_step(edit desk, edit model, :configure(none, :only_a, :only_a))
  reports: List<Report> = [:quotes_complete(now.micros()), :executions_complete(now.micros())]
  _ = desk.execute(:report("a", reports, now))
  for report in reports { _ = model.take_report("a", report) }

  books = Set.of(model.quotes.map(quoted => (quoted.symbol, quoted.venue)))
  expect desk.status().quotes == books.size
}

// Returns the alerts, and the lines of their evidence.
fn compare_with_model(tick: Tick, steps: [Step]) -> (List<Alert>, List<evidence.Line>) {
  var desk = Desk.new(), model = Model { tick: tick.micros }
  take_step(edit desk, edit model, :configure(Distance { ticks: 1 }, :both, :both))
  for step in steps {
    raised_before = desk.alerts.all.size
    take_step(edit desk, edit model, step)
    for alert in desk.alerts.raised_after(raised_before) { _ = check_evidence(desk, model, alert) }
  }

  for i, alert in desk.alerts.all { expect alert.stage == (model.stages.get(i) else :unassigned) }

  raised = desk.alerts.all.map(alert => {
    (alert.trade_through.execution, Int(alert.trade_through.best.price))
  })

  expected = model.alerts()
  expect raised.size == expected.size and expected.all(alert => raised.has(alert))

  complete_everything(edit desk, edit model)
  take_step(edit desk, edit model, :restart)
  (desk.alerts.all, desk.alerts.all.flat_map(alert => check_evidence(desk, model, alert)))
}

test "the alerts are those that hindsight gives, however the feeds interleave" (
  tick: Tick,
  steps: List<Step>,
) {
  finish: List<Line> = [:quotes_complete(Distance { ticks: 3 })]
  _ = compare_with_model(tick, steps + [:send(:a, finish), :send(:b, finish)])
}

// Generated lists are short, and seldom get as far as an alert that follows a sweep.
test "the same holds for long, busy runs" {
  var rng = random.new(each(0..20))
  (raised, lines) =
    compare_with_model(each(Tick.all), List.filled_by(1_375, _ => random_step(edit rng)))
  expect raised.size >= 10
  expect raised.count(alert => alert.stage is :closed(_, _)) >= 5
  expect raised.any(alert => alert.stage is :closed_by_supervisor(_, _, _))
  expect lines.any(line => line.flicker is not none)
  expect lines.any(line => line.self_help is not none)
}

fn random_step(edit rng: random.Rng) -> Step {
  analyst = Analyst.all[rng.below(3)]
  match rng.below(58) {
    0 | 1 => :restart
    2 => {
      cutoff = if rng.below(6) == 0 { none } else { some(random_distance(edit rng)) }
      :configure(cutoff, Feeds.all[rng.below(3)], Feeds.all[rng.below(3)])
    }
    3..=6 => :next(analyst)
    7..=12 => :close(analyst, rng.below(3) - 1, Verdict.all[rng.below(3)])
    13..=15 => {
      supervisor = Supervisor.all[rng.below(2)]
      :close_for(supervisor, analyst, rng.below(3) - 1, Verdict.all[rng.below(3)])
    }
    16..=20 => :self_help(Venue.all[rng.below(3)], rng.below(2) == 0, random_distance(edit rng))
    else => {
      size = 1 + rng.below(3)
      :send(Feed.all[rng.below(2)], List.filled_by(size, _ => random_line(edit rng)))
    }
  }
}

fn random_distance(edit rng: random.Rng) -> Distance {
  Distance { ticks: rng.below(6) - 2, nudge: [-1, 0, 0, 1][rng.below(4)] }
}

fn random_line(edit rng: random.Rng) -> Line {
  distance = random_distance(edit rng)
  symbol = Symbol.all[rng.below(2)]
  venue = Venue.all[rng.below(3)]
  match rng.below(19) {
    0 | 1 => :quotes_complete(distance)
    2 | 3 => :executions_complete(distance)
    4..=8 => {
      side = Side.all[rng.below(2)]
      :execution(distance, symbol, venue, side, rng.below(4) + 1, rng.below(4) == 0)
    }
    else =>
      :quote(distance, symbol, venue, SmallPrice.of(rng.below(5)), SmallPrice.of(rng.below(5)))
  }
}

test "a notice may be exactly a minute ahead, and no more" {
  var desk = Desk.new()
  notice = Notice { venue: "NYSE", is_on: true, time: now.micros() + 60_000_001 }
  expect desk.execute(:self_help(notice, now)) fails :future
  expect desk == Desk.new()
  expect desk.execute(:self_help(notice, now + 1us)) is :done
}
