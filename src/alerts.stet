// Every alert that has been raised, and its review. Alerts are assigned in the order that they were
// raised, and an analyst holds one at a time.
import ./footprint { Footprint }
import ./market { Code }
import ./refusal { Refusal }
import ./sizes
import ./trade_through { TradeThrough }

pub type Verdict = violation | exempt | bad_data

// It's shown on one line to other people, so it can't hold control characters.
pub type Note = Text where not it.is_blank() and not it.chars.any(c => c.is_unsafe_to_print())

pub data Disposition { verdict: Verdict, note: Note, recorded_at: Moment }

// Saved alerts had `closed` before a supervisor could close one, so that has a case of its own.
// `Closing.stage` and `Alert.closing` convert to and from the two.
pub type Stage =
  | unassigned
  | assigned(analyst: Text)
  | closed(analyst: Text, disposition: Disposition)
  // This disposition is behind a pointer, so that the second name doesn't make every alert larger.
  | closed_by_supervisor(analyst: Text, supervisor: Text, disposition: Frozen<Disposition>)

fn Stage.is_open(self) -> Bool { self is :unassigned | :assigned(_) }

fn Stage.analyst(self) -> Text? {
  match self {
    :unassigned => none
    :assigned(name) | :closed(name, _) | :closed_by_supervisor(name, _, _) => name
  }
}

// Who is making a request. One name may be listed in both roles.
pub type Person = analyst(name: Text) | supervisor(name: Text)

pub data Alert {
  id: Int,  // They count up from 1.
  trade_through: TradeThrough,
  raised_at: Moment,
  stage: Stage = :unassigned,
}

// Who closes which alert, and with what.
pub data Closing { closer: Person, id: Size, disposition: Disposition }

// The stage that this leaves an alert in, if `analyst` held it.
fn Closing.stage(self, analyst: Str) -> Stage {
  match @closer {
    :analyst(_) => :closed(analyst, @disposition)
    :supervisor(name) => :closed_by_supervisor(analyst, name, Frozen.of(@disposition))
  }
}

// Returns none if it's still open.
fn Alert.closing(self) -> Closing? {
  match @stage {
    :unassigned | :assigned(_) => none
    :closed(name, disposition) => Closing { closer: :analyst(name), id: @id, disposition }
    :closed_by_supervisor(_, name, frozen) => Closing {
      closer: :supervisor(name),
      id: @id,
      disposition: frozen.value,
    }
  }
}

// What it holds outside the list of alerts, in bytes.
spec fn Alert.heap_size(self) -> Int { names_size(@trade_through) + @stage.heap_size() }

fn names_size(found: TradeThrough) -> Int {
  sizes.of_text(found.execution.symbol)
    + sizes.of_text(found.execution.venue)
    + sizes.of_text(found.execution.id)
    + sizes.of_text(found.best.venue)
}

// An analyst's name isn't counted until the alert is closed, since `assign` is never refused.
fn Stage.heap_size(self) -> Int {
  match self {
    :unassigned | :assigned(_) => 0
    :closed(analyst, disposition) => sizes.of_text(analyst) + sizes.of_text(disposition.note)
    :closed_by_supervisor(analyst, supervisor, disposition) => sizes.of_text(analyst)
      + sizes.of_text(supervisor)
      + sizes.of_text(disposition.note)
      + sizes.frozen_disposition
  }
}

pub type Alerts {
  pub readonly all: List<Alert> = [],
  assigned_count: Size = 0,
  held: Map<Text, Size> = Map(),  // for each analyst who has an open alert, its position in `all`
  heap_size: i128 = 0,            // It's this wide so that restoring is proved never to overflow.
}
  claim @heap_size == @all.sum(alert => alert.heap_size())
  claim @assigned_count <= @all.size
  claim every i, alert in @all {
    alert.id == i + 1 and (alert.stage is :unassigned) == (i >= @assigned_count)
  }
  claim every analyst, i in @held { i < @all.size and @all[i].stage == :assigned(analyst) }
  claim every i, alert in @all {
    if alert.stage is :assigned(analyst) { @held.get(analyst) == i }
  }

  // The alert that an analyst holds is the last that they were given, which `restore` relies on.
  claim every i, alert in @all {
    if alert.stage is :closed(analyst, _) | :closed_by_supervisor(analyst, _, _)
        and @held.get(analyst) is some(open) {
      i < open
    }
  }

  // No alert is lost or altered, given to a second analyst, or given a second disposition.
  claim every method { keeps_alerts(old self, self) }

pub spec fn keeps_alerts(before: Alerts, after: Alerts) -> Bool {
  after.all.size >= before.all.size
    and every i, alert in before.all { may_become(alert, after.all[i]) }
}

spec fn may_become(before: Alert, after: Alert) -> Bool {
  after.trade_through == before.trade_through
    and after.raised_at == before.raised_at
    and match before.stage {
      :unassigned => after.stage is :unassigned | :assigned(_)
      :assigned(analyst) => {
        after.stage is :assigned(name) | :closed(name, _) | :closed_by_supervisor(name, _, _)
          and name == analyst
      }
      :closed(_, _) | :closed_by_supervisor(_, _, _) => after.stage == before.stage
    }
}

spec fn changes_only(position: Int, before: [Alert], after: [Alert]) -> Bool {
  after.size == before.size and every i, alert in before { i == position or after[i] == alert }
}

pub fn Alerts.new() -> Alerts { Alerts {} }

fn Alerts.get(self, id: Size) -> Alert? { @all.get(id - 1) }

// A supervisor may see any alert, and an analyst any that was given to them, open or closed.
pub fn Alerts.show(self, reader: Person, id: Size) -> Alert {
  claim succeeds
    == (1 <= id <= @all.size
      and if reader is :analyst(name) {
        @all[id - 1].stage is :assigned(holder)
            | :closed(holder, _)
            | :closed_by_supervisor(holder, _, _)
          and holder == name
      })

  claim if succeeds { result == @all[id - 1] }

  alert = @get(id) else fail Refusal.unknown
  if reader is :analyst(name) and alert.stage.analyst() != name { fail Refusal.not_yours }
  alert
}

// How many alerts have ever been raised, how many of those have been given to an analyst, and who
// holds one now.
pub data Tally { raised: Size, assigned: Size, holders: List<Text> }

// Counts each raising, assignment and closing, so of two tallies the later has more.
pub fn Tally.events(self) -> Int {
  closed = @assigned - @holders.size
  @raised + @assigned + closed
}

pub fn Alerts.tally(self) -> Tally {
  Tally { raised: @all.size, assigned: @assigned_count, holders: @held.keys() }
}

pub fn Alerts.raised_after(self, id: Size) -> [Alert] { @all[min(id, @all.size)..] }

pub fn Alerts.raise(edit self, trade_through: TradeThrough, now: Moment) {
  claim @all.size == (old @all).size + 1 and (old @all).is_prefix_of(@all)
  claim @all.last() == Alert { id: @all.size, trade_through, raised_at: now, stage: :unassigned }

  proof sum_bounds(@all, alert => alert.heap_size(), 0, Int.max_value())
  make_room(edit @all)
  @all.push(Alert { id: @all.size + 1, trade_through, raised_at: now })
  @heap_size += names_size(trade_through)
}

// A list is in memory twice while it grows. So this one grows by an eighth at most, instead of
// doubling, which `sizes.alert_in_grown_list` relies on.
fn make_room(edit all: List<Alert>) {
  step = 1 << max(all.size.bit_width() - 4, 0)
  all.reserve_exact(step - all.size % step)
}

pub fn Alerts.held_by(self, analyst: Str) -> Alert? {
  claim result == @all.first_where(alert => alert.is_held_by(analyst))

  @all[try @held.get(analyst)]
}

spec fn Alert.is_held_by(self, analyst: Str) -> Bool {
  @stage is :assigned(holder) and holder == analyst
}

// Returns the alert that the analyst holds, so that a lost reply loses nothing. If they hold none,
// it gives them the oldest that nobody has.
pub fn Alerts.assign(edit self, analyst: Str) -> Alert? {
  claim if result is some(alert) {
    @all.get(alert.id - 1) == alert and alert.stage is :assigned(holder) and holder == analyst
  }

  claim if result is none {
    every alert in @all { alert.stage is not :unassigned }
  }

  // An analyst who holds an alert gets it again. Any other gets the oldest unassigned one.
  claim every alert in old @all {
    if alert.is_held_by(analyst) { result == alert and @all == old @all }
  }

  claim if not (old @all).any(alert => alert.is_held_by(analyst)) {
    match (old @all).find_where(alert => alert.stage is :unassigned) {
      some(oldest) => result == @all[oldest] and changes_only(oldest, old @all, @all)
      none => result is none and @all == old @all
    }
  }

  if not @held.has(analyst) and @assigned_count < @all.size {
    @all[@assigned_count].stage = :assigned(analyst)
    @held[analyst] = @assigned_count
    @assigned_count += 1
  }

  @held_by(analyst)
}

// An analyst may close their own alert, and a supervisor any analyst's. Returns the analyst's name.
pub fn Alerts.close(edit self, closing: Closing) -> Text {
  claim succeeds
    == ((old @all).get(closing.id - 1)?.stage is some(:assigned(holder))
      and (if closing.closer is :analyst(name) { name == holder }))
  claim if succeeds {
    (old @all)[closing.id - 1].stage == :assigned(result)
      and changes_only(closing.id - 1, old @all, @all)
      and match closing.closer {
        :analyst(name) => @all[closing.id - 1].stage == :closed(name, closing.disposition)
        :supervisor(name) => @all[closing.id - 1].stage
          == :closed_by_supervisor(result, name, Frozen.of(closing.disposition))
      }
  }

  claim if fails { identical(self, old self) }

  stage = @get(closing.id)?.stage else fail Refusal.unknown
  analyst = stage.analyst() else fail Refusal.not_yours
  if closing.closer is :analyst(name) and name != analyst { fail Refusal.not_yours }
  if not stage.is_open() { fail Refusal.closed }

  proof sum_bounds(@all, alert => alert.heap_size(), 0, Int.max_value())
  @all[closing.id - 1].stage = closing.stage(analyst)
  @heap_size += @all[closing.id - 1].stage.heap_size()
  @held.swap_remove(analyst)
  analyst
}

pub fn Alerts.footprint(self) -> Footprint {
  reserved = @all.size * sizes.alert_in_grown_list
  Footprint { kept: @all.size * sizes.alert + Int(@heap_size) + reserved, reserved }
}

// The most that `close` can add. Room for raising an alert is counted with its execution.
pub fn Alerts.closing_growth(self, closing: Closing) -> Footprint {
  analyst = @get(closing.id)?.stage.analyst() else return Footprint {}
  Footprint { kept: closing.stage(analyst).heap_size() }
}

// `venue` is where the execution took place, or none for any. Only ids above `after` match.
pub data Search { venue: Code?, min_age: Duration, after: Size }

// Returns the first `limit` matching alerts that have no disposition, in the order of their ids.
pub fn Alerts.find_open(self, search: Search, now: Moment, limit: Size) -> List<Alert> {
  claim result == @all.filter(alert => search.asks_for(alert, now)).first_items(limit)

  var found = List<Alert>()
  for alert in @raised_after(search.after) {
    if found.size == limit { break }
    if alert.stage.is_open() and search.matches(alert, now) { found.push(alert) }
  }

  found
}

pub spec fn Search.asks_for(self, alert: Alert, now: Moment) -> Bool {
  alert.id > @after
    and alert.stage is :unassigned | :assigned(_)
    and (if @venue is some(venue) { alert.trade_through.execution.venue == venue })
    and (@min_age <= 0s or now - alert.raised_at >= @min_age)
}

fn Search.matches(self, alert: Alert, now: Moment) -> Bool {
  age = max(now - alert.raised_at, 0s)  // Setting the clock back mustn't hide an alert.
  age >= @min_age and (@venue is none or @venue == alert.trade_through.execution.venue)
}

// Brings back a saved alert by repeating its history, so the rules above cover this too. Alerts
// have to be restored in order.
pub fn restore(edit alerts: Alerts, saved: Alert) {
  alerts.raise(saved.trade_through, saved.raised_at)
  _ = alerts.assign(saved.stage.analyst() else return)
  _ = alerts.close(saved.closing() else return) catch _ {
    panic("an analyst holds the alert that they were just given")
  }
}

// Restoring a snapshot's alerts gives back each one as it was saved, with its analyst, its
// disposition and who recorded that. Nothing calls this: it's here to be proved.
pub fn survives_restore(saved: Alerts) -> Bool {
  claim result
  claim never panics

  var restored = Alerts.new()
  for i, alert in saved.all {
    invariant restored.all == saved.all[..i]

    restore(edit restored, alert)
  }

  restored == saved
}
