// Parses the lines that clients send, which README.md describes. Each role has its own parser, so
// it can't make another role's requests.
import server/listener
import ./access { Role }
import ./alerts { Note, Search, Verdict }
import ./market { Code, Execution, ExecutionId, Price, Quote, Report, Side, Timestamp, VenueQuote }
import ./self_help { Notice }

const max_line_size = 4_096

// Why a line can't be taken as a request. The client gets `ERR` and the case's name, and its
// connection ends.
pub type BadRequest =
  | syntax  // It isn't a request that this client can make.
  | too_long

// Waits for the next line, and parses it.
pub fn read<T: Owned>(edit connection: listener.Connection, parse: fn(Str) -> T?) -> T {
  connection.mark_idle()  // A shutdown doesn't wait for a connection that is between requests.
  line = connection.read_line(max_line_size) catch :too_long { fail BadRequest.too_long }
  parse(line.utf8() else fail BadRequest.syntax) else fail BadRequest.syntax
}

// Takes the next line only if all of it has arrived and it's well formed. Anything else is left for
// `read`.
pub fn read_if_ready<T: Owned>(edit connection: listener.Connection, parse: fn(Str) -> T?) -> T? {
  end = try connection.buffered().first_items(max_line_size).find('\n')
  request = try parse(try connection.buffered()[..end].utf8())
  connection.skip(end + 1)
  request
}

pub data Login { role: Role, token: Text }

pub fn parse_login(line: Str) -> Login? {
  ["LOGIN", role, token] = line.words().list() else return none
  Login { role: try Role.from_name(role), token }
}

pub fn parse_quote_feed(line: Str) -> Report? {
  match line.words().list() {
    ["QUOTE", time, symbol, venue, bid, offer] => {
      quote = Quote {
        time: try parse_timestamp(time),
        bid: if bid == "-" { none } else { try parse_price(bid) },
        offer: if offer == "-" { none } else { try parse_price(offer) },
      }

      :quote(VenueQuote { symbol: try Code.of(symbol), venue: try Code.of(venue), quote })
    }
    ["COMPLETE", time] => :quotes_complete(try parse_timestamp(time))
    else => none
  }
}

pub fn parse_execution_feed(line: Str) -> Report? {
  words = line.words().list()
  match words {
    ["EXECUTION", time, symbol, venue, side, price, id, ..] => :execution(Execution {
      time: try parse_timestamp(time),
      symbol: try Code.of(symbol),
      venue: try Code.of(venue),
      side: try Side.from_name(side),
      price: try parse_price(price),
      id: try ExecutionId.of(id),
      is_sweep: match words[7..] {
        [] => false
        ["sweep"] => true
        else => return none
      },
    })
    ["COMPLETE", time] => :executions_complete(try parse_timestamp(time))
    else => none
  }
}

pub type AnalystRequest =
  | next(timeout: Duration)
  | show(id: Size)
  | evidence(id: Size)
  | close(Close)

pub fn parse_analyst(line: Str) -> AnalystRequest? {
  match line.words().list() {
    ["NEXT"] => :next(forever)
    ["NEXT", seconds] => :next(try parse_seconds(seconds))
    ["SHOW", id] => :show(try parse_id(id))
    ["EVIDENCE", id] => :evidence(try parse_id(id))
    else => :close(try parse_close(line))
  }
}

pub data Close { id: Size, verdict: Verdict, note: Note }

fn parse_close(line: Str) -> Close? {
  ["CLOSE", id, verdict, ..] = line.words().list() else return none
  Close {
    id: try parse_id(id),
    verdict: try Verdict.from_name(verdict),
    note: try Note.of(after_words(line, 3)),
  }
}

// Returns the rest of the line as it was spaced.
fn after_words(line: Str, count: Int) -> Str {
  var rest = line.trim()
  for word in line.words().list().first_items(count) { rest = rest.trim_prefix(word).trim_start() }

  rest
}

pub type SupervisorRequest =
  | status
  | show(id: Size)
  | evidence(id: Size)
  | open(Search)
  | self_help(Notice)
  | close(Close)

pub fn parse_supervisor(line: Str) -> SupervisorRequest? {
  match line.words().list() {
    ["STATUS"] => :status
    ["SHOW", id] => :show(try parse_id(id))
    ["EVIDENCE", id] => :evidence(try parse_id(id))
    ["OPEN", venue, age] => :open(try parse_search(venue, age, 0))
    ["OPEN", venue, age, after] => :open(try parse_search(venue, age, try parse_id(after)))
    ["SELFHELP", venue, state, time] => :self_help(Notice {
      venue: try Code.of(venue),
      is_on: match state {
        "on" => true
        "off" => false
        else => return none
      },
      time: try parse_timestamp(time),
    })
    else => :close(try parse_close(line))
  }
}

fn parse_search(venue: Str, age: Str, after: Size) -> Search? {
  Search {
    venue: if venue == "*" { none } else { try Code.of(venue) },
    min_age: try parse_seconds(age),
    after,
  }
}

fn parse_timestamp(word: Str) -> Timestamp? { Timestamp.of(try word.parse_digits(10)) }

fn parse_price(word: Str) -> Price? { Price.of(try word.parse_digits(10)) }

fn parse_id(word: Str) -> Size? { Size.of(try word.parse_digits(10)) }

fn parse_seconds(word: Str) -> Duration? { Duration.from_seconds(try word.parse_digits(10)) }
