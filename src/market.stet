// What the feeds report.

// Microseconds since the start of 1970, in UTC.
pub type Timestamp = Int where 0 <= it <= 1 << 59

// A price in ticks. Some feeds write 0 for an empty side, which mustn't pass for an offer.
pub type Price = Int where it >= 1

// A venue or a symbol. Lower case is refused, so that two feeds can't spell one name differently.
pub type Code = Text where 1 <= it.size <= 32 and it.bytes.all(byte => is_code_byte(byte))

fn is_code_byte(byte: u8) -> Bool { byte is 'A'..='Z' | '0'..='9' | '.' | '-' | '/' | '_' }

// A venue's prices for one symbol, from `time` until its next quote. Either side may be empty.
pub data Quote { time: Timestamp, bid: Price?, offer: Price? }

pub data VenueQuote { symbol: Code, venue: Code, quote: Quote }

pub type Side = buy | sell

// The venue's name for an execution.
pub type ExecutionId = Text where 1 <= it.size <= 64 and it.bytes.all(byte => byte is '!'..='~')

pub data Execution {
  time: Timestamp,
  symbol: Code,
  venue: Code,
  side: Side,
  price: Price,
  id: ExecutionId,
  is_sweep: Bool = false,
}

// Whether it has an offer at or above the buy's price, or a bid at or below the sell's.
pub fn Quote.allows(self, execution: Execution) -> Bool {
  match execution.side {
    :buy => @offer is some(offer) and offer >= execution.price
    :sell => @bid is some(bid) and bid <= execution.price
  }
}

// How far back an execution at `time` looks for a flickering quote.
pub fn second_before(time: Timestamp) -> Timestamp { max(time - 1_000_000, 0) }

pub type FeedKind = quotes | executions

// One line of a feed.
pub type Report =
  | quote(VenueQuote)
  | quotes_complete(before: Timestamp)
  | execution(Execution)
  | executions_complete(before: Timestamp)

pub fn Report.time(self) -> Timestamp {
  match self {
    :quote(quoted) => quoted.quote.time
    :quotes_complete(before) | :executions_complete(before) => before
    :execution(execution) => execution.time
  }
}
