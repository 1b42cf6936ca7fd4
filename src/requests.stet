// Parses the lines that clients send. README.md describes them.
import ./market { Code, Price, Quote, Timestamp, VenueQuote }

pub const max_line_size = 4_096

pub type Request = quote(VenueQuote) | status

pub fn parse(line: [u8]) -> Request? {
  match (try line.utf8()).words().list() {
    ["QUOTE", time, symbol, venue, bid, offer] => {
      quote = Quote {
        time: try parse_timestamp(time),
        bid: if bid == "-" { none } else { try parse_price(bid) },
        offer: if offer == "-" { none } else { try parse_price(offer) },
      }

      :quote(VenueQuote { symbol: try Code.of(symbol), venue: try Code.of(venue), quote })
    }
    ["STATUS"] => :status
    else => none
  }
}

fn parse_timestamp(word: Str) -> Timestamp? { Timestamp.of(try word.parse_digits(10)) }

fn parse_price(word: Str) -> Price? { Price.of(try word.parse_digits(10)) }
