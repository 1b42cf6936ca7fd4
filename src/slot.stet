// A quote's prices in eight bytes, along with whether it's cited. Memory is mostly quotes, so their
// size decides how long an outage the server can ride out.
import ./market { Price, Quote, Timestamp }

const max_price = (1 << 31) - 1

// An empty side is 0. The lowest bit of `marked_offer` says whether the quote is cited.
pub type Slot { bid: u32, marked_offer: u32 }

pub fn fits(quote: Quote) -> Bool {
  (quote.bid else 0) <= max_price and (quote.offer else 0) <= max_price
}

// If the prices don't fit, it has only the mark.
pub fn Slot.new(quote: Quote, is_cited: Bool) -> Slot {
  claim result.is_cited() == is_cited
  claim if fits(quote) { result.quoted_at(quote.time) == quote }

  (bid, offer) = if fits(quote) { (quote.bid else 0, quote.offer else 0) } else { (0, 0) }
  Slot { bid: u32(bid), marked_offer: u32(offer * 2 + Int(is_cited)) }
}

pub fn Slot.quoted_at(self, time: Timestamp) -> Quote {
  Quote { time, bid: Price.of(Int(@bid)), offer: Price.of(Int(@marked_offer) / 2) }
}

// A quote that's cited is some alert's evidence, and is kept for good.
pub fn Slot.is_cited(self) -> Bool { @marked_offer % 2 == 1 }

pub fn Slot.cite(edit self) {
  claim @is_cited()
  claim every time: Timestamp { @quoted_at(time) == (old self).quoted_at(time) }

  if not @is_cited() { @marked_offer += 1 }
}
