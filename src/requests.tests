test "a quote may leave a side empty" {
  quote = Quote { time: 7, bid: none, offer: 101 }
  expect parse_quote_feed("QUOTE 7 BRK.B NYSE - 101")
    == :quote(VenueQuote { symbol: "BRK.B", venue: "NYSE", quote })
}

test "a malformed quote is refused" {
  line = each(
    "",
    "QUOTE 7 ACME NYSE 100",
    "QUOTE 7 ACME NYSE 100 101 102",
    "QUOTE -7 ACME NYSE 100 101",
    "QUOTE 99999999999999999999 ACME NYSE 100 101",
    "QUOTE 7 ACME nyse 100 101",
    "QUOTE 7 ACME NYSE 100 0",
    "QUOTE 7 ACME NYSE 1.5 101",
  )
  expect parse_quote_feed(line) is none
}

test "a malformed execution is refused" {
  line = each(
    "EXECUTION 7 ACME NYSE buy 100",
    "EXECUTION 7 ACME NYSE short 100 e1",
    "EXECUTION 7 ACME NYSE buy - e1",
    "EXECUTION 7 ACME NYSE buy 100 é1",
    "EXECUTION 7 ACME NYSE buy 100 e1 iso",
    "EXECUTION 7 ACME NYSE buy 100 e1 SWEEP",
    "EXECUTION 7 ACME NYSE buy 100 e1 sweep sweep",
  )
  expect parse_execution_feed(line) is none
}

test "only a word after the id marks a sweep" {
  (ending, id, is_sweep) =
    each(("e1 sweep", "e1", true), ("sweep", "sweep", false), ("sweep sweep", "sweep", true))
  expect parse_execution_feed("EXECUTION 7 ACME NYSE buy 100 {ending}") is some(:execution(parsed))
    and parsed.id == id
    and parsed.is_sweep == is_sweep
}

test "a note is the rest of its line" {
  line = " CLOSE  7 exempt exempt:  ISO, per Zoë "
  request = Close { id: 7, verdict: :exempt, note: "exempt:  ISO, per Zoë" }
  expect parse_analyst(line) == :close(request) and parse_supervisor(line) == :close(request)
}

test "a disposition needs a verdict and a printable note" {
  line = each("CLOSE 7 exempt", "CLOSE 7 exempt  ", "CLOSE 7 fine why", "CLOSE 7 exempt a\rOK")
  expect parse_analyst(line) is none and parse_supervisor(line) is none
}

test "a notice turns self-help on or off" {
  (state, is_on) = each(("on", true), ("off", false))
  expect parse_supervisor("SELFHELP NYSE {state} 7")
    == :self_help(Notice { venue: "NYSE", is_on, time: 7 })
}

test "a malformed notice is refused" {
  line = each(
    "SELFHELP nyse on 7",
    "SELFHELP NYSE ON 7",
    "SELFHELP NYSE on -7",
    "SELFHELP NYSE on 99999999999999999999",
    "SELFHELP NYSE on 7 ACME",
  )
  expect parse_supervisor(line) is none
}
