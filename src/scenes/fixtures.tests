// The feeds and alerts that tests in several files start from.
import ./harness {
  alert_id, expect_ok, joined, listing, restart, send, sign_in, with_one_second_cutoff,
}

// ## With the usual cutoff

// Restarts the server with a second feed of each kind.
pub fn add_feeds() {
  restart(:sigterm, [
    listing("QUOTE_FEEDS", ["sip", "bats"]),
    listing("EXECUTION_FEEDS", ["oms", "algo"]),
  ])
  sign_in("bats", "quotes")
  sign_in("algo", "executions")
}

pub fn complete_quotes() {
  expect send("sip", "QUOTE 10 ACME NYSE 99 101\nCOMPLETE 100\n") == "OK\nOK\n"
}

// After `complete_quotes`, each of these raises an alert at once.
pub fn trade_through_line(id: Str, venue: Str = "IEX") -> Text {
  "EXECUTION 50 ACME {venue} buy 102 {id}\n"
}

pub fn raise_alerts(count: Int) {
  complete_quotes()
  for i in 1..=count { expect send("oms", trade_through_line("e{i}")) == "OK\n" }
}

// ## With a cutoff of one second

// There are three alerts, and ann holds the first. A second supervisor, sam, has signed in.
pub fn with_held_alert(scenario: fn()) {
  with_one_second_cutoff(() => {
    sign_in("sam", "supervisor")
    expect send("sip", "QUOTE 1000 ACME NYSE 9999 10001\nCOMPLETE 2000\n") == "OK\nOK\n"
    for i, time in [1_500, 1_600, 1_700] {
      expect send("oms", "EXECUTION {time} ACME IEX buy 10002 e{i + 1}\n") == "OK\n"
    }

    expect alert_id(send("ann", "NEXT\n")) == 1
    scenario()
  })
}

pub const nyse_through = "MARKET venue=NYSE time=4500000 bid=9999 offer=10001 state=through"

// Raises an alert at each of the times, whose only line is `nyse_through`.
pub fn trade_through_nyse(times: [Int]) {
  expect_ok("sip", ["QUOTE 4500000 ACME NYSE 9999 10001", "COMPLETE 6000000"])
  for i, time in times {
    expect_ok("oms", ["EXECUTION {time} ACME IEX buy 10002 e{i + 1}"])
  }
}

pub fn expect_self_help(id: Int, since: Int?) {
  expect send("sue", "EVIDENCE {id}\n") == joined(match since {
    some(time) => ["OK 1 cutoff=1000000 exceptions=self_help", "{nyse_through} self_help={time}"]
    none => ["OK 1 cutoff=1000000 exceptions=none", nyse_through]
  })
}
