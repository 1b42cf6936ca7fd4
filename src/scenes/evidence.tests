// What `EVIDENCE` shows, and to whom.
import server/scenarios
import ./harness {
  Stop, alert_id, expect_ok, field, joined, restart, restart_with_cutoff, send, status,
  with_one_second_cutoff,
}

// Raises alert 1, which has a line in each state. Returns its evidence.
fn raise_with_every_state() -> Text {
  expect_ok("oms", ["EXECUTION 5000000 ACME IEX buy 10002 e1"])
  expect_ok("sip", [
    "QUOTE 5000001 ACME NYSE 9999 10005",
    "QUOTE 5000001 ACME EDGX 9999 10000",
    "QUOTE 4500000 ACME NYSE 9999 10001",
    "QUOTE 4600000 ACME IEX - 10000",
    "QUOTE 1000000 ACME BATS 9990 9995",
    "QUOTE 4000000 ACME ARCA 9998 10002",
    "QUOTE 4700000 BETA MEMX 500 501",
    "COMPLETE 6000000",
  ])
  joined([
    "OK 4 cutoff=1000000 exceptions=none",
    "MARKET venue=ARCA time=4000000 bid=9998 offer=10002 state=clear",
    "MARKET venue=BATS time=1000000 bid=9990 offer=9995 state=stale",
    "MARKET venue=IEX time=4600000 bid=- offer=10000 state=own",
    "MARKET venue=NYSE time=4500000 bid=9999 offer=10001 state=through",
  ])
}

test "a supervisor sees any alert's evidence, and an analyst that of their own" with scenarios {
  with_one_second_cutoff(() => {
    expected = raise_with_every_state()
    expect send("sue", "EVIDENCE 1\n") == expected
    expect send("sue", "EVIDENCE 0\n") == "ERR unknown\n"
    for request in ["EVIDENCE 1\n", "SHOW 1\n"] { expect send("ann", request) == "ERR not_yours\n" }
    expect send("ann", "EVIDENCE 2\n") == "ERR unknown\n"

    expect alert_id(send("ann", "NEXT\n")) == 1
    expect send("ann", "EVIDENCE 1\n") == expected
    expect send("bob", "EVIDENCE 1\n") == "ERR not_yours\n"

    expect send("sue", "CLOSE 1 violation No exception applies.\n") == "OK\n"
    expect send("ann", "EVIDENCE 1\n") == expected
    shown = send("ann", "SHOW 1\n")
    expect shown == send("sue", "SHOW 1\n") and field(shown, "supervisor") == "sue"
  })
}

test "evidence outlasts later quotes, a crash and a new cutoff" with scenarios {
  with_one_second_cutoff(() => {
    expected = raise_with_every_state()
    expect_ok("sip", ["QUOTE 7000000 ACME BATS 9000 9001", "COMPLETE 60000000"])
    expect_ok("oms", ["COMPLETE 60000000"])
    expect status("quotes") == 6

    restart_with_cutoff(each(Stop.all), 5)
    expect send("sue", "EVIDENCE 1\n") == expected
    restart(:sigterm)
    expect send("sue", "EVIDENCE 1\n") == expected
  })
}

test "a quote that stood a second before the execution is kept for its flicker" with scenarios {
  with_one_second_cutoff(() => {
    expect_ok("sip", [
      "QUOTE 1000000 ACME NYSE 9999 10002",
      "QUOTE 4500000 ACME NYSE 9999 10001",
      "COMPLETE 5400000",
    ])
    expect_ok("oms", ["COMPLETE 5400000"])
    restart(each(Stop.all))
    expect_ok("oms", [
      "EXECUTION 5499999 ACME IEX buy 10002 e1",
      "EXECUTION 5500000 ACME IEX buy 10002 e2",
    ])

    // The second mark leaves only the evidence.
    for mark in [6_000_000, 60_000_000] {
      for feed in ["sip", "oms"] { expect_ok(feed, ["COMPLETE {mark}"]) }
      line = "MARKET venue=NYSE time=4500000 bid=9999 offer=10001 state=through"
      expect send("sue", "EVIDENCE 1\n") == joined([
        "OK 1 cutoff=1000000 exceptions=flicker",
        "{line} flicker_time=1000000 flicker_price=10002",
      ])
      expect send("sue", "EVIDENCE 2\n") == joined(["OK 1 cutoff=1000000 exceptions=none", line])
    }
  })
}

test "a sell's flicker is the latest low bid that wasn't replaced" with scenarios {
  with_one_second_cutoff(() => {
    expect_ok("sip", [
      "QUOTE 4100000 ACME NYSE 9997 10005",
      "QUOTE 4200000 ACME NYSE 9998 10005",
      "QUOTE 4300000 ACME NYSE 10000 10005",
      "QUOTE 4100000 ACME ARCA - 10005",
      "QUOTE 4400000 ACME ARCA 9990 10005",
      "QUOTE 4400000 ACME ARCA 9999 10005",
      "COMPLETE 6000000",
    ])
    expect_ok("oms", ["EXECUTION 5000000 ACME IEX sell 9998 e1"])
    expect send("sue", "EVIDENCE 1\n") == joined([
      "OK 2 cutoff=1000000 exceptions=none",
      "MARKET venue=ARCA time=4400000 bid=9999 offer=10005 state=through",
      "MARKET venue=NYSE time=4300000 bid=10000 offer=10005 state=through flicker_time=4200000 flicker_price=9998",
    ])
  })
}

test "an alert with exceptions is raised and reviewed like any other" with scenarios {
  with_one_second_cutoff(() => {
    expect_ok("sip", [
      "QUOTE 4500000 ACME NYSE 9999 10001",
      "QUOTE 4600000 ACME IEX 10001 10003",
      "QUOTE 4800000 ACME IEX 10002 10003",
      "COMPLETE 6000000",
    ])
    e2 = "EXECUTION 4900000 ACME IEX buy 10003 e2"
    expect_ok("oms", ["EXECUTION 4700000 ACME IEX buy 10003 e1", "{e2} sweep"])
    expect field(send("sue", "EVIDENCE 1\n"), "exceptions") == "none"
    expect field(send("sue", "EVIDENCE 2\n"), "exceptions") == "sweep,crossed"

    expect send("oms", "{e2} sweep\n{e2}\n") == "OK\nERR conflict\n"
    expect_ok("oms", ["EXECUTION 4900000 ACME IEX buy 10001 e3 sweep"])
    expect send("oms", "EXECUTION 4900000 ACME IEX buy 10001 e4 iso\n") == "ERR syntax\n"
    expect status("alerts") == 2
    expect alert_id(send("ann", "NEXT\n")) == 1
    expect send("bob", "NEXT\n").starts_with(
      "ALERT 2 execution=e2 time=4900000 symbol=ACME venue=IEX side=buy price=10003 best_venue=NYSE "
    )
    expect send("bob", "CLOSE 2 violation It wasn't a sweep.\n") == "OK\n"
  })
}

test "prices of any size are judged, and kept as evidence through restarts" with scenarios {
  with_one_second_cutoff(() => {
    expect_ok("sip", [
      "QUOTE 1000 ACME NYSE 2147483647 9223372036854775807",
      "QUOTE 2000 ACME NYSE 2147483646 2147483647",
      "QUOTE 3000 ACME NYSE 1 2147483648",
      "COMPLETE 60000000",
    ])
    expect_ok("oms", [
      "EXECUTION 2500 ACME IEX buy 2147483648 e1",
      "EXECUTION 3000 ACME IEX buy 2147483648 e2",
      "COMPLETE 60000000",
    ])
    expect status("alerts") == 1

    expected = joined([
      "OK 1 cutoff=1000000 exceptions=flicker",
      "MARKET venue=NYSE time=2000 bid=2147483646 offer=2147483647 state=through "
        + "flicker_time=1000 flicker_price=9223372036854775807",
    ])
    expect send("sue", "EVIDENCE 1\n") == expected
    for stop in [Stop.kill, :sigterm] {
      restart(stop)
      expect send("sue", "EVIDENCE 1\n") == expected
    }
  })
}
