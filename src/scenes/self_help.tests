// Self-help notices, and the alerts that show them.
import server/scenarios { checkpoint, wait }
import ./fixtures { expect_self_help, nyse_through, trade_through_nyse }
import ./harness {
  Stop, alert_id, expect_ok, field, joined, request_once, restart, send, sign_in, status,
  with_one_second_cutoff, with_server,
}

test "self-help begins at its notice's time" with scenarios {
  with_one_second_cutoff(() => {
    expect_ok("sue", ["SELFHELP NYSE on 4600000"])
    trade_through_nyse([4_599_999, 4_600_000])
    expect_self_help(1, none)
    expect_self_help(2, 4_600_000)
  })
}

test "self-help ends when it's lifted, even if that notice is entered first" with scenarios {
  with_one_second_cutoff(() => {
    expect_ok("sue", [
      "SELFHELP NYSE off 4800000",
      "SELFHELP NYSE on 4600000",
      "SELFHELP NYSE on 4600000",
    ])
    trade_through_nyse([4_799_999, 4_800_000])
    expect_self_help(1, 4_600_000)
    expect_self_help(2, none)
  })
}

test "only a through line shows self-help, and the exception needs all of them to" with scenarios {
  with_one_second_cutoff(() => {
    expect_ok("sue", [
      "SELFHELP NYSE on 4600000",
      "SELFHELP NYSE off 4600000",
      "SELFHELP ARCA on 2000",
      "SELFHELP ARCA on 1000",
      "SELFHELP BATS on 1000",
    ])
    expect_ok("sip", [
      "QUOTE 4500000 ACME NYSE 9999 10001",
      "QUOTE 4500000 ACME ARCA 9999 10000",
      "QUOTE 4500000 ACME BATS 9999 10002",
      "COMPLETE 6000000",
    ])
    expect_ok("oms", ["EXECUTION 5000000 ACME IEX buy 10002 e1"])
    expect field(send("sue", "SHOW 1\n"), "best_venue") == "ARCA"
    expect send("sue", "EVIDENCE 1\n") == joined([
      "OK 3 cutoff=1000000 exceptions=none",
      "MARKET venue=ARCA time=4500000 bid=9999 offer=10000 state=through self_help=2000",
      "MARKET venue=BATS time=4500000 bid=9999 offer=10002 state=clear",
      nyse_through,
    ])
  })
}

test "self-help comes last in a line and in the exceptions, and the review goes on" with scenarios {
  with_one_second_cutoff(() => {
    expect_ok("sue", ["SELFHELP NYSE on 1000"])
    expect_ok("sip", [
      "QUOTE 4100000 ACME NYSE 9999 10003",
      "QUOTE 4500000 ACME NYSE 9999 10001",
      "QUOTE 4800000 ACME IEX 10002 10003",
      "COMPLETE 6000000",
    ])
    expect_ok("oms", ["EXECUTION 4900000 ACME IEX buy 10003 e1 sweep"])
    expect alert_id(send("ann", "NEXT\n")) == 1
    expect send("ann", "EVIDENCE 1\n") == joined([
      "OK 2 cutoff=1000000 exceptions=sweep,crossed,flicker,self_help",
      "MARKET venue=IEX time=4800000 bid=10002 offer=10003 state=own",
      "{nyse_through} flicker_time=4100000 flicker_price=10003 self_help=1000",
    ])
    expect_ok("ann", ["CLOSE 1 violation The notice was a mistake."])
  })
}

test "a notice from before the feeds' marks is taken, and outlasts restarts" with scenarios {
  with_one_second_cutoff(() => {
    for feed in ["sip", "oms"] { expect_ok(feed, ["COMPLETE 4000000"]) }
    expect_ok("sue", ["SELFHELP NYSE on 1000000"])
    restart(each(:kill, :power_loss))
    restart(:sigterm)
    expect_ok("sip", ["QUOTE 4500000 BETA NYSE 501 503", "COMPLETE 6000000"])
    expect_ok("oms", ["EXECUTION 5000000 BETA IEX sell 500 e1"])
    expect send("sue", "EVIDENCE 1\n") == joined([
      "OK 1 cutoff=1000000 exceptions=self_help",
      "MARKET venue=NYSE time=4500000 bid=501 offer=503 state=through self_help=1000000",
    ])
  })
}

test "a refused notice records nothing" with scenarios {
  with_one_second_cutoff(() => {
    expect send("ann", "SELFHELP NYSE on 1000\n") == "ERR syntax\n"
    for line in ["SELFHELP * on 1000", "SELFHELP NYSE yes 1000", "SELFHELP NYSE on"] {
      expect request_once("sue", "supervisor", line) == "ERR syntax"
    }

    in_an_hour = checkpoint().at * 1_000 + 3_600_000_000
    expect send("sue", "SELFHELP NYSE on {in_an_hour}\n") == "ERR future\n"
    expect status("alerts") == 0
    trade_through_nyse([4_599_999, 4_600_000])
    for id in 1..=2 { expect_self_help(id, none) }

    // It has no effect when its time comes, either.
    wait(2h, jumps: 10)
    restart(each(Stop.all))
    expect_ok("sip", ["QUOTE {in_an_hour} ACME NYSE 9999 10001", "COMPLETE {in_an_hour + 1}"])
    expect_ok("oms", ["EXECUTION {in_an_hour} ACME IEX buy 10002 e3"])
    expect field(send("sue", "EVIDENCE 3\n"), "exceptions") == "none"
  })
}

test "a late or corrected notice counts for later alerts, and changes no evidence" with scenarios {
  with_one_second_cutoff(() => {
    trade_through_nyse([5_000_000])
    for i, notice in ["on 4600000", "on 4700000", "off 4700000"] {
      expect_ok("sue", ["SELFHELP NYSE {notice}"])
      expect_ok("oms", ["EXECUTION 5000000 ACME IEX buy 10002 e{i + 2}"])
    }

    expect_ok("sue", ["SELFHELP NYSE on 4700000"])
    shown: List<Int?> = [none, 4_600_000, 4_700_000, none]
    for i, since in shown { expect_self_help(i + 1, since) }
    restart(each(Stop.all))
    for i, since in shown { expect_self_help(i + 1, since) }
  })
}

test "a notice counts for an execution that was already waiting" with scenarios {
  with_one_second_cutoff(() => {
    expect_ok("oms", ["EXECUTION 5000000 ACME IEX buy 10002 e1"])
    expect_ok("sue", ["SELFHELP NYSE on 4600000"])
    trade_through_nyse([])
    expect_self_help(1, 4_600_000)
  })
}

test "a notice may be up to a minute ahead, and each that's accepted is logged" with scenarios {
  with_server(() => {
    sign_in("sam", "supervisor")
    since = checkpoint()
    (soon, too_far) = (since.at * 1_000 + 59_000_000, since.at * 1_000 + 61_000_000)
    expect send("sue", "SELFHELP NYSE on {too_far}\nSELFHELP NYSE on {soon}\n")
      == "ERR future\nOK\n"
    expect_ok("sam", ["SELFHELP ARCA off 0", "SELFHELP ARCA off 0"])
    restart(each(Stop.all))

    logged = since.log_lines().filter(line => line.contains("self-help notice entered"))
    expect logged.size == 3
    expect logged[0].contains(`"supervisor":"sue","venue":"NYSE","state":"on",`)
    expect logged[0].contains("\"notice_time\":{soon}")
    for line in logged[1..] {
      expect line.contains(`"supervisor":"sam","venue":"ARCA","state":"off","notice_time":0`)
    }
  })
}
