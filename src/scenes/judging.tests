// Taking the feeds' reports, and raising alerts from them.
import sim
import tasks
import server/scenarios { wait, write_bytes_until }
import ../feeds
import ./fixtures { add_feeds, complete_quotes, trade_through_line }
import ./harness {
  Stop, expect_ok, field, listing, restart, restart_with_cutoff, send, sign_in, status,
  with_one_second_cutoff, with_server,
}

test "quotes and marks survive a restart" with scenarios {
  with_server(() => {
    expect send("sip", "QUOTE 10 ACME NYSE 99 101\nQUOTE 20 ACME NYSE 99 -\n") == "OK\nOK\n"
    expect send("sip", "COMPLETE 15\n") == "OK\n"
    restart(each(Stop.all))
    expect status("quotes") == 2 and status("quotes_complete") == 15
  })
}

test "an execution waits for the quotes at its instant, even through a restart" with scenarios {
  with_server(() => {
    expect send("sip", "QUOTE 10 ACME NYSE 99 105\nCOMPLETE 50\n") == "OK\nOK\n"
    expect send("oms", "EXECUTION 50 ACME IEX buy 103 e1\n") == "OK\n"
    restart(each(Stop.all))
    expect status("waiting_executions") == 1
    expect send("sue", "SHOW 1\n") == "ERR unknown\n"

    _ = send("sip", "QUOTE 51 ACME NYSE 99 104\nQUOTE 50 ACME NYSE 99 102\nCOMPLETE 51\n")
    expect status("waiting_executions") == 0
    expect send("sue", "SHOW 1\n").starts_with(
      "ALERT 1 execution=e1 time=50 symbol=ACME venue=IEX side=buy price=103 "
        + "best_venue=NYSE best_price=102 best_time=50 raised="
    )
  })
}

test "an execution that's sent again raises no second alert" with scenarios {
  with_server(() => {
    _ = send("sip", "QUOTE 10 ACME NYSE 99 101\nCOMPLETE 60\n")
    expect send("oms", "EXECUTION 50 ACME IEX sell 98 e1\n") == "OK\n"
    restart(each(Stop.all))
    expect send("oms", "EXECUTION 50 ACME IEX sell 98 e1\nEXECUTION 50 ACME IEX sell 97 e1\n")
      == "OK\nERR conflict\n"
    expect status("alerts") == 1
  })
}

test "a copy that differs in its sweep mark is a conflict, even after a restart" with scenarios {
  with_server(() => {
    (sent, other) = each(("e1 sweep", "e1"), ("e1", "e1 sweep"))
    complete_quotes()
    expect send("oms", trade_through_line(sent)) == "OK\n"
    restart(each(Stop.all))
    expect send("oms", trade_through_line(sent) + trade_through_line(other)) == "OK\nERR conflict\n"
    expect flagged_executions() == ["e1"]
  })
}

test "an execution waits for every quote feed, until a silent one is removed" with scenarios {
  with_server(() => {
    restart(:sigterm, [listing("QUOTE_FEEDS", ["sip", "bats"])])
    _ = send("sip", "QUOTE 10 ACME NYSE 99 101\nCOMPLETE 60\n")
    _ = send("oms", "EXECUTION 50 ACME IEX sell 98 e1\n")
    expect status("alerts") == 0

    restart(:kill, [listing("QUOTE_FEEDS", ["sip"])])
    expect status("alerts") == 1
  })
}

test "each feed has its own mark, and the slowest of each kind counts" with scenarios {
  with_server(() => {
    add_feeds()
    for (feed, mark) in [("sip", 90), ("bats", 70), ("oms", 60), ("algo", 40)] {
      expect send(feed, "COMPLETE {mark}\n") == "OK\n"
    }

    expect send("sip", "QUOTE 80 ACME NYSE 99 101\n") == "ERR late\n"
    expect send("bats", "QUOTE 80 ACME BATS 99 101\n") == "OK\n"
    expect send("oms", "EXECUTION 39 ACME IEX buy 102 e1\n") == "ERR late\n"
    expect send("oms", "EXECUTION 40 ACME IEX buy 102 e2\n") == "OK\n"
    expect send("algo", "EXECUTION 80 ACME IEX buy 102 e3\nEXECUTION 90 ACME IEX buy 102 e4\n")
      == "OK\nOK\n"
    expect send("sue", "STATUS\n")
      == "OK quotes=1 quotes_complete=70 executions_complete=40 waiting_executions=2 alerts=0\n"
  })
}

test "feeds that act at once raise one alert, against the best quote" with scenarios {
  with_server(() => {
    add_feeds()
    scripts: List<(Text, List<Text>)> = [
      ("sip", ["QUOTE 10 ACME NYSE 99 101\n", "COMPLETE 100\n"]),
      ("bats", ["QUOTE 50 ACME BATS 99 100\n", "COMPLETE 100\n"]),
      ("oms", [trade_through_line("e1"), "COMPLETE 100\n"]),
      ("algo", [trade_through_line("e1"), "COMPLETE 100\n"]),
    ]
    simulate(only: [], () => tasks.map(scripts, ((feed, lines)) => {
      wait(Duration.from_ms(150 * Sim.below(3)))
      for line in lines { expect send(feed, line) == "OK\n" }
    }))

    expect flagged_executions() == ["e1"]
    expect field(send("sue", "SHOW 1\n"), "best_venue") == "BATS"
  })
}

test "many connections can send large batches at once" with scenarios {
  with_server(() => {
    complete_quotes()
    connections = List.filled_by(feeds.max_large_batches + 2, i => "oms-{i}")
    for name in connections { sign_in(name, "executions") }

    simulate(only: [], () => tasks.map(connections, name => {
      lines = List.filled_by(12, i => trade_through_line("{name}-{i}")).join("")
      reply = write_bytes_until(name, lines, 10s, so_far => so_far.bytes().size == 12 * 3)
      expect reply.bytes() == "OK\n".repeat(12)
    }))

    expect status("alerts") == 12 * connections.size
  })
}

test "a new cutoff applies to the executions that are judged after the restart that sets it"
    with scenarios {
  with_server(() => {
    stop = each(Stop.all)
    _ = send("sip", "QUOTE 1000 ACME NYSE 99 101\nCOMPLETE 1102\n")
    for time in [1_100, 1_101, 1_200, 1_201] {
      _ = send("oms", "EXECUTION {time} ACME IEX buy 102 e{time}\n")
    }

    expect flagged_executions() == ["e1100"]

    // The one that was cleared stays so, even if it's sent again. Those that were waiting get the
    // new cutoff.
    restart_with_cutoff(stop, 200)
    expect send("oms", "EXECUTION 1101 ACME IEX buy 102 e1101\n") == "OK\n"
    _ = send("sip", "COMPLETE 2000\n")
    expect flagged_executions() == ["e1100", "e1200"]

    // A shorter one withdraws no alert.
    restart_with_cutoff(stop, 0)
    _ = send(
      "oms",
      "EXECUTION 1000 ACME IEX buy 102 e1000\nEXECUTION 1001 ACME IEX buy 102 e1001\n",
    )
    expect flagged_executions() == ["e1100", "e1200", "e1000"]
  })
}

fn flagged_executions() -> List<Text> {
  send("sue", "OPEN * 0\n").lines().filter_map(line => field(line, "execution"))
}

test "old quotes are dropped once every feed is a second past them" with scenarios {
  with_server(() => {
    for time in [10, 20, 1_999_950, 2_000_010] {
      _ = send("sip", "QUOTE {time} ACME NYSE 99 101\n")
    }

    _ = send("sip", "COMPLETE 3000000\n")
    expect status("quotes") == 4
    expect send("oms", "COMPLETE 2000000\n") == "OK\n"
    expect status("quotes") == 3

    restart(each(Stop.all))
    expect send("oms", "EXECUTION 1999999 ACME IEX buy 102 e1\n") == "ERR late\n"
    expect send("oms", "EXECUTION 2000000 ACME IEX buy 102 e2\n") == "OK\n"
    expect field(send("sue", "SHOW 1\n"), "best_time") == "1999950"

    _ = send("sip", "COMPLETE 4000000\n")
    _ = send("oms", "COMPLETE 3000009\n")
    expect status("quotes") == 2
    _ = send("oms", "COMPLETE 4000000\n")
    expect status("quotes") == 1
  })
}

test "an execution is known by its time, venue and id together" with scenarios {
  with_one_second_cutoff(() => {
    expect_ok("sip", ["QUOTE 1000 ACME NYSE 9999 10001", "COMPLETE 2000"])
    expect_ok("oms", [
      "EXECUTION 1500 ACME IEX buy 10002 e1",
      "EXECUTION 1501 ACME IEX buy 10002 e1",
      "EXECUTION 1500 ACME ARCA buy 10002 e1",
    ])
    expect send("oms", "EXECUTION 1500 ACME IEX sell 10002 e1\n") == "ERR conflict\n"
    expect send("oms", "EXECUTION 1500 BOLT IEX buy 10002 e1\n") == "ERR conflict\n"
    expect status("alerts") == 3
  })
}

test "a mark never goes back, and a refused quote leaves the earlier price standing"
    with scenarios {
  with_one_second_cutoff(() => {
    expect_ok("sip", ["QUOTE 900000 ACME NYSE 9999 10001", "COMPLETE 1000000", "COMPLETE 5"])
    expect send("sip", "QUOTE 999999 ACME NYSE 9999 10005\n") == "ERR late\n"
    expect_ok("sip", ["COMPLETE 2000000"])
    expect_ok("oms", ["EXECUTION 1500000 ACME IEX buy 10002 e1"])
    expect send("sue", "SHOW 1\n").contains(" best_venue=NYSE best_price=10001 best_time=900000 ")
  })
}

test "a new quote feed starts where the others are, and is then waited for" with scenarios {
  with_one_second_cutoff(() => {
    expect_ok("sip", ["COMPLETE 2000"])
    restart(:sigterm, [listing("QUOTE_FEEDS", ["sip", "bats"])])
    sign_in("bats", "quotes")
    expect send("bats", "QUOTE 1999 ACME NYSE 9999 10001\n") == "ERR late\n"
    expect_ok("bats", ["QUOTE 2000 ACME NYSE 9999 10001"])
    expect_ok("oms", ["EXECUTION 2500 ACME IEX buy 10002 e1"])

    expect_ok("sip", ["COMPLETE 3000"])
    expect status("waiting_executions") == 1 and status("alerts") == 0
    expect_ok("bats", ["COMPLETE 3000"])
    expect status("waiting_executions") == 0 and status("alerts") == 1
  })
}
