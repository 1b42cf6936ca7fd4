// Signing in, and what any line has to be.
import server/scenarios { checkpoint, start, wait, write_bytes }
import ./fixtures { raise_alerts }
import ./harness {
  expect_ok, field, listing, request_once, send, status, token, token_ending,
  with_one_second_cutoff, with_server,
}

test "a malformed line ends the connection, and nothing after it is run" with scenarios {
  with_server(() => {
    reply = write_bytes("sip", "QUOTE 10 ACME\nQUOTE 20 ACME NYSE 99 101\n", 1s)
    expect reply.bytes() == "ERR syntax\n" and reply.is_closed()
    expect status("quotes") == 0
  })
}

test "a line that isn't UTF-8 is malformed" with scenarios {
  with_server(() => {
    raise_alerts(1)
    _ = send("ann", "NEXT\n")
    expect write_bytes("ann", concat(["CLOSE 1 exempt caf", [0xE9], "\n"]), 1s).bytes()
      == "ERR syntax\n"
    expect field(send("sue", "SHOW 1\n"), "stage") == "assigned"
  })
}

test "the lines before a malformed or overlong one still count, and no later mark does"
    with scenarios {
  with_server(() => {
    (line, refusal) = each(
      ("QUOTE 20 ACME NYSE 99 1O1", "ERR syntax"),
      ("QUOTE 20 ACME NYSE 99 101{" ".repeat(5_000)}", "ERR too_long"),
    )
    reply =
      write_bytes("sip", "COMPLETE 5\r\nQUOTE 10 ACME NYSE 99 101\r\n{line}\nCOMPLETE 30\n", 1s)
    expect reply.bytes() == "OK\nOK\n{refusal}\n" and reply.is_closed()
    expect status("quotes") == 1 and status("quotes_complete") == 5
  })
}

test "a client needs a token for its role" with scenarios {
  with_server(() => {
    (line, refusal) = each(
      ("STATUS", "ERR syntax\n"),
      ("LOGIN supervisor guess", "ERR denied\n"),
      ("LOGIN supervisor {token("ann")}", "ERR denied\n"),
      ("LOGIN quotes {token("oms")}", "ERR denied\n"),
    )
    reply = write_bytes("stranger", "{line}\nSTATUS\n", 1s)
    expect reply.bytes() == refusal and reply.is_closed()
  })
}

test "a client can't make another role's requests" with scenarios {
  with_server(() => {
    (name, line) = each(
      ("sue", "QUOTE 10 ACME NYSE 99 101"),
      ("sip", "STATUS"),
      ("oms", "QUOTE 10 ACME NYSE 99 101"),
      ("ann", "OPEN * 0"),
      ("ann", "STATUS"),
      ("oms", "SHOW 1"),
      ("sip", "EVIDENCE 1"),
      ("sue", "NEXT"),
      ("oms", "CLOSE 1 exempt ISO"),
      ("sip", "SELFHELP NYSE on 1000"),
      ("oms", "SELFHELP NYSE on 1000"),
      ("ann", "SELFHELP NYSE on 1000"),
    )
    expect send(name, "{line}\n") == "ERR syntax\n"
  })
}

test "a client that has signed in may stay quiet" with scenarios {
  with_server(() => {
    wait(2h, jumps: 10)
    expect send("sip", "QUOTE 10 ACME NYSE 99 101\n") == "OK\n"
  })
}

test "a quote from before its feed's mark is refused" with scenarios {
  with_server(() => {
    since = checkpoint()
    expect send("sip", "COMPLETE 20\nQUOTE 19 ACME NYSE 99 101\nQUOTE 20 ACME NYSE 99 101\n")
      == "OK\nERR late\nOK\n"
    expect since.was_logged(`"feed":"sip","reason":"late","count":1`)
  })
}

test "a timestamp over a minute ahead is refused, so it can't block a feed" with scenarios {
  with_server(() => {
    now = checkpoint().at * 1_000
    expect send("sip", "COMPLETE {now + 61_000_000}\nQUOTE {now + 61_000_000} ACME NYSE 99 101\n")
      == "ERR future\nERR future\n"
    expect send("sip", "QUOTE {now} ACME NYSE 99 101\nCOMPLETE {now + 59_000_000}\n") == "OK\nOK\n"
  })
}

test "the longest symbol, venue, id and note are kept whole, and longer ones are refused"
    with scenarios {
  with_one_second_cutoff(() => {
    (symbol, venue, id) = ("S".repeat(32), "V".repeat(32), "E".repeat(64))
    expect_ok("sip", ["QUOTE 1000 {symbol} {venue} 9999 10001", "COMPLETE 2000"])
    expect_ok("oms", ["EXECUTION 1500 {symbol} IEX buy 10002 {id}"])
    too_long: List<(Text, Text, Text)> = [
      ("sip", "quotes", "QUOTE 2000 {symbol}S {venue} 9999 10001"),
      ("sip", "quotes", "QUOTE 2000 {symbol} {venue}V 9999 10001"),
      ("oms", "executions", "EXECUTION 1500 {symbol}S IEX buy 10002 {id}"),
      ("oms", "executions", "EXECUTION 1500 {symbol} {venue}V buy 10002 {id}"),
      ("oms", "executions", "EXECUTION 1500 {symbol} IEX buy 10002 {id}E"),
    ]
    for (name, role, line) in too_long { expect request_once(name, role, line) == "ERR syntax" }

    expect send("ann", "NEXT\n").starts_with(
      "ALERT 1 execution={id} time=1500 symbol={symbol} venue=IEX side=buy price=10002 "
        + "best_venue={venue} "
    )
    note = "x".repeat(4_081)
    expect send("ann", "CLOSE 1 exempt {note}x\n") == "ERR too_long\n"
    expect request_once("ann", "analyst", "CLOSE 1 exempt {note}") == "OK"
    expect field(send("sue", "SHOW 1\n"), "note") == note
  })
}

test "the greatest time is from the future, and a greater one is malformed" with scenarios {
  with_one_second_cutoff(() => {
    expect send("sip", "COMPLETE 576460752303423488\n") == "ERR future\n"
    expect_ok("sip", ["COMPLETE 5"])
    reply = write_bytes("sip", "COMPLETE 576460752303423489\n", 1s)
    expect reply.bytes() == "ERR syntax\n" and reply.is_closed()
    expect status("quotes_complete") == 5
  })
}

test "a client that pauses for 30 seconds within a line is dropped, and a silent one isn't"
    with scenarios {
  with_one_second_cutoff(() => {
    reply = write_bytes("oms", "EXECUTION 1500 ACME IEX buy 10002 e1", 29s)
    expect reply.bytes().is_empty() and not reply.is_closed()
    ending = write_bytes("oms", "", 2s)
    expect ending.bytes().is_empty() and ending.is_closed()
    expect status("waiting_executions") == 0 and status("alerts") == 0
    expect_ok("sip", ["COMPLETE 5"])
  })
}

test "a token with a space is accepted at the start, but can't sign in" with scenarios {
  with_server(() => {
    start(["{listing("ANALYSTS", ["bob"])},ann:ann {token_ending}"])
    expect send("stranger", "LOGIN analyst ann {token_ending}\n") == "ERR syntax\n"
    expect request_once("bob", "analyst", "NEXT 0") == "NONE"
  })
}
