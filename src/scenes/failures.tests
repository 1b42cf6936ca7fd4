// Crashes, power failures and a failing disk.
import server/scenarios { checkpoint, power_loss, set_disk_fault, start, wait }
import ./fixtures {
  expect_self_help, raise_alerts, trade_through_line, trade_through_nyse, with_held_alert,
}
import ./harness {
  alert_id, expect_ok, field, joined, open_ids, receive, request_once, restart, send, sign_in,
  status, with_bare_server, with_one_second_cutoff, with_server,
}

test "whatever fails, confirmed work is kept and nothing is done twice" with scenarios {
  with_bare_server(() => {
    execution = "EXECUTION 50 ACME IEX buy 102 e1"
    expect request_once("sip", "quotes", "QUOTE 10 ACME NYSE 99 101") == "OK"
    (executed, completed, assigned, closed) = simulate(
      () => (
        request_once("oms", "executions", execution),
        request_once("sip", "quotes", "COMPLETE 100"),
        request_once("ann", "analyst", "NEXT 1"),
        request_once("ann", "analyst", "CLOSE 1 violation first"),
      )
    )

    power_loss()
    start([])
    shown = request_once("sue", "supervisor", "SHOW 1")
    if executed == "OK" and completed == "OK" { expect field(shown, "execution") == "e1" }
    if alert_id(assigned) == 1 { expect field(shown, "analyst") == "ann" }
    if closed == "OK" { expect field(shown, "note") == "first" }

    // The feeds try again, and then another analyst asks.
    expect request_once("oms", "executions", execution) == "OK"
    expect request_once("sip", "quotes", "COMPLETE 100") == "OK"
    expect field(request_once("sue", "supervisor", "STATUS"), "alerts") == "1"
    next = request_once("bob", "analyst", "NEXT 0")
    if field(shown, "analyst") == "ann" {
      expect next == "NONE"
    } else {
      expect alert_id(next) == 1
    }
  })
}

test "whatever fails, the record says who closed an alert" with scenarios {
  with_held_alert(() => {
    (by_sue, by_ann) = simulate(
      () => (
        request_once("sue", "supervisor", "CLOSE 1 exempt sue"),
        request_once("ann", "analyst", "CLOSE 1 exempt ann"),
      )
    )

    power_loss()
    start([])
    shown = request_once("sam", "supervisor", "SHOW 1")
    if by_sue == "OK" or by_ann == "ERR closed" { expect field(shown, "note") == "sue" }
    if by_ann == "OK" { expect field(shown, "note") == "ann" }
    expect field(shown, "analyst") == "ann"
    expect field(shown, "supervisor")
      == (if field(shown, "note") == "sue" { some("sue") } else { none })
  })
}

test "whatever fails, an alert keeps the evidence that it was raised on" with scenarios {
  with_bare_server(() => {
    for quoted in [
      "10 ACME NYSE 99 102",
      "20 ACME NYSE 99 101",
      "5 ACME IEX 98 -",
      "60 ACME IEX 1 2",
    ] {
      expect request_once("sip", "quotes", "QUOTE {quoted}") == "OK"
    }

    expect request_once("oms", "executions", "EXECUTION 50 ACME IEX buy 102 e1 sweep") == "OK"
    feeds: List<(Text, Text)> = [("sip", "quotes"), ("oms", "executions")]
    _ = simulate(() => feeds.map(((name, role)) => request_once(name, role, "COMPLETE 9000000")))

    power_loss()
    start([])
    for (name, role) in feeds { expect request_once(name, role, "COMPLETE 20000000") == "OK" }
    sign_in("sue", "supervisor")
    expect send("sue", "EVIDENCE 1\n") == joined([
      "OK 2 cutoff=100 exceptions=sweep,flicker",
      "MARKET venue=IEX time=5 bid=98 offer=- state=own",
      "MARKET venue=NYSE time=20 bid=99 offer=101 state=through flicker_time=10 flicker_price=102",
    ])
  })
}

test "whatever fails, a confirmed notice is kept, and an earlier alert doesn't get it"
    with scenarios {
  with_one_second_cutoff(() => {
    expect_ok("sue", ["SELFHELP NYSE on 4600000"])
    trade_through_nyse([5_000_000])
    reply = simulate(() => request_once("sue", "supervisor", "SELFHELP NYSE on 4700000"))

    restart(:power_loss)
    expect_ok("oms", ["EXECUTION 5000000 ACME IEX buy 10002 e2"])
    expect_self_help(1, 4_600_000)
    is_kept = field(send("sue", "EVIDENCE 2\n"), "self_help") == "4700000"
    expect_self_help(2, if reply == "OK" or is_kept { 4_700_000 } else { 4_600_000 })
  })
}

test "on a full disk nothing is confirmed, and supervisors can still look" with scenarios {
  with_server(() => {
    raise_alerts(1)
    set_disk_fault(:full)
    expect request_once("oms", "executions", "EXECUTION 50 ACME IEX buy 102 e2") == "ERR down"
    expect request_once("ann", "analyst", "NEXT") == "ERR down"
    expect request_once("sue", "supervisor", "SELFHELP NYSE on 10") == "ERR down"
    expect open_ids("* 0") == [1]
    expect send("sue", "EVIDENCE 1\n").starts_with("OK 1 cutoff=100 ")

    set_disk_fault(:ok)
    wait(1m)
    expect alert_id(send("bob", "NEXT\n")) == 1
  })
}

test "an analyst who waits while the disk fails gets the alert once it works" with scenarios {
  with_server(() => {
    _ = send("sip", "QUOTE 10 ACME NYSE 99 101\n")
    _ = send("oms", trade_through_line("e1"))
    expect send("ann", "NEXT\n") == ""
    set_disk_fault(each(:full, :error))
    expect request_once("sip", "quotes", "COMPLETE 100") == "ERR down"
    expect receive("ann") == ""

    set_disk_fault(:ok)
    wait(1m)
    expect request_once("sip", "quotes", "COMPLETE 100") == "OK"
    expect alert_id(receive("ann")) == 1
    expect status("alerts") == 1
  })
}

test "an alert that's saved once the disk recovers is announced, though nobody sends anything"
    with scenarios {
  with_server(() => {
    _ = send("sip", "QUOTE 10 ACME NYSE 99 101\n")
    _ = send("oms", trade_through_line("e1"))
    expect send("ann", "NEXT\n") == ""
    since = checkpoint()
    set_disk_fault(:error)
    expect request_once("sip", "quotes", "COMPLETE 100") == "ERR down"
    wait(5s)
    expect since.was_logged("can't look for new alerts")

    set_disk_fault(:ok)
    wait(10s)
    expect alert_id(receive("ann")) == 1
    expect since.log_lines().count(line => line.contains("alert raised")) == 1
  })
}
