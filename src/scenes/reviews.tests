// Handing alerts to analysts, closing them and looking them up.
import random
import server/scenarios { checkpoint, move_clock, wait }
import ./fixtures { complete_quotes, raise_alerts, trade_through_line, with_held_alert }
import ./harness {
  Stop, alert_id, field, listing, open_ids, request_once, restart, send, with_server,
}

// ## Reviewing alerts

test "an alert stays with its analyst until they close it, even through a restart" with scenarios {
  with_server(() => {
    stop = each(Stop.all)
    raise_alerts(3)
    expect alert_id(send("ann", "NEXT\n")) == 1
    restart(stop)
    expect alert_id(send("bob", "NEXT\n")) == 2
    expect alert_id(send("ann", "NEXT\n")) == 1

    expect send("ann", "CLOSE 1 exempt an ISO order\n") == "OK\n"
    closed = send("sue", "SHOW 1\n")
    expect field(closed, "analyst") == "ann"
    expect closed.ends_with(" verdict=exempt note=an ISO order\n")
    expect alert_id(send("ann", "NEXT\n")) == 3

    restart(stop)
    expect send("sue", "SHOW 1\n") == closed
    expect alert_id(send("ann", "NEXT\n")) == 3
    expect send("cy", "NEXT 0\n") == "NONE\n"
  })
}

test "an alert's line and its log lines report all that happened" with scenarios {
  with_server(() => {
    verdict = each("violation", "exempt", "bad_data")
    since = checkpoint()
    _ = send("oms", "EXECUTION 50 ACME IEX sell 97 e1\n")
    wait(10s)
    raised_at = checkpoint().at / 1_000
    complete_quotes()
    wait(10s)
    _ = send("bob", "NEXT\n")
    closed_at = checkpoint().at / 1_000
    expect send("bob", "CLOSE 1 {verdict} as discussed\n") == "OK\n"

    shown = send("sue", "SHOW 1\n")
    (raised, closed) =
      (field(shown, "raised")?.to_int() else 0, field(shown, "closed")?.to_int() else 0)
    expect raised / 1_000_000 == raised_at and closed / 1_000_000 == closed_at
    expect shown
      == "ALERT 1 execution=e1 time=50 symbol=ACME venue=IEX side=sell price=97 "
        + "best_venue=NYSE best_price=99 best_time=10 raised={raised} "
        + "stage=closed analyst=bob closed={closed} verdict={verdict} note=as discussed\n"
    expect since.was_logged(
      `"execution":"e1","symbol":"ACME","venue":"IEX","side":"sell","best_venue":"NYSE",`
        + `"alert":1,"price":97,"best_price":99`
    )
    expect since.was_logged("\"analyst\":\"bob\",\"verdict\":\"{verdict}\",\"alert\":1")
  })
}

test "an analyst can close only their own alert, and only once" with scenarios {
  with_server(() => {
    raise_alerts(2)
    _ = send("ann", "NEXT\n")
    expect send("bob", "CLOSE 1 exempt a\nCLOSE 2 exempt a\nCLOSE 3 exempt a\nCLOSE 0 exempt a\n")
      == "ERR not_yours\nERR not_yours\nERR unknown\nERR unknown\n"
    expect send("ann", "CLOSE 1 violation first\nCLOSE 1 exempt second\n") == "OK\nERR closed\n"
    expect field(send("sue", "SHOW 1\n"), "note") == "first"
  })
}

test "an analyst is shown the alerts that were given to them, and no others" with scenarios {
  with_server(() => {
    raise_alerts(4)
    _ = send("ann", "NEXT\nCLOSE 1 exempt ISO\nNEXT\n")
    _ = send("bob", "NEXT\n")
    for id in 1..=2 {
      expect send("ann", "SHOW {id}\n") == send("sue", "SHOW {id}\n")
    }

    for id in [1, 2, 4] { expect send("bob", "SHOW {id}\n") == "ERR not_yours\n" }

    for id in [0, 5] { expect send("bob", "SHOW {id}\n") == "ERR unknown\n" }

    expect alert_id(send("bob", "SHOW 3\n")) == 3
  })
}

// ## Closing an analyst's alert for them

test "a supervisor closes the alert of an analyst who has left" with scenarios {
  with_held_alert(() => {
    restart(:sigterm, [listing("ANALYSTS", ["bob", "cy"])], absent: ["ann"])
    wait(10s)
    asked_at = checkpoint().at
    expect send("sue", "CLOSE 1 exempt Ann has left. It was a sweep.\n") == "OK\n"
    answered_at = checkpoint().at

    shown = send("sue", "SHOW 1\n")
    closed = field(shown, "closed")?.to_int() else 0
    expect asked_at <= closed / 1_000 <= answered_at
    expect shown.ends_with(
      " stage=closed analyst=ann supervisor=sue closed={closed} "
        + "verdict=exempt note=Ann has left. It was a sweep.\n"
    )
    expect open_ids("* 0") == [2, 3]

    restart(each(Stop.all), absent: ["ann"])
    expect send("sue", "SHOW 1\n") == shown
  })
}

test "a supervisor's disposition stands, and its analyst moves on" with scenarios {
  with_held_alert(() => {
    since = checkpoint()
    expect send("sue", "CLOSE 1 violation No exception applies.\n") == "OK\n"
    expect send("ann", "CLOSE 1 exempt Mine.\n") == "ERR closed\n"
    expect send("bob", "CLOSE 1 exempt Mine.\n") == "ERR not_yours\n"
    expect send("sam", "CLOSE 1 exempt Mine.\n") == "ERR closed\n"
    expect alert_id(send("ann", "NEXT 0\n")) == 2 and alert_id(send("bob", "NEXT 0\n")) == 3
    expect send("sue", "SHOW 1\n").ends_with(" verdict=violation note=No exception applies.\n")

    expect since.was_logged(`"analyst":"ann","supervisor":"sue","verdict":"violation","alert":1`)
    expect not since.was_logged("No exception")
  })
}

test "a supervisor's refused disposition changes nothing" with scenarios {
  with_held_alert(() => {
    open = send("sam", "OPEN * 0\n")
    expect send("sue", "CLOSE 2 exempt Early.\n") == "ERR not_yours\n"
    expect send("sue", "CLOSE 4 exempt None.\n") == "ERR unknown\n"
    expect send("sue", "CLOSE 1 exempt\n") == "ERR syntax\n"
    expect send("sam", "OPEN * 0\n") == open
    expect alert_id(send("bob", "NEXT 0\n")) == 2 and alert_id(send("ann", "NEXT 0\n")) == 1
  })
}

test "a supervisor can't replace an analyst's disposition" with scenarios {
  with_held_alert(() => {
    expect send("ann", "CLOSE 1 bad_data The quote was wrong.\n") == "OK\n"
    expect send("sue", "CLOSE 1 violation I disagree.\n") == "ERR closed\n"
    shown = send("sue", "SHOW 1\n")
    expect shown.ends_with(
      " stage=closed analyst=ann closed={field(shown, "closed") else ""} "
        + "verdict=bad_data note=The quote was wrong.\n"
    )
  })
}

test "someone who has both roles is recorded in the one that they signed in with" with scenarios {
  with_held_alert(() => {
    restart(:sigterm, [listing("SUPERVISORS", ["sue", "sam", "ann"])])
    expect request_once("ann", "supervisor", "CLOSE 1 exempt ISO") == "OK"
    _ = send("bob", "NEXT\n")
    expect send("ann", "CLOSE 2 exempt ISO\n") == "ERR not_yours\n"
    _ = send("ann", "NEXT\nCLOSE 3 exempt ISO\n")

    restart(each(Stop.all))
    expect send("sue", "SHOW 1\n").contains(" analyst=ann supervisor=ann closed=")
    expect send("sue", "SHOW 3\n").contains(" analyst=ann closed=")
  })
}

// Restarts the server with some of the analysts at work, and returns their names. Each of the
// others is either away or no longer listed.
fn change_staff(edit rng: random.Rng) -> List<Text> {
  var analysts: List<Text> = ["ann", "bob", "cy"]
  rng.shuffle(edit analysts)
  at_work = 1 + rng.below(3)
  listed = at_work + rng.below(4 - at_work)
  restart(
    Stop.all[rng.below(3)],
    [listing("ANALYSTS", analysts[..listed])],
    absent: analysts[at_work..],
  )
  copy analysts[..at_work]
}

// Has each person try to close the alert, with their name as the note. Returns how many could.
fn try_closing(id: Int, people: [(Text, Text)]) -> Size {
  people.count(((name, role)) => {
    if role == "analyst" { _ = request_once(name, role, "NEXT 0") }
    request_once(name, role, "CLOSE {id} exempt {name}") == "OK"
  })
}

test "whoever has gone, those at work can close every alert, each in their own name"
    with scenarios {
  with_server(() => {
    var rng = random.new(each(0..8)), analysts = List<Text>()
    raise_alerts(8)
    for _ in 0..3 {
      analysts = change_staff(edit rng)
      for name in analysts {
        id = alert_id(send(name, "NEXT 0\n")) else continue
        if rng.below(3) == 0 { expect send(name, "CLOSE {id} exempt {name}\n") == "OK\n" }
      }
    }

    var people: List<(Text, Text)> = [("sue", "supervisor")]
    for name in analysts { people.push((name, "analyst")) }
    for id in open_ids("* 0") {
      rng.shuffle(edit people)
      expect try_closing(id, people) == 1
    }

    _ = change_staff(edit rng)
    expect open_ids("* 0") == []
    for id in 1..=8 {
      shown = send("sue", "SHOW {id}\n")
      expect field(shown, "note") == (field(shown, "supervisor") else field(shown, "analyst"))
    }
  })
}

// ## Looking up open alerts

test "a supervisor finds open alerts by venue and age" with scenarios {
  with_server(() => {
    raise_alerts(2)
    _ = send("oms", trade_through_line("e3", "ARCA"))
    wait(1m)
    _ = send("oms", trade_through_line("e4"))
    _ = send("ann", "NEXT\nCLOSE 1 exempt ISO\nNEXT\n")

    expect open_ids("* 0") == [2, 3, 4]
    expect open_ids("IEX 0") == [2, 4]
    expect open_ids("* 60") == [2, 3]
    expect open_ids("IEX 60") == [2]
    expect open_ids("NYSE 0") == []
    expect open_ids("* 9223372036854775807") == []

    move_clock(-1h)
    expect open_ids("* 0") == [2, 3, 4]
  })
}

test "a long list of open alerts comes in pages" with scenarios {
  with_server(() => {
    complete_quotes()
    _ = send("oms", List.filled_by(101, i => trade_through_line("e{i}")).join(""))
    page = send("sue", "OPEN * 0\n")
    expect page.starts_with("OK 100 more\n") and page.lines().size == 101
    expect open_ids("* 0 1").size == 100
    expect open_ids("* 0 100") == [101]
    expect open_ids("* 0 500") == []
  })
}
