// These tests run the real main on a simulated network, disk and clock.
import concurrency_check
import json
import random
import sim
import tasks
import unicode
import server/scenarios {
  checkpoint, close, kill, move_clock, power_loss, read_file_bytes, send_sigterm, set_disk_fault,
  start, wait, write_bytes, write_bytes_until,
}

const token_ending = "0123456789abcdef"

fn token(name: Str) -> Text { "{name}-{token_ending}" }

// Returns the setting that lists these names, each with its token.
fn listing(variable: Str, names: [Text]) -> Text {
  "{variable}={names.map(name => "{name}:{token(name)}").join(",")}"
}

fn arguments(cutoff: Int) -> List<Text> { ["--listen", "127.0.0.1:8090", "--cutoff", "{cutoff}"] }

// Each of these has a connection of the same name.
const clients: List<(Str, Str)> = [
  ("sip", "quotes"),
  ("oms", "executions"),
  ("ann", "analyst"),
  ("bob", "analyst"),
  ("cy", "analyst"),
  ("sue", "supervisor"),
]

// Nobody has signed in yet.
fn with_bare_server(scenario: fn()) {
  settings = arguments(cutoff: 100) + [
    listing("QUOTE_FEEDS", ["sip"]),
    listing("EXECUTION_FEEDS", ["oms"]),
    listing("ANALYSTS", ["ann", "bob", "cy"]),
    listing("SUPERVISORS", ["sue", "sam"]),
  ]
  scenarios.run(main, settings: settings.map(setting => setting[..]), scenario)
}

fn with_server(scenario: fn()) {
  with_bare_server(() => {
    sign_in_everyone()
    scenario()
  })
}

// A connection is named for its client, as in "ann" or "ann-2".
fn client_of(connection: Str) -> Text { connection.cut('-').0 }

fn login_line(name: Str, role: Str) -> Text { "LOGIN {role} {token(name)}\n" }

fn sign_in(connection: Str, role: Str) {
  name = client_of(connection)
  expect send(connection, login_line(name, role)) == "OK {name}\n"
}

fn sign_in_everyone(absent: [Text] = []) {
  for (name, role) in clients {
    // Everyone connects, since `restart` closes all of their connections.
    if absent.has(name) { _ = receive(name) } else { sign_in(name, role) }
  }
}

// Sends text on the named connection, which stays open, and returns what arrives within a second.
fn send(connection: Str, text: Str) -> Text {
  write_bytes(connection, text, 1s).bytes().utf8_lossy()
}

fn receive(connection: Str) -> Text { send(connection, "") }

// Returns the value of a reply's `name=value`.
fn field(reply: Str, name: Str) -> Text? {
  reply.words().filter_map(word => word.strip_prefix("{name}=")).first()
}

fn status(name: Str) -> Int? { field(send("sue", "STATUS\n"), name)?.to_int() }

type Stop = sigterm | kill | power_loss

// Those who are `absent` don't sign in again.
fn restart(stop: Stop, changed_settings: [Text] = [], absent: [Text] = []) {
  match stop {
    :sigterm => send_sigterm()
    :kill => kill()
    :power_loss => power_loss()
  }

  for (name, _) in clients { close(name) }
  start(changed_settings)
  sign_in_everyone(absent)
}

fn restart_with_cutoff(stop: Stop, cutoff: Int) { restart(stop, arguments(cutoff)) }

test "quotes and marks survive a restart" with scenarios {
  with_server(() => {
    expect send("sip", "QUOTE 10 ACME NYSE 99 101\nQUOTE 20 ACME NYSE 99 -\n") == "OK\nOK\n"
    expect send("sip", "COMPLETE 15\n") == "OK\n"
    restart(each(Stop.all))
    expect status("quotes") == 2 and status("quotes_complete") == 15
  })
}

test "a malformed line ends the connection, and nothing after it is run" with scenarios {
  with_server(() => {
    reply = write_bytes("sip", "QUOTE 10 ACME\nQUOTE 20 ACME NYSE 99 101\n", 1s)
    expect reply.bytes() == "ERR syntax\n" and reply.is_closed()
    expect status("quotes") == 0
  })
}

test "a line that isn't UTF-8 is malformed" with scenarios {
  with_server(() => {
    raise_alerts(1)
    _ = send("ann", "NEXT\n")
    expect write_bytes("ann", concat(["CLOSE 1 exempt caf", [0xE9], "\n"]), 1s).bytes()
      == "ERR syntax\n"
    expect field(send("sue", "SHOW 1\n"), "stage") == "assigned"
  })
}

test "the lines before a malformed or overlong one still count, and no later mark does"
    with scenarios {
  with_server(() => {
    (line, refusal) = each(
      ("QUOTE 20 ACME NYSE 99 1O1", "ERR syntax"),
      ("QUOTE 20 ACME NYSE 99 101{" ".repeat(5_000)}", "ERR too_long"),
    )
    reply =
      write_bytes("sip", "COMPLETE 5\r\nQUOTE 10 ACME NYSE 99 101\r\n{line}\nCOMPLETE 30\n", 1s)
    expect reply.bytes() == "OK\nOK\n{refusal}\n" and reply.is_closed()
    expect status("quotes") == 1 and status("quotes_complete") == 5
  })
}

test "a client needs a token for its role" with scenarios {
  with_server(() => {
    (line, refusal) = each(
      ("STATUS", "ERR syntax\n"),
      ("LOGIN supervisor guess", "ERR denied\n"),
      ("LOGIN supervisor {token("ann")}", "ERR denied\n"),
      ("LOGIN quotes {token("oms")}", "ERR denied\n"),
    )
    reply = write_bytes("stranger", "{line}\nSTATUS\n", 1s)
    expect reply.bytes() == refusal and reply.is_closed()
  })
}

test "a client can't make another role's requests" with scenarios {
  with_server(() => {
    (name, line) = each(
      ("sue", "QUOTE 10 ACME NYSE 99 101"),
      ("sip", "STATUS"),
      ("oms", "QUOTE 10 ACME NYSE 99 101"),
      ("ann", "OPEN * 0"),
      ("ann", "STATUS"),
      ("oms", "SHOW 1"),
      ("sip", "EVIDENCE 1"),
      ("sue", "NEXT"),
      ("oms", "CLOSE 1 exempt ISO"),
      ("sip", "SELFHELP NYSE on 1000"),
      ("oms", "SELFHELP NYSE on 1000"),
      ("ann", "SELFHELP NYSE on 1000"),
    )
    expect send(name, "{line}\n") == "ERR syntax\n"
  })
}

test "a client that has signed in may stay quiet" with scenarios {
  with_server(() => {
    wait(2h, jumps: 10)
    expect send("sip", "QUOTE 10 ACME NYSE 99 101\n") == "OK\n"
  })
}

test "a quote from before its feed's mark is refused" with scenarios {
  with_server(() => {
    since = checkpoint()
    expect send("sip", "COMPLETE 20\nQUOTE 19 ACME NYSE 99 101\nQUOTE 20 ACME NYSE 99 101\n")
      == "OK\nERR late\nOK\n"
    expect since.was_logged(`"feed":"sip","reason":"late","count":1`)
  })
}

test "a timestamp over a minute ahead is refused, so it can't block a feed" with scenarios {
  with_server(() => {
    now = checkpoint().at * 1_000
    expect send("sip", "COMPLETE {now + 61_000_000}\nQUOTE {now + 61_000_000} ACME NYSE 99 101\n")
      == "ERR future\nERR future\n"
    expect send("sip", "QUOTE {now} ACME NYSE 99 101\nCOMPLETE {now + 59_000_000}\n") == "OK\nOK\n"
  })
}

// ## Raising alerts

test "an execution waits for the quotes at its instant, even through a restart" with scenarios {
  with_server(() => {
    expect send("sip", "QUOTE 10 ACME NYSE 99 105\nCOMPLETE 50\n") == "OK\nOK\n"
    expect send("oms", "EXECUTION 50 ACME IEX buy 103 e1\n") == "OK\n"
    restart(each(Stop.all))
    expect status("waiting_executions") == 1
    expect send("sue", "SHOW 1\n") == "ERR unknown\n"

    _ = send("sip", "QUOTE 51 ACME NYSE 99 104\nQUOTE 50 ACME NYSE 99 102\nCOMPLETE 51\n")
    expect status("waiting_executions") == 0
    expect send("sue", "SHOW 1\n").starts_with(
      "ALERT 1 execution=e1 time=50 symbol=ACME venue=IEX side=buy price=103 "
        + "best_venue=NYSE best_price=102 best_time=50 raised="
    )
  })
}

test "an execution that's sent again raises no second alert" with scenarios {
  with_server(() => {
    _ = send("sip", "QUOTE 10 ACME NYSE 99 101\nCOMPLETE 60\n")
    expect send("oms", "EXECUTION 50 ACME IEX sell 98 e1\n") == "OK\n"
    restart(each(Stop.all))
    expect send("oms", "EXECUTION 50 ACME IEX sell 98 e1\nEXECUTION 50 ACME IEX sell 97 e1\n")
      == "OK\nERR conflict\n"
    expect status("alerts") == 1
  })
}

test "a copy that differs in its sweep mark is a conflict, even after a restart" with scenarios {
  with_server(() => {
    (sent, other) = each(("e1 sweep", "e1"), ("e1", "e1 sweep"))
    complete_quotes()
    expect send("oms", trade_through_line(sent)) == "OK\n"
    restart(each(Stop.all))
    expect send("oms", trade_through_line(sent) + trade_through_line(other)) == "OK\nERR conflict\n"
    expect flagged_executions() == ["e1"]
  })
}

test "an execution waits for every quote feed, until a silent one is removed" with scenarios {
  with_server(() => {
    restart(:sigterm, [listing("QUOTE_FEEDS", ["sip", "bats"])])
    _ = send("sip", "QUOTE 10 ACME NYSE 99 101\nCOMPLETE 60\n")
    _ = send("oms", "EXECUTION 50 ACME IEX sell 98 e1\n")
    expect status("alerts") == 0

    restart(:kill, [listing("QUOTE_FEEDS", ["sip"])])
    expect status("alerts") == 1
  })
}

// Restarts the server with a second feed of each kind.
fn add_feeds() {
  restart(:sigterm, [
    listing("QUOTE_FEEDS", ["sip", "bats"]),
    listing("EXECUTION_FEEDS", ["oms", "algo"]),
  ])
  sign_in("bats", "quotes")
  sign_in("algo", "executions")
}

test "each feed has its own mark, and the slowest of each kind counts" with scenarios {
  with_server(() => {
    add_feeds()
    for (feed, mark) in [("sip", 90), ("bats", 70), ("oms", 60), ("algo", 40)] {
      expect send(feed, "COMPLETE {mark}\n") == "OK\n"
    }

    expect send("sip", "QUOTE 80 ACME NYSE 99 101\n") == "ERR late\n"
    expect send("bats", "QUOTE 80 ACME BATS 99 101\n") == "OK\n"
    expect send("oms", "EXECUTION 39 ACME IEX buy 102 e1\n") == "ERR late\n"
    expect send("oms", "EXECUTION 40 ACME IEX buy 102 e2\n") == "OK\n"
    expect send("algo", "EXECUTION 80 ACME IEX buy 102 e3\nEXECUTION 90 ACME IEX buy 102 e4\n")
      == "OK\nOK\n"
    expect send("sue", "STATUS\n")
      == "OK quotes=1 quotes_complete=70 executions_complete=40 waiting_executions=2 alerts=0\n"
  })
}

test "feeds that act at once raise one alert, against the best quote" with scenarios {
  with_server(() => {
    add_feeds()
    scripts: List<(Text, List<Text>)> = [
      ("sip", ["QUOTE 10 ACME NYSE 99 101\n", "COMPLETE 100\n"]),
      ("bats", ["QUOTE 50 ACME BATS 99 100\n", "COMPLETE 100\n"]),
      ("oms", [trade_through_line("e1"), "COMPLETE 100\n"]),
      ("algo", [trade_through_line("e1"), "COMPLETE 100\n"]),
    ]
    simulate(only: [], () => tasks.map(scripts, ((feed, lines)) => {
      wait(Duration.from_ms(150 * Sim.below(3)))
      for line in lines { expect send(feed, line) == "OK\n" }
    }))

    expect flagged_executions() == ["e1"]
    expect field(send("sue", "SHOW 1\n"), "best_venue") == "BATS"
  })
}

test "many connections can send large batches at once" with scenarios {
  with_server(() => {
    complete_quotes()
    connections = List.filled_by(feeds.max_large_batches + 2, i => "oms-{i}")
    for name in connections { sign_in(name, "executions") }

    simulate(only: [], () => tasks.map(connections, name => {
      lines = List.filled_by(12, i => trade_through_line("{name}-{i}")).join("")
      reply = write_bytes_until(name, lines, 10s, so_far => so_far.bytes().size == 12 * 3)
      expect reply.bytes() == "OK\n".repeat(12)
    }))

    expect status("alerts") == 12 * connections.size
  })
}

test "a new cutoff applies to the executions that are judged after the restart that sets it"
    with scenarios {
  with_server(() => {
    stop = each(Stop.all)
    _ = send("sip", "QUOTE 1000 ACME NYSE 99 101\nCOMPLETE 1102\n")
    for time in [1_100, 1_101, 1_200, 1_201] {
      _ = send("oms", "EXECUTION {time} ACME IEX buy 102 e{time}\n")
    }

    expect flagged_executions() == ["e1100"]

    // The one that was cleared stays so, even if it's sent again. Those that were waiting get the
    // new cutoff.
    restart_with_cutoff(stop, 200)
    expect send("oms", "EXECUTION 1101 ACME IEX buy 102 e1101\n") == "OK\n"
    _ = send("sip", "COMPLETE 2000\n")
    expect flagged_executions() == ["e1100", "e1200"]

    // A shorter one withdraws no alert.
    restart_with_cutoff(stop, 0)
    _ = send(
      "oms",
      "EXECUTION 1000 ACME IEX buy 102 e1000\nEXECUTION 1001 ACME IEX buy 102 e1001\n",
    )
    expect flagged_executions() == ["e1100", "e1200", "e1000"]
  })
}

fn flagged_executions() -> List<Text> {
  send("sue", "OPEN * 0\n").lines().filter_map(line => field(line, "execution"))
}

test "old quotes are dropped once every feed is a second past them" with scenarios {
  with_server(() => {
    for time in [10, 20, 1_999_950, 2_000_010] {
      _ = send("sip", "QUOTE {time} ACME NYSE 99 101\n")
    }

    _ = send("sip", "COMPLETE 3000000\n")
    expect status("quotes") == 4
    expect send("oms", "COMPLETE 2000000\n") == "OK\n"
    expect status("quotes") == 3

    restart(each(Stop.all))
    expect send("oms", "EXECUTION 1999999 ACME IEX buy 102 e1\n") == "ERR late\n"
    expect send("oms", "EXECUTION 2000000 ACME IEX buy 102 e2\n") == "OK\n"
    expect field(send("sue", "SHOW 1\n"), "best_time") == "1999950"

    _ = send("sip", "COMPLETE 4000000\n")
    _ = send("oms", "COMPLETE 3000009\n")
    expect status("quotes") == 2
    _ = send("oms", "COMPLETE 4000000\n")
    expect status("quotes") == 1
  })
}

// ## Reviewing alerts

fn complete_quotes() {
  expect send("sip", "QUOTE 10 ACME NYSE 99 101\nCOMPLETE 100\n") == "OK\nOK\n"
}

// After `complete_quotes`, each of these raises an alert at once.
fn trade_through_line(id: Str, venue: Str = "IEX") -> Text {
  "EXECUTION 50 ACME {venue} buy 102 {id}\n"
}

fn raise_alerts(count: Int) {
  complete_quotes()
  for i in 1..=count { expect send("oms", trade_through_line("e{i}")) == "OK\n" }
}

fn alert_id(reply: Str) -> Int? { (try reply.strip_prefix("ALERT ")).cut(' ').0.to_int() }

test "an alert stays with its analyst until they close it, even through a restart" with scenarios {
  with_server(() => {
    stop = each(Stop.all)
    raise_alerts(3)
    expect alert_id(send("ann", "NEXT\n")) == 1
    restart(stop)
    expect alert_id(send("bob", "NEXT\n")) == 2
    expect alert_id(send("ann", "NEXT\n")) == 1

    expect send("ann", "CLOSE 1 exempt an ISO order\n") == "OK\n"
    closed = send("sue", "SHOW 1\n")
    expect field(closed, "analyst") == "ann"
    expect closed.ends_with(" verdict=exempt note=an ISO order\n")
    expect alert_id(send("ann", "NEXT\n")) == 3

    restart(stop)
    expect send("sue", "SHOW 1\n") == closed
    expect alert_id(send("ann", "NEXT\n")) == 3
    expect send("cy", "NEXT 0\n") == "NONE\n"
  })
}

test "an alert's line and its log lines report all that happened" with scenarios {
  with_server(() => {
    verdict = each("violation", "exempt", "bad_data")
    since = checkpoint()
    _ = send("oms", "EXECUTION 50 ACME IEX sell 97 e1\n")
    wait(10s)
    raised_at = checkpoint().at / 1_000
    complete_quotes()
    wait(10s)
    _ = send("bob", "NEXT\n")
    closed_at = checkpoint().at / 1_000
    expect send("bob", "CLOSE 1 {verdict} as discussed\n") == "OK\n"

    shown = send("sue", "SHOW 1\n")
    (raised, closed) =
      (field(shown, "raised")?.to_int() else 0, field(shown, "closed")?.to_int() else 0)
    expect raised / 1_000_000 == raised_at and closed / 1_000_000 == closed_at
    expect shown
      == "ALERT 1 execution=e1 time=50 symbol=ACME venue=IEX side=sell price=97 "
        + "best_venue=NYSE best_price=99 best_time=10 raised={raised} "
        + "stage=closed analyst=bob closed={closed} verdict={verdict} note=as discussed\n"
    expect since.was_logged(
      `"execution":"e1","symbol":"ACME","venue":"IEX","side":"sell","best_venue":"NYSE",`
        + `"alert":1,"price":97,"best_price":99`
    )
    expect since.was_logged("\"analyst\":\"bob\",\"verdict\":\"{verdict}\",\"alert\":1")
  })
}

test "an analyst can close only their own alert, and only once" with scenarios {
  with_server(() => {
    raise_alerts(2)
    _ = send("ann", "NEXT\n")
    expect send("bob", "CLOSE 1 exempt a\nCLOSE 2 exempt a\nCLOSE 3 exempt a\nCLOSE 0 exempt a\n")
      == "ERR not_yours\nERR not_yours\nERR unknown\nERR unknown\n"
    expect send("ann", "CLOSE 1 violation first\nCLOSE 1 exempt second\n") == "OK\nERR closed\n"
    expect field(send("sue", "SHOW 1\n"), "note") == "first"
  })
}

test "an analyst is shown the alerts that were given to them, and no others" with scenarios {
  with_server(() => {
    raise_alerts(4)
    _ = send("ann", "NEXT\nCLOSE 1 exempt ISO\nNEXT\n")
    _ = send("bob", "NEXT\n")
    for id in 1..=2 {
      expect send("ann", "SHOW {id}\n") == send("sue", "SHOW {id}\n")
    }

    for id in [1, 2, 4] { expect send("bob", "SHOW {id}\n") == "ERR not_yours\n" }

    for id in [0, 5] { expect send("bob", "SHOW {id}\n") == "ERR unknown\n" }

    expect alert_id(send("bob", "SHOW 3\n")) == 3
  })
}

// ## Closing an analyst's alert for them

// There are three alerts, and ann holds the first. A second supervisor, sam, has signed in.
fn with_held_alert(scenario: fn()) {
  with_one_second_cutoff(() => {
    sign_in("sam", "supervisor")
    expect send("sip", "QUOTE 1000 ACME NYSE 9999 10001\nCOMPLETE 2000\n") == "OK\nOK\n"
    for i, time in [1_500, 1_600, 1_700] {
      expect send("oms", "EXECUTION {time} ACME IEX buy 10002 e{i + 1}\n") == "OK\n"
    }

    expect alert_id(send("ann", "NEXT\n")) == 1
    scenario()
  })
}

test "a supervisor closes the alert of an analyst who has left" with scenarios {
  with_held_alert(() => {
    restart(:sigterm, [listing("ANALYSTS", ["bob", "cy"])], absent: ["ann"])
    wait(10s)
    asked_at = checkpoint().at
    expect send("sue", "CLOSE 1 exempt Ann has left. It was a sweep.\n") == "OK\n"
    answered_at = checkpoint().at

    shown = send("sue", "SHOW 1\n")
    closed = field(shown, "closed")?.to_int() else 0
    expect asked_at <= closed / 1_000 <= answered_at
    expect shown.ends_with(
      " stage=closed analyst=ann supervisor=sue closed={closed} "
        + "verdict=exempt note=Ann has left. It was a sweep.\n"
    )
    expect open_ids("* 0") == [2, 3]

    restart(each(Stop.all), absent: ["ann"])
    expect send("sue", "SHOW 1\n") == shown
  })
}

test "a supervisor's disposition stands, and its analyst moves on" with scenarios {
  with_held_alert(() => {
    since = checkpoint()
    expect send("sue", "CLOSE 1 violation No exception applies.\n") == "OK\n"
    expect send("ann", "CLOSE 1 exempt Mine.\n") == "ERR closed\n"
    expect send("bob", "CLOSE 1 exempt Mine.\n") == "ERR not_yours\n"
    expect send("sam", "CLOSE 1 exempt Mine.\n") == "ERR closed\n"
    expect alert_id(send("ann", "NEXT 0\n")) == 2 and alert_id(send("bob", "NEXT 0\n")) == 3
    expect send("sue", "SHOW 1\n").ends_with(" verdict=violation note=No exception applies.\n")

    expect since.was_logged(`"analyst":"ann","supervisor":"sue","verdict":"violation","alert":1`)
    expect not since.was_logged("No exception")
  })
}

test "a supervisor's refused disposition changes nothing" with scenarios {
  with_held_alert(() => {
    open = send("sam", "OPEN * 0\n")
    expect send("sue", "CLOSE 2 exempt Early.\n") == "ERR not_yours\n"
    expect send("sue", "CLOSE 4 exempt None.\n") == "ERR unknown\n"
    expect send("sue", "CLOSE 1 exempt\n") == "ERR syntax\n"
    expect send("sam", "OPEN * 0\n") == open
    expect alert_id(send("bob", "NEXT 0\n")) == 2 and alert_id(send("ann", "NEXT 0\n")) == 1
  })
}

test "a supervisor can't replace an analyst's disposition" with scenarios {
  with_held_alert(() => {
    expect send("ann", "CLOSE 1 bad_data The quote was wrong.\n") == "OK\n"
    expect send("sue", "CLOSE 1 violation I disagree.\n") == "ERR closed\n"
    shown = send("sue", "SHOW 1\n")
    expect shown.ends_with(
      " stage=closed analyst=ann closed={field(shown, "closed") else ""} "
        + "verdict=bad_data note=The quote was wrong.\n"
    )
  })
}

test "someone who has both roles is recorded in the one that they signed in with" with scenarios {
  with_held_alert(() => {
    restart(:sigterm, [listing("SUPERVISORS", ["sue", "sam", "ann"])])
    expect request_once("ann", "supervisor", "CLOSE 1 exempt ISO") == "OK"
    _ = send("bob", "NEXT\n")
    expect send("ann", "CLOSE 2 exempt ISO\n") == "ERR not_yours\n"
    _ = send("ann", "NEXT\nCLOSE 3 exempt ISO\n")

    restart(each(Stop.all))
    expect send("sue", "SHOW 1\n").contains(" analyst=ann supervisor=ann closed=")
    expect send("sue", "SHOW 3\n").contains(" analyst=ann closed=")
  })
}

// Restarts the server with some of the analysts at work, and returns their names. Each of the
// others is either away or no longer listed.
fn change_staff(edit rng: random.Rng) -> List<Text> {
  var analysts: List<Text> = ["ann", "bob", "cy"]
  rng.shuffle(edit analysts)
  at_work = 1 + rng.below(3)
  listed = at_work + rng.below(4 - at_work)
  restart(
    Stop.all[rng.below(3)],
    [listing("ANALYSTS", analysts[..listed])],
    absent: analysts[at_work..],
  )
  copy analysts[..at_work]
}

// Has each person try to close the alert, with their name as the note. Returns how many could.
fn try_closing(id: Int, people: [(Text, Text)]) -> Size {
  people.count(((name, role)) => {
    if role == "analyst" { _ = request_once(name, role, "NEXT 0") }
    request_once(name, role, "CLOSE {id} exempt {name}") == "OK"
  })
}

test "whoever has gone, those at work can close every alert, each in their own name"
    with scenarios {
  with_server(() => {
    var rng = random.new(each(0..8)), analysts = List<Text>()
    raise_alerts(8)
    for _ in 0..3 {
      analysts = change_staff(edit rng)
      for name in analysts {
        id = alert_id(send(name, "NEXT 0\n")) else continue
        if rng.below(3) == 0 { expect send(name, "CLOSE {id} exempt {name}\n") == "OK\n" }
      }
    }

    var people: List<(Text, Text)> = [("sue", "supervisor")]
    for name in analysts { people.push((name, "analyst")) }
    for id in open_ids("* 0") {
      rng.shuffle(edit people)
      expect try_closing(id, people) == 1
    }

    _ = change_staff(edit rng)
    expect open_ids("* 0") == []
    for id in 1..=8 {
      shown = send("sue", "SHOW {id}\n")
      expect field(shown, "note") == (field(shown, "supervisor") else field(shown, "analyst"))
    }
  })
}

// ## Evidence

fn with_one_second_cutoff(scenario: fn()) {
  with_server(() => {
    restart_with_cutoff(:sigterm, 1_000_000)
    scenario()
  })
}

fn joined(lines: [Text]) -> Text { "{lines.join("\n")}\n" }

// Sends lines that all have to be accepted.
fn expect_ok(connection: Str, lines: [Text]) {
  expect send(connection, joined(lines)) == "OK\n".repeat(lines.size)
}

// Raises alert 1, which has a line in each state. Returns its evidence.
fn raise_with_every_state() -> Text {
  expect_ok("oms", ["EXECUTION 5000000 ACME IEX buy 10002 e1"])
  expect_ok("sip", [
    "QUOTE 5000001 ACME NYSE 9999 10005",
    "QUOTE 5000001 ACME EDGX 9999 10000",
    "QUOTE 4500000 ACME NYSE 9999 10001",
    "QUOTE 4600000 ACME IEX - 10000",
    "QUOTE 1000000 ACME BATS 9990 9995",
    "QUOTE 4000000 ACME ARCA 9998 10002",
    "QUOTE 4700000 BETA MEMX 500 501",
    "COMPLETE 6000000",
  ])
  joined([
    "OK 4 cutoff=1000000 exceptions=none",
    "MARKET venue=ARCA time=4000000 bid=9998 offer=10002 state=clear",
    "MARKET venue=BATS time=1000000 bid=9990 offer=9995 state=stale",
    "MARKET venue=IEX time=4600000 bid=- offer=10000 state=own",
    "MARKET venue=NYSE time=4500000 bid=9999 offer=10001 state=through",
  ])
}

test "a supervisor sees any alert's evidence, and an analyst that of their own" with scenarios {
  with_one_second_cutoff(() => {
    expected = raise_with_every_state()
    expect send("sue", "EVIDENCE 1\n") == expected
    expect send("sue", "EVIDENCE 0\n") == "ERR unknown\n"
    for request in ["EVIDENCE 1\n", "SHOW 1\n"] { expect send("ann", request) == "ERR not_yours\n" }
    expect send("ann", "EVIDENCE 2\n") == "ERR unknown\n"

    expect alert_id(send("ann", "NEXT\n")) == 1
    expect send("ann", "EVIDENCE 1\n") == expected
    expect send("bob", "EVIDENCE 1\n") == "ERR not_yours\n"

    expect send("sue", "CLOSE 1 violation No exception applies.\n") == "OK\n"
    expect send("ann", "EVIDENCE 1\n") == expected
    shown = send("ann", "SHOW 1\n")
    expect shown == send("sue", "SHOW 1\n") and field(shown, "supervisor") == "sue"
  })
}

test "evidence outlasts later quotes, a crash and a new cutoff" with scenarios {
  with_one_second_cutoff(() => {
    expected = raise_with_every_state()
    expect_ok("sip", ["QUOTE 7000000 ACME BATS 9000 9001", "COMPLETE 60000000"])
    expect_ok("oms", ["COMPLETE 60000000"])
    expect status("quotes") == 6

    restart_with_cutoff(each(Stop.all), 5)
    expect send("sue", "EVIDENCE 1\n") == expected
    restart(:sigterm)
    expect send("sue", "EVIDENCE 1\n") == expected
  })
}

test "a quote that stood a second before the execution is kept for its flicker" with scenarios {
  with_one_second_cutoff(() => {
    expect_ok("sip", [
      "QUOTE 1000000 ACME NYSE 9999 10002",
      "QUOTE 4500000 ACME NYSE 9999 10001",
      "COMPLETE 5400000",
    ])
    expect_ok("oms", ["COMPLETE 5400000"])
    restart(each(Stop.all))
    expect_ok("oms", [
      "EXECUTION 5499999 ACME IEX buy 10002 e1",
      "EXECUTION 5500000 ACME IEX buy 10002 e2",
    ])

    // The second mark leaves only the evidence.
    for mark in [6_000_000, 60_000_000] {
      for feed in ["sip", "oms"] { expect_ok(feed, ["COMPLETE {mark}"]) }
      line = "MARKET venue=NYSE time=4500000 bid=9999 offer=10001 state=through"
      expect send("sue", "EVIDENCE 1\n") == joined([
        "OK 1 cutoff=1000000 exceptions=flicker",
        "{line} flicker_time=1000000 flicker_price=10002",
      ])
      expect send("sue", "EVIDENCE 2\n") == joined(["OK 1 cutoff=1000000 exceptions=none", line])
    }
  })
}

test "a sell's flicker is the latest low bid that wasn't replaced" with scenarios {
  with_one_second_cutoff(() => {
    expect_ok("sip", [
      "QUOTE 4100000 ACME NYSE 9997 10005",
      "QUOTE 4200000 ACME NYSE 9998 10005",
      "QUOTE 4300000 ACME NYSE 10000 10005",
      "QUOTE 4100000 ACME ARCA - 10005",
      "QUOTE 4400000 ACME ARCA 9990 10005",
      "QUOTE 4400000 ACME ARCA 9999 10005",
      "COMPLETE 6000000",
    ])
    expect_ok("oms", ["EXECUTION 5000000 ACME IEX sell 9998 e1"])
    expect send("sue", "EVIDENCE 1\n") == joined([
      "OK 2 cutoff=1000000 exceptions=none",
      "MARKET venue=ARCA time=4400000 bid=9999 offer=10005 state=through",
      "MARKET venue=NYSE time=4300000 bid=10000 offer=10005 state=through flicker_time=4200000 flicker_price=9998",
    ])
  })
}

test "an alert with exceptions is raised and reviewed like any other" with scenarios {
  with_one_second_cutoff(() => {
    expect_ok("sip", [
      "QUOTE 4500000 ACME NYSE 9999 10001",
      "QUOTE 4600000 ACME IEX 10001 10003",
      "QUOTE 4800000 ACME IEX 10002 10003",
      "COMPLETE 6000000",
    ])
    e2 = "EXECUTION 4900000 ACME IEX buy 10003 e2"
    expect_ok("oms", ["EXECUTION 4700000 ACME IEX buy 10003 e1", "{e2} sweep"])
    expect field(send("sue", "EVIDENCE 1\n"), "exceptions") == "none"
    expect field(send("sue", "EVIDENCE 2\n"), "exceptions") == "sweep,crossed"

    expect send("oms", "{e2} sweep\n{e2}\n") == "OK\nERR conflict\n"
    expect_ok("oms", ["EXECUTION 4900000 ACME IEX buy 10001 e3 sweep"])
    expect send("oms", "EXECUTION 4900000 ACME IEX buy 10001 e4 iso\n") == "ERR syntax\n"
    expect status("alerts") == 2
    expect alert_id(send("ann", "NEXT\n")) == 1
    expect send("bob", "NEXT\n").starts_with(
      "ALERT 2 execution=e2 time=4900000 symbol=ACME venue=IEX side=buy price=10003 best_venue=NYSE "
    )
    expect send("bob", "CLOSE 2 violation It wasn't a sweep.\n") == "OK\n"
  })
}

// ## Self-help

const nyse_through = "MARKET venue=NYSE time=4500000 bid=9999 offer=10001 state=through"

// Raises an alert at each of the times, whose only line is `nyse_through`.
fn trade_through_nyse(times: [Int]) {
  expect_ok("sip", ["QUOTE 4500000 ACME NYSE 9999 10001", "COMPLETE 6000000"])
  for i, time in times {
    expect_ok("oms", ["EXECUTION {time} ACME IEX buy 10002 e{i + 1}"])
  }
}

fn expect_self_help(id: Int, since: Int?) {
  expect send("sue", "EVIDENCE {id}\n") == joined(match since {
    some(time) => ["OK 1 cutoff=1000000 exceptions=self_help", "{nyse_through} self_help={time}"]
    none => ["OK 1 cutoff=1000000 exceptions=none", nyse_through]
  })
}

test "self-help begins at its notice's time" with scenarios {
  with_one_second_cutoff(() => {
    expect_ok("sue", ["SELFHELP NYSE on 4600000"])
    trade_through_nyse([4_599_999, 4_600_000])
    expect_self_help(1, none)
    expect_self_help(2, 4_600_000)
  })
}

test "self-help ends when it's lifted, even if that notice is entered first" with scenarios {
  with_one_second_cutoff(() => {
    expect_ok("sue", [
      "SELFHELP NYSE off 4800000",
      "SELFHELP NYSE on 4600000",
      "SELFHELP NYSE on 4600000",
    ])
    trade_through_nyse([4_799_999, 4_800_000])
    expect_self_help(1, 4_600_000)
    expect_self_help(2, none)
  })
}

test "only a through line shows self-help, and the exception needs all of them to" with scenarios {
  with_one_second_cutoff(() => {
    expect_ok("sue", [
      "SELFHELP NYSE on 4600000",
      "SELFHELP NYSE off 4600000",
      "SELFHELP ARCA on 2000",
      "SELFHELP ARCA on 1000",
      "SELFHELP BATS on 1000",
    ])
    expect_ok("sip", [
      "QUOTE 4500000 ACME NYSE 9999 10001",
      "QUOTE 4500000 ACME ARCA 9999 10000",
      "QUOTE 4500000 ACME BATS 9999 10002",
      "COMPLETE 6000000",
    ])
    expect_ok("oms", ["EXECUTION 5000000 ACME IEX buy 10002 e1"])
    expect field(send("sue", "SHOW 1\n"), "best_venue") == "ARCA"
    expect send("sue", "EVIDENCE 1\n") == joined([
      "OK 3 cutoff=1000000 exceptions=none",
      "MARKET venue=ARCA time=4500000 bid=9999 offer=10000 state=through self_help=2000",
      "MARKET venue=BATS time=4500000 bid=9999 offer=10002 state=clear",
      nyse_through,
    ])
  })
}

test "self-help comes last in a line and in the exceptions, and the review goes on" with scenarios {
  with_one_second_cutoff(() => {
    expect_ok("sue", ["SELFHELP NYSE on 1000"])
    expect_ok("sip", [
      "QUOTE 4100000 ACME NYSE 9999 10003",
      "QUOTE 4500000 ACME NYSE 9999 10001",
      "QUOTE 4800000 ACME IEX 10002 10003",
      "COMPLETE 6000000",
    ])
    expect_ok("oms", ["EXECUTION 4900000 ACME IEX buy 10003 e1 sweep"])
    expect alert_id(send("ann", "NEXT\n")) == 1
    expect send("ann", "EVIDENCE 1\n") == joined([
      "OK 2 cutoff=1000000 exceptions=sweep,crossed,flicker,self_help",
      "MARKET venue=IEX time=4800000 bid=10002 offer=10003 state=own",
      "{nyse_through} flicker_time=4100000 flicker_price=10003 self_help=1000",
    ])
    expect_ok("ann", ["CLOSE 1 violation The notice was a mistake."])
  })
}

test "a notice from before the feeds' marks is taken, and outlasts restarts" with scenarios {
  with_one_second_cutoff(() => {
    for feed in ["sip", "oms"] { expect_ok(feed, ["COMPLETE 4000000"]) }
    expect_ok("sue", ["SELFHELP NYSE on 1000000"])
    restart(each(:kill, :power_loss))
    restart(:sigterm)
    expect_ok("sip", ["QUOTE 4500000 BETA NYSE 501 503", "COMPLETE 6000000"])
    expect_ok("oms", ["EXECUTION 5000000 BETA IEX sell 500 e1"])
    expect send("sue", "EVIDENCE 1\n") == joined([
      "OK 1 cutoff=1000000 exceptions=self_help",
      "MARKET venue=NYSE time=4500000 bid=501 offer=503 state=through self_help=1000000",
    ])
  })
}

test "a refused notice records nothing" with scenarios {
  with_one_second_cutoff(() => {
    expect send("ann", "SELFHELP NYSE on 1000\n") == "ERR syntax\n"
    for line in ["SELFHELP * on 1000", "SELFHELP NYSE yes 1000", "SELFHELP NYSE on"] {
      expect request_once("sue", "supervisor", line) == "ERR syntax"
    }

    in_an_hour = checkpoint().at * 1_000 + 3_600_000_000
    expect send("sue", "SELFHELP NYSE on {in_an_hour}\n") == "ERR future\n"
    expect status("alerts") == 0
    trade_through_nyse([4_599_999, 4_600_000])
    for id in 1..=2 { expect_self_help(id, none) }

    // It has no effect when its time comes, either.
    wait(2h, jumps: 10)
    restart(each(Stop.all))
    expect_ok("sip", ["QUOTE {in_an_hour} ACME NYSE 9999 10001", "COMPLETE {in_an_hour + 1}"])
    expect_ok("oms", ["EXECUTION {in_an_hour} ACME IEX buy 10002 e3"])
    expect field(send("sue", "EVIDENCE 3\n"), "exceptions") == "none"
  })
}

test "a late or corrected notice counts for later alerts, and changes no evidence" with scenarios {
  with_one_second_cutoff(() => {
    trade_through_nyse([5_000_000])
    for i, notice in ["on 4600000", "on 4700000", "off 4700000"] {
      expect_ok("sue", ["SELFHELP NYSE {notice}"])
      expect_ok("oms", ["EXECUTION 5000000 ACME IEX buy 10002 e{i + 2}"])
    }

    expect_ok("sue", ["SELFHELP NYSE on 4700000"])
    shown: List<Int?> = [none, 4_600_000, 4_700_000, none]
    for i, since in shown { expect_self_help(i + 1, since) }
    restart(each(Stop.all))
    for i, since in shown { expect_self_help(i + 1, since) }
  })
}

test "a notice counts for an execution that was already waiting" with scenarios {
  with_one_second_cutoff(() => {
    expect_ok("oms", ["EXECUTION 5000000 ACME IEX buy 10002 e1"])
    expect_ok("sue", ["SELFHELP NYSE on 4600000"])
    trade_through_nyse([])
    expect_self_help(1, 4_600_000)
  })
}

test "a notice may be up to a minute ahead, and each that's accepted is logged" with scenarios {
  with_server(() => {
    sign_in("sam", "supervisor")
    since = checkpoint()
    (soon, too_far) = (since.at * 1_000 + 59_000_000, since.at * 1_000 + 61_000_000)
    expect send("sue", "SELFHELP NYSE on {too_far}\nSELFHELP NYSE on {soon}\n")
      == "ERR future\nOK\n"
    expect_ok("sam", ["SELFHELP ARCA off 0", "SELFHELP ARCA off 0"])
    restart(each(Stop.all))

    logged = since.log_lines().filter(line => line.contains("self-help notice entered"))
    expect logged.size == 3
    expect logged[0].contains(`"supervisor":"sue","venue":"NYSE","state":"on",`)
    expect logged[0].contains("\"notice_time\":{soon}")
    for line in logged[1..] {
      expect line.contains(`"supervisor":"sam","venue":"ARCA","state":"off","notice_time":0`)
    }
  })
}

// ## People's names

test "a name with a space stops the start, and nothing that's saved changes" with scenarios {
  with_held_alert(() => {
    (variable, name) = each(("ANALYSTS", "Ann Lee"), ("SUPERVISORS", "Sue\u{a0}Ray"))
    before = send("sue", "STATUS\n")
    send_sigterm()
    files = saved_files()

    since = checkpoint()
    start([listing(variable, [name]), listing("QUOTE_FEEDS", ["bats"])])
    expect since.exit_codes() == [2] and since.was_logged("{variable}: ")
    expect not since.was_logged(token_ending)
    expect saved_files() == files

    start([
      listing("QUOTE_FEEDS", ["sip"]),
      listing("ANALYSTS", ["ann", "bob", "zoë"]),
      listing("SUPERVISORS", ["sue", "sam"]),
    ])
    expect request_once("sue", "supervisor", "STATUS") == before.trim()
    next = request_once("zoë", "analyst", "NEXT 0")
    expect alert_id(next) == 2 and next.ends_with(" analyst=zoë")
  })
}

fn saved_files() -> List<List<u8>> {
  List.filled_by(2, i => read_file_bytes("data/state_machine.{i}") else panic("it's missing"))
}

// Returns a setting in the JSON form, which can hold any name.
fn json_listing(variable: Str, owner_of_token: Str, name: Str) -> Text {
  "{variable}=\{\"{token(owner_of_token)}\":{json.encode(name).replace("}", `\u007d`)}}"
}

// Whatever might split a line or a field, or make it read differently, by Unicode's own tables.
fn disruptive_chars() -> List<Char> {
  var chars: List<Char> = ['\u{200b}', '\u{feff}']  // the spaces that have no width
  for property in ["White_Space", "Cc", "Bidi_Control"] {
    for range in (unicode.property_ranges(property) else panic("it's a property")).chunks(2) {
      for code in range[0]..=range[1] { chars.push(Char.of(u32(code)) else panic("it's a Char")) }
    }
  }

  chars
}

test "no person's name can have a character that would disrupt an alert's line" with scenarios {
  with_server(() => {
    variable = each("ANALYSTS", "SUPERVISORS")
    send_sigterm()
    for c in disruptive_chars() {
      for name in ["{c}Ann", "Ann{c}Lee", "Ann{c}"] {
        since = checkpoint()
        start([json_listing(variable, "ann", name)])
        expect since.exit_codes() == [2] and since.was_logged("{variable}: ")
        expect not since.was_logged(token_ending)
      }
    }
  })
}

test "any other name is accepted, and is read back whole from an alert's line" with scenarios {
  with_server(() => {
    name = each(
      List.filled_by(94, i => "{Char(u8(33 + i))}").join(""),  // all of visible ASCII
      "zoë",
      "zoe\u{308}",
      "李明",
      "علی\u{200c}رضا",  // Persian needs this non-joiner.
      "x".repeat(255),
    )
    raise_alerts(1)
    start([json_listing("ANALYSTS", "ann", name), json_listing("SUPERVISORS", "sue", name)])
    expect field(request_once("ann", "analyst", "NEXT"), "analyst") == name
    expect request_once("sue", "supervisor", "CLOSE 1 exempt ISO") == "OK"
    shown = request_once("sue", "supervisor", "SHOW 1")
    expect field(shown, "analyst") == name and field(shown, "supervisor") == name
  })
}

test "a feed's name may have a space" with scenarios {
  with_server(() => {
    start([
      json_listing("QUOTE_FEEDS", "sip", "The SIP"),
      json_listing("EXECUTION_FEEDS", "oms", "Our OMS"),
    ])
    expect request_once("sip", "quotes", "COMPLETE 100") == "OK"
    expect request_once("oms", "executions", "COMPLETE 100") == "OK"
  })
}

// ## Waiting for alerts

test "analysts get alerts in the order that they began to wait" with scenarios {
  with_server(() => {
    _ = send("sip", "QUOTE 10 ACME NYSE 99 101\n")
    _ = send("oms", trade_through_line("e1") + trade_through_line("e2"))
    for name in ["cy", "ann", "bob"] { expect send(name, "NEXT\n") == "" }
    wait(1h, jumps: 10)

    before = checkpoint().at
    _ = send("sip", "COMPLETE 100\n")
    expect alert_id(receive("cy")) == 1 and alert_id(receive("ann")) == 2
    elapsed_ms = checkpoint().at - before
    expect elapsed_ms < 500
    expect receive("bob") == ""

    _ = send("oms", trade_through_line("e3"))
    expect alert_id(receive("bob")) == 3
  })
}

test "an analyst who timed out or hung up isn't given an alert" with scenarios {
  with_server(() => {
    expect send("ann", "NEXT 3\n") == ""
    expect send("bob", "NEXT\n") == ""
    close("bob")
    wait(1s)
    expect receive("ann") == "NONE\n"

    raise_alerts(1)
    expect field(send("sue", "SHOW 1\n"), "stage") == "unassigned"
    expect alert_id(send("cy", "NEXT 0\n")) == 1
  })
}

test "an analyst who waits on two connections doesn't keep an alert from the others"
    with scenarios {
  with_server(() => {
    sign_in("ann-2", "analyst")
    for name in ["ann", "ann-2", "bob"] { expect send(name, "NEXT\n") == "" }
    raise_alerts(2)
    expect ["ann", "ann-2", "bob"].map(name => alert_id(receive(name)) else 0) == [1, 1, 2]
  })
}

test "an analyst who has reconnected gets the alert that went to their old connection"
    with scenarios {
  with_server(() => {
    sign_in("ann-2", "analyst")
    for name in ["ann", "bob", "ann-2"] { expect send(name, "NEXT\n") == "" }
    raise_alerts(1)
    expect alert_id(receive("ann-2")) == 1
    expect receive("bob") == ""
  })
}

const seats: List<Text> = ["ann-1", "ann-2", "ann-3", "bob-1", "bob-2", "cy-1"]

fn receive_at_once(seat: Str) -> Text { write_bytes(seat, "", 10ms).bytes().utf8_lossy() }

// A line in which nobody waits for an alert that they could have.
data PlainLine {
  waiting: List<Text> = [],
  held: Map<Text, Int> = Map(),
  raised: Int = 0,
  assigned: Int = 0,
}

// Returns the id of the alert that each connection is sent.
fn PlainLine.serve(edit self) -> Map<Text, Int> {
  var sent = Map<Text, Int>()
  for seat in @waiting {
    if not @held.has(client_of(seat)) and @assigned < @raised {
      @assigned += 1
      @held[client_of(seat)] = @assigned
    }

    if @held.get(client_of(seat)) is some(id) { sent[seat] = id }
  }

  @waiting.retain(seat => not sent.has(seat))
  sent
}

test "no connection waits while its analyst holds an alert, or while one is free" with scenarios {
  with_server(() => {
    by_supervisor = each(false, true)
    var rng = random.new(each(0..6)), line = PlainLine {}
    complete_quotes()
    for seat in seats { sign_in(seat, "analyst") }

    for _ in 0..60 {
      seat = seats[rng.below(seats.size)]
      var reply = ""  // what has already arrived for `seat`
      match rng.below(8) {
        0 => {
          line.raised += 1
          expect send("oms", trade_through_line("e{line.raised}")) == "OK\n"
        }
        1 => {
          close(seat)
          line.waiting.retain(other => other != seat)
          sign_in(seat, "analyst")
        }
        2..=4 => {
          name = client_of(seat)
          id = line.held.swap_remove(name) else continue
          closer = if by_supervisor { "sue" } else { name }
          expect send(closer, "CLOSE {id} exempt ISO\n") == "OK\n"
        }
        else => {
          if line.waiting.has(seat) { continue }
          line.waiting.push(seat)
          reply = send(seat, "NEXT\n")
        }
      }

      waiting = copy line.waiting
      sent = line.serve()
      for other in waiting {
        arrived = if other == seat and not reply.is_empty() {
          copy reply
        } else {
          receive_at_once(other)
        }

        expect alert_id(arrived) == sent.get(other)
      }
    }
  })
}

// Stops the server, and returns how long that took.
fn shut_down() -> Duration {
  since = checkpoint()
  send_sigterm()
  expect since.exit_codes() == [0]
  Duration.from_ms(checkpoint().at - since.at)
}

test "a shutdown doesn't wait for idle clients" with scenarios {
  with_server(() => { expect shut_down() < 200ms })
}

test "a shutdown ends an analyst's wait" with scenarios {
  with_server(() => {
    expect send("ann", "NEXT\n") == ""
    expect shut_down() < 1s + 200ms  // A waiter looks for a shutdown once a second.
    expect receive("ann") == "NONE\n"
  })
}

// ## Looking up open alerts

fn open_ids(search: Str) -> List<Int> {
  lines = send("sue", "OPEN {search}\n").lines().map(line => copy line)
  expect lines[0] == "OK {lines.size - 1}"
  lines[1..].map(line => alert_id(line) else panic("it isn't an alert"))
}

test "a supervisor finds open alerts by venue and age" with scenarios {
  with_server(() => {
    raise_alerts(2)
    _ = send("oms", trade_through_line("e3", "ARCA"))
    wait(1m)
    _ = send("oms", trade_through_line("e4"))
    _ = send("ann", "NEXT\nCLOSE 1 exempt ISO\nNEXT\n")

    expect open_ids("* 0") == [2, 3, 4]
    expect open_ids("IEX 0") == [2, 4]
    expect open_ids("* 60") == [2, 3]
    expect open_ids("IEX 60") == [2]
    expect open_ids("NYSE 0") == []
    expect open_ids("* 9223372036854775807") == []

    move_clock(-1h)
    expect open_ids("* 0") == [2, 3, 4]
  })
}

test "a long list of open alerts comes in pages" with scenarios {
  with_server(() => {
    complete_quotes()
    _ = send("oms", List.filled_by(101, i => trade_through_line("e{i}")).join(""))
    page = send("sue", "OPEN * 0\n")
    expect page.starts_with("OK 100 more\n") and page.lines().size == 101
    expect open_ids("* 0 1").size == 100
    expect open_ids("* 0 100") == [101]
    expect open_ids("* 0 500") == []
  })
}

// ## The log

test "each alert and disposition is logged once, without the note" with scenarios {
  with_server(() => {
    since = checkpoint()
    raise_alerts(2)
    _ = send("ann", "NEXT\nCLOSE 1 exempt for Mr Smith\nCLOSE 1 exempt again\n")
    restart(each(Stop.all))
    _ = send("oms", trade_through_line("e2") + trade_through_line("e3"))

    raised = since.log_lines().filter(line => line.contains("alert raised"))
    expect raised.size == 3
    for i, line in raised { expect line.contains("\"alert\":{i + 1},") }

    recorded = since.log_lines().filter(line => line.contains("disposition recorded"))
    expect recorded.size == 1
    expect recorded[0].contains(`"analyst":"ann","verdict":"exempt","alert":1`)
    expect not since.was_logged("Smith")
  })
}

test "a burst of alerts is logged in full, even if it's a restart that releases them"
    with scenarios {
  with_server(() => {
    by_restart = each(false, true)
    add_feeds()
    complete_quotes()
    _ = send("oms", List.filled_by(1_001, i => trade_through_line("e{i}")).join(""))
    expect status("waiting_executions") == 1_001

    since = checkpoint()
    if by_restart {
      restart(:kill, [listing("QUOTE_FEEDS", ["sip"])])
    } else {
      expect send("bats", "COMPLETE 100\n") == "OK\n"
    }

    expect since.log_lines().count(line => line.contains("alert raised")) == 1_001
  })
}

test "no token is logged, even one that's refused" with scenarios {
  with_server(() => {
    since = checkpoint()
    restart(:sigterm)
    expect send("a", "LOGIN supervisor {token("ann")}\n") == "ERR denied\n"
    expect send("b", "LOGIN boss {token("sue")}\n") == "ERR syntax\n"
    expect not since.was_logged(token_ending)
  })
}

// Returns what follows "feed" in each warning of refused reports.
fn refusal_warnings(since: scenarios.Checkpoint) -> List<Text> {
  since.log_lines()
    .filter(line => line.contains("reports refused") and line.contains(`"level":"warn"`))
    .filter_map(line => (try line.cut_text(`"feed":`).1).cut('}').0)
}

test "the log warns of a feed's malformed line, and doesn't show it" with scenarios {
  with_server(() => {
    restart(:sigterm, [
      listing("QUOTE_FEEDS", ["sip", "qa"]),
      listing("EXECUTION_FEEDS", ["oms", "xa"]),
    ])
    since = checkpoint()
    lines: List<(Text, Text, Text, Text)> = [
      ("xa", "executions", "EXECUTION 3000 BACpA IEX buy 10002 z", "syntax"),
      ("xa", "executions", "EXECUTION 3000 BAC IEX buy 100.5 z", "syntax"),
      ("xa", "executions", "x".repeat(5_000), "too_long"),
      ("qa", "quotes", "QUOTE 3000 ACME NYSE 0 10001", "syntax"),
    ]
    for (feed, role, line, word) in lines {
      sign_in(feed, role)
      reply = write_bytes(feed, "{line}\n", 1s)
      expect reply.bytes() == "ERR {word}\n" and reply.is_closed()
      close(feed)
    }

    expect send("ann", "NEXT soon\n") == "ERR syntax\n"
    expect refusal_warnings(since) == [
      `"xa","reason":"syntax","count":1`,
      `"xa","reason":"syntax","count":1`,
      `"xa","reason":"too_long","count":1`,
      `"qa","reason":"syntax","count":1`,
    ]
    expect not since.was_logged("BACpA")
  })
}

type Damage = intact | extra_word | cut(at: u8) | overwritten(at: u8, byte: u8) | padded

data FeedLine { is_mark: Bool, time: u8, is_ahead: Bool, price: u8, damage: Damage }

fn FeedLine.bytes_for(self, role: Str) -> List<u8> {
  time = Int(@time) + (if @is_ahead { 1 << 58 } else { 0 })
  line = if @is_mark {
    "COMPLETE {time}"
  } else if role == "quotes" {
    "QUOTE {time} SECRET NYSE 1 {@price}"
  } else {
    "EXECUTION {time} SECRET IEX buy {@price} e1"
  }

  var sent = copy line.bytes
  match @damage {
    :intact => {}
    :extra_word => sent.extend(" SECRET")
    :cut(at) => sent.truncate(Int(at))
    :overwritten(at, byte) => sent[Int(at) % sent.size] = byte
    :padded => sent.grow_by(4_096, ' ')
  }

  concat([sent, "\n"])
}

test "the log counts each refusal that a feed gets, and no one else's" (lines: List<FeedLine>)
    with scenarios {
  with_server(() => {
    (name, role) = each(("sip", "quotes"), ("oms", "executions"), ("ann", "analyst"))
    since = checkpoint()
    var refusals = Map<Text, Int>(), logged = Map<Text, Int>()
    for batch in lines.chunks(3) {
      reply = write_bytes(name, batch.flat_map(line => line.bytes_for(role)), 1s)
      for line in reply.bytes().utf8_lossy().lines() {
        if role != "analyst" and line.strip_prefix("ERR ") is some(word) {
          refusals.increment("\"{name}\",\"reason\":\"{word}\"")
        }
      }

      close(name)
      sign_in(name, role)
    }

    for warning in refusal_warnings(since) {
      (subject, count) = warning.cut_text(`,"count":`)
      logged.get_or_insert(subject, 0) += count?.to_int() else panic("a warning has a count")
    }

    expect logged == refusals
    expect not since.was_logged("SECRET")
  })
}

// ## Clients that act at once

type Step = trade(id: Text) | next(analyst: Text) | close(analyst: Text, id: Int)

// Returns the first two words of the reply, such as "ALERT 1".
fn perform(step: Step) -> Text {
  reply = match step {
    :trade(id) => send("oms", trade_through_line(id))
    :next(analyst) => write_bytes(analyst, "NEXT 2\n", 5s).bytes().utf8_lossy()
    :close(analyst, id) => send(analyst, "CLOSE {id} violation checked\n")
  }

  reply.words().list().first_items(2).join(" ")
}

// A desk that serves one request at a time. It has each alert's analyst, in order.
data SerialDesk { raised: Int, analysts: List<Text> = [], closed: Set<Int> = Set() }

fn SerialDesk.reply(edit self, step: Step) -> Text {
  match step {
    :trade(_) => {
      @raised += 1
      "OK"
    }
    :next(analyst) => {
      for i, holder in @analysts {
        if holder == analyst and not @closed.has(i + 1) { return "ALERT {i + 1}" }
      }

      if @analysts.size == @raised { return "NONE" }
      @analysts.push(analyst)
      "ALERT {@analysts.size}"
    }
    :close(analyst, id) => {
      if id > @raised { return "ERR unknown" }
      if @analysts.get(id - 1) != analyst { return "ERR not_yours" }
      if @closed.add(id) { "OK" } else { "ERR closed" }
    }
  }
}

test "analysts who act at once never claim the same alert" with scenarios {
  with_server(() => {
    raise_alerts(2)
    var scripts: List<List<Step>> = [[:trade("e3"), :trade("e4")]]
    for name in ["ann", "bob", "cy"] {
      scripts.push([:next(name), :close(name, 1), :close(name, 2), :next(name)])
    }

    pace = concurrency_check.Timing { gaps: [0s, 0s, 300ms] }
    calls = concurrency_check.merge(simulate(only: [], () => {
      tasks.map(scripts, steps => steps.map(step => concurrency_check.call(step, pace, perform)))
    }))

    violation = concurrency_check.find_violation(
      SerialDesk { raised: 2 },
      calls,
      (edit model, call) => call.result == model.reply(call.request),
    )
    expect violation is none
  })
}

test "of those who close an alert at once, one gets OK, and theirs is the disposition"
    with scenarios {
  with_held_alert(() => {
    since = checkpoint()
    var closers: List<Text> = ["ann", "sue", "sam"]
    closers.swap(0, each(0..3))
    replies = simulate(only: [], () => {
      tasks.map(closers, name => send(name, "CLOSE 1 exempt {name}\n"))
    })

    expect replies.sorted() == ["ERR closed\n", "ERR closed\n", "OK\n"]
    winner = closers[replies.find("OK\n") else panic("there's one")]
    shown = send("sue", "SHOW 1\n")
    expect field(shown, "analyst") == "ann" and field(shown, "note") == winner
    expect field(shown, "supervisor") == (if winner == "ann" { none } else { some(winner) })

    recorded = since.log_lines().filter(line => line.contains("disposition recorded"))
    expect recorded.size == 1 and recorded[0].contains("\"{winner}\",\"verdict\"")
  })
}

test "evidence of several pages is read whole, while feeds add venues and move on" with scenarios {
  with_server(() => {
    venues: List<Text> = List.filled_by(each(1_000, 1_001), i => "V{i}")
    _ = write_bytes_until(
      "sip",
      joined(venues.map(venue => "QUOTE 10 ACME {venue} 99 101") + ["COMPLETE 100"]),
      10s,
      so_far => so_far.bytes().size == "OK\n".size * (venues.size + 1),
    )
    expect_ok("oms", ["EXECUTION 50 ACME IEX buy 102 e1"])
    _ = send("ann", "NEXT\n")

    lines =
      venues.sorted().map(venue => "MARKET venue={venue} time=10 bid=99 offer=101 state=through")
    expected = "OK {venues.size} cutoff=100 exceptions=none\n{joined(lines)}ERR unknown\n"
    _ = tasks.map(["sue", "ann", "sip", "oms"], name => match name {
      "sip" =>
        expect_ok(name, ["QUOTE 100 ACME V999 1 2", "QUOTE 100 ACME Z 1 2", "COMPLETE 9000000"])
      "oms" => expect_ok(name, ["COMPLETE 9000000"])
      else => {
        reply = write_bytes_until(
          name,
          "EVIDENCE 1\nSHOW 2\n",
          10s,
          so_far => so_far.bytes().ends_with("unknown\n"),
        )
        expect reply.bytes() == expected.bytes
      }
    })
  })
}

test "of notices that race each other and an alert, the alert keeps the one that it first shows"
    with scenarios {
  with_one_second_cutoff(() => {
    sign_in("sam", "supervisor")
    trade_through_nyse([])
    requests: List<(Text, Text)> = [
      ("sue", "SELFHELP NYSE on 4600000"),
      ("sam", "SELFHELP NYSE on 4700000"),
      ("oms", "EXECUTION 5000000 ACME IEX buy 10002 e1"),
    ]
    shown = simulate(only: [], () => tasks.map(requests, ((name, line)) => {
      wait(Duration.from_ms(150 * Sim.below(2)))
      expect_ok(name, [line])
      if name == "oms" { send("ann", "NEXT\n") + send("ann", "EVIDENCE 1\n") } else { "" }
    }))

    expect_ok("oms", ["EXECUTION 5000000 ACME IEX buy 10002 e2"])
    restart(:kill)
    expect_self_help(1, field(shown[2], "self_help")?.to_int())
    expect_self_help(2, 4_700_000)
  })
}

// ## Crashes and a failing disk

// Makes one request on a new connection. Returns "" if the server went away.
fn request_once(name: Str, role: Str, line: Str) -> Text {
  connection = "{name}-once"
  reply = write_bytes_until(
    connection,
    "{login_line(name, role)}{line}\n",
    10s,
    so_far => so_far.bytes().count(byte => byte == '\n') == 2,
  )
  close(connection)
  reply.bytes().utf8_lossy().lines().get(1) else ""
}

test "whatever fails, confirmed work is kept and nothing is done twice" with scenarios {
  with_bare_server(() => {
    execution = "EXECUTION 50 ACME IEX buy 102 e1"
    expect request_once("sip", "quotes", "QUOTE 10 ACME NYSE 99 101") == "OK"
    (executed, completed, assigned, closed) = simulate(
      () => (
        request_once("oms", "executions", execution),
        request_once("sip", "quotes", "COMPLETE 100"),
        request_once("ann", "analyst", "NEXT 1"),
        request_once("ann", "analyst", "CLOSE 1 violation first"),
      )
    )

    power_loss()
    start([])
    shown = request_once("sue", "supervisor", "SHOW 1")
    if executed == "OK" and completed == "OK" { expect field(shown, "execution") == "e1" }
    if alert_id(assigned) == 1 { expect field(shown, "analyst") == "ann" }
    if closed == "OK" { expect field(shown, "note") == "first" }

    // The feeds try again, and then another analyst asks.
    expect request_once("oms", "executions", execution) == "OK"
    expect request_once("sip", "quotes", "COMPLETE 100") == "OK"
    expect field(request_once("sue", "supervisor", "STATUS"), "alerts") == "1"
    next = request_once("bob", "analyst", "NEXT 0")
    if field(shown, "analyst") == "ann" {
      expect next == "NONE"
    } else {
      expect alert_id(next) == 1
    }
  })
}

test "whatever fails, the record says who closed an alert" with scenarios {
  with_held_alert(() => {
    (by_sue, by_ann) = simulate(
      () => (
        request_once("sue", "supervisor", "CLOSE 1 exempt sue"),
        request_once("ann", "analyst", "CLOSE 1 exempt ann"),
      )
    )

    power_loss()
    start([])
    shown = request_once("sam", "supervisor", "SHOW 1")
    if by_sue == "OK" or by_ann == "ERR closed" { expect field(shown, "note") == "sue" }
    if by_ann == "OK" { expect field(shown, "note") == "ann" }
    expect field(shown, "analyst") == "ann"
    expect field(shown, "supervisor")
      == (if field(shown, "note") == "sue" { some("sue") } else { none })
  })
}

test "whatever fails, an alert keeps the evidence that it was raised on" with scenarios {
  with_bare_server(() => {
    for quoted in [
      "10 ACME NYSE 99 102",
      "20 ACME NYSE 99 101",
      "5 ACME IEX 98 -",
      "60 ACME IEX 1 2",
    ] {
      expect request_once("sip", "quotes", "QUOTE {quoted}") == "OK"
    }

    expect request_once("oms", "executions", "EXECUTION 50 ACME IEX buy 102 e1 sweep") == "OK"
    feeds: List<(Text, Text)> = [("sip", "quotes"), ("oms", "executions")]
    _ = simulate(() => feeds.map(((name, role)) => request_once(name, role, "COMPLETE 9000000")))

    power_loss()
    start([])
    for (name, role) in feeds { expect request_once(name, role, "COMPLETE 20000000") == "OK" }
    sign_in("sue", "supervisor")
    expect send("sue", "EVIDENCE 1\n") == joined([
      "OK 2 cutoff=100 exceptions=sweep,flicker",
      "MARKET venue=IEX time=5 bid=98 offer=- state=own",
      "MARKET venue=NYSE time=20 bid=99 offer=101 state=through flicker_time=10 flicker_price=102",
    ])
  })
}

test "whatever fails, a confirmed notice is kept, and an earlier alert doesn't get it"
    with scenarios {
  with_one_second_cutoff(() => {
    expect_ok("sue", ["SELFHELP NYSE on 4600000"])
    trade_through_nyse([5_000_000])
    reply = simulate(() => request_once("sue", "supervisor", "SELFHELP NYSE on 4700000"))

    restart(:power_loss)
    expect_ok("oms", ["EXECUTION 5000000 ACME IEX buy 10002 e2"])
    expect_self_help(1, 4_600_000)
    is_kept = field(send("sue", "EVIDENCE 2\n"), "self_help") == "4700000"
    expect_self_help(2, if reply == "OK" or is_kept { 4_700_000 } else { 4_600_000 })
  })
}

test "on a full disk nothing is confirmed, and supervisors can still look" with scenarios {
  with_server(() => {
    raise_alerts(1)
    set_disk_fault(:full)
    expect request_once("oms", "executions", "EXECUTION 50 ACME IEX buy 102 e2") == "ERR down"
    expect request_once("ann", "analyst", "NEXT") == "ERR down"
    expect request_once("sue", "supervisor", "SELFHELP NYSE on 10") == "ERR down"
    expect open_ids("* 0") == [1]
    expect send("sue", "EVIDENCE 1\n").starts_with("OK 1 cutoff=100 ")

    set_disk_fault(:ok)
    wait(1m)
    expect alert_id(send("bob", "NEXT\n")) == 1
  })
}

test "an analyst who waits while the disk fails gets the alert once it works" with scenarios {
  with_server(() => {
    _ = send("sip", "QUOTE 10 ACME NYSE 99 101\n")
    _ = send("oms", trade_through_line("e1"))
    expect send("ann", "NEXT\n") == ""
    set_disk_fault(each(:full, :error))
    expect request_once("sip", "quotes", "COMPLETE 100") == "ERR down"
    expect receive("ann") == ""

    set_disk_fault(:ok)
    wait(1m)
    expect request_once("sip", "quotes", "COMPLETE 100") == "OK"
    expect alert_id(receive("ann")) == 1
    expect status("alerts") == 1
  })
}

test "an alert that's saved once the disk recovers is announced, though nobody sends anything"
    with scenarios {
  with_server(() => {
    _ = send("sip", "QUOTE 10 ACME NYSE 99 101\n")
    _ = send("oms", trade_through_line("e1"))
    expect send("ann", "NEXT\n") == ""
    since = checkpoint()
    set_disk_fault(:error)
    expect request_once("sip", "quotes", "COMPLETE 100") == "ERR down"
    wait(5s)
    expect since.was_logged("can't look for new alerts")

    set_disk_fault(:ok)
    wait(10s)
    expect alert_id(receive("ann")) == 1
    expect since.log_lines().count(line => line.contains("alert raised")) == 1
  })
}

// ## Edge cases

test "an execution is known by its time, venue and id together" with scenarios {
  with_one_second_cutoff(() => {
    expect_ok("sip", ["QUOTE 1000 ACME NYSE 9999 10001", "COMPLETE 2000"])
    expect_ok("oms", [
      "EXECUTION 1500 ACME IEX buy 10002 e1",
      "EXECUTION 1501 ACME IEX buy 10002 e1",
      "EXECUTION 1500 ACME ARCA buy 10002 e1",
    ])
    expect send("oms", "EXECUTION 1500 ACME IEX sell 10002 e1\n") == "ERR conflict\n"
    expect send("oms", "EXECUTION 1500 BOLT IEX buy 10002 e1\n") == "ERR conflict\n"
    expect status("alerts") == 3
  })
}

test "a mark never goes back, and a refused quote leaves the earlier price standing"
    with scenarios {
  with_one_second_cutoff(() => {
    expect_ok("sip", ["QUOTE 900000 ACME NYSE 9999 10001", "COMPLETE 1000000", "COMPLETE 5"])
    expect send("sip", "QUOTE 999999 ACME NYSE 9999 10005\n") == "ERR late\n"
    expect_ok("sip", ["COMPLETE 2000000"])
    expect_ok("oms", ["EXECUTION 1500000 ACME IEX buy 10002 e1"])
    expect send("sue", "SHOW 1\n").contains(" best_venue=NYSE best_price=10001 best_time=900000 ")
  })
}

test "prices of any size are judged, and kept as evidence through restarts" with scenarios {
  with_one_second_cutoff(() => {
    expect_ok("sip", [
      "QUOTE 1000 ACME NYSE 2147483647 9223372036854775807",
      "QUOTE 2000 ACME NYSE 2147483646 2147483647",
      "QUOTE 3000 ACME NYSE 1 2147483648",
      "COMPLETE 60000000",
    ])
    expect_ok("oms", [
      "EXECUTION 2500 ACME IEX buy 2147483648 e1",
      "EXECUTION 3000 ACME IEX buy 2147483648 e2",
      "COMPLETE 60000000",
    ])
    expect status("alerts") == 1

    expected = joined([
      "OK 1 cutoff=1000000 exceptions=flicker",
      "MARKET venue=NYSE time=2000 bid=2147483646 offer=2147483647 state=through "
        + "flicker_time=1000 flicker_price=9223372036854775807",
    ])
    expect send("sue", "EVIDENCE 1\n") == expected
    for stop in [Stop.kill, :sigterm] {
      restart(stop)
      expect send("sue", "EVIDENCE 1\n") == expected
    }
  })
}

test "the longest symbol, venue, id and note are kept whole, and longer ones are refused"
    with scenarios {
  with_one_second_cutoff(() => {
    (symbol, venue, id) = ("S".repeat(32), "V".repeat(32), "E".repeat(64))
    expect_ok("sip", ["QUOTE 1000 {symbol} {venue} 9999 10001", "COMPLETE 2000"])
    expect_ok("oms", ["EXECUTION 1500 {symbol} IEX buy 10002 {id}"])
    too_long: List<(Text, Text, Text)> = [
      ("sip", "quotes", "QUOTE 2000 {symbol}S {venue} 9999 10001"),
      ("sip", "quotes", "QUOTE 2000 {symbol} {venue}V 9999 10001"),
      ("oms", "executions", "EXECUTION 1500 {symbol}S IEX buy 10002 {id}"),
      ("oms", "executions", "EXECUTION 1500 {symbol} {venue}V buy 10002 {id}"),
      ("oms", "executions", "EXECUTION 1500 {symbol} IEX buy 10002 {id}E"),
    ]
    for (name, role, line) in too_long { expect request_once(name, role, line) == "ERR syntax" }

    expect send("ann", "NEXT\n").starts_with(
      "ALERT 1 execution={id} time=1500 symbol={symbol} venue=IEX side=buy price=10002 "
        + "best_venue={venue} "
    )
    note = "x".repeat(4_081)
    expect send("ann", "CLOSE 1 exempt {note}x\n") == "ERR too_long\n"
    expect request_once("ann", "analyst", "CLOSE 1 exempt {note}") == "OK"
    expect field(send("sue", "SHOW 1\n"), "note") == note
  })
}

test "the greatest time is from the future, and a greater one is malformed" with scenarios {
  with_one_second_cutoff(() => {
    expect send("sip", "COMPLETE 576460752303423488\n") == "ERR future\n"
    expect_ok("sip", ["COMPLETE 5"])
    reply = write_bytes("sip", "COMPLETE 576460752303423489\n", 1s)
    expect reply.bytes() == "ERR syntax\n" and reply.is_closed()
    expect status("quotes_complete") == 5
  })
}

test "a new quote feed starts where the others are, and is then waited for" with scenarios {
  with_one_second_cutoff(() => {
    expect_ok("sip", ["COMPLETE 2000"])
    restart(:sigterm, [listing("QUOTE_FEEDS", ["sip", "bats"])])
    sign_in("bats", "quotes")
    expect send("bats", "QUOTE 1999 ACME NYSE 9999 10001\n") == "ERR late\n"
    expect_ok("bats", ["QUOTE 2000 ACME NYSE 9999 10001"])
    expect_ok("oms", ["EXECUTION 2500 ACME IEX buy 10002 e1"])

    expect_ok("sip", ["COMPLETE 3000"])
    expect status("waiting_executions") == 1 and status("alerts") == 0
    expect_ok("bats", ["COMPLETE 3000"])
    expect status("waiting_executions") == 0 and status("alerts") == 1
  })
}

test "a client that pauses for 30 seconds within a line is dropped, and a silent one isn't"
    with scenarios {
  with_one_second_cutoff(() => {
    reply = write_bytes("oms", "EXECUTION 1500 ACME IEX buy 10002 e1", 29s)
    expect reply.bytes().is_empty() and not reply.is_closed()
    ending = write_bytes("oms", "", 2s)
    expect ending.bytes().is_empty() and ending.is_closed()
    expect status("waiting_executions") == 0 and status("alerts") == 0
    expect_ok("sip", ["COMPLETE 5"])
  })
}

test "a token with a space is accepted at the start, but can't sign in" with scenarios {
  with_server(() => {
    start(["{listing("ANALYSTS", ["bob"])},ann:ann {token_ending}"])
    expect send("stranger", "LOGIN analyst ann {token_ending}\n") == "ERR syntax\n"
    expect request_once("bob", "analyst", "NEXT 0") == "NONE"
  })
}
