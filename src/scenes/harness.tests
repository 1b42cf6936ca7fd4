// Runs the real main on a simulated network, disk and clock, and talks to it. The tests in this
// folder are all written with these.
import server/scenarios {
  close, kill, power_loss, send_sigterm, start, write_bytes, write_bytes_until,
}
import ../main

// ## Settings

pub const token_ending = "0123456789abcdef"

pub fn token(name: Str) -> Text { "{name}-{token_ending}" }

// Returns the setting that lists these names, each with its token.
pub fn listing(variable: Str, names: [Text]) -> Text {
  "{variable}={names.map(name => "{name}:{token(name)}").join(",")}"
}

fn arguments(cutoff: Int) -> List<Text> { ["--listen", "127.0.0.1:8090", "--cutoff", "{cutoff}"] }

// ## Talking

// Sends text on the named connection, which stays open, and returns what arrives within a second.
pub fn send(connection: Str, text: Str) -> Text {
  write_bytes(connection, text, 1s).bytes().utf8_lossy()
}

pub fn receive(connection: Str) -> Text { send(connection, "") }

pub fn joined(lines: [Text]) -> Text { "{lines.join("\n")}\n" }

// Sends lines that all have to be accepted.
pub fn expect_ok(connection: Str, lines: [Text]) {
  expect send(connection, joined(lines)) == "OK\n".repeat(lines.size)
}

fn login_line(name: Str, role: Str) -> Text { "LOGIN {role} {token(name)}\n" }

// A connection is named for its client, as in "ann" or "ann-2".
pub fn client_of(connection: Str) -> Text { connection.cut('-').0 }

pub fn sign_in(connection: Str, role: Str) {
  name = client_of(connection)
  expect send(connection, login_line(name, role)) == "OK {name}\n"
}

// Makes one request on a new connection. Returns "" if the server went away.
pub fn request_once(name: Str, role: Str, line: Str) -> Text {
  connection = "{name}-once"
  reply = write_bytes_until(
    connection,
    "{login_line(name, role)}{line}\n",
    10s,
    so_far => so_far.bytes().count(byte => byte == '\n') == 2,
  )
  close(connection)
  reply.bytes().utf8_lossy().lines().get(1) else ""
}

// ## Starting and stopping

// Each of these has a connection of the same name.
const clients: List<(Str, Str)> = [
  ("sip", "quotes"),
  ("oms", "executions"),
  ("ann", "analyst"),
  ("bob", "analyst"),
  ("cy", "analyst"),
  ("sue", "supervisor"),
]

fn sign_in_everyone(absent: [Text] = []) {
  for (name, role) in clients {
    // Everyone connects, since `restart` closes all of their connections.
    if absent.has(name) { _ = receive(name) } else { sign_in(name, role) }
  }
}

// Nobody has signed in yet.
pub fn with_bare_server(scenario: fn()) {
  settings = arguments(cutoff: 100) + [
    listing("QUOTE_FEEDS", ["sip"]),
    listing("EXECUTION_FEEDS", ["oms"]),
    listing("ANALYSTS", ["ann", "bob", "cy"]),
    listing("SUPERVISORS", ["sue", "sam"]),
  ]
  scenarios.run(main.main, settings: settings.map(setting => setting[..]), scenario)
}

pub fn with_server(scenario: fn()) {
  with_bare_server(() => {
    sign_in_everyone()
    scenario()
  })
}

pub type Stop = sigterm | kill | power_loss

// Those who are `absent` don't sign in again.
pub fn restart(stop: Stop, changed_settings: [Text] = [], absent: [Text] = []) {
  match stop {
    :sigterm => send_sigterm()
    :kill => kill()
    :power_loss => power_loss()
  }

  for (name, _) in clients { close(name) }
  start(changed_settings)
  sign_in_everyone(absent)
}

pub fn restart_with_cutoff(stop: Stop, cutoff: Int) { restart(stop, arguments(cutoff)) }

pub fn with_one_second_cutoff(scenario: fn()) {
  with_server(() => {
    restart_with_cutoff(:sigterm, 1_000_000)
    scenario()
  })
}

// ## Reading replies

// Returns the value of a reply's `name=value`.
pub fn field(reply: Str, name: Str) -> Text? {
  reply.words().filter_map(word => word.strip_prefix("{name}=")).first()
}

pub fn alert_id(reply: Str) -> Int? { (try reply.strip_prefix("ALERT ")).cut(' ').0.to_int() }

pub fn status(name: Str) -> Int? { field(send("sue", "STATUS\n"), name)?.to_int() }

pub fn open_ids(search: Str) -> List<Int> {
  lines = send("sue", "OPEN {search}\n").lines().map(line => copy line)
  expect lines[0] == "OK {lines.size - 1}"
  lines[1..].map(line => alert_id(line) else panic("it isn't an alert"))
}
