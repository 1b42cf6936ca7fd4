// These tests run the real main on a simulated network, disk and clock.
import server/scenarios { kill, power_loss, send_sigterm, start, write_bytes }

fn with_server(scenario: fn()) {
  scenarios.run(main, settings: ["--listen", "127.0.0.1:8090"], scenario)
}

// Sends text on the named connection, which stays open, and returns what arrives within a second.
fn send(connection: Str, text: Str) -> Text {
  write_bytes(connection, text, 1s).bytes().utf8_lossy()
}

type Stop = sigterm | kill | power_loss

fn restart(stop: Stop) {
  match stop {
    :sigterm => send_sigterm()
    :kill => kill()
    :power_loss => power_loss()
  }

  start([])
}

test "quotes survive a restart" with scenarios {
  with_server(() => {
    expect send("a", "QUOTE 10 ACME NYSE 99 101\nQUOTE 20 ACME NYSE 99 -\n") == "OK\nOK\n"
    restart(each(Stop.all))
    expect send("b", "STATUS\n") == "OK quotes=2\n"
  })
}

test "a malformed line ends the connection, and nothing after it is run" with scenarios {
  with_server(() => {
    reply = write_bytes("a", "QUOTE 10 ACME\nQUOTE 20 ACME NYSE 99 101\n", 1s)
    expect reply.bytes() == "ERR syntax\n" and reply.is_closed()
    expect send("b", "STATUS\n") == "OK quotes=0\n"
  })
}
