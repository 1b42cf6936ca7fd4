// Analysts who wait in line for an alert.
import random
import server/scenarios { checkpoint, close, send_sigterm, wait, write_bytes }
import ./fixtures { complete_quotes, raise_alerts, trade_through_line }
import ./harness { alert_id, client_of, field, receive, send, sign_in, with_server }

test "analysts get alerts in the order that they began to wait" with scenarios {
  with_server(() => {
    _ = send("sip", "QUOTE 10 ACME NYSE 99 101\n")
    _ = send("oms", trade_through_line("e1") + trade_through_line("e2"))
    for name in ["cy", "ann", "bob"] { expect send(name, "NEXT\n") == "" }
    wait(1h, jumps: 10)

    before = checkpoint().at
    _ = send("sip", "COMPLETE 100\n")
    expect alert_id(receive("cy")) == 1 and alert_id(receive("ann")) == 2
    elapsed_ms = checkpoint().at - before
    expect elapsed_ms < 500
    expect receive("bob") == ""

    _ = send("oms", trade_through_line("e3"))
    expect alert_id(receive("bob")) == 3
  })
}

test "an analyst who timed out or hung up isn't given an alert" with scenarios {
  with_server(() => {
    expect send("ann", "NEXT 3\n") == ""
    expect send("bob", "NEXT\n") == ""
    close("bob")
    wait(1s)
    expect receive("ann") == "NONE\n"

    raise_alerts(1)
    expect field(send("sue", "SHOW 1\n"), "stage") == "unassigned"
    expect alert_id(send("cy", "NEXT 0\n")) == 1
  })
}

test "an analyst who waits on two connections doesn't keep an alert from the others"
    with scenarios {
  with_server(() => {
    sign_in("ann-2", "analyst")
    for name in ["ann", "ann-2", "bob"] { expect send(name, "NEXT\n") == "" }
    raise_alerts(2)
    expect ["ann", "ann-2", "bob"].map(name => alert_id(receive(name)) else 0) == [1, 1, 2]
  })
}

test "an analyst who has reconnected gets the alert that went to their old connection"
    with scenarios {
  with_server(() => {
    sign_in("ann-2", "analyst")
    for name in ["ann", "bob", "ann-2"] { expect send(name, "NEXT\n") == "" }
    raise_alerts(1)
    expect alert_id(receive("ann-2")) == 1
    expect receive("bob") == ""
  })
}

const seats: List<Text> = ["ann-1", "ann-2", "ann-3", "bob-1", "bob-2", "cy-1"]

fn receive_at_once(seat: Str) -> Text { write_bytes(seat, "", 10ms).bytes().utf8_lossy() }

// A line in which nobody waits for an alert that they could have.
data PlainLine {
  waiting: List<Text> = [],
  held: Map<Text, Int> = Map(),
  raised: Int = 0,
  assigned: Int = 0,
}

// Returns the id of the alert that each connection is sent.
fn PlainLine.serve(edit self) -> Map<Text, Int> {
  var sent = Map<Text, Int>()
  for seat in @waiting {
    if not @held.has(client_of(seat)) and @assigned < @raised {
      @assigned += 1
      @held[client_of(seat)] = @assigned
    }

    if @held.get(client_of(seat)) is some(id) { sent[seat] = id }
  }

  @waiting.retain(seat => not sent.has(seat))
  sent
}

test "no connection waits while its analyst holds an alert, or while one is free" with scenarios {
  with_server(() => {
    by_supervisor = each(false, true)
    var rng = random.new(each(0..6)), line = PlainLine {}
    complete_quotes()
    for seat in seats { sign_in(seat, "analyst") }

    for _ in 0..60 {
      seat = seats[rng.below(seats.size)]
      var reply = ""  // what has already arrived for `seat`
      match rng.below(8) {
        0 => {
          line.raised += 1
          expect send("oms", trade_through_line("e{line.raised}")) == "OK\n"
        }
        1 => {
          close(seat)
          line.waiting.retain(other => other != seat)
          sign_in(seat, "analyst")
        }
        2..=4 => {
          name = client_of(seat)
          id = line.held.swap_remove(name) else continue
          closer = if by_supervisor { "sue" } else { name }
          expect send(closer, "CLOSE {id} exempt ISO\n") == "OK\n"
        }
        else => {
          if line.waiting.has(seat) { continue }
          line.waiting.push(seat)
          reply = send(seat, "NEXT\n")
        }
      }

      waiting = copy line.waiting
      sent = line.serve()
      for other in waiting {
        arrived = if other == seat and not reply.is_empty() {
          copy reply
        } else {
          receive_at_once(other)
        }

        expect alert_id(arrived) == sent.get(other)
      }
    }
  })
}

// Stops the server, and returns how long that took.
fn shut_down() -> Duration {
  since = checkpoint()
  send_sigterm()
  expect since.exit_codes() == [0]
  Duration.from_ms(checkpoint().at - since.at)
}

test "a shutdown doesn't wait for idle clients" with scenarios {
  with_server(() => { expect shut_down() < 200ms })
}

test "a shutdown ends an analyst's wait" with scenarios {
  with_server(() => {
    expect send("ann", "NEXT\n") == ""
    expect shut_down() < 1s + 200ms  // A waiter looks for a shutdown once a second.
    expect receive("ann") == "NONE\n"
  })
}
