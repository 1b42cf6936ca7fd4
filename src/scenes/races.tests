// Clients that act at once.
import concurrency_check
import sim
import tasks
import server/scenarios { checkpoint, close, wait, write_bytes, write_bytes_until }
import ./fixtures {
  expect_self_help, raise_alerts, trade_through_line, trade_through_nyse, with_held_alert,
}
import ./harness {
  expect_ok, field, joined, restart, send, sign_in, with_one_second_cutoff, with_server,
}

type Step = trade(id: Text) | next(analyst: Text) | close(analyst: Text, id: Int)

// Returns the first two words of the reply, such as "ALERT 1".
fn perform(step: Step) -> Text {
  reply = match step {
    :trade(id) => send("oms", trade_through_line(id))
    :next(analyst) => write_bytes(analyst, "NEXT 2\n", 5s).bytes().utf8_lossy()
    :close(analyst, id) => send(analyst, "CLOSE {id} violation checked\n")
  }

  reply.words().list().first_items(2).join(" ")
}

// A desk that serves one request at a time. It has each alert's analyst, in order.
data SerialDesk { raised: Int, analysts: List<Text> = [], closed: Set<Int> = Set() }

fn SerialDesk.reply(edit self, step: Step) -> Text {
  match step {
    :trade(_) => {
      @raised += 1
      "OK"
    }
    :next(analyst) => {
      for i, holder in @analysts {
        if holder == analyst and not @closed.has(i + 1) { return "ALERT {i + 1}" }
      }

      if @analysts.size == @raised { return "NONE" }
      @analysts.push(analyst)
      "ALERT {@analysts.size}"
    }
    :close(analyst, id) => {
      if id > @raised { return "ERR unknown" }
      if @analysts.get(id - 1) != analyst { return "ERR not_yours" }
      if @closed.add(id) { "OK" } else { "ERR closed" }
    }
  }
}

test "analysts who act at once never claim the same alert" with scenarios {
  with_server(() => {
    raise_alerts(2)
    var scripts: List<List<Step>> = [[:trade("e3"), :trade("e4")]]
    for name in ["ann", "bob", "cy"] {
      scripts.push([:next(name), :close(name, 1), :close(name, 2), :next(name)])
    }

    pace = concurrency_check.Timing { gaps: [0s, 0s, 300ms] }
    calls = concurrency_check.merge(simulate(only: [], () => {
      tasks.map(scripts, steps => steps.map(step => concurrency_check.call(step, pace, perform)))
    }))

    violation = concurrency_check.find_violation(
      SerialDesk { raised: 2 },
      calls,
      (edit model, call) => call.result == model.reply(call.request),
    )
    expect violation is none
  })
}

test "of those who close an alert at once, one gets OK, and theirs is the disposition"
    with scenarios {
  with_held_alert(() => {
    since = checkpoint()
    var closers: List<Text> = ["ann", "sue", "sam"]
    closers.swap(0, each(0..3))
    replies = simulate(only: [], () => {
      tasks.map(closers, name => send(name, "CLOSE 1 exempt {name}\n"))
    })

    expect replies.sorted() == ["ERR closed\n", "ERR closed\n", "OK\n"]
    winner = closers[replies.find("OK\n") else panic("there's one")]
    shown = send("sue", "SHOW 1\n")
    expect field(shown, "analyst") == "ann" and field(shown, "note") == winner
    expect field(shown, "supervisor") == (if winner == "ann" { none } else { some(winner) })

    recorded = since.log_lines().filter(line => line.contains("disposition recorded"))
    expect recorded.size == 1 and recorded[0].contains("\"{winner}\",\"verdict\"")
  })
}

test "evidence of several pages is read whole, while feeds add venues and move on" with scenarios {
  with_server(() => {
    venues: List<Text> = List.filled_by(each(1_000, 1_001), i => "V{i}")
    _ = write_bytes_until(
      "sip",
      joined(venues.map(venue => "QUOTE 10 ACME {venue} 99 101") + ["COMPLETE 100"]),
      10s,
      so_far => so_far.bytes().size == "OK\n".size * (venues.size + 1),
    )
    expect_ok("oms", ["EXECUTION 50 ACME IEX buy 102 e1"])
    _ = send("ann", "NEXT\n")

    lines =
      venues.sorted().map(venue => "MARKET venue={venue} time=10 bid=99 offer=101 state=through")
    expected = "OK {venues.size} cutoff=100 exceptions=none\n{joined(lines)}ERR unknown\n"
    _ = tasks.map(["sue", "ann", "sip", "oms"], name => match name {
      "sip" =>
        expect_ok(name, ["QUOTE 100 ACME V999 1 2", "QUOTE 100 ACME Z 1 2", "COMPLETE 9000000"])
      "oms" => expect_ok(name, ["COMPLETE 9000000"])
      else => {
        reply = write_bytes_until(
          name,
          "EVIDENCE 1\nSHOW 2\n",
          10s,
          so_far => so_far.bytes().ends_with("unknown\n"),
        )
        expect reply.bytes() == expected.bytes
      }
    })
  })
}

test "of notices that race each other and an alert, the alert keeps the one that it first shows"
    with scenarios {
  with_one_second_cutoff(() => {
    sign_in("sam", "supervisor")
    trade_through_nyse([])
    requests: List<(Text, Text)> = [
      ("sue", "SELFHELP NYSE on 4600000"),
      ("sam", "SELFHELP NYSE on 4700000"),
      ("oms", "EXECUTION 5000000 ACME IEX buy 10002 e1"),
    ]
    shown = simulate(only: [], () => tasks.map(requests, ((name, line)) => {
      wait(Duration.from_ms(150 * Sim.below(2)))
      expect_ok(name, [line])
      if name == "oms" { send("ann", "NEXT\n") + send("ann", "EVIDENCE 1\n") } else { "" }
    }))

    expect_ok("oms", ["EXECUTION 5000000 ACME IEX buy 10002 e2"])
    restart(:kill)
    expect_self_help(1, field(shown[2], "self_help")?.to_int())
    expect_self_help(2, 4_700_000)
  })
}
