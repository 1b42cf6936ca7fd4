// What's logged, and what never is.
import server/scenarios { checkpoint, close, write_bytes }
import ./fixtures { add_feeds, complete_quotes, raise_alerts, trade_through_line }
import ./harness { Stop, listing, restart, send, sign_in, status, token, token_ending, with_server }

test "each alert and disposition is logged once, without the note" with scenarios {
  with_server(() => {
    since = checkpoint()
    raise_alerts(2)
    _ = send("ann", "NEXT\nCLOSE 1 exempt for Mr Smith\nCLOSE 1 exempt again\n")
    restart(each(Stop.all))
    _ = send("oms", trade_through_line("e2") + trade_through_line("e3"))

    raised = since.log_lines().filter(line => line.contains("alert raised"))
    expect raised.size == 3
    for i, line in raised { expect line.contains("\"alert\":{i + 1},") }

    recorded = since.log_lines().filter(line => line.contains("disposition recorded"))
    expect recorded.size == 1
    expect recorded[0].contains(`"analyst":"ann","verdict":"exempt","alert":1`)
    expect not since.was_logged("Smith")
  })
}

test "a burst of alerts is logged in full, even if it's a restart that releases them"
    with scenarios {
  with_server(() => {
    by_restart = each(false, true)
    add_feeds()
    complete_quotes()
    _ = send("oms", List.filled_by(1_001, i => trade_through_line("e{i}")).join(""))
    expect status("waiting_executions") == 1_001

    since = checkpoint()
    if by_restart {
      restart(:kill, [listing("QUOTE_FEEDS", ["sip"])])
    } else {
      expect send("bats", "COMPLETE 100\n") == "OK\n"
    }

    expect since.log_lines().count(line => line.contains("alert raised")) == 1_001
  })
}

test "no token is logged, even one that's refused" with scenarios {
  with_server(() => {
    since = checkpoint()
    restart(:sigterm)
    expect send("a", "LOGIN supervisor {token("ann")}\n") == "ERR denied\n"
    expect send("b", "LOGIN boss {token("sue")}\n") == "ERR syntax\n"
    expect not since.was_logged(token_ending)
  })
}

// Returns what follows "feed" in each warning of refused reports.
fn refusal_warnings(since: scenarios.Checkpoint) -> List<Text> {
  since.log_lines()
    .filter(line => line.contains("reports refused") and line.contains(`"level":"warn"`))
    .filter_map(line => (try line.cut_text(`"feed":`).1).cut('}').0)
}

test "the log warns of a feed's malformed line, and doesn't show it" with scenarios {
  with_server(() => {
    restart(:sigterm, [
      listing("QUOTE_FEEDS", ["sip", "qa"]),
      listing("EXECUTION_FEEDS", ["oms", "xa"]),
    ])
    since = checkpoint()
    lines: List<(Text, Text, Text, Text)> = [
      ("xa", "executions", "EXECUTION 3000 BACpA IEX buy 10002 z", "syntax"),
      ("xa", "executions", "EXECUTION 3000 BAC IEX buy 100.5 z", "syntax"),
      ("xa", "executions", "x".repeat(5_000), "too_long"),
      ("qa", "quotes", "QUOTE 3000 ACME NYSE 0 10001", "syntax"),
    ]
    for (feed, role, line, word) in lines {
      sign_in(feed, role)
      reply = write_bytes(feed, "{line}\n", 1s)
      expect reply.bytes() == "ERR {word}\n" and reply.is_closed()
      close(feed)
    }

    expect send("ann", "NEXT soon\n") == "ERR syntax\n"
    expect refusal_warnings(since) == [
      `"xa","reason":"syntax","count":1`,
      `"xa","reason":"syntax","count":1`,
      `"xa","reason":"too_long","count":1`,
      `"qa","reason":"syntax","count":1`,
    ]
    expect not since.was_logged("BACpA")
  })
}

type Damage = intact | extra_word | cut(at: u8) | overwritten(at: u8, byte: u8) | padded

data FeedLine { is_mark: Bool, time: u8, is_ahead: Bool, price: u8, damage: Damage }

fn FeedLine.bytes_for(self, role: Str) -> List<u8> {
  time = Int(@time) + (if @is_ahead { 1 << 58 } else { 0 })
  line = if @is_mark {
    "COMPLETE {time}"
  } else if role == "quotes" {
    "QUOTE {time} SECRET NYSE 1 {@price}"
  } else {
    "EXECUTION {time} SECRET IEX buy {@price} e1"
  }

  var sent = copy line.bytes
  match @damage {
    :intact => {}
    :extra_word => sent.extend(" SECRET")
    :cut(at) => sent.truncate(Int(at))
    :overwritten(at, byte) => sent[Int(at) % sent.size] = byte
    :padded => sent.grow_by(4_096, ' ')
  }

  concat([sent, "\n"])
}

test "the log counts each refusal that a feed gets, and no one else's" (lines: List<FeedLine>)
    with scenarios {
  with_server(() => {
    (name, role) = each(("sip", "quotes"), ("oms", "executions"), ("ann", "analyst"))
    since = checkpoint()
    var refusals = Map<Text, Int>(), logged = Map<Text, Int>()
    for batch in lines.chunks(3) {
      reply = write_bytes(name, batch.flat_map(line => line.bytes_for(role)), 1s)
      for line in reply.bytes().utf8_lossy().lines() {
        if role != "analyst" and line.strip_prefix("ERR ") is some(word) {
          refusals.increment("\"{name}\",\"reason\":\"{word}\"")
        }
      }

      close(name)
      sign_in(name, role)
    }

    for warning in refusal_warnings(since) {
      (subject, count) = warning.cut_text(`,"count":`)
      logged.get_or_insert(subject, 0) += count?.to_int() else panic("a warning has a count")
    }

    expect logged == refusals
    expect not since.was_logged("SECRET")
  })
}
