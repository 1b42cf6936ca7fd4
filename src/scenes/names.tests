// Which names people and feeds may have.
import json
import unicode
import server/scenarios { checkpoint, read_file_bytes, send_sigterm, start }
import ./fixtures { raise_alerts, with_held_alert }
import ./harness { alert_id, field, listing, request_once, send, token, token_ending, with_server }

test "a name with a space stops the start, and nothing that's saved changes" with scenarios {
  with_held_alert(() => {
    (variable, name) = each(("ANALYSTS", "Ann Lee"), ("SUPERVISORS", "Sue\u{a0}Ray"))
    before = send("sue", "STATUS\n")
    send_sigterm()
    files = saved_files()

    since = checkpoint()
    start([listing(variable, [name]), listing("QUOTE_FEEDS", ["bats"])])
    expect since.exit_codes() == [2] and since.was_logged("{variable}: ")
    expect not since.was_logged(token_ending)
    expect saved_files() == files

    start([
      listing("QUOTE_FEEDS", ["sip"]),
      listing("ANALYSTS", ["ann", "bob", "zoë"]),
      listing("SUPERVISORS", ["sue", "sam"]),
    ])
    expect request_once("sue", "supervisor", "STATUS") == before.trim()
    next = request_once("zoë", "analyst", "NEXT 0")
    expect alert_id(next) == 2 and next.ends_with(" analyst=zoë")
  })
}

fn saved_files() -> List<List<u8>> {
  List.filled_by(2, i => read_file_bytes("data/state_machine.{i}") else panic("it's missing"))
}

// Returns a setting in the JSON form, which can hold any name.
fn json_listing(variable: Str, owner_of_token: Str, name: Str) -> Text {
  "{variable}=\{\"{token(owner_of_token)}\":{json.encode(name).replace("}", `\u007d`)}}"
}

// Whatever might split a line or a field, or make it read differently, by Unicode's own tables.
fn disruptive_chars() -> List<Char> {
  var chars: List<Char> = ['\u{200b}', '\u{feff}']  // the spaces that have no width
  for property in ["White_Space", "Cc", "Bidi_Control"] {
    for range in (unicode.property_ranges(property) else panic("it's a property")).chunks(2) {
      for code in range[0]..=range[1] { chars.push(Char.of(u32(code)) else panic("it's a Char")) }
    }
  }

  chars
}

test "no person's name can have a character that would disrupt an alert's line" with scenarios {
  with_server(() => {
    variable = each("ANALYSTS", "SUPERVISORS")
    send_sigterm()
    for c in disruptive_chars() {
      for name in ["{c}Ann", "Ann{c}Lee", "Ann{c}"] {
        since = checkpoint()
        start([json_listing(variable, "ann", name)])
        expect since.exit_codes() == [2] and since.was_logged("{variable}: ")
        expect not since.was_logged(token_ending)
      }
    }
  })
}

test "any other name is accepted, and is read back whole from an alert's line" with scenarios {
  with_server(() => {
    name = each(
      List.filled_by(94, i => "{Char(u8(33 + i))}").join(""),  // all of visible ASCII
      "zoë",
      "zoe\u{308}",
      "李明",
      "علی\u{200c}رضا",  // Persian needs this non-joiner.
      "x".repeat(255),
    )
    raise_alerts(1)
    start([json_listing("ANALYSTS", "ann", name), json_listing("SUPERVISORS", "sue", name)])
    expect field(request_once("ann", "analyst", "NEXT"), "analyst") == name
    expect request_once("sue", "supervisor", "CLOSE 1 exempt ISO") == "OK"
    shown = request_once("sue", "supervisor", "SHOW 1")
    expect field(shown, "analyst") == name and field(shown, "supervisor") == name
  })
}

test "a feed's name may have a space" with scenarios {
  with_server(() => {
    start([
      json_listing("QUOTE_FEEDS", "sip", "The SIP"),
      json_listing("EXECUTION_FEEDS", "oms", "Our OMS"),
    ])
    expect request_once("sip", "quotes", "COMPLETE 100") == "OK"
    expect request_once("oms", "executions", "COMPLETE 100") == "OK"
  })
}
