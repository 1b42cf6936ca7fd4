// Handles one connection. Nothing is confirmed or shown to a client until it's on disk.
import error
import logging
import net
import server/listener
import server/state_machine
import ./desk { Engine }
import ./requests { Request }

pub const options: listener.Options = listener.Options {
  request_read_timeout: 30s,
  shutdown_timeout: 4s,
  files_per_connection: 0,
}

pub fn handle_connection(edit connection: listener.Connection) {
  loop {
    connection.mark_idle()
    line = connection.read_line(requests.max_line_size)
    request = requests.parse(line) else return connection.send("ERR syntax\n")
    reply = respond(request) catch e {
      logging.error("can't serve a request", [("cause", "{e}")])
      return connection.send("ERR down\n")
    }

    connection.send("{reply}\n")
  }
}

fn respond(request: Request) -> Text fails error.Error {
  match request {
    :quote(quoted) => {
      _ = state_machine.execute(Engine, :add_quote(quoted)) catch desk.Refusal(_) {
        panic("a quote is never refused")
      }

      "OK"
    }
    :status => {
      :status(status) = state_machine.look_up(Engine, :status)
      "OK quotes={status.quotes}"
    }
  }
}

pub fn send_goodbye(socket: net.Conn, reason: listener.EndReason) {
  match reason {
    :full => _ = Net.write(socket, "ERR busy\n")
    :too_long => _ = Net.write(socket, "ERR too_long\n")
    :draining | :idle | :stopped(_) | :closed | :aborted => {}
  }
}
