// Signs a client in, hands its connection to the code for its role, and says why it ended.
import error
import logging
import net
import server/listener
import ./access { Access }
import ./analysts
import ./engine { NoRoom }
import ./feeds
import ./requests { BadRequest }
import ./supervisors

pub const options: listener.Options = listener.Options {
  request_read_timeout: 30s,
  shutdown_timeout: 4s,
  files_per_connection: 0,
}

pub fn handle_connection(edit connection: listener.Connection, access: Access) {
  sign_in_and_serve(edit connection, access) catch e {
    match e {
      BadRequest(reason) => connection.send("ERR {reason.name}\n")
      NoRoom(failure) => send_down(edit connection, "{failure}")
      error.Error(failure) => send_down(edit connection, "{failure}")
      listener.EndReason(reason) => fail reason
    }
  }
}

fn send_down(edit connection: listener.Connection, cause: LogLine) {
  logging.error("can't serve a request", [("cause", cause)])
  connection.send("ERR down\n")
}

fn sign_in_and_serve(edit connection: listener.Connection, access: Access) {
  login = requests.read(edit connection, requests.parse_login)
  name = match access.verify(connection.socket, login.role, login.token) {
    :valid(owner) => owner
    :invalid => return connection.send("ERR denied\n")
    :try_later => return connection.send("ERR busy\n")
  }

  // A market can be quiet, and a review can be long. TCP keepalive drops a dead client.
  connection.idle_timeout = forever
  connection.send("OK {name}\n")
  match login.role {
    :quotes => feeds.serve(edit connection, name, requests.parse_quote_feed)
    :executions => feeds.serve(edit connection, name, requests.parse_execution_feed)
    :supervisor => supervisors.serve(edit connection, name)
    :analyst => analysts.serve(edit connection, name)
  }
}

pub fn send_goodbye(socket: net.Conn, reason: listener.EndReason) {
  match reason {
    :full => _ = Net.write(socket, "ERR busy\n")
    :too_long => {}  // `requests.read` has made a BadRequest of this.
    :draining | :idle | :stopped(_) | :closed | :aborted => {}
  }
}
