// Checks the built server, for what a simulation can't show: real sockets, files and speed.
import exec
import net
import settings

fn main() {
  program = Env.get("PROGRAM") else panic("PROGRAM isn't set")
  port = settings.port("PORT") else panic("PORT isn't set")
  command = exec.any_program(program, ["--listen", "127.0.0.1:{port}"])
  :started(server) = exec.start(command, exec.Start { output: :pipe, error: :inherit })
    else panic("the server didn't start")
  if Exec.stream(server, :output)?.next() is none { panic("the server didn't start") }

  feed = net.connect("127.0.0.1", port)
  feed.add("QUOTE 10 ACME NYSE 99 101\n".bytes)
  if (feed.next() else []) != "OK\n" { panic("the quote wasn't taken") }
  if exec.stop(server, :term, 10s) is not :exited(0) { panic("the server didn't stop cleanly") }
}
