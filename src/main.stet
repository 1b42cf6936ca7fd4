// tradethrough --listen HOST:PORT --cutoff MICROSECONDS [--data DIR]
//
// Finds executions that traded through another venue's quote, and hands them to analysts.
import cli
import error
import logging
import net
import semaphore
import system
import server/config
import server/listener
import server/state_machine
import ./access { Access }
import ./announcer
import ./engine { Engine }
import ./feeds { LargeBatches }
import ./monitor
import ./talk
import ./trade_through { Cutoff }
import ./waiting_line { Line, WaitingLine }

data Options is cli.Cli {
  listen: net.Address,  // where clients connect
  cutoff: Cutoff,       // the greatest age of a fresh quote, in microseconds
  data: cli.File?,      // the folder for the server's records (data by default)
}

// The settings are saved as a command, so that a restart replays each report under the settings
// that it was first run with.
fn configure(settings: monitor.Settings) {
  // With nothing to save, the server can start on a full disk and answer queries.
  if engine.look_up(:settings) == :settings(settings) { return }
  _ = engine.execute_unrefused(:configure(settings, Clock.now()))
}

fn serve(address: net.Address, access: Access, cutoff: Cutoff) fails error.Error {
  // Whatever happens next, the alerts that new settings raise are looked for and logged.
  claim after configure(_) returned _ { announcer.catch_up called }

  var announced = announcer.alerts_so_far()  // New settings can raise alerts, so count first.
  configure(monitor.Settings {
    cutoff,
    quote_feeds: access.names(:quotes),
    execution_feeds: access.names(:executions),
  })

  _ = announcer.catch_up(edit announced)  // If this fails, `announcer.run` tries again.
  has_listened = listener.serve(
    address.host,
    address.port,
    talk.options,
    port => Console.line("listening on {address.line_with_port(port)}"),
    connection => talk.handle_connection(edit connection, access),
    talk.send_goodbye,
    background: () => announcer.run(announced),
  )
  if not has_listened { fail config.exit_error(1, "can't listen") }
}

fn main() {
  system.private_file_modes()  // so that this machine's other users can't read what it saves
  options = cli.read<Options>("tradethrough")
  access = Access.from_env()
  folder: Path = options.data?.path() else "data"
  with Log = logging.JsonLogger.new(),
      Engine = state_machine.new(),
      WaitingLine = Line.new(),
      LargeBatches = semaphore.Semaphore.new(feeds.max_large_batches) {
    engine.run(folder, () => serve(options.listen, access, options.cutoff))
  }
}
