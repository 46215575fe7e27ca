// lookout watch --config FILE --instruments FOLDER --state FOLDER
// lookout status --state FOLDER [--json]
import cli
import io
import json
import sockets
import ./config
import ./logbook { Logbook, UnsentLog }
import ./machine
import ./report { Report }
import ./store { AlreadyWatched }
import ./watcher

// Decides whether a fire lookout's instrument files are really live.
data Options { command: Command }

type Command =
  | watch(Watching)  // watch the instruments' files, and publish the best readings
  | status(Asking)   // show the readings with their ages, and exit with 1 unless all are live

data Watching {
  config: cli.File,       // the quantities and their sources, as JSON
  instruments: cli.File,  // the folder that has the instruments' files
  state: cli.File,        // the folder to publish in
}

data Asking {
  state: cli.File,  // the watcher's state folder
  json: Bool,       // print JSON, as in readings.json
}

Asking is cli.Cli { state as "--state FOLDER" }
Options is cli.Cli { command as "COMMAND" }

Watching is cli.Cli {
  config as "--config FILE", instruments as "--instruments FOLDER", state as "--state FOLDER"
}

const not_all_live: u8 = 1
const cannot_run: u8 = 2

fn watch(options: Watching) -> u8 {
  quantities = config.parse(io.read(options.config.path())) catch json.Error(e) {
    return io.report(cannot_run, "lookout: {options.config}: {e}")
  }

  instruments = options.instruments.path()
  state = options.state.path()
  _ = sockets.until_signal([:int, :term, :hup], 10s, () => {
    with Log, UnsentLog = Logbook.open() {
      watcher.run(quantities, instruments, state)
      logbook.finish()
    }
  }) catch AlreadyWatched {} {
    return io.report(cannot_run, "lookout: another watcher is using {options.state}")
  }

  0
}

// The ages are worked out afresh, so they're true even if the watcher has died or hung.
fn show_status(options: Asking) -> u8 {
  claim before Report.of(station, _) {
    last store.recall returned some(saved)
      and last machine.clocks returned clocks
      and station.follows_advance(saved, clocks)
  }

  claim if succeeds and result == 0 {
    last store.is_watched returned true
      and last Report.of returned shown
      and every quantity in shown.quantities { quantity.is_live }
  }

  folder = options.state.path()
  var station = store.recall(folder) catch store.Damaged {} {
    return io.report(cannot_run, "lookout: the watcher's memory in {options.state} is damaged")
  } else return io.report(cannot_run, "lookout: no watcher has run in {options.state}")

  is_watching = store.is_watched(folder)
  station.advance(machine.clocks())
  present = Report.of(station, is_watching)
  io.write_stdout(if options.json { present.json() } else { present.tables() })
  if present.is_all_live() { 0 } else { not_all_live }
}

fn main() -> u8 {
  options = cli.read<Options>("lookout") catch e { return cli.report(e) }
  match options.command {
    :watch(watching) => watch(watching)
    :status(asking) => show_status(asking)
  } catch e {
    io.report(cannot_run, "lookout: {e}")
  }
}
