// lookout watch --config FILE --instruments FOLDER --state FOLDER
import cli
import io
import json
import sockets
import ./config
import ./store { AlreadyWatched }
import ./watcher

// Decides whether a fire lookout's instrument files are really live.
data Options { command: Command }

type Command =
  | watch(Watching)  // watch the instruments' files, and publish the best readings

data Watching {
  config: cli.File,       // the quantities and their sources, as JSON
  instruments: cli.File,  // the folder that has the instruments' files
  state: cli.File,        // the folder to publish in
}

Options is cli.Cli { command as "COMMAND" }

Watching is cli.Cli {
  config as "--config FILE", instruments as "--instruments FOLDER", state as "--state FOLDER"
}

const cannot_run: u8 = 2

fn watch(options: Watching) -> u8 {
  quantities = config.parse(io.read(options.config.path()), 0s) catch json.Error(e) {
    return io.report(cannot_run, "lookout: {options.config}: {e}")
  }

  _ = sockets.until_signal([:int, :term, :hup], 10s, () => {
    watcher.run(quantities, options.instruments.path(), options.state.path())
  }) catch AlreadyWatched {} {
    return io.report(cannot_run, "lookout: another watcher is using {options.state}")
  }

  0
}

fn main() -> u8 {
  options = cli.read<Options>("lookout") catch e { return cli.report(e) }
  match options.command {
    :watch(watching) => watch(watching)
  } catch e {
    io.report(cannot_run, "lookout: {e}")
  }
}
