// The command line. Each command returns the text to print.

import cli
import io
import system
import ./impact
import ./problem { Problem }
import ./storage

// Tracks the domains, hosting plans and licenses behind your clients' sites.
data Options {
  dir: cli.File?,  // the folder that has clients.csv, services.csv and sites.csv (default: .)
  command: Command,
}

type Command =
  | impact(service: Text)  // show the sites that a lapse would take down

Options is cli.Cli { dir as "-C --dir DIR", command as "COMMAND" }

fn run(options: Options) -> Text {
  folder: Path = options.dir?.path() else "."
  inventory = storage.load_inventory(folder)
  match options.command {
    :impact(service) => impact.report(inventory, inventory.find_service(service))
  }
}

fn main() -> u8 {
  options = cli.read<Options>("renewals") catch e { return cli.report(e) }
  output = run(options) catch e {
    return match e {
      Problem(problem) => io.report(1, "renewals: {system.unquoted_line(problem.message)}")
      io.Error(cause) => io.report(1, "renewals: {cause}")
    }
  }

  io.with_stdout(add => add(output)) catch e {
    return io.report(3, "renewals: the command was done, but its output was lost: {e}")
  }

  0
}
