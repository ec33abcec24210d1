// The command line. Each command returns the text to print.

import cli
import io
import system
import time { Date }
import zone
import ./evidence { Evidence }
import ./impact
import ./problem { Problem }
import ./reports
import ./storage

// Tracks the domains, hosting plans and licenses behind your clients' sites.
data Options {
  dir: cli.File?,  // the folder that has clients.csv, services.csv and sites.csv (default: .)
  today: Date?,    // act as if this were today's date
  command: Command,
}

type Command =
  | status                                // list every service, soonest expiry first
  | impact(service: Text)                 // show the sites that a lapse would take down
  | history(service: Text)                // show a service's earlier expiry dates
  | record(service: Text, expires: Date)  // enter an expiry date that the provider shows

Options is cli.Cli {
  dir as "-C --dir DIR", today as "--today DATE", command as "COMMAND"
}

fn local_date() -> Date {
  here = zone.local(system.time_zone()) catch e { fail Problem { message: "{e}" } }
  here.to_local(Clock.now()).date
}

fn run(options: Options) -> Text {
  folder: Path = options.dir?.path() else "."
  today = options.today else local_date()
  inventory = storage.load_inventory(folder)
  match options.command {
    :status => reports.status(inventory, storage.load_ledger(folder), today)
    :impact(name) => impact.report(inventory, inventory.find_service(name))
    :history(name) => reports.history(storage.load_ledger(folder), inventory.service(name))
    :record(name, expires) => {
      seen = Evidence { service: inventory.service(name), expires }
      storage.change_ledger(folder, (edit ledger) => evidence.enter(edit ledger, seen, today))
    }
  }
}

fn main() -> u8 {
  options = cli.read<Options>("renewals") catch e { return cli.report(e) }
  output = run(options) catch e {
    return match e {
      Problem(problem) => io.report(1, "renewals: {system.unquoted_line(problem.message)}")
      io.Error(cause) => io.report(1, "renewals: {cause}")
    }
  }

  io.with_stdout(add => add(output)) catch e {
    return io.report(3, "renewals: the command was done, but its output was lost: {e}")
  }

  0
}
