// The command line. Each command returns the text to print.

import cli
import io
import system
import time { Date }
import zone
import ./chargebacks
import ./chase { Answer }
import ./corrections
import ./dates
import ./debt_report
import ./drafts
import ./evidence { Evidence }
import ./exports
import ./follow_up
import ./impact
import ./inventory { Inventory, Kind }
import ./money
import ./problem { Problem }
import ./reports
import ./sheet
import ./statement
import ./storage
import ./undo
import ./wording

// Every command that saves does so in one step, and while other runs wait.
claim never uses files except [files.read, storage.change_ledger]

// Tracks the domains, hosting plans and licenses behind your clients' sites.
data Options {
  dir: cli.File?,  // the folder that has clients.csv, services.csv and sites.csv (default: .)
  today: Date?,    // act as if this were today's date
  command: Command,
}

type Command =
  | status  // list every service, soonest expiry first
  | impact(service: Text)  // show the sites that a lapse would take down
  | history(service: Text)  // show a service's earlier expiry dates
  | import_(provider: Text, file: cli.File, ImportOptions)  // read a provider's CSV export
  // enter an expiry date that the provider shows
  | record(service: Text, expires: Date, RecordOptions)
  | retract(service: Text)  // take back the latest expiry date, if it was wrong
  | cost(service: Text, amount: money.Typed, CostOptions)  // correct a renewal's whole cost
  | draft  // print the reminders that are due, in one message for each payer
  | sent(payers: List<Text>)  // note that you sent the latest drafts, or just those to these payers
  | answered(service: Text, AnswerOptions)  // note that the payer has answered
  | owed  // list what you paid for and haven't charged back
  | statement(client: Text)  // print a message that tells a client what they owe
  | charged(client: Text, service: Text?, ChargeOptions)  // note that you charged a client back

data ChargeOptions {
  undo: Bool,  // take back the latest `charged` for this client
}

data RecordOptions {
  paid: money.Typed?,  // what you paid for this renewal, if services.csv would get it wrong
}

data CostOptions {
  to: Date?,  // the date that the renewal ran to (default: the latest renewal)
}

data AnswerOptions {
  promised: Date?,  // the date by which they promised to renew
}

data ImportOptions {
  kind: Kind?,          // the kind of service that the export is about
  name_column: Text?,   // the column that names each service, if it isn't obvious
  date_column: Text?,   // the column of expiry dates, if it isn't obvious
  price_column: Text?,  // the column with the price of one term, in place of the listed price
  dates: dates.Order?,  // how to read a date such as 3/4/2027
}

Command is cli.Cli { import_ as "import" }
RecordOptions is cli.Cli { paid as "--paid AMOUNT" }
CostOptions is cli.Cli { to as "--to DATE" }
ImportOptions is cli.Cli { kind as "--kind", dates as "--dates" }

Options is cli.Cli {
  dir as "-C --dir DIR", today as "--today DATE", command as "COMMAND"
}

fn local_date() -> Date {
  here = zone.local(system.time_zone()) catch e { fail Problem { message: "{e}" } }
  here.to_local(Clock.now()).date
}

// Where and when a command runs.
data Desk { folder: Path, today: Date, inventory: Inventory }

fn run(options: Options) -> Text {
  // A crash between two saves would leave a command half done.
  claim storage.change_ledger.calls.size <= 1
  claim if options.command is :statement(_) { storage.change_ledger never called }

  folder: Path = options.dir?.path() else "."
  today = options.today else local_date()
  desk = Desk { folder, today, inventory: storage.load_inventory(folder) }
  inventory = desk.inventory

  match options.command {
    :status => reports.status(inventory, storage.load_ledger(folder), today)
    :impact(name) => impact.report(inventory, inventory.find_service(name))
    :history(name) => reports.history(storage.load_ledger(folder), inventory.service(name))
    :import_(provider, file, how) => desk.import_export(provider, file, how)
    :record(name, expires, extra) => {
      paid = extra.paid?.amount
      service = inventory.find_service(name)
      desk.enter([Evidence { service, expires, paid, is_typed: true }])
    }
    :retract(name) => desk.retract(name)
    :cost(name, paid, which) => desk.correct_cost(name, paid.amount, which.to)
    :draft => desk.draft()
    :sent(payers) => desk.mark_sent(payers)
    :answered(name, said) => desk.note_answer(name, said.promised)
    :owed => debt_report.owed(storage.load_ledger(folder))
    :statement(client) => statement.message(inventory, storage.load_ledger(folder), client)
    :charged(client, service, how) => desk.charge_or_undo(client, service, how.undo)
  }
}

fn Desk.import_export(self, provider: Str, file: cli.File, how: ImportOptions) -> Text {
  layout = exports.Layout {
    name_column: how.name_column,
    date_column: how.date_column,
    price_column: how.price_column,
    dates: how.dates,
  }

  rows = sheet.parse("{file}", io.read_text(file.path()))
  export = exports.read(@inventory, provider, how.kind, rows, layout)
  @enter(export.evidence) + export.mismatches()
}

fn Desk.enter(self, found: [Evidence]) -> Text {
  storage.change_ledger(
    @folder,
    (edit ledger) => evidence.enter(edit ledger, @inventory, found, @today),
  )
}

fn Desk.retract(self, name: Str) -> Text {
  service = @inventory.service(name)
  storage.change_ledger(@folder, (edit ledger) => corrections.retract(edit ledger, service))
}

fn Desk.correct_cost(self, name: Str, cost: money.Money, to: Date?) -> Text {
  storage.change_ledger(@folder, (edit ledger) => {
    corrections.correct(edit ledger, @inventory, name, cost, to)
  })
}

fn Desk.draft(self) -> Text {
  storage.change_ledger(@folder, (edit ledger) => {
    planned = drafts.plan(@inventory, ledger, @today)
    follow_up.keep_drafts(edit ledger, @inventory, planned, @today)
    wording.all_messages(@inventory, ledger, planned, @today)
  })
}

fn Desk.mark_sent(self, payers: [Text]) -> Text {
  storage.change_ledger(@folder, (edit ledger) => {
    follow_up.mark_sent(edit ledger, @inventory, payers, @today)
  })
}

fn Desk.note_answer(self, name: Str, promised: Date?) -> Text {
  service = @inventory.service(name)
  storage.change_ledger(@folder, (edit ledger) => {
    follow_up.note_answer(edit ledger, @inventory, service, Answer { on: @today, promised })
  })
}

fn Desk.charge_or_undo(self, client: Str, service: Text?, is_undo: Bool) -> Text {
  storage.change_ledger(@folder, (edit ledger) => {
    if is_undo {
      reopened = undo.undo_charged(edit ledger, client, service)
      debt_report.undone(ledger, reopened)
    } else {
      settled = chargebacks.charge_client(edit ledger, client, service, @today)
      debt_report.charged(ledger, settled)
    }
  })
}

fn main() -> u8 {
  options = cli.read<Options>("renewals") catch e { return cli.report(e) }
  output = run(options) catch e {
    return match e {
      Problem(problem) => io.report(1, "renewals: {system.unquoted_line(problem.message)}")
      io.Error(cause) => io.report(1, "renewals: {cause}")
    }
  }

  io.with_stdout(add => add(output)) catch e {
    return io.report(3, "renewals: the command was done, but its output was lost: {e}")
  }

  0
}
