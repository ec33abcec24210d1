// Runs random histories on random inventories through the real main, beside the model.
import random { Rng }
import time { Date }
import server/scenarios { read_file, run_command, write_file }
import ./main
import ./model { Model, Service, Site, cents_text }

const client_names: List<Text> = ["eve", "bob", "fay", "ann", "dot", "cyd"]
const service_names: List<Text> = ["web", "dns", "mail", "shop", "panel"]
const site_count = 8

// Small prices leave some clients a share of one cent, or none.
const prices: List<Int> = [0, 1, 4, 7, 1650, 10_001, 25_003]
const terms: List<Int> = [1, 1, 2, 3, 4, 5, 12, 12, 24]

type History { model: Model, rng: Rng }

fn History.pick<T: Copy>(edit self, choices: [T]) -> T { choices[@rng.below(choices.size)] }
fn History.one_in(edit self, odds: Int) -> Bool { @rng.below(odds) == 0 }

fn History.any_case(edit self, name: Str) -> Text {
  if @one_in(3) { name.upper_ascii() } else { copy name }
}

fn History.some_services(edit self, odds: Int) -> List<Text> {
  service_names.filter(_ => @one_in(odds))
}

fn History.new_service(edit self, name: Str) -> Service {
  Service {
    name,
    payer: if @one_in(2) { "me" } else { @pick(@model.clients) },
    cents: @pick(prices),
    months: @pick(terms),
    needs: @some_services(5),
  }
}

fn History.new_site(edit self, number: Int) -> Site {
  Site { name: "site{number}.example", client: @pick(@model.clients), needs: @some_services(2) }
}

fn History.write_inventory(edit self) {
  var clients = "client,email\n", sites = "site,client,needs\n"
  var services = "service,kind,provider,paid_by,price,months,needs\n"
  for name in copy @model.clients { clients.add("{@any_case(name)},{name}@mail.example\n") }
  for site in @model.sites {
    sites.add("{site.name},{site.client},{site.needs.join(";")}\n")
  }

  for service in copy @model.services {
    services.add("{@any_case(service.name)},hosting,host,{service.payer},")
    services.add("{cents_text(service.cents)},{service.months},{service.needs.join(";")}\n")
  }

  write_file("clients.csv", clients)
  write_file("services.csv", services)
  write_file("sites.csv", sites)
  for file in [clients, services, sites] { Log.line("{file}") }  // A failure shows the log.
}

fn plain_lines(output: Str) -> List<Text> {
  output.lower_ascii()
    .lines()
    .map(line => line.words().list().join(" "))
    .filter(line => not line.is_empty())
}

// Runs a command, and returns its lines. One that's refused has to leave the ledger as it was.
fn History.run(edit self, arguments: Str, is_accepted: Bool = true) -> List<Text> {
  before = read_file("ledger.json")
  outcome = run_command("--today {@model.today} {arguments}")
  expect outcome.exit_code == if is_accepted { 0 } else { 1 }
  expect is_accepted or read_file("ledger.json") == before
  plain_lines(outcome.stdout)
}

fn later(date: Date, days: Int) -> Date { date.plus_days(days) else panic("histories are short") }

// Returns a date that a provider might show, and how many terms it adds.
fn History.new_expiry(edit self, service: Service) -> (Date, Int) {
  known = @model.expires(service.name) else return (later(@model.today, @rng.below(45) - 5), 0)
  match @rng.below(8) {
    0 => (later(known, -1 - @rng.below(400)), 0)
    1 => (known, 0)
    2 => (later(known, 1 + @rng.below(15 * service.months)), 0)
    3 => (later(known, 16 * service.months), 1)
    else => {
      count = @pick([1, 1, 2, 3])
      (known.plus_months(count * service.months) else panic("histories are short"), count)
    }
  }
}

fn History.record(edit self) {
  service = @pick(@model.services)
  (expires, count) = @new_expiry(service)
  paid: Int? = if @one_in(3) { @pick(prices) } else { none }
  option = paid.map(cents => " --paid {cents_text(cents)}") else ""
  is_accepted = @model.record(service, expires, count, paid)
  _ = @run("record {@any_case(service.name)} {expires}{option}", is_accepted)
}

fn History.import_export(edit self) {
  var export = "name,expires\n"
  for service in copy @model.services {
    if @one_in(2) { continue }
    (expires, count) = @new_expiry(service)
    export.add("{@any_case(service.name)},{expires}\n")
    _ = @model.record(service, expires, count, none)
  }

  write_file("export.csv", export)
  Log.line("{export}")
  _ = @run("import host export.csv")
}

fn History.retract(edit self) {
  name = @pick(@model.services).name
  is_accepted = @model.retract(name)
  _ = @run("retract {@any_case(name)}", is_accepted)
}

fn History.charge(edit self, is_undo: Bool) {
  client = @pick(client_names)
  service: Text? = if @one_in(3) { @pick(service_names) } else { none }
  cents = if is_undo { @model.undo(client, service) } else { @model.charge(client, service) }

  option = if is_undo { "--undo" } else { "" }
  lines = @run("charged {@any_case(client)} {@any_case(service else "")} {option}", cents > 0)
  heading = if is_undo { "owed again by" } else { "charged back to" }
  if cents > 0 { expect lines[0] == "{heading} {client}: {cents_text(cents)}" }
}

fn History.impact(edit self) {
  name = @pick(@model.services).name
  sites = @run("impact {name}")[1..].filter(line => not line.starts_with("services that"))
  expect sites == @model.sites_down(name).map(site => "{site.name} ({site.client})")
}

fn History.take_step(edit self) {
  match @rng.below(10) {
    0 | 1 => @model.today = later(@model.today, @pick([-3, 1, 2, 6, 7, 8]))
    2 | 3 => @record()
    4 => @import_export()
    5 => @retract()
    6 | 7 => @charge(false)
    8 => @charge(true)
    else => @impact()
  }
}

fn History.compare_reports(edit self) {
  owed = @run("owed").map(line => copy line.cut_text(" 1/").0)
  expect owed == @model.owed(client_names)

  status = @run("status")[1..].map(line => line.words().list().first_items(6).join(" "))
  expect status == @model.status()
}

fn run_history(seed: u64, steps: Int) {
  today = Date.of(2027, 1, 6) else panic("that's a date")
  var history = History { model: Model(today, client_names), rng: random.new(seed) }
  history.model.services = service_names.map(name => history.new_service(name))
  history.model.sites = List.filled_by(site_count, number => history.new_site(number))
  history.write_inventory()

  for _ in 0..steps {
    history.take_step()
    history.compare_reports()
  }
}

test "a history on any inventory agrees with the model" (seed: u64) with scenarios {
  scenarios.run(main.main, autostart: false, () => run_history(seed, 60))
}
