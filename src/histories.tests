// Runs random histories on random inventories through the real main, beside the model.
import random { Rng }
import time { Date }
import server/scenarios { read_file, run_command, write_file }
import ./fixtures { later }
import ./main
import ./model { Model, Service, Site, cents_text }

const client_names: List<Text> = ["eve", "bob", "fay", "ann", "dot", "cyd"]
const service_names: List<Text> = ["web", "dns", "mail", "shop", "panel"]
const kinds: List<Text> = ["domain", "hosting", "license"]
const providers: List<Text> = ["host", "host", "allco"]
const site_count = 8

// Small prices leave some clients a share of one cent, or none.
const prices: List<Int> = [0, 1, 4, 7, 1650, 10_001, 25_003]
const terms: List<Int> = [1, 1, 2, 3, 4, 5, 12, 12, 24]

type History { model: Model, rng: Rng }

fn History.pick<T: Copy>(edit self, choices: [T]) -> T { choices[@rng.below(choices.size)] }
fn History.one_in(edit self, odds: Int) -> Bool { @rng.below(odds) == 0 }

fn History.any_case(edit self, name: Str) -> Text {
  if @one_in(3) { name.upper_ascii() } else { copy name }
}

fn History.some_services(edit self, odds: Int) -> List<Text> {
  service_names.filter(_ => @one_in(odds))
}

// A domain is listed under the next service's name, so that the two may share it.
fn listed_name(name: Str, kind: Str) -> Text {
  at = service_names.find_where(other => other == name) else panic("that's a service's name")
  "{service_names[if kind == "domain" { (at + 1) % service_names.size } else { at }]} plan"
}

fn History.new_service(edit self, name: Str) -> Service {
  kind = @pick(kinds)
  Service {
    name,
    kind,
    provider: @pick(providers),
    listed_as: listed_name(name, kind),
    payer: if @one_in(2) { "me" } else { @pick(@model.clients) },
    cents: @pick(prices),
    months: @pick(terms),
    needs: @some_services(5),
  }
}

fn History.new_site(edit self, number: Int) -> Site {
  Site { name: "site{number}.example", client: @pick(@model.clients), needs: @some_services(2) }
}

// Removes what refers to a client or a service that isn't listed, as the user would have to.
fn History.drop_loose_ends(edit self) {
  clients = copy @model.clients
  listed = @model.services.map(service => copy service.name)
  @model.sites.retain(site => clients.has(site.client))
  for edit site in @model.sites { site.needs.retain(name => listed.has(name)) }
  for edit service in @model.services {
    service.needs.retain(name => listed.has(name))
    if not clients.has(service.payer) { service.payer = "me" }
  }
}

fn History.edit_inventory(edit self) {
  match @rng.below(6) {
    0 => @rng.shuffle(edit @model.services)
    1 => {
      gone = @pick(client_names)
      @model.clients = client_names.filter(name => name != gone or @one_in(2))
      @rng.shuffle(edit @model.clients)
    }
    2 => {
      site = @new_site(@rng.below(site_count))
      @model.sites.retain(other => other.name != site.name)
      @model.sites.push(site)
    }
    3 => if @model.services.size > 1 { _ = @model.services.pop() }
    else => {
      service = @new_service(@pick(service_names))
      @model.services.retain(other => other.name != service.name)
      @model.services.push(service)
    }
  }

  @drop_loose_ends()
  @write_inventory()
}

fn History.write_inventory(edit self) {
  var clients = "client,email\n", sites = "site,client,needs\n"
  var services = "service,kind,provider,listed_as,paid_by,price,months,needs\n"
  for name in copy @model.clients { clients.add("{@any_case(name)},{name}@mail.example\n") }
  for site in @model.sites {
    sites.add("{site.name},{site.client},{site.needs.join(";")}\n")
  }

  for service in copy @model.services {
    services.add("{@any_case(service.name)},{service.kind},{@any_case(service.provider)},")
    services.add("{@any_case(service.listed_as)},{service.payer},")
    services.add("{cents_text(service.cents)},{service.months},{service.needs.join(";")}\n")
  }

  write_file("clients.csv", clients)
  write_file("services.csv", services)
  write_file("sites.csv", sites)
  for file in [clients, services, sites] { Log.line("{file}") }  // A failure shows the log.
}

fn plain_lines(output: Str) -> List<Text> {
  output.lower_ascii()
    .lines()
    .map(line => line.words().list().join(" "))
    .filter(line => not line.is_empty())
}

// Runs a command, and returns its lines. One that's refused has to leave the ledger as it was.
fn History.run(edit self, arguments: Str, is_accepted: Bool = true) -> List<Text> {
  before = read_file("ledger.json")
  outcome = run_command("--today {@model.today} {arguments}")
  expect outcome.exit_code == if is_accepted { 0 } else { 1 }
  expect is_accepted or read_file("ledger.json") == before
  plain_lines(outcome.stdout)
}

// Returns a date that a provider might show, and how many whole terms it adds.
fn History.new_expiry(edit self, service: Service) -> (Date, Int) {
  if @one_in(12) {
    return (later(@model.today, @pick([4000, 4001, 4001, 9000])), 0)
  }

  if @one_in(16) { return (later(@model.today, -@pick([4000, 4001, 9000])), 0) }

  known = @model.expires(service.name) else return (later(@model.today, @rng.below(45) - 5), 0)
  match @rng.below(8) {
    0 => (later(known, -1 - @rng.below(400)), 0)
    1 => (known, 0)
    2 => (later(known, 1 + @rng.below(15 * service.months)), 0)
    3 => (later(known, 16 * service.months), 0)
    else => {
      count = @pick([1, 1, 2, 3])
      (known.plus_months(count * service.months) else panic("histories are short"), count)
    }
  }
}

fn History.record(edit self) {
  service = @pick(@model.services)
  (expires, count) = @new_expiry(service)
  paid: Int? = if @one_in(3) { @pick(prices) } else { none }
  option = paid.map(cents => " --paid {cents_text(cents)}") else ""
  is_accepted = @model.record(service, expires, count, paid)
  _ = @run("record {@any_case(service.name)} {expires}{option}", is_accepted)
}

// The export also has dates under the names of services that it isn't about.
fn History.import_export(edit self, provider: Str, kind: Text?) {
  exported = @model.exported(provider, kind)
  others = @model.services.filter(other => exported.all(own => own.listed_as != other.listed_as))

  uses_prices = @one_in(2)
  var export = "name,expires,price\n"
  var entered = List<Text>(), far = List<Text>(), absent = List<Text>(), skipped = List<Text>()
  for service in exported {
    if @one_in(3) {
      absent.push("{service.name}: not in this export")
      continue
    }

    (expires, count) = @new_expiry(service)
    price: Int? = if @one_in(3) { none } else { @pick(prices) }
    written = price.map(cents => cents_text(cents)) else ""
    export.add("{@any_case(service.listed_as)},{expires},{written}\n")
    entered.push(service.name)
    if @model.is_far_news(service, expires) {
      far.push("{service.name}: skipped {expires}, which is over 4000 days away")
    } else {
      cents = if uses_prices { price else service.cents } else { service.cents }
      _ = @model.record(Service { ..service, cents }, expires, count, none)
    }
  }

  for other in others {
    export.add("{other.listed_as},{@new_expiry(other).0},ask us\n")
    skipped.push("{other.listed_as}: skipped, as services.csv doesn't list it")
  }

  write_file("export.csv", export)
  Log.line("{export}")
  var option = kind.map(named => "--kind {named}") else ""
  if uses_prices { option.add(" --price-column price") }
  lines = @run("import {@any_case(provider)} export.csv {option}", not exported.is_empty())
  if exported.is_empty() { return }

  // Each line of the export gets one line, apart from those for the clients' shares.
  told = lines.filter(line => not client_names.has(line.cut(':').0))
  expect told[..entered.size].map(line => copy line.cut(':').0) == entered
  expect told[..entered.size].filter(line => line.contains("skipped")) == far
  expect told[entered.size..] == absent + skipped
}

fn History.retract(edit self) {
  name = @pick(@model.services).name
  is_accepted = @model.retract(name)
  _ = @run("retract {@any_case(name)}", is_accepted)
}

fn History.charge(edit self, is_undo: Bool) {
  client = @pick(client_names)
  service: Text? = if @one_in(3) { @pick(service_names) } else { none }
  told = if is_undo { @model.undo(client, service) } else { @model.charge(client, service) }

  option = if is_undo { "--undo" } else { "" }
  command = "charged {@any_case(client)} {@any_case(service else "")} {option}"
  expect @run(command, not told.is_empty()) == told
}

fn History.statement(edit self) {
  client = @pick(client_names)
  told = @model.statement(client)
  before = read_file("ledger.json")
  lines = @run("statement {@any_case(client)}", not told.is_empty())
  expect lines == told
  expect read_file("ledger.json") == before
  @expect_no_others(client, lines)
}

// The service may have left services.csv, and the date may be no renewal's.
fn History.correct(edit self) {
  name = @pick(service_names)
  cents = @pick(prices + [0])
  to: Date? = if @one_in(2) { @pick(@model.renewed_to(name) + [@model.today]) } else { none }
  told = @model.correct(name, cents, to)

  option = to.map(date => "--to {date}") else ""
  expect @run("cost {@any_case(name)} {cents_text(cents)} {option}", not told.is_empty()) == told
}

fn History.show_history(edit self) {
  name = @pick(@model.services).name
  expect @run("history {name}")[1..] == @model.history(name)
}

fn History.impact(edit self) {
  name = @pick(@model.services).name
  sites = @run("impact {name}")[1..].filter(line => not line.starts_with("services that"))
  expect sites == @model.sites_down(name).map(site => "{site.name} ({site.client})")
}

const telling: List<Text> = [
  "to: ", "subject: ", "* ", "it ", "a lapse ", "renewal was ", "the ", "no expiry date ",
]

fn History.draft(edit self) {
  lines = @run("draft")
  expect lines.filter(line => telling.any(start => line.starts_with(start))) == @model.draft()

  for message in lines.split_where(line => line.starts_with("---")) {
    reader = message[0].trim_prefix("to: ").trim_suffix("@mail.example")
    if client_names.has(reader) { @expect_no_others(reader, message) }
  }
}

// No line at all of a client's message names another client, or one of their sites.
fn History.expect_no_others(self, reader: Str, message: [Text]) {
  text = message.join("\n")
  expect client_names.all(client => client == reader or not text.contains(client))
  expect @model.sites.all(site => site.client == reader or not text.contains(site.name))
}

fn History.mark_sent(edit self) {
  payers = List.filled_by(@pick([0, 0, 0, 1, 1, 2]), _ => @pick(@model.services).payer)
  marked = @model.mark_sent(payers)
  names = payers.map(payer => @any_case(payer)).join(" ")
  expect @run("sent {names}", not marked.is_empty()) == marked
}

fn History.answer(edit self) {
  service = @pick(@model.services)
  promised: Date? = if @one_in(2) { later(@model.today, @rng.below(14) - 2) } else { none }
  option = promised.map(date => "--promised {date}") else ""
  is_accepted = @model.answer(service, promised)
  _ = @run("answered {@any_case(service.name)} {option}", is_accepted)
}

// Time may also go back, as it does after a look ahead with --today.
fn History.wait(edit self) {
  if @one_in(8) and @model.expires(@pick(@model.services).name) is some(expires) {
    @model.today = later(expires, -@rng.below(33))
  } else {
    @model.today = later(@model.today, @pick([-3, 1, 2, 6, 7, 7, 8]))
  }
}

// Renewals end reminders, so each kind of history does little of what the other is about.
// The numbers say how often a step is taken.
table Step       | for_money: Int | for_reminders: Int {
  wait           | 2              | 10
  record         | 4              | 1
  import_export  | 2              | 2
  retract        | 2              | 1
  correct        | 5              | 1
  history        | 1              | 0
  statement      | 4              | 0
  charge         | 5              | 1
  undo           | 2              | 1
  impact         | 1              | 1
  draft          | 1              | 10
  sent           | 1              | 8
  answer         | 1              | 5
  edit_inventory | 2              | 3
}

fn History.take_step(edit self, step: Step) {
  match step {
    :wait => @wait()
    :record => @record()
    :import_export => @import_export(@pick(providers), if @one_in(2) { @pick(kinds) } else { none })
    :retract => @retract()
    :correct => @correct()
    :history => @show_history()
    :statement => @statement()
    :charge => @charge(false)
    :undo => @charge(true)
    :impact => @impact()
    :draft => @draft()
    :sent => @mark_sent()
    :answer => @answer()
    :edit_inventory => @edit_inventory()
  }
}

fn History.compare_reports(edit self) {
  expect @run("owed") == @model.owed(client_names)
  expect @run("status")[1..] == @model.status()
}

fn run_history(seed: u64, weight: fn(Step) -> Int) {
  steps = Step.all.flat_map(step => List.filled(weight(step), step))
  today = Date.of(2027, 1, 6) else panic("that's a date")
  var history = History { model: Model(today, client_names), rng: random.new(seed) }
  history.model.services = service_names.map(name => history.new_service(name))
  history.model.sites = List.filled_by(site_count, number => history.new_site(number))
  history.write_inventory()
  for service in copy history.model.services {
    history.import_export(service.provider, none)
    history.import_export(service.provider, service.kind)
  }

  for _ in 0..90 {
    history.take_step(history.pick(steps))
    history.compare_reports()
  }
}

test "renewals and charges on any inventory agree with the model" (seed: u64) with scenarios {
  scenarios.run(main.main, autostart: false, () => run_history(seed, step => step.for_money))
}

test "reminders on any inventory agree with the model" (seed: u64) with scenarios {
  scenarios.run(main.main, autostart: false, () => run_history(seed, step => step.for_reminders))
}
