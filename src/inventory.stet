// The clients, sites and services that the freelancer lists in three CSV files.

import unicode
import ./money { Money }
import ./problem { Problem }
import ./sheet { Row, Sheet }

// Clients and services refer to each other by their positions in the Inventory's lists.
pub data Client { name: Text, email: Text }
pub data Site { name: Text, client: Size, needs: List<Size> }

pub type Kind = domain | hosting | license
pub type Payer = me | client(Size)
pub type Months = Int where it >= 1

pub data Service {
  name: Text,
  kind: Kind,
  provider: Text,
  listed_as: Text,  // what the provider's export calls it
  payer: Payer,
  price: Money,  // for one term
  term: Months,
  needs: List<Size>,
}

pub fn Service.is_from(self, provider: Str) -> Bool {
  unicode.name_key(@provider) == unicode.name_key(provider)
}

// What a provider calls a service is matched more strictly than the names that she types, since
// straße.example and strasse.example are two domains.
pub fn listing_key(listed_as: Str) -> Text { unicode.lower(listed_as) }

pub type Inventory {
  pub readonly clients: List<Client>,
  pub readonly services: List<Service>,
  pub readonly sites: List<Site>,
  pub readonly currency: Text?,  // the sign that the prices have, if any does
}

// The word that stands for the freelancer wherever a client could be named.
pub const me = "me"

pub fn parse(clients_csv: Str, services_csv: Str, sites_csv: Str) -> Inventory {
  client_sheet = sheet.parse("clients.csv", clients_csv)
  client_sheet.check_columns(["client", "email"], ["notes"])
  service_sheet = sheet.parse("services.csv", services_csv)
  service_sheet.check_columns(
    ["service", "kind", "provider", "paid_by", "price", "months"],
    ["listed_as", "needs", "notes"],
  )
  site_sheet = sheet.parse("sites.csv", sites_csv)
  site_sheet.check_columns(["site", "client", "needs"], ["notes"])

  names = Names {
    clients: positions(client_sheet, "client"),
    services: positions(service_sheet, "service"),
  }

  _ = positions(site_sheet, "site")
  currency = one_currency(service_sheet)

  Inventory {
    clients: client_sheet.rows.map(row => read_client(row)),
    services: read_services(service_sheet, names),
    sites: site_sheet.rows.map(row => read_site(row, names)),
    currency,
  }
}

// Where each client and service is, by the key of its name.
type Names { clients: Map<Text, Size>, services: Map<Text, Size> }

// Fails if two rows have the same name.
fn positions(list: Sheet, column: Str) -> Map<Text, Size> {
  var found = Map<Text, Size>()
  for at, row in list.rows {
    name = row.name(column)
    key = unicode.name_key(name)
    if found.has(key) { fail row.problem("{name} is listed twice") }
    found[key] = at
  }

  found
}

// Shares of different services are added up, and nothing converts them.
fn one_currency(services: Sheet) -> Text? {
  var currency: Text? = none
  for row in services.rows {
    sign = money.sign_of(row.cell("price")) else continue
    check_currency(currency else sign, row, sign)
    currency = sign
  }

  currency
}

pub fn check_currency(earlier: Str, row: Row, sign: Str) {
  if sign != earlier {
    fail row.problem("prices must be in one currency, and an earlier one is in {earlier}")
  }
}

fn read_client(row: Row) -> Client {
  name = row.name("client")
  if unicode.name_key(name) == me { fail row.problem("a client can't be called {me}") }
  Client { name, email: row.name("email") }
}

fn read_site(row: Row, names: Names) -> Site {
  Site {
    name: row.name("site"),
    client: names.client_in(row, "client"),
    needs: names.needs_in(row),
  }
}

fn read_services(list: Sheet, names: Names) -> List<Service> {
  var services = List<Service>(), listings = Set<(Text, Text, Bool)>()
  for row in list.rows {
    service = read_service(row, names)

    // Otherwise one line of an export would be evidence for two services. Domains are never
    // imported along with other kinds, so a domain may share its name with one of those.
    provider = unicode.name_key(service.provider)
    if not listings.add((provider, listing_key(service.listed_as), service.kind == :domain)) {
      fail row.problem("{service.provider} already has a service listed as {service.listed_as}")
    }

    services.push(service)
  }

  services
}

fn read_service(row: Row, names: Names) -> Service {
  name = row.name("service")
  if name.has(';') { fail row.problem("a service's name can't have a semicolon") }

  kind = Kind.from_name(row.cell("kind").lower_ascii())
    else fail row.problem("kind must be domain, hosting or license")
  price = read_price(row, "price")
  term = read_months(row.cell("months")) else fail row.problem("months must be 1 or more")
  is_mine = unicode.name_key(row.cell("paid_by")) == me

  Service {
    name,
    kind,
    provider: row.name("provider"),
    listed_as: if row.cell("listed_as").is_empty() { name } else { row.name("listed_as") },
    payer: if is_mine { :me } else { :client(names.client_in(row, "paid_by")) },
    price,
    term,
    needs: names.needs_in(row),
  }
}

pub fn read_price(row: Row, column: Str) -> Money {
  money.read(row.cell(column)) else fail row.problem("price must be like 12.50")
}

fn read_months(text: Str) -> Months? { Months.of(try text.to_int()) }

fn Names.client_in(self, row: Row, column: Str) -> Size {
  name = row.name(column)
  @clients.get(unicode.name_key(name)) else fail row.problem("{name} isn't in clients.csv")
}

fn Names.needs_in(self, row: Row) -> List<Size> {
  var needs = List<Size>()
  for name in row.cell("needs").split(';') {
    if name.is_blank() { continue }
    service = @services.get(unicode.name_key(name))
      else fail row.problem("{name.trim()} isn't in services.csv")
    needs.push(service)
  }

  needs
}

pub fn Inventory.find_client(self, name: Str) -> Size {
  key = unicode.name_key(name)
  @clients.find_where(client => unicode.name_key(client.name) == key)
    else fail Problem { message: "{name} isn't in clients.csv" }
}

pub fn Inventory.find_service(self, name: Str) -> Size {
  key = unicode.name_key(name)
  @services.find_where(service => unicode.name_key(service.name) == key)
    else fail Problem { message: "{name} isn't in services.csv" }
}

pub fn Inventory.service(self, name: Str) -> read Service { @services[@find_service(name)] }

pub fn Inventory.payer_key(self, service: Service) -> Text {
  unicode.name_key(@payer_name(service.payer))
}

pub fn Inventory.payer_name(self, payer: Payer) -> Str {
  match payer {
    :me => me
    :client(client) => @clients[client].name
  }
}
