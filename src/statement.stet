// A message that tells one client what they owe, and what it was for.

import ./chargebacks { Line }
import ./impact { Dependents }
import ./inventory { Client, Inventory, Site }
import ./ledger { Ledger, key_of }
import ./money { Amount }

data Statement { to: Client, items: List<Item>, total: Amount }
data Item { line: Line, needed_by: List<Site> }

fn prepare(inventory: Inventory, ledger: Ledger, client: Str) -> Statement {
  reader = inventory.find_client(client)
  lines = chargebacks.open_lines(ledger, client, none)
  items = with_sites(inventory, reader, lines)
  Statement { to: inventory.clients[reader], items, total: chargebacks.total(lines) }
}

// A client is told about their own sites, and never about another client's.
fn with_sites(inventory: Inventory, reader: Size, lines: [Line]) -> List<Item> {
  dependents = Dependents.new(inventory)
  listed = service_positions(inventory)
  lines.map(line => {
    service = listed.get(line.place.service) else return Item { line, needed_by: [] }
    sites = dependents.sites_down(inventory, service)
    Item { line, needed_by: sites.filter(site => site.client == reader) }
  })
}

// By the ledger's key, so that a long statement doesn't search the services for each line.
fn service_positions(inventory: Inventory) -> Map<Text, Size> {
  var positions = Map<Text, Size>()
  for at, service in inventory.services { positions[key_of(service)] = at }
  positions
}

pub fn message(inventory: Inventory, ledger: Ledger, client: Str) -> Text {
  statement = prepare(inventory, ledger, client)
  items = statement.items.map(item => describe(ledger, item)).join("")
  "To: {statement.to.email}\nSubject: Renewals that I paid for you\n\n"
    + "Hello {statement.to.name},\n\n{items}\n{total_line(statement.total)}\n"
}

fn describe(ledger: Ledger, item: Item) -> Text {
  words = item.line.words(ledger)
  working = words.working.map(note => " ({note})") else ""
  var text = "* {words.service}, {words.dates}: {words.amount}{working}\n"
  if not item.needed_by.is_empty() {
    text.add("  Needed by: {item.needed_by.map(site => site.name).join(", ")}\n")
  }

  text
}

// The sign is dropped from the text, since the lowest Amount has no opposite.
fn total_line(total: Amount) -> Text {
  if total >= 0 { return "Total due: {total}" }
  "Total credit: {total.text().trim_prefix("-")}"
}

test total_line {
  0.01                          => "Total due: 0.01"
  0.00                          => "Total due: 0.00"
  -0.01                         => "Total credit: 0.01"
  Amount.units(Int.min_value()) => "Total credit: 92233720368547758.08"
}
