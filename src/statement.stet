// A message that tells one client what they owe, and what it was for.

part proofs/statement

import unicode
import ./debt_report
import ./debts { Line, Place, are_open_lines, owed_on, share_at }
import ./impact { Dependents }
import ./inventory { Client, Inventory, Site }
import ./ledger { Ledger, key_of }
import ./money { Amount }

data Statement { to: Client, items: List<Item>, total: Amount }
data Item { line: Line, needed_by: List<Site> }

spec fn Statement.lines(self) -> [Line] { @items.map(item => item.line) }

// An item names just the reader's sites that need its service, and none if that isn't listed.
spec fn lists_sites(item: Item, inventory: Inventory, reader: Int) -> Bool {
  if every service in inventory.services { key_of(service) != item.line.place.service } {
    return item.needed_by.is_empty()
  }

  any at, service in inventory.services {
    key_of(service) == item.line.place.service
      and are_own_sites(item.needed_by, inventory, at, reader)
  }
}

spec fn are_own_sites(sites: [Site], inventory: Inventory, service: Int, reader: Int) -> Bool {
  (every site in sites { inventory.sites.has(site) }) and every site in inventory.sites {
    sites.has(site) == (site.client == reader and impact.takes_down(inventory, service, site))
  }
}

fn prepare(inventory: Inventory, ledger: Ledger, client: Str) -> Statement {
  claim if succeeds {
    result.items.size > 0
      and are_open_lines(result.lines(), ledger, client, none)
      and result.total.units == result.lines().sum(line => owed_on(line.share))
  }

  claim if succeeds {
    unicode.name_key(result.to.name) == unicode.name_key(client)
      and any reader, listed in inventory.clients {
        listed == result.to and every item in result.items { lists_sites(item, inventory, reader) }
      }
  }

  // No client hears of another client's site.
  claim if succeeds {
    every item in result.items {
      every site in item.needed_by { inventory.clients.get(site.client) == result.to }
    }
  }

  reader = inventory.find_client(client)
  lines = debts.open_lines(ledger, client, none)
  items = with_sites(inventory, reader, lines)
  Statement { to: inventory.clients[reader], items, total: debts.total(lines) }
}

fn with_sites(inventory: Inventory, reader: Size, lines: [Line]) -> List<Item> {
  claim result.map(item => item.line) == lines
  claim every item in result {
    lists_sites(item, inventory, reader) and every site in item.needed_by { site.client == reader }
  }

  dependents = Dependents.new(inventory)
  listed = service_positions(inventory)
  lines.map(line => {
    service = listed.get(line.place.service) else return Item { line, needed_by: [] }
    Item { line, needed_by: own_sites(inventory, dependents, service, reader) }
  })
}

// A client is told about their own sites, and never about another client's.
fn own_sites(
  inventory: Inventory,
  dependents: Dependents,
  service: Size,
  reader: Size,
) -> List<Site> {
  proved require dependents.is_for(inventory)
  claim are_own_sites(result, inventory, service, reader)

  dependents.sites_down(inventory, service).filter(site => site.client == reader)
}

// By the ledger's key, so that a long statement doesn't search the services for each line.
fn service_positions(inventory: Inventory) -> Map<Text, Size> {
  claim every service in inventory.services { result.has(key_of(service)) }
  claim every key, at in result {
    at < inventory.services.size and key_of(inventory.services[at]) == key
  }

  var positions = Map<Text, Size>()
  for at, service in inventory.services { positions[key_of(service)] = at }
  positions
}

pub fn message(inventory: Inventory, ledger: Ledger, client: Str) -> Text {
  statement = prepare(inventory, ledger, client)
  items = statement.items.map(item => describe(ledger, item)).join("")
  "To: {statement.to.email}\nSubject: Renewals that I paid for you\n\n"
    + "Hello {statement.to.name},\n\n{items}\n{total_line(statement.total)}\n"
}

fn describe(ledger: Ledger, item: Item) -> Text {
  words = debt_report.words_of(ledger, item.line)
  working = words.working.map(note => " ({note})") else ""
  var text = "* {words.service}, {words.dates}: {words.amount}{working}\n"
  if not item.needed_by.is_empty() {
    text.add("  Needed by: {item.needed_by.map(site => site.name).join(", ")}\n")
  }

  text
}

// The sign is dropped from the text, since the lowest Amount has no opposite.
fn total_line(total: Amount) -> Text {
  if total >= 0 { return "Total due: {total}" }
  "Total credit: {total.text().trim_prefix("-")}"
}

test total_line {
  0.01                          => "Total due: 0.01"
  0.00                          => "Total due: 0.00"
  -0.01                         => "Total credit: 0.01"
  Amount.units(Int.min_value()) => "Total credit: 92233720368547758.08"
}
