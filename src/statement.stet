// A message that tells one client what they owe.

import ./chargebacks { Line }
import ./inventory { Client, Inventory }
import ./ledger { Ledger }
import ./money { Amount }

data Statement { to: Client, lines: List<Line>, total: Amount }

fn prepare(inventory: Inventory, ledger: Ledger, client: Str) -> Statement {
  reader = inventory.find_client(client)
  lines = chargebacks.open_lines(ledger, client, none)
  Statement { to: inventory.clients[reader], lines, total: chargebacks.total(lines) }
}

pub fn message(inventory: Inventory, ledger: Ledger, client: Str) -> Text {
  statement = prepare(inventory, ledger, client)
  items = statement.lines.map(line => describe(ledger, line)).join("")
  "To: {statement.to.email}\nSubject: Renewals that I paid for you\n\n"
    + "Hello {statement.to.name},\n\n{items}\n{total_line(statement.total)}\n"
}

fn describe(ledger: Ledger, line: Line) -> Text {
  words = line.words(ledger)
  working = words.working.map(note => " ({note})") else ""
  "* {words.service}, {words.dates}: {words.amount}{working}\n"
}

// The sign is dropped from the text, since the lowest Amount has no opposite.
fn total_line(total: Amount) -> Text {
  if total >= 0 { return "Total due: {total}" }
  "Total credit: {total.text().trim_prefix("-")}"
}

test total_line {
  0.01                          => "Total due: 0.01"
  0.00                          => "Total due: 0.00"
  -0.01                         => "Total credit: 0.01"
  Amount.units(Int.min_value()) => "Total credit: 92233720368547758.08"
}
