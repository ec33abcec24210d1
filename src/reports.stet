// What the freelancer sees when she asks how things stand.

import time { Date }
import unicode
import ./impact { Dependents }
import ./inventory { Inventory, Service }
import ./ledger { Ledger }

// Lists every service, soonest expiry first. Those with no date come before all the others.
pub fn status(inventory: Inventory, ledger: Ledger, today: Date) -> Text {
  dependents = Dependents.new(inventory)
  var rows = List<(Int, List<Text>)>()
  for at, service in inventory.services {
    track = ledger.track(service)
    days_left = track.map(known => time.days_between(today, known.expires))
    cells: List<Text> = [
      service.name,
      service.kind.name,
      inventory.payer_name(service.payer),
      track.map(known => "{known.expires}") else "unknown",
      days_left.map(days => "{days}") else "",
      "{dependents.sites_down(inventory, at).size}",
      ledger.chase(inventory, service)?.summary(today) else "",
    ]
    rows.push((days_left else Int.min_value(), cells))
  }

  rows.sort_by(row => row.0)
  var lines: List<List<Text>> = [
    ["SERVICE", "KIND", "PAID BY", "EXPIRES", "DAYS", "SITES", "LAST REMINDER"],
  ]
  for (_, cells) in take rows { lines.push(cells) }
  unicode.format_table(lines, [:left, :left, :left, :left, :right, :right])
}

pub fn history(ledger: Ledger, service: Service) -> Text {
  track = ledger.track(service) else return "{service.name} has no expiry date yet.\n"
  var text = "{service.name} expires {track.expires}.\n"
  for renewal in reverse track.renewals { text.add("{renewal.seen_on}: {renewal.describe()}\n") }

  text
}
