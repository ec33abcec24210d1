// Correcting what a renewal cost.

import time { Date }
import unicode
import ./evidence
import ./impact { Dependents }
import ./inventory { Inventory }
import ./ledger { Ledger }
import ./money { Money }
import ./problem { Problem }
import ./track { Track }

// Sets the whole cost of the service's latest renewal, or of the one that ran to `to`. Returns what
// to tell the user.
pub fn correct(
  edit ledger: Ledger,
  inventory: Inventory,
  service: Str,
  cost: Money,
  to: Date?,
) -> Text {
  edit track = ledger.tracks.get(unicode.name_key(service)) else fail no_renewal(service, to)
  at = find_renewal(track, to) else fail no_renewal(service, to)
  was = track.renewals[at].cost()

  // A bill outlives its service's row, so the files are only asked if there's no bill.
  clients = if track.renewals[at].bill is none { clients_now(inventory, service) } else { [] }
  track.correct(at, cost, clients)

  renewal = track.renewals[at]
  dates = "{renewal.from} to {renewal.to}"
  "{track.name}: corrected from {was} to {cost}, for {dates}{renewal.share_lines()}\n"
}

fn find_renewal(track: Track, to: Date?) -> Size? {
  track.renewals.find_last_where(renewal => to is none or renewal.to == to)
}

fn no_renewal(service: Str, to: Date?) -> Problem {
  Problem { message: "{service} has no renewal{to.map(date => " to {date}") else ""}" }
}

fn clients_now(inventory: Inventory, service: Str) -> List<Text> {
  evidence.clients_to_charge(inventory, Dependents.new(inventory), inventory.find_service(service))
}
