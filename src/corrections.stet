// Correcting what a renewal cost.

import time { Date }
import unicode
import ./evidence
import ./impact { Dependents }
import ./inventory { Inventory }
import ./ledger { Ledger }
import ./money { Money }
import ./problem { Problem }
import ./track { Track, ends_are_in_order, is_corrected }

spec fn is_listed(inventory: Inventory, key: Text) -> Bool {
  any service in inventory.services { unicode.name_key(service.name) == key }
}

// Those who would share a renewal that was entered today.
spec fn listed_clients(inventory: Inventory, key: Text) -> [Text] {
  at = inventory.services.find_where(service => unicode.name_key(service.name) == key)
    else return []
  evidence.sharers(inventory, at).map(client => inventory.clients[client].name)
}

// Any renewal can be corrected, even if it was charged back. Only one that never had a cost needs
// its service to be listed.
spec fn can_correct(track: Track, inventory: Inventory, key: Text, to: Date?) -> Bool {
  any renewal in track.renewals {
    renewal.to == (to else track.expires)
      and (renewal.bill is not none or is_listed(inventory, key))
  }
}

// Sets the whole cost of the service's latest renewal, or of the one that ran to `to`. Returns what
// to tell the user.
pub fn correct(
  edit ledger: Ledger,
  inventory: Inventory,
  service: Str,
  cost: Money,
  to: Date?,
) -> Text {
  spec key = unicode.name_key(service)
  claim every other: Text {
    (succeeds and other == key) or ledger.tracks.get(other) == (old ledger).tracks.get(other)
  }

  claim succeeds
    == ((old ledger).tracks.get(key) is some(was) and can_correct(was, inventory, key, to))

  // Just that renewal's bill changes.
  claim if succeeds and (old ledger).tracks.get(key) is some(was) {
    ledger.tracks.get(key) is some(now) and any at, renewal in was.renewals {
      renewal.to == (to else was.expires)
        and now.differs_only_in_bill(was, at)
        and is_corrected(now.renewals[at].bill, renewal.bill, cost, listed_clients(inventory, key))
        and now.renewals[at].is_free() == (cost == 0)
    }
  }

  edit track = ledger.tracks.get(unicode.name_key(service)) else fail no_renewal(service, to)
  at = find_renewal(track, to) else fail no_renewal(service, to)
  was = track.renewals[at].cost()

  // A bill outlives its service's row, so the files are only asked if there's no bill.
  clients = if track.renewals[at].bill is none { clients_now(inventory, service) } else { [] }
  track.correct(at, cost, clients)

  renewal = track.renewals[at]
  dates = "{renewal.from} to {renewal.to}"
  "{track.name}: corrected from {was} to {cost}, for {dates}{renewal.share_lines()}\n"
}

fn find_renewal(track: Track, to: Date?) -> Size? {
  claim if result is some(at) { at < track.renewals.size }
  claim every at, renewal in track.renewals {
    (result == at) == (renewal.to == (to else track.expires))
  }

  proof ends_are_in_order(track, track.renewals.size)
  track.renewals.find_where(renewal => renewal.to == (to else track.expires))
}

fn no_renewal(service: Str, to: Date?) -> Problem {
  Problem { message: "{service} has no renewal{to.map(date => " to {date}") else ""}" }
}

fn clients_now(inventory: Inventory, service: Str) -> List<Text> {
  claim succeeds == is_listed(inventory, unicode.name_key(service))
  claim if succeeds {
    result == listed_clients(inventory, unicode.name_key(service))
  }

  evidence.clients_to_charge(inventory, Dependents.new(inventory), inventory.find_service(service))
}
