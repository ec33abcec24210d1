// Putting right what was entered: a renewal's cost, or an expiry date.

import time { Date }
import unicode
import ./cost_sharing { clients_to_charge, sharers }
import ./impact { Dependents }
import ./inventory { Inventory, Service }
import ./ledger { Ledger, key_of }
import ./money { Money }
import ./problem { Problem }
import ./track { Track, ends_are_in_order, is_corrected, is_uncharged }

spec fn is_listed(inventory: Inventory, key: Text) -> Bool {
  any service in inventory.services { unicode.name_key(service.name) == key }
}

// Those who would share a renewal that was entered today.
spec fn listed_clients(inventory: Inventory, key: Text) -> [Text] {
  at = inventory.services.find_where(service => unicode.name_key(service.name) == key)
    else return []
  sharers(inventory, at).map(client => inventory.clients[client].name)
}

// Any renewal can be corrected, even if it was charged back. Only one that never had a cost needs
// its service to be listed.
spec fn can_correct(track: Track, inventory: Inventory, key: Text, to: Date?) -> Bool {
  any renewal in track.renewals {
    renewal.to == (to else track.expires)
      and (renewal.bill is not none or is_listed(inventory, key))
  }
}

// Sets the whole cost of the service's latest renewal, or of the one that ran to `to`. Returns what
// to tell the user.
pub fn correct(
  edit ledger: Ledger,
  inventory: Inventory,
  service: Str,
  cost: Money,
  to: Date?,
) -> Text {
  spec key = unicode.name_key(service)
  claim every other: Text {
    (succeeds and other == key) or ledger.tracks.get(other) == (old ledger).tracks.get(other)
  }

  claim succeeds
    == ((old ledger).tracks.get(key) is some(was) and can_correct(was, inventory, key, to))

  // Just that renewal's bill changes.
  claim if succeeds and (old ledger).tracks.get(key) is some(was) {
    ledger.tracks.get(key) is some(now) and any at, renewal in was.renewals {
      renewal.to == (to else was.expires)
        and now.differs_only_in_bill(was, at)
        and is_corrected(now.renewals[at].bill, renewal.bill, cost, listed_clients(inventory, key))
        and now.renewals[at].is_free() == (cost == 0)
    }
  }

  edit track = ledger.tracks.get(unicode.name_key(service)) else fail no_renewal(service, to)
  at = find_renewal(track, to) else fail no_renewal(service, to)
  was = track.renewals[at].cost()

  // A bill outlives its service's row, so the files are only asked if there's no bill.
  clients = if track.renewals[at].bill is none { clients_now(inventory, service) } else { [] }
  track.correct(at, cost, clients)

  renewal = track.renewals[at]
  dates = "{renewal.from} to {renewal.to}"
  "{track.name}: corrected from {was} to {cost}, for {dates}{renewal.share_lines()}\n"
}

fn find_renewal(track: Track, to: Date?) -> Size? {
  claim if result is some(at) { at < track.renewals.size }
  claim every at, renewal in track.renewals {
    (result == at) == (renewal.to == (to else track.expires))
  }

  proof ends_are_in_order(track, track.renewals.size)
  track.renewals.find_where(renewal => renewal.to == (to else track.expires))
}

fn no_renewal(service: Str, to: Date?) -> Problem {
  Problem { message: "{service} has no renewal{to.map(date => " to {date}") else ""}" }
}

fn clients_now(inventory: Inventory, service: Str) -> List<Text> {
  claim succeeds == is_listed(inventory, unicode.name_key(service))
  claim if succeeds {
    result == listed_clients(inventory, unicode.name_key(service))
  }

  clients_to_charge(inventory, Dependents.new(inventory), inventory.find_service(service))
}

// Takes back the latest date. Without this, one that was wrongly far ahead would silence the
// service's reminders for good, since earlier dates are ignored.
pub fn retract(edit ledger: Ledger, service: Service) -> Text {
  spec key = key_of(service)
  claim every other: Text {
    (succeeds and other == key) or ledger.tracks.get(other) == (old ledger).tracks.get(other)
  }

  // A wrong date can always be taken back, unless it was charged for.
  claim succeeds
    == ((old ledger).tracks.get(key) is some(was)
      and (was.renewals.last() is not some(latest) or is_uncharged(latest)))

  // Only the latest renewal goes, and only if nobody was charged for it.
  claim if succeeds
      and (old ledger).tracks.get(key) is some(was)
      and was.renewals.last() is some(latest) {
    is_uncharged(latest)
      and ledger.tracks.get(key) is some(now)
      and was.renewals == now.renewals + [latest]
  }

  edit track = ledger.tracks.get(key_of(service))
    else fail Problem { message: "{service.name} has no expiry date yet" }
  wrong = track.expires

  if track.renewals.is_empty() {
    ledger.tracks.retain((other, _) => other != key_of(service))
    return "{service.name}: took back {wrong}, and has no expiry date now\n"
  }

  renewal = track.retract() else fail Problem {
    message: "the renewal to {wrong} was charged back, so use `charged CLIENT {service.name} --undo` first",
  }

  "{service.name}: took back {wrong} and anything owed for it, and expires {renewal.from}\n"
}
