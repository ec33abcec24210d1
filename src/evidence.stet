// Entering an expiry date in the ledger, and telling the user what came of it.

import time { Date }
import ./bill { Bill }
import ./impact { Dependents }
import ./inventory { Inventory, Service }
import ./ledger { Ledger, key_of }
import ./money { Amount, Money }
import ./problem { Problem }
import ./track { Track }

// What a provider says about the service at this position in the inventory.
pub data Evidence {
  service: Size,
  expires: Date,
  paid: Money? = none,  // what the freelancer says that she paid, whoever usually pays
}

// Returns what to tell the user.
pub fn enter(edit ledger: Ledger, inventory: Inventory, found: [Evidence], today: Date) -> Text {
  dependents = Dependents.new(inventory)
  var text = ""
  for evidence in found {
    service = inventory.services[evidence.service]
    clients = clients_to_charge(inventory, dependents, evidence.service)
    text.add("{service.name}: {enter_one(edit ledger, service, clients, evidence, today)}\n")
  }

  text
}

fn enter_one(
  edit ledger: Ledger,
  service: Service,
  clients: [Text],
  evidence: Evidence,
  today: Date,
) -> Text {
  expires = evidence.expires
  edit track = ledger.tracks.get(key_of(service)) else {
    if evidence.paid is not none {
      fail Problem { message: "--paid needs a renewal, so record the previous expiry date first" }
    }

    ledger.tracks[key_of(service)] = Track.new(service.name, expires)
    return "now tracked, expires {expires}"
  }

  cost = evidence.paid else usual_cost(service, track.expires, expires)
  bill: Bill? = if cost > 0 { Bill.new(cost, clients) } else { none }
  if track.observe(expires, today, bill) is some(renewal) { return renewal.describe() }

  if evidence.paid is not none {
    fail Problem { message: "--paid needs a renewal, but {expires} isn't after {track.expires}" }
  }

  if expires == track.expires { return "unchanged, expires {expires}" }
  "ignored {expires}, which is before the known expiry {track.expires}"
}

// Takes back the latest date. Without this, one that was wrongly far ahead would silence the
// service's reminders for good, since earlier dates are ignored.
pub fn retract(edit ledger: Ledger, service: Service) -> Text {
  edit track = ledger.tracks.get(key_of(service))
    else fail Problem { message: "{service.name} has no expiry date yet" }
  wrong = track.expires

  if track.renewals.is_empty() {
    ledger.tracks.retain((key, _) => key != key_of(service))
    return "{service.name}: took back {wrong}, and has no expiry date now\n"
  }

  renewal = track.retract() else fail Problem {
    message: "the renewal to {wrong} was charged back, so use `charged CLIENT {service.name} --undo` first",
  }

  "{service.name}: took back {wrong} and anything owed for it, and expires {renewal.from}\n"
}

// What it cost the freelancer to move the expiry date, going by services.csv.
fn usual_cost(service: Service, from: Date, to: Date) -> Money {
  if service.payer != :me { return 0 }

  cents = service.price.units.checked_mul(bill.terms_bought(from, to, service.term))
    else fail Problem { message: "the cost of {service.name} is too large" }
  Amount.units(cents)
}

// Each client counts once, however many of their sites depend on the service. If a client usually
// pays for it, whatever the freelancer pays in their place is theirs alone.
fn clients_to_charge(inventory: Inventory, dependents: Dependents, service: Size) -> List<Text> {
  proved require dependents.is_for(inventory)

  clients: List<Size> = match inventory.services[service].payer {
    :client(client) => [client]
    :me => Set.of(dependents.sites_down(inventory, service).map(site => site.client)).keys()
  }

  clients.sorted().map(client => copy inventory.clients[client].name)
}
