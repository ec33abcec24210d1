// Entering an expiry date in the ledger, and telling the user what came of it.

import time { Date }
import ./bill { Bill }
import ./cost_sharing { clients_to_charge, sharers }
import ./impact { Dependents }
import ./inventory { Inventory, Service }
import ./ledger { Ledger, key_of }
import ./money { Amount, Money }
import ./problem { Problem }
import ./terms { terms_to_bill }
import ./track { Renewal, Track, plan_of }

// What a provider says about the service at this position in the inventory.
pub data Evidence {
  service: Size,
  expires: Date,
  price: Money? = none,    // for one term, in place of the listed price
  paid: Money? = none,     // what the freelancer says that she paid, whoever usually pays
  is_typed: Bool = false,  // she gave the date herself, so it isn't a provider's placeholder
}

// What came of entering a date.
type Outcome = skipped | tracked | not_later(known: Date) | renewed(Renewal)

// Beyond this, a date may well be a placeholder, such as 9999-12-31 for "never" or 1970-01-01 for
// "not known yet".
const max_days_away = 4000

spec fn follows_evidence(
  now: Ledger,
  before: Ledger,
  key: Text,
  inventory: Inventory,
  found: [Evidence],
) -> Bool {
  was = before.tracks.get(key) else return true
  track = now.tracks.get(key) else return false
  track == was
    or (was.renewals.is_prefix_of(track.renewals)
      and track.expires > was.expires
      and any evidence in found {
        evidence.expires == track.expires
          and inventory.services.get(evidence.service) is some(service)
          and key_of(service) == key
      })
}

// Returns what to tell the user.
pub fn enter(edit ledger: Ledger, inventory: Inventory, found: [Evidence], today: Date) -> Text {
  // Only a later date changes what's known of a service, so an old or repeated export changes
  // nothing. No earlier renewal or bill is ever changed.
  claim every key: Text { follows_evidence(ledger, old ledger, key, inventory, found) }

  // A cost goes to the clients of the service that was renewed.
  claim before enter_one(_, renewed, charged, entered, _) {
    renewed == inventory.services[entered.service]
      and charged
        == sharers(inventory, entered.service).map(client => inventory.clients[client].name)
  }

  dependents = Dependents.new(inventory)
  var text = ""
  for evidence in found {
    invariant every key: Text { follows_evidence(ledger, old ledger, key, inventory, found) }

    service = inventory.services[evidence.service]
    clients = clients_to_charge(inventory, dependents, evidence.service)
    outcome = enter_one(edit ledger, service, clients, evidence, today)
    text.add("{service.name}: {outcome.describe(evidence.expires)}\n")
  }

  text
}

spec fn is_billed(renewal: Renewal, cost: Money, clients: [Text]) -> Bool {
  bill = renewal.bill else return cost == 0
  bill.cost == cost
    and bill.shares.size == clients.size
    and every at, share in bill.shares { share.client == clients[at] and share.charges.is_empty() }
}

fn enter_one(
  edit ledger: Ledger,
  service: Service,
  clients: [Text],
  evidence: Evidence,
  today: Date,
) -> Outcome {
  spec key = key_of(service)
  claim every other: Text {
    other == key or ledger.tracks.get(other) == (old ledger).tracks.get(other)
  }

  // No export can put off a service's reminders for over 4,000 days, or start a bill that far back.
  spec is_far = time.days_between(today, evidence.expires) > 4000
  spec is_long_past = time.days_between(evidence.expires, today) > 4000
  spec is_doubted = (is_far or is_long_past) and not evidence.is_typed
  claim if is_doubted { ledger.tracks.get(key) == (old ledger).tracks.get(key) }

  // Nobody is billed for a date that far ahead, unless she says what she paid.
  claim if is_far
      and evidence.paid is none
      and ledger.tracks.get(key)?.renewals.last() is some(latest) {
    latest.bill is none or ledger.tracks.get(key) == (old ledger).tracks.get(key)
  }

  // A date is only refused for a --paid that has no renewal, for a far-off renewal of her own that
  // has no --paid, or for a cost that's too large.
  claim fails
    == if (old ledger).tracks.get(key) is some(was) {
      if evidence.expires <= was.expires {
        evidence.paid is not none
      } else {
        not is_doubted
          and evidence.paid is none
          and service.payer == :me
          and (is_far or cents_due(service, was, evidence) > Int.max_value())
      }
    } else {
      not is_doubted and evidence.paid is not none
    }

  // Any other later date adds one renewal, whose bill is for what she paid, or else for the usual
  // cost.
  claim if (old ledger).tracks.get(key) is some(was) {
    if fails or is_doubted or evidence.expires <= was.expires {
      ledger.tracks.get(key) == was
    } else {
      ledger.tracks.get(key) is some(now)
        and now.expires == evidence.expires
        and now.renewals.last() is some(added)
        and now.renewals == was.renewals + [added]
        and is_billed(added, evidence.paid else usual_cost(service, was, evidence), clients)
        and added.is_free() == (evidence.paid == 0)
        and added.plan?.months == service.term
    }
  } else {
    fails
      or is_doubted
      or (ledger.tracks.get(key) is some(now)
        and now.expires == evidence.expires
        and now.renewals.is_empty())
  }

  edit track = ledger.tracks.get(key_of(service)) else {
    if evidence.may_be_placeholder(today) { return :skipped }
    refuse_paid(evidence, none)
    ledger.tracks[key_of(service)] = Track.new(service.name, evidence.expires)
    return :tracked
  }

  if evidence.expires <= track.expires {
    refuse_paid(evidence, track.expires)
    return :not_later(track.expires)
  }

  if evidence.may_be_placeholder(today) { return :skipped }
  :renewed(renew(edit track, service, clients, evidence, today))
}

fn Evidence.may_be_placeholder(self, today: Date) -> Bool {
  not @is_typed and time.days_between(today, @expires).abs() > max_days_away
}

// For a date that renews nothing, so that what she paid is never silently dropped.
fn refuse_paid(evidence: Evidence, known: Date?) {
  if evidence.paid is none { return }

  why = known.map(date => "but {evidence.expires} isn't after {date}")
    else "so record the previous expiry date first"
  fail Problem { message: "--paid needs a renewal, {why}" }
}

fn renew(
  edit track: Track,
  service: Service,
  clients: [Text],
  evidence: Evidence,
  today: Date,
) -> Renewal {
  (cost, is_waived) = if evidence.paid is some(paid) {
    (paid, paid == 0)
  } else {
    refuse_far_bill(service, evidence.expires, today)
    (usual_cost(service, track, evidence), false)
  }

  bill: Bill? = if cost > 0 { Bill.new(cost, clients) } else { none }
  track.observe(evidence.expires, today, bill, plan_of(service), is_waived)
    else panic("a later date is a renewal")
}

// A date that far ahead, such as a lifetime license's, says nothing about how many terms she
// bought.
fn refuse_far_bill(service: Service, expires: Date, today: Date) {
  if service.payer == :me and time.days_between(today, expires) > max_days_away {
    fail Problem {
      message: "{expires} is {too_far()}, so use --paid to say what you paid for {service.name}",
    }
  }
}

spec fn cents_due(service: Service, track: Track, evidence: Evidence) -> Int {
  terms = terms_to_bill(track, plan_of(service), evidence.expires)
  if service.payer != :me { return 0 }
  if evidence.price is some(price) { price.units * terms } else { service.price.units * terms }
}

// What it cost the freelancer to move the expiry date, going by the export's price or else the
// listed one.
fn usual_cost(service: Service, track: Track, evidence: Evidence) -> Money {
  spec cents_owed = cents_due(service, track, evidence)
  claim if cents_owed > Int.max_value() { fails } else { succeeds and result.units == cents_owed }

  if service.payer != :me { return 0 }

  terms = terms_to_bill(track, plan_of(service), evidence.expires)
  cents = (evidence.price else service.price).units.checked_mul(terms)
    else fail Problem { message: "the cost of {service.name} is too large" }
  Amount.units(cents)
}

fn Outcome.describe(self, expires: Date) -> Text {
  match self {
    :skipped => "skipped {expires}, which is {too_far()}"
    :tracked => "now tracked, expires {expires}"
    :not_later(known) if known == expires => "unchanged, expires {expires}"
    :not_later(known) => "ignored {expires}, which is before the known expiry {known}"
    :renewed(renewal) => renewal.describe()
  }
}

fn too_far() -> Text { "over {max_days_away} days away" }
