// What the freelancer paid for one renewal, and each client's share of it.

import json { Json }
import time { Date }
import ./money { Amount, Money }

// What one run of `charged` settled of a share. A negative amount is a credit.
pub data Charge {
  amount: Amount,
  on: Date,
  // A client's runs are numbered in order, since their dates may be in any. This is none for a
  // charge from before runs were numbered.
  run: Int? = none,
}

pub data Share { client: Text, amount: Money, charges: Charges = [] }

// In the order that they were made.
pub type Charges = List<Charge>
  where are_sound(it), "must add up, and be in the order of their runs"

// Each charge brings the total to what the share then was, and is from a later run than the last.
fn are_sound(charges: [Charge]) -> Bool {
  var total: Amount = 0
  for at, charge in charges {
    total = total.checked_add(charge.amount) else return false
    if total < 0 or (at > 0 and not charge.is_after(charges[at - 1])) { return false }
  }

  true
}

fn Charge.is_after(self, other: Charge) -> Bool {
  @run is some(run) and (other.run is not some(its) or run > its)
}

pub Share is Json {
  version = 2

  fn upgrade(take old: ShareV1) -> Share {
    // Every old share reads, with its mark as one charge of the whole amount.
    claim never panics
    claim result.client == old.client and result.amount == old.amount
    claim result.charges
      == if old.charged_on is some(day) {
        [Charge { amount: old.amount, on: day, run: old.charge_run }]
      } else {
        []
      }

    on = old.charged_on else return Share { client: old.client, amount: old.amount }
    charge = Charge { amount: old.amount, on, run: old.charge_run }
    Share { client: old.client, amount: old.amount, charges: [charge] }
  }
}

// A share as it was saved when it could only be charged back once, and in full.
data ShareV1 { client: Text, amount: Money, charged_on: Date? = none, charge_run: Int? = none }
  where charge_run is none or charged_on is not none

pub ShareV1 is Json

pub spec fn Share.cents_charged(self) -> Int { @charges.sum(charge => charge.amount.units) }

pub fn Share.charged(self) -> Amount {
  claim result.units == @cents_charged()

  @charges.sum(charge => charge.amount)
}

// This is negative if the client is due a credit.
pub fn Share.owed(self) -> Amount {
  claim @cents_charged() + result.units == @amount.units

  @amount - @charged()
}

pub fn Share.describe(self) -> Text {
  text = "{@client}: {@amount}"
  match @charges {
    [] => text
    [only] if only.amount == @amount => "{text}, charged back on {only.on}"
    else => {
      each_charge = @charges.map(charge => "{charge.amount} on {charge.on}")
      "{text}, charged back {each_charge.join(", ")}"
    }
  }
}

// There are no shares if no client used the service, and then the cost is her own.
pub type Bill { pub readonly cost: Money, pub readonly shares: List<Share> }
  claim @shares.is_empty() or @shares.sum(share => share.amount.units) == @cost.units
  // Once a cost is divided, only a correction changes who owes what.
  claim every method except [correct] {
    @cost == old @cost and @shares.size == old @shares.size and every at, share in @shares {
      share.client == (old @shares)[at].client and share.amount == (old @shares)[at].amount
    }
  }

pub Bill is Json

// Nobody pays more than a cent above anybody else, and the odd cents go to those who come first.
pub spec fn Bill.is_even(self) -> Bool {
  (every one in @shares {
    every other in @shares { one.amount.units <= other.amount.units + 1 }
  }) and every at in 1..@shares.size { @shares[at - 1].amount >= @shares[at].amount }
}

// Divides the cost equally. The cents that are left over go to the first clients, one each.
pub fn Bill.new(cost: Money, clients: [Text]) -> Bill {
  claim result.cost == cost and result.shares.size == clients.size and result.is_even()
  claim every at, share in result.shares {
    share.client == clients[at] and share.charges.is_empty()
  }

  if clients.is_empty() { return Bill { cost, shares: [] } }

  each_pays = cost.units / clients.size
  left_over = cost.units % clients.size
  var shares = List<Share>()
  for at, client in clients {
    invariant shares.sum(share => share.amount.units) == at * each_pays + min(at, left_over)

    cents = if at < left_over { each_pays + 1 } else { each_pays }
    shares.push(Share { client, amount: Amount.units(cents) })
  }

  Bill { cost, shares }
}

pub spec fn Bill.has_clients_and_charges_of(self, was: Bill) -> Bool {
  @shares.size == was.shares.size and every at, share in @shares {
    share.client == was.shares[at].client and share.charges == was.shares[at].charges
  }
}

// Divides another cost among the same clients, who keep the charges that were made.
pub fn Bill.correct(edit self, cost: Money) {
  claim @cost == cost and @is_even() and @has_clients_and_charges_of(old self)

  var divided = Bill.new(cost, @shares.map(share => share.client))
  for at, share in @shares { divided.set_charges(at, share.charges) }
  self = divided
}

pub fn Bill.set_charges(edit self, share: Size, charges: Charges) {
  @shares[share] = Share { ..@shares[share], charges }
}
