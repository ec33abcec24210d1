// What the freelancer paid for one renewal, and each client's share of it.

import json { Json }
import time { Date }
import ./inventory { Months }
import ./money { Amount, Money }

pub data Share {
  client: Text,
  amount: Money,
  charged_on: Date? = none,
  charge_run: Int? = none,  // none if it isn't charged back, or was before runs were numbered
} where charge_run is none or charged_on is not none

// One run of `charged`. A client's runs are numbered in order, since their dates may be in any.
pub data Charge { on: Date, run: Int }

// There are no shares if no client used the service, and then the cost is her own.
pub type Bill { pub readonly cost: Money, pub readonly shares: List<Share> }
  claim @shares.is_empty() or @shares.sum(share => share.amount.units) == @cost.units
  // Once a cost is divided, nothing changes who owes what.
  claim every method {
    @cost == old @cost and @shares.size == old @shares.size and every at, share in @shares {
      share.client == (old @shares)[at].client and share.amount == (old @shares)[at].amount
    }
  }

pub Bill is Json

// Divides the cost equally. The cents that are left over go to the first clients, one each.
pub fn Bill.new(cost: Money, clients: [Text]) -> Bill {
  claim result.cost == cost and result.shares.size == clients.size
  claim every at, share in result.shares {
    share.client == clients[at] and share.charged_on is none
  }

  // Nobody pays more than a cent above anybody else.
  claim every one in result.shares {
    every other in result.shares { one.amount.units <= other.amount.units + 1 }
  }

  // The odd cents go to those who come first.
  claim every at in 1..result.shares.size {
    result.shares[at - 1].amount >= result.shares[at].amount
  }

  if clients.is_empty() { return Bill { cost, shares: [] } }

  each_pays = cost.units / clients.size
  left_over = cost.units % clients.size
  var shares = List<Share>()
  for at, client in clients {
    invariant shares.sum(share => share.amount.units) == at * each_pays + min(at, left_over)

    cents = if at < left_over { each_pays + 1 } else { each_pays }
    shares.push(Share { client, amount: Amount.units(cents) })
  }

  Bill { cost, shares }
}

pub fn Bill.set_charged(edit self, share: Size, charge: Charge?) {
  @shares[share] = Share { ..@shares[share], charged_on: charge?.on, charge_run: charge?.run }
}

// The calendar repeats every 400 years, which gives the length of an average month.
const months_in_cycle = 4800
const days_in_cycle = 146_097

// Months differ in length, so terms that are this many days short still count as whole.
const slack_days = 7

// How many terms were bought, if the expiry moved from one date to a later one. Under half a term
// is none: that's a grace period or a change of time zone, and the real renewal is still to come
// or was charged already.
fn terms_bought(from: Date, to: Date, term: Months) -> Int {
  spec added = time.days_between(from, to)

  // No client pays for time that wasn't added.
  claim result >= 0
  claim if result >= 1 { 2 * added > 30 * term }
  claim if result >= 2 { added + 7 >= 30 * term * result }

  // The freelancer isn't left with the cost of half a first term, or of any whole one.
  claim if 2 * added >= 31 * term { result >= 1 }
  claim added < 31 * term * (result + 1)

  half_months = 2 * time.days_between(from, to) * months_in_cycle / days_in_cycle
  if half_months < term { 0 } else { max(whole_terms(from, to, term), 1) }
}

fn whole_terms(from: Date, to: Date, term: Months) -> Int {
  (time.days_between(from, to) + slack_days) * months_in_cycle / days_in_cycle / term
}

// How many terms a renewal is billed for, if the earlier ones account for the time up to
// `paid_until`. That is before `from` after a grace period, and after it if a part of a term was
// billed as a whole one.
pub fn terms_due(paid_until: Date, from: Date, to: Date, term: Months) -> Int {
  spec added = time.days_between(from, to)
  spec unpaid = time.days_between(paid_until, to)

  // A client pays for whole terms that were just added, or else for time that no bill has covered.
  claim result >= 0
  claim result == 0 or added + 7 >= 30 * term * result or 2 * unpaid > 30 * term
  claim if result >= 2 { max(added, unpaid) + 7 >= 30 * term * result }

  // The freelancer isn't left with the cost of half a term, or of any whole one.
  claim if 2 * unpaid >= 31 * term { result >= 1 }
  claim max(added, unpaid) < 31 * term * (result + 1)

  max(terms_bought(paid_until, to, term), whole_terms(from, to, term))
}
