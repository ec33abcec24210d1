// What the freelancer paid for one renewal, and each client's share of it.

import json { Json }
import time { Date }
import ./inventory { Months }
import ./money { Amount, Money }

pub data Share { client: Text, amount: Money, charged_on: Date? = none }

// There are no shares if no client used the service, and then the cost is her own.
pub type Bill { pub readonly cost: Money, pub readonly shares: List<Share> }
  claim @shares.is_empty() or @shares.sum(share => share.amount.units) == @cost.units
  // Once a cost is divided, nothing changes who owes what.
  claim every method {
    @cost == old @cost and @shares.size == old @shares.size and every at, share in @shares {
      share.client == (old @shares)[at].client and share.amount == (old @shares)[at].amount
    }
  }

pub Bill is Json

// Divides the cost equally. The cents that are left over go to the first clients, one each.
pub fn Bill.new(cost: Money, clients: [Text]) -> Bill {
  claim result.cost == cost and result.shares.size == clients.size
  claim every at, share in result.shares {
    share.client == clients[at] and share.charged_on is none
  }

  // Nobody pays more than a cent above anybody else.
  claim every one in result.shares {
    every other in result.shares { one.amount.units <= other.amount.units + 1 }
  }

  if clients.is_empty() { return Bill { cost, shares: [] } }

  each_pays = cost.units / clients.size
  left_over = cost.units % clients.size
  var shares = List<Share>()
  for at, client in clients {
    invariant shares.sum(share => share.amount.units) == at * each_pays + min(at, left_over)

    cents = if at < left_over { each_pays + 1 } else { each_pays }
    shares.push(Share { client, amount: Amount.units(cents) })
  }

  Bill { cost, shares }
}

pub fn Bill.set_charged(edit self, share: Size, on: Date?) { @shares[share].charged_on = on }

// How many terms were bought, if the expiry moved from one date to a later one. Under half a term
// is none: that's a grace period or a change of time zone, and the real renewal is still to come
// or was charged already.
pub fn terms_bought(from: Date, to: Date, term: Months) -> Int {
  // Four years have 48 months and 1,461 days. This rounds to the nearest month.
  months = (time.days_between(from, to) * 48 + 730) / 1461
  if 2 * months < term { 0 } else { max(months / term, 1) }
}
