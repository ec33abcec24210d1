// What is remembered about one service: when it expires, and how it was renewed before.

part proofs/track

import json { Json }
import time { Date }
import ./bill { Bill, Charges }
import ./chase { Chase }
import ./inventory { Months, Service }
import ./money { Money }

// What services.csv says about a service, as far as that decides what a renewal covers.
pub data Plan { months: Months, is_mine: Bool }

pub fn plan_of(service: Service) -> Plan {
  Plan { months: service.term, is_mine: service.payer == :me }
}

// The bill is made when the renewal is first seen, so later edits to the inventory don't change it.
pub data Renewal {
  from: Date,
  to: Date,
  seen_on: Date,
  bill: Bill? = none,       // none if it has never had a cost
  chase: Chase? = none,     // the reminders that it ended, which go on if it's retracted
  plan: Plan? = none,       // none if an earlier version saved it
  is_waived: Bool = false,  // she gave its cost as 0 while it had no bill
}

pub fn Renewal.describe(self) -> Text {
  dates = "renewed from {@from} to {@to}"
  bill = @bill else return "{dates}, with nothing to charge back"
  if bill.shares.is_empty() { return "{dates}, for {bill.cost}, which no client shares" }

  "{dates}, for {bill.cost}{@share_lines()}"
}

// Each share comes after a line break.
pub fn Renewal.share_lines(self) -> Text {
  bill = @bill else return ""
  bill.shares.map(share => "\n  {share.describe()}").join("")
}

pub fn Renewal.cost(self) -> Money { @bill?.cost else 0 }

// She made it free, by `--paid 0` or `cost`.
pub fn Renewal.is_free(self) -> Bool {
  if @bill is some(bill) { bill.cost == 0 } else { @is_waived }
}

pub type Track {
  pub readonly name: Text,
  pub readonly expires: Date,
  pub readonly renewals: List<Renewal> = [],
  pub chase: Chase? = none,
}
  // Each renewal starts where the one before it ended, so no stretch of time is renewed twice.
  claim every renewal in @renewals { renewal.from < renewal.to }
  claim every at in 1..@renewals.size { @renewals[at - 1].to == @renewals[at].from }
  claim if @renewals.last() is some(latest) { latest.to == @expires }
  // Only `observe` can move the expiry date forward.
  claim every method except [observe] { @expires <= old @expires }
  // While a renewal stands, only `correct` changes its shares.
  claim every method except [correct] {
    every at in 0..min(@renewals.size, old @renewals.size) {
      has_same_debts(@renewals[at].bill, (old @renewals)[at].bill)
    }
  }

pub Track is Json

// So the date that a renewal ran to says which one it is.
pub proof fn ends_are_in_order(track: Track, count: Size) {
  require count <= track.renewals.size
  claim every later in 0..count {
    every earlier in 0..later { track.renewals[earlier].to < track.renewals[later].to }
  }

  if count > 0 { ends_are_in_order(track, count - 1) }
}

// The first date only says where things stand. It isn't a renewal.
pub fn Track.new(name: Str, expires: Date) -> Track { Track { name, expires } }

// Takes in an expiry date from the provider, and returns the renewal that it shows, if any.
pub fn Track.observe(
  edit self,
  expires: Date,
  today: Date,
  bill: Bill?,
  plan: Plan,
  is_waived: Bool,
) -> Renewal? {
  claim (result is not none) == (expires > old @expires)
  claim if result is some(renewal) {
    @expires == expires
      and renewal.from == old @expires
      and renewal.to == expires
      and renewal.bill == bill
      and renewal.plan == plan
      and renewal.is_waived == is_waived
      and @renewals == old @renewals + [renewal]
      and @chase is none
  } else {
    identical(self, old self)
  }

  if expires <= @expires { return none }

  ended = @chase.take().map(chase => Chase { ..chase, drafted: none })
  renewal = Renewal {
    from: @expires,
    to: expires,
    seen_on: today,
    bill,
    chase: ended,
    plan,
    is_waived,
  }

  @renewals.push(renewal)
  @expires = expires
  renewal
}

pub spec fn is_uncharged(renewal: Renewal) -> Bool {
  if renewal.bill is some(bill) {
    every share in bill.shares { share.charges.is_empty() }
  } else {
    true
  }
}

fn Renewal.is_charged(self) -> Bool {
  @bill is some(bill) and bill.shares.any(share => not share.charges.is_empty())
}

// Takes back the latest renewal, unless there's none or a client has been charged for it.
pub fn Track.retract(edit self) -> Renewal? {
  claim (result is not none) == ((old @renewals).last() is some(latest) and is_uncharged(latest))
  claim if result is some(renewal) {
    old @renewals == @renewals + [renewal] and @expires == renewal.from
  } else {
    identical(self, old self)
  }

  if (try @renewals.last()).is_charged() { return none }

  renewal = try @renewals.pop()
  @expires = renewal.from
  @chase = renewal.chase
  renewal
}

spec fn has_same_debts(now: Bill?, before: Bill?) -> Bool {
  was = before else return now is none
  now is some(bill) and bill.shares.size == was.shares.size and every at, share in bill.shares {
    share.client == was.shares[at].client and share.amount == was.shares[at].amount
  }
}

pub fn Track.set_charges(edit self, renewal: Size, share: Size, charges: Charges) {
  claim @expires == old @expires and @renewals.size == old @renewals.size
  claim every at, now in @renewals { has_same_debts(now.bill, (old @renewals)[at].bill) }

  edit bill = @renewals[renewal].bill else panic("only a renewal with a bill has shares")
  bill.set_charges(share, charges)
}

// The cost is divided evenly among the bill's own clients, whose charges stay as they were.
pub spec fn is_corrected(now: Bill?, before: Bill?, cost: Money, clients: [Text]) -> Bool {
  if before is none and cost == 0 { return now is none }
  bill = now else return false
  bill.cost == cost
    and bill.is_even()
    and if before is some(was) {
      bill.has_clients_and_charges_of(was)
    } else {
      bill.shares.size == clients.size and every at, share in bill.shares {
        share.client == clients[at] and share.charges.is_empty()
      }
    }
}

// Every date, reminder and other bill is the same.
pub spec fn Track.differs_only_in_bill(self, was: Track, renewal: Int) -> Bool {
  @name == was.name
    and @expires == was.expires
    and @chase == was.chase
    and @renewals.size == was.renewals.size
    and every at, now in @renewals {
      was.renewals[at]
        == if at == renewal {
          Renewal { ..now, bill: was.renewals[at].bill, is_waived: was.renewals[at].is_waived }
        } else {
          now
        }
    }
}

// Sets a renewal's whole cost. `clients` only share it if the renewal has never had one.
pub fn Track.correct(edit self, renewal: Size, cost: Money, clients: [Text]) {
  claim @differs_only_in_bill(old self, renewal)
  claim is_corrected(@renewals[renewal].bill, (old @renewals)[renewal].bill, cost, clients)
  claim @renewals[renewal].is_free() == (cost == 0)

  if edit @renewals[renewal].bill is some(bill) {
    bill.correct(cost)
  } else if cost > 0 {
    @renewals[renewal].bill = Bill.new(cost, clients)
  } else {
    @renewals[renewal].is_waived = true
  }
}
