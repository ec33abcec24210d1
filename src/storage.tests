import time { Date }
import ./bill { Bill, Charge }
import ./chase { Chase }
import ./money { Money }
import ./track { Plan, Track }

data Entry {
  service: Text,
  expires: Date,
  cost: Money?,
  clients: List<Text>,
  charge: (Money, Date, Int?)?,
  chase: Chase?,
  plan: Plan,
  is_waived: Bool,
}

// A ledger that was saved and then couldn't be read would stop every later command.
test "whatever is saved reads back the same" (entries: List<Entry>) {
  var ledger = Ledger {}
  for entry in entries {
    edit track =
      ledger.tracks.get_or_insert(entry.service, Track.new(entry.service, Date.from_day_number(0)))
    bill = entry.cost.map(cost => Bill.new(cost, entry.clients))
    if track.observe(entry.expires, entry.expires, bill, entry.plan, entry.is_waived)
          is some(renewal)
        and renewal.bill?.shares.first() is not none
        and entry.charge is some((amount, on, run)) {
      track.set_charges(track.renewals.size - 1, 0, [Charge { amount, on, run }])
    }

    track.chase = entry.chase
  }

  expect decode(encode(ledger)) == ledger
}
