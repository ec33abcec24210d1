// Charging a client back, which adds a charge to each of their open shares.

import time { Date }
import ./bill { Charge, Share }
import ./debts { Line, Place, is_for, lines_of, open_lines, owed_on, share_at }
import ./ledger { Ledger }

// `now` is the share `was`, with one more charge, for exactly what was left.
spec fn is_settled(now: Share?, was: Share, today: Date, run: Int) -> Bool {
  now is some(share)
    and share.client == was.client
    and share.amount == was.amount
    and share.charges.last() is some(added)
    and share.charges == was.charges + [added]
    and added.amount.units == owed_on(was)
    and added.on == today
    and added.run == run
}

// Settles all of a client's lines, or just those for one service. Returns them as they were before.
pub fn charge_client(edit ledger: Ledger, client: Str, service: Text?, today: Date) -> List<Line> {
  // Just this client's open shares are settled, so none is charged twice, and no other debt is
  // lost.
  claim if succeeds {
    every place: Place {
      if share_at(old ledger, place) is some(share)
          and is_for(client, service, place.service, share)
          and owed_on(share) != 0 {
        is_settled(share_at(ledger, place), share, today, next_run(old ledger, client))
      } else {
        share_at(ledger, place) == share_at(old ledger, place)
      }
    }
  }

  claim if succeeds {
    any place: Place { share_at(ledger, place) != share_at(old ledger, place) }
  }

  open = open_lines(ledger, client, service)
  run = next_run(ledger, client)
  put_charges(edit ledger, settle_all(open, today, run))
  open
}

fn settle_all(lines: [Line], today: Date, run: Int) -> List<Line> {
  claim every line in lines {
    any now in result { now.place == line.place }
  }

  claim every now in result {
    any line in lines {
      line.place == now.place and is_settled(now.share, line.share, today, run)
    }
  }

  lines.map(line => settled(line, today, run))
}

fn settled(line: Line, today: Date, run: Int) -> Line {
  claim result.place == line.place and is_settled(result.share, line.share, today, run)

  charge = Charge { amount: line.share.owed(), on: today, run }
  Line { ..line, share: Share { ..line.share, charges: line.share.charges + [charge] } }
}

pub fn next_run(ledger: Ledger, client: Str) -> Int {
  claim every place: Place {
    if share_at(ledger, place) is some(share)
        and is_for(client, none, place.service, share)
        and share.charges.last()?.run is some(run) {
      run < result
    }
  }

  (latest_run(lines_of(ledger, client, none)) else 0) + 1
}

pub fn latest_run(lines: [Line]) -> Int? {
  lines.filter_map(line => line.share.charges.last()?.run).max()
}

// Gives the share at each line's place that line's charges.
pub fn put_charges(edit ledger: Ledger, lines: [Line]) {
  claim every place: Place {
    if lines.any(line => line.place == place) {
      any line in lines {
        line.place == place
          and has_charges(share_at(ledger, place), share_at(old ledger, place), line)
      }
    } else {
      share_at(ledger, place) == share_at(old ledger, place)
    }
  }

  for line in lines { put_one(edit ledger, line) }
}

spec fn has_charges(now: Share?, before: Share?, line: Line) -> Bool {
  now is some(share)
    and before is some(was)
    and share.client == was.client
    and share.amount == was.amount
    and share.charges == line.share.charges
}

fn put_one(edit ledger: Ledger, line: Line) {
  claim has_charges(share_at(ledger, line.place), share_at(old ledger, line.place), line)
  claim every other: Place {
    other == line.place or share_at(ledger, other) == share_at(old ledger, other)
  }

  edit track = ledger.tracks.get(line.place.service) else panic("a line comes from a track")
  track.set_charges(line.place.renewal, line.place.position, line.share.charges)
}
