// Taking back the charges of a client's latest `charged`.

part proofs/undo

import ./bill { Share }
import ./chargebacks { charge_client, latest_run, next_run, put_charges }
import ./debts { Line, Place, for_service, is_for, lines_of, share_at }
import ./ledger { Ledger }
import ./problem { Problem }

// This compares two shares' last charges. Those with no run go by their day, and are older than all
// the others.
spec fn was_charged_after(one: Share, other: Share) -> Bool {
  ours = one.charges.last() else return false
  theirs = other.charges.last() else return true
  if ours.run is some(run) { return theirs.run is not some(its) or run > its }
  theirs.run is none and ours.on > theirs.on
}

spec fn is_in_latest_run(share: Share, ledger: Ledger, client: Str, service: Text?) -> Bool {
  not share.charges.is_empty() and every place: Place {
    if share_at(ledger, place) is some(other) and is_for(client, service, place.service, other) {
      not was_charged_after(other, share)
    }
  }
}

// `now` is the share `was`, without its last charge.
spec fn is_reopened(now: Share?, was: Share) -> Bool {
  now is some(share)
    and share.client == was.client
    and share.amount == was.amount
    and was.charges.last() is some(removed)
    and was.charges == share.charges + [removed]
}

// Takes back the charges of the client's latest `charged`. With a service, it takes back just that
// service's charges, from the latest run that made any. Returns the lines as they now are.
pub fn undo_charged(edit ledger: Ledger, client: Str, service: Text?) -> List<Line> {
  // It changes nothing but this client's last charges, so every correction is kept.
  claim every place: Place {
    share_at(ledger, place) == share_at(old ledger, place)
      or (share_at(old ledger, place) is some(share)
        and is_for(client, service, place.service, share)
        and is_reopened(share_at(ledger, place), share))
  }

  // It removes all of the latest run's charges, and no earlier one.
  claim if succeeds {
    every place: Place {
      if share_at(old ledger, place) is some(share)
          and is_for(client, service, place.service, share) {
        (share_at(ledger, place) != share) == is_in_latest_run(share, old ledger, client, service)
      }
    }
  }

  open = lines_to_reopen(ledger, client, service).map(line => reopened(line))
  if open.is_empty() {
    fail Problem { message: "{client} wasn't charged{for_service(service)}" }
  }

  put_charges(edit ledger, open)
  open
}

fn reopened(line: Line) -> Line {
  charges = line.share.charges
  Line { ..line, share: Share { ..line.share, charges: charges[..charges.size - 1] } }
}

fn lines_to_reopen(ledger: Ledger, client: Str, service: Text?) -> List<Line> {
  claim every line in result {
    share_at(ledger, line.place) == line.share
      and is_for(client, service, line.place.service, line.share)
      and is_in_latest_run(line.share, ledger, client, service)
  }

  claim every place: Place {
    if share_at(ledger, place) is some(share)
        and is_for(client, service, place.service, share)
        and is_in_latest_run(share, ledger, client, service) {
      result.has(Line { place, share })
    }
  }

  most_recently_charged(lines_of(ledger, client, service))
}

fn most_recently_charged(lines: [Line]) -> List<Line> {
  claim every line in result {
    lines.has(line)
      and not line.share.charges.is_empty()
      and every other in lines { not was_charged_after(other.share, line.share) }
  }

  claim every line in lines {
    result.has(line)
      or line.share.charges.is_empty()
      or any other in lines { was_charged_after(other.share, line.share) }
  }

  if latest_run(lines) is some(run) {
    return lines.filter(line => line.share.charges.last()?.run == run)
  }

  day = lines.filter_map(line => line.share.charges.last()?.on).max() else return []
  lines.filter(line => line.share.charges.last()?.on == day)
}
