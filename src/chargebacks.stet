// The shares that the freelancer has paid for, and what she has charged for them.

import time { Date }
import unicode
import ./bill { Charge, Share }
import ./ledger { Ledger }
import ./money { Amount }
import ./problem { Problem }
import ./track { Renewal, Track }

// A share, and where it is in the ledger.
pub data Line { place: Place, share: Share }
pub data Place { service: Text, renewal: Size, position: Size }

spec fn shares_of(renewal: Renewal) -> [Share] {
  if renewal.bill is some(bill) { bill.shares } else { [] }
}

pub spec fn share_at(ledger: Ledger, place: Place) -> Share? {
  track = try ledger.tracks.get(place.service)
  shares_of(try track.renewals.get(place.renewal)).get(place.position)
}

// `lines` has each share, and nothing else.
spec fn has_every_share(lines: [Line], ledger: Ledger) -> Bool {
  (every line in lines { share_at(ledger, line.place) == line.share })
    and every service, track in ledger.tracks { has_shares_of(lines, service, track) }
}

spec fn has_shares_of(lines: [Line], service: Text, track: Track) -> Bool {
  every renewal, renewed in track.renewals {
    every position, share in shares_of(renewed) {
      lines.has(Line { place: Place { service, renewal, position }, share })
    }
  }
}

// These amounts are in cents.
pub spec fn owed_on(share: Share) -> Int { share.amount.units - share.cents_charged() }
spec fn owed_for(renewal: Renewal) -> Int { shares_of(renewal).sum(share => owed_on(share)) }
spec fn owed_in(track: Track) -> Int { track.renewals.sum(renewal => owed_for(renewal)) }

spec fn outstanding(ledger: Ledger) -> Int {
  ledger.tracks.entry_list().sum(entry => owed_in(entry.value))
}

// This goes by the ledger alone, so a debt outlives its client's or its service's row.
fn all_lines(ledger: Ledger) -> List<Line> {
  claim has_every_share(result, ledger)
  claim result.all_distinct(line => line.place)
  claim result.sum(line => owed_on(line.share)) == outstanding(ledger)

  var lines = List<Line>()
  for service, track in ledger.tracks {
    invariant every done, known in ledger.tracks {
      _rest.has(done) or has_shares_of(lines, done, known)
    }

    invariant every line in lines { not _rest.has(line.place.service) }

    lines.append(track_lines(service, track))
  }

  lines
}

fn track_lines(service: Text, track: Track) -> List<Line> {
  claim has_shares_of(result, service, track)
  claim result.all_distinct(line => line.place)
  claim every line in result {
    line.place.service == service
      and line.place.renewal < track.renewals.size
      and shares_of(track.renewals[line.place.renewal]).get(line.place.position) == line.share
  }

  claim result.sum(line => owed_on(line.share)) == owed_in(track)

  var lines = List<Line>()
  for renewal, renewed in track.renewals {
    invariant lines.all_distinct(line => line.place)
    invariant every line in lines { line.place.renewal < renewal }

    bill = renewed.bill else continue
    spec before = lines.sum(line => owed_on(line.share))
    for position, share in bill.shares {
      invariant lines.sum(line => owed_on(line.share))
        == before + bill.shares[..position].sum(done => owed_on(done))
      invariant lines.all_distinct(line => line.place)
      invariant every line in lines {
        line.place.renewal < renewal
          or (line.place.renewal == renewal and line.place.position < position)
      }

      lines.push(Line { place: Place { service, renewal, position }, share })
    }
  }

  lines
}

// What's left to charge back, by the key of each client's name.
pub data Debts { by_client: Map<Text, List<Line>>, total: Amount }

pub fn debts(ledger: Ledger) -> Debts {
  claim if succeeds { result.total.units == outstanding(ledger) }

  // Each share that differs from its charges is listed under its own client, and no other share is.
  claim if succeeds {
    every service, track in ledger.tracks {
      every renewal, renewed in track.renewals {
        every position, share in shares_of(renewed) {
          owed_on(share) == 0 or any _, lines in result.by_client {
            lines.has(Line { place: Place { service, renewal, position }, share })
          }
        }
      }
    }
  }

  claim if succeeds {
    every client, lines in result.by_client {
      every line in lines {
        client_key(line) == client
          and owed_on(line.share) != 0
          and share_at(ledger, line.place) == line.share
      }
    }
  }

  open = all_lines(ledger).filter(line => line.share.owed() != 0)
  Debts { by_client: by_client(open), total: total(open) }
}

fn by_client(lines: [Line]) -> Map<Text, List<Line>> {
  claim every line in lines {
    any _, own in result { own.has(line) }
  }

  claim every client, own in result {
    every line in own { client_key(line) == client and lines.has(line) }
  }

  sorted = lines.sorted_by(line => client_key(line))
  prove every line in sorted { lines.has(line) }
  groups = sorted.group_by(line => client_key(line))
  prove every line in sorted { groups.get(client_key(line)) is some(own) and own.has(line) }
  groups
}

spec fn is_for(client: Str, service: Text?, key: Text, share: Share) -> Bool {
  unicode.name_key(share.client) == unicode.name_key(client)
    and (service is not some(name) or key == unicode.name_key(name))
}

// `lines` has each of the client's shares that differs from its charges, once, and no other.
pub spec fn are_open_lines(lines: [Line], ledger: Ledger, client: Str, service: Text?) -> Bool {
  lines.all_distinct(line => line.place)
    and (every line in lines {
      share_at(ledger, line.place) == line.share
        and is_for(client, service, line.place.service, line.share)
        and owed_on(line.share) != 0
    })
    and every place: Place {
      if share_at(ledger, place) is some(share)
          and is_for(client, service, place.service, share)
          and owed_on(share) != 0 {
        lines.has(Line { place, share })
      }
    }
}

// What `charged` would settle now, in the order of `owed`. Fails if there's nothing.
pub fn open_lines(ledger: Ledger, client: Str, service: Text?) -> List<Line> {
  claim if succeeds {
    result.size > 0 and are_open_lines(result, ledger, client, service)
  }

  claim if fails { are_open_lines([], ledger, client, service) }

  open = lines_of(ledger, client, service).filter(line => line.share.owed() != 0)
  if open.is_empty() {
    fail Problem { message: "{client} owes nothing{for_service(service)}" }
  }

  open
}

// `now` is the share `was`, with one more charge, for exactly what was left.
spec fn is_settled(now: Share?, was: Share, today: Date, run: Int) -> Bool {
  now is some(share)
    and share.client == was.client
    and share.amount == was.amount
    and share.charges.last() is some(added)
    and share.charges == was.charges + [added]
    and added.amount.units == owed_on(was)
    and added.on == today
    and added.run == run
}

// Settles all of a client's lines, or just those for one service. Returns them as they were before.
pub fn mark_charged(edit ledger: Ledger, client: Str, service: Text?, today: Date) -> List<Line> {
  // Just this client's open shares are settled, so none is charged twice, and no other debt is
  // lost.
  claim if succeeds {
    every place: Place {
      if share_at(old ledger, place) is some(share)
          and is_for(client, service, place.service, share)
          and owed_on(share) != 0 {
        is_settled(share_at(ledger, place), share, today, next_run(old ledger, client))
      } else {
        share_at(ledger, place) == share_at(old ledger, place)
      }
    }
  }

  claim if succeeds {
    any place: Place { share_at(ledger, place) != share_at(old ledger, place) }
  }

  open = open_lines(ledger, client, service)
  run = next_run(ledger, client)
  put_charges(edit ledger, settle_all(open, today, run))
  open
}

fn settle_all(lines: [Line], today: Date, run: Int) -> List<Line> {
  claim every line in lines {
    any now in result { now.place == line.place }
  }

  claim every now in result {
    any line in lines {
      line.place == now.place and is_settled(now.share, line.share, today, run)
    }
  }

  lines.map(line => settled(line, today, run))
}

fn settled(line: Line, today: Date, run: Int) -> Line {
  claim result.place == line.place and is_settled(result.share, line.share, today, run)

  charge = Charge { amount: line.share.owed(), on: today, run }
  Line { ..line, share: Share { ..line.share, charges: line.share.charges + [charge] } }
}

fn next_run(ledger: Ledger, client: Str) -> Int {
  claim every place: Place {
    if share_at(ledger, place) is some(share)
        and is_for(client, none, place.service, share)
        and share.charges.last()?.run is some(run) {
      run < result
    }
  }

  (latest_run(lines_of(ledger, client, none)) else 0) + 1
}

fn latest_run(lines: [Line]) -> Int? {
  lines.filter_map(line => line.share.charges.last()?.run).max()
}

// This compares two shares' last charges. Those with no run go by their day, and are older than all
// the others.
spec fn was_marked_after(one: Share, other: Share) -> Bool {
  ours = one.charges.last() else return false
  theirs = other.charges.last() else return true
  if ours.run is some(run) { return theirs.run is not some(its) or run > its }
  theirs.run is none and ours.on > theirs.on
}

spec fn is_latest_mark(share: Share, ledger: Ledger, client: Str, service: Text?) -> Bool {
  not share.charges.is_empty() and every place: Place {
    if share_at(ledger, place) is some(other) and is_for(client, service, place.service, other) {
      not was_marked_after(other, share)
    }
  }
}

// `now` is the share `was`, without its last charge.
spec fn is_reopened(now: Share?, was: Share) -> Bool {
  now is some(share)
    and share.client == was.client
    and share.amount == was.amount
    and was.charges.last() is some(removed)
    and was.charges == share.charges + [removed]
}

// Takes back the charges of the client's latest `charged`. With a service, it takes back just that
// service's charges, from the latest run that made any. Returns the lines as they now are.
pub fn undo_charged(edit ledger: Ledger, client: Str, service: Text?) -> List<Line> {
  // It changes nothing but this client's last charges, so every correction is kept.
  claim every place: Place {
    share_at(ledger, place) == share_at(old ledger, place)
      or (share_at(old ledger, place) is some(share)
        and is_for(client, service, place.service, share)
        and is_reopened(share_at(ledger, place), share))
  }

  // It removes all of the latest run's charges, and no earlier one.
  claim if succeeds {
    every place: Place {
      if share_at(old ledger, place) is some(share)
          and is_for(client, service, place.service, share) {
        (share_at(ledger, place) != share) == is_latest_mark(share, old ledger, client, service)
      }
    }
  }

  open = last_marked(ledger, client, service).map(line => reopened(line))
  if open.is_empty() {
    fail Problem { message: "{client} wasn't charged{for_service(service)}" }
  }

  put_charges(edit ledger, open)
  open
}

fn reopened(line: Line) -> Line {
  charges = line.share.charges
  Line { ..line, share: Share { ..line.share, charges: charges[..charges.size - 1] } }
}

fn last_marked(ledger: Ledger, client: Str, service: Text?) -> List<Line> {
  claim every line in result {
    share_at(ledger, line.place) == line.share
      and is_for(client, service, line.place.service, line.share)
      and is_latest_mark(line.share, ledger, client, service)
  }

  claim every place: Place {
    if share_at(ledger, place) is some(share)
        and is_for(client, service, place.service, share)
        and is_latest_mark(share, ledger, client, service) {
      result.has(Line { place, share })
    }
  }

  latest_marks(lines_of(ledger, client, service))
}

fn latest_marks(lines: [Line]) -> List<Line> {
  claim every line in result {
    lines.has(line)
      and not line.share.charges.is_empty()
      and every other in lines { not was_marked_after(other.share, line.share) }
  }

  claim every line in lines {
    result.has(line)
      or line.share.charges.is_empty()
      or any other in lines { was_marked_after(other.share, line.share) }
  }

  if latest_run(lines) is some(run) {
    return lines.filter(line => line.share.charges.last()?.run == run)
  }

  day = lines.filter_map(line => line.share.charges.last()?.on).max() else return []
  lines.filter(line => line.share.charges.last()?.on == day)
}

// An `--undo` straight after `charged`, with the same service or with none, leaves every debt and
// charge as it was.
pub fn undo_reverses_charged(
  edit ledger: Ledger,
  client: Str,
  service: Text?,
  today: Date,
  repeats_service: Bool,
) {
  claim if succeeds {
    every place: Place { share_at(ledger, place) == share_at(old ledger, place) }
  }

  spec run = next_run(ledger, client)
  _ = mark_charged(edit ledger, client, service, today)
  undone: Text? = if repeats_service { service } else { none }

  // The latest run is the one that was just made.
  prove every place: Place {
    if share_at(ledger, place) is some(share) and is_for(client, undone, place.service, share) {
      if share_at(old ledger, place) == share {
        share.charges.last()?.run is not some(its) or its < run
      } else {
        share.charges.last()?.run == run
      }
    }
  }

  // So `--undo` picks just the shares that `charged` settled.
  prove every place: Place {
    if share_at(ledger, place) is some(share) and is_for(client, undone, place.service, share) {
      is_latest_mark(share, ledger, client, undone) == (share_at(old ledger, place) != share)
    }
  }

  _ = undo_charged(edit ledger, client, undone)
}

fn for_service(service: Text?) -> Text { service.map(name => " for {name}") else "" }

fn client_key(line: Line) -> Text { unicode.name_key(line.share.client) }

fn lines_of(ledger: Ledger, client: Str, service: Text?) -> List<Line> {
  claim result.all_distinct(line => line.place)
  claim every line in result {
    share_at(ledger, line.place) == line.share
      and is_for(client, service, line.place.service, line.share)
  }

  claim every place: Place {
    if share_at(ledger, place) is some(share) and is_for(client, service, place.service, share) {
      result.has(Line { place, share })
    }
  }

  all_lines(ledger).filter(line => {
    client_key(line) == unicode.name_key(client)
      and (service is not some(name) or line.place.service == unicode.name_key(name))
  })
}

// Gives the share at each line's place that line's charges.
fn put_charges(edit ledger: Ledger, lines: [Line]) {
  claim every place: Place {
    if lines.any(line => line.place == place) {
      any line in lines {
        line.place == place
          and has_charges(share_at(ledger, place), share_at(old ledger, place), line)
      }
    } else {
      share_at(ledger, place) == share_at(old ledger, place)
    }
  }

  for line in lines { put_one(edit ledger, line) }
}

spec fn has_charges(now: Share?, before: Share?, line: Line) -> Bool {
  now is some(share)
    and before is some(was)
    and share.client == was.client
    and share.amount == was.amount
    and share.charges == line.share.charges
}

fn put_one(edit ledger: Ledger, line: Line) {
  claim has_charges(share_at(ledger, line.place), share_at(old ledger, line.place), line)
  claim every other: Place {
    other == line.place or share_at(ledger, other) == share_at(old ledger, other)
  }

  edit track = ledger.tracks.get(line.place.service) else panic("a line comes from a track")
  track.set_charges(line.place.renewal, line.place.position, line.share.charges)
}

pub fn total(lines: [Line]) -> Amount {
  claim if succeeds { result.units == lines.sum(line => owed_on(line.share)) }

  var sum: Amount = 0
  for line in lines {
    sum = sum.checked_add(line.share.owed()) else fail Problem { message: "the total is too large" }
  }

  sum
}
