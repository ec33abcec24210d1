// Finding the clients' shares in the ledger, and what's still owed on them.

import unicode
import ./bill { Share }
import ./ledger { Ledger }
import ./money { Amount }
import ./problem { Problem }
import ./track { Renewal, Track }

// A share, and where it is in the ledger.
pub data Line { place: Place, share: Share }
pub data Place { service: Text, renewal: Size, position: Size }

spec fn shares_of(renewal: Renewal) -> [Share] {
  if renewal.bill is some(bill) { bill.shares } else { [] }
}

pub spec fn share_at(ledger: Ledger, place: Place) -> Share? {
  track = try ledger.tracks.get(place.service)
  shares_of(try track.renewals.get(place.renewal)).get(place.position)
}

// `lines` has each share, and nothing else.
spec fn has_every_share(lines: [Line], ledger: Ledger) -> Bool {
  (every line in lines { share_at(ledger, line.place) == line.share })
    and every service, track in ledger.tracks { has_shares_of(lines, service, track) }
}

spec fn has_shares_of(lines: [Line], service: Text, track: Track) -> Bool {
  every renewal, renewed in track.renewals {
    every position, share in shares_of(renewed) {
      lines.has(Line { place: Place { service, renewal, position }, share })
    }
  }
}

// These amounts are in cents.
pub spec fn owed_on(share: Share) -> Int { share.amount.units - share.cents_charged() }
spec fn owed_for(renewal: Renewal) -> Int { shares_of(renewal).sum(share => owed_on(share)) }
spec fn owed_in(track: Track) -> Int { track.renewals.sum(renewal => owed_for(renewal)) }

spec fn outstanding(ledger: Ledger) -> Int {
  ledger.tracks.entry_list().sum(entry => owed_in(entry.value))
}

// This goes by the ledger alone, so a debt outlives its client's or its service's row.
fn all_lines(ledger: Ledger) -> List<Line> {
  claim has_every_share(result, ledger)
  claim result.all_distinct(line => line.place)
  claim result.sum(line => owed_on(line.share)) == outstanding(ledger)

  var lines = List<Line>()
  for service, track in ledger.tracks {
    invariant every done, known in ledger.tracks {
      _rest.has(done) or has_shares_of(lines, done, known)
    }

    invariant every line in lines { not _rest.has(line.place.service) }

    lines.append(track_lines(service, track))
  }

  lines
}

fn track_lines(service: Text, track: Track) -> List<Line> {
  claim has_shares_of(result, service, track)
  claim result.all_distinct(line => line.place)
  claim every line in result {
    line.place.service == service
      and line.place.renewal < track.renewals.size
      and shares_of(track.renewals[line.place.renewal]).get(line.place.position) == line.share
  }

  claim result.sum(line => owed_on(line.share)) == owed_in(track)

  var lines = List<Line>()
  for renewal, renewed in track.renewals {
    invariant lines.all_distinct(line => line.place)
    invariant every line in lines { line.place.renewal < renewal }

    bill = renewed.bill else continue
    spec before = lines.sum(line => owed_on(line.share))
    for position, share in bill.shares {
      invariant lines.sum(line => owed_on(line.share))
        == before + bill.shares[..position].sum(done => owed_on(done))
      invariant lines.all_distinct(line => line.place)
      invariant every line in lines {
        line.place.renewal < renewal
          or (line.place.renewal == renewal and line.place.position < position)
      }

      lines.push(Line { place: Place { service, renewal, position }, share })
    }
  }

  lines
}

// What's left to charge back, by the key of each client's name.
pub data Debts { by_client: Map<Text, List<Line>>, total: Amount }

pub fn open_debts(ledger: Ledger) -> Debts {
  claim if succeeds { result.total.units == outstanding(ledger) }

  // Each share that differs from its charges is listed under its own client, and no other share is.
  claim if succeeds {
    every service, track in ledger.tracks {
      every renewal, renewed in track.renewals {
        every position, share in shares_of(renewed) {
          owed_on(share) == 0 or any _, lines in result.by_client {
            lines.has(Line { place: Place { service, renewal, position }, share })
          }
        }
      }
    }
  }

  claim if succeeds {
    every client, lines in result.by_client {
      every line in lines {
        client_key(line) == client
          and owed_on(line.share) != 0
          and share_at(ledger, line.place) == line.share
      }
    }
  }

  open = all_lines(ledger).filter(line => line.share.owed() != 0)
  Debts { by_client: by_client(open), total: total(open) }
}

fn by_client(lines: [Line]) -> Map<Text, List<Line>> {
  claim every line in lines {
    any _, own in result { own.has(line) }
  }

  claim every client, own in result {
    every line in own { client_key(line) == client and lines.has(line) }
  }

  sorted = lines.sorted_by(line => client_key(line))
  prove every line in sorted { lines.has(line) }
  groups = sorted.group_by(line => client_key(line))
  prove every line in sorted { groups.get(client_key(line)) is some(own) and own.has(line) }
  groups
}

pub spec fn is_for(client: Str, service: Text?, key: Text, share: Share) -> Bool {
  unicode.name_key(share.client) == unicode.name_key(client)
    and (service is not some(name) or key == unicode.name_key(name))
}

// `lines` has each of the client's shares that differs from its charges, once, and no other.
pub spec fn are_open_lines(lines: [Line], ledger: Ledger, client: Str, service: Text?) -> Bool {
  lines.all_distinct(line => line.place)
    and (every line in lines {
      share_at(ledger, line.place) == line.share
        and is_for(client, service, line.place.service, line.share)
        and owed_on(line.share) != 0
    })
    and every place: Place {
      if share_at(ledger, place) is some(share)
          and is_for(client, service, place.service, share)
          and owed_on(share) != 0 {
        lines.has(Line { place, share })
      }
    }
}

// What `charged` would settle now, in the order of `owed`. Fails if there's nothing.
pub fn open_lines(ledger: Ledger, client: Str, service: Text?) -> List<Line> {
  claim if succeeds {
    result.size > 0 and are_open_lines(result, ledger, client, service)
  }

  claim if fails { are_open_lines([], ledger, client, service) }

  open = lines_of(ledger, client, service).filter(line => line.share.owed() != 0)
  if open.is_empty() {
    fail Problem { message: "{client} owes nothing{for_service(service)}" }
  }

  open
}

pub fn for_service(service: Text?) -> Text { service.map(name => " for {name}") else "" }

fn client_key(line: Line) -> Text { unicode.name_key(line.share.client) }

pub fn lines_of(ledger: Ledger, client: Str, service: Text?) -> List<Line> {
  claim result.all_distinct(line => line.place)
  claim every line in result {
    share_at(ledger, line.place) == line.share
      and is_for(client, service, line.place.service, line.share)
  }

  claim every place: Place {
    if share_at(ledger, place) is some(share) and is_for(client, service, place.service, share) {
      result.has(Line { place, share })
    }
  }

  all_lines(ledger).filter(line => {
    client_key(line) == unicode.name_key(client)
      and (service is not some(name) or line.place.service == unicode.name_key(name))
  })
}

pub fn total(lines: [Line]) -> Amount {
  claim if succeeds { result.units == lines.sum(line => owed_on(line.share)) }

  var sum: Amount = 0
  for line in lines {
    sum = sum.checked_add(line.share.owed()) else fail Problem { message: "the total is too large" }
  }

  sum
}
