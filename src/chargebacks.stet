// The shares that the freelancer has paid for, and whether she has charged them back.

import time { Date }
import unicode
import ./bill { Share }
import ./ledger { Ledger }
import ./money { Amount }
import ./problem { Problem }

// A share, and where it is in the ledger.
data Line { service: Text, renewal: Size, position: Size, share: Share }

// This goes by the ledger alone, so a debt outlives its client's or its service's row.
fn all_lines(ledger: Ledger) -> List<Line> {
  var lines = List<Line>()
  for service, track in ledger.tracks {
    for renewal, renewed in track.renewals {
      bill = renewed.bill else continue
      for position, share in bill.shares {
        if share.amount > 0 { lines.push(Line { service, renewal, position, share }) }
      }
    }
  }

  lines
}

pub fn owed(ledger: Ledger) -> Text {
  open = all_lines(ledger).filter(line => line.share.charged_on is none)
  if open.is_empty() { return "Nothing is left to charge back.\n" }

  var text = ""
  for _, lines in open.sorted_by(line => client_key(line)).group_by(line => client_key(line)) {
    text.add("{lines[0].share.client}: {total(lines)}\n{itemize(ledger, lines)}\n")
  }

  "{text}Total to charge back: {total(open)}\n"
}

// Marks all that a client owes, or just what they owe for one service.
pub fn mark_charged(edit ledger: Ledger, client: Str, service: Text?, today: Date) -> Text {
  open = lines_of(ledger, client, service).filter(line => line.share.charged_on is none)
  if open.is_empty() {
    fail Problem { message: "{client} owes nothing{for_service(service)}" }
  }

  set_charged(edit ledger, open, today)
  "Charged back to {open[0].share.client}: {total(open)}\n{itemize(ledger, open)}"
}

// Takes back the marks that were made on the latest day.
pub fn undo_charged(edit ledger: Ledger, client: Str, service: Text?) -> Text {
  lines = lines_of(ledger, client, service)
  latest = lines.filter_map(line => line.share.charged_on).max()
    else fail Problem { message: "{client} wasn't charged{for_service(service)}" }
  marked = lines.filter(line => line.share.charged_on == latest)

  set_charged(edit ledger, marked, none)
  "Owed again by {marked[0].share.client}: {total(marked)}\n{itemize(ledger, marked)}"
}

fn for_service(service: Text?) -> Text { service.map(name => " for {name}") else "" }

fn client_key(line: Line) -> Text { unicode.name_key(line.share.client) }

fn lines_of(ledger: Ledger, client: Str, service: Text?) -> List<Line> {
  all_lines(ledger).filter(line => {
    client_key(line) == unicode.name_key(client)
      and (service is not some(name) or line.service == unicode.name_key(name))
  })
}

fn set_charged(edit ledger: Ledger, lines: [Line], on: Date?) {
  for line in lines {
    edit track = ledger.tracks.get(line.service) else panic("a line comes from a track")
    track.set_charged(line.renewal, line.position, on)
  }
}

fn total(lines: [Line]) -> Amount {
  var sum: Amount = 0
  for line in lines {
    sum = sum.checked_add(line.share.amount) else fail Problem { message: "the total is too large" }
  }

  sum
}

fn itemize(ledger: Ledger, lines: [Line]) -> Text {
  var rows = List<List<Text>>()
  for line in lines {
    track = ledger.tracks.get(line.service) else panic("a line comes from a track")
    renewal = track.renewals[line.renewal]
    bill = renewal.bill else panic("a line comes from a bill")

    var row: List<Text> = ["", track.name, "{renewal.from} to {renewal.to}", "{line.share.amount}"]
    if bill.shares.size > 1 { row.push("1/{bill.shares.size} of {bill.cost}") }
    rows.push(row)
  }

  unicode.format_table(rows, [:left, :left, :left, :right])
}
