// The text of `owed`, `charged` and `charged --undo`.

import unicode
import ./bill { Bill, Share }
import ./debts { Line, open_debts, total }
import ./ledger { Ledger }

pub fn owed(ledger: Ledger) -> Text {
  open = open_debts(ledger)
  if open.by_client.is_empty() { return "Nothing is left to charge back.\n" }

  var text = ""
  for _, lines in open.by_client { text.add("{account(ledger, lines)}\n") }

  "{text}Total to charge back: {open.total}\n"
}

pub fn charged(ledger: Ledger, lines: [Line]) -> Text { "Charged back to {account(ledger, lines)}" }

pub fn undone(ledger: Ledger, lines: [Line]) -> Text { "Owed again by {account(ledger, lines)}" }

// One client's name and total, and then their lines.
fn account(ledger: Ledger, lines: [Line]) -> Text {
  "{lines[0].share.client}: {total(lines)}\n{itemize(ledger, lines)}"
}

// A line as it's printed.
pub data Words { service: Text, dates: Text, amount: Text, working: Text? }

pub fn words_of(ledger: Ledger, line: Line) -> Words {
  track = ledger.tracks.get(line.place.service) else panic("a line comes from a track")
  renewal = track.renewals[line.place.renewal]
  bill = renewal.bill else panic("a line comes from a bill")

  Words {
    service: track.name,
    dates: "{renewal.from} to {renewal.to}",
    amount: "{line.share.owed()}",
    working: working(bill, line.share),
  }
}

fn itemize(ledger: Ledger, lines: [Line]) -> Text {
  var rows = List<List<Text>>()
  for line in lines {
    words = words_of(ledger, line)
    var row: List<Text> = ["", words.service, words.dates, words.amount]
    if words.working is some(note) { row.push(note) }
    rows.push(row)
  }

  unicode.format_table(rows, [:left, :left, :left, :right])
}

// How a line's amount comes about, unless it's simply the whole cost.
fn working(bill: Bill, share: Share) -> Text? {
  is_shared = bill.shares.size > 1
  part = if is_shared { "1/{bill.shares.size} of {bill.cost}" } else { "{bill.cost}" }
  if not share.charges.is_empty() { return "{part}, less {share.charged()} charged" }
  if is_shared { part } else { none }
}
