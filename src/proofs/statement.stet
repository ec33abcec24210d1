// No command calls this. It makes several calls in a row, so that its claim can be about them all.

part of statement

import time { Date }
import ../chargebacks

// A `charged` straight after a statement charges each of its lines for the amount shown, and
// nothing else.
pub fn charged_settles_statement(
  edit ledger: Ledger,
  inventory: Inventory,
  client: Str,
  today: Date,
) -> ProofOnly<Bool> {
  claim if succeeds { result }

  spec before = ledger
  statement = prepare(inventory, ledger, client)
  _ = chargebacks.charge_client(edit ledger, client, none, today)
  proof_only(
    (every line in statement.lines() {
      share_at(ledger, line.place) is some(now)
        and now.charges.last() is some(added)
        and now.charges == line.share.charges + [added]
        and added.amount.units == owed_on(line.share)
    })
      and every place: Place {
        share_at(ledger, place) == share_at(before, place)
          or statement.lines().any(line => line.place == place)
      }
  )
}
