// No command calls this. It makes several calls in a row, so that its claim can be about them all.

part of undo

import time { Date }

// An `--undo` straight after `charged`, with the same service or with none, leaves every debt and
// charge as it was.
pub fn undo_reverses_charged(
  edit ledger: Ledger,
  client: Str,
  service: Text?,
  today: Date,
  repeats_service: Bool,
) -> ProofOnly<Bool> {
  claim if succeeds { result }

  spec before = ledger
  spec run = next_run(ledger, client)
  _ = charge_client(edit ledger, client, service, today)
  undone: Text? = if repeats_service { service } else { none }

  // The latest run is the one that was just made.
  prove every place: Place {
    if share_at(ledger, place) is some(share) and is_for(client, undone, place.service, share) {
      if share_at(before, place) == share {
        share.charges.last()?.run is not some(its) or its < run
      } else {
        share.charges.last()?.run == run
      }
    }
  }

  // So `--undo` picks just the shares that `charged` settled.
  prove every place: Place {
    if share_at(ledger, place) is some(share) and is_for(client, undone, place.service, share) {
      is_in_latest_run(share, ledger, client, undone) == (share_at(before, place) != share)
    }
  }

  _ = undo_charged(edit ledger, client, undone)
  proof_only(every place: Place { share_at(ledger, place) == share_at(before, place) })
}
