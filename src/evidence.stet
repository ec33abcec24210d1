// Entering an expiry date in the ledger, and telling the user what came of it.

import time { Date }
import ./inventory { Service }
import ./ledger { Ledger, key_of }
import ./track { Track }

// What a provider says about a service.
pub data Evidence { service: Service, expires: Date }

// Returns a line for the user.
pub fn enter(edit ledger: Ledger, evidence: Evidence, today: Date) -> Text {
  name = evidence.service.name
  edit track = ledger.tracks.get(key_of(evidence.service)) else {
    ledger.tracks[key_of(evidence.service)] = Track.new(evidence.expires)
    return "{name}: now tracked, expires {evidence.expires}\n"
  }

  renewal = track.observe(evidence.expires, today) else {
    if evidence.expires == track.expires { return "{name}: unchanged, expires {track.expires}\n" }
    return "{name}: ignored {evidence.expires}, which is before the known expiry {track.expires}\n"
  }

  "{name}: renewed from {renewal.from} to {renewal.to}\n"
}
