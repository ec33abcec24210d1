// All that the program remembers from one run to the next.

import json { Json }
import unicode
import ./chase { Chase }
import ./inventory { Inventory, Service }
import ./problem { Problem }
import ./track { Track }

// A track stays when its service leaves services.csv, so that its history isn't lost.
pub data Ledger { tracks: Map<Text, Track> = Map() }
pub Ledger is Json { is_saved = true }

pub fn key_of(service: Service) -> Text { unicode.name_key(service.name) }

// The same services are tracked, with the same expiry dates, renewals and bills.
pub spec fn Ledger.has_history_of(self, before: Ledger) -> Bool {
  every key: Text {
    @tracks.get(key)?.expires == before.tracks.get(key)?.expires
      and @tracks.get(key)?.renewals == before.tracks.get(key)?.renewals
  }
}

// Returns none until an expiry date has been seen.
pub fn Ledger.track(self, service: Service) -> read Track? { @tracks.get(key_of(service)) }

// What was said to an earlier payer doesn't count, since the new one hasn't seen it.
pub fn Ledger.chase(self, inventory: Inventory, service: Service) -> Chase? {
  claim if @track(service)?.chase is some(chase) and chase.payer == inventory.payer_key(service) {
    result == chase
  } else {
    result is none
  }

  chase = try (try @track(service)).chase
  if chase.payer == inventory.payer_key(service) { chase } else { none }
}

pub fn Ledger.change_chase(
  edit self,
  inventory: Inventory,
  service: Service,
  change: fn(edit Chase),
) {
  var chase = @chase(inventory, service) else Chase { payer: inventory.payer_key(service) }
  edit track = @tracks.get(key_of(service))
    else fail Problem { message: "{service.name} has no expiry date yet" }
  change(edit chase)
  track.chase = chase
}
