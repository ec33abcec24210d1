// All that the program remembers from one run to the next.

import json { Json }
import unicode
import ./inventory { Service }
import ./track { Track }

// A track stays when its service leaves services.csv, so that its history isn't lost.
pub data Ledger { tracks: Map<Text, Track> = Map() }
pub Ledger is Json { is_saved = true }

pub fn key_of(service: Service) -> Text { unicode.name_key(service.name) }

// Returns none until an expiry date has been seen.
pub fn Ledger.track(self, service: Service) -> read Track? { @tracks.get(key_of(service)) }
