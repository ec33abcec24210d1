// The files in the freelancer's folder. She edits the three CSV files, and the program only ever
// writes ledger.json.

import io
import json
import ./inventory { Inventory }
import ./ledger { Ledger }
import ./problem { Problem }

pub fn load_inventory(folder: Path) -> Inventory {
  inventory.parse(
    io.read_text("{folder}/clients.csv"),
    io.read_text("{folder}/services.csv"),
    io.read_text("{folder}/sites.csv"),
  )
}

pub fn load_ledger(folder: Path) -> Ledger {
  saved = io.read("{folder}/ledger.json") catch io.Error { reason: :missing, .. } {
    return Ledger {}
  }

  decode(saved)
}

// Saves all of a change or none of it, while other runs wait. Returns what `change` returned.
pub fn change_ledger(folder: Path, change: fn(edit Ledger) -> Text fails Problem) -> Text {
  claim never uses files except [io.update]
  claim io.update.calls.size <= 1
  claim if succeeds { io.update returned _ }

  var output = ""
  io.update("{folder}/ledger.json", contents => {
    var ledger = if contents is some(saved) { decode(saved) } else { Ledger {} }
    output = change(edit ledger)
    encode(ledger)
  })

  output
}

fn encode(ledger: Ledger) -> List<u8> { concat([json.pretty(json.encode(ledger)), "\n"]) }

fn decode(saved: [u8]) -> Ledger {
  json.decode_saved<Ledger>(saved) catch e {
    fail Problem { message: "ledger.json can't be read, and was left as it is: {e}" }
  }
}
