// The files in the freelancer's folder.

import io
import ./inventory { Inventory }

pub fn load_inventory(folder: Path) -> Inventory {
  inventory.parse(
    io.read_text("{folder}/clients.csv"),
    io.read_text("{folder}/services.csv"),
    io.read_text("{folder}/sites.csv"),
  )
}
