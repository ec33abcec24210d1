// Which clients share the cost of a service's renewal.

import ./impact { Dependents }
import ./inventory { Inventory }

// If a client usually pays for a service, whatever the freelancer pays in their place is theirs
// alone.
spec fn shares_cost(inventory: Inventory, service: Size, client: Int) -> Bool {
  match inventory.services[service].payer {
    :client(payer) => payer == client
    :me => any site in inventory.sites {
      site.client == client and impact.takes_down(inventory, service, site)
    }
  }
}

// Each client counts once, however many of their sites depend on the service, and they're in the
// order of clients.csv.
pub spec fn sharers(inventory: Inventory, service: Size) -> [Int] {
  range_list(0, inventory.clients.size).filter(client => shares_cost(inventory, service, client))
}

pub fn clients_to_charge(
  inventory: Inventory,
  dependents: Dependents,
  service: Size,
) -> List<Text> {
  proved require dependents.is_for(inventory)
  claim result == sharers(inventory, service).map(client => inventory.clients[client].name)

  clients = client_positions(inventory, dependents, service)
  var names = List<Text>()
  for at, client in clients {
    invariant every before in 0..at {
      clients[before] < inventory.clients.size
        and names[before] == inventory.clients[clients[before]].name
    }

    names.push(inventory.clients[client].name)
  }

  proof are_the_sharers(inventory, service, clients)
  names
}

fn client_positions(inventory: Inventory, dependents: Dependents, service: Size) -> List<Size> {
  proved require dependents.is_for(inventory)
  claim service < inventory.services.size
  claim every client: Size {
    result.has(client) == shares_cost(inventory, service, client)
  }

  claim every at in 1..result.size { result[at - 1] < result[at] }

  clients: List<Size> = match inventory.services[service].payer {
    :client(client) => [client]
    :me => Set.of(dependents.sites_down(inventory, service).map(site => site.client)).keys()
  }

  clients.sorted()
}

proof fn are_the_sharers(inventory: Inventory, service: Size, clients: [Size]) {
  require service < inventory.services.size
  require every client in clients { client < inventory.clients.size }
  require every client: Size {
    clients.has(client) == shares_cost(inventory, service, client)
  }

  require every at in 1..clients.size { clients[at - 1] < clients[at] }
  claim clients.map(client => Int(client)) == sharers(inventory, service)

  spec found = clients.map(client => Int(client))
  spec wanted = sharers(inventory, service)
  prove every client in clients {
    range_list(0, inventory.clients.size)[client] == client and wanted.has(client)
  }

  prove every client in wanted { clients.has(client) and found.has(client) }
  same_members_sorted(found, wanted, (a, b) => a < b)
}
