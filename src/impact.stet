// What goes down when a service lapses.

part proofs/impact

import ./graph
import ./inventory { Inventory, Site }

// Whether a chain of at most `links` needs leads from `service` to the one that lapsed.
spec fn stops_within(inventory: Inventory, lapsed: Int, service: Int, links: Int) -> Bool {
  decreases links

  if service == lapsed { return true }
  if links <= 0 or not 0 <= service < inventory.services.size { return false }
  any needed in inventory.services[service].needs {
    stops_within(inventory, lapsed, needed, links - 1)
  }
}

spec data Chain { links: Int }

spec fn stops(inventory: Inventory, lapsed: Int, service: Int) -> Bool {
  any chain: Chain { stops_within(inventory, lapsed, service, chain.links) }
}

// A lapse takes a site down if the site needs that service, through a chain of any length.
pub spec fn takes_down(inventory: Inventory, lapsed: Int, site: Site) -> Bool {
  opaque
  any needed in site.needs { stops(inventory, lapsed, needed) }
}

// The inventory's `needs`, turned around: for each service, what needs it directly.
pub type Dependents { services: List<List<Size>>, sites: List<List<Size>> }

// `users[n]` has the positions of just those lists of needs that have n.
spec fn is_turned_around(users: [List<Size>], needs: [List<Size>]) -> Bool {
  (every at, list in needs {
    every needed in list { needed < users.size and users[needed].has(at) }
  })
    and every needed, list in users {
      every at in list { at < needs.size and needs[at].has(needed) }
    }
}

pub spec fn Dependents.is_for(self, inventory: Inventory) -> Bool {
  opaque
  is_turned_around(@services, inventory.services.map(service => service.needs))
    and is_turned_around(@sites, inventory.sites.map(site => site.needs))
}

pub fn Dependents.new(inventory: Inventory) -> Dependents {
  claim result.is_for(inventory)

  var services = List.filled(inventory.services.size, List<Size>())
  for at, service in inventory.services {
    for needed in service.needs { services[needed].push(at) }
  }

  var sites = List.filled(inventory.services.size, List<Size>())
  for at, site in inventory.sites {
    for needed in site.needs { sites[needed].push(at) }
  }

  Dependents { services, sites }
}

// The other services that stop working without this one, nearest first.
pub fn Dependents.services_down(self, service: Size) -> List<Size> {
  copy graph.reachable(@services, service)[1..]
}

// The sites that stop working without this service, in the order of sites.csv.
pub fn Dependents.sites_down(self, inventory: Inventory, service: Size) -> List<Site> {
  proved require @is_for(inventory)
  claim every site in result {
    inventory.sites.has(site) and takes_down(inventory, service, site)
  }

  claim every site in inventory.sites {
    if takes_down(inventory, service, site) { result.has(site) }
  }

  stopped = graph.reachable(@services, service)
  proof search_finds_what_stops(self, inventory, stopped)

  down = users_of(@sites, stopped)
  proof users_go_down(self, inventory, service, stopped, down)
  down.map(site => inventory.sites[site])
}

// All that needs any of these services directly, in order.
fn users_of(users: [List<Size>], services: [Size]) -> List<Size> {
  claim every service in services {
    service < users.size and every user in users[service] { result.has(user) }
  }

  claim every user in result {
    any service in services { users[service].has(user) }
  }

  var found = Set<Size>()
  for service in services { found.extend(users[service]) }
  found.keys().sorted()
}

pub fn report(inventory: Inventory, service: Size) -> Text {
  dependents = Dependents.new(inventory)
  sites = dependents.sites_down(inventory, service)
  name = inventory.services[service].name

  var text = "A lapse of {name} would take down {sites.size.with_noun("site", "sites")}.\n"
  for site in sites {
    text.add("  {site.name} ({inventory.clients[site.client].name})\n")
  }

  others = dependents.services_down(service).map(other => inventory.services[other].name)
  if not others.is_empty() {
    text.add("Services that depend on it: {others.join(", ")}\n")
  }

  text
}
