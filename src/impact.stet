// What goes down when a service lapses.

import ./graph
import ./inventory { Inventory, Site }

// The inventory's `needs`, turned around: for each service, what needs it directly.
pub type Dependents { services: List<List<Size>>, sites: List<List<Size>> }

pub fn Dependents.new(inventory: Inventory) -> Dependents {
  var services = List.filled(inventory.services.size, List<Size>())
  for at, service in inventory.services {
    for needed in service.needs { services[needed].push(at) }
  }

  var sites = List.filled(inventory.services.size, List<Size>())
  for at, site in inventory.sites {
    for needed in site.needs { sites[needed].push(at) }
  }

  Dependents { services, sites }
}

// The other services that stop working without this one, nearest first.
pub fn Dependents.services_down(self, service: Size) -> List<Size> {
  copy graph.reachable(@services, service)[1..]
}

// The sites that stop working without this service, in the order of sites.csv.
pub fn Dependents.sites_down(self, inventory: Inventory, service: Size) -> List<Site> {
  var down = Set<Size>()
  for stopped in graph.reachable(@services, service) { down.extend(@sites[stopped]) }
  down.keys().sorted().map(site => inventory.sites[site])
}

pub fn report(inventory: Inventory, service: Size) -> Text {
  dependents = Dependents.new(inventory)
  sites = dependents.sites_down(inventory, service)
  name = inventory.services[service].name

  var text = "A lapse of {name} would take down {sites.size.with_noun("site", "sites")}.\n"
  for site in sites {
    text.add("  {site.name} ({inventory.clients[site.client].name})\n")
  }

  others = dependents.services_down(service).map(other => inventory.services[other].name)
  if not others.is_empty() {
    text.add("Services that depend on it: {others.join(", ")}\n")
  }

  text
}
