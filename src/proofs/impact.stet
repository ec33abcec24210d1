part of impact

// Every service that stops is in a list that has the lapsed one, and all that needs any of its own.
proof fn chain_stays_inside(inventory: Inventory, found: [Size], service: Size, links: Int) {
  require found.size > 0
  require every at, user in inventory.services {
    every needed in user.needs {
      if found.has(needed) { found.has(at) }
    }
  }

  decreases links
  claim if stops_within(inventory, found[0], service, links) { found.has(service) }

  if links > 0 and service < inventory.services.size {
    prove every needed in inventory.services[service].needs {
      if stops_within(inventory, found[0], needed, links - 1) { found.has(needed) }
    } by {
      chain_stays_inside(inventory, found, needed, links - 1)
    }
  }
}

// If each service in a list needs an earlier one, its position bounds the length of its chain.
proof fn position_bounds_chain(inventory: Inventory, found: [Size], at: Int, links: Int) {
  require every later in 1..found.size {
    found[later] < inventory.services.size
      and any before in 0..later { inventory.services[found[later]].needs.has(found[before]) }
  }

  require 0 <= at < found.size, at <= links
  decreases at
  claim stops_within(inventory, found[0], found[at], links)

  prove every before in 0..at { stops_within(inventory, found[0], found[before], links - 1) } by {
    position_bounds_chain(inventory, found, before, links - 1)
  }
}

// The requirements are what `graph.reachable` claims.
proof fn search_finds_what_stops(dependents: Dependents, inventory: Inventory, found: [Size]) {
  spec edges = dependents.services

  require dependents.is_for(inventory), found.size > 0
  require every node in found {
    node < edges.size and every next in edges[node] { found.has(next) }
  }

  require every at in 1..found.size {
    any before in 0..at { edges[found[before]].has(found[at]) }
  }

  claim every service in found { stops(inventory, found[0], service) }
  claim every service: Size {
    if stops(inventory, found[0], service) { found.has(service) }
  }

  prove every at, service in found { stops(inventory, found[0], service) } by {
    position_bounds_chain(inventory, found, at, at)
  }

  prove every service: Size {
    if stops(inventory, found[0], service) { found.has(service) }
  } by {
    prove every chain: Chain {
      if stops_within(inventory, found[0], service, chain.links) { found.has(service) }
    } by {
      chain_stays_inside(inventory, found, service, chain.links)
    }
  }
}

proof fn users_go_down(
  dependents: Dependents,
  inventory: Inventory,
  lapsed: Size,
  stopped: [Size],
  down: [Size],
) {
  spec users = dependents.sites

  require dependents.is_for(inventory)
  require every service in stopped { stops(inventory, lapsed, service) }
  require every service: Size {
    if stops(inventory, lapsed, service) { stopped.has(service) }
  }

  require every service in stopped {
    service < users.size and every user in users[service] { down.has(user) }
  }

  require every user in down {
    any service in stopped { users[service].has(user) }
  }

  claim every at in down {
    at < inventory.sites.size and takes_down(inventory, lapsed, inventory.sites[at])
  }

  claim every at, site in inventory.sites {
    if takes_down(inventory, lapsed, site) { down.has(at) }
  }
}
