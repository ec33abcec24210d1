// Works out which reminders are due, and combines them into one message for each payer.

import time { Date }
import ./chase { Chase }
import ./escalation { Level }
import ./impact { Dependents }
import ./inventory { Inventory, Payer, Service, Site }
import ./ledger { Ledger }

// A reminder about one service.
pub data Item {
  service: Service,
  level: Level,
  expires: Date,
  days_left: Int,
  chase: Chase?,
  sites: List<Site>,  // those at risk that the payer may be told about
}

pub data Draft { to: Payer, items: Items }
type Items = List<Item> where it.size > 0

// The most urgent item comes first in each draft, and the most urgent draft comes first of all.
pub fn plan(inventory: Inventory, ledger: Ledger, today: Date) -> List<Draft> {
  dependents = Dependents.new(inventory)
  var due = List<Item>()
  for at, service in inventory.services {
    track = ledger.track(service) else continue
    days_left = time.days_between(today, track.expires)
    chase = ledger.chase(inventory, service)
    level = escalation.level_due(days_left, service.term, chase?.previous(today)) else continue
    sites = visible_sites(dependents.sites_down(inventory, at), service.payer)
    due.push(Item { service, level, expires: track.expires, days_left, chase, sites })
  }

  due.sort_by(item => (-item.level.rank, item.days_left))
  var by_payer = Map<Payer, List<Item>>()
  for item in due { by_payer.get_or_insert(item.service.payer, []).push(item) }
  by_payer.map((to, items) => Draft { to, items })
}

// A client is told about their own sites, and never about another client's.
fn visible_sites(sites: [Site], reader: Payer) -> List<Site> {
  sites.filter(site => reader == :me or reader == :client(site.client))
}
