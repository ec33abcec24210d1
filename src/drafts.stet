// Works out which reminders are due, and combines them into one message for each payer.

import time { Date }
import ./chase { Chase }
import ./escalation { Level }
import ./impact { Dependents }
import ./inventory { Inventory, Payer, Service, Site }
import ./ledger { Ledger }
import ./track { Track }

// A reminder about one service.
pub data Item {
  service: Service,
  level: Level,
  expires: Date,
  days_left: Int,
  chase: Chase?,
  sites: List<Site>,  // those at risk that the payer may be told about
}

pub data Draft { to: Payer, items: Items }
type Items = List<Item> where it.size > 0

// The reminder that the schedule calls for, going by the service's own date, term and last
// reminder.
spec fn scheduled(inventory: Inventory, ledger: Ledger, today: Date, service: Service) -> Level? {
  track = try ledger.track(service)
  previous = ledger.chase(inventory, service)?.previous(today)
  escalation.level_due(time.days_between(today, track.expires), service.term, previous)
}

spec fn is_right(item: Item, inventory: Inventory, ledger: Ledger, today: Date) -> Bool {
  scheduled(inventory, ledger, today, item.service) == item.level
    and ledger.track(item.service)?.expires == item.expires
    and item.days_left == time.days_between(today, item.expires)
}

// An item lists all the sites at risk that are its payer's business, and no others.
spec fn lists_sites(item: Item, inventory: Inventory, service: Int) -> Bool {
  every site in inventory.sites {
    item.sites.has(site)
      == (impact.takes_down(inventory, service, site)
        and (item.service.payer is not :client(payer) or payer == site.client))
  }
}

spec fn reminds_of(drafts: [Draft], service: Service) -> Bool {
  any draft in drafts {
    draft.to == service.payer and any item in draft.items { item.service == service }
  }
}

// The most urgent item comes first in each draft, and the most urgent draft comes first of all.
pub fn plan(inventory: Inventory, ledger: Ledger, today: Date) -> List<Draft> {
  // What's drafted is just what the schedule calls for, and it goes to whoever pays.
  claim every service in inventory.services {
    if scheduled(inventory, ledger, today, service) is not none { reminds_of(result, service) }
  }

  claim every draft in result {
    every item in draft.items {
      item.service.payer == draft.to
        and is_right(item, inventory, ledger, today)
        and any at, service in inventory.services {
          service == item.service and lists_sites(item, inventory, at)
        }
    }
  }

  // A payer gets one message, which has a service once and starts with the most urgent.
  claim result.all_distinct(draft => draft.to)
  claim if inventory.services.all_distinct(service => service) {
    every draft in result { draft.items.all_distinct(item => item.service) }
  }

  claim every draft in result {
    every item in draft.items { item.level.rank <= draft.items[0].level.rank }
  }

  // No client hears of another client's site.
  claim every draft in result {
    if draft.to is :client(reader) {
      every item in draft.items {
        every site in item.sites { site.client == reader }
      }
    }
  }

  combine(due_items(inventory, ledger, today))
}

spec fn was_told_this_week(track: Track, payer: Str, today: Date) -> Bool {
  track.chase is some(chase)
    and chase.payer == payer
    and chase.sent is some(sent)
    and sent.sent_on <= today
    and time.days_between(sent.sent_on, today) < 7
}

// From its last week on, only a reminder that this payer was sent in the past week can keep a
// service out of the drafts, whatever was answered or promised.
pub proof fn nothing_lapses_in_silence(
  inventory: Inventory,
  ledger: Ledger,
  today: Date,
  service: Service,
) {
  require inventory.services.has(service)
  claim if plan(inventory, ledger, today) returns drafts
      and inventory.payer_key(service) returns payer
      and ledger.chase(inventory, service) returns _
      and ledger.track(service) returns some(track)
      and time.days_between(today, track.expires) <= 7 {
    reminds_of(drafts, service) or was_told_this_week(track, payer, today)
  }
}

fn due_items(inventory: Inventory, ledger: Ledger, today: Date) -> List<Item> {
  claim every service in inventory.services {
    if scheduled(inventory, ledger, today, service) is not none {
      any item in result { item.service == service }
    }
  }

  claim every item in result { is_right(item, inventory, ledger, today) }
  claim every item in result {
    any at, service in inventory.services {
      service == item.service and lists_sites(item, inventory, at)
    }
  }

  claim every item in result {
    if item.service.payer is :client(reader) {
      every site in item.sites { site.client == reader }
    }
  }

  claim if inventory.services.all_distinct(service => service) {
    result.all_distinct(item => item.service)
  }

  dependents = Dependents.new(inventory)
  var due = List<Item>()
  for at, service in inventory.services {
    invariant every item in due {
      any before in 0..at {
        inventory.services[before] == item.service and lists_sites(item, inventory, before)
      }
    }

    track = ledger.track(service) else continue
    days_left = time.days_between(today, track.expires)
    chase = ledger.chase(inventory, service)?.as_of(today)
    level = escalation.level_due(days_left, service.term, chase?.previous(today)) else continue
    sites = visible_sites(dependents.sites_down(inventory, at), service.payer)
    due.push(Item { service, level, expires: track.expires, days_left, chase, sites })
  }

  due
}

fn combine(due: [Item]) -> List<Draft> {
  claim every item in due {
    any draft in result { draft.to == item.service.payer and draft.items.has(item) }
  }

  claim every draft in result {
    every item in draft.items {
      item.service.payer == draft.to
        and due.has(item)
        and item.level.rank <= draft.items[0].level.rank
    }
  }

  claim result.all_distinct(draft => draft.to)
  claim if due.all_distinct(item => item.service) {
    every draft in result { draft.items.all_distinct(item => item.service) }
  }

  by_urgency = due.sorted_by(item => (-item.level.rank, item.days_left))
  prove every item in by_urgency { due.has(item) }
  prove every item in due { by_urgency.has(item) }
  prove every j in 0..by_urgency.size {
    every i in 0..j { by_urgency[j].level.rank <= by_urgency[i].level.rank }
  }

  prove if due.all_distinct(item => item.service) { by_urgency.all_distinct(item => item.service) }
  by_payer(by_urgency)
}

fn by_payer(due: [Item]) -> List<Draft> {
  claim every draft in result {
    draft.items == due.filter(item => item.service.payer == draft.to)
  }

  claim every item in due {
    any draft in result { draft.to == item.service.payer }
  }

  claim result.all_distinct(draft => draft.to)

  var drafts = List<Draft>()
  for to, items in due.group_by(item => item.service.payer) { drafts.push(Draft { to, items }) }
  drafts
}

// A client is told about their own sites, and never about another client's.
fn visible_sites(sites: [Site], reader: Payer) -> List<Site> {
  sites.filter(site => reader == :me or reader == :client(site.client))
}
