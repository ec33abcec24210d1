// Reads a provider's CSV export as evidence about that provider's services.

import printf
import unicode
import ./dates
import ./evidence { Evidence }
import ./inventory { Inventory, Kind, Service, check_currency, listing_key, read_price }
import ./money { Money }
import ./problem { Problem }
import ./sheet { Row, Sheet }

// What the user may have to say about an export's layout.
pub data Layout {
  name_column: Text? = none,
  date_column: Text? = none,
  price_column: Text? = none,
  dates: dates.Order? = none,
}

pub data Export {
  evidence: List<Evidence>,
  unknown: List<Text>,  // lines that match no service
  absent: List<Text>,   // the services that it's about, but has no line for
}

const name_headings: [Str] = [
  "domain", "domain_name", "service", "product", "plan", "license", "subscription", "item", "name",
]

const date_headings: [Str] = [
  "expires", "expires_on", "expires_at", "expiry", "expiry_date", "expiration", "expiration_date",
  "valid_until", "paid_until",
]

// These can move when an invoice is raised, though nothing was renewed.
const billing_headings: [Str] = ["renewal_date", "next_due_date"]

spec fn is_at(service: Service, provider: Str) -> Bool {
  unicode.name_key(service.provider) == unicode.name_key(provider)
}

// If no kind is named, an export can't be about both domains and other services.
spec fn is_covered(inventory: Inventory, at: Size, provider: Str, kind: Kind?) -> Bool {
  service = inventory.services.get(at) else return false
  if kind is some(named) { return is_at(service, provider) and service.kind == named }
  is_at(service, provider) and every other in inventory.services {
    not is_at(other, provider) or (other.kind == :domain) == (service.kind == :domain)
  }
}

// One of the row's cells is the service's listed name, in lower case, and another is the date.
spec fn says(row: Row, inventory: Inventory, evidence: Evidence, layout: Layout) -> Bool {
  service = inventory.services.get(evidence.service) else return false
  (any column: Text {
    unicode.lower(row.cell(column)) == unicode.lower(service.listed_as)
  })
    and any column: Text {
      dates.read(row.cell(column), layout.dates) returns date and date == evidence.expires
    }
}

// Only `provider`'s services are matched, and only those of `kind` if it's given. A host often
// lists a plan under its domain's name, and that date mustn't pass for the domain's.
pub fn read(
  inventory: Inventory,
  provider: Str,
  kind: Kind?,
  export: Sheet,
  layout: Layout,
) -> Export {
  // A date is only evidence for a service that the export is about.
  claim if succeeds {
    every evidence in result.evidence { is_covered(inventory, evidence.service, provider, kind) }
  }

  // It comes from a line that names that very service.
  claim if succeeds {
    every evidence in result.evidence {
      any row in export.rows { says(row, inventory, evidence, layout) }
    }
  }

  services = services_of(inventory, provider, kind)
  name_column = find_column(export, layout.name_column, name_headings, "--name-column")
  date_column = find_date_column(export, layout.date_column)
  price_column = layout.price_column.map(heading => named_column(export, heading))

  var found = Map<Text, Evidence>(), unknown = List<Text>()
  for row in export.rows {
    name = row.cell(name_column)
    key = listing_key(name)
    service = services.get(key) else {
      if not name.is_empty() { unknown.push(name) }
      continue
    }

    written = row.cell(date_column)
    expires = dates.read(written, layout.dates) catch e {
      fail row.problem("\"{written}\" {e.message}")
    }

    price = price_in(row, price_column, inventory.services[service], inventory.currency)
    evidence = Evidence { service, expires, price }
    if found.get(key) is some(earlier) and earlier != evidence {
      fail row.problem("{name} is listed twice, and the lines disagree")
    }

    found[key] = evidence
  }

  var absent = List<Text>()
  for key, service in services {
    if not found.has(key) { absent.push(inventory.services[service].name) }
  }

  Export { evidence: found.values(), unknown, absent }
}

// What a client pays is never charged back, so that price isn't even read.
fn price_in(row: Row, price_column: Text?, service: Service, currency: Text?) -> Money? {
  column = try price_column
  if service.payer != :me { return none }
  if row.cell(column).is_empty() { return service.price }

  price = read_price(row, column)
  sign = money.sign_of(row.cell(column)) else return price

  // Nothing is remembered of an export's sign, so only her own can keep two exports alike.
  own = currency else fail row.problem(
    "this price is in {sign}, so put your own currency sign on a price in services.csv"
  )
  check_currency(own, row, sign)
  price
}

// Returns the services that an export is about, by the key of what it calls them.
fn services_of(inventory: Inventory, provider: Str, kind: Kind?) -> Map<Text, Size> {
  claim if succeeds {
    every key, at in result {
      is_covered(inventory, at, provider, kind)
        and key == unicode.lower(inventory.services[at].listed_as)
    }
  }

  theirs = inventory.services.filter(service => service.is_from(provider))
  if kind is none
      and theirs.any(service => service.kind == :domain)
      and theirs.any(service => service.kind != :domain) {
    fail Problem {
      message: "{provider} has domains and other services, so use --kind to say which this export is about",
    }
  }

  var services = Map<Text, Size>()
  for at, service in inventory.services {
    invariant every key, known in services {
      is_covered(inventory, known, provider, kind)
        and key == unicode.lower(inventory.services[known].listed_as)
    }

    if service.is_from(provider) and (kind is none or kind == service.kind) {
      services[listing_key(service.listed_as)] = at
    }
  }

  if services.is_empty() {
    what = kind?.name else "service"
    fail Problem { message: "no {what} in services.csv has the provider {provider}" }
  }

  services
}

fn find_column(export: Sheet, chosen: Text?, usual: [Str], option: Str) -> Text {
  if chosen is some(heading) { return named_column(export, heading) }

  [column] = export.columns.filter(heading => usual.has(heading)) else fail unclear(export, option)
  column
}

// A billing date is never picked while another column may hold the expiry date.
fn find_date_column(export: Sheet, chosen: Text?) -> Text {
  column = find_column(export, chosen, date_headings + billing_headings, "--date-column")
  may_have_expiry = export.columns.any(other => other.contains("expir") or other.contains("until"))
  if chosen is none and billing_headings.has(column) and may_have_expiry {
    fail unclear(export, "--date-column")
  }

  column
}

fn unclear(export: Sheet, option: Str) -> Problem {
  Problem { message: "{export.file}: use {option} to choose from {export.columns.join(", ")}" }
}

fn named_column(export: Sheet, heading: Str) -> Text {
  column = sheet.column_key(heading)
  if not export.columns.has(column) {
    fail Problem { message: "{export.file}: there's no column called {heading}" }
  }

  column
}

// Returns a line for each thing that the export and services.csv don't have in common.
pub fn Export.mismatches(self) -> Text {
  var text = ""
  for name in @absent { text.add("{name}: not in this export\n") }
  for name in @unknown {
    text.add("{printf.replace_control_chars(name)}: skipped, as services.csv doesn't list it\n")
  }

  text
}
