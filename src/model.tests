// A slow, plain model of the rules in README.md and NOTES.md. It mustn't call the program's code,
// or one slip would change both. Everything goes by name, and names are in lower case.
import time { Date }

pub data Service {
  name: Text,
  kind: Text,
  provider: Text,
  listed_as: Text,
  payer: Text,
  cents: Int,
  months: Int,
  needs: List<Text>,
}

pub data Site { name: Text, client: Text, needs: List<Text> }

// `run` says which `charged` made it, counting all of them from the start.
data Charge { cents: Int, on: Date, run: Int }
data Debt { client: Text, cents: Int, charges: List<Charge> = [] }

data Renewal {
  from: Date,
  to: Date,
  seen_on: Date,
  cents: Int,
  has_had_cost: Bool,
  months: Int,  // as listed when it was entered
  is_made_free: Bool,
  debts: List<Debt>,
  talk: Talk?,
}

data Known { expires: Date, renewals: List<Renewal> = [], talk: Talk? = none }

// What was said to one payer about one expiry date. Levels are 1 to 5.
data Said { level: Int, on: Date }

data Talk {
  payer: Text,
  drafted: Said? = none,
  sent: Said? = none,
  is_answered: Bool = false,
  sent_draft_on: Date? = none,
  answers_since_draft: List<Date> = [],
  promised: Date? = none,
}

const level_names: List<Text> = ["", "notice", "reminder", "urgent", "last call", "expired"]

pub type Model {
  pub today: Date,
  pub clients: List<Text>,
  pub services: List<Service> = [],
  pub sites: List<Site> = [],
  known: Map<Text, Known> = Map(),
  runs: Int = 0,
}

pub fn Model.new(today: Date, clients: [Text]) -> Model { Model { today, clients } }

pub fn cents_text(cents: Int) -> Text {
  "{if cents < 0 { "-" } else { "" }}{cents.abs() / 100}.{(cents.abs() % 100).zero_pad(2)}"
}

pub fn Model.expires(self, service: Str) -> Date? { @known.get(service)?.expires }

// Lets the outage spread, one step at a time.
pub fn Model.sites_down(self, lapsed: Str) -> List<Site> {
  var down = Set<Text>()
  _ = down.add(lapsed)
  for _ in @services {
    for service in @services {
      if service.needs.any(needed => down.has(needed)) { _ = down.add(service.name) }
    }
  }

  @sites.filter(site => site.needs.any(needed => down.has(needed)))
}

// How many terms fit in these days, if the last may be a week short.
fn whole_terms(days: Int, months: Int) -> Int {
  var terms = 0
  while F64((terms + 1) * months) * 365.2425 / 12.0 <= F64(days + 7) { terms += 1 }
  terms
}

// Where a service's earlier renewals leave the next one, in days from its expiry date.
data Balance {
  ahead: Int = 0,            // paid for beyond it, or negative if some before it aren't
  grace: Int = 0,            // since the last term or free renewal ended
  open: (Int, Int)? = none,  // how much of a billed term has come so far, and its months
}

fn Balance.terms_for(self, days: Int, months: Int) -> Int {
  unpaid = days - @ahead
  has_half = F64(unpaid) >= F64(months) * 365.2425 / 24.0
  max(whole_terms(max(unpaid, @grace + days), months), if has_half { 1 } else { 0 })
}

fn balance(renewals: [Renewal]) -> Balance {
  [.., latest] = renewals else return Balance {}
  was = balance(renewals[..renewals.size - 1])
  days = time.days_between(latest.from, latest.to)
  terms = was.terms_for(days, latest.months)
  left = was.ahead - days
  if latest.is_made_free or (terms == 0 and latest.cents > 0) {
    return Balance { ahead: max(left, 0) }
  }

  if terms == 0 {
    (so_far, months) = was.open else return Balance { ahead: left, grace: was.grace + days }
    if whole_terms(so_far + days, months) == 0 {
      return Balance { ahead: left, open: (so_far + days, months) }
    }

    return Balance { ahead: min(left, 0), grace: max(-left, 0) }
  }

  end = latest.from.plus_days(was.ahead)?.plus_months(terms * latest.months)
    else panic("histories are short")
  ahead = max(time.days_between(latest.to, end), 0)
  if whole_terms(was.grace + days, latest.months) == 0 {
    return Balance { ahead, open: (-left, latest.months) }
  }

  Balance { ahead: min(ahead, was.ahead + was.grace) }
}

// True if this date would start tracking or renew, and is over 4,000 days from today.
pub fn Model.is_far_news(self, service: Service, expires: Date) -> Bool {
  if @expires(service.name) is some(known) and expires <= known { return false }
  not -4000 <= expires.day_number() - @today.day_number() <= 4000
}

// `whole` is how many whole terms the caller added to make `expires`. Each command of the model
// returns false if the program has to refuse it.
pub fn Model.record(edit self, service: Service, expires: Date, whole: Int, paid: Int?) -> Bool {
  from = @expires(service.name) else {
    if paid is none { @known[service.name] = Known { expires } }
    return paid is none
  }

  if expires <= from { return paid is none }
  is_far_ahead = @is_far_news(service, expires) and expires > @today
  if is_far_ahead and service.payer == "me" and paid is none { return false }

  before = balance(@known[service.name].renewals)
  terms = if whole > 0 and before.grace == 0 {
    whole
  } else {
    before.terms_for(time.days_between(from, expires), service.months)
  }

  cents = paid else if service.payer == "me" { terms * service.cents } else { 0 }
  debts: List<Debt> = if cents > 0 { divide(cents, @new_debts(service)) } else { [] }
  talk = @known[service.name].talk.map(ended => Talk { ..ended, drafted: none })
  added = Renewal {
    from,
    to: expires,
    seen_on: @today,
    cents,
    has_had_cost: cents > 0,
    months: service.months,
    is_made_free: paid == 0,
    debts,
    talk,
  }

  @known[service.name] = Known { expires, renewals: @known[service.name].renewals + [added] }
  true
}

fn Model.new_debts(self, service: Service) -> List<Debt> {
  down = @sites_down(service.name)
  payers = @clients.filter(client => {
    client == service.payer or (service.payer == "me" and down.any(site => site.client == client))
  })

  payers.map(client => Debt { client, cents: 0 })
}

// Each in turn pays their part of what's left, rounded up.
fn divide(cents: Int, among: [Debt]) -> List<Debt> {
  var debts = List<Debt>(), left = cents
  for at, debt in among {
    share = left.ceil_div(among.size - at)
    debts.push(Debt { ..debt, cents: share })
    left -= share
  }

  debts
}

// The dates that the service's renewals ran to.
pub fn Model.renewed_to(self, service: Str) -> List<Date> {
  (@known.get(service) else return []).renewals.map(renewal => renewal.to)
}

// Returns the lines that `cost` prints, or none of them if the program has to refuse.
pub fn Model.correct(edit self, name: Str, cents: Int, to: Date?) -> List<Text> {
  at = @renewed_to(name).find_where(date => date == (to else @known[name].expires)) else return []
  was = copy @known[name].renewals[at]
  var debts = copy was.debts
  if not was.has_had_cost {
    service = @services.first_where(listed => listed.name == name) else return []
    if cents > 0 { debts = @new_debts(service) }
  }

  now = Renewal {
    ..was,
    cents,
    has_had_cost: was.has_had_cost or cents > 0,
    is_made_free: cents == 0,
    debts: divide(cents, debts),
  }

  @known[name].renewals[at] = now

  change = "corrected from {cents_text(was.cents)} to {cents_text(cents)}"
  now.told("{name}: {change}, for {now.from} to {now.to}")
}

// The heading, and then a line for each share.
fn Renewal.told(self, heading: Str) -> List<Text> {
  var lines: List<Text> = [heading]
  for debt in @debts {
    var line = "{debt.client}: {cents_text(debt.cents)}"
    is_whole = debt.charges.map(charge => charge.cents) == [debt.cents]
    for at, charge in debt.charges {
      line.add(if at == 0 { ", charged back" } else { "," })
      if not is_whole { line.add(" {cents_text(charge.cents)}") }
      line.add(" on {charge.on}")
    }

    lines.push(line)
  }

  lines
}

// The lines of `history`, less the heading.
pub fn Model.history(self, service: Str) -> List<Text> {
  var lines = List<Text>()
  for renewal in reverse (@known.get(service) else return []).renewals {
    var heading = "{renewal.seen_on}: renewed from {renewal.from} to {renewal.to}, "
    if renewal.has_had_cost {
      heading.add("for {cents_text(renewal.cents)}")
      if renewal.debts.is_empty() { heading.add(", which no client shares") }
    } else {
      heading.add("with nothing to charge back")
    }

    lines += renewal.told(heading)
  }

  lines
}

// The services that an export is about, or none of them if the program has to refuse it.
pub fn Model.exported(self, provider: Str, kind: Text?) -> List<Service> {
  theirs = @services.filter(service => service.provider == provider)
  if kind is some(named) { return theirs.filter(service => service.kind == named) }

  domains = theirs.count(service => service.kind == "domain")
  if domains == 0 or domains == theirs.size { theirs } else { [] }
}

pub fn Model.retract(edit self, service: Str) -> Bool {
  var renewals = copy (@known.get(service) else return false).renewals
  latest = renewals.pop() else {
    @known.retain((name, _) => name != service)
    return true
  }

  if latest.debts.any(debt => not debt.charges.is_empty()) { return false }
  @known[service] = Known { expires: latest.from, renewals, talk: latest.talk }
  true
}

fn Debt.left(self) -> Int { @cents - @charges.sum(charge => charge.cents) }

// One of a client's debts, with its line in `owed`.
data Item { service: Text, renewal: Size, position: Size, debt: Debt, line: Text }

fn Model.items(self, client: Str, service: Text?) -> List<Item> {
  var items = List<Item>()
  for name, known in @known {
    for at, renewal in known.renewals {
      for position, debt in renewal.debts {
        if debt.client != client or (service else name) != name { continue }

        var line = "{name} {renewal.from} to {renewal.to} {cents_text(debt.left())}"
        if renewal.debts.size > 1 { line.add(" 1/{renewal.debts.size} of") }
        if renewal.debts.size > 1 or debt.charges.size > 0 {
          line.add(" {cents_text(renewal.cents)}")
        }

        if debt.charges.size > 0 {
          line.add(", less {cents_text(debt.cents - debt.left())} charged")
        }

        items.push(Item { service: name, renewal: at, position, debt, line })
      }
    }
  }

  items
}

fn listing(heading: Str, items: [Item]) -> List<Text> {
  if items.is_empty() { return [] }
  total = items.sum(item => item.debt.left())
  ["{heading}: {cents_text(total)}"] + items.map(item => copy item.line)
}

// This and `undo` return the lines to print, or none of them if the program has to refuse.
pub fn Model.charge(edit self, client: Str, service: Text?) -> List<Text> {
  @runs += 1
  open = @items(client, service).filter(item => item.debt.left() != 0)
  for item in open {
    charge = Charge { cents: item.debt.left(), on: @today, run: @runs }
    @known[item.service].renewals[item.renewal].debts[item.position].charges.push(charge)
  }

  listing("charged back to {client}", open)
}

pub fn Model.undo(edit self, client: Str, service: Text?) -> List<Text> {
  before = @items(client, service)
  latest = before.flat_map(item => item.debt.charges.map(charge => charge.run)).max() else return []
  for item in before {
    edit debt = @known[item.service].renewals[item.renewal].debts[item.position]
    debt.charges.retain(charge => charge.run != latest)
  }

  listing("owed again by {client}", @items(client, service).filter(item => not before.has(item)))
}

// The lines that `owed` prints for these clients.
pub fn Model.owed(self, everyone: [Text]) -> List<Text> {
  var lines = List<Text>(), total = 0
  for client in everyone.sorted() {
    open = @items(client, none).filter(item => item.debt.left() != 0)
    lines += listing(client, open)
    total += open.sum(item => item.debt.left())
  }

  if lines.is_empty() { return ["nothing is left to charge back."] }
  lines + ["total to charge back: {cents_text(total)}"]
}

// Rewords each of the client's lines in `owed`. Returns nothing if the program has to refuse.
pub fn Model.statement(self, client: Str) -> List<Text> {
  open = @items(client, none).filter(item => item.debt.left() != 0)
  if open.is_empty() or not @clients.has(client) { return [] }

  var lines: List<Text> = [
    "to: {client}@mail.example",
    "subject: renewals that i paid for you",
    "hello {client},",
  ]
  for item in open {
    words = item.line.words().list()
    ending = if words.size > 5 { " ({words[5..].join(" ")})" } else { "" }
    lines.push("* {words[0]}, {words[1..4].join(" ")}: {words[4]}{ending}")

    sites = @sites_down(item.service).filter(site => site.client == client)
    if not sites.is_empty() {
      lines.push("needed by: {sites.map(site => site.name).join(", ")}")
    }
  }

  total = open.sum(item => item.debt.left())
  lines + ["total {if total < 0 { "credit" } else { "due" }}: {cents_text(total.abs())}"]
}

// The lines of `status`, less the heading.
pub fn Model.status(self) -> List<Text> {
  @services
    .sorted_by(service => @expires(service.name)?.day_number() else Int.min_value())
    .map(service => {
      when = @expires(service.name).map(date => "{date} {time.days_between(@today, date)}")
      sites = @sites_down(service.name).size
      what = "{service.name} {service.kind} {service.payer}"
      line = "{what} {when else "unknown"} {sites} {@standing(service)}"
      copy line.trim()
    })
}

fn Model.standing(self, service: Service) -> Text {
  if not @known.has(service.name) { return "" }
  talk = @talk(service)
  var parts = List<Text>()
  if talk.sent is some(sent) and sent.on <= @today {
    parts.push("{level_names[sent.level]} on {sent.on}")
    parts.push(if talk.is_answered { "answered" } else { "unanswered" })
  }

  if talk.promised is some(day) {
    parts.push(if day < @today { "promise of {day} missed" } else { "promised by {day}" })
  }

  parts.join(", ")
}

fn Model.talk(self, service: Service) -> Talk {
  if @known[service.name].talk is some(talk) and talk.payer == service.payer { return talk }
  Talk { payer: service.payer }
}

fn Model.days_left(self, service: Service) -> Int {
  time.days_between(@today, @known[service.name].expires)
}

// Returns 0 if no reminder is due.
fn Model.level_due(self, service: Service) -> Int {
  if not @known.has(service.name) { return 0 }
  days_left = @days_left(service)
  if days_left > 30 or days_left > 7 * service.months { return 0 }

  by_date = [30, 14, 7, 2, -1].count(days => days_left <= days)
  talk = @talk(service)
  sent = talk.sent else return by_date
  if sent.on > @today { return by_date }
  if time.days_between(sent.on, @today) < 7 {
    return if by_date > sent.level { by_date } else { 0 }
  }

  is_silent = not talk.is_answered or (talk.promised is some(day) and day < @today)
  if is_silent { return max(by_date, min(sent.level + 1, 3)) }
  if by_date > sent.level or by_date >= 3 { by_date } else { 0 }
}

// The lines of `draft` that say who is told what.
pub fn Model.draft(edit self) -> List<Text> {
  for _, edit known in @known {
    if edit known.talk is some(talk) { talk.drafted = none }
  }

  var due = @services.filter(service => @level_due(service) > 0)
  due.sort_by(service => (-@level_due(service), @days_left(service)))

  var lines = List<Text>()
  for payer in Set.of(due.map(service => service.payer)) {
    lines += @message(payer, due.filter(service => service.payer == payer))
  }

  for service in due {
    drafted = Said { level: @level_due(service), on: @today }
    @known[service.name].talk = Talk { ..@talk(service), drafted, answers_since_draft: [] }
  }

  undated = @services.map(service => service.name).filter(name => not @known.has(name))
  if not undated.is_empty() {
    lines.push("no expiry date is known yet for: {undated.join(", ")}")
  }

  lines
}

fn Model.expiry_line(self, service: Service) -> Text {
  date = @known[service.name].expires
  match @days_left(service) {
    0 => "it expires today, {date}."
    days if days > 0 => "it expires on {date}, in {days.with_noun("day", "days")}."
    days => "it expired on {date}, {(-days).with_noun("day", "days")} ago."
  }
}

fn Model.recap(self, service: Service) -> Text? {
  talk = @talk(service)
  unseen = "but i haven't seen a later expiry date yet."
  if talk.promised is some(day) { return "renewal was promised by {day}, {unseen}" }
  if talk.sent is not some(sent) or sent.on > @today { return none }
  if talk.is_answered { return "the last reminder was answered, {unseen}" }
  if @today.day_number() < sent.on.day_number() + 7 { return none }
  "the reminder of {sent.on} hasn't been answered."
}

fn Model.message(self, payer: Str, due: [Service]) -> List<Text> {
  count = due.size.with_noun("service", "services")
  var lines: List<Text> = [
    if payer == "me" { "to: me" } else { "to: {payer}@mail.example" },
    "subject: {level_names[@level_due(due[0])]}: {count} to renew",
  ]

  for service in due {
    level = level_names[@level_due(service)]
    lines.push("* {level}: {service.listed_as} ({service.kind} at {service.provider})")
    lines.push(@expiry_line(service))
    lines.push(
      "it costs {cents_text(service.cents)} for {service.months.with_noun("month", "months")}."
    )
    sites = @sites_down(service.name).filter(site => payer == "me" or site.client == payer)
    if not sites.is_empty() {
      lines.push("a lapse takes down: {sites.map(site => site.name).join(", ")}")
    }

    if @recap(service) is some(line) { lines.push(line) }
  }

  lines
}

// Returns the lines that `sent` prints, or none of them if the program has to refuse.
pub fn Model.mark_sent(edit self, payers: [Text]) -> List<Text> {
  waiting = @services.filter(service => {
    @known.has(service.name)
      and (payers.is_empty() or payers.has(service.payer))
      and @talk(service).drafted is some(draft)
      and draft.on <= @today
  })

  if not payers.all(payer => waiting.any(service => service.payer == payer)) { return [] }

  for service in waiting {
    talk = @talk(service)
    @known[service.name].talk = Talk {
      ..talk,
      drafted: none,
      sent: talk.drafted.map(draft => Said { level: draft.level, on: @today }),
      sent_draft_on: talk.drafted?.on,
      is_answered: talk.drafted is some(draft)
        and talk.answers_since_draft.any(day => day >= draft.on),
    }
  }

  waiting.map(service => "{service.name}: sent to {service.payer}")
}

pub fn Model.answer(edit self, service: Service, promised: Date?) -> Bool {
  if not @known.has(service.name) { return false }
  if @days_left(service) > 30 or @days_left(service) > 7 * service.months { return false }
  talk = @talk(service)
  @known[service.name].talk = Talk {
    ..talk,
    is_answered: talk.is_answered or (talk.sent_draft_on is some(day) and day <= @today),
    answers_since_draft: talk.answers_since_draft + [@today],
    promised,
  }

  true
}
