// The text of the reminders.

import time { Date }
import ./chase { Chase }
import ./drafts { Draft, Item }
import ./escalation { Level }
import ./inventory { Inventory }
import ./ledger { Ledger }

table opening(level: Level) -> Str {
  :notice    => "Here is early notice of what's coming up for renewal."
  :reminder  => "Please renew the following soon."
  :urgent    => "Please renew the following now, so that nothing goes offline."
  :last_call => "Time has almost run out. Please renew the following today."
  :expired   => "Something has expired, and may stop working at any moment. Please renew it today."
}

pub fn all_messages(inventory: Inventory, ledger: Ledger, planned: [Draft], today: Date) -> Text {
  var parts = planned.map(draft => message(inventory, draft, today))
  if parts.is_empty() { parts.push("No reminders are due.\n") }

  // These can't be reminded about, so they mustn't pass for being in order.
  undated = inventory.services.filter(service => ledger.track(service) is none)
  if not undated.is_empty() {
    names = undated.map(service => service.name).join(", ")
    parts.push("No expiry date is known yet for: {names}\n")
  }

  parts.join("\n{"-".repeat(72)}\n\n")
}

fn message(inventory: Inventory, draft: Draft, today: Date) -> Text {
  level = draft.items[0].level
  subject = "Subject: {level.label}: {draft.items.size.with_noun("service", "services")} to renew"
  items = draft.items.map(item => describe(item, today)).join("\n")

  match draft.to {
    :me => "To: me\n{subject}\n\nYou pay for these yourself.\n\n{items}"
    :client(at) => {
      client = inventory.clients[at]
      "To: {client.email}\n{subject}\n\nHello {client.name},\n\n{opening(level)}\n\n{items}\n"
        + "I'll stop reminding you once the provider shows a later expiry date.\n"
    }
  }
}

fn describe(item: Item, today: Date) -> Text {
  service = item.service
  var text =
    "* {item.level.label}: {service.listed_as} ({service.kind.name} at {service.provider})\n"
  text.add("  {expiry(item)}\n")
  text.add("  It costs {service.price} for {service.term.with_noun("month", "months")}.\n")
  if not item.sites.is_empty() {
    text.add("  A lapse takes down: {item.sites.map(site => site.name).join(", ")}\n")
  }

  if item.chase is some(chase) and recap(chase, today) is some(line) { text.add("  {line}\n") }
  text
}

fn recap(chase: Chase, today: Date) -> Text? {
  if chase.answer is some(answer) and answer.promised is some(date) {
    return "Renewal was promised by {date}, but I haven't seen a later expiry date yet."
  }

  sent = try chase.sent
  if sent.is_answered {
    return "The last reminder was answered, but I haven't seen a later expiry date yet."
  }

  // The calendar can bring the next reminder before the payer has had time to answer.
  if time.days_between(sent.sent_on, today) < escalation.patience_days { return none }
  "The reminder of {sent.sent_on} hasn't been answered."
}

fn expiry(item: Item) -> Text {
  days = item.days_left.abs().with_noun("day", "days")
  if item.days_left < 0 { return "It expired on {item.expires}, {days} ago." }
  if item.days_left == 0 { return "It expires today, {item.expires}." }
  "It expires on {item.expires}, in {days}."
}
