// Keeping the ledger in step with what was drafted, sent and answered.

import time { Date }
import unicode
import ./chase { Answer, Reminder }
import ./drafts { Draft }
import ./inventory { Inventory, Service }
import ./ledger { Ledger }
import ./problem { Problem }

// Remembers exactly what was drafted, so that `mark_sent` records what the payer really saw.
pub fn keep_drafts(edit ledger: Ledger, inventory: Inventory, planned: [Draft], today: Date) {
  for _, edit track in ledger.tracks {
    if edit track.chase is some(chase) { chase.drafted = none }
  }

  for draft in planned {
    for item in draft.items {
      reminder = Reminder { level: item.level, on: today }
      ledger.change_chase(inventory, item.service, (edit chase) => chase.drafted = reminder)
    }
  }
}

// Marks the drafts to these payers as sent, or all the drafts if none is named.
pub fn mark_sent(edit ledger: Ledger, inventory: Inventory, payers: [Text], today: Date) -> Text {
  wanted = Set.of(payers.map(name => unicode.name_key(name)))
  var marked = Set<Text>(), text = ""
  for service in inventory.services {
    payer = inventory.payer_key(service)
    if not wanted.is_empty() and not wanted.has(payer) { continue }
    if ledger.chase(inventory, service) is none { continue }

    ledger.change_chase(inventory, service, (edit chase) => {
      if chase.mark_sent(today) {
        _ = marked.add(payer)
        text.add("{service.name}: sent to {inventory.payer_name(service.payer)}\n")
      }
    })
  }

  if payers.first_where(name => not marked.has(unicode.name_key(name))) is some(name) {
    fail Problem { message: "no draft to {name} is waiting to be sent" }
  }

  if marked.is_empty() { fail Problem { message: "no draft is waiting to be sent" } }
  text
}

pub fn note_answer(
  edit ledger: Ledger,
  inventory: Inventory,
  service: Service,
  answer: Answer,
) -> Text {
  ledger.change_chase(inventory, service, (edit chase) => chase.note_answer(answer))
  "{service.name}: answer noted. Reminders go on until there's a later expiry date.\n"
}
