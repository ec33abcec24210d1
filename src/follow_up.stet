// Keeping the ledger in step with what was drafted, sent and answered.

import time { Date }
import unicode
import ./chase { Answer, Drafted, Sent }
import ./drafts { Draft }
import ./escalation
import ./inventory { Inventory, Service }
import ./ledger { Ledger, key_of }
import ./problem { Problem }

spec fn payer_of(ledger: Ledger, key: Text) -> Text? { ledger.tracks.get(key)?.chase?.payer }
spec fn drafted(ledger: Ledger, key: Text) -> Drafted? { ledger.tracks.get(key)?.chase?.drafted }
spec fn sent(ledger: Ledger, key: Text) -> Sent? { ledger.tracks.get(key)?.chase?.sent }

spec fn keeps_last_reminder(now: Ledger, before: Ledger, key: Text) -> Bool {
  sent(now, key) == sent(before, key) and payer_of(now, key) == payer_of(before, key)
}

spec fn has_new_payer(ledger: Ledger, key: Text, inventory: Inventory, planned: [Draft]) -> Bool {
  any draft in planned {
    any item in draft.items {
      key_of(item.service) == key and payer_of(ledger, key) != inventory.payer_key(item.service)
    }
  }
}

// Remembers exactly what was drafted, so that `mark_sent` records what the payer really saw.
pub fn keep_drafts(edit ledger: Ledger, inventory: Inventory, planned: [Draft], today: Date) {
  claim ledger.has_history_of(old ledger)

  // Each item is remembered, and nothing is left of an earlier draft.
  claim if succeeds {
    every draft in planned {
      every item in draft.items { drafted(ledger, key_of(item.service)) is not none }
    }
  }

  claim every key: Text {
    if drafted(ledger, key) is some(reminder) {
      reminder.sendable_from == today
        and reminder.drafted_on == today
        and not reminder.is_answered
        and any draft in planned {
          any item in draft.items { key_of(item.service) == key and item.level == reminder.level }
        }
    }
  }

  // Drafting sends nothing. The last reminder is only forgotten if the payer has changed.
  claim every key: Text {
    sent(ledger, key) is none or sent(ledger, key) == sent(old ledger, key)
  }

  claim every key: Text {
    keeps_last_reminder(ledger, old ledger, key)
      or has_new_payer(old ledger, key, inventory, planned)
  }

  forget_drafts(edit ledger)
  for draft in planned {
    for item in draft.items {
      keep_reminder(edit ledger, inventory, item.service, Drafted(item.level, today))
    }
  }
}

fn forget_drafts(edit ledger: Ledger) {
  claim ledger.has_history_of(old ledger)
  claim every key: Text {
    drafted(ledger, key) is none and keeps_last_reminder(ledger, old ledger, key)
  }

  for _, edit track in ledger.tracks {
    if edit track.chase is some(chase) { chase.drafted = none }
  }
}

fn keep_reminder(edit ledger: Ledger, inventory: Inventory, service: Service, reminder: Drafted) {
  claim ledger.has_history_of(old ledger)
  claim every key: Text {
    drafted(ledger, key)
      == if succeeds and key == key_of(service) { reminder } else { drafted(old ledger, key) }
  }

  claim every key: Text {
    sent(ledger, key) is none or sent(ledger, key) == sent(old ledger, key)
  }

  claim every key: Text {
    keeps_last_reminder(ledger, old ledger, key)
      or (key == key_of(service) and payer_of(old ledger, key) != inventory.payer_key(service))
  }

  ledger.change_chase(inventory, service, (edit chase) => chase.drafted = reminder)
}

spec fn is_kept_or_sent(now: Ledger, before: Ledger, key: Text, today: Date) -> Bool {
  if drafted(now, key) == drafted(before, key) { return sent(now, key) == sent(before, key) }
  was_recorded(now, before, key, today)
    and drafted(before, key) is some(draft)
    and draft.sendable_from <= today
}

spec fn is_kept_or_named(now: Ledger, before: Ledger, key: Text, payers: [Text]) -> Bool {
  payers.is_empty()
    or keeps_last_reminder(now, before, key)
    or any name in payers { payer_of(before, key) == unicode.name_key(name) }
}

// A draft about this service is waiting to be sent to its payer, whose key this is.
spec fn is_waiting(ledger: Ledger, service: Service, payer: Text, today: Date) -> Bool {
  payer_of(ledger, key_of(service)) == payer
    and drafted(ledger, key_of(service)) is some(draft)
    and draft.sendable_from <= today
}

spec fn is_asked_for(payer: Text, payers: [Text]) -> Bool {
  payers.is_empty() or any name in payers { unicode.name_key(name) == payer }
}

spec fn was_recorded(now: Ledger, before: Ledger, key: Text, today: Date) -> Bool {
  drafted(now, key) is none
    and drafted(before, key) is some(draft)
    and sent(now, key) == Sent {
      level: draft.level,
      drafted_on: draft.drafted_on,
      sent_on: today,
      is_answered: draft.is_answered,
    }
}

spec fn is_done(
  now: Ledger,
  before: Ledger,
  inventory: Inventory,
  service: Service,
  payers: [Text],
  today: Date,
) -> Bool {
  payer = inventory.payer_key(service)
  not is_waiting(before, service, payer, today)
    or not is_asked_for(payer, payers)
    or was_recorded(now, before, key_of(service), today)
}

// Marks the drafts to these payers as sent, or all the drafts if none is named.
pub fn mark_sent(edit ledger: Ledger, inventory: Inventory, payers: [Text], today: Date) -> Text {
  claim ledger.has_history_of(old ledger)

  // Only the latest draft can be recorded as sent, just once, and not before its date. It keeps
  // its level, and is dated today.
  claim every key: Text { is_kept_or_sent(ledger, old ledger, key, today) }

  // A draft to someone who wasn't named stays unsent.
  claim every key: Text { is_kept_or_named(ledger, old ledger, key, payers) }

  // Every waiting draft that it's asked for is recorded.
  claim every service in inventory.services {
    is_done(ledger, old ledger, inventory, service, payers, today)
  }

  // It's only refused if no draft is waiting, or none to someone who was named.
  claim if fails {
    (every service in inventory.services {
      not is_waiting(old ledger, service, inventory.payer_key(service), today)
    })
      or any name in payers {
        every service in inventory.services {
          inventory.payer_key(service) != unicode.name_key(name)
            or not is_waiting(old ledger, service, inventory.payer_key(service), today)
        }
      }
  }

  wanted = Set.of(payers.map(name => unicode.name_key(name)))
  var marked = Set<Text>(), text = ""
  for at, service in inventory.services {
    invariant every key: Text { is_kept_or_sent(ledger, old ledger, key, today) }
    invariant every key: Text { payer_of(ledger, key) == payer_of(old ledger, key) }
    invariant every key: Text {
      drafted(ledger, key) == drafted(old ledger, key)
        or (payer_of(old ledger, key) is some(told) and marked.has(told))
    }

    invariant every done in 0..at {
      is_done(ledger, old ledger, inventory, inventory.services[done], payers, today)
    }

    payer = inventory.payer_key(service)
    if not wanted.is_empty() and not wanted.has(payer) { continue }
    if ledger.chase(inventory, service) is none { continue }

    ledger.change_chase(inventory, service, (edit chase) => {
      if chase.mark_sent(today) {
        _ = marked.add(payer)
        text.add("{service.name}: sent to {inventory.payer_name(service.payer)}\n")
      }
    })
  }

  if payers.first_where(name => not marked.has(unicode.name_key(name))) is some(name) {
    fail Problem { message: "no draft to {name} is waiting to be sent" }
  }

  if marked.is_empty() { fail Problem { message: "no draft is waiting to be sent" } }
  text
}

pub fn note_answer(
  edit ledger: Ledger,
  inventory: Inventory,
  service: Service,
  answer: Answer,
) -> Text {
  // No answer or promise closes a renewal.
  claim ledger.has_history_of(old ledger)

  // It changes no other service, and can't make a reminder look more recent than it was.
  claim every key: Text {
    key == key_of(service) or ledger.tracks.get(key) == (old ledger).tracks.get(key)
  }

  claim if sent(ledger, key_of(service)) is some(now) {
    sent(old ledger, key_of(service)) is some(was)
      and now.sent_on == was.sent_on
      and now.level == was.level
  }

  // An answer is taken just while the service is up for renewal, so one about the last renewal
  // isn't put on the next.
  claim succeeds
    == ((old ledger).track(service) is some(track)
      and time.days_between(answer.on, track.expires) <= min(30, 7 * service.term))

  if ledger.track(service)?.expires is some(expires)
      and time.days_between(answer.on, expires) > escalation.notice_days(service.term) {
    fail Problem { message: "{service.name} isn't up for renewal yet, as it expires on {expires}" }
  }

  ledger.change_chase(inventory, service, (edit chase) => chase.note_answer(answer))
  "{service.name}: answer noted. Reminders go on until there's a later expiry date.\n"
}
