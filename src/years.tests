// Runs years of renewals and reminders on one small inventory, beside a model of its own.
//
// histories.tests tries far more commands and inventories. This adds three things to it:
// - Its steps are generated values, so a failure shrinks to a few steps, and not to a seed.
// - It calls the rules without a simulated machine, so it tries many more histories.
// - Its model shares no rule with model.tests, so a slip there can't hide one in the program.
import json
import time { Date }
import ./chargebacks
import ./chase { Answer }
import ./debt_report
import ./drafts
import ./evidence { Evidence }
import ./follow_up
import ./inventory { Inventory }
import ./ledger { Ledger }
import ./model { cents_text }

// Ann has two sites on the shared host and pays for two services. Bob has one site there.
const clients_csv = "client,email\nAnn,ann@a.example\nBob,bob@b.example\n"
const sites_csv = "site,client,needs\na1,Ann,host;domain\na2,Ann,plugin\nb,Bob,host\n"
const services_csv = """
  service,kind,provider,paid_by,price,months,needs
  host,hosting,P,me,100.01,12,
  domain,domain,P,Ann,10,12,
  plugin,license,P,Ann,20,12,host
  """

fn small_inventory() -> Inventory { inventory.parse(clients_csv, services_csv, sites_csv) }

type Which = Int where 0 <= it <= 2
type Days = Int where 1 <= it <= 20
type Years = Int where -1 <= it <= 2

type Step =
  | wait(Days)
  | wait_most_of_a_year
  | export(Which, Years)
  | draft(is_sent: Bool)
  | answer(Which, promised_in: Days?)
  | charge_ann

// Dates are day numbers, and levels are 1 to 5. Level 0 means that nothing was sent.
data Modeled {
  expires: Int,
  level: Int = 0,
  sent_on: Int = 0,
  is_answered: Bool = false,
  promised: Int? = none,
}

fn Modeled.level_due(self, today: Int) -> Int {
  by_date = [30, 14, 7, 2, -1].count(days => @expires - today <= days)
  if today - @sent_on < 7 or @level == 0 {
    return if by_date > @level { by_date } else { 0 }
  }

  is_silent = not @is_answered or (@promised is some(day) and day < today)
  if is_silent { return max(by_date, min(@level + 1, 3)) }
  if by_date > @level or by_date >= 3 { by_date } else { 0 }
}

fn date(day: Int) -> Date {
  Date.of(2027, 1, 1)?.plus_days(day) else panic("no history is thousands of years long")
}

test "any history agrees with the model" (steps: List<Step>) {
  inventory = small_inventory()
  var ledger = Ledger {}, today = 0, ann_owes = 0, bob_owes = 0
  var model: List<Modeled> = [
    Modeled { expires: 25 },
    Modeled { expires: 32 },
    Modeled { expires: 12 },
  ]
  for service, known in model {
    _ = evidence.enter(
      edit ledger,
      inventory,
      [Evidence { service, expires: date(known.expires) }],
      date(0),
    )
  }

  for step in steps {
    match step {
      :wait(days) => today += days
      :wait_most_of_a_year => today += 340
      :export(service, years) => {
        expires = model[service].expires + 365 * years
        _ = evidence.enter(
          edit ledger,
          inventory,
          [Evidence { service, expires: date(expires) }],
          date(today),
        )
        is_renewed = years > 0 and (expires - today).abs() <= 4000
        if is_renewed { model[service] = Modeled { expires } }
        if is_renewed and service == 0 {
          bob_owes += 10001 * years / 2
          ann_owes += 10001 * years - 10001 * years / 2
        }
      }
      :draft(is_sent) => {
        planned = drafts.plan(inventory, ledger, date(today))
        follow_up.keep_drafts(edit ledger, inventory, planned, date(today))
        if not is_sent or planned.is_empty() { continue }

        _ = follow_up.mark_sent(edit ledger, inventory, [], date(today))
        for edit known in model {
          level = known.level_due(today)
          if level > 0 {
            known = Modeled { ..known, level, sent_on: today, is_answered: false }
          }
        }
      }
      :answer(service, promised_in) => {
        promised = promised_in.map(days => today + days)
        answer = Answer { on: date(today), promised: promised.map(day => date(day)) }
        listed = inventory.services[service]
        if model[service].expires - today > 30 {
          expect follow_up.note_answer(edit ledger, inventory, listed, answer) fails _
          continue
        }

        _ = follow_up.note_answer(edit ledger, inventory, listed, answer)
        model[service] = Modeled { ..model[service], is_answered: true, promised }
      }
      :charge_ann => if ann_owes > 0 {
        _ = chargebacks.charge_client(edit ledger, "Ann", none, date(today))
        ann_owes = 0
      }
    }

    ledger = json.decode_saved<Ledger>(json.encode(ledger))
    expect_reminders(inventory, ledger, model, today)
    expect_owed(ledger, "Ann", ann_owes)
    expect_owed(ledger, "Bob", bob_owes)
  }
}

fn expect_reminders(inventory: Inventory, ledger: Ledger, model: [Modeled], today: Int) {
  planned = drafts.plan(inventory, ledger, date(today))
  expect Set.of(planned.map(draft => draft.to)).size == planned.size

  for at, service in inventory.services {
    expect ledger.track(service)?.expires == date(model[at].expires)

    var levels = List<Int>()
    for draft in planned {
      for item in draft.items.filter(item => item.service == service) {
        expect draft.to == service.payer
        expect draft.to == :me or item.sites.all(site => site.name != "b")
        levels.push(item.level.rank)
      }
    }

    expect levels == [model[at].level_due(today)].filter(level => level > 0)
  }
}

fn expect_owed(ledger: Ledger, client: Str, cents: Int) {
  report = debt_report.owed(ledger)
  if cents == 0 {
    expect not report.contains(client)
  } else {
    expect report.contains("{client}: {cents_text(cents)}\n")
  }
}
