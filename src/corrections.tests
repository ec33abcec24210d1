import ./evidence { Evidence }
import ./inventory as inventory_files

type Days = Int where 1 <= it <= 500
type Cents = Int where 0 <= it <= 2

// Renews a yearly service by each number of days, and returns the costs. The first renewal is
// entered with `paid`, and then corrected if there's a `correction`.
fn costs(added: [Days], paid: Cents, correction: Cents?) -> List<Money> {
  inventory = inventory_files.parse(
    "client,email\nAnn,ann@a.example",
    "service,kind,provider,paid_by,price,months\nweb,hosting,Host,me,10,12",
    "site,client,needs\na.example,Ann,web",
  )

  var expires = Date.from_day_number(20_000), ledger = Ledger {}
  _ = evidence.enter(edit ledger, inventory, [Evidence { service: 0, expires }], expires)
  for at, days in added {
    expires = expires.plus_days(days) else panic("no list is that long")
    amount: Money? = if at == 0 { Money.units(paid) } else { none }
    _ = evidence.enter(
      edit ledger,
      inventory,
      [Evidence { service: 0, expires, paid: amount }],
      expires,
    )
    if at == 0 and correction is some(cents) {
      _ = correct(edit ledger, inventory, "web", Money.units(cents), none)
    }
  }

  ledger.tracks["web"].renewals.map(renewal => renewal.cost())
}

test "later renewals are billed as if --paid had given the corrected amount" (
  added: List<Days>,
  wrong: Cents,
  right: Cents,
) {
  expect costs(added, wrong, right) == costs(added, right, none)
}

test "a grace period that's corrected to 0 isn't billed as part of a later renewal" {
  expect costs([120, 120], 1, none) == [0.01, 0.00]
  expect costs([120, 120], 1, 0) == [0.00, 0.00]
  expect costs([120, 183], 1, 0) == [0.00, 10.00]
  expect costs([120, 120], 0, 1) == [0.01, 0.00]
}
