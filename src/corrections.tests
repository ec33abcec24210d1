import ./fixtures { Books, later, one_service }

type Days = Int where 1 <= it <= 500
type Cents = Int where 0 <= it <= 2

// Renews a yearly service by each number of days, and returns the costs. The first renewal is
// entered with `paid`, and then corrected if there's a `correction`.
fn costs(added: [Days], paid: Cents, correction: Cents?) -> List<Money> {
  var books = Books(one_service(12, price: 10.00), Date.from_day_number(20_000))
  for at, days in added {
    amount: Money? = if at == 0 { Money.units(paid) } else { none }
    books.record(later(books.expires, days), amount)
    if at == 0 and correction is some(cents) { books.correct_latest(Money.units(cents)) }
  }

  books.costs()
}

test "later renewals are billed as if --paid had given the corrected amount" (
  added: List<Days>,
  wrong: Cents,
  right: Cents,
) {
  expect costs(added, wrong, right) == costs(added, right, none)
}

test "a grace period that's corrected to 0 isn't billed as part of a later renewal" {
  expect costs([120, 120], 1, none) == [0.01, 0.00]
  expect costs([120, 120], 1, 0) == [0.00, 0.00]
  expect costs([120, 183], 1, 0) == [0.00, 10.00]
  expect costs([120, 120], 0, 1) == [0.01, 0.00]
}
