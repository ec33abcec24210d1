// What the tests of several modules share.
import time { Date }
import ./corrections
import ./evidence { Evidence }
import ./inventory { Inventory, Months }
import ./ledger { Ledger }
import ./money { Money }

pub fn later(date: Date, days: Int) -> Date {
  date.plus_days(days) else panic("histories are short")
}

pub table Sign | written: Str {
  no_sign      | ""
  dollar       | "$"
  euro         | "€"
  pound        | "£"
}

// One service, which Ann's site needs.
pub fn one_service(term: Months, is_mine: Bool = true, price: Money = 0.01) -> Inventory {
  payer = if is_mine { "me" } else { "Ann" }
  inventory.parse(
    "client,email\nAnn,ann@a.example",
    "service,kind,provider,paid_by,price,months\nweb,hosting,Host,{payer},{price},{term}",
    "site,client,needs\na.example,Ann,web",
  )
}

// Enters dates for `one_service`, and reads back what they cost. `expires` is the latest date
// given.
pub data Books { inventory: Inventory, ledger: Ledger, expires: Date }

pub fn Books.new(take listed: Inventory, expires: Date) -> Books {
  var books = Books { inventory: listed, ledger: Ledger {}, expires }
  books.record(expires)
  books
}

pub fn Books.record(edit self, expires: Date, paid: Money? = none) {
  _ = evidence.enter(edit @ledger, @inventory, [Evidence { service: 0, expires, paid }], expires)
  @expires = expires
}

pub fn Books.correct_latest(edit self, cost: Money) {
  _ = corrections.correct(edit @ledger, @inventory, "web", cost, none)
}

pub fn Books.costs(self) -> List<Money> {
  @ledger.tracks["web"].renewals.map(renewal => renewal.cost())
}

pub fn Books.cents_billed(self) -> Int { @costs().sum(cost => cost.units) }
