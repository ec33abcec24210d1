// What the clients pay for some time mustn't depend on how many dates it arrived in.
import ./fixtures { Books, later, one_service }

type Term = Int where 1 <= it <= 36
type Terms = Int where 1 <= it <= 5
type Year = Int where 1990 <= it <= 2110
type Thousandths = Int where 0 <= it <= 1000

fn day_in(year: Year, part: Thousandths) -> Date {
  Date.of(year, 1, 1)?.plus_days(365 * part / 1000) else panic("that's a date")
}

fn months_after(from: Date, months: Int) -> Date {
  from.plus_months(months) else panic("the years are far from the calendar's end")
}

fn between(from: Date, to: Date, part: Thousandths) -> Date {
  later(from, time.days_between(from, to) * part / 1000)
}

// Enters the dates one at a time, for a service that costs a cent a term, and adds up the bills.
fn terms_billed(term: Term, dates: [Date]) -> Int {
  var books = Books(one_service(term), dates[0])
  for expires in dates[1..] { books.record(expires) }
  books.cents_billed()
}

fn in_parts(from: Date, to: Date, cuts: [Thousandths]) -> List<Date> {
  ([0, 1000] + cuts).sorted().map(cut => between(from, to, cut))
}

test "a term is billed once, in whatever parts it arrives" (
  year: Year,
  day: Thousandths,
  term: Term,
  cuts: List<Thousandths>,
) {
  from = day_in(year, day)
  expect terms_billed(term, in_parts(from, months_after(from, term), cuts)) == 1
}

test "two terms are never billed as more, in whatever parts they arrive" (
  year: Year,
  day: Thousandths,
  term: Term,
  cuts: List<Thousandths>,
) {
  from = day_in(year, day)
  expect terms_billed(term, in_parts(from, months_after(from, 2 * term), cuts)) <= 2
}

test "an extension before a renewal doesn't change what the renewal costs" (
  year: Year,
  day: Thousandths,
  term: Term,
  terms: Terms,
  part: Thousandths,
) {
  from = day_in(year, day)
  extended = between(from, months_after(from, term), part)
  expect terms_billed(term, [from, extended, months_after(from, terms * term)]) == terms
}
