fn terms_after_january(to: Str, term: Months) -> Int {
  from = Date.of(2027, 1, 31) else panic("that's a date")
  terms_bought(from, Date.parse(to) else panic("not a date"), term)
}

test "each whole term is paid for" {
  expect terms_after_january("2027-02-28", 1) == 1
  expect terms_after_january("2027-04-30", 1) == 3
  expect terms_after_january("2028-01-30", 12) == 1
  expect terms_after_january("2029-01-31", 12) == 2
}

test "a part of a term is paid for only if it's the first, and at least half" {
  expect terms_after_january("2027-02-01", 1) == 0
  expect terms_after_january("2027-03-02", 12) == 0
  expect terms_after_january("2027-12-31", 12) == 1
  expect terms_after_january("2028-09-30", 12) == 1
}

test "half a term is counted in days, and isn't rounded up to a month" {
  expect terms_after_january("2027-02-16", 2) == 0
  expect terms_after_january("2027-08-01", 12) == 0  // 182 days
  expect terms_after_january("2027-08-02", 12) == 1
}

test "a further term may be a week short, and no more" {
  expect terms_after_january("2027-03-18", 1) == 1  // 46 days
  expect terms_after_january("2029-01-24", 12) == 2
  expect terms_after_january("2029-01-23", 12) == 1
}

type Day = Int where 1 <= it <= 364

test "a year that arrives in two parts is paid for once" (from: Date, first_part: Day) {
  middle = from.plus_days(first_part) else return
  to = from.plus_days(365) else return
  expect terms_bought(from, middle, 12) + terms_bought(middle, to, 12) == 1
}

type Few = Int where 1 <= it <= 120

test "whole terms are counted exactly from any date" (from: Date, term: Few, terms: Few) {
  to = from.plus_months(term * terms) else return
  expect terms_bought(from, to, term) == terms
}
