// How far a service's renewals account for its time, which decides what the next one is billed.

import time { Date }
import ./bill { terms_due, whole_terms }
import ./inventory { Months }

const last_day = Date { year: 9999, month: 12, day: 31 }

// `paid_until` is before the expiry date after a grace period, and after it if a part of a term was
// billed as a whole one.
pub type Cover { paid_until: Date, latest: Latest }

type Latest =
  | ended(on: Date)                 // nothing but grace has come since
  | part(from: Date, term: Months)  // this term was billed, and the rest of it is still to come

pub fn Cover.new(expires: Date) -> Cover { Cover { paid_until: expires, latest: :ended(expires) } }

// A renewal's whole terms include any grace period that came just before it.
fn Cover.start(self, from: Date) -> Date {
  if @latest is :ended(on) { on } else { from }
}

pub fn Cover.terms(self, from: Date, to: Date, term: Months) -> Int {
  terms_due(@paid_until, @start(from), to, term)
}

// After a renewal that accounts for the time up to its own date, and for no more.
pub fn Cover.up_to(self, to: Date) -> Cover {
  Cover { paid_until: max(@paid_until, to), latest: :ended(to) }
}

// After a renewal that wasn't made free. What is left over after its terms, such as a free month,
// is never carried on to a later bill.
pub fn Cover.after(self, from: Date, to: Date, term: Months, has_cost: Bool) -> Cover {
  terms = @terms(from, to, term)
  if terms == 0 {
    if has_cost { return @up_to(to) }
    is_now_whole = @latest is :part(began, its_term) and whole_terms(began, to, its_term) > 0
    return if is_now_whole { Cover(min(@paid_until, to)) } else { self }
  }

  billed_until = @paid_until.plus_months(terms * term) else last_day
  if whole_terms(@start(from), to, term) == 0 {
    return Cover { paid_until: max(to, billed_until), latest: :part(@paid_until, term) }
  }

  // Whole terms move what was paid ahead along with them. They never add to it, even if they're a
  // few days short.
  moved = @paid_until.plus_days(time.days_between(@start(from), to)) else last_day
  Cover { paid_until: max(to, min(billed_until, moved)), latest: :ended(to) }
}
