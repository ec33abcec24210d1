// How far a service's renewals account for its time, which decides what the next one is billed.

import time { Date }
import ./bill { terms_due, whole_terms }
import ./inventory { Months }

const last_day = Date { year: 9999, month: 12, day: 31 }

// `paid_until` is before the expiry date after a grace period, and after it if a part of a term was
// billed as a whole one.
pub type Cover { paid_until: Date, latest: Latest }

type Latest =
  | ended(on: Date)                 // nothing but grace has come since
  | part(from: Date, term: Months)  // this term was billed, and the rest of it is still to come

pub fn Cover.new(expires: Date) -> Cover { Cover { paid_until: expires, latest: :ended(expires) } }

// A renewal's whole terms include any grace period that came just before it.
fn Cover.start(self, from: Date) -> Date {
  if @latest is :ended(on) { min(on, from) } else { from }
}

pub fn Cover.terms(self, from: Date, to: Date, term: Months) -> Int {
  terms_due(@paid_until, @start(from), to, term)
}

// A whole term or a free renewal has just ended on this date.
pub spec fn Cover.is_settled(self, on: Date) -> Bool { @latest == :ended(on) and @paid_until >= on }

// After a renewal that accounts for the time up to its own date, and for no more.
pub fn Cover.up_to(self, to: Date) -> Cover {
  claim result.is_settled(to) and result.paid_until == max(@paid_until, to)

  Cover { paid_until: max(@paid_until, to), latest: :ended(to) }
}

// After a renewal that wasn't made free. What is left over after its terms, such as a free month,
// is never carried on to a later bill.
pub fn Cover.after(self, from: Date, to: Date, term: Months, has_cost: Bool) -> Cover {
  // A whole term may be a week short of its average length, which is 30.436875 days a month.
  claim if 1600 * (time.days_between(from, to) + 7) >= 48_699 * term { result.is_settled(to) }

  terms = @terms(from, to, term)
  if terms == 0 {
    if has_cost { return @up_to(to) }
    is_now_whole = @latest is :part(began, its_term) and whole_terms(began, to, its_term) > 0
    return if is_now_whole { Cover(min(@paid_until, to)) } else { self }
  }

  billed_until = @paid_until.plus_months(terms * term) else last_day
  if whole_terms(@start(from), to, term) == 0 {
    return Cover { paid_until: max(to, billed_until), latest: :part(@paid_until, term) }
  }

  // Whole terms move what was paid ahead along with them. They never add to it, even if they're a
  // few days short.
  moved = @paid_until.plus_days(time.days_between(@start(from), to)) else last_day
  Cover { paid_until: max(to, min(billed_until, moved)), latest: :ended(to) }
}

// Under half a term of grace then costs nothing. The next renewal has the same terms as without it,
// and leaves the same cover for all the later ones.
pub proof fn grace_changes_no_bill(
  cover: Cover,
  from: Date,
  graced: Date,
  term: Months,
  to: Date,
  next_term: Months,
  has_cost: Bool,
) {
  require cover.is_settled(from) and from < graced < to
  require 3200 * time.days_between(from, graced) < 48_699 * term
  claim cover.terms(from, graced, term) == 0 and cover.after(from, graced, term, false) == cover
  claim cover.terms(graced, to, next_term) == cover.terms(from, to, next_term)
  claim cover.after(graced, to, next_term, has_cost) == cover.after(from, to, next_term, has_cost)
}
