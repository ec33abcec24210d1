// How many terms a renewal is billed for. That depends on the time that it adds, and on what the
// service's earlier renewals have paid for.

import time { Date }
import ./inventory { Months }
import ./track { Plan, Renewal, Track }

// The calendar repeats every 400 years, which gives the length of an average month.
const months_in_cycle = 4800
const days_in_cycle = 146_097

// Months differ in length, so terms that are this many days short still count as whole.
const slack_days = 7

const last_day = Date { year: 9999, month: 12, day: 31 }

// For a renewal that would take the track to the date `to`, on the plan that's listed now.
pub fn terms_to_bill(track: Track, listed: Plan, to: Date) -> Int {
  replay(track, listed).terms(track.expires, to, listed.months)
}

// Each renewal goes by the plan that it was entered on. Those that were saved without one go by the
// first that was saved, or by `listed` until there is one.
fn replay(track: Track, listed: Plan) -> Cover {
  assumed = track.renewals.first_where(renewal => renewal.plan is not none)?.plan else listed
  var cover = Cover(track.renewals.first()?.from else track.expires)
  for renewal in track.renewals {
    cover = match renewal.plan {
      some(plan) => cover.after_renewal(renewal, plan)
      none => cover.after_old_renewal(renewal, assumed)
    }
  }

  cover
}

fn Cover.after_renewal(self, renewal: Renewal, plan: Plan) -> Cover {
  if renewal.is_free() { return @up_to(renewal.to) }
  @after(renewal.from, renewal.to, plan.months, renewal.cost() > 0)
}

// The versions that saved no plan didn't save `--paid 0` either. It shows where a term of hers has
// no bill. A client's term never has one, so that says nothing.
fn Cover.after_old_renewal(self, renewal: Renewal, plan: Plan) -> Cover {
  is_unbilled = plan.is_mine and renewal.bill is none
  was_free = is_unbilled and @terms(renewal.from, renewal.to, plan.months) > 0
  if was_free { @up_to(renewal.to) } else { @after_renewal(renewal, plan) }
}

// How far a service's renewals account for its time. `paid_until` is before the expiry date after a
// grace period, and after it if a part of a term was billed as a whole one.
pub type Cover { paid_until: Date, latest: Latest }

type Latest =
  | ended(on: Date)                 // nothing but grace has come since
  | part(from: Date, term: Months)  // this term was billed, and the rest of it is still to come

fn Cover.new(expires: Date) -> Cover { Cover { paid_until: expires, latest: :ended(expires) } }

// A renewal's whole terms include any grace period that came just before it.
fn Cover.start(self, from: Date) -> Date {
  if @latest is :ended(on) { min(on, from) } else { from }
}

fn Cover.terms(self, from: Date, to: Date, term: Months) -> Int {
  terms_due(@paid_until, @start(from), to, term)
}

// A whole term or a free renewal has just ended on this date.
spec fn Cover.is_settled(self, on: Date) -> Bool { @latest == :ended(on) and @paid_until >= on }

// After a renewal that accounts for the time up to its own date, and for no more.
fn Cover.up_to(self, to: Date) -> Cover {
  claim result.is_settled(to) and result.paid_until == max(@paid_until, to)

  Cover { paid_until: max(@paid_until, to), latest: :ended(to) }
}

// What a renewal that wasn't made free has added.
type Addition =
  | whole_terms(terms: Int)
  | start_of_term(terms: Int)  // not a whole one, but enough to be billed
  | rest_of_term               // the end of one that was billed that way
  | paid_extension             // too little to bill, but she gave it a cost
  | grace                      // too little to bill, so it counts towards the next renewal

fn Cover.addition(self, from: Date, to: Date, term: Months, has_cost: Bool) -> Addition {
  terms = @terms(from, to, term)
  if terms > 0 {
    if whole_terms(@start(from), to, term) > 0 {
      :whole_terms(terms)
    } else {
      :start_of_term(terms)
    }
  } else if has_cost {
    :paid_extension
  } else if @latest is :part(began, its_term) and whole_terms(began, to, its_term) > 0 {
    :rest_of_term
  } else {
    :grace
  }
}

// After a renewal that wasn't made free. If it has terms or a cost, it accounts for all the time up
// to its own date, so days that are left over are never carried on to a later bill. If it has
// neither, it pays for nothing.
fn Cover.after(self, from: Date, to: Date, term: Months, has_cost: Bool) -> Cover {
  claim if has_cost or @terms(from, to, term) > 0 {
    result.paid_until >= to
  } else {
    result.paid_until <= @paid_until
  }

  // A whole term may be a week short.
  claim if spans_months(time.days_between(from, to) + 7, term) { result.is_settled(to) }

  match @addition(from, to, term, has_cost) {
    :whole_terms(terms) => {
      // Whole terms move what was paid ahead along with them. They never add to it, even if they're
      // a few days short.
      moved = @paid_until.plus_days(time.days_between(@start(from), to)) else last_day
      Cover { paid_until: max(to, min(@paid_plus(terms * term), moved)), latest: :ended(to) }
    }
    :start_of_term(terms) => {
      Cover { paid_until: max(to, @paid_plus(terms * term)), latest: :part(@paid_until, term) }
    }
    :rest_of_term => Cover(min(@paid_until, to))
    :paid_extension => @up_to(to)
    :grace => self
  }
}

fn Cover.paid_plus(self, months: Int) -> Date { @paid_until.plus_months(months) else last_day }

// Under half a term of grace then costs nothing. The next renewal has the same terms as without it,
// and leaves the same cover for all the later ones.
pub proof fn grace_changes_no_bill(
  cover: Cover,
  from: Date,
  graced: Date,
  term: Months,
  to: Date,
  next_term: Months,
  has_cost: Bool,
) {
  require cover.is_settled(from) and from < graced < to
  require not spans_months(2 * time.days_between(from, graced), term)
  claim cover.terms(from, graced, term) == 0 and cover.after(from, graced, term, false) == cover
  claim cover.terms(graced, to, next_term) == cover.terms(from, to, next_term)
  claim cover.after(graced, to, next_term, has_cost) == cover.after(from, to, next_term, has_cost)
}

// How many terms were bought, if the expiry moved from one date to a later one. Under half a term
// is none: that's a grace period or a change of time zone, and the real renewal is still to come
// or was charged already.
fn terms_bought(from: Date, to: Date, term: Months) -> Int {
  spec added = time.days_between(from, to)

  // No client pays for time that wasn't added.
  claim result >= 0
  claim if result >= 1 { 2 * added > 30 * term }
  claim if result >= 2 { added + 7 >= 30 * term * result }

  // The freelancer isn't left with the cost of half a first term, or of any whole one.
  claim if 2 * added >= 31 * term { result >= 1 }
  claim added < 31 * term * (result + 1)

  half_months = months_in(2 * time.days_between(from, to))
  if half_months < term { 0 } else { max(whole_terms(from, to, term), 1) }
}

fn whole_terms(from: Date, to: Date, term: Months) -> Int {
  months_in(time.days_between(from, to) + slack_days) / term
}

// How many terms a renewal is billed for, if the earlier ones account for the time up to
// `paid_until`. That is before `from` after a grace period, and after it if a part of a term was
// billed as a whole one.
fn terms_due(paid_until: Date, from: Date, to: Date, term: Months) -> Int {
  spec added = time.days_between(from, to)
  spec unpaid = time.days_between(paid_until, to)

  // A client pays for whole terms that were just added, or else for time that no bill has covered.
  claim result >= 0
  claim result == 0 or added + 7 >= 30 * term * result or 2 * unpaid > 30 * term
  claim if result >= 2 { max(added, unpaid) + 7 >= 30 * term * result }

  // The freelancer isn't left with the cost of half a term, or of any whole one.
  claim if 2 * unpaid >= 31 * term { result >= 1 }
  claim max(added, unpaid) < 31 * term * (result + 1)

  max(terms_bought(paid_until, to, term), whole_terms(from, to, term))
}

fn months_in(days: Int) -> Int { days * months_in_cycle / days_in_cycle }

// This has its own figures, so that a slip in the constants can't change the claims too.
spec fn spans_months(days: Int, months: Int) -> Bool { 4800 * days >= 146_097 * months }
