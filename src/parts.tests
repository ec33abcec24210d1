// What's billed for some time mustn't depend on how the time before it arrived.
import time { Date }
import ./fixtures { Books, later, one_service }

type Term = Int where 1 <= it <= 24
type Few = Int where 1 <= it <= 3
type Many = Int where 1 <= it <= 40
type Percent = Int where 0 <= it <= 100
type DaysShort = Int where 0 <= it <= 6
type Start = Int where 20_000 <= it <= 21_500  // a day number

// Lengths are parts of the term that's listed at the time.
type Step =
  | whole(Few, DaysShort)
  | part(Percent)
  | paid(Percent)
  | free(Percent, is_by_cost: Bool)
  | edit_files(Term, is_mine: Bool)

fn Books.days_in(self, terms: Int) -> Int { terms * @inventory.services[0].term * 487 / 16 }
fn Books.part_end(self, part: Percent) -> Date { later(@expires, 1 + @days_in(1) * part / 100) }

fn Books.take_step(edit self, step: Step) {
  match step {
    :whole(terms, short) => @record(later(@expires, @days_in(terms) - short))
    :part(part) => @record(@part_end(part))
    :paid(part) => @record(@part_end(part), 0.01)
    :free(part, false) => @record(@part_end(part), 0)
    :free(part, true) => {
      @record(@part_end(part))
      @correct_latest(0)
    }
    :edit_files(term, is_mine) => @inventory = one_service(term, is_mine)
  }
}

// The service costs a cent a term.
fn books_after(start: Start, steps: [Step]) -> Books {
  var books = Books(one_service(1, true), Date.from_day_number(start))
  for step in steps { books.take_step(step) }
  books
}

// A step that leaves no term open.
type Settling = whole(Few, DaysShort) | free(Percent, is_by_cost: Bool)

fn Settling.step(self) -> Step {
  match self {
    :whole(terms, short) => :whole(terms, short)
    :free(part, is_by_cost) => :free(part, is_by_cost)
  }
}

test "one grace period after a whole term or a free renewal never changes what's billed" (
  start: Start,
  before: List<Step>,
  settling: Settling,
  new_term: Term?,
  grace: Percent,
  part: Percent,
  after: List<Step>,
) {
  var settled = books_after(start, before + [settling.step()])
  if new_term is some(term) { settled.take_step(:edit_files(term, true)) }

  grace_days = 1 + (settled.days_in(1) / 2 - 1) * grace / 100
  part_days = grace_days + 1 + settled.days_in(2) * part / 100
  for days in [settled.days_in(1), settled.days_in(2), part_days] {
    var graced = copy settled, without = copy settled
    graced.record(later(settled.expires, grace_days))
    graced.record(later(settled.expires, days))
    without.record(later(settled.expires, days))
    for step in after {
      graced.take_step(step)
      without.take_step(step)
    }

    expect graced.cents_billed() == without.cents_billed()
  }
}

test "after whole terms and free renewals on any plans, a service is billed like a new one" (
  start: Start,
  before: List<(Settling, Term, Bool)>,
  after: List<Step>,
) {
  var known = books_after(start, [])
  for (settling, term, is_mine) in before {
    known.take_step(settling.step())
    known.take_step(:edit_files(term, is_mine))
  }

  var fresh = Books(known.inventory, known.expires)
  for step in after {
    known.take_step(step)
    fresh.take_step(step)
  }

  expect known.costs()[before.size..] == fresh.costs()
}

// On a shorter plan the rest could be a whole term, and that's always billed.
test "the rest of a term is free, even if she has taken over on a longer plan" (
  start: Start,
  term: Term,
  was_mine: Bool,
  new_term: Term,
  part: Percent,
) {
  var books = books_after(start, [:edit_files(term, was_mine)])
  end = books.expires.plus_months(term) else panic("histories are short")
  books.take_step(:part(52 + part / 5))
  books.take_step(:edit_files(max(term, new_term), true))
  books.record(end)
  expect books.costs()[1] == 0
}

test "a plan that runs for 28 or 30 days is billed once a term, whether or not each is split" (
  start: Start,
  is_28_days: Bool,
  terms: Many,
  split_from: Many,
  cut: Percent,
) {
  days = if is_28_days { 28 } else { 30 }
  var books = books_after(start, [])
  for term in 1..=terms {
    end = later(books.expires, days)
    if term >= split_from { books.record(later(books.expires, days * cut / 100)) }
    books.record(end)
    expect books.cents_billed() == term
  }
}
