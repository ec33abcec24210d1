// Checks every day from 40 days before expiry until 10 days after it, and sends what's due.
fn daily_reminders(term: Months, is_answered: Bool) -> List<(Int, Level)> {
  var sent = List<(Int, Level)>()
  for days_left in reverse -10..41 {
    previous =
      sent.last().map(((day, level)) => Previous { level, days_ago: day - days_left, is_answered })
    if level_due(days_left, term, previous) is some(level) { sent.push((days_left, level)) }
  }

  sent
}

test "a client who never answers is pressed sooner" {
  expect daily_reminders(12, false) == [
    (30, :notice),
    (23, :reminder),
    (16, :urgent),
    (9, :urgent),
    (2, :last_call),
    (-1, :expired),
    (-8, :expired),
  ]
}

test "a client who always answers is still reminded by the calendar" {
  expect daily_reminders(12, true) == [
    (30, :notice),
    (14, :reminder),
    (7, :urgent),
    (2, :last_call),
    (-1, :expired),
    (-8, :expired),
  ]
}

test "a monthly plan is left alone until its last week" {
  expect daily_reminders(1, each(true, false))
    == [(7, :urgent), (2, :last_call), (-1, :expired), (-8, :expired)]
}

test "after a long gap, only the most urgent reminder is due" {
  notice = Previous { level: :notice, days_ago: 29, is_answered: each(true, false) }
  expect level_due(1, 12, notice) == :last_call
  expect level_due(-400, 12, notice) == :expired
  expect level_due(5, 12, none) == :urgent
}
