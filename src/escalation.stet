// When a reminder is due, and how urgent it is.

import json { Json }
import ./inventory { Months }

// From the mildest to the most urgent.
pub table Level | rank: Int | label: Str {
  notice        | 1         | "Notice"
  reminder      | 2         | "Reminder"
  urgent        | 3         | "Urgent"
  last_call     | 4         | "Last call"
  expired       | 5         | "Expired"
}

pub Level is Json

// The last reminder that the payer was sent about this expiry date.
pub data Previous { level: Level, days_ago: Int, is_answered: Bool }

pub const patience_days = 7

// A service still works on its expiry date, when it has 0 days left.
fn calendar_level(days_left: Int) -> Level {
  if days_left < 0 { return :expired }
  if days_left <= 2 { return :last_call }
  if days_left <= 7 { return :urgent }
  if days_left <= 14 { :reminder } else { :notice }
}

// Silence stops at :urgent, since the levels above it say that time has all but run out.
table after_silence(level: Level) -> Level {
  :notice => :reminder
  else    => :urgent
}

// A short term gets less notice, or a monthly plan would be due again as soon as it was renewed.
pub fn notice_days(term: Months) -> Int {
  if term <= 4 { 7 * term } else { 30 }
}

// Returns the one reminder to draft today, if any. Those that a long gap skipped are never drafted.
pub fn level_due(days_left: Int, term: Months, previous: Previous?) -> Level? {
  // The first reminder is due 30 days ahead, or a week for each month of a short term.
  claim if previous is none { (result is not none) == (days_left <= min(30, 7 * term)) }
  claim if result is not none { days_left <= min(30, 7 * term) }

  // A reminder is never milder than the date calls for, and never overstates how late it is.
  claim if result is some(level) {
    (level == :expired) == (days_left < 0)
      and (level == :last_call) == (0 <= days_left <= 2)
      and (days_left > 7 or level.rank >= Level.urgent.rank)
      and (days_left > 14 or level.rank >= Level.reminder.rank)
  }

  // Only a week of silence makes it more urgent than the date calls for.
  claim if result is some(level)
      and (previous is not some(last) or last.is_answered or last.days_ago < 7) {
    (days_left <= 7 or level.rank < Level.urgent.rank) and (days_left <= 14 or level == :notice)
  }

  // Whatever was answered, the calendar brings each level that the payer hasn't had yet.
  claim if previous is some(last) and days_left <= min(30, 7 * term) and result is none {
    (days_left > 14 or last.level.rank >= Level.reminder.rank)
      and (days_left > 7 or last.level.rank >= Level.urgent.rank)
  }

  // A week of silence brings another reminder, which is a step up unless it was already urgent.
  claim if previous is some(last)
      and not last.is_answered
      and last.days_ago >= 7
      and days_left <= min(30, 7 * term) {
    result is some(level) and level.rank >= min(last.level.rank + 1, Level.urgent.rank)
  }

  // No answer buys more than a week's quiet in the last week or after it, or stops the last call
  // or the news that the service has expired.
  claim if previous is some(last) and days_left <= 7 and result is none {
    last.days_ago < 7
      and (days_left > 2 or last.level.rank >= Level.last_call.rank)
      and (days_left >= 0 or last.level == :expired)
  }

  // Nobody is reminded twice in a week, unless it has become more urgent.
  claim if previous is some(last) and last.days_ago < 7 and result is some(level) {
    level.rank > last.level.rank
  }

  if days_left > notice_days(term) { return none }

  by_date = calendar_level(days_left)
  last = previous else return by_date
  if last.days_ago < patience_days {
    return if by_date.rank > last.level.rank { by_date } else { none }
  }

  if last.is_answered {
    is_pressing = by_date.rank > last.level.rank or by_date.rank >= Level.urgent.rank
    return if is_pressing { by_date } else { none }
  }

  raised = after_silence(last.level)
  if raised.rank > by_date.rank { raised } else { by_date }
}
