// No command calls this. It makes several calls in a row, so that its claim can be about them all.

part of chase

import ../inventory { Months }

// For a week after she says that a reminder was sent, only the calendar can bring another.
pub fn silence_takes_a_week(
  chase: Chase,
  sent_on: Date,
  today: Date,
  days_left: Int,
  term: Months,
) -> ProofOnly<Bool> {
  claim result

  var told = copy chase
  if not told.mark_sent(sent_on) or time.days_between(sent_on, today) >= 7 {
    return proof_only(true)
  }

  level = escalation.level_due(days_left, term, told.previous(today))
  proof_only(level is none or level == escalation.level_due(days_left, term, none))
}
