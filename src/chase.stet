// The reminders and answers about one expiry date. Nothing here can change that date.

part proofs/chase

import json { Json }
import time { Date }
import ./escalation { Level, Previous }

// `promised` is the date by which the payer said that it would be renewed.
pub data Answer { on: Date, promised: Date? = none }
pub data Reminder { level: Level, drafted_on: Date, on: Date, is_answered: Bool = false }

pub fn Reminder.new(level: Level, today: Date) -> Reminder {
  Reminder { level, drafted_on: today, on: today }
}

pub data Chase {
  payer: Text,                // the key of the payer's name
  drafted: Reminder? = none,  // doesn't count until the freelancer says that she has sent it
  sent: Reminder? = none,     // the latest, dated by the day on which she said so
  answer: Answer? = none,     // the latest, which may be to an earlier reminder
}

pub Chase is Json {
  version = 2

  // The order of a draft and an answer wasn't saved, so only a later date shows it.
  fn upgrade(take old: ChaseV1) -> Chase {
    drafted = old.drafted.map(draft => {
      Reminder {
        ..draft.upgraded(),
        is_answered: old.answer is some(answer) and answer.on > draft.on,
      }
    })

    Chase { payer: old.payer, drafted, sent: old.sent?.upgraded(), answer: old.answer }
  }
}

// As they were saved when a sent reminder didn't keep the date of its draft.
data ReminderV1 { level: Level, on: Date, is_answered: Bool = false }

data ChaseV1 {
  payer: Text,
  drafted: ReminderV1? = none,
  sent: ReminderV1? = none,
  answer: Answer? = none,
}

pub ChaseV1 is Json

fn ReminderV1.upgraded(self) -> Reminder {
  Reminder { level: @level, drafted_on: @on, on: @on, is_answered: @is_answered }
}

pub fn Answer.is_broken(self, today: Date) -> Bool { @promised is some(date) and date < today }

// A reminder dated in the future, by --today or a wrong clock, mustn't silence real ones, or be
// quoted in them.
pub fn Chase.as_of(self, today: Date) -> Chase {
  if @sent is some(sent) and sent.on > today { Chase { ..self, sent: none } } else { self }
}

pub fn Chase.previous(self, today: Date) -> Previous? {
  claim (result is not none) == (@sent is some(sent) and sent.on <= today)
  claim if result is some(last) and @sent is some(sent) {
    last.level == sent.level and last.days_ago == time.days_between(sent.on, today)
  }

  // An answer counts until the day that it promised has passed.
  claim if result is some(last) and @sent is some(sent) {
    last.is_answered
      == (sent.is_answered and (@answer?.promised is not some(date) or today <= date))
  }

  sent = try @as_of(today).sent
  is_broken = @answer is some(answer) and answer.is_broken(today)
  Previous {
    level: sent.level,
    days_ago: time.days_between(sent.on, today),
    is_answered: sent.is_answered and not is_broken,
  }
}

// Returns false if no draft was waiting. One that was made for a later day was only a look ahead.
pub fn Chase.mark_sent(edit self, today: Date) -> Bool {
  if @drafted is not some(draft) or draft.on > today { return false }
  @sent = Reminder { ..draft, on: today }
  @drafted = none
  true
}

spec fn is_covered(now: Reminder?, before: Reminder?, answer: Answer) -> Bool {
  was = before else return now is none
  now == if answer.on < was.drafted_on { was } else { Reminder { ..was, is_answered: true } }
}

// The payer may answer a mail before she says that it was sent, but not before it was drafted.
pub fn Chase.note_answer(edit self, answer: Answer) {
  claim @answer == answer
  claim is_covered(@drafted, old @drafted, answer) and is_covered(@sent, old @sent, answer)

  @answer = answer
  if edit @drafted is some(draft) and answer.on >= draft.drafted_on { draft.is_answered = true }
  if edit @sent is some(sent) and answer.on >= sent.drafted_on { sent.is_answered = true }
}

// A few words on where things stand, for the freelancer.
pub fn Chase.summary(self, today: Date) -> Text {
  var parts = List<Text>()
  if @as_of(today).sent is some(sent) {
    reply = if sent.is_answered { "answered" } else { "unanswered" }
    parts.push("{sent.level.label.lower_ascii()} on {sent.on}, {reply}")
  }

  if @answer is some(answer) and answer.promised is some(date) {
    parts.push(
      if answer.is_broken(today) { "promise of {date} missed" } else { "promised by {date}" }
    )
  }

  parts.join(", ")
}
