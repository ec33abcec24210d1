// The reminders and answers about one expiry date. Nothing here can change that date.

part proofs/chase

import json { Json }
import time { Date }
import ./escalation { Level, Previous }

// `promised` is the date by which the payer said that it would be renewed.
pub data Answer { on: Date, promised: Date? = none }

// A reminder that doesn't count until the freelancer says that she has sent it. `draft` sets both
// dates to its own day, but a ledger in which they differ opens too, and then each one counts.
pub data Drafted { level: Level, drafted_on: Date, sendable_from: Date, is_answered: Bool = false }
pub Drafted is Json { sendable_from as "on" }

pub fn Drafted.new(level: Level, today: Date) -> Drafted {
  Drafted { level, drafted_on: today, sendable_from: today }
}

// `sent_on` is the day on which she said that she had sent it.
pub data Sent { level: Level, drafted_on: Date, sent_on: Date, is_answered: Bool = false }
pub Sent is Json { sent_on as "on" }

pub data Chase {
  payer: Text,               // the key of the payer's name
  drafted: Drafted? = none,  // from the latest `draft`
  sent: Sent? = none,        // the latest
  answer: Answer? = none,    // the latest, which may be to an earlier reminder
}

pub Chase is Json {
  version = 2

  // The order of a draft and an answer wasn't saved, so only a later date shows it.
  fn upgrade(take old: ChaseV1) -> Chase {
    drafted = old.drafted.map(draft => {
      is_answered = old.answer is some(answer) and answer.on > draft.on
      Drafted { ..Drafted(draft.level, draft.on), is_answered }
    })

    sent = old.sent.map(was => {
      Sent { level: was.level, drafted_on: was.on, sent_on: was.on, is_answered: was.is_answered }
    })

    Chase { payer: old.payer, drafted, sent, answer: old.answer }
  }
}

// As they were saved when a sent reminder didn't keep the date of its draft.
data ReminderV1 { level: Level, on: Date, is_answered: Bool = false }

data ChaseV1 {
  payer: Text,
  drafted: ReminderV1? = none,
  sent: ReminderV1? = none,
  answer: Answer? = none,
}

pub ChaseV1 is Json

pub fn Answer.is_broken(self, today: Date) -> Bool { @promised is some(date) and date < today }

// A reminder dated in the future, by --today or a wrong clock, mustn't silence real ones, or be
// quoted in them.
pub fn Chase.as_of(self, today: Date) -> Chase {
  if @sent is some(sent) and sent.sent_on > today { Chase { ..self, sent: none } } else { self }
}

pub fn Chase.previous(self, today: Date) -> Previous? {
  claim (result is not none) == (@sent is some(sent) and sent.sent_on <= today)
  claim if result is some(last) and @sent is some(sent) {
    last.level == sent.level and last.days_ago == time.days_between(sent.sent_on, today)
  }

  // An answer counts until the day that it promised has passed.
  claim if result is some(last) and @sent is some(sent) {
    last.is_answered
      == (sent.is_answered and (@answer?.promised is not some(date) or today <= date))
  }

  sent = try @as_of(today).sent
  is_broken = @answer is some(answer) and answer.is_broken(today)
  Previous {
    level: sent.level,
    days_ago: time.days_between(sent.sent_on, today),
    is_answered: sent.is_answered and not is_broken,
  }
}

// Returns false if no draft was waiting. One that was made for a later day was only a look ahead.
pub fn Chase.mark_sent(edit self, today: Date) -> Bool {
  if @drafted is not some(draft) or draft.sendable_from > today { return false }
  @sent = Sent {
    level: draft.level,
    drafted_on: draft.drafted_on,
    sent_on: today,
    is_answered: draft.is_answered,
  }

  @drafted = none
  true
}

// The payer may answer a mail before she says that it was sent, but not before it was drafted.
pub fn Chase.note_answer(edit self, answer: Answer) {
  claim @answer == answer
  claim @drafted == (old @drafted).map(was => {
    if answer.on < was.drafted_on { was } else { Drafted { ..was, is_answered: true } }
  })

  claim @sent == (old @sent).map(was => {
    if answer.on < was.drafted_on { was } else { Sent { ..was, is_answered: true } }
  })

  @answer = answer
  if edit @drafted is some(draft) and answer.on >= draft.drafted_on { draft.is_answered = true }
  if edit @sent is some(sent) and answer.on >= sent.drafted_on { sent.is_answered = true }
}

// A few words on where things stand, for the freelancer.
pub fn Chase.summary(self, today: Date) -> Text {
  var parts = List<Text>()
  if @as_of(today).sent is some(sent) {
    reply = if sent.is_answered { "answered" } else { "unanswered" }
    parts.push("{sent.level.label.lower_ascii()} on {sent.sent_on}, {reply}")
  }

  if @answer is some(answer) and answer.promised is some(date) {
    parts.push(
      if answer.is_broken(today) { "promise of {date} missed" } else { "promised by {date}" }
    )
  }

  parts.join(", ")
}
