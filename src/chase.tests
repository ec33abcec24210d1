type Day = Int where 0 <= it <= 3
type Command = draft(Day) | sent(Day) | answered(Day)

fn date(day: Day) -> Date { Date.from_day_number(day) }

// Goes by the list of commands alone. Returns none if no draft was sent.
fn is_last_reminder_answered(commands: [Command]) -> Bool? {
  for at, command in reverse commands {
    :draft(drafted) = command else continue
    later = commands[at + 1..]
    until_replaced = later[..later.find_where(next => next is :draft(_)) else later.size]
    if until_replaced.any(next => next is :sent(day) and day >= drafted) {
      return later.any(next => next is :answered(day) and day >= drafted)
    }
  }

  none
}

test "an answer covers a reminder just if it's noted after its draft, and isn't dated before it" (
  commands: List<Command>,
) {
  var chase = Chase { payer: "ann" }
  for at, command in commands {
    match command {
      :draft(day) => chase.drafted = Drafted(:notice, date(day))
      :sent(day) => _ = chase.mark_sent(date(day))
      :answered(day) => chase.note_answer(Answer { on: date(day) })
    }

    expect chase.sent?.is_answered == is_last_reminder_answered(commands[..at + 1])
  }
}
