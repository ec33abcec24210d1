// Dates as providers write them.

import time { Date }

// How to read a date such as 3/4/2027. It's never guessed, since a wrong guess could look like a
// renewal.
pub type Order = dmy | mdy

pub table Unreadable | message: Str {
  not_a_date         | "isn't a date"
  ambiguous          | "needs --dates dmy or --dates mdy"
}

const separators = ascii_set(" ,./-")
const hour_digits = ascii_set("0123456789")

const month_names: List<Text> = [
  "january", "february", "march", "april", "may", "june", "july", "august", "september", "october",
  "november", "december",
]

// Reads 2027-03-04, 4 Mar 2027, March 4, 2027 or 4/3/2027. A time of day after it is dropped.
pub fn read(text: Str, order: Order?) -> Date {
  parts = without_time(text).split_in(separators).filter(part => not part.is_empty())
  [first, second, third] = parts else fail Unreadable.not_a_date

  date = if first.size == 4 and first.to_u64() is not none {
    from_parts(first, second, third)
  } else if named_month(first) is not none {
    from_parts(third, first, second)
  } else if named_month(second) is not none {
    from_parts(third, second, first)
  } else {
    day_first = from_parts(third, second, first)
    month_first = from_parts(third, first, second)
    if day_first is none and month_first is none { fail Unreadable.not_a_date }
    chosen = order else fail Unreadable.ambiguous
    match chosen {
      :dmy => day_first
      :mdy => month_first
    }
  }

  date else fail Unreadable.not_a_date
}

// A time starts with the hour before its first colon, and follows a space or a T.
fn without_time(text: Str) -> Str {
  (before, some(_)) = text.cut(':') else return text
  before.trim_end_chars(hour_digits).trim_suffix("T")
}

fn from_parts(year: Str, month: Str, day: Str) -> Date? {
  if year.size != 4 { return none }
  Date.of(try year.to_int(), try (named_month(month) else month.to_int()), try day.to_int())
}

fn named_month(word: Str) -> Int? {
  if word.size < 3 { return none }
  (try month_names.find_where(name => name.starts_with(word.lower_ascii()))) + 1
}
