test "a date that can only mean one thing needs no order" {
  written = each(
    "2027-03-04",
    "2027/3/4",
    "2027-03-04T23:59:59Z",
    "2027-03-04 00:00:00 UTC",
    "4 Mar 2027",
    "04-MAR-2027",
    "March 4, 2027",
    "Mar 04 2027 9:30 PM",
  )
  expect "{read(written, none)}" == "2027-03-04"
}

test "a four-letter month isn't taken for a year" {
  expect "{read("June 4, 2027", none)}" == "2027-06-04"
}

test "a T in a month's name doesn't start a time" {
  expect "{read("4 OCT 2027 10:00", none)}" == "2027-10-04"
}

test "the order of day and month is never guessed" {
  expect read(each("3/4/2027", "13/4/2027"), none) fails Unreadable.ambiguous
  expect "{read("3/4/2027", :dmy)}" == "2027-04-03"
  expect "{read("3.4.2027", :mdy)}" == "2027-03-04"
  expect read("13/4/2027", :mdy) fails Unreadable.not_a_date
}

test "what isn't a date is refused" {
  written = each("", "never", "2027-02-29", "3/4/27", "2027-03", "10:00", "é:é", "a b c")
  expect read(written, :dmy) fails Unreadable.not_a_date
}

test "a date reads back" (date: Date) {
  expect read("{date}", none) == date
  expect read("{date.day}/{date.month}/{date.year.zero_pad(4)}", :dmy) == date
  expect read("{date.month}/{date.day}/{date.year.zero_pad(4)}", :mdy) == date
}
