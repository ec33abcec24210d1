# Notes

## Open questions
None.

## Rules that must always hold
1. Only a later expiry date for that very service closes its renewal. A promise, an old export or a
   repeated one never does.
2. Nothing lapses in silence: reminders keep coming, and get more urgent, until it's renewed.
3. A client gets one message at a time, with only the most urgent reminder for each service, and
   nothing about other clients' sites.
4. What I've charged a client for a renewal, plus what `owed` lists for it, is exactly their share of
   its latest cost. Those shares add up to that cost, to the cent. Nobody is charged twice.
5. What I paid stays on my list until I say that I've charged it back.
6. A lapse shows every site that it would take down, however indirectly, and no others.
7. A crash, a bad file or a second run never damages what the program remembers.
8. `--undo` straight after `charged` leaves every debt and charge exactly as before that `charged`.
9. Silence never raises a reminder until a week after I said that it was sent.
10. While a renewal stands, only `cost` changes its shares. It never changes an expiry date, a
    reminder, another renewal's bill or a charge that I've made.
11. A statement has exactly the lines and the total that `charged CLIENT` would settle at that moment.
12. Printing a statement changes nothing that the program remembers.
13. One grace period after a whole term, or after a renewal that I made free, never changes what's
    billed in all.
14. Prices with different currency signs are never added up, while my own sign stays the same.
15. A line of an export only ever renews the service that it names.
16. A statement's "Needed by" names only the client's own sites.

## Other rules
- Reminders are due 30, 14, 7 and 2 days before expiry and on the day after it, and a week of silence
  counts as unanswered. A message only says that a reminder hasn't been answered from seven days
  after its date.
- A service has one payer, and its cost is only divided when the freelancer paid it. Each client has
  an equal share, however many sites they have.
- Where no amount is given, a renewal costs the export's price, or else the listed one, for each term
  that was added, even after a lapse and restart, or for short terms. The amount is printed when it's
  recorded.
- Half a term is billed at the full price, and the rest of that term is then free. So free extensions
  that add up to half a term are billed too, unless `--paid` or `cost` makes them 0. If whole terms
  come before that rest, it's still free after them.
- The names of services, clients, sites and providers are matched without regard to case, and there
  ß is ss. A service's history goes by its name, so renaming one starts it afresh. What's owed under
  the old name stays on the list.
- In the three CSV files, a column with an unknown heading is refused, and so is text under no
  heading, since either could hide a dependency.
- A line of an export only counts for a service of the provider that was named, and of the kind if
  one was. Other lines, and those services with no line, are reported and left alone. A kind that
  the provider doesn't have is refused.
- An export is refused whole if a tracked service's date can't be read, or if two of its lines
  disagree about one. A time of day and its zone are dropped.
- With `--price-column`, the price of each service that I pay for is checked, even on a line that
  renews nothing, and no other price is read. Two lines for a service agree if their amounts are
  equal, where a blank cell is the listed price.
- A "Renewal Date" or "Next Due Date" column is taken as the expiry date unless another heading has
  "expir" or "until" in it. The program then asks which to use.
- A service still works on its expiry date, and has expired on the day after.
- `sent` records the latest draft, unless that's dated after today. A reminder whose `sent` is dated
  after today doesn't count. Those that an earlier version dated by their draft keep that date.
- When a service's payer changes, its reminders start afresh. If it's changed back before anything
  is drafted or answered for the new payer, they go on where they were.
- An answer replaces any earlier promise, whatever its date. It's refused before the day on which the
  service's first reminder is due.
- A new `draft` is a new reminder, which no answer so far covers. An answer that an earlier version
  saved only covers a waiting draft if it's dated after that draft's day.
- Amounts are all in one currency, so a services.csv with two currency signs is refused. They have a
  point and no commas, and one with three places, such as 1.250, is refused.
- Odd cents go to the clients who came first in clients.csv when the renewal first had a cost.
- A first term counts once at least half of it was added, and further terms only if they're whole,
  to within a week. A month is taken at its average length, so half a year is 183 days.
- Time is counted from the end of what earlier renewals paid for. Days left over from a billed
  renewal are free, and a term that's up to a week short covers no time past its own date. A whole
  term that's added at once, or after a grace period, is always billed.
- A grace period is under half a term, and counts towards the next renewal at that renewal's
  `months`. A price of 0 in services.csv or an export doesn't count as making a renewal free.
- If no client's site depends on a service, its cost is the freelancer's own. It stays so after a
  `cost`, whoever depends on the service by then.
- `cost` also corrects a service that has left services.csv, unless it would need the files to find
  the renewal's clients.
- `cost SERVICE 0` makes no shares for a renewal that never had a cost, just as `--paid 0` doesn't. A
  later `cost` goes by the files of its day.
- Each `retract` takes back one more date.
- An earlier version's mark is a charge of the whole share. Those that were saved before runs of
  `charged` were numbered are taken back a day at a time, the latest day first, and only after all
  newer charges.
- After a `retract`, reminders go on from where they were before the wrong date, but a draft from
  then can't be marked as sent. Those that were about the wrong date are forgotten.
- `charged CLIENT` settles all of the client's lines at that moment, credits included, even if they
  add up to zero.
- A share whose charges add up to zero still counts as charged, so its line ends "less 0.00 charged".
- A statement's item has no "Needed by" if only other clients' sites depend on the service now.
