# Notes

## Open questions
None.

## Rules that must always hold
1. Only a later expiry date for that very service closes its renewal, so a line of an export only
   ever renews the service that it names. A promise, an old export or a repeated one never does.
2. Nothing lapses in silence: reminders keep coming, and get more urgent, until it's renewed.
3. Silence never raises a reminder until a week after I said that it was sent.
4. A client gets one message at a time, with only the most urgent reminder for each service. No
   reminder or statement has anything about other clients' sites.
5. A lapse shows every site that it would take down, however indirectly, and no others.
6. What I've charged a client for a renewal, plus what `owed` lists for it, is exactly their share of
   its latest cost. Those shares add up to that cost, to the cent. So nobody is charged twice, and
   what I paid stays on my list until I say that I've charged it back.
7. `--undo` straight after `charged` leaves every debt and charge exactly as before that `charged`.
8. While a renewal stands, only `cost` changes its shares. It never changes an expiry date, a
   reminder, another renewal's bill or a charge that I've made.
9. A statement has exactly the lines and the total that `charged CLIENT` would settle at that moment,
   and printing it changes nothing that the program remembers.
10. One grace period after a whole term, or after a renewal that I made free, never changes what's
    billed in all.
11. Prices with different currency signs are never added up, while my own sign stays the same.
12. A crash, a bad file or a second run never damages what the program remembers.

## Other rules

### Files and exports
- The names of services, clients, sites and providers are matched without regard to case, and there
  ß is ss.
- In the three CSV files, a column with an unknown heading is refused, and so is text under no
  heading, since either could hide a dependency.
- A services.csv with two currency signs is refused. Amounts have a point and no commas, and one with
  three places, such as 1.250, is refused.
- An import reports the lines that match no service and the services that have no line, and leaves
  both alone. A `--kind` that the provider doesn't have is refused.
- An export is refused whole if two of its lines disagree about a service. A time of day and its zone
  are dropped.
- With `--price-column`, the price of each service that I pay for is checked, even on a line that
  renews nothing, and no other price is read. Two lines for a service agree if their amounts are
  equal, where a blank cell is the listed price.
- A "Renewal Date" or "Next Due Date" column is taken as the expiry date unless another heading has
  "expir" or "until" in it. The program then asks which to use.

### Reminders
- A service still works on its expiry date, and has expired on the day after.
- When a service's payer changes, its reminders start afresh. If it's changed back before anything
  is drafted or answered for the new payer, they go on where they were.
- An answer replaces any earlier promise, whatever its date. A new `draft` is a new reminder, which
  no answer so far covers.
- Each `retract` takes back one more date. The reminders that were about the wrong date are
  forgotten, and a draft from before it can't be marked as sent.

### Bills
- A first term is billed in full once half of it has been added, and the rest of it is then free,
  even if whole terms come in between. Further terms count only if they're whole, to within a week.
  Less than half a term is a grace period, which counts towards the next renewal at that renewal's
  `months`, so several of them can add up to a bill. A month is taken at its average length, so half
  a year is 183 days.
- Time is counted from the end of what earlier renewals paid for. Days left over from a billed
  renewal are free, and a term that's up to a week short covers no time past its own date. A whole
  term that's added at once, or after a grace period, is always billed.
- A price of 0 in services.csv or an export doesn't count as making a renewal free.
- If no client's site depends on a service, its cost is my own. It stays so after a `cost`, whoever
  depends on the service by then.
- `cost SERVICE 0` makes no shares for a renewal that never had a cost, just as `--paid 0` doesn't. A
  later `cost` goes by the files of its day.
- Amounts that add up to zero still count. `charged` settles lines whose total is zero, and the line
  of a share whose charges add up to zero ends "less 0.00 charged".
