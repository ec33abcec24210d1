# Notes

## Open questions
- **When is a reminder due?** The spec gives no schedule. We chose 30, 14, 7 and 2 days before
  expiry and the day after it, and a week of silence as "unanswered".
- **How is a shared cost divided?** We chose equal shares for each client, however many sites they
  have. The alternative is a share for each site.
- **Can several clients pay a provider directly?** We assume not. A service has one payer, and a
  cost is only divided when the freelancer paid it.
- **What did a renewal cost?** Exports seldom say. We take the listed price for each whole term that
  was added, unless the evidence gives the amount. That is too much if a service lapsed for a whole
  term or more and was then started afresh, so the amount is printed when it's recorded.

## Rules that must always hold
1. Only a later expiry date closes a renewal. A promise, an old export or a repeated one never does.
2. Nothing lapses in silence: reminders keep coming, and get more urgent, until it's renewed.
3. A client gets one message at a time, with only the most urgent reminder for each service, and
   nothing about other clients' sites.
4. A shared cost is divided once, and the shares add up to the cent. Nobody is charged twice.
5. What I paid stays on my list until I say that I've charged it back.
6. A lapse shows every site that it would take down, however indirectly, and no others.
7. A crash, a bad file or a second run never damages what the program remembers.
