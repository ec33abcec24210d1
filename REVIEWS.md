# Reviews

## 2027-01-07, of commit 24594db

I read the code, and ran the built program on copies of example/. I tried README.md's walk-through,
promises and escalation, terms that arrive in parts, and changes of payer, term and name. I gave it
malformed, cut and piped exports, odd dates and names, and the extreme dates and amounts. I also tried
a cut ledger, a linked one, `--dir`, time zones, lost output, 80 runs at once and killing a run.
On 3,000 sites with eleven monthly renewals each (a 21 MB ledger), no command took a second.

I found no panic, no damaged ledger, and no fault in dividing, correcting, charging or undoing a
cost, or in a statement's lines. Four of the five bugs give a wrong amount, all with exit 0.

### Bugs, worst first

Each starts in a fresh copy of example/.

**1. A client is billed twice for one term, after a change of payer and term.** Cedar Yoga pays for
its domain for a year, and then she takes it over on a two-year plan. The provider's date shifts by
a day before she renews.

    # in services.csv, cedar-domain has paid_by Cedar Yoga, price 16.50, months 12
    renewals record cedar-domain 2026-01-20
    renewals record cedar-domain 2027-01-20
    # now change it to paid_by me, price 33.00, months 24
    renewals record cedar-domain 2027-01-21
    renewals record cedar-domain 2029-01-20
    renewals statement "Cedar Yoga"

- Right: 33.00, since she paid for one term. README.md says that a term which arrives in parts is
  billed once, and that a grace period alone costs nothing. Rule 4 says that nobody is charged twice.
- Seen: `2027-01-20 to 2027-01-21: 33.00`, `2027-01-21 to 2029-01-20: 33.00` and `Total due: 66.00`.

**2. A whole term that she paid for is never billed, if it comes after a grace period.** I saw this
after a move to a longer term, and after a free extension.

    # in services.csv, studio-hosting has price 60.00, months 3
    renewals record studio-hosting 2026-10-01
    renewals record studio-hosting 2027-01-01    # billed 60.00
    # now change it to price 120.00, months 6
    renewals record studio-hosting 2027-01-15    # a grace period
    renewals record studio-hosting 2027-07-01

- Right: 120.00 for the half year, as it is if the grace period is left out. README.md says that a
  term which arrives in parts is billed once, and this is neither of its two exceptions.
- Seen: both parts say `with nothing to charge back`, and `owed` has only the 60.00.
- The same, from 12 months to 24: cedar-domain at 2027-06-01 and 2028-06-01, then the change, and
  then 2028-07-01 and 2030-06-01. The two years aren't billed, though with every date a year
  earlier they are.
- The same, with no edit to the files: panel-license at 2027-01-20, 2027-02-05 with `--paid 0`,
  2027-02-12 and 2027-03-05. Nothing is owed, but without 2027-02-12 the month is billed at 10.00.

**3. Euros are added to dollars, if they come in two exports.** As in example/, services.csv shows
no currency sign.

    renewals record cedar-domain 2027-08-15
    renewals record studio-hosting 2027-01-20
    printf 'Domain,Expires,Price\ncedaryoga.example,2028-08-15,€20.00\n' > a.csv
    printf 'Product,Expires,Price\nVPS 2,2028-01-20,$300.00\n' > b.csv
    renewals import namely a.csv --price-column Price
    renewals import hostwell b.csv --price-column Price
    renewals statement "Cedar Yoga"

- Right: the second import is refused. NOTES.md says that amounts are all in one currency, and
  refuses two signs in one export "since shares of different services are added up". README.md says
  that a price in another currency is refused.
- Seen: both are taken with no warning, and €20.00 and $100.00 make `Total due: 120.00`.

**4. A placeholder date in the past is believed, and billed.** An export may give 1970-01-01 for a
date that it doesn't have yet, as during a transfer.

    printf 'Domain,Expires\ncedaryoga.example,1970-01-01\n' > a.csv
    renewals import namely a.csv
    renewals import namely namely-january.csv
    renewals statement "Cedar Yoga"

- Right: nothing is owed, since 2027-08-15 is the first real date. NOTES.md does bill each term
  that was added, but the owner called the same thing a fault for 9999-12-31.
- Seen: `renewed from 1970-01-01 to 2027-08-15, for 940.50`, and `Total due: 940.50` for a domain
  that costs 16.50.

**5. `owed` says that nothing is owed when it can't reach the ledger.** Record cedar-domain at
2027-01-20 and 2028-01-20. Move ledger.json to another folder, and leave a symbolic link to it. Then
rename that folder, as if its drive weren't mounted, and run `owed`.

- Right: a refusal, which `draft` and `record` do give here. 16.50 is still owed (rule 5).
- Seen: `Nothing is left to charge back.`, with exit 0. The ledger itself is unharmed.

### For the owner to decide

Each of these follows README.md or NOTES.md. I saw each happen, and each could hurt.

- **Should `charged` settle lines that the client was never sent?** Birch Dental's statement said
  86.66. After one more import, `charged` settled 89.99, so 3.33 left the list without being asked
  for. It does print the lines.
- **Should a billing date pass for the expiry beside "Valid To" or "End Date"?** With the headings
  `Domain,Next Due Date,Valid To`, the line `cedaryoga.example,2028-01-20,2027-01-20` renewed and
  billed the domain without asking. It would lapse on 2027-01-20 with no reminder.
- **Should debts follow a renamed client?** After Cedar Yoga became Cedar Studio, `owed` still had
  16.50 under the old name, but `statement` refused the old name and said that Cedar Studio "owes
  nothing". Later statements leave the 16.50 out.
- **Should a renamed service keep its date?** With studio-hosting renamed between the January and
  February exports, its 250.00 renewal was only "now tracked", and nobody was billed. `history` and
  `retract` refuse the old name.
- **Should a cost that no client shared be able to get clients later?** If a site's `needs` was
  missing at the renewal, mending sites.csv and running `cost` says "corrected" and bills nobody.
- **Should an answer count if it's noted before `sent`?** After `draft`, `answered` and `sent` on one
  day, the next week's message was a level higher, and told the client that they hadn't answered.
- **Should a look ahead replace the real draft?** After `draft`, and then `draft` with a later
  `--today`, `sent` said that no draft was waiting.
- **Should a late fee cost her a year?** On a yearly domain, a 30-day grace period with `--paid 5`
  and then the rest of two years was billed as one year. So were two years that came as 20 months
  and then 4.
- **Should one unreadable date stop an export?** "Expired" in one tracked domain's date cell kept
  out every other line's renewal.

I also saw the limits that the owner has already accepted: a monthly plan that was restarted after
a lapse was billed for eight months, two of six 21-day terms went unbilled, and a 181-day half year
cost nothing. The open question in NOTES.md, on "Needed by", is still the owner's to answer.

## 2027-01-07, a second review, of commit d198152

The code is as it was for the review above, so its five bugs still stand. I read the code, and ran
the built program where that review didn't. I tried ledgers that three earlier versions had saved,
and gave the new ledger back to those versions. I tried commands that are dated out of order, plans
that run for 28 or 30 days, a provider that changes, and an export that's repeated after `retract`.
I also tried about forty forms of export and date, names in other scripts, a linked or cut CSV file,
a save that's stopped by a size limit, a ring of 3,000 services and an export of 300,000 lines.

I found no panic and no damaged ledger, and nothing took a second. The old ledgers gave the same
debts and status, and could be corrected, charged and undone. Each bug below ends with exit 0.

### Bugs, worst first

They're numbered on from the review above, and each starts in a fresh copy of example/.

**6. One term is billed twice, after a free extension and a grace period.** Unlike bug 1, this
needs no edit to the files.

    renewals record panel-license 2027-01-01
    renewals record panel-license 2027-01-15 --paid 0    # two free weeks
    renewals record panel-license 2027-01-18             # three days of grace
    renewals record panel-license 2027-02-15             # the one month that she paid for

- Right: 10.00 in all, as it is without 2027-01-18. README.md says that a term which arrives in parts
  is billed once, and NOTES.md that a free extension isn't billed if `--paid` makes it 0.
- Seen: 10.00 for the three days, and 10.00 again for the rest. Cedar Yoga's statement has both.
- The same for a year: cedar-domain at 2027-01-01, 2027-07-01 with `--paid 0`, 2027-07-04 and
  2028-07-01 is billed 33.00 for 16.50.

**7. On a plan that renews every 28 or 30 days, a term that follows a grace period is never
billed.** Unlike bug 2, this needs no change of `months` and no free extension, which are the only
causes that README.md gives.

    for day in 07-01 07-29 08-26 09-23 10-21 11-18; do renewals record panel-license 2026-$day; done
    renewals record panel-license 2026-11-25    # a week of grace
    renewals record panel-license 2026-12-16    # the rest of the sixth term

- Right: 60.00 in all, as it is without 2026-11-25. These terms are at most three days short, so
  README.md's exception for terms that are over a week short doesn't apply.
- Seen: both parts say `with nothing to charge back`, and `owed` has 50.00.
- The same with 30-day terms from 2026-07-01, if the week of grace comes after thirty of them.

**8. Another domain's date renews a domain with ß in its name.** straße.example and strasse.example
are two domains, and one account may well hold both.

    # in services.csv, cedar-domain is listed as straße.example
    renewals record cedar-domain 2027-01-12
    printf 'Domain,Expires\nstrasse.example,2028-01-12\n' > a.csv
    renewals import namely a.csv
    renewals --today 2027-01-07 draft

- Right: the line is skipped, and the Urgent reminder goes on. Rule 1 says that only a date for that
  very service closes its renewal. Both names are in lower case, so they differ by more than case.
- Seen: `renewed from 2027-01-12 to 2028-01-12, for 16.50`, and `No reminders are due.` five days
  before it lapses.
- An export with both domains, on different dates, is refused as `listed twice`. A services.csv
  with both at one provider is refused too, which stops every command.

**9. An answer that's noted late covers a reminder that was sent after it.** She finds a mail of
January 10 only after sending the next reminder, and enters it under its own date.

    renewals record birch-domain 2027-02-06
    renewals --today 2027-01-07 draft; renewals --today 2027-01-07 sent
    renewals --today 2027-01-14 draft; renewals --today 2027-01-14 sent
    renewals --today 2027-01-10 answered birch-domain
    renewals --today 2027-01-21 draft

- Right: an Urgent reminder, since that of January 14 has had a week of silence. NOTES.md says that
  an answer covers the reminders sent before it.
- Seen: `No reminders are due.`, and `status` says `reminder on 2027-01-14, answered`. The next one
  comes on January 30, and tells the client that the last reminder was answered.

**10. A reminder that's dated in the future erases the real one.** The month is mistyped once.

    renewals record birch-domain 2027-02-06
    renewals --today 2027-01-07 draft; renewals --today 2027-01-07 sent
    renewals --today 2027-02-07 draft; renewals --today 2027-02-07 sent
    renewals --today 2027-01-14 draft

- Right: a Reminder, as it is without the third line. NOTES.md says that a reminder whose `sent` is
  dated after today doesn't count, and the Notice of January 7 is a week old and unanswered.
- Seen: a first Notice again, and `status` shows no last reminder.

### For the owner to decide

Each of these follows README.md or NOTES.md, or could fairly be wanted. I saw each happen.

- **How should a service get an earlier date when it moves?** studio-hosting was paid to 2028-01-20,
  and then moved to another provider's monthly plan that ran to 2027-04-01. That date was `ignored`,
  and on April 2 no reminder was due. `retract` would drop a real bill, and is refused once it's
  charged. README.md doesn't say to rename the service.
- **Should a date that she retracted come back by itself?** After `retract studio-hosting`, importing
  hostwell-february.csv again renewed it, billed 250.00 and ended its Last call. Rule 1 says that a
  repeated export never closes a renewal, but this is also how she'd redo a bill after mending
  sites.csv.
- **Is 4,000 days still the right limit?** 2038-01-19, the last date of a 32-bit clock, can stand for
  "never". It's skipped today, but is believed from 2027-02-06 on. It then billed 1310.00 for the
  monthly panel-license.
- **Should she be told when a client lets a shared service lapse?** With Acme Bakery paying for
  studio-hosting, and the date past, `draft` had only the message to Acme. Nothing in it said that
  Birch's and Cedar's sites were at risk. She'd have to run `status` or `impact`.
- **May a reminder call a service by another client's domain?** With that plan listed as
  birchdental.example, Acme's reminder was about `birchdental.example (hosting at Hostwell)`. Rule 3
  keeps other clients' sites out of a message, but this is the provider's name for the plan.
- **Should a new client share months from before they came?** Six months of panel-license were
  entered at once, just after a fourth client was added, and that client owed 15.00 of the 60.00.
  `cost` can't change who shares a bill.
- **Should a whole price that's paid early cover the rest of its term?** A 30-day grace period with
  `--paid 16.50`, and then the rest of that year, billed cedar-domain twice. So did `cost` in place
  of `--paid`.
- **Should a price that comes too late be mentioned?** After hostwell-march.csv was imported without
  `--price-column`, importing it again with that option only said `unchanged`. The month stayed at
  10.00, with no word that the export says 12.50.

A clients.csv that's a link to a file outside the folder is refused, with advice about package.stet
that's meant for a programmer. An export with a footer line, or with the same heading twice, is
refused whole. None of these loses anything.
