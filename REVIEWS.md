# Reviews

## 2027-01-07, of commit 24594db

I read the code, and ran the built program on copies of example/. I tried README.md's walk-through,
promises and escalation, terms that arrive in parts, and changes of payer, term and name. I gave it
malformed, cut and piped exports, odd dates and names, and the extreme dates and amounts. I also tried
a cut ledger, a linked one, `--dir`, time zones, lost output, 80 runs at once and killing a run.
On 3,000 sites with eleven monthly renewals each (a 21 MB ledger), no command took a second.

I found no panic, no damaged ledger, and no fault in dividing, correcting, charging or undoing a
cost, or in a statement's lines. Four of the five bugs give a wrong amount, all with exit 0.

### Bugs, worst first

Each starts in a fresh copy of example/.

**1. A client is billed twice for one term, after a change of payer and term.** Cedar Yoga pays for
its domain for a year, and then she takes it over on a two-year plan. The provider's date shifts by
a day before she renews.

    # in services.csv, cedar-domain has paid_by Cedar Yoga, price 16.50, months 12
    renewals record cedar-domain 2026-01-20
    renewals record cedar-domain 2027-01-20
    # now change it to paid_by me, price 33.00, months 24
    renewals record cedar-domain 2027-01-21
    renewals record cedar-domain 2029-01-20
    renewals statement "Cedar Yoga"

- Right: 33.00, since she paid for one term. README.md says that a term which arrives in parts is
  billed once, and that a grace period alone costs nothing. Rule 4 says that nobody is charged twice.
- Seen: `2027-01-20 to 2027-01-21: 33.00`, `2027-01-21 to 2029-01-20: 33.00` and `Total due: 66.00`.

**2. A whole term that she paid for is never billed, if it comes after a grace period.** I saw this
after a move to a longer term, and after a free extension.

    # in services.csv, studio-hosting has price 60.00, months 3
    renewals record studio-hosting 2026-10-01
    renewals record studio-hosting 2027-01-01    # billed 60.00
    # now change it to price 120.00, months 6
    renewals record studio-hosting 2027-01-15    # a grace period
    renewals record studio-hosting 2027-07-01

- Right: 120.00 for the half year, as it is if the grace period is left out. README.md says that a
  term which arrives in parts is billed once, and this is neither of its two exceptions.
- Seen: both parts say `with nothing to charge back`, and `owed` has only the 60.00.
- The same, from 12 months to 24: cedar-domain at 2027-06-01 and 2028-06-01, then the change, and
  then 2028-07-01 and 2030-06-01. The two years aren't billed, though with every date a year
  earlier they are.
- The same, with no edit to the files: panel-license at 2027-01-20, 2027-02-05 with `--paid 0`,
  2027-02-12 and 2027-03-05. Nothing is owed, but without 2027-02-12 the month is billed at 10.00.

**3. Euros are added to dollars, if they come in two exports.** As in example/, services.csv shows
no currency sign.

    renewals record cedar-domain 2027-08-15
    renewals record studio-hosting 2027-01-20
    printf 'Domain,Expires,Price\ncedaryoga.example,2028-08-15,€20.00\n' > a.csv
    printf 'Product,Expires,Price\nVPS 2,2028-01-20,$300.00\n' > b.csv
    renewals import namely a.csv --price-column Price
    renewals import hostwell b.csv --price-column Price
    renewals statement "Cedar Yoga"

- Right: the second import is refused. NOTES.md says that amounts are all in one currency, and
  refuses two signs in one export "since shares of different services are added up". README.md says
  that a price in another currency is refused.
- Seen: both are taken with no warning, and €20.00 and $100.00 make `Total due: 120.00`.

**4. A placeholder date in the past is believed, and billed.** An export may give 1970-01-01 for a
date that it doesn't have yet, as during a transfer.

    printf 'Domain,Expires\ncedaryoga.example,1970-01-01\n' > a.csv
    renewals import namely a.csv
    renewals import namely namely-january.csv
    renewals statement "Cedar Yoga"

- Right: nothing is owed, since 2027-08-15 is the first real date. NOTES.md does bill each term
  that was added, but the owner called the same thing a fault for 9999-12-31.
- Seen: `renewed from 1970-01-01 to 2027-08-15, for 940.50`, and `Total due: 940.50` for a domain
  that costs 16.50.

**5. `owed` says that nothing is owed when it can't reach the ledger.** Record cedar-domain at
2027-01-20 and 2028-01-20. Move ledger.json to another folder, and leave a symbolic link to it. Then
rename that folder, as if its drive weren't mounted, and run `owed`.

- Right: a refusal, which `draft` and `record` do give here. 16.50 is still owed (rule 5).
- Seen: `Nothing is left to charge back.`, with exit 0. The ledger itself is unharmed.

### For the owner to decide

Each of these follows README.md or NOTES.md. I saw each happen, and each could hurt.

- **Should `charged` settle lines that the client was never sent?** Birch Dental's statement said
  86.66. After one more import, `charged` settled 89.99, so 3.33 left the list without being asked
  for. It does print the lines.
- **Should a billing date pass for the expiry beside "Valid To" or "End Date"?** With the headings
  `Domain,Next Due Date,Valid To`, the line `cedaryoga.example,2028-01-20,2027-01-20` renewed and
  billed the domain without asking. It would lapse on 2027-01-20 with no reminder.
- **Should debts follow a renamed client?** After Cedar Yoga became Cedar Studio, `owed` still had
  16.50 under the old name, but `statement` refused the old name and said that Cedar Studio "owes
  nothing". Later statements leave the 16.50 out.
- **Should a renamed service keep its date?** With studio-hosting renamed between the January and
  February exports, its 250.00 renewal was only "now tracked", and nobody was billed. `history` and
  `retract` refuse the old name.
- **Should a cost that no client shared be able to get clients later?** If a site's `needs` was
  missing at the renewal, mending sites.csv and running `cost` says "corrected" and bills nobody.
- **Should an answer count if it's noted before `sent`?** After `draft`, `answered` and `sent` on one
  day, the next week's message was a level higher, and told the client that they hadn't answered.
- **Should a look ahead replace the real draft?** After `draft`, and then `draft` with a later
  `--today`, `sent` said that no draft was waiting.
- **Should a late fee cost her a year?** On a yearly domain, a 30-day grace period with `--paid 5`
  and then the rest of two years was billed as one year. So were two years that came as 20 months
  and then 4.
- **Should one unreadable date stop an export?** "Expired" in one tracked domain's date cell kept
  out every other line's renewal.

I also saw the limits that the owner has already accepted: a monthly plan that was restarted after
a lapse was billed for eight months, two of six 21-day terms went unbilled, and a 181-day half year
cost nothing. The open question in NOTES.md, on "Needed by", is still the owner's to answer.
