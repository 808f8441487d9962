# Reviews

## 2027-01-08, of d258104
No bug found.

### What was tried
- 20,000 drawn histories, run through the built command and compared with a separate model of
  NOTES.md. They mixed early claims and offers, leave, corrections, credits and invoicing. Every
  row of the JSON report agreed, in order, and so did the event that a refusal names. Added
  corrections that cancel out never gave us cash.
- Misspelled, repeated, null and extra fields, odd numbers and dates, the largest amounts and day
  counts, the years 0 and 9999, and names with control characters or wide letters.
- A file that's empty, cut short, doubled, linked or not UTF-8, the command's own output as its
  input, and a full disk. A caller in another project, which built its own `History`.
- 300,000 events took 0.8 s, and 22 s with 50,000 expired credits at one agency, as README.md warns.

### For the owner to decide
Each of these was seen, and is as NOTES.md or README.md says, but could hurt a user. Dates are in
2027. The terms have a 20% fee, 90 days' guarantee, a full refund in cash and a replacement, unless
a case says otherwise. Ann starts on 01-04, on 100,000.

1. **A replacement's real start can stop the whole report.** A replacement is claimed for Ann on
   03-10, and Bo accepts on 03-20. Her notice runs to 04-09, past her guarantee's end on 04-03. The
   report still reminds the team of his start on 04-12. Once that's recorded, there's no report for
   any hire, only "no search for a replacement is open". Nothing warns of this, or says that he'll
   cost a whole fee. It's the open question in NOTES.md, and an ordinary notice period reaches it.
2. **An earlier claim for a refund defeats an accepted replacement.** The team claims a refund on
   01-30, and a replacement on 02-01. Bo accepts on 02-15, and Ann leaves on 02-26. She's refunded,
   and his start stops the report as in 1. No event takes a waiting claim back.
3. **Two other real orders of events stop it too.** One is a handover, in which Bo starts on 02-22
   and Ann leaves on 02-26, which the ticket asks to refuse. In the other, Ann leaves on 02-10, Bo
   accepts on 02-11, and the replacement is claimed in time on 02-12. Both need a false date.
4. **A mistaken top-up can cost the whole refund.** The terms have `payment_days` 30 and
   `late_payment_voids`, and the fee is paid in time. Her salary is wrongly corrected to 100,001 on
   01-21, and the top-up of 0.20 isn't paid. She leaves on 02-26, and the mistake is corrected on
   02-27. The 0.20 is cancelled, but the refund of 20,000.00 stays denied as paid late.
5. **Two corrections can lift a real void.** Under the same terms, the fee is due on 02-03 and never
   paid. Her salary is corrected to 0 and back on 03-01, and she leaves on 03-02. The refund is
   granted, and we owe nothing. Without the corrections it's denied, and we owe 20,000.00.
6. **A correction after a full refund returns no cash.** The terms refund as credit for 180 days.
   Her salary is mistyped as 1,000,000, she's refunded on 01-10, and it's corrected on 01-15. The
   180,000.00 of cash that was overpaid stays as credit that expires. Had the correction come before
   the refund, it would have been cash.
7. **A refund between a mistake and its correction turns credit into cash.** The terms refund 50%,
   and we hold 20,000.00 of credit. It pays the top-up when her salary is wrongly doubled on 01-15.
   She's refunded on 01-20, and the mistake is corrected on 01-25. We end with 20,000.00 of cash and
   10,000.00 of credit. Without the mistake, it's 10,000.00 of cash and 20,000.00 of credit.

## 2027-01-08, of 26f296e
Two bugs found, both in corrections that are taken back. In each, every single step is as NOTES.md
says, so a model of NOTES.md can't see them, and mending one means changing a rule or a promise.

### What was tried
- 3,000 drawn histories, run through the built command and checked against each other, with no
  model. Each kind of deadline was tried on its day and on the next, with its amount. The text
  agreed with the JSON, later days kept the earlier entries, and no agency affected another. The
  2,348 that the build from before early offers (a909a70) accepts got the same report from it.
- 17,800 runs of corrections that cancel out, for up to three hires and over several days. None gave
  us cash, so rule 9 held. But 45 cost us cash, as in bug 2.
- Fields of the wrong type of event, odd shapes of terms, a byte-order mark, UTF-16 and odd command
  lines. A caller in another project printed a refusal, and read a report back from its JSON.
- A million unsorted events took 3 s. 50,000 agencies, lapses on one day, or leaves, claims or early
  offers for one hire each took under 1 s. 50,000 usable credits took 13 s, as README.md warns.

### Bugs
Dates are in 2027. The terms have a 20% fee, `guarantee_days` 90, `claim_days` 14, and a full refund
as credit, with `credit_days` 60. A hire accepts on the day that they start, on 100,000 unless a
case says otherwise. One who resigns has a refund claimed that day.

1. **A typing mistake still renews a credit, if the salary is mistyped too low.**
   - Input: Ann and Bo start on 01-04. Ann resigns on 01-11. Cy starts on 01-12, and her credit pays
     his fee. Bo resigns on 02-01, which leaves one credit, of 20,000.00, to 04-02. Cy's salary is
     corrected to 10,000 on 03-30, and back to 100,000 on 03-31. Di starts on 05-03.
   - Right answer: as of 05-03, all 20,000.00 has expired, and Di's fee is 20,000.00 in cash, as it
     is without the two corrections. The owner asked for this to be mended in the ticket of ee7ba8e,
     part 3 and case 6: "A correction that we took back the next day gave a credit two more months,
     so it paid a fee after it should have expired."
   - What it did: as of 03-31, 18,000.00 of the credit lasts to 05-28, and only 2,000.00 to 04-02.
     Di's fee is 2,000.00 in cash and 18,000.00 by credit, so the team would underpay the agency.
2. **Corrections that end where they began can cost us cash.**
   - Input: Ann starts on 01-04, and resigns on 01-11. Cy starts on 01-12, and her credit pays his
     fee. Di starts on 01-13, on 80,000. On 02-01, their salaries are swapped by mistake and put
     back: Cy to 80,000, Di to 100,000, Cy to 100,000, and Di to 80,000.
   - Right answer: no cash moves, and there's no credit. README.md lists as tested that "a longer
     run of corrections moves no cash if it ends where it began".
   - What it did: we pay 4,000.00 more in cash, and get 4,000.00 of credit, which expires on 04-01.
   - It happens to one hire too. Cy starts on 03-08 instead, with no Di. His salary is corrected to
     10,000 on 03-15, and back on 03-22. The 18,000.00 of credit that came back expires on 03-19,
     so we pay 18,000.00 in cash for a fee that was already paid in full.

### For the owner to decide
Each of these was seen, and is as NOTES.md or README.md says, but could hurt a user. The terms are
as above, but refund in cash and have no `credit_days`, unless a case says otherwise.

1. **A second leave can end an open-ended leave, but can't shorten a dated one.** Ann starts on
   01-04. Her leave from 02-01 to 10-31 is recorded again, as ending on 02-10. She resigns on 11-01,
   and the report refunds all 20,000.00. Only a `return` would have ended the first leave.
2. **A resignation during leave has two possible dates, with opposite answers.** Ann last works on
   01-29, is on sick leave from 02-01, and leaves on 03-01, when a refund is claimed. Dated on the
   last day worked, as README.md says, the claim is too late. Dated 03-01, it gets 20,000.00.
3. **A refund of nothing uses up the replacement.** The scale's only step ends on day 30, and the
   terms offer a replacement. Ann resigns on day 48. The deadline offers "a refund or a
   replacement", for 0.00. A refund of 0.00 is granted, and a replacement is then denied.
4. **We can lose a guarantee while the agency holds our money.** The terms have `payment_days` 30
   and `late_payment_voids`. Ann and Bo start on 01-04, and one transfer of 40,000 on 01-20 is
   recorded for Ann. Bo resigns on 02-10, and his refund is denied as paid late. Under credit terms,
   a credit that's issued the day after a fee is charged likewise doesn't save that guarantee.
5. **A credit can lose its expiry.** A credit for 30 days pays Bo's fee, under the same agency's
   cash terms. When he's refunded, it comes back as 20,000.00 of credit that never expires.
