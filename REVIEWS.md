# Reviews

## 2027-01-08, of d258104
No bug found.

### What was tried
- 20,000 drawn histories, run through the built command and compared with a separate model of
  NOTES.md. They mixed early claims and offers, leave, corrections, credits and invoicing. Every
  row of the JSON report agreed, in order, and so did the event that a refusal names. Added
  corrections that cancel out never gave us cash.
- Misspelled, repeated, null and extra fields, odd numbers and dates, the largest amounts and day
  counts, the years 0 and 9999, and names with control characters or wide letters.
- A file that's empty, cut short, doubled, linked or not UTF-8, the command's own output as its
  input, and a full disk. A caller in another project, which built its own `History`.
- 300,000 events took 0.8 s, and 22 s with 50,000 expired credits at one agency, as README.md warns.

### For the owner to decide
Each of these was seen, and is as NOTES.md or README.md says, but could hurt a user. Dates are in
2027. The terms have a 20% fee, 90 days' guarantee, a full refund in cash and a replacement, unless
a case says otherwise. Ann starts on 01-04, on 100,000.

1. **A replacement's real start can stop the whole report.** A replacement is claimed for Ann on
   03-10, and Bo accepts on 03-20. Her notice runs to 04-09, past her guarantee's end on 04-03. The
   report still reminds the team of his start on 04-12. Once that's recorded, there's no report for
   any hire, only "no search for a replacement is open". Nothing warns of this, or says that he'll
   cost a whole fee. It's the open question in NOTES.md, and an ordinary notice period reaches it.
2. **An earlier claim for a refund defeats an accepted replacement.** The team claims a refund on
   01-30, and a replacement on 02-01. Bo accepts on 02-15, and Ann leaves on 02-26. She's refunded,
   and his start stops the report as in 1. No event takes a waiting claim back.
3. **Two other real orders of events stop it too.** One is a handover, in which Bo starts on 02-22
   and Ann leaves on 02-26, which the ticket asks to refuse. In the other, Ann leaves on 02-10, Bo
   accepts on 02-11, and the replacement is claimed in time on 02-12. Both need a false date.
4. **A mistaken top-up can cost the whole refund.** The terms have `payment_days` 30 and
   `late_payment_voids`, and the fee is paid in time. Her salary is wrongly corrected to 100,001 on
   01-21, and the top-up of 0.20 isn't paid. She leaves on 02-26, and the mistake is corrected on
   02-27. The 0.20 is cancelled, but the refund of 20,000.00 stays denied as paid late.
5. **Two corrections can lift a real void.** Under the same terms, the fee is due on 02-03 and never
   paid. Her salary is corrected to 0 and back on 03-01, and she leaves on 03-02. The refund is
   granted, and we owe nothing. Without the corrections it's denied, and we owe 20,000.00.
6. **A correction after a full refund returns no cash.** The terms refund as credit for 180 days.
   Her salary is mistyped as 1,000,000, she's refunded on 01-10, and it's corrected on 01-15. The
   180,000.00 of cash that was overpaid stays as credit that expires. Had the correction come before
   the refund, it would have been cash.
7. **A refund between a mistake and its correction turns credit into cash.** The terms refund 50%,
   and we hold 20,000.00 of credit. It pays the top-up when her salary is wrongly doubled on 01-15.
   She's refunded on 01-20, and the mistake is corrected on 01-25. We end with 20,000.00 of cash and
   10,000.00 of credit. Without the mistake, it's 10,000.00 of cash and 20,000.00 of credit.
