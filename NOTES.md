# Notes

## Open questions about the spec
None.

## Rules that must always hold

### Claims and replacements
1. One departure yields a refund or a replacement, never both, and never two of either.
2. A departure for an excluded reason, or after the guarantee has ended, yields neither.
3. A claim that the terms allow is granted up to and including its deadline, and never after.
4. No refund at 0% is granted while a replacement can be claimed. Where the scale gives 0% for the
   departure's day, a claim is judged as if the terms had `comes_first`. A larger share that only
   rounds to 0.00, or is of a fee of 0.00, isn't 0%.
5. Days from a return onward count toward the guarantee, until another leave begins.
6. An early claim, made before the departure, yields exactly what the same claim would on the last
   day employed. It moves no money while it waits.
7. An early offer, which is a replacement's from before the departure, moves no money until its hire
   starts or its search lapses. Once its search is open, it gives the same report as that offer
   accepted on the last day employed, just after the departure.

### Fees and credits
Here, and in a chain's entries, a fee counts as paid on the day that it's charged.

8. We pay once for a chain: one fee, on its highest salary, less any refund.
9. Across a chain, the cents refunded or credited never exceed the fees paid, and the cash that
   comes back never exceeds the cash paid.
10. The credit that an agency has issued equals what was spent, what's usable and what has expired,
    so none is spent twice. An expired credit pays nothing, except a correction's top-up that takes
    it back.
11. A credit that comes back with an overpayment never has more days left than it had when spent.
    If it was taken back, it has as many as when it last came back.
12. Corrections that cancel out, with nothing else between them, never turn a credit into cash. If
    they're all in one chain, they move no cash either way, however many days apart they are.
    Correcting a salary down and then back also leaves every credit as it was. The refund of a
    chain's own lapsed search counts as something between them, though no event records it.

### Invoiced chains
13. No cent is lost or owed twice. Only one side has debts at a time, and ours less the agency's
    equal the cash charged, less the cash of refunds and overpayments, less payments, plus receipts.
14. A chain never issues more credit than we've really paid in it, by payments and credits. A
    receipt doesn't count against that, and takes back no credit.
15. Paying everything by its due day never costs us a guarantee.

### Reports
16. A history that doesn't contradict itself gets a report, with every chain and every open claim.

## Other rules

### Events
- A search lapses before that day's events. Searches that lapse on one day do so in the order of
  their chains.
- Events after the day of the report are left out, even a planned leave.
- Names are compared exactly as they're spelled. Each offer needs a new hire id.
- A claim, leave or return for a hire who hasn't started is refused, and so is any leave that ends
  before it begins. A leave or a return after the hire's departure is ignored.

### Leave
- Days are calendar days. A day in two leaves is left out once, and leave that begins after the
  guarantee has ended doesn't reopen it.
- A leave with a `last_day` also ends, on that day, the hire's earlier open-ended leaves.
- A return ends, on the day before, each of the hire's earlier leaves that still runs, even one with
  a later `last_day`. If none runs, it changes nothing.

### Claims
- The team records each claim, and a departure that isn't claimed in time yields nothing.
- Straight after a departure, the hire's early claims are taken in order, as if made on that day.
- A granted claim is final, so a search can't be swapped for a refund while it runs. A denied claim
  is listed with its reason, and another can follow it.
- A claim with several faults is denied for the first of these: already claimed, an excluded reason,
  after the guarantee, a fee paid late, too late, a remedy that isn't on offer. A leaver's status
  goes by the same order.

### Offers and searches
- An open offer, first or replacement, has a `start_due` deadline on its `planned_start`. After that
  day its hire is `start_overdue`, which moves no money and leaves a search open.
- A leaver has one open offer at a time, and another may follow one that's withdrawn. A replacement
  whose offer is withdrawn drops out of the report.
- An early offer is refused unless the leaver has a replacement claim waiting, even one that will be
  denied. Its hire is listed after the leaver.
- A hire who is `cannot_replace` is never `offered` or `start_overdue`. Their offer keeps its
  `start_due` deadline, and can be corrected or withdrawn.
- An early offer, or one accepted by a search's last day, holds the search open. Otherwise it lapses
  on the next day, or on the day that the offer is withdrawn if that's later.
- A search that lapses yields the refund instead, and no replacement can follow. A hire found after
  that needs an ordinary offer, and has a fee of their own.
- A replacement has the chain's terms, and a whole new guarantee from their own start.

### Fees and refunds
- A fee or a refund is rounded to the nearest cent, and half a cent rounds up.
- A pro rata refund is for the guarantee's days that are left, counting the last day employed. A
  scale of steps refunds nothing after its last step, and a granted refund of nothing is listed as
  0.00.
- A replacement who earns less brings no money back. If they leave too, the refund is a share of the
  chain's whole fee, by their own days served.
- A refund under cash terms is cash as far as the chain has cash left to return. Under credit terms,
  its cash is also limited to what we owe in that chain. Either way, the rest is a new credit.
- Credits pay their agency's next fees and top-ups automatically, the soonest to expire first. Of
  two that expire together, the older is spent first.

### Corrections
- A correction is of the starting salary, and a raise isn't one. It can come at any time, for any
  hire in a chain. After a refund, it changes only the share that the agency kept.
- An overpayment undoes the chain's latest fees and top-ups, and comes back as they were paid, even
  if the terms refund as credit. Of one fee or top-up, the cash comes back first, and then the
  credit that was spent last.
- Credit that comes back has the days that it had left when it was spent, counted from the
  correction, or still no expiry. It's issued on the correction's day, for the corrected hire.
  Credit in place of cash that the chain can no longer return is new, and lasts as the chain's terms
  say. One overpayment issues one credit for each last day, even if it's made of both kinds.
- If the fee rises again, what came back as cash is paid in cash, and not by credit. Such a top-up
  puts the undone charges back in their old order, which rule 12 needs, so it isn't one new charge.
- Where a correction's top-up undoes an overpayment, it first takes back the very credit that the
  overpayment issued, as far as that's unspent. The rest is paid like any fee, and so is all of a
  replacement's top-up, after which what it undid can't be taken back.
- What's taken back is the top-up's credit, and is spent before any other. It lowers the credit's
  `unspent`, and not its `amount`.
- Taking back only part leaves the credit that a smaller overpayment would have issued, even if
  another chain has spent the part that's undone.

### Debts
- Each invoiced chain has its own debts. The cash of a fee or top-up is ours, and that of a refund
  or overpayment is the agency's. Either first cancels the other side's debts, newest first, and
  only the rest is owed. No debt is for 0.00, and credits never pay one.
- A debt is for the hire of its entry or event, is due `payment_days` after that one's date, and is
  overdue from the next day.
- A payment or a receipt is for its hire's chain, even if they've left or been replaced. It's
  refused if the hire hasn't started, or else if the terms have no `invoicing`.
- A payment settles our debts, oldest first, and a receipt settles the agency's. Anything over is
  the other side's debt, of kind `excess`.

### Late fees
- With `late_payment_voids`, a chain's guarantee is void while a fee or top-up is overdue. It's void
  for good, for replacements too, once a payment settles part of one after its due day. Cancelling a
  debt isn't paying late, and an `excess` is never a late fee.
- While it's void, a hire who would be `guaranteed` is `guarantee_void`, with no `guarantee_ends`
  deadline. Their days still count toward the guarantee.
- A departure is judged as it's taken, and nothing later changes that, even on the same day. If the
  guarantee was void, the hire is `left_void`, and their claims are denied as `paid_late`.

### The report's lists
- Credits are listed by agency, in the order of the terms, and then in the order in which they'd be
  spent.
- One day's deadlines are in the order of their chains, and then of the credits. In a chain, the
  leaver's comes first, then their replacement's start, and then the debts, oldest first.
- No end is listed for a guarantee during an open-ended leave.
- Debts are listed soonest due first, then by chain, then oldest first.
- Every agency's totals are listed, in the order of the terms, and one chain's debts aren't set
  against another's.
- A deadline that would fall after the year 9999 never comes, and isn't listed. A debt that would be
  due then is listed last, with no due day, and is never overdue.
