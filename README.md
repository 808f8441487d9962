# Recruiter fee guarantees

A library that adjusts recruiting agency fees when hires leave early or start on changed terms, with
a small command that drives it. Give it your agencies' terms and what happened to each hire. For any
day, it returns the fees, top-ups and refunds so far, the unpaid debts, the usable credits, the
deadlines coming up, the claims that are waiting for a departure and each agency's totals.

## The command

    stet build -o tmp/guarantees
    tmp/guarantees examples/history.json --as-of 2027-06-15
    tmp/guarantees --as-of 2027-06-15 --json < examples/history.json

The first run prints [examples/report.txt](examples/report.txt), which begins:

    As of 2027-06-15

    Deadlines
    date        agency  hire    amount  last day
    2027-07-04  Birch   di    3,062.50  to claim a refund
    2027-08-29  Acme    cy              of the guarantee
    2027-11-06  Acme    bo    3,000.00  to use the credit

It exits with 1 if the history is malformed or contradicts itself, with 2 for a wrong command line
or a file that can't be read, and with 3 if the output was lost.

## The library

`guarantees.review` takes a `History` (src/history.stet) and a day, and returns a `Report`
(src/report.stet). It keeps no state and reads no files or clock. guarantees.stet lists all that
callers can use. Add this folder to your project with `stet add DIR team/guarantees`, and then:

```stet
import team/guarantees { History }
import time { Date }

fn print_deadlines(source: Str, today: Date) {
  reviewed = guarantees.review(History.from_json(source), today)
  for deadline in reviewed.deadlines {
    Console.print("{deadline.date} {deadline.hire} {deadline.kind.name}")
  }
}
```

## The history

It's a list of `terms` and a list of `events`, as in [examples/history.json](examples/history.json).
Amounts are in one currency. They and percentages have up to two decimal places. Events are taken in
date order, and those of one day in the order given. A history that contradicts itself, such as a
departure before the start, gets no report. Each report is worked out afresh, so an event that's
added with an old date can change what an earlier report said.

| Terms | Meaning | Default |
|-|-|-|
| `id`, `agency` | Names. All of an agency's terms share its credits | required |
| `fee_percent` | The fee, as a share of the starting salary | required |
| `guarantee_days` | The guarantee's length. The actual start is day 1 | required |
| `claim_days` | A claim is due this many days after the last day employed | required |
| `leave_pauses_guarantee` | Whether days of leave don't count | `true` |
| `also_excluded` | Reasons that yield nothing, as a layoff always does | `[]` |
| `refund_scale` | `"full"`, `"pro_rata"`, or `{"steps": [{"through_day": 30, "percent": 100}]}` | `"full"` |
| `refund_as` | `"cash"` or `"credit"` | `"cash"` |
| `credit_days` | A new credit's last day is this many days after its issue | no expiry |
| `replacement` | `search_days` from the claim to the last day for an offer. It may add a `limit` on a chain's replacements, and `comes_first` to deny a refund while a replacement can be claimed. That's always so on a day for which the scale gives 0% | none offered |
| `invoicing` | `payment_days` from a debt's date to its due day. It may add `late_payment_voids`, so that a late fee or top-up voids the guarantee | no debts are tracked |

Each event has a `date`, a `hire` and a `type`. Fields in brackets may be left out.

| `type` | Fields | Its date is |
|-|-|-|
| `offer` | `terms`, `salary`, `planned_start` | the day that the offer was accepted |
| `replacement_offer` | `replaces`, `salary`, `planned_start` | the same. It can be before the departure, if a replacement claim is waiting |
| `withdrawal` | | the day that the offer fell through |
| `start` | [`salary`], if it differs from the offer | the actual first day, when the fee is charged |
| `correction` | `salary` | the day that the starting salary was corrected |
| `leave` | [`last_day`], once it's known | the first day of leave |
| `return` | | the first day back at work |
| `departure` | `reason`: `resigned`, `dismissed`, `misconduct`, `layoff`, `role_changed`, `illness`, `death` or `other` | the last day employed, whether worked or on leave |
| `claim` | `remedy`: `refund` or `replacement` | the day that the agency was told. Before the departure, it waits |
| `payment` | `amount` | the day that we paid the agency this cash, for the hire's chain |
| `receipt` | `amount` | the day that the agency paid us this cash, for the same |

A replacement can't start before the departure, so a handover in which both work can't be recorded
on its real dates. They can start on the last day employed, if that's listed after the departure.

A departure may open no search, because the waiting claim is denied or a refund is granted first.
An offer from before it then stays open, but its hire is shown as `cannot_replace`, and their start
is refused. Record its withdrawal, or change it to an ordinary `offer`, which has a fee of its own.

A correction that undoes an overpayment takes back the credit that it issued, even if that has
expired. But a history can't say which correction was the mistake, so there are two limits:
- If another chain has spent that credit meanwhile, cash can still move. That can happen when two
  hires' salaries are swapped and then put back.
- A real correction upward can take back credit from an earlier mistake.

So if the agency never acted on a mistake, remove it from the history, and don't add a correction.

A cash refund comes out of the chain's cash first. So if a credit pays a mistaken top-up, and a cash
refund comes before the mistake is corrected, some of that credit turns into cash.

A top-up that undoes an overpayment is a new debt, with a new due day. So correcting a salary down
and then back up puts off that part of an unpaid fee, and can lift the void on an overdue one.

## Debts and totals

The report's `debts` has each unpaid debt's `due`, `agency`, `hire`, `kind` (its entry's, or
`excess` for cash that wasn't owed), `owed_by` (`us` or `agency`), remaining `amount` and `overdue`.
The text shows them under "Unpaid". Each of ours is also a `payment_due` deadline until it's
overdue.

`agencies` has each `agency` with its total `net_fee`, `we_owe`, `owes_us` and `usable_credit`. A
total can be too large for an `Amount`, so it's a `Total`, which has `cents`. It prints as an amount
does, in JSON too.

[NOTES.md](NOTES.md) has the finer rules, and the questions that the spec leaves open.

## What's proved, and what's only tested

The proofs compare the code with a plain statement of the rules, which never runs. src/careers.stet
and src/timeline.stet say what the events mean, src/attendance.stet counts the days served, and
src/accuracy.stet says what a report has to show. That these match NOTES.md is for a reader to
judge.

Under `late_payment_voids`, the proofs take the code's word for whether a fee is late. A debt's due
day is only tested, and so is a late payment of part of a fee. So it isn't proved that a guarantee
is void on just the right days.

Proved of `review`, for every history and day. Here a fee counts as paid once it's charged, even if
its invoice is unpaid:
- Each event up to that day is taken once, in date order, and one day's in the order given. The
  history is refused exactly when one of them contradicts those before it, or two terms share an id.
  A replacement's start while no search is open counts as a contradiction, even if it happened.
- The report has every chain, and every hire but a replacement who withdrew. Each hire is in their
  own place in their own chain, with the salary and the status that the events give.
- A claim is granted exactly when none has been for that departure, the reason isn't excluded, the
  guarantee hadn't ended and wasn't void, the deadline hasn't passed and the terms offer that
  remedy. Claims that were made before the departure are judged in order, as of the last day
  employed.
- No claim for a refund at 0% is granted while a replacement can be claimed.
- The days served equal a day-by-day count, less any leave that pauses the guarantee. A return or a
  later leave ends a leave as NOTES.md says.
- A chain has at most one refund for a departure, and it's never for a hire who was replaced. A
  granted refund and a lapsed search always have theirs. A hire who left for an excluded reason has
  no refund or search, and nobody starts in their place.
- A replacement's offer is taken only if the leaver has no other open, and has a search open or a
  replacement claim waiting. Its hire starts only while the search is open, and is shown as
  `cannot_replace` exactly when the leaver has gone and there's no search.
- A chain's entries come to exactly one fee, on the highest salary of those who started, less the
  share that the terms' scale refunds, to the nearest cent. Before a start they come to nothing.
- In each chain, the cents refunded or credited never exceed the fees paid, and the cash returned
  never exceeds the cash paid.
- The credit that each agency has issued equals what was spent there, plus what's usable, plus what
  has expired. No credit is in the wrong one of those two lists.
- The waiting claims are just the claims for hires who are still employed, oldest first.
- Every departure that can still be claimed is among the deadlines, on its right day, unless that's
  after the year 9999. So is every open offer's planned start, until it's past. The deadlines are
  soonest first, and none has passed.

Proved of each invoiced chain after every step, for the payments and receipts that it was given:
- Only one side has debts, and ours less the agency's equal the cash charged, less the cash of
  refunds and overpayments, less payments, plus receipts.
- It has issued no more credit than we've paid in it, by payments and credits. Receipts aren't taken
  off what we've paid.
- Its guarantee is void only under `late_payment_voids`, and then exactly when a fee or top-up is
  overdue or was paid late. That decides a departure, and the status of a hire under guarantee.
- It counts as paid late only if cash was sent while a fee or top-up was overdue, and then it does
  for good. A payment doesn't change whether the guarantee is void that day.

Proved of single steps, such as charging one fee. That `review` gives each step the right day, hire,
terms and credits, and says which are corrections, is mostly only tested:
- An event changes no other chain, and no other agency's credits.
- Every day from a return onward is counted, until another leave begins.
- A claim moves no money while it waits, and its refund is dated on the last day employed.
- Making, correcting or withdrawing a replacement's offer moves no money, unless the withdrawal ends
  a search whose time is up.
- If a departure opens a search, a replacement's offer gives both hires the same status whether it
  comes just before that departure or just after it.
- A correction's top-up first takes back credit that the chain's own overpayments issued, as far as
  that's unspent. No other expired credit is ever spent.
- Otherwise a fee is paid from unexpired credits as far as they go, the soonest to expire first.
  Only cash that came back as an overpayment has to be paid again in cash.
- Lowering a fee and then correcting it back moves no cash and leaves each credit with just what it
  had, on any days, if nothing else touches the chain or the agency's credits between the two.
- A refund's credit, or credit in place of cash, is usable for exactly as many days as the terms
  say.
- If credit pays a fee or top-up, and the chain's next entry undoes it, the credit comes back with
  just the days that it had left. That leaves out a correction's top-up while an overpayment's
  credit is there to take back.
- A change in what's due adds one entry for the difference.
- A refund under cash terms comes back as cash as far as the chain has cash left to return, and the
  rest as credit. An overpayment does too, except that what credits paid may come back as credit.
  Under credit terms, a refund's cash is also limited to what we owe in the chain.
- Changing a fee and then changing it back turns no credit into cash, if the chain has no other
  entry between the two. With a refund between them, it can.

Only tested, by examples and against a day-by-day model on generated histories:
- Which fees and top-ups an overpayment undoes, and so how long its credit lasts, when it doesn't
  just undo the last change. That it issues one credit for each expiry date.
- That a longer run of one chain's corrections moves no cash if it ends where it began, with nothing
  else between them.
- That taking back part of an overpayment's credit leaves what a smaller one would have issued, and
  how long credit that was taken back lasts if it comes back again.
- That once a hire has left, their early claims give the same whole report as if made on the last
  day employed. So does an early offer, if the search opens. If not, it adds only its own row and
  deadline.
- The date and hire on each entry and credit, including the day of a lapsed search's refund.
- The deadlines of guarantees, searches, credits and payments, the amounts and remedies in the
  report's deadlines, and that it has no others.
- Each debt's hire, kind and due day, which debts are cancelled or settled first, and that a late
  payment of only part of a fee voids the guarantee for good.
- That each payment and receipt reaches its chain with its amount, that the report lists the chains'
  debts in order, and each agency's totals.
- That over a whole history, paying each debt on its due day gives the same report with
  `late_payment_voids` as without it.
- The order of the listed credits, of credits that expire together, and of one day's deadlines.
- The list of denied claims with their reasons, and which event and problem a refusal names.

Reading JSON and printing are tested by examples, with every kind of row in each table. The ranges
of amounts and days are checked as they're read. The proofs are about calls that return or refuse,
so that a review never crashes or hangs is only tested.

A history of 300,000 events takes about half a second. Each fee looks at all of its agency's unspent
credits, even expired ones, so 50,000 of those slow it to 15 to 25 seconds.
