# Recruiter fee guarantees

A recruiting team pays an agency a share of each hire's salary, and the agency guarantees a refund
or a replacement if that person leaves early. This library works out what follows, and a small
command drives it. Give it your agencies' terms and what happened to each hire. For any day, it
returns the fees and refunds so far, the unpaid debts, the usable credits, the deadlines coming up,
the claims that are waiting for a departure and each agency's totals.

The reports and these pages use a few words in a set way:
- A **chain** is one position's first hire, and each replacement who follows them. It costs one fee,
  on its highest salary.
- A **search** is the time in which the agency has to find a replacement, once one is granted.
- A **top-up** is a further charge when that fee rises, because a replacement earns more or a salary
  is corrected upward.
- An **overpayment** is the part of a fee that comes back when a salary is corrected downward.
- A **credit** is money that an agency gives back in place of cash. It pays that agency's next fees
  until it expires.

## Running the command

From this folder, build the command and report on the sample history:

    stet build -o tmp/guarantees
    tmp/guarantees examples/history.json --as-of 2027-06-15

That prints [examples/report.txt](examples/report.txt), which begins:

    As of 2027-06-15

    Deadlines
    date        agency  hire    amount  last day
    2027-07-04  Birch   di    3,062.50  to claim a refund
    2027-08-29  Acme    cy              of the guarantee
    2027-11-06  Acme    bo    3,000.00  to use the credit

Add `--json` to get the report as JSON, and leave out the file to read standard input. The command
exits with 1 if the history is malformed or contradicts itself, with 2 for a wrong command line or a
file that can't be read, and with 3 if the output was lost.

## Calling the library

`guarantees.review` takes a `History` (src/history.stet) and a day, and returns a `Report`
(src/report.stet). It keeps no state and reads no files or clock. guarantees.stet lists all that
callers can use. Add this folder to your project with `stet add DIR team/guarantees`, and copy
examples/history.json into your src/. This src/main.stet then prints the same three deadlines:

```stet
import team/guarantees { History }
import time { Date }

const source: [u8] = embed "history.json"

fn main() {
  today = Date { year: 2027, month: 6, day: 15 }
  reviewed = guarantees.review(History.from_json(source), today)
  for deadline in reviewed.deadlines {
    Console.print("{deadline.date} {deadline.hire} {deadline.kind.name}")
  }
}
```

## Writing a history

A history is a list of `terms` and a list of `events`, as in
[examples/history.json](examples/history.json). Amounts are in one currency. They and percentages
have up to two decimal places. Events are taken in date order, and those of one day in the order
given. A history that contradicts itself, such as a departure before the start, gets no report.

| Terms | Meaning | Default |
|-|-|-|
| `id`, `agency` | Names. All of an agency's terms share its credits | required |
| `fee_percent` | The fee, as a share of the starting salary | required |
| `guarantee_days` | The guarantee's length. The actual start is day 1 | required |
| `claim_days` | A claim is due this many days after the last day employed | required |
| `leave_pauses_guarantee` | Whether days of leave don't count | `true` |
| `also_excluded` | Reasons that yield nothing, as a layoff always does | `[]` |
| `refund_scale` | `"full"`, `"pro_rata"`, or `{"steps": [{"through_day": 30, "percent": 100}]}` | `"full"` |
| `refund_as` | `"cash"` or `"credit"` | `"cash"` |
| `credit_days` | A new credit's last day is this many days after its issue | no expiry |
| `replacement` | `search_days` from the claim to the last day for an offer. It may add a `limit` on a chain's replacements, and `comes_first` to deny a refund while a replacement can be claimed. That's always so on a day for which the scale gives 0% | none offered |
| `invoicing` | `payment_days` from a debt's date to its due day. It may add `late_payment_voids`, so that a late fee or top-up voids the guarantee | no debts are tracked |

Each event has a `date`, a `hire` and a `type`. Fields in brackets may be left out.

| `type` | Fields | Its date is |
|-|-|-|
| `offer` | `terms`, `salary`, `planned_start` | the day that the offer was accepted |
| `replacement_offer` | `replaces`, `salary`, `planned_start` | the same. It can be before the departure, if a replacement claim is waiting |
| `withdrawal` | | the day that the offer fell through |
| `start` | [`salary`], if it differs from the offer | the actual first day, when the fee is charged |
| `correction` | `salary` | the day that the starting salary was corrected |
| `leave` | [`last_day`], once it's known | the first day of leave |
| `return` | | the first day back at work |
| `departure` | `reason`: `resigned`, `dismissed`, `misconduct`, `layoff`, `role_changed`, `illness`, `death` or `other` | the last day employed, whether worked or on leave |
| `claim` | `remedy`: `refund` or `replacement` | the day that the agency was told. Before the departure, it waits |
| `payment` | `amount` | the day that we paid the agency this cash, for the hire's chain |
| `receipt` | `amount` | the day that the agency paid us this cash, for the same |

[NOTES.md](NOTES.md) has the finer rules.

## Reading the debts and totals

Debts are tracked only under terms that have `invoicing`. The report's `debts` has each unpaid
debt's `due`, `agency`, `hire`, `kind` (its entry's, or `excess` for cash that wasn't owed),
`owed_by` (`us` or `agency`), remaining `amount` and `overdue`. The text shows them under "Unpaid".
Each of ours is also a `payment_due` deadline until it's overdue.

`agencies` has each `agency` with its total `net_fee`, `we_owe`, `owes_us` and `usable_credit`. A
total can be too large for an `Amount`, so it's a `Total`, which has `cents`. It prints as an amount
does, in JSON too.

## Limits, and what to do about them

**A handover can't be recorded on its real dates.** A replacement can't start before the departure,
and a history in which they do is refused, even if it happened. They can start on the last day
employed, if that's listed after the departure.

**An accepted replacement may be left with nobody to replace.** A departure opens no search if the
waiting claim is denied, or a refund is granted first. An offer from before it then stays open, but
its hire is shown as `cannot_replace`, and their start is refused. Record its withdrawal, or change
it to an ordinary `offer`, which has a fee of its own.

**Correcting a mistake isn't always the same as never making it.** If the agency never acted on a
mistake, remove it from the history, and don't add a correction. A correction that undoes an
overpayment takes back the credit that it issued, even if that has expired. But a history can't say
which correction was the mistake, and other things can happen between the two:
- If another chain has spent that credit meanwhile, cash can still move. That can happen when two
  hires' salaries are swapped and then put back.
- A real correction upward can take back credit from an earlier mistake.
- A cash refund comes out of the chain's cash first. So if a credit pays a mistaken top-up, and a
  cash refund comes before the mistake is corrected, some of that credit turns into cash.
- A top-up that undoes an overpayment is a new debt, with a new due day. So correcting a salary down
  and then back up puts off that part of an unpaid fee, and can lift the void on an overdue one.

**An earlier report isn't final.** Each report is worked out afresh, so an event that's added with
an old date can change what an earlier one said.

**Very many unspent credits are slow.** A history of 300,000 events takes about half a second. But
each fee looks at all of its agency's unspent credits, even expired ones, so 50,000 of those slow it
to 15 to 25 seconds.

## What's proved, and what's only tested

`stet prove` checks the proofs, and `stet test --scripts` runs the tests.

These are proved of the report, for every history and day:
- A history is refused exactly when its events up to that day contradict each other, or two terms
  share an id. Otherwise every chain is shown, and every hire but a replacement who withdrew, with
  the salary and status that the events give.
- A claim is granted exactly when the terms allow it, counting the days served around any leave. A
  refund at 0% is never granted while a replacement can be claimed.
- A departure never yields both a refund and a replacement, and an excluded reason yields neither.
- Once its first hire starts, a chain costs exactly one fee, less the refund that its terms give. It
  never gives back more than it was charged, or more cash than it was charged in cash.
- All of the credit that an agency has issued was spent there, is usable or has expired.
- Every waiting claim is listed, and so is every upcoming deadline to claim or to start.

These are proved of one chain, or of one step such as charging a fee. That each step is given the
right day, hire, amount, terms and credits is mostly only tested:
- In an invoiced chain, no cent is lost or owed twice, and no more credit is issued than we've
  really paid. A guarantee is void only under `late_payment_voids`, and only for a late fee.
- A correction's top-up first takes back the credit of the overpayment that it undoes. No other
  expired credit is ever spent.
- Otherwise credits pay as much of a fee as they can, the soonest to expire first. Only what an
  overpayment returned as cash has to be paid again in cash.
- Changing a fee and correcting it straight back turns no credit into cash. If it was lowered first,
  and nothing else touches the agency's credits meanwhile, no cash moves and no credit changes.
- If a charge takes no credit back and is undone straight away, the credit that paid it comes back
  with just the days that it had left. A refund's credit lasts as long as the terms say.

The proofs take three things on trust:
- They compare the code with a plain statement of the rules, in src/careers.stet, src/timeline.stet,
  src/attendance.stet and src/accuracy.stet. That it matches NOTES.md is for a reader to judge.
- They take the code's word for whether a fee is late. So it isn't proved that a guarantee is void
  on just the right days.
- They're about calls that return or refuse. That a review never crashes or hangs is only tested.

The rest is only tested, by worked examples (src/examples/) and on generated histories, which are
also compared with a slow day-by-day model (src/model/). That includes:
- Longer runs of corrections, partly undone ones, and how long the credit from them lasts.
- That an early claim or offer gives the same whole report as one on the last day employed.
- Each debt's hire and due day, which debts are settled first, that a late payment of part of a fee
  voids the guarantee for good, and that paying on time never does.
- The dates and hires on entries and credits, the other kinds of deadline, the amount in any
  deadline, each agency's totals and the order of most lists.
- The reasons that are given for a denied claim or a refused history.

Reading JSON and printing are tested by examples alone.
