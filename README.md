# Recruiter fee guarantees

A library that adjusts recruiting agency fees when hires leave early or start on changed terms, with
a small command that drives it. Give it your agencies' terms and what happened to each hire. For any
day, it returns the fees, top-ups and refunds so far, the usable credits and the deadlines coming up.

## The command

    stet build -o tmp/guarantees
    tmp/guarantees examples/history.json --as-of 2027-06-15
    tmp/guarantees --as-of 2027-06-15 --json < examples/history.json

The first run prints [examples/report.txt](examples/report.txt), which begins:

    As of 2027-06-15

    Deadlines
    date        agency  hire    amount  last day
    2027-07-04  Birch   di    3,062.50  to claim a refund
    2027-08-29  Acme    cy              of the guarantee
    2027-11-06  Acme    bo    3,000.00  to use the credit

It exits with 1 if the history is malformed or contradicts itself, with 2 for a wrong command line or
a file that can't be read, and with 3 if the output was lost.

## The library

`report.review` takes a `History` (src/history.stet) and a day, and returns a `Report`
(src/report.stet). It keeps no state and reads no files or clock. From a module in src/:

```stet
import time { Date }
import ./history { History }
import ./report

fn print_deadlines(source: Str, today: Date) {
  reviewed = report.review(History.from_json(source), today)
  for deadline in reviewed.deadlines {
    Console.print("{deadline.date} {deadline.hire} {deadline.kind.name}")
  }
}
```

## The history

It's a list of `terms` and a list of `events`, as in [examples/history.json](examples/history.json).
Amounts are in one currency. They and percentages have up to two decimal places.

| Terms | Meaning | Default |
|-|-|-|
| `id`, `agency` | Names. All of an agency's terms share its credits | required |
| `fee_percent` | The fee, as a share of the starting salary | required |
| `guarantee_days` | The guarantee's length. The actual start is day 1 | required |
| `claim_days` | A claim is due this many days after the last day worked | required |
| `leave_pauses_guarantee` | Whether days of leave don't count | `true` |
| `also_excluded` | Reasons that yield nothing, as a layoff always does | `[]` |
| `refund_scale` | `"full"`, `"pro_rata"`, or `{"steps": [{"through_day": 30, "percent": 100}]}` | `"full"` |
| `refund_as` | `"cash"` or `"credit"` | `"cash"` |
| `credit_days` | A credit's last day is this many days after its issue | no expiry |
| `replacement` | `search_days` from the claim to the last day for an offer. It may add a `limit` on a chain's replacements, and `comes_first` to deny a refund while a replacement can be claimed | none offered |

Each event has a `date`, a `hire` and a `type`. Fields in brackets may be left out.

| `type` | Fields | Its date is |
|-|-|-|
| `offer` | `terms`, `salary`, `planned_start` | the day that the offer was accepted |
| `replacement_offer` | `replaces`, `salary`, `planned_start` | the same |
| `withdrawal` | | the day that the offer fell through |
| `start` | [`salary`], if it differs from the offer | the actual first day, when the fee falls due |
| `correction` | `salary` | the day that the starting salary was corrected |
| `leave` | [`last_day`], once it's known | the first day of leave |
| `departure` | `reason`: `resigned`, `dismissed`, `misconduct`, `layoff`, `role_changed`, `illness`, `death` or `other` | the last day worked |
| `claim` | `remedy`: `refund` or `replacement` | the day that the agency was told |

[NOTES.md](NOTES.md) has the finer rules, and the questions that the spec leaves open.

## What's proved, and what's only tested

Proved, for every input:
- In each chain of a report, the cents refunded or credited never exceed the fees paid. A chain's
  account never returns more cash than it was paid in cash.
- A chain has at most one refund for a departure, and it's never for a hire who was replaced.
- A departure has no refund, search or replacement if its reason is excluded, or if the days served
  have used up the guarantee. Counting those days, less leave, is only tested.
- Once its first hire has started, a chain costs exactly one fee on its highest salary, or at most
  that after a refund. The refund's size on each scale is only tested.
- The first claim on a departure is granted exactly when the guarantee applies, the deadline hasn't
  passed and the terms offer that remedy. A denied claim changes nothing.
- A fee is paid from unexpired credits as far as they go, and what's spent is taken off them.

Only tested, by examples and against a day-by-day model on generated histories: taking events in date
order and to the right chain and agency, lapsed searches, credits' expiry dates and the order of
spending them, and the report's statuses and list of deadlines. Reading JSON and printing are tested
by examples. The ranges of amounts and days are checked as they're read.

A history of 300,000 events takes about half a second. Each fee looks at all of its agency's unspent
credits, so 50,000 of those at once slow it to about 15 seconds.
