// When a late fee voids the guarantee.
import ../history { Event }
import ../samples {
  ask_for, correct, credit_terms, depart, pay, receive, replacement, report_on, start, with_search,
}
import ../terms { Terms }
import ./helpers {
  credit_rows, deadline_rows, debt_rows, denial_rows, hired, on, refunded, statuses, strict,
}

fn mistaken_top_up() -> List<Event> {
  hired("ann") + [pay(on(1, 20), "ann", 20_000), correct(on(2, 1), "ann", 200_000)]
}

test "a fee that's paid a day late voids the guarantee for good" {
  events = hired("ann")
    + hired("bo")
    + [pay(on(2, 3), "ann", 20_000), pay(on(2, 4), "bo", 20_000)]
    + refunded(on(3, 1), "ann")
    + refunded(on(3, 1), "bo")

  employed = report_on(on(2, 10), events, [strict()])
  expect statuses(employed) == ["ann guaranteed", "bo guarantee_void"]
  expect deadline_rows(employed) == ["2027-04-03 ann guarantee_ends"]

  left = report_on(on(3, 1), events, [strict()])
  expect debt_rows(left) == ["agency ann refund 20000.00 due 2027-03-31"]
  expect denial_rows(left) == ["2027-03-01 refund paid_late"]
  expect statuses(left) == ["ann refunded", "bo left_void"]
}

test "a late payment leaves a granted search alone, but voids the replacement's guarantee" {
  terms = [with_search(30, strict())]
  events = hired("ann") + [
    depart(on(1, 25), "ann"),
    ask_for(on(1, 25), "ann", :replacement),
    pay(on(2, 10), "ann", 20_000),
  ]

  lapsed = report_on(on(2, 25), events, terms)
  expect statuses(lapsed) == ["ann refunded"]
  expect debt_rows(lapsed) == ["agency ann refund 20000.00 due 2027-03-27"]

  found = events + [replacement(on(2, 15), "bo", "ann", 110_000), start(on(2, 15), "bo")]
  replaced = report_on(on(2, 25), found, terms)
  expect statuses(replaced) == ["ann replaced", "bo guarantee_void"]
  expect debt_rows(replaced) == ["us bo top_up 2000.00 due 2027-03-17"]
}

test "an unpaid fee is judged at the departure, and not at the claim" {
  on_due_day = hired("ann") + [depart(on(2, 3), "ann"), ask_for(on(2, 10), "ann", :refund)]
  in_time = report_on(on(2, 10), on_due_day, [strict()])
  expect statuses(in_time) == ["ann refunded"]
  expect in_time.debts.is_empty()

  a_day_later = hired("ann") + [ask_for(on(1, 20), "ann", :refund), depart(on(2, 4), "ann")]
  late = report_on(on(2, 10), a_day_later, [strict()])
  expect denial_rows(late) == ["2027-02-04 refund paid_late"]
  expect debt_rows(late) == ["us ann fee 20000.00 overdue 2027-02-03"]
}

test "a departure is judged as it's taken, even among the events of its day" {
  (cancel, resign) = (correct(on(3, 10), "ann", 100_000), depart(on(3, 10), "ann"))
  expect statuses(report_on(on(3, 10), mistaken_top_up() + [cancel, resign], [strict()]))
    == ["ann claimable"]
  expect statuses(report_on(on(3, 10), mistaken_top_up() + [resign, cancel], [strict()]))
    == ["ann left_void"]
}

test "cancelling an overdue top-up restores the guarantee" {
  events = mistaken_top_up() + [correct(on(3, 10), "ann", 100_000)]
  overdue = report_on(on(3, 4), events, [strict()])
  expect debt_rows(overdue) == ["us ann top_up 20000.00 overdue 2027-03-03"]
  expect statuses(overdue) == ["ann guarantee_void"]

  cancelled = report_on(on(3, 10), events, [strict()])
  expect cancelled.debts.is_empty()
  expect statuses(cancelled) == ["ann guaranteed"]
  expect deadline_rows(cancelled) == ["2027-04-03 ann guarantee_ends"]
}

test "neither a late excess nor a late payment of nothing voids a guarantee for good" {
  excess = hired("ann") + [pay(on(1, 5), "ann", 20_000), receive(on(1, 6), "ann", 50)]
  events = each(
    copy excess,
    excess + [pay(on(3, 1), "ann", 50)],
    mistaken_top_up() + [pay(on(3, 5), "ann", 0), correct(on(3, 10), "ann", 100_000)],
  )

  expect statuses(report_on(on(3, 10), events, [strict()])) == ["ann guaranteed"]
}

test "a credit doesn't pay a fee that's already owed, or save its guarantee" {
  terms = [Terms { ..credit_terms(), invoicing: strict().invoicing }]
  events = hired("ann") + hired("bo") + [pay(on(1, 10), "ann", 20_000)] + refunded(on(1, 11), "ann")
  overdue = report_on(on(2, 4), events, terms)
  expect credit_rows(overdue.usable_credits) == ["ann 20000.00 to 2027-03-12"]
  expect debt_rows(overdue) == ["us bo fee 20000.00 overdue 2027-02-03"]
  expect statuses(overdue) == ["ann refunded", "bo guarantee_void"]
}
