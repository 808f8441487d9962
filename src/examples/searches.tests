// Searches for a replacement, after the departure.
import ../samples { ask_for, credit_terms, depart, entry_rows, replacement, report_on, with_search }
import ./helpers { credit_rows, deadline_rows, hired, on, statuses }

test "a replacement who doesn't turn up is due, and then overdue" {
  events = hired("ann") + [
    depart(on(2, 17), "ann"),
    ask_for(on(2, 17), "ann", :replacement),
    replacement(on(3, 1), "bo", "ann", 100_000, to_start: on(4, 1)),
  ]

  due = report_on(on(4, 1), events, [with_search(30)])
  expect statuses(due) == ["ann searching", "bo offered"]
  expect deadline_rows(due) == ["2027-04-01 bo start_due"]

  overdue = report_on(on(4, 2), events, [with_search(30)])
  expect statuses(overdue) == ["ann searching", "bo start_overdue"]
  expect overdue.deadlines.is_empty()
  expect entry_rows(overdue) == ["2027-01-04 ann fee 20000.00 + 0.00"]
}

test "searches that lapse on one day are refunded in the order of their chains" {
  terms = [with_search(30, credit_terms())]
  events = hired("ann") + hired("bo") + hired("cy", 50_000, starts: on(2, 11)) + [
    depart(on(1, 11), "bo"),
    ask_for(on(1, 11), "bo", :replacement),
    depart(on(1, 11), "ann"),
    ask_for(on(1, 11), "ann", :replacement),
  ]

  lapsed = report_on(on(2, 11), events, terms)
  expect entry_rows(lapsed) == [
    "2027-01-04 ann fee 20000.00 + 0.00",
    "2027-02-11 ann refund 0.00 + 20000.00",
    "2027-01-04 bo fee 20000.00 + 0.00",
    "2027-02-11 bo refund 0.00 + 20000.00",
    "2027-02-11 cy fee 0.00 + 10000.00",
  ]
  expect credit_rows(lapsed.usable_credits)
    == ["ann 10000.00 to 2027-04-12", "bo 20000.00 to 2027-04-12"]
}
