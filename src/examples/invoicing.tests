// What each side owes in an invoiced chain.
import json
import ../samples {
  ask_for, correct, day, depart, entry_rows, offer, pay, receive, replacement, report_on, standard,
  start, with_search,
}
import ../terms { Invoicing, Terms }
import ./helpers { deadline_rows, debt_rows, hired, on, refunded, statuses }

// The first fee is due on February 3.
fn invoiced() -> Terms {
  Terms { ..standard(), invoicing: Invoicing { payment_days: 30 } }
}

fn invoiced_credit_terms() -> Terms { Terms { ..invoiced(), refund_as: :credit, credit_days: 60 } }

test "what's left of a fee is due, and then overdue" {
  events = hired("ann") + [pay(on(1, 20), "ann", 5000)]
  due = report_on(on(2, 3), events, [invoiced()])
  expect debt_rows(due) == ["us ann fee 15000.00 due 2027-02-03"]
  expect deadline_rows(due) == ["2027-02-03 ann payment_due", "2027-04-03 ann guarantee_ends"]
  expect due.deadlines[0].amount == 15_000

  overdue = report_on(on(2, 4), events, [invoiced()])
  expect debt_rows(overdue) == ["us ann fee 15000.00 overdue 2027-02-03"]
  expect deadline_rows(overdue) == ["2027-04-03 ann guarantee_ends"]
  expect statuses(overdue) == ["ann guaranteed"]
}

test "a payment or a receipt needs invoicing, and a hire who has started" {
  sent = each(pay(on(1, 20), "ann", 5000), receive(on(1, 20), "ann", 0))
  expect report_on(on(2, 3), hired("ann") + [sent]) fails :bad_event(2, _, "ann", :no_invoicing)

  starts_later = [offer(on(1, 4), "ann", 100_000), start(on(1, 21), "ann"), sent]
  expect report_on(on(2, 3), starts_later, [invoiced()]) fails :bad_event(2, _, "ann", :not_started)
}

test "a payment goes to the oldest debt, and an overpayment to the newest" {
  events = hired("ann") + [
    correct(on(1, 14), "ann", 110_000),
    pay(on(1, 20), "ann", 19_000),
    correct(on(1, 25), "ann", 102_500),
  ]

  expect debt_rows(report_on(on(1, 25), events, [invoiced()]))
    == ["us ann fee 1000.00 due 2027-02-03", "us ann top_up 500.00 due 2027-02-13"]
}

test "a payment for a hire who was replaced settles their chain's debts" {
  terms = [with_search(30, invoiced_credit_terms())]
  events = hired("ann") + [
    depart(on(1, 11), "ann"),
    ask_for(on(1, 11), "ann", :replacement),
    replacement(on(1, 18), "bo", "ann", 110_000),
    start(on(1, 18), "bo"),
    pay(on(1, 20), "ann", 21_000),
  ]

  expect debt_rows(report_on(on(1, 20), events, terms)) == ["us bo top_up 1000.00 due 2027-02-17"]
}

test "a refund cancels what we owe, and too large a receipt is our debt" {
  terms = [Terms { ..invoiced(), refund_scale: :pro_rata }]
  events = hired("ann")
    + [pay(on(1, 20), "ann", 15_000), receive(on(3, 1), "ann", 5300)]
    + refunded(on(2, 17), "ann")

  claimed = report_on(on(2, 17), events, terms)
  expect entry_rows(claimed)[1..] == ["2027-02-17 ann refund 10222.22 + 0.00"]
  expect debt_rows(claimed) == ["agency ann refund 5222.22 due 2027-03-19"]
  expect debt_rows(report_on(on(3, 1), events, terms)) == ["us ann excess 77.78 due 2027-03-31"]
}

test "a top-up that undoes an overpayment is a new debt" {
  events = hired("ann") + [correct(on(2, 10), "ann", 75_000), correct(on(2, 11), "ann", 100_000)]
  expect debt_rows(report_on(on(2, 11), events, [invoiced()]))
    == ["us ann fee 15000.00 overdue 2027-02-03", "us ann top_up 5000.00 due 2027-03-13"]
}

test "under credit terms, only what we've paid comes back as credit" {
  events = hired("ann")
    + [pay(on(1, 10), "ann", 8000), offer(on(2, 1), "cy", 100_000), start(on(2, 1), "cy")]
    + refunded(on(1, 25), "ann")

  claimed = report_on(on(1, 25), events, [invoiced_credit_terms()])
  expect entry_rows(claimed)[1..] == ["2027-01-25 ann refund 12000.00 + 8000.00"]
  expect claimed.debts.is_empty()

  next_hire = report_on(on(2, 1), events, [invoiced_credit_terms()])
  expect debt_rows(next_hire) == ["us cy fee 12000.00 due 2027-03-03"]
  expect json.encode(next_hire).ends_with(
    `[{"agency":"Acme","net_fee":20000.00,"we_owe":12000.00,"owes_us":0.00,"usable_credit":0.00}]}`
  )
}

test "under credit terms, a refund cancels no more than the cash that was charged" {
  events = hired("ann")
    + [pay(on(1, 10), "ann", 8000), offer(on(2, 1), "cy", 100_000), start(on(2, 1), "cy")]
    + refunded(on(1, 25), "ann")
    + [receive(on(2, 2), "cy", 5000)]
    + refunded(on(2, 3), "cy")

  claimed = report_on(on(2, 3), events, [invoiced_credit_terms()])
  expect entry_rows(claimed).last() == "2027-02-03 cy refund 12000.00 + 8000.00"
  expect debt_rows(claimed) == ["us cy fee 5000.00 due 2027-03-03"]
}

test "on one day, a chain's debts follow its other deadline, oldest first" {
  terms = [Terms { ..invoiced(), guarantee_days: 31 }]
  events = hired("ann") + hired("bo") + [receive(on(1, 4), "ann", 5), pay(on(1, 4), "bo", 20_001)]
  listed = report_on(on(1, 4), events, terms).deadlines
  expect listed.all(deadline => deadline.date == day(on(2, 3)))
  expect listed.map(deadline => "{deadline.hire} {deadline.kind.name} {deadline.amount else 0}")
    == [
      "ann guarantee_ends 0.00",
      "ann payment_due 20000.00",
      "ann payment_due 5.00",
      "bo guarantee_ends 0.00",
    ]
}
